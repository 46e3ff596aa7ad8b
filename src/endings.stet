// Curators cancel a display, or close it early. Either gives back only the days that are to come.
import error
import json { Json }
import time { Date }
import server/db { Tx }
import server/http
import server/verbs { Verbs }
import ./access { Curator, User }
import ./calendar
import ./conditions { LuxHours }
import ./displays { Display }

pub fn add_routes(edit router: http.Router<User>) {
  router.change("DELETE /displays/:id", cancel)
  router.change("POST /displays/:id/close", close_early)
}

fn cancel(curator: Curator, edit tx: Tx, id: Int) {
  display = displays.find(edit tx, id)
  require_no_rotation(display)
  if display.schedule.value.has_opened_by(calendar.today()) {
    fail error.conflict("That display has opened, so close it instead.", code: "already_opened")
  }

  remove(edit tx, curator, id)
}

data Closing is Json { last_day: Date }

// This needs no clearance, since it's how a display that has lost its clearance is ended.
fn close_early(curator: Curator, edit tx: Tx, id: Int, closing: Closing) {
  display = displays.find(edit tx, id)
  require_no_rotation(display)
  shorter = display.schedule.value.cut_short(closing.last_day, calendar.today())
    else fail error.conflict(
      "The last day has to be one of the display's days, and today or later.",
      code: "bad_last_day",
    )

  final = shorter.years().last() else panic("a schedule has at least one year")
  shorten(edit tx, curator, id, shorter.last_day, final.light_at(display.settings.value.lux))
}

fn require_no_rotation(display: Display) {
  if display.rotation_id is not none {
    fail error.conflict(
      "That display is a turn, so cancel or close its rotation.",
      code: "part_of_rotation",
    )
  }
}

// ## The writes
// Only these take light away from a display, and the claims in main.stet say when they may.

// Its objects and its light go with it, by their foreign keys.
fn remove(edit tx: Tx, curator: Curator, id: Int) {
  tx.must_change("delete from {access.displays_for(curator)} where id = {id}")
}

// `light` is the new charge for the year of `last_day`. Earlier years keep all of their days.
fn shorten(edit tx: Tx, curator: Curator, id: Int, last_day: Date, light: LuxHours) {
  tx.must_change("update {access.displays_for(curator)} set last_day = {last_day} where id = {id}")

  charges = access.display_light_for(curator)
  tx.execute("delete from {charges} where display_id = {id} and year > {last_day.year}")
  tx.must_change(
    "update {charges} set lux_hours = {light} where display_id = {id} and year = {last_day.year}"
  )
}
