// Curators cancel a display or a rotation, or close it early. Either gives back only the days that
// are to come.
import error
import json { Json }
import time { Date }
import server/db { Tx }
import server/http
import server/verbs { Verbs }
import ./access { Curator, User }
import ./calendar
import ./conditions { LuxHours }
import ./displays { Display }
import ./rotations

pub fn add_routes(edit router: http.Router<User>) {
  router.change("DELETE /displays/:id", cancel_display)
  router.change("POST /displays/:id/close", close_display)
  router.change("DELETE /rotations/:id", cancel_rotation)
  router.change("POST /rotations/:id/close", close_rotation)
}

data Closing is Json { last_day: Date }

// ## Displays
fn cancel_display(curator: Curator, edit tx: Tx, id: Int) {
  display = displays.find(edit tx, id)
  require_no_rotation(display)
  cancel(edit tx, curator, display, calendar.today())
}

fn close_display(curator: Curator, edit tx: Tx, id: Int, closing: Closing) {
  display = displays.find(edit tx, id)
  require_no_rotation(display)
  close_early(edit tx, curator, display, closing.last_day, calendar.today())
}

fn require_no_rotation(display: Display) {
  if display.rotation_id is not none {
    fail error.conflict(
      "That display is a turn, so cancel or close its rotation.",
      code: "part_of_rotation",
    )
  }
}

// ## Rotations
// If any turn is refused, the whole transaction is undone.
fn cancel_rotation(curator: Curator, edit tx: Tx, id: Int) {
  _ = rotations.find(edit tx, id)
  today = calendar.today()
  for turn in rotations.turns(edit tx, id) { cancel(edit tx, curator, turn, today) }

  tx.must_change("delete from {access.rotations_for(curator)} where id = {id}")
}

fn close_rotation(curator: Curator, edit tx: Tx, id: Int, closing: Closing) {
  (rotation, last_day) = (rotations.find(edit tx, id), closing.last_day)
  if not (rotation.first_day <= last_day <= rotation.last_day) { fail bad_last_day() }

  // The turn that has that day comes before those that go, so it's the one that refuses a past day.
  today = calendar.today()
  for turn in rotations.turns(edit tx, id) {
    if turn.schedule.value.last_day < last_day { continue }
    if turn.schedule.value.first_day <= last_day {
      close_early(edit tx, curator, turn, last_day, today)
    } else {
      cancel(edit tx, curator, turn, today)
    }
  }

  tx.must_change("update {access.rotations_for(curator)} set last_day = {last_day} where id = {id}")
}

// ## Ending a display or a turn
fn cancel(edit tx: Tx, curator: Curator, display: Display, today: Date) {
  if display.schedule.value.has_opened_by(today) {
    fail error.conflict("That display has opened, so close it instead.", code: "already_opened")
  }

  remove(edit tx, curator, display)
}

// This needs no clearance, since it's how a display that has lost its clearance is ended.
fn close_early(edit tx: Tx, curator: Curator, display: Display, last_day: Date, today: Date) {
  shorter = display.schedule.value.cut_short(last_day, today) else fail bad_last_day()
  final = shorter.years().last() else panic("a schedule has at least one year")
  shorten(edit tx, curator, display, shorter.last_day, final.light_at(display.settings.value.lux))
}

fn bad_last_day() -> error.Error {
  error.conflict(
    "The last day has to be one of the display's days, and today or later.",
    code: "bad_last_day",
  )
}

// ## The writes
// Only these take days away from a display, and the claims in main.stet say when they may.

// Its objects and its light go with it, by their foreign keys.
fn remove(edit tx: Tx, curator: Curator, display: Display) {
  tx.must_change("delete from {access.displays_for(curator)} where id = {display.id}")
}

// `light` is the new charge for the year of `last_day`. Earlier years keep all of their days.
fn shorten(edit tx: Tx, curator: Curator, display: Display, last_day: Date, light: LuxHours) {
  id = display.id
  tx.must_change("update {access.displays_for(curator)} set last_day = {last_day} where id = {id}")

  charges = access.display_light_for(curator)
  tx.execute("delete from {charges} where display_id = {id} and year > {last_day.year}")
  tx.must_change(
    "update {charges} set lux_hours = {light} where display_id = {id} and year = {last_day.year}"
  )
}
