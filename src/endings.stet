// Curators cancel a display, or close it early. Either gives back only the days that are to come.
import error
import json { Json }
import time { Date }
import server/db { Tx }
import server/http
import server/verbs { Verbs }
import ./access { Curator }
import ./calendar
import ./displays { Display }

pub fn add_routes(edit router: http.Router<Text>) {
  router.change("DELETE /displays/:id", cancel)
  router.change("POST /displays/:id/close", close_early)
}

// Its objects and its light go with it, by their foreign keys.
fn cancel(curator: Curator, edit tx: Tx, id: Int) {
  rows = access.displays_for(curator)
  display = error.found(tx.find<Display>(rows, id))
  if display.schedule.value.has_opened_by(calendar.today()) {
    fail error.conflict("That display has opened, so close it instead.", code: "already_opened")
  }

  tx.must_change("delete from {rows} where id = {id}")
}

data Closing is Json { last_day: Date }

// This needs no clearance, since it's how a display that has lost its clearance is ended.
fn close_early(curator: Curator, edit tx: Tx, id: Int, closing: Closing) {
  rows = access.displays_for(curator)
  display = error.found(tx.find<Display>(rows, id))
  shorter = display.schedule.value.cut_short(closing.last_day, calendar.today())
    else fail error.conflict(
      "The last day has to be one of the display's days, and today or later.",
      code: "bad_last_day",
    )

  tx.must_change("update {rows} set last_day = {shorter.last_day} where id = {id}")

  // Earlier years keep all of their days.
  final = shorter.years().last() else panic("a schedule has at least one year")
  light = access.display_light_for(curator)
  tx.execute("delete from {light} where display_id = {id} and year > {final.year}")
  tx.must_change("""
    update {light} set lux_hours = {final.light_at(display.settings.value.lux)}
    where display_id = {id} and year = {final.year}
    """)
}
