// Curators dim or brighten a booked display. Its objects are charged for the new brightness in
// place of the old.
import error
import format
import json { Json }
import time { Date, Year }
import server/db { Tx }
import server/http
import server/verbs { Verbs }
import ./access { Curator, User }
import ./bookings
import ./calendar
import ./charges
import ./conditions { Lux, LuxHours }
import ./displays { Display, Reviewed }
import ./safety { Settings }
import ./schedule { Schedule }

pub fn add_routes(edit router: http.Router<User>) {
  router.change("PUT /displays/:id/lux", set_lux)
}

data Wanted is Json { lux: Lux }

fn set_lux(curator: Curator, edit tx: Tx, id: Int, wanted: Wanted) -> http.Response {
  display = displays.find(edit tx, id)
  (schedule, settings, lux) = (display.schedule.value, display.settings.value, wanted.lux)

  // A review leaves out the display's own charges, so it's the same before the change as after.
  changed = Display { ..display, settings: format.Flat(Settings { ..settings, lux }) }
  reviewed = displays.review(edit tx, changed)
  if lux == settings.lux { return shown(reviewed) }

  (objections, today) = (reviewed.objections, calendar.today())
  require_not_ended(schedule, today)
  if lux > settings.lux {
    if not objections.is_empty() { return bookings.not_cleared(objections) }
  } else {
    // Dimming needs no clearance, since it's a way to mend a display that has lost its own.
    if objections.any(objection => objection.reason == :case_cannot_give_lux) {
      return bookings.not_cleared(objections)
    }

    require_unlit(schedule, today)
  }

  save(edit tx, curator, id, schedule, lux)
  shown(reviewed)
}

fn shown(reviewed: Reviewed) -> http.Response { http.json(200, json.encode(reviewed)).any_repeat() }

fn require_not_ended(schedule: Schedule, today: Date) {
  if schedule.last_day < today {
    fail error.conflict("That display has ended, so its brightness stays.", code: "already_ended")
  }
}

// A display has one brightness for all of its days, including those that are past.
fn require_unlit(schedule: Schedule, today: Date) {
  if schedule.has_been_lit_by(today) {
    fail error.conflict(
      "That display has already been lit, so dimming it would take back light that it has given.",
      code: "already_opened",
    )
  }
}

// ## The writes
fn save(edit tx: Tx, curator: Curator, id: Int, schedule: Schedule, lux: Lux) {
  // Each charge is the new brightness times that year's open hours.
  claim before recharge(_, _, display_id, year, light) {
    display_id == id and charges.is_light_of(light, schedule, lux, year)
  }

  tx.must_change("update {access.displays_for(curator)} set lux = {lux} where id = {id}")
  for open in schedule.years() {
    recharge(edit tx, curator, id, open.year, open.light_at(lux))
  }
}

fn recharge(edit tx: Tx, curator: Curator, id: Int, year: Year, light: LuxHours) {
  tx.must_change("""
    update {access.display_light_for(curator)} set lux_hours = {light}
    where display_id = {id} and year = {year}
    """)
}
