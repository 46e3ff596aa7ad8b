// Curators book displays. A booking takes its case and its objects for its dates, and enters its
// light in each object's account.
import error
import format
import json { Json }
import sql { Row }
import time { Date }
import server/db { Tx }
import server/http
import server/row
import server/verbs { Verbs }
import ./access { Curator, User }
import ./calendar
import ./charges { Charge }
import ./clearance { Objection }
import ./inspections { Inspection, inspect }
import ./records { ObjectIds }
import ./safety { Case, Exhibit, Settings }
import ./schedule { Schedule, has_open_day }

pub fn add_routes(edit router: http.Router<User>) { router.change("POST /displays", book) }

pub type Title = Text where 1 <= it.char_count() <= 200

data NewDisplay is Json {
  title: Title,
  case_id: Int,
  object_ids: ObjectIds,
  schedule: format.Flat<Schedule>,
  settings: format.Flat<Settings>,
}

data Booked is Json { id: Int }
data Refused is Json { error: Text, code: Text, objections: List<Objection> }

// The transaction is serializable, so what's read here is still so when the booking is saved.
fn book(curator: Curator, edit tx: Tx, new: NewDisplay) -> http.Response {
  (schedule, settings) = (new.schedule.value, new.settings.value)
  schedule.open_hours.require_open_hours()
  require_not_past(schedule)

  Inspection { group, case, objections } =
    inspect(edit tx, new.object_ids.keys(), new.case_id, schedule, settings)
  if not objections.is_empty() { return not_cleared(objections) }

  id = save(edit tx, curator, new.title, group, case, schedule, settings, rotation_id: none)
  http.json(201, json.encode(Booked { id })).any_repeat()
}

pub fn not_cleared(take objections: List<Objection>) -> http.Response {
  refused = Refused { error: "That display isn't cleared.", code: "not_cleared", objections }
  http.json(409, json.encode(refused))
}

pub fn require_not_past(schedule: Schedule) {
  if schedule.first_day < calendar.today() {
    fail error.with_field(
      error.bad_request("can't be in the past", code: "in_the_past"),
      "first_day",
    )
  }
}

data Member is Row { display_id: Int, object_id: Int, first_day: Date, last_day: Date }

pub fn save(
  edit tx: Tx,
  curator: Curator,
  title: Str,
  group: [Exhibit],
  case: Case,
  schedule: Schedule,
  settings: Settings,
  rotation_id: Int?,
) -> Int {
  proved require safety.is_safe(group, case, schedule, settings)
  proved require has_open_day(schedule.open_hours)

  // The display is charged once, for the light that it was cleared for.
  claim enter_charges.calls.size <= 1
  claim if succeeds {
    any enter_charges(_, _, entered) returned _ {
      charges.are_due(entered, result, group, schedule, settings.lux)
    }
  }

  // If a booking that this transaction can't see has taken the case or an object, `do nothing` has
  // Postgres report a serialization failure. The change is then run again, and finds the objection.
  Schedule { first_day, last_day, open_hours: week } = schedule
  display_id = row.required(tx.execute_one<Int>("""
    insert into {access.displays_for(curator)} (
      title, case_id, first_day, last_day,
      monday, tuesday, wednesday, thursday, friday, saturday, sunday,
      humidity_min, humidity_max, lux, booked_by, rotation_id)
    values (
      {title}, {case.id}, {first_day}, {last_day},
      {week.monday}, {week.tuesday}, {week.wednesday}, {week.thursday}, {week.friday},
      {week.saturday}, {week.sunday},
      {settings.humidity.min}, {settings.humidity.max}, {settings.lux}, {curator.account_id}, {rotation_id})
    on conflict do nothing returning id
    """))

  members = group.map(exhibit => Member { display_id, object_id: exhibit.id, first_day, last_day })
  added = tx.insert_all(access.display_objects_for(curator), members, on_conflict: "do nothing")
  if added != members.size { panic("the objects were found to be free") }

  due = charges.of_display(display_id, group, schedule, settings.lux, curator.account_id)
  enter_charges(edit tx, curator, due)
  display_id
}

fn enter_charges(edit tx: Tx, curator: Curator, due: [Charge]) {
  _ = tx.insert_all(access.display_light_for(curator), due)
}
