// Reads the stored facts that the rules are applied to. To check a display that's already
// booked, pass its id as `other_than`, so that it doesn't count against itself.
import error
import sql { Row }
import time { Year }
import server/db { Tx }
import ./access
import ./conditions { Assessment, Capability }
import ./planning { Brief }
import ./safety { Case, Exhibit, LightUsed }
import ./schedule { Schedule }
import ./stocks { Candidate, Period, Stock }

// Every pair in a group is compared, and may be named in the reply.
pub const max_objects = 200

pub type ObjectIds = Set<Int> where 1 <= it.size <= max_objects, "must have 1 to 200 objects"

data Assessed is Row { object_id: Int, assessment: Assessment }
data YearTotal is Row { object_id: Int, year: Year, used: LightUsed }

// An object that isn't assessed isn't in this.
pub type AssessmentsById = Map<Int, Frozen<Assessment>>

pub fn assessments(edit tx: Tx, ids: [Int]) -> AssessmentsById {
  rows = tx.all<Assessed>("select * from {access.assessments()} where object_id = any({ids})")
  Map.of(rows, row => (row.object_id, Frozen.of(row.assessment)))
}

// Returns the objects in order of their ids, or fails with 400 if one isn't registered. Their
// assessments are slow to read, so groups that share objects can be given those as `already_read`.
pub fn group(
  edit tx: Tx,
  ids: [Int],
  schedule: Schedule,
  other_than: Int? = none,
  already_read: AssessmentsById? = none,
) -> List<Exhibit> {
  registered = registered_ids(edit tx, ids, "object_ids")
  assessed = already_read else assessments(edit tx, registered)
  totals = tx.all<YearTotal>("""
    select object_id, year, sum(lux_hours) as used from {access.exposures()}
    where object_id = any({ids}) and year between {schedule.first_day.year} and {schedule.last_day.year}
      and (display_id is null or display_id is distinct from {other_than})
    group by object_id, year
    """)

  // An object's bookings never overlap, so only its next one is read, however many follow that.
  booked = tx.all<Int>("""
    select id from {access.objects()}
    where id = any({ids}) and {schedule.last_day} >= (
      select first_day from {access.display_objects()}
      where object_id = object.id and last_day >= {schedule.first_day}
        and display_id is distinct from {other_than}
      order by last_day limit 1)
    """)

  registered.map(id => Exhibit {
    id,
    assessment: assessed.get(id),
    light_used: Map.of(totals.filter(row => row.object_id == id), row => (row.year, row.used)),
    is_booked: booked.has(id),
  })
}

// Returns the ids in order, or fails with 400 about that field if one isn't registered.
fn registered_ids(edit tx: Tx, ids: [Int], field: Str) -> List<Int> {
  registered = tx.all<Int>("select id from {access.objects()} where id = any({ids}) order by id")
  if ids.first_where(id => not registered.has(id)) is some(id) {
    refusal = error.bad_request("has {id}, which isn't registered", code: "unknown_object")
    fail error.with_field(refusal, field)
  }

  registered
}

pub fn all_cases(edit tx: Tx, schedule: Schedule) -> List<Case> {
  tx.all<Case>("select * from {cases_during(schedule, none)} order by id")
}

// Fails with 400 if there's no such case.
pub fn case(edit tx: Tx, id: Int, schedule: Schedule, other_than: Int? = none) -> Case {
  tx.find<Case>(cases_during(schedule, other_than), id)
    else fail error.with_field(error.bad_request("isn't a case", code: "unknown_case"), "case_id")
}

fn cases_during(schedule: Schedule, other_than: Int?) -> sql.Rows<Case> {
  """
    select *, exists (
      select 1 from {access.displays()}
      where display.case_id = display_case.id and display.id is distinct from {other_than}
        and display.first_day <= {schedule.last_day} and display.last_day >= {schedule.first_day}
    ) as is_booked
    from {access.cases()}
    """
}

// ## For a rotation
data Booking is Row { object_id: Int, period: Period }

// Fails with 400 if an object isn't registered, or there's no such case.
pub fn stock(edit tx: Tx, brief: Brief, case_id: Int) -> Stock {
  taking_turns = brief.alternates.flat_map(alternate => alternate.keys())
  _ = registered_ids(edit tx, taking_turns, "alternates")
  ids = brief.staying.keys() + taking_turns

  Schedule { first_day, last_day, .. } = brief.schedule
  bookings = tx.all<Booking>("""
    select object_id, first_day, last_day from {access.display_objects()}
    where object_id = any({ids}) and first_day <= {last_day} and last_day >= {first_day}
    """)

  objects = group(edit tx, ids, brief.schedule).map(exhibit => Candidate {
    id: exhibit.id,
    assessment: exhibit.assessment,
    light_used: exhibit.light_used,
    bookings: bookings.filter(row => row.object_id == exhibit.id).map(row => row.period),
  })

  case_bookings = tx.all<Period>("""
    select first_day, last_day from {access.displays()}
    where case_id = {case_id} and first_day <= {last_day} and last_day >= {first_day}
    """)

  Stock { objects, case: case(edit tx, case_id, brief.schedule), case_bookings }
}
