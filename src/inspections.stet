// Reads a display's group and its case from the records, and clears them. Booking a display,
// booking a rotation's turn and showing either all begin here.
import server/db { Tx }
import ./clearance { Objection }
import ./records { AssessmentsById }
import ./safety { Case, Exhibit, Settings }
import ./schedule { Schedule }

// The group and the case come with the objections, since `bookings.save` is proved to be given
// just the records that were cleared.
pub data Inspection { group: List<Exhibit>, case: Case, objections: List<Objection> }

// Fails with 400 if an object isn't registered, or else if there's no such case. `other_than` and
// `already_read` are as in records.stet.
pub fn inspect(
  edit tx: Tx,
  object_ids: [Int],
  case_id: Int,
  schedule: Schedule,
  settings: Settings,
  other_than: Int? = none,
  already_read: AssessmentsById? = none,
) -> Inspection {
  group = records.group(edit tx, object_ids, schedule, other_than, already_read)
  case = records.case(edit tx, case_id, schedule, other_than)
  objections = clearance.objections(group, case, schedule, settings)
  Inspection { group, case, objections }
}
