// Compares a proposed group with the museum's cases. Nothing is saved or reserved.
import format
import json { Json }
import server/db
import server/http { SignedIn }
import server/verbs { Verbs }
import ./access { User }
import ./advice { Advice }
import ./records { ObjectIds }
import ./schedule { Schedule }

pub fn add_routes(edit router: http.Router<User>) { router.read("POST /checks", check_group) }

data Proposal is Json { object_ids: ObjectIds, schedule: format.Flat<Schedule> }

// The comparison runs after the snapshot has ended, so that a large one doesn't hold a connection.
fn check_group(_: SignedIn<User>, request: http.Request, proposal: Proposal) -> Advice {
  schedule = proposal.schedule.value
  schedule.open_hours.require_open_hours()

  (group, cases) = db.snapshot(tx => {
    (
      records.group(edit tx, proposal.object_ids.keys(), schedule),
      records.all_cases(edit tx, schedule),
    )
  })

  request.compute(() => advice.advise(group, cases, schedule))
}
