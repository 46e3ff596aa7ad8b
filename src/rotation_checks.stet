// Plans a rotation from the present records. Nothing is saved or reserved.
import error
import format
import json { Json }
import server/db
import server/http { SignedIn }
import server/verbs { Verbs }
import ./access { User }
import ./changeovers { Changeovers }
import ./planning { Brief, Plan }
import ./records { max_objects }
import ./safety { Settings }
import ./schedule { Schedule }

pub fn add_routes(edit router: http.Router<User>) {
  router.read("POST /rotation-checks", check_rotation)
}

pub type Alternate = Set<Int> where it.size >= 1, "can't be empty"
pub type Alternates = List<Alternate> where 1 <= it.size <= 20, "must have 1 to 20 lists of objects"

pub data Proposal {
  case_id: Int,
  object_ids: Set<Int>,
  alternates: Alternates,
  schedule: format.Flat<Schedule>,
  settings: format.Flat<Settings>,
  changeovers: format.Flat<Changeovers>,
}

pub Proposal is Json

// Fails with 400 if the week has no open hours, or the objects can't make a rotation.
pub fn Proposal.brief(self) -> Brief {
  @schedule.value.open_hours.require_open_hours()

  ids = @object_ids.keys() + @alternates.flat_map(alternate => alternate.keys())
  if ids.size > max_objects {
    fail error.bad_request("A rotation can't have over {max_objects} objects in all.")
  }

  if ids.first_where(id => ids.count(other => other == id) > 1) is some(id) {
    fail error.with_field(error.bad_request("has {id}, which is named twice"), "alternates")
  }

  Brief {
    staying: @object_ids,
    alternates: @alternates,
    schedule: @schedule.value,
    settings: @settings.value,
    changeovers: @changeovers.value,
  }
}

// The planning runs after the snapshot has ended, so that a large one doesn't hold a connection.
fn check_rotation(_: SignedIn<User>, request: http.Request, proposal: Proposal) -> Plan {
  brief = proposal.brief()
  stock = db.snapshot(tx => records.stock(edit tx, brief, proposal.case_id))
  request.compute(() => planning.plan(brief, stock))
}
