// Shows booked rotations. Their turns are checked again as any display is, and are never moved.
import error
import format
import json { Json }
import sql { Row }
import time { Date }
import server/db { Page, Tx }
import server/http { SignedIn }
import server/owned
import server/verbs { Verbs }
import ./access { User }
import ./calendar
import ./displays { Display }
import ./records

pub fn add_routes(edit router: http.Router<User>) {
  router.query("GET /rotations", list_rotations)
  router.query("GET /rotations/:id", show_rotation)
}

pub data Rotation is Json, Row {
  id: Int,
  title: Text,
  case_id: Int,
  first_day: Date,
  last_day: Date,
}

// Fails with 404 if there's no such rotation.
pub fn find(edit tx: Tx, id: Int) -> Rotation {
  error.found(tx.find<Rotation>(access.rotations(), id))
}

// Returns its turns in order of date.
pub fn turns(edit tx: Tx, id: Int) -> List<Display> {
  tx.all<Display>("select * from {access.displays()} where rotation_id = {id} order by first_day")
}

data Reviewed is Json {
  rotation: format.Flat<Rotation>,
  turns: List<displays.Reviewed>,
  is_cleared: Bool,
}

fn review(edit tx: Tx, rotation: Rotation) -> Reviewed {
  booked = turns(edit tx, rotation.id)
  object_ids = tx.all<Int>("""
    select distinct object_id from {access.display_objects()}
    where display_id = any({booked.map(turn => turn.id)})
    """)

  assessments = records.assessments(edit tx, object_ids)
  reviewed = booked.map(turn => displays.review(edit tx, turn, assessments))
  is_cleared = reviewed.all(turn => turn.is_cleared)
  Reviewed { rotation: format.Flat(rotation), turns: reviewed, is_cleared }
}

fn show_rotation(_: SignedIn<User>, edit tx: Tx, id: Int) -> Reviewed {
  rotation = find(edit tx, id)
  review(edit tx, rotation)
}

// Rotations that ended before `since` are left out. It's today unless it's given.
data Filter is http.Query { since: Date? = none }

fn list_rotations(
  _: SignedIn<User>,
  edit tx: Tx,
  filter: Filter,
  paging: owned.Wanted<20>,
) -> Page<Reviewed> {
  rows = access.rotations().where("last_day >= {filter.since else calendar.today()}")
  page = tx.page<Rotation>(rows, "id", paging.page())
  Page { items: page.items.map(rotation => review(edit tx, rotation)), next: page.next }
}
