// Shows booked displays. Each is checked again whenever it's read, so that it isn't shown as
// cleared after an assessment, a case or an object's account of light has changed.
import error
import format
import json { Json }
import sql { Row }
import time { Date }
import server/db { Page, Tx }
import server/http { SignedIn }
import server/owned
import server/verbs { Verbs }
import ./access { User }
import ./calendar
import ./clearance { Objection }
import ./inspections { Inspection, inspect }
import ./records { AssessmentsById }
import ./safety { Settings }
import ./schedule { Schedule }

pub fn add_routes(edit router: http.Router<User>) {
  router.query("GET /displays", list_displays)
  router.query("GET /displays/:id", show_display)
}

pub data Display is Json, Row {
  id: Int,
  title: Text,
  case_id: Int,
  schedule: format.Flat<Schedule>,
  settings: format.Flat<Settings>,
  booked_by: Int,
  rotation_id: Int?,
}

// Fails with 404 if there's no such display.
pub fn find(edit tx: Tx, id: Int) -> Display {
  error.found(tx.find<Display>(access.displays(), id))
}

pub data Reviewed is Json {
  display: format.Flat<Display>,
  object_ids: List<Int>,
  is_cleared: Bool,
  objections: List<Objection>,
}

pub fn review(edit tx: Tx, display: Display, already_read: AssessmentsById? = none) -> Reviewed {
  object_ids = tx.all<Int>("""
    select object_id from {access.display_objects()} where display_id = {display.id} order by object_id
    """)

  Inspection { objections, .. } = inspect(
    edit tx,
    object_ids,
    display.case_id,
    display.schedule.value,
    display.settings.value,
    other_than: display.id,
    already_read: already_read,
  )

  Reviewed {
    display: format.Flat(display),
    object_ids,
    is_cleared: objections.is_empty(),
    objections,
  }
}

fn show_display(_: SignedIn<User>, edit tx: Tx, id: Int) -> Reviewed {
  display = find(edit tx, id)
  review(edit tx, display)
}

// Displays that ended before `since` are left out. It's today unless it's given.
data Filter is http.Query { object_id: Int? = none, case_id: Int? = none, since: Date? = none }

fn list_displays(
  _: SignedIn<User>,
  edit tx: Tx,
  filter: Filter,
  paging: owned.Wanted<20>,
) -> Page<Reviewed> {
  var rows = access.displays().where("last_day >= {filter.since else calendar.today()}")
  if filter.case_id is some(case_id) { rows = rows.where("case_id = {case_id}") }
  if filter.object_id is some(object_id) {
    rows = rows.where("""
      id in (
        select display_object.display_id from {access.display_objects()}
        where display_object.object_id = {object_id})
      """)
  }

  page = tx.page<Display>(rows, "id", paging.page())
  Page { items: page.items.map(display => review(edit tx, display)), next: page.next }
}
