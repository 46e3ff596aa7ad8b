// The objects in the collection.
import error
import json { Json }
import sql { Row }
import server/db { Page, Tx }
import server/http { Created, SignedIn }
import server/owned
import server/row_ids { Id }
import server/verbs { Verbs }
import ./access { Colleague, Objects, User }
import ./names { PlainName }

pub fn add_routes(edit router: http.Router<User>) {
  router.change("POST /objects", add_object)
  router.read("GET /objects", list_objects)
  router.read("GET /objects/:id", show_object)
}

type AccessionNumber = PlainName where 1 <= it.char_count() <= 100
type Title = Text where 1 <= it.char_count() <= 500

data NewObject is Json { accession_number: AccessionNumber, title: Title }
data Object is Json, Row { id: Id<Objects>, accession_number: Text, title: Text }

// An object that was registered twice would have two allowances, so its number has to be new.
fn add_object(caller: Colleague, edit tx: Tx, new: NewObject) -> Created<Object> {
  added = tx.execute_one<Object>("""
    insert into {access.objects_to_add(caller)} (accession_number, number_key, title)
    values ({new.accession_number}, {names.number_key(new.accession_number)}, {new.title})
    on conflict do nothing returning *
    """)
  Created(added else fail error.conflict("That accession number is taken.", code: "number_taken"))
}

data Filter is http.Query { is_assessed: Bool? = none }

fn list_objects(_: SignedIn<User>, filter: Filter, paging: owned.Wanted<100>) -> Page<Object> {
  var rows = access.objects()
  if filter.is_assessed is some(is_assessed) {
    rows = rows.where("""
      {is_assessed} = exists (
        select 1 from {access.assessments()} where assessment.object_id = object.id)
      """)
  }

  db.page<Object>(rows, "id", paging.page())
}

fn show_object(_: SignedIn<User>, id: Int) -> Object {
  error.found(db.find<Object>(access.objects(), id))
}

// Fails with 404 if there's no such object.
pub fn require_registered(edit tx: Tx, id: Int) {
  _ = error.found(tx.find<Object>(access.objects(), id))
}
