// The objects in the collection.
import error
import json { Json }
import sql { Row }
import server/db { Page, Tx }
import server/http { Created, SignedIn }
import server/owned
import server/row_ids { Id }
import server/verbs { Verbs }
import ./access { Colleague, Objects, User }
import ./names { PlainName }

pub fn add_routes(edit router: http.Router<User>) {
  router.change("POST /objects", add_object)
  router.read("GET /objects", list_objects)
  router.read("GET /objects/:id", show_object)
}

type AccessionNumber = PlainName where 1 <= it.char_count() <= 100
type Title = Text where 1 <= it.char_count() <= 500

data NewObject is Json { accession_number: AccessionNumber, title: Title }
data Object is Json, Row { id: Id<Objects>, accession_number: Text, title: Text }

// An object that was registered twice would have two allowances, so its number has to be new.
fn add_object(caller: Colleague, edit tx: Tx, new: NewObject) -> Created<Object> {
  added = tx.execute_one<Object>("""
    insert into {access.objects_to_add(caller)} (accession_number, number_key, title)
    values ({new.accession_number}, {names.number_key(new.accession_number)}, {new.title})
    on conflict do nothing returning *
    """)
  Created(added else fail error.conflict("That accession number is taken.", code: "number_taken"))
}

data Filter is http.Query { is_assessed: Bool? = none }

fn list_objects(_: SignedIn<User>, filter: Filter, paging: owned.Wanted<100>) -> Page<Object> {
  var rows = access.objects()
  if filter.is_assessed is some(is_assessed) {
    rows = rows.where("""
      {is_assessed} = exists (
        select 1 from {access.assessments()} where assessment.object_id = object.id)
      """)
  }

  db.page<Object>(rows, "id", paging.page())
}

fn show_object(_: SignedIn<User>, id: Int) -> Object {
  error.found(db.find<Object>(access.objects(), id))
}

// Fails with 404 if there's no such object.
pub fn require_registered(edit tx: Tx, id: Int) {
  _ = error.found(tx.find<Object>(access.objects(), id))
}

// ## Stored keys
data Keyed is Row { id: Int, accession_number: Text, number_key: Text? }

// An earlier build may have stored an object with another key or with none, so this runs before the
// server does. It isn't a migration, since SQL can't work out a key. Of objects that turn out to be
// twins only one can have the key, and that's enough to refuse a third.
pub fn update_keys() {
  var after = 0
  loop {
    after = db.transaction(tx => update_keys_after(edit tx, after)) else return
  }
}

// Returns the last id of the batch, or none if it's empty. A key in ASCII is the same in every
// build.
fn update_keys_after(edit tx: Tx, after: Int) -> Int? {
  batch = tx.all<Keyed>("""
    select * from {access.objects()} where id > {after} and (number_key is null or number_key ~ '[^ -~]')
    order by id limit 1000
    """)

  for object in batch {
    key = names.number_key(object.accession_number)
    if object.number_key == key { continue }
    tx.execute("""
      update {access.objects_to_rekey()} set number_key = {key}
      where id = {object.id}
        and not exists (select 1 from {access.objects()} twin where twin.number_key = {key})
      """)
  }

  batch.last()?.id
}
