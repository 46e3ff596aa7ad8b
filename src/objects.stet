// The objects in the collection.
import error
import json { Json }
import sql { Row }
import server/db { Tx }
import server/http { Created, SignedIn }
import server/row_ids { Id }
import server/verbs { Verbs }
import ./access { Objects }

pub fn add_routes(edit router: http.Router<Text>) { router.change("POST /objects", add_object) }

type AccessionNumber = Text
  where 1 <= it.char_count() <= 100, it == it.trim(), "can't begin or end with a space"

type Title = Text where 1 <= it.char_count() <= 500

data NewObject is Json { accession_number: AccessionNumber, title: Title }
data Object is Json, Row { id: Id<Objects>, accession_number: Text, title: Text }

// An object that was registered twice would have two allowances, so its number has to be new.
fn add_object(caller: SignedIn<Text>, edit tx: Tx, new: NewObject) -> Created<Object> {
  added = tx.execute_one<Object>("""
    insert into {access.objects_to_add(caller)} (accession_number, title)
    values ({new.accession_number}, {new.title})
    on conflict do nothing returning *
    """)
  Created(added else fail error.conflict("That accession number is taken.", code: "number_taken"))
}
