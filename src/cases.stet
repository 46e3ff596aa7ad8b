// The museum's display cases, which conservators describe.
import error
import format
import json { Json }
import sql { Row }
import server/db { Page, Tx }
import server/http { Created, SignedIn }
import server/owned
import server/row
import server/verbs { Verbs }
import ./access { Conservator, User }
import ./conditions { Capability }
import ./materials
import ./names { PlainName }

pub fn add_routes(edit router: http.Router<User>) {
  router.change("POST /cases", add_case)
  router.change("PUT /cases/:id", replace_case)
  router.read("GET /cases", list_cases)
  router.read("GET /cases/:id", show_case)
}

// A group is compared with every case, and the reply lists them all.
const max_cases = 2_000

type Name = PlainName where 1 <= it.char_count() <= 100

data Description is Json, Row { name: Name, capability: format.Flat<Capability> }
data Listed is Json, Row { id: Int, name: Text, capability: format.Flat<Capability> }
data Added is Json { id: Int }

// If the name is taken, the unique key refuses it with a 409.
fn add_case(conservator: Conservator, edit tx: Tx, new: Description) -> Created<Added> {
  materials.require_listed(edit tx, "made_of", new.capability.value.made_of)
  cases = access.cases_for(conservator)
  if row.required(tx.one<Int>("select count(*) from {cases}")) >= max_cases {
    fail error.conflict("There can't be more than {max_cases} cases.", code: "too_many_cases")
  }

  tx.insert(cases, new)
  Created(Added { id: row.required(tx.one<Int>("select id from {cases} where name = {new.name}")) })
}

fn replace_case(conservator: Conservator, edit tx: Tx, id: Int, description: Description) {
  cases = access.cases_for(conservator)
  before = error.found(tx.find<Listed>(cases, id))
  materials.require_listed(edit tx, "made_of", description.capability.value.made_of)
  tx.save(cases, before, Listed { id, name: description.name, capability: description.capability })
}

fn list_cases(_: SignedIn<User>, paging: owned.Wanted<100>) -> Page<Listed> {
  db.page<Listed>(access.cases(), "id", paging.page())
}

fn show_case(_: SignedIn<User>, id: Int) -> Listed {
  error.found(db.find<Listed>(access.cases(), id))
}
