// The museum's list of materials. Records may only name those on it, since an object that's kept
// away from "wool" would otherwise be cleared beside one that's made of "wol".
import error
import json { Json }
import sql { Row }
import server/db { Page, Tx }
import server/http { SignedIn }
import server/owned
import server/verbs { Verbs }
import ./access { Conservator, User }
import ./conditions { Materials }
import ./names { Material, ProposedMaterial }

pub fn add_routes(edit router: http.Router<User>) {
  router.read("GET /materials", list_materials)
  router.change("POST /materials", add_material)
}

data Listed is Json, Row { name: Material }

fn list_materials(_: SignedIn<User>, paging: owned.Wanted<1000>) -> Page<Listed> {
  db.page<Listed>(access.materials(), "name", paging.page())
}

data NewMaterial is Json { name: ProposedMaterial }

// Adding one that's already on the list changes nothing.
fn add_material(conservator: Conservator, edit tx: Tx, new: NewMaterial) {
  name = names.new_material(new.name, "name")
  tx.execute("""
    insert into {access.materials_for(conservator)} (name) values ({name})
    on conflict do nothing
    """)
}

// Fails with a 400 about `field` unless all of `names` are on the list. None is ever taken off it.
pub fn require_listed(edit tx: Tx, field: Str, names: Materials) {
  listed = tx.all<Text>("select name from {access.materials()} where name = any({names})")
  if listed.size != names.size {
    refusal = error.bad_request("names a material that isn't listed", code: "unknown_material")
    fail error.with_field(refusal, field)
  }
}
