// Conservators' assessments. An object has at most one, and a new one replaces it.
import error
import format
import json { Json }
import sql { Row }
import server/db { Tx }
import server/http { SignedIn }
import server/verbs { Verbs }
import ./access { Conservator, User }
import ./conditions { Assessment }
import ./materials
import ./objects

pub fn add_routes(edit router: http.Router<User>) {
  router.change("PUT /objects/:id/assessment", assess)
  router.read("GET /objects/:id/assessment", show_assessment)
  router.change("DELETE /objects/:id/assessment", withdraw)
}

data Signed is Row { object_id: Int, assessment: Assessment, assessed_by: Int }

fn assess(conservator: Conservator, edit tx: Tx, id: Int, assessment: Assessment) {
  objects.require_registered(edit tx, id)
  materials.require_listed(edit tx, "made_of", assessment.made_of)
  materials.require_listed(edit tx, "keep_away_from", assessment.keep_away_from)

  rows = access.assessments_for(conservator)
  tx.execute("delete from {rows} where object_id = {id}")
  tx.insert(rows, Signed { object_id: id, assessment, assessed_by: conservator.account_id })
}

data OnRecord is Json, Row {
  assessment: format.Flat<Assessment>,
  assessed_by: Int,
  assessed_at: Moment,
}

fn show_assessment(_: SignedIn<User>, id: Int) -> OnRecord {
  error.found(db.one<OnRecord>("select * from {access.assessments()} where object_id = {id}"))
}

fn withdraw(conservator: Conservator, edit tx: Tx, id: Int) {
  tx.must_change("delete from {access.assessments_for(conservator)} where object_id = {id}")
}
