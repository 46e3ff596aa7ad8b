// Each object's account of light. A booking enters its own, and conservators enter what the object
// has had elsewhere, as on a loan.
import json { Json }
import sql { Row }
import time { Year }
import server/db { Page, Tx }
import server/http { Created, SignedIn }
import server/owned
import server/row
import server/verbs { Verbs }
import ./access { Conservator, User }
import ./conditions { Dose, LuxHours }
import ./objects

pub fn add_routes(edit router: http.Router<User>) {
  router.change("POST /objects/:id/exposures", add_exposure)
  router.query("GET /objects/:id/exposures", list_exposures)
  router.change("DELETE /exposures/:id", void_exposure)
  router.query("GET /objects/:id/light/:year", show_balance)
}

// Light that's entered under 40 wouldn't count in 2040. A stored entry may still have such a year.
type FullYear = Year where it >= 1000, "must be 1000 to 9999"
type Note = Text where it.char_count() <= 500

data NewExposure is Json { year: FullYear, lux_hours: Dose, note: Note = "" }
data Added is Json, Row { id: Int }

// This is accepted even if it's over the allowance, since refusing it wouldn't undo the light.
fn add_exposure(
  conservator: Conservator,
  edit tx: Tx,
  id: Int,
  new: NewExposure,
) -> Created<Added> {
  objects.require_registered(edit tx, id)
  Created(row.required(tx.execute_one<Added>("""
    insert into {access.exposures_for(conservator)} (object_id, year, lux_hours, note, recorded_by)
    values ({id}, {new.year}, {new.lux_hours}, {new.note}, {conservator.account_id})
    returning *
    """)))
}

data Exposure is Json, Row {
  id: Int,
  year: Int,
  lux_hours: LuxHours,
  display_id: Int?,
  note: Text,
  recorded_by: Int,
  voided_by: Int?,
  voided_at: Moment?,
}

fn list_exposures(
  _: SignedIn<User>,
  edit tx: Tx,
  id: Int,
  paging: owned.Wanted<100>,
) -> Page<Exposure> {
  objects.require_registered(edit tx, id)
  tx.page<Exposure>(access.exposures_with_void().where("object_id = {id}"), "id", paging.page())
}

// This is for an entry that was made by mistake. It stays on record, and counts for nothing.
fn void_exposure(conservator: Conservator, edit tx: Tx, id: Int) {
  tx.must_change("""
    update {access.exposures_for(conservator)}
    set voided_by = {conservator.account_id}, voided_at = now() where id = {id}
    """)
}

// An object with no assessment has no allowance. If it has had too much, `left` is negative.
data Balance is Json { year: Year, used: LuxHours, allowance: LuxHours?, left: LuxHours? }

fn show_balance(_: SignedIn<User>, edit tx: Tx, id: Int, year: Year) -> Balance {
  objects.require_registered(edit tx, id)
  used = row.required(tx.one<LuxHours>("""
    select coalesce(sum(lux_hours), 0) from {access.exposures()}
    where object_id = {id} and year = {year}
    """))
  allowance =
    tx.one<LuxHours>("select yearly_lux_hours from {access.assessments()} where object_id = {id}")
  Balance { year, used, allowance, left: allowance.map(all => all - used) }
}
