// Reads the stored facts that the rules are applied to.
import error
import sql { Row }
import time { Year }
import server/db { Tx }
import ./access
import ./conditions { Assessment, Capability }
import ./safety { Case, Exhibit, LightUsed }
import ./schedule { Schedule }

// Every pair in a group is compared, and may be named in the reply.
pub type ObjectIds = Set<Int> where 1 <= it.size <= 200, "must have 1 to 200 objects"

data Assessed is Row { object_id: Int, assessment: Assessment }
data YearTotal is Row { object_id: Int, year: Year, used: LightUsed }

// Returns the objects in order of their ids, or fails with 400 if one isn't registered.
pub fn group(edit tx: Tx, ids: ObjectIds, schedule: Schedule) -> List<Exhibit> {
  registered = tx.all<Int>("select id from {access.objects()} where id = any({ids}) order by id")
  if ids.keys().first_where(id => not registered.has(id)) is some(id) {
    refusal = error.bad_request("has {id}, which isn't registered", code: "unknown_object")
    fail error.with_field(refusal, "object_ids")
  }

  assessed = tx.all<Assessed>("select * from {access.assessments()} where object_id = any({ids})")
  totals = tx.all<YearTotal>("""
    select object_id, year, sum(lux_hours) as used from {access.exposures()}
    where object_id = any({ids}) and year between {schedule.first_day.year} and {schedule.last_day.year}
    group by object_id, year
    """)

  registered.map(id => Exhibit {
    id,
    assessment: assessed.first_where(row => row.object_id == id)?.assessment,
    light_used: Map.of(totals.filter(row => row.object_id == id), row => (row.year, row.used)),
    is_booked: false,
  })
}

data CaseRow is Row { id: Int, name: Text, capability: Capability }

pub fn all_cases(edit tx: Tx) -> List<Case> {
  tx.all<CaseRow>("select * from {access.cases()} order by id")
    .map(row => Case { id: row.id, name: row.name, capability: row.capability, is_booked: false })
}
