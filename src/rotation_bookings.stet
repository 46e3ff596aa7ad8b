// Curators book rotations. Each turn is booked as a display, and all of them in one transaction.
import format
import json { Json }
import server/db { Tx }
import server/http
import server/row
import server/verbs { Verbs }
import ./access { Curator, User }
import ./bookings { Title }
import ./inspections { Inspection, inspect }
import ./planning { Plan, Turn }
import ./records
import ./rotation_checks { Proposal }

pub fn add_routes(edit router: http.Router<User>) { router.change("POST /rotations", book) }

data NewRotation is Json { title: Title, proposal: format.Flat<Proposal> }

data BookedTurn is Json { turn: format.Flat<Turn>, display_id: Int }
data Booked is Json { id: Int, turns: List<BookedTurn> }
data Refused is Json { error: Text, code: Text, plan: format.Flat<Plan> }

fn book(curator: Curator, edit tx: Tx, new: NewRotation) -> http.Response {
  (brief, case_id) = (new.proposal.value.brief(), new.proposal.value.case_id)
  bookings.require_not_past(brief.schedule)

  plan = planning.plan(brief, records.stock(edit tx, brief, case_id))
  if plan.uncovered_from is not none {
    refused = Refused {
      error: "That rotation has a day that no alternate can take.",
      code: "not_cleared",
      plan: format.Flat(plan),
    }

    return http.json(409, json.encode(refused))
  }

  id = row.required(tx.execute_one<Int>("""
    insert into {access.rotations_for(curator)} (title, case_id, first_day, last_day)
    values ({new.title}, {case_id}, {brief.schedule.first_day}, {brief.schedule.last_day})
    returning id
    """))

  // Each turn is cleared as any display is, on records that by then have the earlier turns' light.
  var turns = List<BookedTurn>()
  for turn in plan.turns {
    dates = brief.dates_of(turn)
    Inspection { group, case, objections } =
      inspect(edit tx, turn.object_ids, case_id, dates, brief.settings)
    if not objections.is_empty() { panic("the turn was planned from the same records") }

    display_id = bookings.save(edit tx, curator, new.title, group, case, dates, brief.settings, id)
    turns.push(BookedTurn { turn: format.Flat(turn), display_id })
  }

  http.json(201, json.encode(Booked { id, turns })).any_repeat()
}
