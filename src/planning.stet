// Plans a rotation, in which lists of objects take turns in one case. Each turn goes to the first
// alternate that can take it, for as long as it can, so another order may cover more days.
import error
import json { Json }
import sql { Row }
import time { Date, Year }
import ./changeovers { Changeovers }
import ./clearance { Objection }
import ./conditions { Assessment, Lux }
import ./harms { Harms, find_harms }
import ./safety { Case, Exhibit, LightUsed, Settings }
import ./schedule { Schedule }

const max_turns = 50

// What a curator asks for. The alternates are in order of preference.
pub data Brief {
  staying: Set<Int>,
  alternates: List<Set<Int>>,
  schedule: Schedule,
  settings: Settings,
  changeovers: Changeovers,
}

// ## What the records hold
// The days on which another display has an object or a case.
pub data Period { first_day: Date, last_day: Date }
pub Period is Row

pub data Candidate {
  id: Int,
  assessment: Frozen<Assessment>?,
  light_used: Map<Year, LightUsed>,
  bookings: List<Period>,
}

// The brief's objects, in order of their ids, and its case.
pub data Stock { objects: List<Candidate>, case: Case, case_bookings: List<Period> }

fn is_booked(bookings: [Period], dates: Schedule) -> Bool {
  bookings.any(other => other.first_day <= dates.last_day and other.last_day >= dates.first_day)
}

fn Stock.group(self, ids: [Int], dates: Schedule) -> List<Exhibit> {
  @objects.filter(object => ids.has(object.id)).map(object => Exhibit {
    id: object.id,
    assessment: object.assessment,
    light_used: object.light_used,
    is_booked: is_booked(object.bookings, dates),
  })
}

fn Stock.case_on(self, dates: Schedule) -> Case {
  Case { ..@case, is_booked: is_booked(@case_bookings, dates) }
}

// All that's in the case during one alternate's turns. Its harms are the same on any dates, so
// they're found once. A booking plans inside its transaction, which mustn't sit idle for long.
data Lineup { object_ids: List<Int>, harms: Harms }

fn Stock.lineup(self, brief: Brief, alternate: Set<Int>) -> Lineup {
  object_ids = (brief.staying.keys() + alternate.keys()).sorted()
  Lineup { object_ids, harms: find_harms(@group(object_ids, brief.schedule), @case) }
}

fn Stock.objections(self, lineup: Lineup, dates: Schedule, settings: Settings) -> List<Objection> {
  group = @group(lineup.object_ids, dates)
  clearance.objections_given(lineup.harms, group, @case_on(dates), dates, settings)
}

fn Stock.add_light(edit self, ids: [Int], dates: Schedule, lux: Lux) {
  years = dates.years()
  for edit object in @objects {
    if not ids.has(object.id) { continue }
    for open in years {
      object.light_used.get_or_insert(open.year, 0) += open.light_at(lux)
    }
  }
}

// ## The plan
// Alternates are numbered from 1. `object_ids` has all that's in the case, in ascending order.
pub data Turn { alternate: Int, object_ids: List<Int>, first_day: Date, last_day: Date }
pub Turn is Json

pub data PassedOver { alternate: Int, day: Date, objections: List<Objection> }
pub PassedOver is Json

pub data Plan { turns: List<Turn>, passed_over: List<PassedOver>, uncovered_from: Date? }
pub Plan is Json

pub fn Brief.dates_of(self, turn: Turn) -> Schedule {
  Schedule { ..@schedule, first_day: turn.first_day, last_day: turn.last_day }
}

// Fails with 400 if it needs too many turns.
pub fn plan(brief: Brief, take stock: Stock) -> Plan {
  lineups = brief.alternates.map(alternate => stock.lineup(brief, alternate))
  var turns = List<Turn>(), passed_over = List<PassedOver>(), rest = brief.schedule
  loop {
    turn = next_turn(brief, lineups, stock, rest, edit passed_over)
      else return Plan { turns, passed_over, uncovered_from: rest.first_day }

    if turns.size == max_turns {
      fail error.bad_request("That needs over {max_turns} turns.", code: "too_many_turns")
    }

    stock.add_light(turn.object_ids, brief.dates_of(turn), brief.settings.lux)
    turns.push(turn)
    if turn.last_day == rest.last_day { return Plan { turns, passed_over, uncovered_from: none } }
    rest.first_day = turn.last_day.plus_days(1) else panic("the rotation has a later day")
  }
}

// Returns the turn that begins `rest`, which is the days that have no turn yet.
fn next_turn(
  brief: Brief,
  lineups: [Lineup],
  stock: Stock,
  rest: Schedule,
  edit passed_over: List<PassedOver>,
) -> Turn? {
  ends = brief.changeovers.permitted_ends(rest)
  for at, lineup in lineups {
    objections = stock.objections(lineup, Schedule { ..rest, last_day: ends[0] }, brief.settings)
    if not objections.is_empty() {
      passed_over.push(PassedOver { alternate: at + 1, day: rest.first_day, objections })
      continue
    }

    // A day more never removes an objection, so the ends that are cleared come first.
    cleared = ends.partition_point(last_day => {
      stock.objections(lineup, Schedule { ..rest, last_day }, brief.settings).is_empty()
    })

    return Turn {
      alternate: at + 1,
      object_ids: lineup.object_ids,
      first_day: rest.first_day,
      last_day: ends[cleared - 1],
    }
  }

  none
}
