// Plans a rotation, in which lists of objects take turns in one case. Each turn goes to the first
// alternate that can take it, for as long as it can, so another order may cover more days.
import error
import json { Json }
import time { Date }
import ./changeovers { Changeovers, may_end_on }
import ./clearance { Objection }
import ./harms { Harms }
import ./plan_rules { are_in_step, counts, is_permitted, is_right, next_day, none_can_take }
import ./safety { Settings }
import ./schedule { Schedule }
import ./stocks { Stock, clears, has_harms }

const max_turns = 50

// What a curator asks for. The alternates are in order of preference.
pub data Brief {
  staying: Set<Int>,
  alternates: List<Set<Int>>,
  schedule: Schedule,
  settings: Settings,
  changeovers: Changeovers,
}

// Returns all that's in the case during each alternate's turns, in ascending order.
fn Brief.groups(self) -> List<List<Int>> {
  claim result.size == @alternates.size
  claim every at, ids in result {
    every id: Int { ids.has(id) == (@staying.has(id) or @alternates[at].has(id)) }
  }

  @alternates.map(alternate => (@staying.keys() + alternate.keys()).sorted())
}

// ## The plan
// Alternates are numbered from 1. `object_ids` has all that's in the case, in ascending order.
pub data Turn { alternate: Int, object_ids: List<Int>, first_day: Date, last_day: Date }
  where @first_day <= @last_day, @last_day.year - @first_day.year <= 25

pub Turn is Json

pub data PassedOver { alternate: Int, day: Date, objections: List<Objection> }
pub PassedOver is Json

pub data Plan { turns: List<Turn>, passed_over: List<PassedOver>, uncovered_from: Date? }
pub Plan is Json

pub fn Brief.dates_of(self, turn: Turn) -> Schedule {
  Schedule { ..@schedule, first_day: turn.first_day, last_day: turn.last_day }
}

// Fails with 400 if it needs too many turns.
pub fn plan(brief: Brief, stock: Stock) -> Plan {
  claim if succeeds { are_in_step(brief, result.turns) }
  claim if succeeds {
    every at, turn in result.turns {
      is_right(brief, stock, result.turns[..at], brief.groups(), turn)
    }
  }

  // The turns reach the last day, or else no alternate can take the next.
  claim if succeeds {
    if result.uncovered_from is some(day) {
      day.day_number() == next_day(brief, result.turns)
        and day <= brief.schedule.last_day
        and none_can_take(brief, stock, result.turns, brief.groups(), day)
    } else {
      next_day(brief, result.turns) == brief.schedule.last_day.day_number() + 1
    }
  }

  // Harms are the same on any dates, so they're found once. A booking plans inside its transaction,
  // which mustn't sit idle for long.
  groups = brief.groups()
  harms = groups.map(ids => stock.harms(ids, brief.schedule))

  var now = stock
  var turns = List<Turn>()
  var passed_over = List<PassedOver>()
  var day = brief.schedule.first_day
  loop {
    invariant day.day_number() == next_day(brief, turns) and are_in_step(brief, turns)
    invariant counts(brief, now, stock, turns)
    invariant every at, turn in turns { is_right(brief, stock, turns[..at], groups, turn) }

    prove every at, ids in groups { has_harms(now, ids, harms[at]) } by {
      stocks.light_changes_no_harms(now, stock, ids, harms[at])
    }

    prove every ids: List<Int>, dates: Schedule {
      clears(now, ids, dates, brief.settings)
        == plan_rules.clears_after(brief, stock, turns, ids, dates)
    } by {
      plan_rules.totals_stand_for_turns(brief, now, stock, turns, ids, dates)
    }

    turn = next_turn(brief, now, groups, harms, day, edit passed_over)
      else return Plan { turns, passed_over, uncovered_from: day }

    if turns.size == max_turns {
      fail error.bad_request("That needs over {max_turns} turns.", code: "too_many_turns")
    }

    prove is_right(brief, stock, turns, groups, turn)
    now.add_light(turn.object_ids, brief.dates_of(turn), brief.settings.lux)
    turns.push(turn)
    if turn.last_day == brief.schedule.last_day {
      return Plan { turns, passed_over, uncovered_from: none }
    }

    day = turn.last_day.plus_days(1) else panic("the rotation has a later day")
  }
}

// Returns the turn that begins on `day`. The stock has the light of the earlier turns.
fn next_turn(
  brief: Brief,
  stock: Stock,
  groups: [List<Int>],
  harms: [Harms],
  day: Date,
  edit passed_over: List<PassedOver>,
) -> Turn? {
  proved require harms.size == groups.size
    and every at, ids in groups { has_harms(stock, ids, harms[at]) }
  proved require brief.schedule.first_day <= day <= brief.schedule.last_day

  claim if result is some(turn) {
    1 <= turn.alternate <= groups.size
      and turn.object_ids == groups[turn.alternate - 1]
      and is_permitted(brief, day, brief.dates_of(turn))
      and clears(stock, turn.object_ids, brief.dates_of(turn), brief.settings)
  }

  // Any other turn that would be cleared is shorter, or a later alternate's.
  claim every at, ids in groups {
    every dates: Schedule {
      if is_permitted(brief, day, dates) and clears(stock, ids, dates, brief.settings) {
        result is some(turn)
          and (turn.alternate < at + 1
            or (turn.alternate == at + 1 and dates.last_day <= turn.last_day))
      }
    }
  }

  rest = Schedule { ..brief.schedule, first_day: day }
  ends = brief.changeovers.permitted_ends(rest)
  for at, object_ids in groups {
    match try_group(stock, object_ids, harms[at], rest, ends, brief.settings) {
      :cleared_until(last_day) => return Turn {
        alternate: at + 1,
        object_ids,
        first_day: day,
        last_day,
      }
      :refused(objections) => passed_over.push(PassedOver { alternate: at + 1, day, objections })
    }
  }

  none
}

type Verdict = cleared_until(Date) | refused(List<Objection>)

// Returns the last of the `ends` that's cleared, or the objections to the first. `rest` is the days
// that have no turn yet.
fn try_group(
  stock: Stock,
  ids: [Int],
  harms: Harms,
  rest: Schedule,
  ends: [Date],
  settings: Settings,
) -> Verdict {
  proved require has_harms(stock, ids, harms)
  proved require every at, end in ends {
    rest.first_day <= end <= rest.last_day and every later in at..ends.size { end <= ends[later] }
  }

  claim if result is :cleared_until(end) {
    ends.has(end) and clears(stock, ids, Schedule { ..rest, last_day: end }, settings)
  }

  claim every end in ends {
    if clears(stock, ids, Schedule { ..rest, last_day: end }, settings) {
      result is :cleared_until(last) and end <= last
    }
  }

  prove every at, end in ends {
    every later in at..ends.size {
      if clears(stock, ids, Schedule { ..rest, last_day: ends[later] }, settings) {
        clears(stock, ids, Schedule { ..rest, last_day: end }, settings)
      }
    }
  } by {
    stocks.shorter_is_cleared(
      stock,
      ids,
      Schedule { ..rest, last_day: end },
      Schedule { ..rest, last_day: ends[later] },
      settings,
    )
  }

  objections = stock.objections(ids, harms, Schedule { ..rest, last_day: ends[0] }, settings)
  if not objections.is_empty() { return :refused(objections) }

  // A day more never removes an objection, so this is a binary search.
  var cleared = 0, refused: Int = ends.size
  while refused - cleared > 1 {
    // The answer is `cleared`, or lies between the two.
    invariant clears(stock, ids, Schedule { ..rest, last_day: ends[cleared] }, settings)
    invariant refused == ends.size
      or not clears(stock, ids, Schedule { ..rest, last_day: ends[refused] }, settings)

    middle = (cleared + refused) / 2
    dates = Schedule { ..rest, last_day: ends[middle] }
    if stock.objections(ids, harms, dates, settings).is_empty() {
      cleared = middle
    } else {
      refused = middle
    }
  }

  :cleared_until(ends[cleared])
}
