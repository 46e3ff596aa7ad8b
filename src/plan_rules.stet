// What it means for a rotation's plan to be right. The planner is proved against these, so they
// must never call it.
import time { Date, Year }
import ./changeovers { may_end_on }
import ./planning { Brief, Turn }
import ./schedule { Schedule }
import ./stocks { Stock, clears, differs_only_in_light, light_in, used }

// ## Days
// Says that the turns follow each other from the rotation's first day, with no gap and no overlap.
pub spec fn are_in_step(brief: Brief, turns: [Turn]) -> Bool {
  every at, turn in turns { turn.first_day.day_number() == next_day(brief, turns[..at]) }
}

// Returns the number of the first day that comes after those turns.
pub spec fn next_day(brief: Brief, turns: [Turn]) -> Int {
  last = turns.last() else return brief.schedule.first_day.day_number()
  last.last_day.day_number() + 1
}

// Says that `dates` are those of a turn that may begin on `day`.
pub spec fn is_permitted(brief: Brief, day: Date, dates: Schedule) -> Bool {
  dates.first_day == day
    and dates.open_hours == brief.schedule.open_hours
    and may_end_on(brief.changeovers, day, brief.schedule.last_day, dates.last_day)
}

// ## Light
pub spec fn light_from(brief: Brief, turns: [Turn], id: Int, year: Year) -> Int {
  turns.sum(turn => if turn.object_ids.has(id) {
    light_in(brief.dates_of(turn), brief.settings.lux, year)
  } else {
    0
  })
}

// Says that a display is safe, with the light of the `earlier` turns added to what's on record.
pub spec fn clears_after(
  brief: Brief,
  stock: Stock,
  earlier: [Turn],
  ids: [Int],
  dates: Schedule,
) -> Bool {
  opaque
  clears(stock, ids, dates, brief.settings) and every object in stock.objects {
    if ids.has(object.id) and object.assessment is some(assessment) {
      every year in dates.first_day.year..dates.last_day.year + 1 {
        used(object, year)
            + light_from(brief, earlier, object.id, year)
            + light_in(dates, brief.settings.lux, year)
          <= assessment.yearly_lux_hours.units
      }
    }
  }
}

// ## Turns
// `groups` has all that's in the case during each alternate's turns.

// Says that none of those groups could take any turn that begins on `day`.
pub spec fn none_can_take(
  brief: Brief,
  stock: Stock,
  earlier: [Turn],
  groups: [List<Int>],
  day: Date,
) -> Bool {
  every ids in groups {
    every dates: Schedule {
      if is_permitted(brief, day, dates) { not clears_after(brief, stock, earlier, ids, dates) }
    }
  }
}

// Says that the turn is permitted and safe, that it couldn't be longer, and that no alternate ahead
// of its own could have taken it.
pub spec fn is_right(
  brief: Brief,
  stock: Stock,
  earlier: [Turn],
  groups: [List<Int>],
  turn: Turn,
) -> Bool {
  opaque
  1 <= turn.alternate <= groups.size
    and turn.object_ids == groups[turn.alternate - 1]
    and is_permitted(brief, turn.first_day, brief.dates_of(turn))
    and clears_after(brief, stock, earlier, turn.object_ids, brief.dates_of(turn))
    and none_can_take(brief, stock, earlier, groups[..turn.alternate - 1], turn.first_day)
    and every dates: Schedule {
      if is_permitted(brief, turn.first_day, dates) and dates.last_day > turn.last_day {
        not clears_after(brief, stock, earlier, turn.object_ids, dates)
      }
    }
}

// ## The planner's running totals
pub spec fn counts(brief: Brief, now: Stock, stock: Stock, turns: [Turn]) -> Bool {
  opaque
  differs_only_in_light(now, stock) and every at, object in now.objects {
    every year: Year {
      used(object, year)
          == used(stock.objects[at], year) + light_from(brief, turns, object.id, year)
        and light_from(brief, turns, object.id, year) >= 0
    }
  }
}

pub proof fn totals_stand_for_turns(
  brief: Brief,
  now: Stock,
  stock: Stock,
  earlier: [Turn],
  ids: [Int],
  dates: Schedule,
) {
  require counts(brief, now, stock, earlier)
  claim clears(now, ids, dates, brief.settings) == clears_after(brief, stock, earlier, ids, dates)
}
