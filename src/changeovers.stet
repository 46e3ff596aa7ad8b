// On which days a rotation's turn may end.
import json { Json }
import time { Date }
import ./schedule { Schedule }

pub type Weekday = monday | tuesday | wednesday | thursday | friday | saturday | sunday
pub Weekday is Json

pub type MinDays = Int where 1 <= it <= 366

pub data Changeovers { changeover_day: Weekday? = none, min_days: MinDays = 1 }
pub Changeovers is Json

// Says that a turn may run from `first_day` to `day`, in a rotation that ends on `final_day`. This
// counts from a day that's known to be a Monday, so it shares nothing with `allow_early_end`.
pub spec fn may_end_on(
  changeovers: Changeovers,
  first_day: Date,
  final_day: Date,
  day: Date,
) -> Bool {
  a_monday = Date { year: 2024, month: 1, day: 1 }
  next_day = day.day_number() + 1
  day == final_day
    or (first_day <= day < final_day
      and next_day - first_day.day_number() >= changeovers.min_days
      and if changeovers.changeover_day is some(weekday) {
        (next_day - a_monday.day_number()).floor_mod(7) == Int(weekday)
      })
}

// Returns the days on which a turn may end, in order. `rest` runs from the turn's first day to the
// rotation's last.
pub fn Changeovers.permitted_ends(self, rest: Schedule) -> List<Date> {
  claim every day: Date {
    result.has(day) == may_end_on(self, rest.first_day, rest.last_day, day)
  }

  claim every at, day in result {
    every later in at..result.size { day <= result[later] }
  }

  rest.first_day.through(rest.last_day)
    .filter(day => day == rest.last_day or @allow_early_end(rest.first_day, day))
}

fn Changeovers.allow_early_end(self, first_day: Date, last_day: Date) -> Bool {
  if last_day.day_number() - first_day.day_number() + 1 < @min_days { return false }
  weekday = @changeover_day else return true

  // `weekday()` counts Monday as 1 and a Weekday counts it as 0, so this is the next day's.
  last_day.weekday() % 7 == Int(weekday)
}
