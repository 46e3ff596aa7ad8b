// On which days a rotation's turn may end.
import json { Json }
import time { Date }
import ./schedule { Schedule }

pub type Weekday = monday | tuesday | wednesday | thursday | friday | saturday | sunday
pub Weekday is Json

pub type MinDays = Int where 1 <= it <= 366

pub data Changeovers { changeover_day: Weekday? = none, min_days: MinDays = 1 }
pub Changeovers is Json

// Returns the days on which a turn may end, in order. `rest` runs from the turn's first day to the
// rotation's last.
pub fn Changeovers.permitted_ends(self, rest: Schedule) -> List<Date> {
  rest.first_day.through(rest.last_day)
    .filter(day => day == rest.last_day or @allow_early_end(rest.first_day, day))
}

fn Changeovers.allow_early_end(self, first_day: Date, last_day: Date) -> Bool {
  if last_day.day_number() - first_day.day_number() + 1 < @min_days { return false }
  weekday = @changeover_day else return true

  // `weekday()` counts Monday as 1 and a Weekday counts it as 0, so this is the next day's.
  last_day.weekday() % 7 == Int(weekday)
}
