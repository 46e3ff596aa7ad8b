// When an exhibition is open, and so for how long its lights are on in each calendar year.
import error
import json { Json }
import sql { Row }
import time { Date, Year }
import ./conditions { Lux, LuxHours }

pub type Hours = Decimal(2)
pub type DailyHours = Hours where 0 <= it <= 24

// Every day has to be given, since one that was forgotten would hide its light.
pub data Week {
  monday: DailyHours,
  tuesday: DailyHours,
  wednesday: DailyHours,
  thursday: DailyHours,
  friday: DailyHours,
  saturday: DailyHours,
  sunday: DailyHours,
}

pub Week is Json
pub Week is Row

// This counts from a day that's known to be a Monday, so it shares nothing with `hours_on`.
spec fn hours_given(week: Week, day: Date) -> DailyHours {
  a_monday = Date { year: 2024, month: 1, day: 1 }
  match (day.day_number() - a_monday.day_number()).floor_mod(7) {
    0 => week.monday
    1 => week.tuesday
    2 => week.wednesday
    3 => week.thursday
    4 => week.friday
    5 => week.saturday
    else => week.sunday
  }
}

pub fn Week.hours_on(self, day: Date) -> DailyHours {
  claim result == hours_given(self, day)

  [@monday, @tuesday, @wednesday, @thursday, @friday, @saturday, @sunday][day.weekday() - 1]
}

pub spec fn has_open_day(week: Week) -> Bool {
  week.monday > 0
    or week.tuesday > 0
    or week.wednesday > 0
    or week.thursday > 0
    or week.friday > 0
    or week.saturday > 0
    or week.sunday > 0
}

// Fails with 400 if every day is 0, which is a form that wasn't filled in. This isn't a rule of the
// type, since a display that's already stored may have such a week.
pub fn Week.require_open_hours(self) {
  claim succeeds == has_open_day(self)

  days = [@monday, @tuesday, @wednesday, @thursday, @friday, @saturday, @sunday]
  if days.all(hours => hours == 0) {
    refusal = error.bad_request("can't be 0 on every day", code: "no_open_hours")
    fail error.with_field(refusal, "open_hours")
  }
}

// The exhibition is open on its first day and on its last.
pub data Schedule { first_day: Date, last_day: Date, open_hours: Week }
  where @first_day <= @last_day, "last_day can't be before first_day",
    @last_day.year - @first_day.year <= 25, "can't end more than 25 years after it begins"

pub Schedule is Json
pub Schedule is Row

pub spec fn hours_open(schedule: Schedule, year: Int) -> Hours {
  opaque
  schedule.first_day.through(schedule.last_day)
    .sum(day => if day.year == year { hours_given(schedule.open_hours, day) } else { 0 })
}

pub type TotalHours = Hours where 0 <= it <= 1_000_000
pub data OpenYear { year: Year, hours: TotalHours }
pub OpenYear is Json

// Both types count in hundredths, so this is exact.
pub fn OpenYear.light_at(self, lux: Lux) -> LuxHours { LuxHours.units(@hours.units * lux) }

// Says that `years` has each year of the schedule once, with all of the hours that it's open then.
pub spec fn lists_years(years: [OpenYear], schedule: Schedule) -> Bool {
  years.size == schedule.last_day.year - schedule.first_day.year + 1 and every at, open in years {
    open.year == schedule.first_day.year + at and open.hours == hours_open(schedule, open.year)
  }
}

pub fn Schedule.years(self) -> List<OpenYear> {
  claim lists_years(result, self)

  days = @first_day.through(@last_day)
  var years = List<OpenYear>()
  for year in @first_day.year..@last_day.year + 1 {
    hours: Hours = days.sum(day => if day.year == year { @open_hours.hours_on(day) } else { 0 })
    years.push(OpenYear { year, hours })
  }

  years
}

// ## Ending early
spec fn has_day(schedule: Schedule, day: Date) -> Bool {
  schedule.first_day <= day <= schedule.last_day
}

// Today counts as a day that has been shown, since the lights may already be on.
pub fn Schedule.has_opened_by(self, today: Date) -> Bool {
  claim every day: Date {
    if has_day(self, day) and day <= today { result }
  }

  @first_day <= today
}

// A display that has opened still hasn't been lit if all of its days so far were closed ones.
pub fn Schedule.has_been_lit_by(self, today: Date) -> Bool {
  claim result == any day: Date {
    has_day(self, day) and day <= today and hours_given(@open_hours, day) > 0
  }

  claim if not result {
    every year: Year { hours_shown(self, year, today) == 0 }
  }

  @first_day.through(@last_day).any(day => day <= today and @open_hours.hours_on(day) > 0)
}

// Returns the schedule with an earlier last day, unless that would take back a day it has had.
pub fn Schedule.cut_short(self, last_day: Date, today: Date) -> Schedule? {
  claim (result is not none) == (has_day(self, last_day) and last_day >= today)
  claim if result is some(shorter) {
    shorter.last_day == last_day and shorter.open_hours == @open_hours
  }

  // No day is added, and none that has been shown is lost.
  claim if result is some(shorter) {
    every day: Date {
      (if has_day(shorter, day) { has_day(self, day) })
        and if has_day(self, day) and day <= today { has_day(shorter, day) }
    }
  }

  // Earlier years keep their hours. No year gains any, or has fewer than it has already shown.
  claim if result is some(shorter) {
    every year: Year { keeps_hours(shorter, self, year, today) }
  }

  if last_day < @first_day or last_day > @last_day or last_day < today { return none }

  shorter = Schedule { ..self, last_day }
  prove every year: Year { keeps_hours(shorter, self, year, today) } by {
    only_later_hours_go(shorter, self, year, today)
  }

  shorter
}

pub spec fn hours_shown(schedule: Schedule, year: Int, today: Date) -> Hours {
  schedule.first_day.through(schedule.last_day).sum(day => if day.year == year and day <= today {
    hours_given(schedule.open_hours, day)
  } else {
    0
  })
}

spec fn keeps_hours(shorter: Schedule, whole: Schedule, year: Int, today: Date) -> Bool {
  hours_shown(whole, year, today) <= hours_open(shorter, year) <= hours_open(whole, year)
    and if year < shorter.last_day.year { hours_open(shorter, year) == hours_open(whole, year) }
}

pub proof fn shorter_has_fewer_hours(shorter: Schedule, whole: Schedule, year: Int) {
  require shorter.first_day == whole.first_day, shorter.open_hours == whole.open_hours
  require shorter.last_day <= whole.last_day
  claim 0 <= hours_open(shorter, year) <= hours_open(whole, year)

  only_later_hours_go(shorter, whole, year, shorter.last_day)
}

proof fn only_later_hours_go(shorter: Schedule, whole: Schedule, year: Int, today: Date) {
  require shorter.first_day == whole.first_day, shorter.open_hours == whole.open_hours
  require today <= shorter.last_day <= whole.last_day
  claim keeps_hours(shorter, whole, year, today)

  days = whole.first_day.through(whole.last_day)
  kept = shorter.first_day.through(shorter.last_day)
  dropped = days[kept.size..]
  prove every at, day in kept { day == days[at] }
  prove days == kept + dropped
  prove every day in dropped { day > shorter.last_day }
}
