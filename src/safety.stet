// What it means for a group to be safe in a case. The spec functions say that in SPEC.md's words,
// and the code that advises and clears is proved against them, so they must never call that code.
import json { Json }
import sql { Row }
import time { Year }
import ./conditions { Assessment, Capability, Humidity, Lux, LuxHours }
import ./schedule { OpenYear, Schedule, hours_open, lists_years }

pub type LightUsed = LuxHours where it >= 0

// An object as it stands for one proposal. `is_booked` says that another display has it on one of
// the proposal's days, and `light_used` has all of its other light in each year, had or booked.
// A rotation has many proposals, which share the assessment and don't copy its materials.
pub data Exhibit {
  id: Int,
  assessment: Frozen<Assessment>?,
  light_used: Map<Year, LightUsed>,
  is_booked: Bool,
}

// A case as it stands for one proposal.
pub data Case { id: Int, name: Text, capability: Capability, is_booked: Bool }
pub Case is Row

pub data Settings { humidity: Humidity, lux: Lux }
pub Settings is Json
pub Settings is Row

// ## The rules
pub spec fn is_safe(group: [Exhibit], case: Case, schedule: Schedule, settings: Settings) -> Bool {
  can_provide(case, settings)
    and (every exhibit in group { is_safe_alone(exhibit, case, schedule, settings) })
    and every exhibit in group {
      every other in group { not is_harmed_by(exhibit, other) }
    }
}

pub spec fn can_provide(case: Case, settings: Settings) -> Bool {
  can = case.capability
  can.is_in_service
    and not case.is_booked
    and lies_within(settings.humidity, can.humidity)
    and settings.humidity.max - settings.humidity.min >= can.narrowest_humidity_span
    and can.lux.min <= settings.lux <= can.lux.max
}

pub spec fn is_safe_alone(
  exhibit: Exhibit,
  case: Case,
  schedule: Schedule,
  settings: Settings,
) -> Bool {
  exhibit.assessment is some(assessment)
    and not exhibit.is_booked
    and lies_within(settings.humidity, assessment.humidity)
    and is_within_allowance(exhibit, assessment, schedule, settings.lux)
    and every material in assessment.keep_away_from { not case.capability.made_of.has(material) }
}

pub spec fn lies_within(inner: Humidity, outer: Humidity) -> Bool {
  outer.min <= inner.min and inner.max <= outer.max
}

pub spec fn is_within_allowance(
  exhibit: Exhibit,
  assessment: Assessment,
  schedule: Schedule,
  lux: Int,
) -> Bool {
  every year in schedule.first_day.year..schedule.last_day.year + 1 {
    is_allowed(exhibit, assessment, year, hours_open(schedule, year).units * lux)
  }
}

// `added` is in hundredths of a lux-hour, as `units` are.
spec fn is_allowed(exhibit: Exhibit, assessment: Assessment, year: Year, added: Int) -> Bool {
  added + (exhibit.light_used.get(year) else 0).units <= assessment.yearly_lux_hours.units
}

// An object can't be separated from itself, so its own materials don't count.
pub spec fn is_harmed_by(exhibit: Exhibit, other: Exhibit) -> Bool {
  exhibit.id != other.id
    and exhibit.assessment is some(mine)
    and other.assessment is some(theirs)
    and any material in mine.keep_away_from { theirs.made_of.has(material) }
}

// ## What one object needs
pub type Brightest = Int where 0 <= it <= 100_000

// Returns the most lux that the object's allowance permits in every year, or 0 if it permits none.
pub fn Exhibit.brightest(self, assessment: Assessment, years: [OpenYear]) -> Brightest {
  claim every lux: Lux { (lux <= result) == allows(self, assessment, years, lux) }

  var brightest: Brightest = 100_000
  for open in years {
    left = assessment.yearly_lux_hours - (@light_used.get(open.year) else 0)
    if left < 0 { return 0 }
    if open.hours > 0 { brightest = min(brightest, left.units / open.hours.units) }
  }

  brightest
}

spec fn allows(exhibit: Exhibit, assessment: Assessment, years: [OpenYear], lux: Int) -> Bool {
  every open in years {
    is_allowed(exhibit, assessment, open.year, open.hours.units * lux)
  }
}

proof fn years_cover_schedule(
  exhibit: Exhibit,
  assessment: Assessment,
  schedule: Schedule,
  years: [OpenYear],
  lux: Lux,
) {
  require lists_years(years, schedule)
  claim allows(exhibit, assessment, years, lux)
    == is_within_allowance(exhibit, assessment, schedule, lux)

  first = schedule.first_day.year
  prove every year in first..schedule.last_day.year + 1 {
    years[year - first].year == year and years[year - first].hours == hours_open(schedule, year)
  }
}

// An assessed object, with its allowance turned into a brightness for one schedule.
pub data Needs { id: Int, assessment: Frozen<Assessment>, brightest: Brightest, is_booked: Bool }

pub spec fn describes(needs: Needs, exhibit: Exhibit, schedule: Schedule) -> Bool {
  opaque
  needs.id == exhibit.id
    and needs.is_booked == exhibit.is_booked
    and identical(exhibit.assessment, some(needs.assessment))
    and every lux: Lux {
      (lux <= needs.brightest) == is_within_allowance(exhibit, needs.assessment, schedule, lux)
    }
}

// Returns the needs of those in the group that have been assessed.
pub fn needs_of(group: [Exhibit], schedule: Schedule) -> List<Needs> {
  claim are_needs_of(result, group, schedule)

  years = schedule.years()
  var all = List<Needs>()
  for exhibit in group {
    assessment = exhibit.assessment else continue
    brightest = exhibit.brightest(assessment, years)
    needs = Needs { id: exhibit.id, assessment, brightest, is_booked: exhibit.is_booked }
    prove every lux: Lux {
      (lux <= brightest) == is_within_allowance(exhibit, assessment, schedule, lux)
    } by {
      years_cover_schedule(exhibit, assessment, schedule, years, lux)
    }

    all.push(needs)
  }

  all
}

pub fn Needs.must_avoid(self, other: Needs) -> Bool {
  @id != other.id and @assessment.keep_away_from.has_any(other.assessment.made_of)
}

pub fn Needs.must_avoid_case(self, case: Case) -> Bool {
  @assessment.keep_away_from.has_any(case.capability.made_of)
}

pub fn ids_where(all: [Needs], is_wanted: fn(Needs) -> Bool) -> List<Int> {
  all.filter_map(needs => if is_wanted(needs) { needs.id } else { none })
}

// ## The rules, in terms of needs
pub spec fn are_met(all: [Needs], case: Case, settings: Settings) -> Bool {
  every needs in all {
    not needs.is_booked
      and lies_within(settings.humidity, needs.assessment.humidity)
      and settings.lux <= needs.brightest
      and not needs.must_avoid_case(case)
  }
}

pub spec fn get_along(all: [Needs]) -> Bool {
  every needs in all {
    every other in all { not needs.must_avoid(other) }
  }
}

pub spec fn are_needs_of(all: [Needs], group: [Exhibit], schedule: Schedule) -> Bool {
  (every needs in all {
    any exhibit in group { describes(needs, exhibit, schedule) }
  })
    and every exhibit in group {
      exhibit.assessment is none or any needs in all { describes(needs, exhibit, schedule) }
    }
}

pub proof fn safe_by_needs(
  group: [Exhibit],
  all: [Needs],
  case: Case,
  schedule: Schedule,
  settings: Settings,
) {
  require are_needs_of(all, group, schedule)
  claim is_safe(group, case, schedule, settings)
    == ((every exhibit in group { exhibit.assessment is not none })
      and can_provide(case, settings)
      and are_met(all, case, settings)
      and get_along(all))
}
