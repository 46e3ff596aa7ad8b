// What each assessed object needs of a case on a proposal's dates. The code that advises and clears
// works from these, and `safe_by_needs` shows that they come to the same as safety.stet's rules.
import ./conditions { Assessment, Lux }
import ./harms { must_avoid_case }
import ./safety {
  Case, Exhibit, Settings, can_provide, is_allowed, is_safe, is_within_allowance, lies_within,
}
import ./schedule { OpenYear, Schedule, hours_open, lists_years }

// ## What one object needs
pub type Brightest = Int where 0 <= it <= 100_000

// Returns the most lux that the object's allowance permits in every year, or 0 if it permits none.
fn brightest_for(exhibit: Exhibit, assessment: Assessment, years: [OpenYear]) -> Brightest {
  claim every lux: Lux { (lux <= result) == allows(exhibit, assessment, years, lux) }

  var brightest: Brightest = 100_000
  for open in years {
    left = assessment.yearly_lux_hours - (exhibit.light_used.get(open.year) else 0)
    if left < 0 { return 0 }
    if open.hours > 0 { brightest = min(brightest, left.units / open.hours.units) }
  }

  brightest
}

spec fn allows(exhibit: Exhibit, assessment: Assessment, years: [OpenYear], lux: Int) -> Bool {
  every open in years {
    is_allowed(exhibit, assessment, open.year, open.hours.units * lux)
  }
}

proof fn years_cover_schedule(
  exhibit: Exhibit,
  assessment: Assessment,
  schedule: Schedule,
  years: [OpenYear],
  lux: Lux,
) {
  require lists_years(years, schedule)
  claim allows(exhibit, assessment, years, lux)
    == is_within_allowance(exhibit, assessment, schedule, lux)

  first = schedule.first_day.year
  prove every year in first..schedule.last_day.year + 1 {
    years[year - first].year == year and years[year - first].hours == hours_open(schedule, year)
  }
}

// An assessed object, with its allowance turned into a brightness for one schedule.
pub data Needs { id: Int, assessment: Frozen<Assessment>, brightest: Brightest, is_booked: Bool }

pub spec fn describes(needs: Needs, exhibit: Exhibit, schedule: Schedule) -> Bool {
  opaque
  needs.id == exhibit.id
    and needs.is_booked == exhibit.is_booked
    and identical(exhibit.assessment, some(needs.assessment))
    and every lux: Lux {
      (lux <= needs.brightest) == is_within_allowance(exhibit, needs.assessment, schedule, lux)
    }
}

// Returns the needs of those in the group that have been assessed.
pub fn needs_of(group: [Exhibit], schedule: Schedule) -> List<Needs> {
  claim are_needs_of(result, group, schedule)

  years = schedule.years()
  var all = List<Needs>()
  for exhibit in group {
    assessment = exhibit.assessment else continue
    brightest = brightest_for(exhibit, assessment, years)
    needs = Needs { id: exhibit.id, assessment, brightest, is_booked: exhibit.is_booked }
    prove every lux: Lux {
      (lux <= brightest) == is_within_allowance(exhibit, assessment, schedule, lux)
    } by {
      years_cover_schedule(exhibit, assessment, schedule, years, lux)
    }

    all.push(needs)
  }

  all
}

pub fn Needs.must_avoid(self, other: Needs) -> Bool {
  @id != other.id and @assessment.keep_away_from.has_any(other.assessment.made_of)
}

pub fn ids_where(all: [Needs], is_wanted: fn(Needs) -> Bool) -> List<Int> {
  all.filter_map(needs => if is_wanted(needs) { needs.id } else { none })
}

// ## The rules, in terms of needs
pub spec fn are_met(all: [Needs], case: Case, settings: Settings) -> Bool {
  every needs in all {
    not needs.is_booked
      and lies_within(settings.humidity, needs.assessment.humidity)
      and settings.lux <= needs.brightest
      and not must_avoid_case(needs.assessment, case)
  }
}

pub spec fn get_along(all: [Needs]) -> Bool {
  every needs in all {
    every other in all { not needs.must_avoid(other) }
  }
}

pub spec fn are_needs_of(all: [Needs], group: [Exhibit], schedule: Schedule) -> Bool {
  (every needs in all {
    any exhibit in group { describes(needs, exhibit, schedule) }
  })
    and every exhibit in group {
      exhibit.assessment is none or any needs in all { describes(needs, exhibit, schedule) }
    }
}

pub proof fn safe_by_needs(
  group: [Exhibit],
  all: [Needs],
  case: Case,
  schedule: Schedule,
  settings: Settings,
) {
  require are_needs_of(all, group, schedule)
  claim is_safe(group, case, schedule, settings)
    == ((every exhibit in group { exhibit.assessment is not none })
      and can_provide(case, settings)
      and are_met(all, case, settings)
      and get_along(all))
}
