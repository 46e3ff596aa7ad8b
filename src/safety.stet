// What it means for a group to be safe in a case, in SPEC.md's words. The code that advises and
// clears is proved against these spec functions, so they must never call it.
import json { Json }
import sql { Row }
import time { Year }
import ./conditions { Assessment, Capability, Humidity, Lux, LuxHours }
import ./schedule { Schedule, hours_open }

// ## What the rules are about
pub type LightUsed = LuxHours where it >= 0

// An object as it stands for one proposal. `is_booked` says that another display has it on one of
// the proposal's days, and `light_used` has all of its other light in each year, had or booked.
// A rotation has many proposals, which share the assessment and don't copy its materials.
pub data Exhibit {
  id: Int,
  assessment: Frozen<Assessment>?,
  light_used: Map<Year, LightUsed>,
  is_booked: Bool,
}

// A case as it stands for one proposal.
pub data Case { id: Int, name: Text, capability: Capability, is_booked: Bool }
pub Case is Row

pub data Settings { humidity: Humidity, lux: Lux }
pub Settings is Json
pub Settings is Row

// ## The rules
pub spec fn is_safe(group: [Exhibit], case: Case, schedule: Schedule, settings: Settings) -> Bool {
  can_provide(case, settings)
    and (every exhibit in group { is_safe_alone(exhibit, case, schedule, settings) })
    and every exhibit in group {
      every other in group { not is_harmed_by(exhibit, other) }
    }
}

pub spec fn can_provide(case: Case, settings: Settings) -> Bool {
  can = case.capability
  can.is_in_service
    and not case.is_booked
    and lies_within(settings.humidity, can.humidity)
    and settings.humidity.max - settings.humidity.min >= can.narrowest_humidity_span
    and can.lux.min <= settings.lux <= can.lux.max
}

pub spec fn is_safe_alone(
  exhibit: Exhibit,
  case: Case,
  schedule: Schedule,
  settings: Settings,
) -> Bool {
  exhibit.assessment is some(assessment)
    and not exhibit.is_booked
    and lies_within(settings.humidity, assessment.humidity)
    and is_within_allowance(exhibit, assessment, schedule, settings.lux)
    and every material in assessment.keep_away_from { not case.capability.made_of.has(material) }
}

pub spec fn lies_within(inner: Humidity, outer: Humidity) -> Bool {
  outer.min <= inner.min and inner.max <= outer.max
}

pub spec fn is_within_allowance(
  exhibit: Exhibit,
  assessment: Assessment,
  schedule: Schedule,
  lux: Int,
) -> Bool {
  every year in schedule.first_day.year..schedule.last_day.year + 1 {
    is_allowed(exhibit, assessment, year, hours_open(schedule, year).units * lux)
  }
}

// `added` is in hundredths of a lux-hour, as `units` are.
pub spec fn is_allowed(exhibit: Exhibit, assessment: Assessment, year: Year, added: Int) -> Bool {
  added + (exhibit.light_used.get(year) else 0).units <= assessment.yearly_lux_hours.units
}

// An object can't be separated from itself, so its own materials don't count.
pub spec fn is_harmed_by(exhibit: Exhibit, other: Exhibit) -> Bool {
  exhibit.id != other.id
    and exhibit.assessment is some(mine)
    and other.assessment is some(theirs)
    and any material in mine.keep_away_from { theirs.made_of.has(material) }
}
