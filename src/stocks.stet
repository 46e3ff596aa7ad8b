// A rotation's objects and its case, with enough of their records to clear a turn on any of its
// days.
import sql { Row }
import time { Date, Year }
import ./clearance { Objection }
import ./conditions { Assessment, Lux }
import ./harms { Harms, are_harms_of, find_harms }
import ./safety { Case, Exhibit, LightUsed, Settings, can_provide, is_harmed_by, is_safe_alone }
import ./schedule { Schedule, hours_open }

// The days on which another display has an object or a case.
pub data Period { first_day: Date, last_day: Date }
pub Period is Row

pub data Candidate {
  id: Int,
  assessment: Frozen<Assessment>?,
  light_used: Map<Year, LightUsed>,
  bookings: List<Period>,
}

// The objects are in order of their ids.
pub data Stock { objects: List<Candidate>, case: Case, case_bookings: List<Period> }

// ## The rules of a display
spec fn is_taken(bookings: [Period], dates: Schedule) -> Bool {
  any other in bookings {
    not (other.last_day < dates.first_day or dates.last_day < other.first_day)
  }
}

spec fn as_exhibit(object: Candidate, is_booked: Bool) -> Exhibit {
  Exhibit { id: object.id, assessment: object.assessment, light_used: object.light_used, is_booked }
}

spec fn do_no_harm(stock: Stock, ids: [Int]) -> Bool {
  every object in stock.objects {
    every other in stock.objects {
      if ids.has(object.id) and ids.has(other.id) {
        not is_harmed_by(as_exhibit(object, false), as_exhibit(other, false))
      }
    }
  }
}

// This is `safety.is_safe`, for the objects that have those ids.
pub spec fn clears(stock: Stock, ids: [Int], dates: Schedule, settings: Settings) -> Bool {
  opaque
  can_provide(Case { ..stock.case, is_booked: is_taken(stock.case_bookings, dates) }, settings)
    and do_no_harm(stock, ids)
    and every object in stock.objects {
      if ids.has(object.id) {
        is_safe_alone(
          as_exhibit(object, is_taken(object.bookings, dates)),
          stock.case,
          dates,
          settings,
        )
      }
    }
}

pub proof fn shorter_is_cleared(
  stock: Stock,
  ids: [Int],
  shorter: Schedule,
  whole: Schedule,
  settings: Settings,
) {
  require shorter.first_day == whole.first_day, shorter.open_hours == whole.open_hours
  require shorter.last_day <= whole.last_day
  claim if clears(stock, ids, whole, settings) { clears(stock, ids, shorter, settings) }

  prove every year: Year {
    hours_open(shorter, year).units * settings.lux <= hours_open(whole, year).units * settings.lux
  } by {
    schedule.shorter_has_fewer_hours(shorter, whole, year)
  }
}

// ## Clearing a turn
fn is_booked(bookings: [Period], dates: Schedule) -> Bool {
  bookings.any(other => other.first_day <= dates.last_day and other.last_day >= dates.first_day)
}

fn Stock.group(self, ids: [Int], dates: Schedule) -> List<Exhibit> {
  claim every exhibit in result {
    any object in @objects {
      ids.has(object.id)
        and identical(exhibit, as_exhibit(object, is_taken(object.bookings, dates)))
    }
  }

  claim every object in @objects {
    if ids.has(object.id) {
      any exhibit in result {
        identical(exhibit, as_exhibit(object, is_taken(object.bookings, dates)))
      }
    }
  }

  @objects.filter(object => ids.has(object.id)).map(object => Exhibit {
    id: object.id,
    assessment: object.assessment,
    light_used: object.light_used,
    is_booked: is_booked(object.bookings, dates),
  })
}

pub spec fn has_harms(stock: Stock, ids: [Int], found: Harms) -> Bool {
  opaque
  found.by_others.is_empty() == do_no_harm(stock, ids)
    and found.by_case.is_empty() == every object in stock.objects {
      if ids.has(object.id) and object.assessment is some(assessment) {
        every material in assessment.keep_away_from {
          not stock.case.capability.made_of.has(material)
        }
      }
    }
}

pub fn Stock.harms(self, ids: [Int], dates: Schedule) -> Harms {
  claim has_harms(self, ids, result)

  find_harms(@group(ids, dates), @case)
}

pub fn Stock.objections(
  self,
  ids: [Int],
  found: Harms,
  dates: Schedule,
  settings: Settings,
) -> List<Objection> {
  proved require has_harms(self, ids, found)
  claim result.is_empty() == clears(self, ids, dates, settings)

  case = Case { ..@case, is_booked: is_booked(@case_bookings, dates) }
  clearance.objections_given(found, @group(ids, dates), case, dates, settings)
}

// ## Counting a turn's light
// These amounts are in hundredths of a lux-hour.
pub spec fn used(object: Candidate, year: Year) -> Int {
  (object.light_used.get(year) else 0).units
}

pub spec fn light_in(dates: Schedule, lux: Lux, year: Year) -> Int {
  if dates.first_day.year <= year <= dates.last_day.year {
    hours_open(dates, year).units * lux
  } else {
    0
  }
}

pub spec fn differs_only_in_light(now: Stock, was: Stock) -> Bool {
  identical(now.case, was.case)
    and now.case_bookings == was.case_bookings
    and now.objects.size == was.objects.size
    and every at, object in now.objects {
      identical(object, Candidate { ..was.objects[at], light_used: object.light_used })
    }
}

pub proof fn light_changes_no_harms(now: Stock, was: Stock, ids: [Int], found: Harms) {
  require differs_only_in_light(now, was), has_harms(was, ids, found)
  claim has_harms(now, ids, found)
}

pub fn Stock.add_light(edit self, ids: [Int], dates: Schedule, lux: Lux) {
  claim differs_only_in_light(self, old self)
  claim every at, object in @objects {
    every year: Year {
      used(object, year)
        == used((old @objects)[at], year)
          + if ids.has(object.id) { light_in(dates, lux, year) } else { 0 }
    }
  }

  years = dates.years()
  for edit object in @objects {
    if ids.has(object.id) { object.add_light(years, dates, lux) }
  }
}

fn Candidate.add_light(edit self, years: [schedule.OpenYear], dates: Schedule, lux: Lux) {
  proved require schedule.lists_years(years, dates)
  claim identical(self, Candidate { ..old self, light_used: @light_used })
  claim every year: Year {
    used(self, year) == used(old self, year) + light_in(dates, lux, year)
  }

  for at, open in years {
    invariant every year: Year {
      used(self, year)
        == used(old self, year)
          + if year < dates.first_day.year + at { light_in(dates, lux, year) } else { 0 }
    }

    @light_used.get_or_insert(open.year, 0) += open.light_at(lux)
  }
}
