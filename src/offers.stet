// Finds the cases that suit a group, and the settings that each may have.
import json { Json }
import ./clearance { Objection }
import ./conditions { Humidity, Lighting, Lux, Percent }
import ./harms { must_avoid_case }
import ./needs { Brightest, Needs, are_met, ids_where, needs_of, safe_by_needs }
import ./safety { Case, Exhibit, Settings, can_provide, is_safe, lies_within }
import ./schedule { Schedule }

// The widest humidity range that the case may have, and each brightness that it may be lit at.
pub data Offer { case_id: Int, case_name: Text, humidity: Humidity, lux: Lighting }
pub Offer is Json

pub spec fn includes(offer: Offer, settings: Settings) -> Bool {
  lies_within(settings.humidity, offer.humidity) and offer.lux.min <= settings.lux <= offer.lux.max
}

pub spec fn is_safe_offer(offer: Offer, group: [Exhibit], case: Case, schedule: Schedule) -> Bool {
  offer.case_id == case.id and every lux: Lux {
    if offer.lux.min <= lux <= offer.lux.max {
      is_safe(group, case, schedule, Settings { humidity: offer.humidity, lux })
    }
  }
}

pub fn suitable(group: [Exhibit], cases: [Case], schedule: Schedule) -> List<Offer> {
  // Whatever is offered is safe.
  claim every offer in result {
    any case in cases { is_safe_offer(offer, group, case, schedule) }
  }

  // Whatever is safe is offered.
  claim every case in cases {
    every settings: Settings {
      if is_safe(group, case, schedule, settings) {
        any offer in result { offer.case_id == case.id and includes(offer, settings) }
      }
    }
  }

  // Every object has been assessed, and no air that's recommended is too dry or too damp for it.
  claim every offer in result {
    every exhibit in group {
      exhibit.assessment is some(assessment)
        and assessment.humidity.min
          <= offer.humidity.min
          <= offer.humidity.max
          <= assessment.humidity.max
    }
  }

  all = needs_of(group, schedule)
  can_share = group.all(exhibit => exhibit.assessment is not none)
    and all.all(needs => all.all(other => not needs.must_avoid(other)))

  var offers = List<Offer>()
  for at, case in cases {
    invariant every done in cases[..at] {
      every settings: Settings {
        if is_safe(group, done, schedule, settings) {
          any offer in offers { offer.case_id == done.id and includes(offer, settings) }
        }
      }
    }

    prove every settings: Settings {
      is_safe(group, case, schedule, settings)
        == (can_share and can_provide(case, settings) and are_met(all, case, settings))
    } by {
      safe_by_needs(group, all, case, schedule, settings)
    }

    if can_share and offer_for(all, case) is some(offer) { offers.push(offer) }
  }

  offers
}

// Returns what the case can offer these objects, leaving aside whether they harm one another.
pub fn offer_for(all: [Needs], case: Case) -> Offer? {
  claim if result is some(offer) { offer.case_id == case.id }
  claim every settings: Settings {
    (can_provide(case, settings) and are_met(all, case, settings))
      == (result is some(offer)
        and includes(offer, settings)
        and settings.humidity.span() >= case.capability.narrowest_humidity_span)
  }

  claim if result is some(offer) {
    offer.humidity.span() >= case.capability.narrowest_humidity_span
  }

  can = case.capability
  if not can.is_in_service or case.is_booked { return none }

  limits = limits_in(all, case)
  if limits.dampest - limits.driest < can.narrowest_humidity_span
      or limits.brightest < can.lux.min {
    return none
  }

  if all.any(needs => needs.is_booked or must_avoid_case(needs.assessment, case)) { return none }

  Offer {
    case_id: case.id,
    case_name: case.name,
    humidity: Humidity { min: limits.driest, max: limits.dampest },
    lux: Lighting { min: can.lux.min, max: limits.brightest },
  }
}

// Says why `offer_for` has nothing to offer, for objects that aren't booked elsewhere.
pub fn obstacles(all: [Needs], case: Case) -> List<Objection> {
  can = case.capability
  var found = List<Objection>()
  if not can.is_in_service { found.push(Objection { reason: :case_out_of_service }) }
  if case.is_booked { found.push(Objection { reason: :case_booked }) }

  fading = ids_where(all, needs => needs.brightest < can.lux.min)
  harmed = ids_where(all, needs => must_avoid_case(needs.assessment, case))
  found
    + clearance.about(:humidity_unsuitable, cramped_in(all, case))
    + clearance.about(:light_allowance_exceeded, fading)
    + clearance.about(:harmed_by_case, harmed)
}

// Returns the objects that leave the case too narrow a range of humidity. Two can each suit it, and
// leave too little between them. Both are named then.
fn cramped_in(all: [Needs], case: Case) -> List<Int> {
  (held, span) = (case.capability.humidity, case.capability.narrowest_humidity_span)

  // An object that the case can't hold even by itself isn't counted against the others.
  var driest = held.min, dampest = held.max
  for needs in all {
    range = needs.assessment.humidity
    if range.overlap(held) < span { continue }
    driest = max(driest, range.min)
    dampest = min(dampest, range.max)
  }

  ids_where(all, needs => {
    range = needs.assessment.humidity
    range.overlap(held) < span or range.max - driest < span or dampest - range.min < span
  })
}

// If the ranges have nothing in common, `driest` is above `dampest`.
data Limits { driest: Percent, dampest: Percent, brightest: Brightest }

fn limits_in(all: [Needs], case: Case) -> Limits {
  claim are_tightest(result, all, case)

  can = case.capability
  var limits = Limits {
    driest: can.humidity.min,
    dampest: can.humidity.max,
    brightest: can.lux.max,
  }

  for needs in all {
    limits.driest = max(limits.driest, needs.assessment.humidity.min)
    limits.dampest = min(limits.dampest, needs.assessment.humidity.max)
    limits.brightest = min(limits.brightest, needs.brightest)
  }

  limits
}

spec fn are_tightest(limits: Limits, all: [Needs], case: Case) -> Bool {
  can = case.capability
  limits.driest >= can.humidity.min
    and limits.dampest <= can.humidity.max
    and limits.brightest <= can.lux.max
    and (every needs in all {
      limits.driest >= needs.assessment.humidity.min
        and limits.dampest <= needs.assessment.humidity.max
        and limits.brightest <= needs.brightest
    })
    and (limits.driest == can.humidity.min
      or any needs in all { limits.driest == needs.assessment.humidity.min })
    and (limits.dampest == can.humidity.max
      or any needs in all { limits.dampest == needs.assessment.humidity.max })
    and (limits.brightest == can.lux.max
      or any needs in all { limits.brightest == needs.brightest })
}
