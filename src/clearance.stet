// Decides whether a group may be shown in one case, at settings that someone has chosen.
import json { Json }
import ./harms { Harms, are_harms_of, find_harms }
import ./needs { Needs, ids_where, needs_of, safe_by_needs }
import ./safety { Case, Exhibit, Settings, is_safe, lies_within }
import ./schedule { Schedule }

pub type Reason =
  | not_assessed
  | object_booked
  | humidity_unsuitable
  | light_allowance_exceeded
  | harmed_by_another_object
  | harmed_by_case
  | case_out_of_service
  | case_booked
  | case_cannot_hold_humidity
  | case_cannot_give_lux

pub Reason is Json

// `object_ids` has the objects that are at risk, and is empty if the fault is the case's own.
pub data Objection { reason: Reason, object_ids: List<Int> = [] }
pub Objection is Json

// Returns all that stands in the way of a display. It's cleared if there's nothing.
pub fn objections(
  group: [Exhibit],
  case: Case,
  schedule: Schedule,
  settings: Settings,
) -> List<Objection> {
  claim result.is_empty() == is_safe(group, case, schedule, settings)

  claim result.any(objection => objection.reason == :case_cannot_give_lux)
    == not (case.capability.lux.min <= settings.lux <= case.capability.lux.max)

  // Nothing is cleared without an assessment.
  claim if group.any(exhibit => exhibit.assessment is none) { not result.is_empty() }

  objections_given(find_harms(group, case), group, case, schedule, settings)
}

// This is for trying one group on many dates, since its harms are the slow part to find.
pub fn objections_given(
  found: Harms,
  group: [Exhibit],
  case: Case,
  schedule: Schedule,
  settings: Settings,
) -> List<Objection> {
  proved require are_harms_of(found, group, case)
  claim result.is_empty() == is_safe(group, case, schedule, settings)

  all = needs_of(group, schedule)
  proof safe_by_needs(group, all, case, schedule, settings)
  about_unassessed(group)
    + risks_to(all, settings)
    + about(:harmed_by_another_object, found.by_others)
    + about(:harmed_by_case, found.by_case)
    + faults_of(case, settings).map(reason => Objection { reason })
}

pub fn about_unassessed(group: [Exhibit]) -> List<Objection> {
  unassessed = group.filter(exhibit => exhibit.assessment is none)
  about(:not_assessed, unassessed.map(exhibit => exhibit.id))
}

fn risks_to(all: [Needs], settings: Settings) -> List<Objection> {
  claim result.is_empty() == every needs in all {
    not needs.is_booked
      and lies_within(settings.humidity, needs.assessment.humidity)
      and settings.lux <= needs.brightest
  }

  booked = ids_where(all, needs => needs.is_booked)
  damp_or_dry = ids_where(all, needs => not needs.assessment.humidity.covers(settings.humidity))
  fading = ids_where(all, needs => settings.lux > needs.brightest)
  about(:object_booked, booked)
    + about(:humidity_unsuitable, damp_or_dry)
    + about(:light_allowance_exceeded, fading)
}

// Returns an objection about these objects, unless there are none.
pub fn about(reason: Reason, take object_ids: List<Int>) -> List<Objection> {
  if object_ids.is_empty() { [] } else { [Objection { reason, object_ids }] }
}

fn faults_of(case: Case, settings: Settings) -> List<Reason> {
  claim result.is_empty() == safety.can_provide(case, settings)

  can = case.capability
  var faults = List<Reason>()
  if not can.is_in_service { faults.push(:case_out_of_service) }
  if case.is_booked { faults.push(:case_booked) }
  if not can.humidity.covers(settings.humidity)
      or settings.humidity.span() < can.narrowest_humidity_span {
    faults.push(:case_cannot_hold_humidity)
  }

  if not (can.lux.min <= settings.lux <= can.lux.max) { faults.push(:case_cannot_give_lux) }
  faults
}
