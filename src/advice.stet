// The whole answer to a curator's proposal.
import format
import json { Json }
import ./clearance { Objection }
import ./needs { Needs, are_met, are_needs_of, ids_where, needs_of, safe_by_needs }
import ./offers { Offer }
import ./safety { Case, Exhibit, Settings }
import ./schedule { OpenYear, Schedule, lists_years }
import ./separations { Separation }
import ./split { Part }

pub data Advice {
  suitable_cases: List<Offer>,

  // What keeps an object out of every case, even by itself.
  held_back: List<Objection>,

  separations: List<Separation>,

  // The cases that don't suit the objects that aren't held back.
  unsuitable_cases: List<Unsuitable>,

  // This is only given if no case is suitable.
  suggested_split: Split?,

  open_hours: List<OpenYear>,
}

pub Advice is Json

pub data Unsuitable { case_id: Int, case_name: Text, objections: List<Objection> }

pub data Split { groups: List<Placed>, left_out: List<Int> }
pub data Placed { object_ids: List<Int>, offer: format.Flat<Offer> }

spec fn has_unique_ids(group: [Exhibit]) -> Bool {
  every exhibit in group {
    every other in group {
      if exhibit.id == other.id { identical(exhibit, other) }
    }
  }
}

spec fn named_by(placed: Placed, group: [Exhibit]) -> [Exhibit] {
  group.filter(exhibit => placed.object_ids.has(exhibit.id))
}

// Says that the objects that are named are safe together, in the case and at every setting given.
spec fn is_safely_placed(
  placed: Placed,
  group: [Exhibit],
  cases: [Case],
  schedule: Schedule,
) -> Bool {
  any case in cases {
    offers.is_safe_offer(placed.offer.value, named_by(placed, group), case, schedule)
  }
}

pub fn advise(group: [Exhibit], cases: [Case], schedule: Schedule) -> Advice {
  claim result.suitable_cases == offers.suitable(group, cases, schedule)
  claim result.separations == separations.among(needs_of(group, schedule))
  claim lists_years(result.open_hours, schedule)
  claim (result.suggested_split is none) == not result.suitable_cases.is_empty()

  // A split names objects by their ids, which are the keys of their table.
  claim if has_unique_ids(group) and result.suggested_split is some(suggested) {
    every placed in suggested.groups { is_safely_placed(placed, group, cases, schedule) }
  }

  all = needs_of(group, schedule)
  held_back = clearance.about_unassessed(group)
    + clearance.about(:object_booked, ids_where(all, needs => needs.is_booked))
    + clearance.about(:light_allowance_exceeded, ids_where(all, needs => needs.brightest == 0))

  showable = all.filter(needs => not needs.is_booked and needs.brightest > 0)
  unsuitable_cases = cases.filter_map(case => {
    objections = offers.obstacles(showable, case)
    if objections.is_empty() { return none }
    Unsuitable { case_id: case.id, case_name: case.name, objections }
  })

  suitable_cases = offers.suitable(group, cases, schedule)
  suggested_split: Split? = if suitable_cases.is_empty() {
    suggest_split(group, all, cases, schedule)
  } else {
    none
  }

  Advice {
    suitable_cases,
    held_back,
    separations: separations.among(all),
    unsuitable_cases,
    suggested_split,
    open_hours: schedule.years(),
  }
}

fn suggest_split(group: [Exhibit], all: [Needs], cases: [Case], schedule: Schedule) -> Split {
  proved require are_needs_of(all, group, schedule)
  claim if has_unique_ids(group) {
    every placed in result.groups { is_safely_placed(placed, group, cases, schedule) }
  }

  var groups = List<Placed>()
  for part in split.divide(all, cases) {
    placed = Placed.of_part(part)
    proof if has_unique_ids(group) { part_is_safe(placed, part, group, all, cases, schedule) }
    groups.push(placed)
  }

  left_out = group
    .map(exhibit => exhibit.id)
    .filter(id => not groups.any(placed => placed.object_ids.has(id)))
  Split { groups, left_out }
}

fn Placed.of_part(part: Part) -> Placed {
  claim reports(result, part)

  Placed {
    object_ids: part.members.map(needs => needs.id).sorted(),
    offer: format.Flat(part.offer),
  }
}

spec fn reports(placed: Placed, part: Part) -> Bool {
  placed.offer.value == part.offer and every id: Int {
    placed.object_ids.has(id) == any needs in part.members { needs.id == id }
  }
}

proof fn part_is_safe(
  placed: Placed,
  part: Part,
  group: [Exhibit],
  all: [Needs],
  cases: [Case],
  schedule: Schedule,
) {
  require has_unique_ids(group), are_needs_of(all, group, schedule)
  require split.is_drawn_from(part, all, cases), reports(placed, part)
  claim is_safely_placed(placed, group, cases, schedule)

  named = named_by(placed, group)
  prove are_needs_of(part.members, named, schedule)
  prove every settings: Settings {
    safety.is_safe(named, part.case, schedule, settings)
      == (safety.can_provide(part.case, settings) and are_met(part.members, part.case, settings))
  } by {
    safe_by_needs(named, part.members, part.case, schedule, settings)
  }
}
