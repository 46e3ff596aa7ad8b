// The whole answer to a curator's proposal.
import format
import json { Json }
import ./clearance { Objection }
import ./offers { Offer }
import ./safety { Case, Exhibit, Needs, ids_where }
import ./schedule { OpenYear, Schedule }
import ./separations { Separation }
import ./split

pub data Advice {
  suitable_cases: List<Offer>,

  // What keeps an object out of every case, even by itself.
  held_back: List<Objection>,

  separations: List<Separation>,

  // The cases that don't suit the objects that aren't held back.
  unsuitable_cases: List<Unsuitable>,

  // This is only given if no case is suitable.
  suggested_split: Split?,

  open_hours: List<OpenYear>,
}

pub Advice is Json

pub data Unsuitable { case_id: Int, case_name: Text, objections: List<Objection> }

pub data Split { groups: List<Placed>, left_out: List<Int> }
pub data Placed { object_ids: List<Int>, offer: format.Flat<Offer> }

pub fn advise(group: [Exhibit], cases: [Case], schedule: Schedule) -> Advice {
  claim result.suitable_cases == offers.suitable(group, cases, schedule)
  claim result.separations == separations.among(safety.needs_of(group, schedule))

  all = safety.needs_of(group, schedule)
  unassessed = group.filter(exhibit => exhibit.assessment is none).map(exhibit => exhibit.id)
  held_back = clearance.about(:not_assessed, unassessed)
    + clearance.about(:object_booked, ids_where(all, needs => needs.is_booked))
    + clearance.about(:light_allowance_exceeded, ids_where(all, needs => needs.brightest == 0))

  showable = all.filter(needs => not needs.is_booked and needs.brightest > 0)
  unsuitable_cases = cases.filter_map(case => {
    objections = offers.obstacles(showable, case)
    if objections.is_empty() { return none }
    Unsuitable { case_id: case.id, case_name: case.name, objections }
  })

  suitable_cases = offers.suitable(group, cases, schedule)
  suggested_split: Split? = if suitable_cases.is_empty() {
    suggest_split(group, all, cases)
  } else {
    none
  }

  Advice {
    suitable_cases,
    held_back,
    separations: separations.among(all),
    unsuitable_cases,
    suggested_split,
    open_hours: schedule.years(),
  }
}

fn suggest_split(group: [Exhibit], all: [Needs], cases: [Case]) -> Split {
  groups = split.divide(all, cases).map(part => Placed {
    object_ids: part.members.map(needs => needs.id).sorted(),
    offer: format.Flat(part.offer),
  })

  left_out = group
    .map(exhibit => exhibit.id)
    .filter(id => not groups.any(placed => placed.object_ids.has(id)))
  Split { groups, left_out }
}
