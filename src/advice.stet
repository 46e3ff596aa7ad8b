// The whole answer to a curator's proposal.
import json { Json }
import ./clearance { Objection }
import ./offers { Offer }
import ./safety { Case, Exhibit, ids_where }
import ./schedule { OpenYear, Schedule }
import ./separations { Separation }

pub data Advice {
  suitable_cases: List<Offer>,

  // What keeps an object out of every case, even by itself.
  held_back: List<Objection>,

  separations: List<Separation>,

  // The cases that don't suit the objects that aren't held back.
  unsuitable_cases: List<Unsuitable>,

  open_hours: List<OpenYear>,
}

pub Advice is Json

pub data Unsuitable { case_id: Int, case_name: Text, objections: List<Objection> }

pub fn advise(group: [Exhibit], cases: [Case], schedule: Schedule) -> Advice {
  claim result.suitable_cases == offers.suitable(group, cases, schedule)

  all = safety.needs_of(group, schedule)
  unassessed = group.filter(exhibit => exhibit.assessment is none).map(exhibit => exhibit.id)
  held_back = clearance.about(:not_assessed, unassessed)
    + clearance.about(:object_booked, ids_where(all, needs => needs.is_booked))
    + clearance.about(:light_allowance_exceeded, ids_where(all, needs => needs.brightest == 0))

  showable = all.filter(needs => not needs.is_booked and needs.brightest > 0)
  unsuitable_cases = cases.filter_map(case => {
    objections = offers.obstacles(showable, case)
    if objections.is_empty() { return none }
    Unsuitable { case_id: case.id, case_name: case.name, objections }
  })

  Advice {
    suitable_cases: offers.suitable(group, cases, schedule),
    held_back,
    separations: separations.among(all),
    unsuitable_cases,
    open_hours: schedule.years(),
  }
}
