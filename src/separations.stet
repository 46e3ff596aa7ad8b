// Finds the objects that can't be together in any case.
import json { Json }
import ./names { Material }
import ./needs { Needs, ids_where }

pub type Cause = needs_drier_air | harmed_by_materials
pub Cause is Json

// `object_id` can't share a case with any of `apart_from`. If materials are the cause, `materials`
// has those of theirs that harm it.
pub data Separation {
  object_id: Int,
  apart_from: List<Int>,
  cause: Cause,
  materials: List<Material> = [],
}

pub Separation is Json

spec fn clashes(needs: Needs, other: Needs) -> Bool {
  needs.assessment.humidity.max < other.assessment.humidity.min
    or (needs.id != other.id and any material in needs.assessment.keep_away_from {
      other.assessment.made_of.has(material)
    })
}

spec fn separates(found: [Separation], id: Int, other_id: Int) -> Bool {
  any separation in found {
    separation.object_id == id and separation.apart_from.has(other_id)
  }
}

spec fn is_justified(separation: Separation, needs: Needs, all: [Needs]) -> Bool {
  separation.object_id == needs.id and every id in separation.apart_from {
    any other in all { other.id == id and clashes(needs, other) }
  }
}

pub fn among(all: [Needs]) -> List<Separation> {
  // Every pair that clashes is named, and no other.
  claim every needs in all {
    every other in all {
      if clashes(needs, other) { separates(result, needs.id, other.id) }
    }
  }

  claim every separation in result {
    any needs in all { is_justified(separation, needs, all) }
  }

  var found = List<Separation>()
  for needs in all { found.append(of_one(needs, all)) }

  found
}

fn of_one(needs: Needs, all: [Needs]) -> List<Separation> {
  claim every other in all {
    if clashes(needs, other) { separates(result, needs.id, other.id) }
  }

  claim every separation in result { is_justified(separation, needs, all) }

  var found = List<Separation>()
  damper = ids_where(all, other => needs.assessment.humidity.max < other.assessment.humidity.min)
  if not damper.is_empty() {
    found.push(Separation { object_id: needs.id, apart_from: damper, cause: :needs_drier_air })
  }

  harmful = ids_where(all, other => needs.must_avoid(other))
  if not harmful.is_empty() {
    materials = harmful_materials(needs, all)
    found.push(Separation {
      object_id: needs.id,
      apart_from: harmful,
      cause: :harmed_by_materials,
      materials,
    })
  }

  found
}

fn harmful_materials(needs: Needs, all: [Needs]) -> List<Material> {
  needs.assessment.keep_away_from.keys().filter(material => {
    all.any(other => other.id != needs.id and other.assessment.made_of.has(material))
  })
}
