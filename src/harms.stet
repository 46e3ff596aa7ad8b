// Finds the objects that a material in their case would harm. That doesn't depend on the dates.
import ./conditions { Assessment }
import ./names { Material }
import ./safety { Case, Exhibit, is_harmed_by }

// The ids of those that another object would harm, and of those that the case itself would.
pub data Harms { by_others: List<Int>, by_case: List<Int> }

pub spec fn are_harms_of(harms: Harms, group: [Exhibit], case: Case) -> Bool {
  harms.by_others.is_empty() == (every exhibit in group {
    every other in group { not is_harmed_by(exhibit, other) }
  })
    and harms.by_case.is_empty() == every exhibit in group {
      if exhibit.assessment is some(assessment) {
        every material in assessment.keep_away_from { not case.capability.made_of.has(material) }
      }
    }
}

// This looks each material up and doesn't compare every pair, since a page of rotations may have a
// thousand groups.
pub fn find_harms(group: [Exhibit], case: Case) -> Harms {
  claim are_harms_of(result, group, case)

  made_of = ids_by_material(group)
  var by_others = List<Int>(), by_case = List<Int>()
  for at, exhibit in group {
    invariant by_others.is_empty() == every done in group[..at] {
      every other in group { not is_harmed_by(done, other) }
    }

    invariant by_case.is_empty() == every done in group[..at] {
      if done.assessment is some(assessment) { not must_avoid_case(assessment, case) }
    }

    if is_harmed(exhibit, made_of, group) { by_others.push(exhibit.id) }
    if exhibit.assessment is some(assessment) and must_avoid_case(assessment, case) {
      by_case.push(exhibit.id)
    }
  }

  Harms { by_others, by_case }
}

pub fn must_avoid_case(assessment: Assessment, case: Case) -> Bool {
  assessment.keep_away_from.has_any(case.capability.made_of)
}

// `made_of` has the ids of those in the group that are made of each material.
fn is_harmed(exhibit: Exhibit, made_of: Map<Material, List<Int>>, group: [Exhibit]) -> Bool {
  proved require indexes(made_of, group)
  claim result == any other in group { is_harmed_by(exhibit, other) }

  assessment = exhibit.assessment else return false
  for material in assessment.keep_away_from {
    prove every other in group {
      if is_made_of(other, material) { lists(made_of, material, other.id) }
    }

    ids = made_of.get(material) else continue
    if ids.first_where(id => id != exhibit.id) is some(id) {
      prove lists(made_of, material, id)
      return true
    }
  }

  false
}

spec fn indexes(ids: Map<Material, List<Int>>, group: [Exhibit]) -> Bool {
  every material: Material, id: Int {
    lists(ids, material, id)
      == any exhibit in group { exhibit.id == id and is_made_of(exhibit, material) }
  }
}

fn ids_by_material(group: [Exhibit]) -> Map<Material, List<Int>> {
  claim indexes(result, group)

  var ids = Map<Material, List<Int>>()
  for exhibit in group { add_materials(edit ids, exhibit) }

  ids
}

fn add_materials(edit ids: Map<Material, List<Int>>, exhibit: Exhibit) {
  claim every material: Material, id: Int {
    lists(ids, material, id)
      == (lists(old ids, material, id) or (exhibit.id == id and is_made_of(exhibit, material)))
  }

  assessment = exhibit.assessment else return
  for part in assessment.made_of {
    invariant every material: Material, id: Int {
      lists(ids, material, id)
        == (lists(old ids, material, id)
          or (exhibit.id == id and assessment.made_of.has(material) and not _rest.has(material)))
    }

    ids.get_or_insert(part, []).push(exhibit.id)
  }
}

spec fn lists(ids: Map<Material, List<Int>>, material: Material, id: Int) -> Bool {
  ids.get(material) is some(listed) and listed.has(id)
}

spec fn is_made_of(exhibit: Exhibit, material: Material) -> Bool {
  exhibit.assessment is some(assessment) and assessment.made_of.has(material)
}
