// Finds the objects that a material in their case would harm. That doesn't depend on the dates.
import ./conditions { Material }
import ./safety { Case, Exhibit, is_harmed_by }

// The ids of those that another object would harm, and of those that the case itself would.
pub data Harms { by_others: List<Int>, by_case: List<Int> }

pub spec fn are_harms_of(harms: Harms, group: [Exhibit], case: Case) -> Bool {
  harms.by_others.is_empty() == (every exhibit in group {
    every other in group { not is_harmed_by(exhibit, other) }
  })
    and harms.by_case.is_empty() == every exhibit in group {
      if exhibit.assessment is some(assessment) {
        every material in assessment.keep_away_from { not case.capability.made_of.has(material) }
      }
    }
}

// This looks each material up and doesn't compare every pair, since a page of rotations may have a
// thousand groups.
pub fn find_harms(group: [Exhibit], case: Case) -> Harms {
  claim are_harms_of(result, group, case)

  made_of = ids_by_material(group)
  Harms {
    by_others: ids_avoiding(group, (id, material) => {
      made_of.get(material) is some(ids) and ids.any(other => other != id)
    }),
    by_case: ids_avoiding(group, (_, material) => case.capability.made_of.has(material)),
  }
}

fn ids_by_material(group: [Exhibit]) -> Map<Material, List<Int>> {
  var ids = Map<Material, List<Int>>()
  for exhibit in group {
    assessment = exhibit.assessment else continue
    for material in assessment.made_of { ids.get_or_insert(material, []).push(exhibit.id) }
  }

  ids
}

fn ids_avoiding(group: [Exhibit], is_near: fn(Int, Material) -> Bool) -> List<Int> {
  group.filter_map(exhibit => {
    assessment = try exhibit.assessment
    if assessment.keep_away_from.any(material => is_near(exhibit.id, material)) {
      exhibit.id
    } else {
      none
    }
  })
}
