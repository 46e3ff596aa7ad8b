// Suggests how to divide a group that no one case suits. Finding the fewest cases is as hard as
// coloring a graph, so this takes the first fit, and another division may be better.
import ./needs { Needs, get_along }
import ./offers { Offer, offer_for }
import ./safety { Case }

// Some objects that can share a case, and what that case offers them.
pub type Part {
  pub readonly members: List<Needs>,
  pub readonly case: Case,
  pub readonly offer: Offer,
}
  claim get_along(@members) and offer_for(@members, @case) == some(@offer)

fn Part.start(needs: Needs, case: Case) -> Part? {
  claim if result is some(part) {
    identical(part.case, case) and every member in part.members { identical(member, needs) }
  }

  members: List<Needs> = [needs]
  offer = try offer_for(members, case)
  Part { members, case, offer }
}

spec fn gains_at_most(now: Part, was: Part, needs: Needs) -> Bool {
  identical(now.case, was.case) and every member in now.members {
    identical(member, needs) or any earlier in was.members { identical(member, earlier) }
  }
}

// Returns false, and changes nothing, if the object can't join this part.
fn Part.try_add(edit self, needs: Needs) -> Bool {
  claim gains_at_most(self, old self, needs)

  if @members.any(other => needs.must_avoid(other) or other.must_avoid(needs)) { return false }

  @members.push(needs)
  @offer = offer_for(@members, @case) else {
    _ = @members.pop()
    return false
  }

  true
}

pub spec fn is_drawn_from(part: Part, all: [Needs], cases: [Case]) -> Bool {
  (any case in cases { identical(case, part.case) }) and every member in part.members {
    any needs in all { identical(needs, member) }
  }
}

// Each part has a case of its own. An object that there's no place for isn't in any.
pub fn divide(all: [Needs], cases: [Case]) -> List<Part> {
  claim every part in result { is_drawn_from(part, all, cases) }

  // The objects with the fewest cases to choose from go first, into the cases that suit the most.
  choices = List.filled_by(all.size, at => {
    cases.map(case => offer_for(all[at..at + 1], case) is not none)
  })

  order = List
    .filled_by(all.size, at => (choices[at].count(suits => suits), at))
    .filter(((count, _)) => count > 0)
    .sorted()
    .map(((_, at)) => at)

  placeable = order.map(at => all[at])
  var free = List
    .filled_by(cases.size, at => {
      (offer_for(placeable, cases[at]) is none, -choices.count(suits => suits[at]), at)
    })
    .sorted()
    .map(((_, _, at)) => at)

  var parts = List<Part>()
  for at in order {
    if join_first(edit parts, all[at]) { continue }
    position = free.find_where(case_at => choices[at][case_at]) else continue
    case = cases[free.remove(position)]
    parts.push(Part.start(all[at], case) else panic("the case was found to suit the object"))
  }

  parts
}

fn join_first(edit parts: List<Part>, needs: Needs) -> Bool {
  claim parts.size == (old parts).size
    and every at, part in parts { gains_at_most(part, (old parts)[at], needs) }

  for edit part in parts {
    if part.try_add(needs) { return true }
  }

  false
}
