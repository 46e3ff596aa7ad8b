import ./clearance
import ./needs { needs_of }
import ./safety { Exhibit, Settings }
import ./samples { case, humidity, hundred_hours, object }

fn divided(group: [Exhibit], cases: [Case]) -> Text {
  divide(needs_of(group, hundred_hours()), cases)
    .map(part => "{part.members.map(needs => needs.id).sorted()} in {part.case.id}")
    .join(", ")
}

test "objects that harm one another get different cases, while there are any" {
  group = [object(1, avoids: ["wool"]), object(2, made_of: ["wool"]), object(3)]
  expect divided(group, [case(1), case(2)]) == "[1, 3] in 1, [2] in 2"
  expect divided(group, [case(1)]) == "[1, 3] in 1"
}

test "an object that only one case suits gets that one" {
  group = [object(1, made_of: ["wool"]), object(2, avoids: ["wool", "oak"])]
  expect divided(group, [case(1), case(2, made_of: ["oak"])]) == "[2] in 1, [1] in 2"
}

test "objects aren't divided if a case suits all that can be shown" {
  group = [object(1, humidity(30, 51)), object(2, humidity(49, 70)), object(3, allowance: 0)]
  expect divided(group, [case(1), case(2, span: 2)]) == "[1, 2] in 2"
}

test "every part can be booked, and shares no case or object with another" (
  group: samples.Group,
  cases: samples.Cases,
) {
  exhibits = group.exhibits()
  var cases_used = Set<Int>(), objects_placed = Set<Int>()
  for part in divide(needs_of(exhibits, hundred_hours()), cases.list()) {
    expect cases_used.add(part.case.id)
    for needs in part.members { expect objects_placed.add(needs.id) }

    members = exhibits.filter(exhibit => part.members.any(needs => needs.id == exhibit.id))
    settings = Settings { humidity: part.offer.humidity, lux: part.offer.lux.max }
    expect clearance.objections(members, part.case, hundred_hours(), settings).is_empty()
  }

  // An object is only left out once every case that suits it has been taken.
  spare = cases.list().filter(each_case => not cases_used.has(each_case.id))
  for exhibit in exhibits {
    expect objects_placed.has(exhibit.id)
      or offers.suitable([exhibit], spare, hundred_hours()).is_empty()
  }
}
