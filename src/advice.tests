import ./conditions { Humidity, Percent }
import ./samples { case, humidity, hundred_hours, in_words, object, unassessed }

fn why_not(group: [Exhibit], in_case: Case) -> Text {
  advice = advise(group, [in_case], hundred_hours())
  expect advice.suitable_cases.is_empty()
  in_words(advice.unsuitable_cases[0].objections)
}

test "objects that can't be shown at all are held back, and the case isn't blamed" {
  group = [
    unassessed(1),
    object(2, allowance: 99),
    Exhibit { ..object(3), is_booked: true },
    object(4),
  ]
  advice = advise(group, [case(1)], hundred_hours())
  expect in_words(advice.held_back)
    == "not_assessed [1], object_booked [3], light_allowance_exceeded [2]"
  expect advice.suitable_cases.is_empty() and advice.unsuitable_cases.is_empty()
}

test "an unsuitable case names the objects that rule it out" {
  expect why_not([object(1), object(2, allowance: 2_999)], case(1))
    == "light_allowance_exceeded [2]"
  expect why_not([object(1), object(2, avoids: ["oak"])], case(1, made_of: ["oak"]))
    == "harmed_by_case [2]"
  expect why_not([object(1, humidity(0, 100)), object(2, humidity(10, 33))], case(1))
    == "humidity_unsuitable [2]"
  expect why_not([object(1)], Case { ..case(1, is_in_service: false), is_booked: true })
    == "case_out_of_service [], case_booked []"
}

test "two objects that leave a case too narrow a range are both named" {
  group = [object(1, humidity(30, 51)), object(2), object(3, humidity(49, 70))]
  expect why_not(group, case(1)) == "humidity_unsuitable [1,3]"
}

test "an object that tolerates all of a case's range isn't blamed for one that doesn't" {
  group = [object(1, humidity(30, 70)), object(2, humidity(10, 33))]
  expect why_not(group, case(1, humidity(30, 70))) == "humidity_unsuitable [2]"
}

fn has_offer(group: [Exhibit], in_case: Case) -> Bool {
  not offers.suitable(group, [in_case], hundred_hours()).is_empty()
}

test "humidity is blamed on an object that fails alone, or beside another that doesn't" (
  ranges: List<Humidity>,
  held: Humidity,
  span: Percent,
) {
  east = case(1, held, span % (held.span() + 1))
  group = List.filled_by(ranges.size, at => object(at + 1, ranges[at]))
  suited = group.filter(one => has_offer([one], east))
  at_fault = group.filter(one => {
    not has_offer([one], east) or suited.any(other => not has_offer([one, other], east))
  })

  named = advise(group, [east], hundred_hours()).unsuitable_cases
    .flat_map(unsuitable => unsuitable.objections.flat_map(objection => objection.object_ids))
  expect named == at_fault.map(one => one.id)
  expect named.is_empty() == has_offer(group, east)
}

test "a group with no case is always told why" (group: samples.Group, cases: samples.Cases) {
  advice = advise(group.exhibits(), cases.list(), hundred_hours())
  if advice.held_back.is_empty() and advice.separations.is_empty() {
    expect advice.suitable_cases.size + advice.unsuitable_cases.size == cases.list().size
  } else {
    expect advice.suitable_cases.is_empty()
  }
}

test "a suggested split names each object once, and no case twice" (
  group: samples.Group,
  cases: samples.Cases,
) {
  suggested = advise(group.exhibits(), cases.list(), hundred_hours()).suggested_split else return
  named = suggested.groups.flat_map(placed => placed.object_ids) + suggested.left_out
  expect named.sorted() == group.exhibits().map(exhibit => exhibit.id)
  expect Set.of(suggested.groups.map(placed => placed.offer.value.case_id)).size
    == suggested.groups.size
}
