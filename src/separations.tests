import ./needs { needs_of }
import ./safety { Exhibit }
import ./samples { humidity, hundred_hours, object }

fn separated(group: [Exhibit]) -> List<Separation> { among(needs_of(group, hundred_hours())) }

test "objects whose ranges don't meet are separated, and one that suits both isn't" {
  group = [object(1, humidity(51, 60)), object(2, humidity(20, 50)), object(3, humidity(50, 51))]
  expect separated(group) == [Separation { object_id: 2, apart_from: [1], cause: :needs_drier_air }]
}

test "a separation names the materials that do the harm" {
  group = [
    object(1, made_of: ["silver", "rubber"], avoids: ["wool", "rubber", "oak", "felt"]),
    object(2, made_of: ["wool"]),
    object(3, made_of: ["glass"]),
    object(4, made_of: ["oak"]),
  ]
  expect separated(group) == [
    Separation {
      object_id: 1,
      apart_from: [2, 4],
      cause: :harmed_by_materials,
      materials: ["wool", "oak"],
    },
  ]
}

test "a pair may clash for both causes" {
  group = [object(1, humidity(20, 30), made_of: ["wool"]), object(2, avoids: ["wool"])]
  expect separated(group).map(separation => separation.cause)
    == [Cause.needs_drier_air, Cause.harmed_by_materials]
}

expect separated([]).is_empty()
