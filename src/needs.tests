import time { Year }
import ./safety { LightUsed }
import ./samples { dates, hundred_hours, object, unassessed }

fn brightest(exhibit: Exhibit, schedule: Schedule = hundred_hours()) -> Int {
  needs_of([exhibit], schedule)[0].brightest
}

fn after_using(used: List<(Year, LightUsed)>) -> Exhibit {
  Exhibit { ..object(1, allowance: 5_000), light_used: Map.of_pairs(used) }
}

test "an allowance can be used to its last lux-hour, and no further" {
  expect brightest(object(1, allowance: 5_000)) == 50
  expect brightest(object(1, allowance: 4_999.99)) == 49
  expect brightest(object(1, allowance: 99)) == 0
}

test "other light counts in its own year only" {
  expect brightest(after_using([(2027, 2_000)])) == 30
  expect brightest(after_using([(2026, 9_000), (2028, 9_000)])) == 50
  expect brightest(after_using([(2027, 9_000)])) == 0
}

test "over New Year, the year with less to spare decides" {
  winter = dates("2027-12-27", "2028-01-10")  // 50 hours, and then 100
  expect brightest(after_using([]), winter) == 50
  expect brightest(after_using([(2027, 4_000)]), winter) == 20
}

test "a display that never opens adds no light, but can't clear an object that's had too much" {
  var closed = dates("2027-03-01", "2027-03-01")
  closed.open_hours.monday = 0
  expect brightest(after_using([(2027, 5_000)]), closed) == 100_000
  expect brightest(after_using([(2027, 5_000.01)]), closed) == 0
}

expect needs_of([unassessed(1), object(2)], hundred_hours()).map(needs => needs.id) == [2]
