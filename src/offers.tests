import ./samples { case, humidity, hundred_hours, object, unassessed }

fn offered(group: [Exhibit], cases: [Case] = [case(1)]) -> Text {
  suitable(group, cases, hundred_hours())
    .map(
      offer => "{offer.case_id}: {offer.humidity.min}-{offer.humidity.max}% {offer.lux.min}-{offer.lux.max} lux"
    )
    .join(", ")
}

test "each case is offered with what it and every object have in common" {
  group = [object(1, humidity(45, 60), allowance: 8_000), object(2, humidity(35, 55))]
  expect offered(group, [case(1), case(2, humidity(50, 70), dimmest: 80), case(3, dimmest: 81)])
    == "1: 45-55% 30-80 lux, 2: 50-55% 80-80 lux"
}

test "ranges that only touch need a case that's perfectly steady" {
  group = [object(1, humidity(30, 50)), object(2, humidity(50, 70))]
  expect offered(group, [case(1, span: 1), case(2, span: 0)]) == "2: 50-50% 30-300 lux"
}

test "one object that can't be shown leaves the group without a case" {
  expect offered([object(1), unassessed(2)]) == ""
  expect offered([object(1), object(2, allowance: 0)]) == ""
  expect offered([object(1), Exhibit { ..object(2), is_booked: true }]) == ""
  expect offered([object(1, avoids: ["wool"]), object(2, made_of: ["wool"])]) == ""
}

test "a case is passed over if it's harmful, booked or out of service" {
  cases = [
    case(1, made_of: ["oak"]),
    Case { ..case(2), is_booked: true },
    case(3, is_in_service: false),
    case(4, made_of: ["glass"]),
  ]
  expect offered([object(1, avoids: ["oak"])], cases) == "4: 40-60% 30-300 lux"
}

expect offered([object(1)], []) == ""
