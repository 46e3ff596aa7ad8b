import ./samples { case, humidity, hundred_hours, object, unassessed }

const usual = Settings { humidity: samples.humidity(45, 55), lux: 50 }

fn verdict(group: [Exhibit], in_case: Case = case(1), settings: Settings = usual) -> Text {
  samples.in_words(objections(group, in_case, hundred_hours(), settings))
}

test "settings on the very edge of what's tolerated are cleared" {
  expect verdict([object(1, humidity(45, 55), allowance: 5_000)], case(1, humidity(45, 55), 10, 50))
    == ""
}

test "an objection names the objects that are at risk" {
  expect verdict([object(1), unassessed(2)]) == "not_assessed [2]"
  expect verdict([object(1), Exhibit { ..object(2), is_booked: true }]) == "object_booked [2]"
  expect verdict([object(1, humidity(46, 55)), object(2), object(3, humidity(45, 54))])
    == "humidity_unsuitable [1,3]"
  expect verdict([object(1), object(2, allowance: 4_999)]) == "light_allowance_exceeded [2]"
  expect verdict([object(1, made_of: ["wool"]), object(2, avoids: ["wool"])])
    == "harmed_by_another_object [2]"
  expect verdict([object(1), object(2, avoids: ["oak"])], case(1, made_of: ["oak"]))
    == "harmed_by_case [2]"
}

test "an object isn't harmed by its own materials, but is by its twin's" {
  embroidery = object(1, made_of: ["silver", "wool"], avoids: ["wool"])
  expect verdict([embroidery]) == ""
  expect verdict([embroidery, Exhibit { ..embroidery, id: 2 }]) == "harmed_by_another_object [1,2]"
}

test "a case has to be free, and able to keep the settings" {
  expect verdict([object(1)], case(1, is_in_service: false)) == "case_out_of_service []"
  expect verdict([object(1)], Case { ..case(1), is_booked: true }) == "case_booked []"
  expect verdict([object(1)], case(1, humidity(46, 70))) == "case_cannot_hold_humidity []"
  expect verdict([object(1)], case(1, span: 11)) == "case_cannot_hold_humidity []"
  expect verdict([object(1)], case(1, dimmest: 51)) == "case_cannot_give_lux []"
  expect verdict([object(1)], case(1), Settings { ..usual, lux: 301 }) == "case_cannot_give_lux []"
}

test "every objection is given, and not only the first" {
  expect verdict([unassessed(1), object(2, allowance: 0)], case(1, is_in_service: false))
    == "not_assessed [1], light_allowance_exceeded [2], case_out_of_service []"
}
