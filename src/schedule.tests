pub fn day(text: Str) -> Date { Date.parse(text) else panic("that isn't a date") }

// No sum of some days' hours is the same as a sum of others'.
const telling_week = Week {
  monday: 0.01,
  tuesday: 0.02,
  wednesday: 0.04,
  thursday: 0.08,
  friday: 0.16,
  saturday: 0.32,
  sunday: 0.64,
}

const never_closed = Week {
  monday: 24,
  tuesday: 24,
  wednesday: 24,
  thursday: 24,
  friday: 24,
  saturday: 24,
  sunday: 24,
}

fn hours(first: Str, last: Str, open_hours: Week = telling_week) -> Text {
  Schedule { first_day: day(first), last_day: day(last), open_hours }.years()
    .map(open => "{open.year}: {open.hours}")
    .join(", ")
}

test "each day has its own weekday's hours" {
  for at, expected in ["0.01", "0.02", "0.04", "0.08", "0.16", "0.32", "0.64"] {
    date = "2027-03-0{at + 1}"  // The first is a Monday.
    expect hours(date, date) == "2027: {expected}"
  }
}

test "the first day and the last both count" {
  expect hours("2027-03-02", "2027-03-04") == "2027: 0.14"
  expect hours("2027-03-01", "2027-03-15") == "2027: 2.55"
}

test "hours are split at New Year" {
  expect hours("2027-12-30", "2028-01-02") == "2027: 0.24, 2028: 0.96"
  expect hours("2027-12-31", "2029-01-01", never_closed)
    == "2027: 24.00, 2028: 8784.00, 2029: 24.00"
}

test "the calendar's ends and the longest exhibition work" {
  expect hours("0000-01-01", "0000-01-01", never_closed) == "0: 24.00"
  expect hours("9974-01-01", "9999-12-31", never_closed).ends_with("9998: 8760.00, 9999: 8760.00")
}

test "no hour is lost between the years" (first_day: Date, length: u16, open_hours: Week) {
  last_day = first_day.plus_days(Int(length) % 1_500) else return
  total: Hours = Schedule { first_day, last_day, open_hours }.years().sum(open => open.hours)
  expect total == first_day.through(last_day).sum(date => open_hours.hours_on(date))
}
