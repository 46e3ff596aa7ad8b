import ./samples { dates }

// The first of March 2040 is a Thursday.
fn ends(changeovers: Changeovers, last_day: Str) -> Text {
  changeovers.permitted_ends(dates("2040-03-01", last_day)).map(end => "{end.day}").join(" ")
}

test "a turn may end on any day, unless it's told otherwise" {
  expect ends(Changeovers {}, "2040-03-04") == "1 2 3 4"
}

test "a turn ends on the eve of a changeover day" {
  for at, eve in [4, 5, 6, 7, 1, 2, 3] {
    expect ends(Changeovers { changeover_day: Weekday.all[at] }, "2040-03-15")
      == if eve == 1 { "1 8 15" } else { "{eve} {eve + 7} 15" }
  }
}

test "a turn's first day and its last both count toward min_days" {
  expect ends(Changeovers { min_days: 3 }, "2040-03-05") == "3 4 5"
  expect ends(Changeovers { changeover_day: :monday, min_days: 4 }, "2040-03-12") == "4 11 12"
  expect ends(Changeovers { changeover_day: :monday, min_days: 5 }, "2040-03-12") == "11 12"
}

test "a turn may always end on the rotation's last day" {
  expect ends(Changeovers { changeover_day: :monday, min_days: 366 }, "2040-03-01") == "1"
}
