// The light that a display is charged, compared with a count of each of its days.
import time { Date }
import server/test_db
import ../conditions { Lux, LuxHours }
import ../main { with_server }
import ../schedule { Week }
import ./helpers { Staff, assessment, case, close, open_museum, week_of }

with main

// Days are numbered from this Monday, which is shortly before a leap year.
const day_zero = Date { year: 2027, month: 12, day: 20 }

fn numbered(number: Int) -> Date { day_zero.plus_days(number) else panic("that isn't a date") }

// Books a display, closes it on each of `closings` in turn, and cancels it. A week with no open
// hours is refused instead.
fn Staff.expect_exact_light(
  self,
  case_id: Int,
  ids: List<Int>,
  week: Week,
  lux: Lux,
  first: Int,
  last: Int,
  closings: [Int],
) {
  reply = @book(case_id, ids, ("{numbered(first)}", "{numbered(last)}"), lux, week)
  if week == week_of(0, 0) {
    expect reply.text_at("code") == "no_open_hours"
    expect test_db.rows("select id from display").is_empty()
    return
  }

  display = reply.int_at("id")
  @expect_charged(ids, week, lux, first, last)
  for closing in closings {
    expect close(@curator, display, "{numbered(closing)}").status() == 204
    @expect_charged(ids, week, lux, first, closing)
  }

  expect @curator.delete("/displays/{display}").status() == 204
  expect test_db.rows("select id from exposure").is_empty()
}

fn Staff.expect_charged(self, ids: [Int], week: Week, lux: Lux, first: Int, last: Int) {
  hours = [
    week.monday,
    week.tuesday,
    week.wednesday,
    week.thursday,
    week.friday,
    week.saturday,
    week.sunday,
  ]
  for year in 2027..=numbered(last).year + 1 {
    var units = 0
    for number in first..=last {
      if numbered(number).year == year { units += hours[number % 7].units * lux }
    }

    for id in ids { expect @light_used(id, year) == "{LuxHours.units(units)}" }
  }
}

type Days = Int where 0 <= it <= 400

test "any display with open hours is accepted and charged exactly, before and after it's closed" (
  week: Week,
  lux: Lux,
  first: Days,
  kept: Days,
  dropped: Days,
) {
  set_time_limit(5m)
  with_server(() => {
    staff = open_museum()
    terrace = staff.add_case(case("Terrace", lux: (1, 100_000)))
    stone = assessment(lux_hours: 1_000_000_000)
    ids: List<Int> = [staff.add_object(stone), staff.add_object(stone)]
    staff.expect_exact_light(terrace, ids, week, lux, first, first + kept + dropped, [first + kept])
  })
}

test "a display is charged exactly, whichever weekdays it opens and closes on" {
  set_time_limit(5m)
  with_server(() => {
    staff = open_museum()
    (east, vase) = (staff.add_case(case("East")), staff.add_object())
    week = Week {
      monday: 0.01,
      tuesday: 0.03,
      wednesday: 0.09,
      thursday: 0.27,
      friday: 0.81,
      saturday: 2.43,
      sunday: 7.29,
    }

    first = each(0..7)
    closings = List.filled_by(14, at => first + 13 - at)  // These go back over New Year.
    staff.expect_exact_light(east, [vase], week, 37, first, first + 13, closings)
  })
}
