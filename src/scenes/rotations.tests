// Planning, booking, showing and ending rotations.
import json
import server/scenarios { Reply, anonymous }
import server/test_db
import ../main { with_server }
import ./helpers {
  admin, assessment, book_rotation, bowl_id, cap_id, case, close, close_rotation, doll_id, east_id,
  expose, fan_id, from_today, objection, open_textile_museum, passed_over, plan, rotation, set_lux,
  shawl_id, skip_days, spoon_id, stored_facts, turns, veil_id, week_of, west_id,
}

with main

// ## Planning rotations
test "each alternate takes a turn until its light runs out, and nothing is booked" {
  with_server(() => {
    staff = open_textile_museum()
    for caller in [staff.curator, staff.conservator, admin()] {
      planned = plan(caller, rotation())
      expect planned.status() == 200 and not planned.contains("uncovered_from")
      expect planned.json_at("turns")
        == `[{"alternate":1,"object_ids":[1,5],"first_day":"2040-03-01","last_day":"2040-04-06"},`
          + `{"alternate":2,"object_ids":[2,5],"first_day":"2040-04-07","last_day":"2040-05-13"},`
          + `{"alternate":3,"object_ids":[3,5],"first_day":"2040-05-14","last_day":"2040-05-31"}]`
      expect passed_over(planned) == [
        "1 on 04-07: light_allowance_exceeded [1]",
        "1 on 05-14: light_allowance_exceeded [1]",
        "2 on 05-14: light_allowance_exceeded [2]",
      ]
    }

    short = plan(staff.curator, rotation(alternates: [[shawl_id], [veil_id]]))
    expect turns(short) == "[1,5] 03-01 to 04-06, [2,5] 04-07 to 05-13"
    expect short.text_at("uncovered_from") == "2040-05-14"

    expect plan(anonymous(), rotation()).status() == 401
    expect staff.curator.get("/displays").int_at("items.size") == 0
    expect staff.light_used(bowl_id, 2040) == "0.00"
  })
}

test "objects are only changed on the changeover day" {
  with_server(() => {
    expect turns(plan(open_textile_museum().curator, rotation().text("changeover_day", "monday")))
      == "[1,5] 03-01 to 04-01, [2,5] 04-02 to 05-06, [3,5] 05-07 to 05-31"
  })
}

fn over_new_year() -> json.Writer {
  rotation([], [[shawl_id], [veil_id]], ("2040-11-01", "2041-02-28"))
}

test "an alternate returns with a new year's allowance" {
  with_server(() => {
    expect turns(plan(open_textile_museum().curator, over_new_year()))
      == "[1] 11-01 to 12-07, [2] 12-08 to 02-06, [1] 02-07 to 02-28"
  })
}

test "a plan works around an object's other booking, unless the turn would be too short" {
  with_server(() => {
    staff = open_textile_museum()
    in_west = staff.book(west_id, [veil_id], ("2040-04-20", "2040-04-22"), week: week_of(8, 8))
    expect in_west.status() == 201
    expect turns(plan(staff.curator, rotation()))
      == "[1,5] 03-01 to 04-06, [2,5] 04-07 to 04-19, [3,5] 04-20 to 05-26, [2,5] 05-27 to 05-31"

    longer = plan(staff.curator, rotation().put("min_days", 14))
    expect passed_over(longer).has("2 on 04-07: object_booked [2]")
    expect turns(longer) == "[1,5] 03-01 to 04-06, [3,5] 04-07 to 05-13, [2,5] 05-14 to 05-31"
  })
}

test "a plan stops at a booking of its case or of a staying object, even on its first or last day" {
  (case_id, object_id, objection) =
    each((east_id, fan_id, "case_booked []"), (west_id, bowl_id, "object_booked [5]"))
  (taken, expected) = each(
    ("03-01", ""),
    ("03-11", "[1,5] 03-01 to 03-10"),
    ("05-31", "[1,5] 03-01 to 04-06, [2,5] 04-07 to 05-13, [3,5] 05-14 to 05-30"),
  )
  with_server(() => {
    staff = open_textile_museum()
    expect staff.book(case_id, [object_id], ("2040-{taken}", "2040-{taken}")).status() == 201
    planned = plan(staff.curator, rotation())
    expect turns(planned) == expected and planned.text_at("uncovered_from") == "2040-{taken}"
    expect passed_over(planned).last() == "3 on {taken}: {objection}"
  })
}

test "an alternate is passed over for any objection, including one about an object that stays" {
  with_server(() => {
    curator = open_textile_museum().curator
    with_doll = plan(curator, rotation([], [[doll_id], [cap_id, shawl_id], [spoon_id]]))
    expect turns(with_doll) == "[1,3] 03-01 to 04-06, [6] 04-07 to 05-31"
    expect passed_over(with_doll) == [
      "1 on 03-01: not_assessed [7]",
      "1 on 04-07: not_assessed [7]",
      "2 on 04-07: light_allowance_exceeded [1,3]",
    ]

    with_spoon = plan(curator, rotation([spoon_id]))
    expect turns(with_spoon) == "[2,6] 03-01 to 04-06, [3,6] 04-07 to 05-13"
    expect with_spoon.text_at("uncovered_from") == "2040-05-14"
    expect passed_over(with_spoon).filter(tried => tried.starts_with("1 "))
      == ["03-01", "04-07", "05-14"].map(date => "1 on {date}: harmed_by_another_object [6]")

    with_fan = plan(curator, rotation([fan_id]))
    expect turns(with_fan) == "[1,4] 03-01 to 04-06, [2,4] 04-07 to 04-19"
    expect with_fan.text_at("uncovered_from") == "2040-04-20"
    expect passed_over(with_fan)[1..] == [
      "1 on 04-20: light_allowance_exceeded [1,4]",
      "2 on 04-20: light_allowance_exceeded [4]",
      "3 on 04-20: light_allowance_exceeded [4]",
    ]
  })
}

test "a rotation that makes no sense is refused" {
  with_server(() => {
    staff = open_textile_museum()
    refusals: List<(json.Writer, Str)> = [
      (rotation(alternates: [[shawl_id], [veil_id, bowl_id]]), "named twice"),
      (rotation(alternates: [[veil_id], [shawl_id, veil_id]]), "named twice"),
      (rotation(alternates: [[veil_id, veil_id]]), "alternates"),
      (rotation([bowl_id, bowl_id]), "object_ids"),
      (rotation(alternates: [[shawl_id], []]), "can't be empty"),
      (rotation(alternates: []), "1 to 20"),
      (rotation(alternates: List.filled_by(21, at => [100 + at])), "1 to 20"),
      (rotation(List.filled_by(198, at => 100 + at)), "over 200"),
      (rotation(List.filled_by(197, at => 100 + at)), `"unknown_object","field":"object_ids"`),
      (rotation(alternates: [[shawl_id], [99]]), `"unknown_object","field":"alternates"`),
      (rotation(case_id: 99), "unknown_case"),
      (rotation().put("min_days", 0), "min_days"),
      (rotation().put("min_days", 367), "min_days"),
      (rotation().text("changeover_day", "someday"), "changeover_day"),
      (rotation(week: week_of(0, 0)), "no_open_hours"),
      (rotation(dates: ("2040-03-01", "2040-02-29")), "before first_day"),
      (rotation(dates: ("2040-03-01", "2066-01-01")), "25 years"),
    ]

    for (body, reason) in refusals {
      for refused in [plan(staff.curator, body), book_rotation(staff.curator, body)] {
        expect refused.status() == 400 and refused.contains(reason)
      }
    }
  })
}

test "a rotation that needs over fifty turns is refused" {
  with_server(() => {
    staff = open_textile_museum()
    alternates =
      List.filled_by(20, _ => List.filled(1, staff.add_object(assessment((45, 55), 8_000))))
    body = rotation([], alternates, ("2040-01-01", "2043-12-31"))
    for refused in [plan(staff.curator, body), book_rotation(staff.curator, body)] {
      expect refused.status() == 400 and refused.text_at("code") == "too_many_turns"
    }
  })
}

// ## Booking rotations
test "only a curator books a rotation, and each turn is a display that can't be ended by itself" {
  with_server(() => {
    staff = open_textile_museum()
    for other in [staff.conservator, admin()] {
      expect book_rotation(other, rotation()).status() == 403
    }

    planned = plan(staff.curator, rotation())
    booked = book_rotation(staff.curator, rotation())
    expect booked.status() == 201 and turns(booked) == turns(planned)
    expect staff.textile_light() == "14800 14800 7200 36800"

    listed = staff.curator.get("/displays")
    expect listed.int_at("items.size") == 3
    for at in 0..3 {
      (turn, item) = ("turns.{at}", "items.{at}")
      expect booked.int_at("{turn}.alternate") == at + 1
      expect listed.int_at("{item}.id") == booked.int_at("{turn}.display_id")
      expect listed.int_at("{item}.rotation_id") == booked.int_at("id")
      expect listed.text_at("{item}.title") == "Textiles"
      expect listed.json_at("{item}.is_cleared") == "true"
      for name in ["object_ids", "first_day", "last_day"] {
        expect listed.json_at("{item}.{name}") == booked.json_at("{turn}.{name}")
      }
    }

    second = booked.int_at("turns.1.display_id")
    for refused in [
      staff.curator.delete("/displays/{second}"),
      close(staff.curator, second, "2040-04-10"),
      close(staff.curator, second, "2041-01-01"),
    ] {
      expect refused.status() == 409 and refused.text_at("code") == "part_of_rotation"
    }

    ordinary = staff.book(west_id, [fan_id]).int_at("id")
    expect not staff.curator.get("/displays/{ordinary}").contains("rotation_id")
    expect objection(staff.book(east_id, [fan_id], ("2040-04-07", "2040-04-07"))) == "case_booked"
  })
}

test "a rotation with an uncovered day is refused with its plan, and books nothing" {
  with_server(() => {
    staff = open_textile_museum()
    body = rotation(alternates: [[shawl_id], [veil_id]])
    (planned, refused) = (plan(staff.curator, body), book_rotation(staff.curator, body))
    expect refused.status() == 409 and refused.text_at("code") == "not_cleared"
    for name in ["turns", "passed_over", "uncovered_from"] {
      expect refused.json_at(name) == planned.json_at(name)
    }

    expect test_db.rows("select id from display union select id from rotation").is_empty()
    expect staff.textile_light() == "0 0 0 0"
  })
}

test "a rotation over New Year is charged to both years" {
  with_server(() => {
    staff = open_textile_museum()
    expect book_rotation(staff.curator, over_new_year()).status() == 201
    expect staff.textile_light(2040) == "14800 9600 0 0"
    expect staff.textile_light(2041) == "8800 14800 0 0"
  })
}

test "a rotation that begins yesterday can be planned, but not booked" {
  with_server(() => {
    staff = open_textile_museum()
    body = rotation(dates: ("2027-02-28", "2027-04-28"))
    expect turns(plan(staff.curator, body)) == "[1,5] 02-28 to 04-05, [2,5] 04-06 to 04-28"
    refused = book_rotation(staff.curator, body)
    expect refused.status() == 400 and refused.text_at("code") == "in_the_past"
  })
}

// ## Booked rotations
test "a rotation shows its turns as displays, and is cleared only while all of them are" {
  with_server(() => {
    staff = open_textile_museum()
    booked = book_rotation(staff.curator, rotation())
    (conservator, path) = (staff.conservator, "/rotations/{booked.int_at("id")}")
    expect conservator.get(path).body.starts_with(
      `{"id":1,"title":"Textiles","case_id":1,"first_day":"2040-03-01","last_day":"2040-05-31",`
    )

    // The bowl has had 36,800 lux-hours from the three turns together.
    (change, cleared) = match each(0..6) {
      0 => (expose(conservator, bowl_id, 2040, 963_200), [true, true, true])
      1 => (expose(conservator, bowl_id, 2040, 963_201), [false, false, false])
      2 => (conservator.delete("/objects/{cap_id}/assessment"), [true, true, false])
      3 => (expose(conservator, shawl_id, 2040, 201), [false, true, true])
      4 => (
        conservator.put("/objects/{veil_id}/assessment", assessment((46, 55))),
        [true, false, true],
      )
      else =>
        (conservator.put("/cases/1", case("East", is_in_service: false)), [false, false, false])
    }

    expect change.status() < 300
    shown = conservator.get(path)
    expect turns(shown) == turns(booked)
    expect shown.json_at("is_cleared") == "{not cleared.has(false)}"
    for at, is_cleared in cleared {
      expect shown.json_at("turns.{at}.is_cleared") == "{is_cleared}"
      expect shown.json_at("turns.{at}")
        == admin().get("/displays/{booked.int_at("turns.{at}.display_id")}").body
    }

    expect admin().get("/rotations").json_at("items") == "[{shown.body}]"
    expect admin().get("/rotations/99").status() == 404 and anonymous().get(path).status() == 401
  })
}

test "rotations are listed by id, from a date or from today" {
  with_server(() => {
    staff = open_textile_museum()
    for dates in [
      ("2041-03-01", "2041-05-31"),
      ("2027-03-01", "2027-03-02"),
      ("2040-03-01", "2040-05-31"),
    ] {
      expect book_rotation(staff.curator, rotation(dates: dates)).status() == 201
    }

    page = staff.curator.get("/rotations?limit=2")
    expect listed_ids(page) == [1, 2]
    expect listed_ids(staff.curator.get("/rotations?after={page.text_at("next")}")) == [3]
    expect listed_ids(staff.curator.get("/rotations?since=2040-06-01")) == [1]

    // A rotation that's listed has all of its turns, even those that ended before `since`.
    from_may = staff.curator.get("/rotations?since=2040-05-31")
    expect listed_ids(from_may) == [1, 3] and from_may.int_at("items.1.turns.size") == 3

    skip_days(2)
    expect listed_ids(staff.curator.get("/rotations")) == [1, 3]
    expect listed_ids(staff.curator.get("/rotations?since=2027-03-02")) == [1, 2, 3]
  })
}

fn listed_ids(page: Reply) -> List<Int> {
  List.filled_by(page.int_at("items.size"), at => page.int_at("items.{at}.id"))
}

// ## Cancelling and closing rotations
test "closing a rotation drops its later turns, and cancelling it drops them all" {
  with_server(() => {
    staff = open_textile_museum()
    booked = book_rotation(staff.curator, rotation())
    (id, path) = (booked.int_at("id"), "/rotations/{booked.int_at("id")}")
    for other in [staff.conservator, admin()] {
      expect other.delete(path).status() == 403
      expect close_rotation(other, id, "2040-04-10").status() == 403
    }

    expect staff.conservator.delete("/objects/{cap_id}/assessment").status() == 204
    expect close_rotation(staff.curator, id, "2040-04-10").status() == 204
    shown = staff.curator.get(path)
    expect turns(shown) == "[1,5] 03-01 to 04-06, [2,5] 04-07 to 04-10"
    expect shown.text_at("last_day") == "2040-04-10" and shown.json_at("is_cleared") == "true"
    expect staff.textile_light() == "14800 1600 0 16400"

    for last_day in ["2040-04-11", "2040-02-29"] {
      refused = close_rotation(staff.curator, id, last_day)
      expect refused.status() == 409 and refused.text_at("code") == "bad_last_day"
    }

    expect staff.curator.delete(path).status() == 204
    expect staff.curator.get(path).status() == 404 and staff.curator.delete(path).status() == 404
    expect close_rotation(staff.curator, id, "2040-04-10").status() == 404
    for at in 0..3 {
      expect staff.curator.get("/displays/{booked.int_at("turns.{at}.display_id")}").status() == 404
    }

    expect staff.textile_light() == "0 0 0 0"
  })
}

test "a rotation can be closed on any of its days, however short that makes the turn" {
  (last_day, last_turn, light) = each(
    ("2040-03-01", "[1,5] 03-01 to 03-01", "400 0 0 400"),
    ("2040-04-01", "[1,5] 03-01 to 04-01", "12800 0 0 12800"),
    ("2040-04-02", "[2,5] 04-02 to 04-02", "12800 400 0 13200"),
    ("2040-05-31", "[3,5] 05-07 to 05-31", "12800 14000 10000 36800"),
  )
  with_server(() => {
    staff = open_textile_museum()
    body = rotation().text("changeover_day", "monday").put("min_days", 14)
    id = book_rotation(staff.curator, body).int_at("id")
    other = book_rotation(staff.curator, rotation(dates: ("2041-03-01", "2041-05-31"))).int_at("id")
    expect close_rotation(staff.curator, id, last_day).status() == 204
    expect turns(staff.curator.get("/rotations/{id}")).ends_with(last_turn)
    expect staff.textile_light() == light

    // The other rotation is left alone.
    expect staff.curator.delete("/rotations/{id}").status() == 204
    expect staff.curator.get("/rotations/{other}").text_at("last_day") == "2041-05-31"
    expect staff.textile_light(2041) == "14800 14800 7200 36800"
  })
}

test "closing a rotation charges a dimmed turn at its own brightness, and can be done again" {
  with_server(() => {
    staff = open_textile_museum()
    booked = book_rotation(staff.curator, rotation())
    expect set_lux(staff.curator, booked.int_at("turns.0.display_id"), 40).status() == 200

    id = booked.int_at("id")
    for _ in 0..2 {
      expect close_rotation(staff.curator, id, "2040-04-06").status() == 204
      shown = staff.curator.get("/rotations/{id}")
      expect turns(shown) == "[1,5] 03-01 to 04-06" and shown.int_at("turns.0.lux") == 40
      expect staff.textile_light() == "11840 0 0 11840"
    }
  })
}

test "a rotation that opens today can't be cancelled, but can be closed today" {
  with_server(() => {
    staff = open_textile_museum()
    id = book_rotation(staff.curator, rotation(dates: from_today)).int_at("id")
    refused = staff.curator.delete("/rotations/{id}")
    expect refused.status() == 409 and refused.text_at("code") == "already_opened"

    expect close_rotation(staff.curator, id, "2027-03-01").status() == 204
    expect turns(staff.curator.get("/rotations/{id}")) == "[1,5] 03-01 to 03-01"
    expect staff.textile_light(2027) == "400 0 0 400"
  })
}

test "a rotation keeps the light of every turn that has been shown" {
  with_server(() => {
    staff = open_textile_museum()
    id = book_rotation(staff.curator, rotation(dates: from_today)).int_at("id")
    skip_days(38)  // It's 04-08, the second day of the veil's turn.

    expect staff.curator.delete("/rotations/{id}").text_at("code") == "already_opened"
    for last_day in ["2027-03-15", "2027-04-06", "2027-04-07"] {
      expect close_rotation(staff.curator, id, last_day).text_at("code") == "bad_last_day"
    }

    expect staff.textile_light(2027) == "14800 9200 0 24000"
    expect close_rotation(staff.curator, id, "2027-04-08").status() == 204
    expect staff.textile_light(2027) == "14800 800 0 15600"
  })
}

// ## Whole or not at all
// Returns the last day of each rotation and of each display, and each object's light.
fn stored_state() -> Text {
  stored_facts("""
    select 'rotation to ' || last_day as fact from rotation
    union all select 'display to ' || last_day from display
    union all select object_id || ' used ' || sum(lux_hours) from exposure group by object_id
    order by fact
    """)
}

test "a rotation is booked, closed or cancelled whole or not at all, whatever goes wrong" {
  set_time_limit(5m)
  short = rotation(alternates: [[shawl_id], [veil_id]], dates: ("2040-03-01", "2040-04-10"))
  whole = "1 used 14800.00, 2 used 1600.00, 5 used 16400.00, "
    + "display to 2040-04-06, display to 2040-04-10, rotation to 2040-04-10"
  closed = "1 used 800.00, 5 used 800.00, display to 2040-03-02, rotation to 2040-03-02"
  writes: List<(Str, Str, Text, Int, Text)> = [
    ("POST", "/rotations", short.text("title", "Textiles").finish(), 201, whole),
    ("POST", "/rotations/1/close", `{"last_day":"2040-03-02"}`, 204, closed),
    ("DELETE", "/rotations/1", "", 204, ""),
  ]

  (method, path, body, status, expected) = writes[each(0..3)]
  with_server(() => {
    staff = open_textile_museum()
    if path != "/rotations" { expect book_rotation(staff.curator, short).status() == 201 }
    at_first = stored_state()
    expect at_first == if path == "/rotations" { "" } else { whole }

    curator = staff.curator.with_header("idempotency-key", "k")
    _ = simulate(() => curator.call(method, path, body))
    state = stored_state()
    expect state == at_first or state == expected

    expect curator.call(method, path, body).status() == status
    expect stored_state() == expected
  })
}
