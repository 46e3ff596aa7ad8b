// Booking a display, and showing it once it has been booked.
import json
import sql
import tasks
import ../main { with_rows_from, with_server }
import ../schedule { Week }
import ./helpers {
  admin, april, assessment, booking, case, close, expose, hire, may, objection, open_museum, range,
  set_lux, verdict, void, week_of,
}

with main

// ## Bookings
test "only a curator books, and only what's cleared" {
  with_server(() => {
    staff = open_museum()
    (east, vase, unknown) =
      (staff.add_case(case("East")), staff.add_object(), staff.add_unassessed())
    for other in [staff.conservator, admin()] {
      expect other.post("/displays", booking(east, [vase])).status() == 403
    }

    refused = staff.book(east, [vase, unknown])
    expect refused.status() == 409 and objection(refused) == "not_assessed"
    expect objection(staff.book(east, [staff.add_object(assessment((46, 60)))]))
      == "humidity_unsuitable"
    expect staff.book(99, [vase]).text_at("code") == "unknown_case"
    expect staff.book(east, [vase], ("2027-02-28", "2027-03-05")).text_at("code") == "in_the_past"
    expect staff.light_used(vase) == "0.00"

    expect staff.book(east, [vase], ("2027-03-01", "2027-03-05")).status() == 201
    expect staff.light_used(vase) == "2500.00"
  })
}

test "a year's displays share one allowance, whichever is booked first" {
  with_server(() => {
    staff = open_museum()
    (east, print) = (staff.add_case(case("East")), staff.add_object(assessment(lux_hours: 9_000)))
    (first, second) = each((april, may), (may, april))
    expect staff.book(east, [print], first, lux: 50).status() == 201
    expect staff.check([print], second).json_at("suitable_cases.0.lux") == range((30, 40))
    expect objection(staff.book(east, [print], second, lux: 41)) == "light_allowance_exceeded"
    expect staff.book(east, [print], second, lux: 40).status() == 201
    expect staff.book(east, [print], ("2028-04-01", "2028-04-10"), lux: 90).status() == 201
  })
}

test "a display over New Year is charged to both years" {
  with_server(() => {
    staff = open_museum()
    (east, print) = (staff.add_case(case("East")), staff.add_object(assessment(lux_hours: 5_000)))
    expect staff.book(east, [print], ("2027-12-27", "2028-01-10")).status() == 201
    expect staff.light_used(print, 2027) == "2500.00" and staff.light_used(print, 2028) == "5000.00"

    entry = staff.curator.get("/objects/{print}/exposures").int_at("items.0.id")
    expect staff.conservator.delete("/exposures/{entry}").status() == 404
  })
}

test "a case and an object are taken from the first day to the last, and no longer" {
  with_server(() => {
    staff = open_museum()
    (east, west) = (staff.add_case(case("East")), staff.add_case(case("West")))
    (vase, bowl) = (staff.add_object(), staff.add_object())
    expect staff.book(east, [vase]).status() == 201
    for dates in [
      ("2027-03-20", "2027-04-01"),
      ("2027-04-10", "2027-04-20"),
      ("2027-03-20", "2027-04-20"),
    ] {
      expect objection(staff.book(east, [bowl], dates)) == "case_booked"
      expect objection(staff.book(west, [vase], dates)) == "object_booked"
      expect staff.check([bowl], dates).int_at("suitable_cases.0.case_id") == west
    }

    expect staff.book(east, [vase], ("2027-03-20", "2027-03-31")).status() == 201
    expect staff.book(east, [vase], ("2027-04-11", "2027-04-20")).status() == 201
  })
}

test "when curators race for a case, an object or the last of an allowance, one gets it and one is told why" {
  with_server(() => {
    staff = open_museum()
    (east, west) = (staff.add_case(case("East")), staff.add_case(case("West")))
    (print, bowl) = (staff.add_object(assessment(lux_hours: 9_000)), staff.add_object())
    curators = [staff.curator, hire("bo", :curator)]
    (bodies, reason) = each(
      ([booking(east, [print]), booking(east, [bowl])], "case_booked"),
      ([booking(east, [bowl]), booking(west, [bowl])], "object_booked"),
      ([booking(east, [print], april), booking(west, [print], may)], "light_allowance_exceeded"),
    )
    replies = tasks.map_index(2, at => curators[at].post("/displays", bodies[at]))
    statuses = replies.map(reply => reply.status())
    expect statuses.has(201) and statuses.has(409)
    for reply in replies { expect reply.status() == 201 or objection(reply) == reason }
  })
}

test "a booking that's sent again is charged once, whatever went wrong the first time" {
  set_time_limit(5m)
  with_server(() => {
    staff = open_museum()
    (east, vase) = (staff.add_case(case("East")), staff.add_object())
    curator = staff.curator.with_header("idempotency-key", "k")
    _ = simulate(() => curator.post("/displays", booking(east, [vase])))
    expect curator.post("/displays", booking(east, [vase])).status() == 201
    expect staff.light_used(vase) == "5000.00"
  })
}

// ## A week with no open hours
test "a week with no open hours is refused, but dates that are all closed aren't" {
  with_server(() => {
    staff = open_museum()
    (east, shawl) = (staff.add_case(case("East")), staff.add_object(assessment((45, 55), 15_000)))
    spring = ("2041-03-01", "2041-05-31")
    for refused in [
      staff.check([shawl], spring, week_of(0, 0)),
      staff.book(east, [shawl], spring, week: week_of(0, 0)),
    ] {
      expect refused.status() == 400
      expect refused.text_at("field") == "open_hours" and refused.text_at("code") == "no_open_hours"
    }

    expect staff.curator.get("/displays").int_at("items.size") == 0

    // A closed Monday needs none of the allowance.
    expect expose(staff.conservator, shawl, 2040, 15_000).status() == 201
    monday = ("2040-04-02", "2040-04-02")
    expect staff.book(east, [shawl], monday, week: week_of(0, 8)).status() == 201
    expect staff.light_used(shawl, 2040) == "15000.00"
  })
}

test "the least time on any one day is enough for a week" {
  with_server(() => {
    staff = open_museum()
    (east, vase) = (staff.add_case(case("East")), staff.add_object())
    shut = week_of(0, 0)
    for at, barely_open in [
      Week { ..shut, monday: 0.01 },
      Week { ..shut, tuesday: 0.01 },
      Week { ..shut, wednesday: 0.01 },
      Week { ..shut, thursday: 0.01 },
      Week { ..shut, friday: 0.01 },
      Week { ..shut, saturday: 0.01 },
      Week { ..shut, sunday: 0.01 },
    ] {
      (first, last) = ("{2030 + at}-04-01", "{2030 + at}-04-07")
      expect staff.check([vase], (first, last), barely_open).status() == 200
      expect staff.book(east, [vase], (first, last), week: barely_open).status() == 201
    }
  })
}

test "an earlier build's display with no open hours still works, and its entry can be voided" {
  inserts: List<Sql> = [
    "insert into object values (1, 'A.1', 'Shawl')",
    "insert into assessment values (1, 45, 55, 15000, array[]::text[], array[]::text[], 1)",
    "insert into display_case values (1, 'East', 30, 70, 4, 30, 300, array[]::text[], true)",
    """
      with booked as (
        insert into display values (1, '', 1, '2041-03-01', '2041-05-31', 0, 0, 0, 0, 0, 0, 0, 45, 55, 50, 1)),
      member as (insert into display_object values (1, 1, '2041-03-01', '2041-05-31'))
      insert into exposure values (1, 1, 2041, 0, '', 1, 1)
      """,
    "insert into exposure values (2, 1, 2041, 12000, 'loan', 1, null)",
  ]

  with_rows_from(:before_voiding, inserts, () => {
    staff = open_museum()
    shown = staff.curator.get("/displays/1")
    expect shown.json_at("open_hours") == json.encode(week_of(0, 0))
    expect staff.curator.get("/displays").json_at("items.0") == shown.body
    for lux in [60, 40] { expect verdict(set_lux(staff.curator, 1, lux)) == "200 true" }
    expect close(staff.curator, 1, "2041-04-30").status() == 204
    expect staff.curator.get("/displays/1").text_at("last_day") == "2041-04-30"
    expect staff.curator.delete("/displays/1").status() == 204

    expect staff.light_used(1, 2041) == "12000.00"
    expect void(staff.conservator, 2) == 204 and staff.light_used(1, 2041) == "0.00"
    listed = staff.entries(1)
    expect listed.int_at("items.size") == 1 and listed.json_at("items.0.lux_hours") == "12000.00"
    expect listed.int_at("items.0.voided_by") == 3
  })
}

// ## Booked displays
test "a booked display is shown as it was booked, and doesn't count against itself" {
  with_server(() => {
    staff = open_museum()
    (east, print) = (staff.add_case(case("East")), staff.add_object(assessment(lux_hours: 5_000)))
    shown = staff.conservator.get("/displays/{staff.book(east, [print]).int_at("id")}")
    expect shown.json_at("is_cleared") == "true" and shown.json_at("object_ids") == "[{print}]"
    expect shown.json_at("humidity") == range((45, 55)) and shown.int_at("lux") == 50
    expect (shown.text_at("first_day"), shown.text_at("last_day")) == ("2027-04-01", "2027-04-10")
    expect staff.curator.get("/displays/99").status() == 404
  })
}

test "each day's hours are stored and charged as that day's" {
  with_server(() => {
    staff = open_museum()
    (east, vase) = (staff.add_case(case("East")), staff.add_object())
    week = Week {
      monday: 0,
      tuesday: 1.25,
      wednesday: 2,
      thursday: 3,
      friday: 4,
      saturday: 5,
      sunday: 6,
    }

    id = staff.book(east, [vase], ("2027-03-01", "2027-03-02"), week: week).int_at("id")
    expect staff.curator.get("/displays/{id}").json_at("open_hours")
      == `{"monday":0.00,"tuesday":1.25,"wednesday":2.00,"thursday":3.00,"friday":4.00,"saturday":5.00,"sunday":6.00}`
    expect staff.light_used(vase) == "62.50"
  })
}

test "a display stops being cleared when the records change under it" {
  with_server(() => {
    staff = open_museum()
    east = staff.add_case(case("East"))
    print = staff.add_object(assessment(lux_hours: 5_000, keep_away_from: ["oak"]))
    id = staff.book(east, [print]).int_at("id")

    (conservator, path) = (staff.conservator, "/objects/{print}/assessment")
    (change, reason) = match each(0..5) {
      0 => (conservator.delete(path), "not_assessed")
      1 => (conservator.put(path, assessment((50, 60))), "humidity_unsuitable")
      2 => (conservator.put(path, assessment(lux_hours: 4_999)), "light_allowance_exceeded")
      3 => (expose(conservator, print, 2027, 1), "light_allowance_exceeded")
      else => (conservator.put("/cases/{east}", case("East", made_of: ["oak"])), "harmed_by_case")
    }

    expect change.status() < 300
    shown = staff.curator.get("/displays/{id}")
    expect shown.json_at("is_cleared") == "false" and objection(shown) == reason
    expect staff.curator.get("/displays").json_at("items.0") == shown.body
  })
}

test "a check, a booking and a booked display count all other light, in each of their years" {
  year = each(2027..=2029)
  is_from_loan = each(false, true)
  with_server(() => {
    staff = open_museum()
    (east, print) = (staff.add_case(case("East")), staff.add_object(assessment(lux_hours: 9_000)))
    other_light = if is_from_loan {
      expose(staff.conservator, print, year, 5_000)
    } else {
      staff.book(east, [print], ("{year}-04-01", "{year}-04-10"))
    }

    expect other_light.status() == 201

    winter = ("2027-12-22", "2028-01-10")  // 100 hours in each year
    most = if year == 2029 { 90 } else { 40 }
    expect staff.check([print], winter).json_at("suitable_cases.0.lux") == range((30, most))
    expect objection(staff.book(east, [print], winter, lux: most + 1)) == "light_allowance_exceeded"

    path = "/displays/{staff.book(east, [print], winter, lux: most).int_at("id")}"
    expect staff.curator.get(path).json_at("is_cleared") == "true"
    expect staff.conservator.put("/objects/{print}/assessment", assessment(lux_hours: 8_999))
        .status()
      == 204
    expect objection(staff.curator.get(path)) == "light_allowance_exceeded"
  })
}

test "displays are listed by object, by case and by date" {
  with_server(() => {
    staff = open_museum()
    (east, west) = (staff.add_case(case("East")), staff.add_case(case("West")))
    (vase, bowl) = (staff.add_object(), staff.add_object())
    _ = staff.book(east, [vase], april)
    later = staff.book(west, [bowl], may).int_at("id")
    expect staff.curator.get("/displays?since=2027-04-10").int_at("items.size") == 2
    for query in ["object_id={bowl}", "case_id={west}", "since=2027-04-11"] {
      listed = staff.curator.get("/displays?{query}")
      expect listed.int_at("items.size") == 1 and listed.int_at("items.0.id") == later
    }
  })
}
