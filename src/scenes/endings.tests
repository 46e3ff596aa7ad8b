// Cancelling a display, and closing it early.
import tasks
import server/scenarios { day }
import ../main { with_server, with_server_in }
import ./helpers { april, case, close, expose, hire, may, open_museum, skip, skip_days }

with main

test "cancelling gives back the case, the objects and the light of that display alone" {
  with_server(() => {
    staff = open_museum()
    (east, vase) = (staff.add_case(case("East")), staff.add_object())
    (id, _) = (staff.book(east, [vase], april).int_at("id"), staff.book(east, [vase], may, lux: 30))
    expect staff.conservator.delete("/displays/{id}").status() == 403

    skip_days(30)  // It's the eve of the opening.
    expect staff.curator.delete("/displays/{id}").status() == 204
    expect staff.light_used(vase) == "3000.00"
    expect staff.book(east, [vase], april).status() == 201
  })
}

test "a display that has opened keeps the light that it's had" {
  with_server(() => {
    staff = open_museum()
    (east, vase) = (staff.add_case(case("East")), staff.add_object())
    id = staff.book(east, [vase]).int_at("id")
    expect close(staff.curator, id, "2027-03-31").text_at("code") == "bad_last_day"

    skip_days(31)
    expect staff.curator.delete("/displays/{id}").text_at("code") == "already_opened"

    skip_days(3)
    for last_day in ["2027-04-03", "2027-04-11"] {
      expect close(staff.curator, id, last_day).text_at("code") == "bad_last_day"
    }

    expect close(staff.conservator, id, "2027-04-04").status() == 403
    expect close(staff.curator, id, "2027-04-04").status() == 204
    expect staff.light_used(vase) == "2000.00"
    expect staff.book(east, [vase], ("2027-04-05", "2027-04-10")).status() == 201
  })
}

test "a long display can be closed after it has lost its clearance" {
  with_server(() => {
    staff = open_museum()
    (east, vase) = (staff.add_case(case("East")), staff.add_object())
    id = staff.book(east, [vase], ("2027-12-22", "2029-01-10")).int_at("id")
    expect expose(staff.conservator, vase, 2028, 7).status() == 201
    expect staff.conservator.delete("/objects/{vase}/assessment").status() == 204

    expect close(staff.curator, id, "2028-01-02").status() == 204
    expect [2027, 2028, 2029].map(year => staff.light_used(vase, year)).join(" ")
      == "5000.00 1007.00 0.00"
  })
}

test "when curators close a display at the same time, it's charged to the earlier day" {
  with_server(() => {
    staff = open_museum()
    (east, vase) = (staff.add_case(case("East")), staff.add_object())
    id = staff.book(east, [vase]).int_at("id")
    (curators, last_days) = ([staff.curator, hire("bo", :curator)], ["2027-04-03", "2027-04-06"])
    leader = each(0, 1)
    statuses =
      tasks.map_index(2, at => close(curators[at], id, last_days[(at + leader) % 2]).status())

    // The later day is refused if it comes second.
    expect statuses[leader] == 204 and statuses[1 - leader] is 204 | 409
    expect staff.curator.get("/displays/{id}").text_at("last_day") == "2027-04-03"
    expect staff.light_used(vase) == "1500.00"
  })
}

test "a display opens by the museum's date, and not by UTC's" {
  // It's 09:00 UTC on the first of March, which is still February in Pago Pago.
  with_server_in("Pacific/Pago_Pago", () => {
    staff = open_museum()
    (east, vase) = (staff.add_case(case("East")), staff.add_object())
    id = staff.book(east, [vase], ("2027-03-01", "2027-03-10")).int_at("id")
    expect staff.curator.delete("/displays/{id}").status() == 204
  })
}

test "booking, cancelling, closing and listing all turn over at the museum's midnight" {
  (zone, until_midnight, eve, morrow) = each(
    ("Pacific/Pago_Pago", 2h, "2027-02-28", "2027-03-01"),          // 11 hours behind UTC
    ("Pacific/Kiritimati", 1h, "2027-03-01", "2027-03-02"),         // 14 hours ahead
    ("Europe/Berlin", day * 30 + 13h, "2027-03-31", "2027-04-01"),  // on summer time by then
  )

  with_server_in(zone, () => {
    staff = open_museum()
    (east, west) = (staff.add_case(case("East")), staff.add_case(case("West")))
    (vase, bowl, later) = (staff.add_object(), staff.add_object(), "2027-04-10")

    skip(until_midnight - 5m)
    (ended, running) = (
      staff.book(east, [vase], (eve, later)).int_at("id"),
      staff.book(west, [bowl], (eve, later)).int_at("id"),
    )
    expect close(staff.curator, ended, eve).status() == 204
    unopened = staff.book(east, [vase], (morrow, later)).int_at("id")
    expect staff.curator.delete("/displays/{unopened}").status() == 204
    expect staff.curator.get("/displays").int_at("items.size") == 2

    skip(10m)
    expect staff.curator.get("/displays").int_at("items.size") == 1
    expect staff.book(east, [vase], (eve, later)).text_at("code") == "in_the_past"
    opened = staff.book(east, [vase], (morrow, later)).int_at("id")
    expect staff.curator.delete("/displays/{opened}").text_at("code") == "already_opened"
    expect close(staff.curator, running, eve).text_at("code") == "bad_last_day"
    expect close(staff.curator, running, morrow).status() == 204
    expect staff.light_used(bowl) == "1000.00"
  })
}
