// Which of several faults a request is refused for, and the order that objections come in. A
// booking, a plan and a check have to agree on those.
import ../main { with_server }
import ./helpers {
  Staff, assessment, book_rotation, bowl_id, case, doll_id, east_id, march, objections_at,
  open_textile_museum, passed_over, plan, refusal, rotation, shawl_id, turns, unsuitable, veil_id,
  verdict, week_of, west_id,
}

with main

const in_2020 = ("2020-03-01", "2020-03-20")

test "a booking is refused for its hours, then its dates, then its objects and then its case" {
  with_server(() => {
    staff = open_textile_museum()
    for (week, dates, id, code) in [
      (week_of(0, 0), in_2020, 99, "no_open_hours"),
      (week_of(8, 8), in_2020, 99, "in_the_past"),
      (week_of(8, 8), march, 99, "unknown_object"),
      (week_of(8, 8), march, bowl_id, "unknown_case"),
    ] {
      expect refusal(staff.book(99, [id], dates, week: week)) == "400 {code}"
      expect refusal(book_rotation(staff.curator, rotation([id], [[veil_id]], dates, 99, week)))
        == "400 {code}"
    }

    refused = book_rotation(staff.curator, rotation([99], [[98]], march))
    expect refusal(refused) == "400 unknown_object" and refused.text_at("field") == "alternates"
  })
}

// Lines East with oak, and returns a seal that has every reason not to be there with the shawl.
fn Staff.add_seal(self) -> Int {
  expect @conservator.put("/cases/{east_id}", case("East", made_of: ["oak"])).status() == 204
  @add_object(assessment((50, 60), 1_000, keep_away_from: ["wool", "oak"]))
}

test "a booking and a plan give the same objections, in the same order" {
  with_server(() => {
    staff = open_textile_museum()
    seal = staff.add_seal()
    objections = "not_assessed [{doll_id}], humidity_unsuitable [{seal}], "
      + "light_allowance_exceeded [{seal}], harmed_by_another_object [{seal}], "
      + "harmed_by_case [{seal}]"

    refused = staff.book(east_id, [seal, doll_id, shawl_id], march, week: week_of(8, 8))
    expect verdict(refused) == "409 not_cleared {objections}"

    body = rotation([shawl_id], [[seal, doll_id]], march).put("min_days", 20)
    planned = plan(staff.curator, body)
    expect turns(planned) == "" and planned.text_at("uncovered_from") == "2040-03-01"
    expect passed_over(planned) == ["1 on 03-01: {objections}"]
  })
}

test "a check sorts those objections into what's held back, separated and unsuitable" {
  with_server(() => {
    staff = open_textile_museum()
    seal = staff.add_seal()
    advice = staff.check([seal, doll_id, shawl_id], march, week_of(8, 8))
    expect objections_at(advice, "held_back") == "not_assessed [{doll_id}]"
    expect advice.json_at("separations")
      == `[{"object_id":8,"apart_from":[1],"cause":"harmed_by_materials","materials":["wool"]}]`
    expect unsuitable(advice) == [
      "East: light_allowance_exceeded [{seal}], harmed_by_case [{seal}]",
      "West: light_allowance_exceeded [{seal}]",
    ]
  })
}

test "an object that isn't assessed has that objection alone, even if it's booked" {
  with_server(() => {
    staff = open_textile_museum()
    (week, balance) = (week_of(8, 8), "/objects/{shawl_id}/light/2040")
    expect staff.book(east_id, [shawl_id], march, week: week).status() == 201
    expect staff.conservator.delete("/objects/{shawl_id}/assessment").status() == 204
    expect verdict(staff.book(west_id, [shawl_id], march, week: week))
      == "409 not_cleared not_assessed [1]"
    expect objections_at(staff.check([shawl_id], march, week), "held_back") == "not_assessed [1]"
    expect staff.curator.get(balance).body == `{"year":2040,"used":8000.00}`

    staff.set_allowance(shawl_id, 6_000)
    expect staff.curator.get(balance).json_at("left") == "-2000.00"
    expect objections_at(staff.check([shawl_id], march, week), "held_back")
      == "object_booked [1], light_allowance_exceeded [1]"
  })
}
