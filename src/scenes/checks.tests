// Comparing a group with every case.
import ../main { with_server }
import ./helpers {
  april, assessment, case, march, open_museum, proposal, range, unsuitable, week_of,
}

with main

test "a check gives the suitable cases with their settings, and says why the others aren't" {
  with_server(() => {
    staff = open_museum()
    (east, west) = (staff.add_case(case("East")), staff.add_case(case("West", made_of: ["oak"])))
    seal = staff.add_object(assessment((30, 50), made_of: ["lead"], keep_away_from: ["oak"]))
    letter = staff.add_object(assessment((45, 55), lux_hours: 7_500))

    advice = staff.check([letter, seal])
    expect advice.json_at("suitable_cases")
      == `[{"case_id":1,"case_name":"East","humidity":{"min":45,"max":50},"lux":{"min":30,"max":75}}]`
    expect advice.int_at("unsuitable_cases.0.case_id") == west and east == 1
    expect advice.json_at("unsuitable_cases.0.objections")
      == `[{"reason":"harmed_by_case","object_ids":[1]}]`
    expect advice.json_at("open_hours") == `[{"year":2027,"hours":100.00}]`
  })
}

test "a check names the objects to separate" {
  with_server(() => {
    staff = open_museum()
    _ = staff.add_case(case("East"))
    spoon = staff.add_object(assessment(made_of: ["silver"], keep_away_from: ["wool"]))
    shawl = staff.add_object(assessment(made_of: ["wool"]))

    advice = staff.check([spoon, shawl])
    expect advice.int_at("suitable_cases.size") == 0
    expect advice.json_at("separations")
      == `[{"object_id":1,"apart_from":[2],"cause":"harmed_by_materials","materials":["wool"]}]`
  })
}

test "a group that no case suits is given a way to divide it" {
  with_server(() => {
    staff = open_museum()
    (east, west) = (staff.add_case(case("East")), staff.add_case(case("West")))
    (dry, damp) = (staff.add_object(assessment((20, 35))), staff.add_object(assessment((50, 60))))
    (either, unknown) = (staff.add_object(assessment((20, 60))), staff.add_unassessed())
    expect not staff.check([dry, either]).contains("suggested_split")

    advice = staff.check([dry, damp, either, unknown])
    for at, (ids, case_id, humidity) in [("[1,3]", east, (30, 35)), ("[2]", west, (50, 60))] {
      expect advice.json_at("suggested_split.groups.{at}.object_ids") == ids
      expect advice.int_at("suggested_split.groups.{at}.case_id") == case_id
      expect advice.json_at("suggested_split.groups.{at}.humidity") == range(humidity)
    }

    expect advice.json_at("suggested_split.left_out") == "[{unknown}]"
  })
}

test "objects whose ranges only touch aren't separated, but are split if no case is that steady" {
  with_server(() => {
    staff = open_museum()
    (east, west) = (staff.add_case(case("East")), staff.add_case(case("West")))
    dry = staff.add_object(assessment((30, 45), 15_000))
    damp = staff.add_object(assessment((45, 60), 15_000))

    advice = staff.check([dry, damp], march, week_of(8, 8))
    expect advice.json_at("suitable_cases") == "[]" and advice.json_at("separations") == "[]"
    expect unsuitable(advice)
      == ["East: humidity_unsuitable [1,2]", "West: humidity_unsuitable [1,2]"]

    expect advice.int_at("suggested_split.groups.size") == 2
    for at, (id, case_id, humidity) in [(dry, east, (30, 45)), (damp, west, (45, 60))] {
      group = "suggested_split.groups.{at}"
      expect advice.json_at("{group}.object_ids") == "[{id}]"
      expect advice.int_at("{group}.case_id") == case_id
      expect advice.json_at("{group}.humidity") == range(humidity)
      expect advice.json_at("{group}.lux") == range((30, 93))
    }
  })
}

test "an object whose assessment is missing or withdrawn gets no case" {
  with_server(() => {
    staff = open_museum()
    _ = staff.add_case(case("East"))
    (known, unknown) = (staff.add_object(), staff.add_unassessed())
    expect staff.check([known]).int_at("suitable_cases.size") == 1
    expect staff.check([known, unknown]).int_at("suitable_cases.size") == 0

    expect staff.conservator.delete("/objects/{known}/assessment").status() == 204
    advice = staff.check([known, unknown])
    expect advice.int_at("suitable_cases.size") == 0
    expect advice.json_at("held_back") == `[{"reason":"not_assessed","object_ids":[1,2]}]`
  })
}

test "a proposal that makes no sense is refused" {
  with_server(() => {
    staff = open_museum()
    id = staff.add_object()
    expect staff.check([id, 99]).text_at("code") == "unknown_object"
    expect staff.check([]).status() == 400 and staff.check([id, id]).status() == 400
    expect staff.check(List.filled_by(201, at => at + 1)).text_at("error")
      == "object_ids: must have 1 to 200 objects"
    for last_day in ["2027-03-31", "2027-04-31", "2053-01-01"] {
      expect staff.check([id], ("2027-04-01", last_day)).status() == 400
    }

    body = proposal([id], april).finish()
    for monday in [`"monday":24.01,`, `"monday":-1,`, `"monday":7.333,`, ""] {
      expect staff.curator.post("/checks", body.replace(`"monday":10.00,`, monday)).status() == 400
    }
  })
}
