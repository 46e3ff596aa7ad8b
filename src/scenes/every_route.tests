// Generated requests to every route, by every role.
import json
import sim
import server/access_test { Customer }
import server/request_search
import server/scenarios
import server/test_db
import ../main { with_server }
import ./helpers {
  Staff, add_material, admin, assessment, book_rotation, case, close, close_rotation, expose, hire,
  may, plan, rotation, set_lux,
}

with main

fn set_up_staff(name: Str) -> Customer {
  staff = Staff {
    curator: hire("{name} curator", :curator),
    conservator: hire("{name} conservator", :conservator),
  }

  for material in ["lead", "oak", "silver", "wool"] {
    _ = add_material(staff.conservator, material)
  }

  east = staff.add_case(case("{name} east", made_of: ["lead", "silver"]))
  _ = staff.conservator.put("/cases/{east}", case("{name} east", made_of: ["lead", "oak"]))
  print = staff.add_object(assessment(lux_hours: 10_000))
  spare = staff.add_object(assessment(made_of: ["lead", "oak"], keep_away_from: ["silver", "wool"]))
  _ = expose(staff.conservator, spare, 2027, 1_000)
  _ = staff.light_used(print)
  _ = staff.curator.get("/objects?after={staff.curator.get("/objects?limit=1").text_at("next")}")
  _ = staff.check([print, spare])
  _ = set_lux(staff.curator, staff.book(east, [spare], may).int_at("id"), 60)
  _ = close(staff.curator, staff.book(east, [print]).int_at("id"), "2027-04-09")

  // This booking is cancelled, so the tests can send it again.
  in_june = staff.book(east, [spare], ("2027-06-01", "2027-06-10")).int_at("id")
  _ = staff.curator.delete("/displays/{in_june}")

  // The print has light for only a part of this.
  (stand, plinth) = (staff.add_object(), staff.add_object())
  in_2040 = rotation(
    [stand, plinth],
    [[print], [staff.add_object(), staff.add_object()]],
    case_id: east,
  )
    .text("changeover_day", "monday")
    .put("min_days", 7)
  _ = plan(staff.curator, in_2040)
  _ = staff.curator.delete("/rotations/{book_rotation(staff.curator, in_2040).int_at("id")}")
  in_2041 = rotation([], [[print], [stand]], ("2041-03-01", "2041-05-31"), east)
  _ = close_rotation(
    staff.curator,
    book_rotation(staff.curator, in_2041).int_at("id"),
    "2041-05-30",
  )

  // Nobody uses the trainee's token, so the tests can replace it or end it.
  manager = hire("{name} admin", :admin)
  trainee = json.object().text("name", "{name} trainee").text("role", "curator").finish()
  _ = manager.post("/accounts/{manager.post("/accounts", trainee).int_at("id")}/token", "")

  Staff { curator, conservator } = staff
  Customer {
    people: [admin(), manager, conservator, curator],
    refused: [
      (conservator, "POST PUT PATCH DELETE /accounts/*"),
      (curator, "POST PUT PATCH DELETE /accounts/*"),
    ],
    never_sees: [
      ([admin(), manager, conservator, curator], "select encode(token_hash, 'hex') from account"),
      (
        [admin(), manager, conservator, curator],
        "select encode(token_hash, 'base64') from account",
      ),
    ],
    never_changes: [
      ([admin(), manager, curator], "select * from assessment"),
      ([admin(), manager, curator], "select * from display_case"),
      ([admin(), manager, curator], "select * from material"),
      ([admin(), manager, curator], "select * from exposure where display_id is null"),
      ([admin(), manager, conservator], "select * from display"),
      ([admin(), manager, conservator], "select * from display_object"),
      ([admin(), manager, conservator], "select * from rotation"),
      ([admin(), manager, conservator], "select * from exposure where display_id is not null"),
      ([conservator, curator], "select id, name, role, token_hash::text from account"),
    ],
  }
}

// This finds each route by itself, including any that's added later.
test "no route lets an admin, a curator or a conservator do another's job" {
  set_time_limit(5m)
  access_test.run(with_server, set_up_staff, [:shared("/*")], read_rows: test_db.rows)
}

test "no sequence of requests gets a 500" (seed: sim.Seed) {
  set_time_limit(5m)
  request_search.run(with_server, seed, set_up_staff)
}
