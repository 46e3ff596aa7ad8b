// What conservators record of a display case.
import ../main { with_server }
import ./helpers { case, open_museum, open_textile_museum, range, west_id }

with main

test "only a conservator adds or changes a case" {
  with_server(() => {
    staff = open_museum()
    path = "/cases/{staff.add_case(case("East"))}"
    expect staff.curator.post("/cases", case("West")).status() == 403
    expect staff.curator.put(path, case("West")).status() == 403

    expect staff.conservator.put(path, case("West", lux: (50, 80), made_of: ["oak"])).status()
      == 204
    expect staff.curator.get(path).json_at("lux") == range((50, 80))
    expect staff.curator.get("/cases").json_at("items.0.made_of") == `["oak"]`
    expect staff.conservator.put("/cases/99", case("North")).status() == 404
  })
}

test "a case that's impossible, misspelled or already there is refused" {
  with_server(() => {
    staff = open_museum()
    path = "/cases/{staff.add_case(case("East"))}"
    expect staff.conservator.post("/cases", case("East")).status() == 409
    for bad in [
      case("West", humidity: (50, 52), span: 3),
      case("West", lux: (0, 50)),
      case("West", lux: (60, 50)),
      case("West", made_of: ["oke"]),
    ] {
      expect staff.conservator.post("/cases", bad).status() == 400
      expect staff.conservator.put(path, bad).status() == 400
    }
  })
}

test "a case can't be given another's name, and then keeps all that it had" {
  with_server(() => {
    staff = open_textile_museum()
    west = "/cases/{west_id}"
    as_added = staff.curator.get(west).body
    expect staff.conservator.put(west, case("East", lux: (10, 20))).status() == 409
    expect staff.curator.get(west).body == as_added
  })
}
