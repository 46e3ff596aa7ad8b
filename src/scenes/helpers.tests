// The helpers that several subjects' scenes share. One that a single subject needs is in its file.
import json
import sql
import server/scenarios { Reply, TestClient, as_user, day, kill, start, wait }
import server/test_db
import ../access { Role }
import ../main { admin_token }
import ../samples
import ../schedule { DailyHours, Week }

// ## Staff
pub fn with_token(name: Str, token: Str) -> TestClient {
  as_user(name).with_header("authorization", "Bearer {token}")
}

pub fn admin() -> TestClient { with_token("admin", admin_token) }

pub fn hire(name: Str, role: Role) -> TestClient {
  body = json.object().text("name", name).text("role", role.name).finish()
  id = admin().post("/accounts", body).int_at("id")
  with_token(name, admin().post("/accounts/{id}/token", "").text_at("token"))
}

pub data Staff { curator: TestClient, conservator: TestClient }

pub fn open_museum() -> Staff {
  staff = Staff { curator: hire("ann", :curator), conservator: hire("con", :conservator) }
  for name in ["lead", "oak", "silver", "wool"] {
    expect add_material(staff.conservator, name).status() == 204
  }

  staff
}

// ## Time
// These are 100 hours each, at ten a day.
pub const april = ("2027-04-01", "2027-04-10")
pub const may = ("2027-05-01", "2027-05-10")

pub const march = ("2040-03-01", "2040-03-20")  // 160 hours, at 8 a day

pub const from_today = ("2027-03-01", "2027-04-29")

pub fn week_of(monday: DailyHours, others: DailyHours) -> Week {
  Week {
    monday,
    tuesday: others,
    wednesday: others,
    thursday: others,
    friday: others,
    saturday: others,
    sunday: others,
  }
}

// Time passes quickest while the server is off.
pub fn skip(time: Duration) {
  kill()
  wait(time)
  start([])
}

pub fn skip_days(days: Int) { skip(day * days) }

// ## Objects, materials and cases
pub fn register(client: TestClient, number: Str) -> Reply {
  body = json.object().text("accession_number", number).text("title", "Object {number}")
  client.post("/objects", body.finish())
}

pub fn add_material(client: TestClient, name: Str) -> Reply {
  client.post("/materials", json.object().text("name", name).finish())
}

pub fn range(ends: (Int, Int)) -> Text {
  json.object().put("min", ends.0).put("max", ends.1).finish()
}

pub fn assessment(
  humidity: (Int, Int) = (40, 60),
  lux_hours: Int = 1_000_000,
  made_of: List<Text> = [],
  keep_away_from: List<Text> = [],
) -> Text {
  json
    .object()
    .object("humidity", json.object().put("min", humidity.0).put("max", humidity.1))
    .put("yearly_lux_hours", lux_hours)
    .put("made_of", made_of)
    .put("keep_away_from", keep_away_from)
    .finish()
}

pub fn Staff.add_unassessed(self) -> Int {
  register(@curator, "A.{@curator.get("/objects").int_at("items.size")}").int_at("id")
}

pub fn Staff.add_object(self, assessed_as: Str = assessment()) -> Int {
  id = @add_unassessed()
  expect @conservator.put("/objects/{id}/assessment", assessed_as).status() == 204
  id
}

pub fn Staff.set_allowance(self, id: Int, lux_hours: Int) {
  expect @conservator.put("/objects/{id}/assessment", assessment((45, 55), lux_hours)).status()
    == 204
}

pub fn case(
  name: Str,
  humidity: (Int, Int) = (30, 70),
  span: Int = 4,
  lux: (Int, Int) = (30, 300),
  made_of: List<Text> = [],
  is_in_service: Bool = true,
) -> Text {
  json.object()
    .text("name", name)
    .object("humidity", json.object().put("min", humidity.0).put("max", humidity.1))
    .put("narrowest_humidity_span", span)
    .object("lux", json.object().put("min", lux.0).put("max", lux.1))
    .put("made_of", made_of)
    .put("is_in_service", is_in_service)
    .finish()
}

pub fn Staff.add_case(self, described_as: Str) -> Int {
  @conservator.post("/cases", described_as).int_at("id")
}

// ## Entries of light
pub fn expose(client: TestClient, id: Int, year: Int, lux_hours: Int) -> Reply {
  body = json.object().put("year", year).put("lux_hours", lux_hours).text("note", "On loan")
  client.post("/objects/{id}/exposures", body.finish())
}

pub fn void(client: TestClient, entry: Int) -> Int { client.delete("/exposures/{entry}").status() }

pub fn Staff.entries(self, id: Int) -> Reply { @curator.get("/objects/{id}/exposures") }

pub fn Staff.light_used(self, id: Int, year: Int = 2027) -> Text {
  @curator.get("/objects/{id}/light/{year}").json_at("used")
}

// ## Checks and displays
pub fn proposal(
  object_ids: List<Int>,
  dates: (Str, Str),
  week: Week = week_of(10, 10),
) -> json.Writer {
  json.object()
    .put("object_ids", object_ids)
    .text("first_day", dates.0)
    .text("last_day", dates.1)
    .put("open_hours", week)
}

pub fn Staff.check(
  self,
  object_ids: List<Int>,
  dates: (Str, Str) = april,
  week: Week = week_of(10, 10),
) -> Reply {
  @curator.post("/checks", proposal(object_ids, dates, week).finish())
}

pub fn booking(
  case_id: Int,
  object_ids: List<Int>,
  dates: (Str, Str) = april,
  lux: Int = 50,
  week: Week = week_of(10, 10),
) -> Text {
  proposal(object_ids, dates, week)
    .text("title", "Treasures")
    .put("case_id", case_id)
    .object("humidity", json.object().put("min", 45).put("max", 55))
    .put("lux", lux)
    .finish()
}

pub fn Staff.book(
  self,
  case_id: Int,
  object_ids: List<Int>,
  dates: (Str, Str) = april,
  lux: Int = 50,
  week: Week = week_of(10, 10),
) -> Reply {
  @curator.post("/displays", booking(case_id, object_ids, dates, lux, week))
}

pub fn close(client: TestClient, id: Int, last_day: Str) -> Reply {
  client.post("/displays/{id}/close", json.object().text("last_day", last_day).finish())
}

pub fn set_lux(client: TestClient, id: Int, lux: Int) -> Reply {
  client.put("/displays/{id}/lux", json.object().put("lux", lux).finish())
}

// ## The textile museum
pub const east_id = 1
pub const west_id = 2

// These are the ids that `open_textile_museum` gives its objects.
pub const shawl_id = 1
pub const veil_id = 2
pub const cap_id = 3
pub const fan_id = 4
pub const bowl_id = 5
pub const spoon_id = 6
pub const doll_id = 7

pub fn open_textile_museum() -> Staff {
  staff = open_museum()
  for name in ["East", "West"] { _ = staff.add_case(case(name)) }
  for assessed_as in [
    assessment((45, 55), 15_000, made_of: ["wool"]),
    assessment((45, 55), 15_000),
    assessment((45, 55), 15_000),
    assessment((45, 55), 20_000),
    assessment((45, 55)),
    assessment((45, 55), keep_away_from: ["wool"]),
  ] {
    _ = staff.add_object(assessed_as)
  }

  expect staff.add_unassessed() == doll_id
  staff
}

// Books the shawl and the bowl in East, at 50 lux.
pub fn Staff.book_shawl(self, dates: (Str, Str) = march, week: Week = week_of(8, 8)) -> Int {
  @book(east_id, [shawl_id, bowl_id], dates, week: week).int_at("id")
}

// Returns the light that the shawl, the veil, the cap and the bowl have used.
pub fn Staff.textile_light(self, year: Int = 2040) -> Text {
  [shawl_id, veil_id, cap_id, bowl_id]
    .map(id => copy @light_used(id, year).trim_suffix(".00"))
    .join(" ")
}

// ## Rotations
// Each day takes 400 lux-hours.
pub fn rotation(
  staying: List<Int> = [bowl_id],
  alternates: List<List<Int>> = [[shawl_id], [veil_id], [cap_id]],
  dates: (Str, Str) = ("2040-03-01", "2040-05-31"),
  case_id: Int = east_id,
  week: Week = week_of(8, 8),
) -> json.Writer {
  json.object()
    .put("case_id", case_id)
    .put("object_ids", staying)
    .put("alternates", alternates)
    .text("first_day", dates.0)
    .text("last_day", dates.1)
    .put("open_hours", week)
    .object("humidity", json.object().put("min", 45).put("max", 55))
    .put("lux", 50)
}

pub fn plan(client: TestClient, take body: json.Writer) -> Reply {
  client.post("/rotation-checks", body.finish())
}

pub fn book_rotation(client: TestClient, take body: json.Writer) -> Reply {
  client.post("/rotations", body.text("title", "Textiles").finish())
}

pub fn close_rotation(client: TestClient, id: Int, last_day: Str) -> Reply {
  client.post("/rotations/{id}/close", json.object().text("last_day", last_day).finish())
}

// ## Reading replies
pub fn refusal(reply: Reply) -> Text { "{reply.status()} {reply.text_at("code")}" }

pub fn objections_at(reply: Reply, path: Str) -> Text { samples.json_in_words(reply.json_at(path)) }

// Returns the reason of the reply's only objection.
pub fn objection(reply: Reply) -> Text {
  expect reply.int_at("objections.size") == 1
  reply.text_at("objections.0.reason")
}

// Returns the status, and the code or whether it's cleared, and the objections.
pub fn verdict(reply: Reply) -> Text {
  outcome = if reply.status() == 200 { reply.json_at("is_cleared") } else { reply.text_at("code") }
  "{reply.status()} {outcome} {objections_at(reply, "objections")}".trim_end()
}

// Returns the name of each case that a check rules out, and its objections.
pub fn unsuitable(advice: Reply) -> List<Text> {
  List.filled_by(advice.int_at("unsuitable_cases.size"), at => {
    path = "unsuitable_cases.{at}"
    "{advice.text_at("{path}.case_name")}: {objections_at(advice, "{path}.objections")}"
  })
}

// Returns each turn's objects and days, without their year.
pub fn turns(reply: Reply) -> Text {
  List
    .filled_by(reply.int_at("turns.size"), at => {
      days = ["first_day", "last_day"].map(name => copy reply.text_at("turns.{at}.{name}")[5..])
      "{reply.json_at("turns.{at}.object_ids")} {days.join(" to ")}"
    })
    .join(", ")
}

// Returns each failed try's alternate, day and objections.
pub fn passed_over(reply: Reply) -> List<Text> {
  List.filled_by(reply.int_at("passed_over.size"), at => {
    path = "passed_over.{at}"
    date = reply.text_at("{path}.day")
    "{reply.int_at("{path}.alternate")} on {date[5..]}: {objections_at(reply, "{path}.objections")}"
  })
}

// ## Reading the database
// Returns the rows of a query with one column. It takes a single statement, since a write whose
// connection was lost may still commit between two.
pub fn stored_facts(query: Sql) -> Text {
  test_db.rows(query).map(row => row[0] else panic("no fact is null")).join(", ")
}
