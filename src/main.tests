// These tests run the real server beside an empty database, on a simulated network and clock,
// which starts on Monday 2027-03-01.
import json
import keys { FakeKeys }
import server/db { Schema }
import server/scenarios { Reply, TestClient, anonymous, as_user }
import server/test_db

with scenarios

const admin_token: Str = "the admin's token for tests"

// The test database accepts any client, so its password is empty.
with Keys, KeyChecks =
  FakeKeys.with_keys([("DATABASE_URL", "".bytes), ("ADMIN_TOKEN", admin_token.bytes)])

fn with_server(scene: fn()) { test_db.run(main, database.Migrations.steps, scene) }

// ## Accounts
fn with_token(name: Str, token: Str) -> TestClient {
  as_user(name).with_header("authorization", "Bearer {token}")
}

fn admin() -> TestClient { with_token("admin", admin_token) }

fn hire(name: Str, role: Role) -> TestClient {
  body = json.object().text("name", name).text("role", role.name).finish()
  id = admin().post("/accounts", body).int_at("id")
  with_token(name, admin().post("/accounts/{id}/token", "").text_at("token"))
}

test "only an admin hands out tokens, and a new token ends the last one" {
  with_server(() => {
    ann = hire("ann", each(Role.curator, Role.conservator))
    expect register(ann, "1").status() == 201 and register(anonymous(), "2").status() == 401
    expect ann.post("/accounts/2/token", "").status() == 403
    expect admin().post("/accounts/2/token", "").status() == 201
    expect register(ann, "3").status() == 401
  })
}

// ## Objects
fn register(client: TestClient, number: Str) -> Reply {
  body = json.object().text("accession_number", number).text("title", "Object {number}")
  client.post("/objects", body.finish())
}

test "an object can't be registered twice" {
  with_server(() => {
    ann = hire("ann", :curator)
    expect register(ann, "T.1921-4").text_at("title") == "Object T.1921-4"
    expect register(ann, "t.1921-4").text_at("code") == "number_taken"
    expect register(ann, "T.1921-4 ").status() == 400
  })
}

// ## Materials
fn add_material(client: TestClient, name: Str) -> Reply {
  client.post("/materials", json.object().text("name", name).finish())
}

test "only a conservator adds a material, and each has one spelling" {
  with_server(() => {
    (ann, con) = (hire("ann", :curator), hire("con", :conservator))
    expect add_material(ann, "wool").status() == 403
      and add_material(admin(), "wool").status() == 403
    for name in ["wool", "oak", "wool"] { expect add_material(con, name).status() == 204 }
    for name in ["Wool", "wool ", " ", ""] { expect add_material(con, name).status() == 400 }
    expect ann.get("/materials").json_at("items") == `[{"name":"oak"},{"name":"wool"}]`
  })
}
