// Accounts, and the tokens that an admin hands out and ends.
import tasks
import server/scenarios { anonymous, wait }
import ../access { Role }
import ../main { with_server }
import ./helpers { admin, booking, case, expose, hire, open_museum, register, with_token }

with main

test "only an admin hands out tokens, and a new token ends the last one" {
  with_server(() => {
    ann = hire("ann", each(Role.curator, Role.conservator))
    expect register(ann, "1").status() == 201 and register(anonymous(), "2").status() == 401
    expect ann.post("/accounts/2/token", "").status() == 403
    expect admin().post("/accounts/2/token", "").status() == 201
    expect register(ann, "3").status() == 401
  })
}

test "the first admin can't be given a token besides ADMIN_TOKEN" {
  with_server(() => {
    for caller in [admin(), hire("deputy", :admin)] {
      expect caller.post("/accounts/1/token", "").status() == 409
    }

    expect admin().post("/accounts/2/token", "").status() == 201
  })
}

test "anyone who is signed in can list the accounts, and see which can sign in" {
  with_server(() => {
    ann = hire("Ann", :curator)
    expect admin().post("/accounts", `{"name":"Con","role":"conservator"}`).status() == 201
    accounts: List<Text> = [
      `{"id":1,"name":"admin","role":"admin","can_sign_in":true}`,
      `{"id":2,"name":"Ann","role":"curator","can_sign_in":true}`,
      `{"id":3,"name":"Con","role":"conservator","can_sign_in":false}`,
    ]

    for caller in [ann, admin()] {
      expect caller.get("/accounts").json_at("items") == "[{accounts.join(",")}]"
    }

    page = ann.get("/accounts?limit=2")
    expect page.json_at("items") == "[{accounts[..2].join(",")}]"
    expect ann.get("/accounts?after={page.text_at("next")}").json_at("items") == "[{accounts[2]}]"
    expect anonymous().get("/accounts").status() == 401
  })
}

test "an admin ends a token for good, and a new one lets the account in again" {
  with_server(() => {
    ann = hire("Ann", :curator)
    expect admin().post("/accounts", `{"name":"Con","role":"conservator"}`).status() == 201
    expect ann.delete("/accounts/3/token").status() == 403

    for _ in 0..2 { expect admin().delete("/accounts/2/token").status() == 204 }
    expect ann.get("/accounts").status() == 401
    expect admin().get("/accounts").json_at("items.1")
      == `{"id":2,"name":"Ann","role":"curator","can_sign_in":false}`

    refused = admin().delete("/accounts/1/token")
    expect refused.status() == 409 and refused.text_at("code") == "token_is_a_setting"
    expect admin().delete("/accounts/99/token").status() == 404

    again = with_token("Ann again", admin().post("/accounts/2/token", "").text_at("token"))
    expect again.get("/accounts").json_at("items.1.can_sign_in") == "true"
    expect ann.get("/accounts").status() == 401
  })
}

test "ending a token shuts out that account alone, and all that it recorded stands" {
  with_server(() => {
    staff = open_museum()
    (east, print) = (staff.add_case(case("East")), staff.add_object())
    conservator = staff.conservator.with_header("idempotency-key", "k")
    expect expose(conservator, print, 2027, 1_000).status() == 201
    expect admin().delete("/accounts/3/token").status() == 204

    // It isn't even sent the reply to a write that it has already made.
    expect expose(conservator, print, 2027, 1_000).status() == 401
    expect staff.curator.get("/objects/{print}/assessment").int_at("assessed_by") == 3
    expect staff.book(east, [print]).status() == 201 and staff.light_used(print) == "6000.00"
  })
}

test "a write that's still arriving when its token is ended isn't done" {
  (role, path, body) = each(
    (Role.admin, "/accounts/4/token", `{"padding":true}`),
    (Role.admin, "/accounts", `{"name":"accomplice","role":"admin"}`),
    (Role.curator, "/objects", `{"accession_number":"B.1","title":"Bowl"}`),
    (Role.curator, "/displays", booking(1, [1])),
    (Role.conservator, "/objects/1/exposures", `{"year":2027,"lux_hours":1}`),
  )
  is_replaced = each(false, true)
  with_server(() => {
    staff = open_museum()
    expect staff.add_case(case("East")) == 1 and staff.add_object() == 1
    slow = hire("eve", role).with_slow_body(1s)
    statuses = tasks.map_index(2, at => {
      if at == 0 { return slow.post(path, body).status() }
      wait(500ms)
      admin().call(if is_replaced { "POST" } else { "DELETE" }, "/accounts/4/token", "").status()
    })

    expect statuses == [401, if is_replaced { 201 } else { 204 }]
  })
}

test "when two admins end each other's tokens at once, one of them stays in" {
  with_server(() => {
    admins = [hire("ada", :admin), hire("bea", :admin)]  // accounts 2 and 3
    statuses = tasks.map_index(2, at => admins[at].delete("/accounts/{3 - at}/token").status())
    expect statuses.sorted() == [204, 401]
    for at, caller in admins {
      expect caller.get("/accounts").status() == if statuses[at] == 204 { 200 } else { 401 }
    }
  })
}
