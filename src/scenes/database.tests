// The database's own rules, which hold whatever code sends the statements.
import sql
import server/db { Db }
import server/scenarios { day }
import server/test_db
import ../main { with_rows_from, with_server }
import ./helpers {
  assessment, book_rotation, case, east_id, expose, fan_id, open_museum, open_textile_museum,
  rotation, skip, skip_days, void, week_of, with_token,
}

with main

// Sends the statements in one transaction. Returns the name of the constraint or the rule that
// refuses it, or any other failure's message.
fn refused_by(statements: [Sql]) -> Text? {
  with db.Pool = db.new_pool(), Db = test_db.of_scene() {
    db.transaction(tx => {
      for statement in statements { tx.execute(db.unchecked(statement)) }
    }) catch e {
      return match e.cause {
        :duplicate(name) | :foreign_key(name) | :constraint(name) => name
        else => "{e}".trim_prefix("it broke the rule ")
      }
    }
  }

  none
}

test "the database refuses an overlap or an overspent allowance from any code" {
  with_server(() => {
    staff = open_museum()
    (east, west) = (staff.add_case(case("East")), staff.add_case(case("West")))
    (print, bowl) = (staff.add_object(assessment(lux_hours: 5_001)), staff.add_object())
    expect staff.add_unassessed() == 3
    expect staff.book(east, [print]).int_at("id") == 1
      and staff.book(west, [bowl]).int_at("id") == 2

    expect refused_by(["update display set case_id = 1 where id = 2"]) == "case_booked_once"
    expect refused_by(["update display_object set object_id = 1"]) == "object_booked_once"

    // Each is a display at 1 lux, for one Monday. An exposure's columns are id, object_id, year,
    // lux_hours, note, recorded_by and display_id.
    expect refused_by([
      "insert into display values (9, '', 1, '2027-05-03', '2027-05-03', 1.01, 0, 0, 0, 0, 0, 0, 45, 55, 1, 1)",
      "insert into display_object values (9, 1, '2027-05-03', '2027-05-03')",
      "insert into exposure values (90, 1, 2027, 1.01, '', 1, 9)",
    ]) == "charge_within_allowance"

    expect refused_by([
      "insert into display values (9, '', 1, '2027-05-03', '2027-05-03', 1, 0, 0, 0, 0, 0, 0, 45, 55, 1, 1)",
      "insert into display_object values (9, 1, '2027-05-03', '2027-05-03')",
      "insert into exposure values (90, 1, 2027, 1, '', 1, 9)",
    ]) is none

    // An object with no assessment can't be shown even in the dark.
    expect refused_by([
      "insert into display values (10, '', 2, '2027-05-03', '2027-05-03', 0, 0, 0, 0, 0, 0, 0, 45, 55, 1, 1)",
      "insert into display_object values (10, 3, '2027-05-03', '2027-05-03')",
      "insert into exposure values (91, 3, 2027, 0, '', 1, 10)",
    ]) == "charge_within_allowance"
  })
}

test "the database refuses a charge that's wrong or missing, from any code" {
  with_server(() => {
    staff = open_museum()
    (east, vase, bowl) = (staff.add_case(case("East")), staff.add_object(), staff.add_object())
    expect staff.add_object() == 3
    expect staff.book(east, [vase, bowl], ("2027-12-22", "2028-01-10")).int_at("id") == 1

    wrong: List<(Sql, Str)> = [
      ("update exposure set lux_hours = lux_hours - 0.01 where id = 1", "charge_is_exact"),
      ("update display set last_day = '2028-01-09'", "charge_is_exact"),
      ("delete from exposure where object_id = 2 and year = 2028", "display_is_charged"),
      (
        "insert into display_object values (1, 3, '2027-12-22', '2028-01-10')",
        "display_is_charged",
      ),
      ("insert into exposure values (90, 3, 2027, 5000, '', 1, 1)", "charge_is_for_member"),
    ]

    for (statement, rule) in wrong { expect refused_by([statement]) == rule }

    replacements: List<Sql> = [
      "insert into exposure values (90, 1, 2027, 4999.99, '', 1, 1)",
      "insert into exposure values (90, 1, 2027, 5000.01, '', 1, 1)",
      "insert into exposure values (90, 1, 2029, 0, '', 1, 1)",
    ]

    for replacement in replacements {
      expect refused_by(["delete from exposure where object_id = 1 and year = 2027", replacement])
        == "charge_is_exact"
    }
  })
}

test "the database refuses to forget a day that was shown, or to overspend by an update" {
  with_server(() => {
    staff = open_museum()
    (east, vase) = (staff.add_case(case("East")), staff.add_object())
    expect staff.add_object() == 2 and staff.book(east, [vase]).int_at("id") == 1
    skip_days(35)  // It's early on the fifth of April, so the fourth has begun everywhere.

    // Each of these leaves the charges exact, so only its own rule can refuse it.
    uncharge: Sql = "delete from exposure"
    attempts: List<(List<Sql>, Str)> = [
      (["delete from display"], "opened_display_stays"),
      (["delete from display_object"], "member_stays"),
      (
        [
          uncharge,
          "update display_object set object_id = 2",
          "insert into exposure values (90, 2, 2027, 5000, '', 1, 1)",
        ],
        "member_is_fixed",
      ),
      (
        [
          uncharge,
          "insert into exposure values (90, 1, 2027, 5000, '', 1, null)",
          "update exposure set display_id = 1",
        ],
        "charge_is_not_moved",
      ),
      (
        ["update display set lux = 10001", "update exposure set lux_hours = 1000100"],
        "charge_rises_within_allowance",
      ),
      (
        ["update display set lux = 49", "update exposure set lux_hours = 4900"],
        "lit_display_is_not_dimmed",
      ),
    ]

    for (statements, rule) in attempts { expect refused_by(statements) == rule }

    rewrites: List<List<Sql>> = [
      ["update display set last_day = '2027-04-03'", "update exposure set lux_hours = 1500"],
      ["update display set first_day = '2027-04-02'", "update exposure set lux_hours = 4500"],
      ["update display set sunday = 0", "update exposure set lux_hours = 4500"],
      [
        "update display set last_day = '2027-04-11'",
        uncharge,
        "insert into exposure values (90, 1, 2027, 5500, '', 1, 1)",
      ],
    ]

    for statements in rewrites { expect refused_by(statements) == "schedule_only_shortens" }

    expect staff.light_used(vase) == "5000.00"
    expect refused_by([
      "update display set last_day = '2027-04-04'",
      "update exposure set lux_hours = 2000",
    ]) is none
  })
}

// Sets the lux of every display, and its charges in proportion.
fn relight_refused_by(lux: Int) -> Text? {
  refused_by([
    "update exposure set lux_hours = lux_hours * {lux} / (select lux from display) where display_id = 1",
    "update display set lux = {lux}",
  ])
}

test "the database lets a charge rise only within an assessed allowance, but lets it fall" {
  with_server(() => {
    staff = open_museum()
    (east, print) = (staff.add_case(case("East")), staff.add_object(assessment(lux_hours: 7_000)))
    expect staff.book(east, [print], ("2027-12-27", "2028-01-10")).int_at("id") == 1
    expect void(staff.conservator, expose(staff.conservator, print, 2028, 9_000).int_at("id"))
      == 204
    expect expose(staff.conservator, print, 2028, 1_000).status() == 201

    expect refused_by(["update display set lux = 51"]) == "charge_is_exact"
    expect relight_refused_by(61) == "charge_rises_within_allowance"
    expect relight_refused_by(60) is none

    expect staff.conservator.delete("/objects/{print}/assessment").status() == 204
    expect relight_refused_by(40) is none
    expect relight_refused_by(41) == "charge_rises_within_allowance"
  })
}

test "the database refuses to dim a display once its first open day has begun everywhere" {
  with_server(() => {
    staff = open_museum()
    (east, vase) = (staff.add_case(case("East")), staff.add_object())
    from_tuesday = ("2027-03-02", "2027-03-20")
    expect staff.book(east, [vase], from_tuesday, week: week_of(8, 0)).status() == 201

    skip(day * 7 + 2h)  // It's 11:00 UTC on the display's seventh day, which is its first Monday.
    expect relight_refused_by(49) is none
    skip(2h)
    expect relight_refused_by(48) == "lit_display_is_not_dimmed"
    expect relight_refused_by(50) is none
  })
}

test "the database refuses any other brightness once a display has ended everywhere" {
  with_server(() => {
    staff = open_museum()
    (east, vase) = (staff.add_case(case("East")), staff.add_object())
    monday = ("2027-03-01", "2027-03-01")
    expect staff.book(east, [vase], monday, week: week_of(0, 8)).status() == 201

    skip(day + 2h)  // It's 11:00 UTC on the next day.
    expect relight_refused_by(51) is none
    skip(2h)
    for lux in [50, 52] { expect relight_refused_by(lux) == "ended_display_keeps_lux" }
    expect relight_refused_by(51) is none
  })
}

test "the database refuses to lose, alter or restore an entry, or to void a charge, from any code" {
  with_server(() => {
    staff = open_museum()
    (east, vase) = (staff.add_case(case("East")), staff.add_object())
    for id in [1, 2] {
      expect expose(staff.conservator, vase, 2027, 100).int_at("id") == id
    }

    expect void(staff.conservator, 2) == 204 and staff.book(east, [vase]).status() == 201
    expect staff.add_object() == 2

    // Entry 1 counts, 2 is void, and 3 is the display's.
    attempts: List<(Sql, Str)> = [
      ("delete from exposure where id = 1", "entry_stays"),
      ("delete from exposure where id = 2", "entry_stays"),
      ("update exposure set id = 90 where id = 1", "entry_is_only_voided"),
      ("update exposure set object_id = 2 where id = 1", "entry_is_only_voided"),
      ("update exposure set year = 2026 where id = 1", "entry_is_only_voided"),
      ("update exposure set lux_hours = 0 where id = 1", "entry_is_only_voided"),
      ("update exposure set note = '' where id = 1", "entry_is_only_voided"),
      ("update exposure set recorded_by = 1 where id = 1", "entry_is_only_voided"),
      ("update exposure set voided_by = 1 where id = 2", "entry_is_only_voided"),
      (
        "update exposure set voided_by = null, voided_at = null where id = 2",
        "entry_is_only_voided",
      ),
      ("update exposure set voided_at = now() where id = 1", "void_is_signed"),
      ("update exposure set voided_by = 3 where id = 1", "void_is_signed"),
      ("update exposure set voided_by = 3, voided_at = now() where id = 3", "charge_is_not_void"),
    ]

    for (statement, rule) in attempts { expect refused_by([statement]) == rule }
  })
}

test "the database refuses to leave a rotation's day without a turn, from any code" {
  with_server(() => {
    staff = open_textile_museum()
    expect book_rotation(staff.curator, rotation()).status() == 201
    expect staff.book(east_id, [fan_id], ("2040-06-01", "2040-06-18")).int_at("id") == 4

    // Displays 1 to 3 are the turns, and the third is as long as the fourth.
    attempts: List<List<Sql>> = [
      ["delete from display where id = 1"],
      ["delete from display where id = 2"],
      ["delete from display where id = 3"],
      ["delete from display"],
      ["update display set rotation_id = null where id = 2"],
      ["update display set rotation_id = 1 where id = 4"],
      ["update display set case_id = 2 where id = 2"],
      ["delete from display where id = 3", "update display set rotation_id = 1 where id = 4"],
      [
        "update display set last_day = '2040-04-05' where id = 1",
        "update exposure set lux_hours = 14400 where display_id = 1",
      ],
      ["update rotation set last_day = '2040-05-30'"],
      ["update rotation set first_day = first_day + 1, last_day = last_day + 1"],
      ["insert into rotation values (9, '', 2, '2040-03-01', '2040-03-01')"],
    ]

    for statements in attempts { expect refused_by(statements) == "rotation_is_covered" }
    expect refused_by(["delete from rotation"]) == "display_rotation_id_fkey"
    expect refused_by([
      "delete from display where id = 3",
      "update rotation set last_day = '2040-05-13'",
    ]) is none
  })
}

test "a database that already has displays takes the rules about their light" {
  inserts: List<Sql> = [
    "insert into object values (1, 'A.1', 'Vase')",
    "insert into assessment values (1, 40, 60, 9000, array[]::text[], array[]::text[], 1)",
    "insert into display_case values (1, 'East', 30, 70, 4, 30, 300, array[]::text[], true)",
    "insert into display values (1, '', 1, '2026-12-31', '2027-01-02', 1, 2, 3, 4, 5, 6, 7, 45, 55, 50, 1)",
    "insert into display_object values (1, 1, '2026-12-31', '2027-01-02')",
    "insert into exposure values (1, 1, 2026, 200, '', 1, 1), (2, 1, 2027, 550, '', 1, 1)",
    "insert into exposure values (3, 1, 0, 7, 'Postgres has no year 0', 1, null)",
  ]

  with_rows_from(:before_number_keys, inserts, () => {
    staff = open_museum()
    expect staff.light_used(1) == "550.00"
    expect refused_by(["delete from exposure where id = 1"]) == "display_is_charged"
  })
}

test "the database refuses a key that an earlier build would give a number, if that has changed" {
  with_server(() => {
    stale: List<Sql> = [
      "insert into object values (90, 'Kazı.1', '', 'kazı.1')",
      "insert into object values (90, 'İzmir.1', '', 'i\u{307}zmir.1')",
    ]

    for statement in stale { expect refused_by([statement]) == "number_key_is_folded" }
    expect refused_by(["insert into object values (90, 'R\u{133}k.1', '', 'r\u{133}k.1')"])
      == "number_key_has_no_ligature"
    expect refused_by(["insert into object values (90, 'Ž.1', '', 'ž.1')"]) is none
  })
}

test "the database holds no token for the first admin, not even one from an earlier build" {
  inserts: List<Sql> = [
    "update account set token_hash = sha256('first')",
    "insert into account values (90, 'deputy', 'admin', sha256('second'))",
  ]

  with_rows_from(:before_number_keys, inserts, () => {
    expect with_token("first", "first").get("/objects").status() == 401
    expect with_token("deputy", "second").get("/objects").status() == 200
    expect refused_by(["update account set token_hash = sha256('first') where id = 1"])
      == "first_admin_has_no_token"
  })
}
