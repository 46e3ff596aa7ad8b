// The entries of light that conservators make and void.
import json
import sql
import tasks
import ../main { with_rows_from, with_server }
import ./helpers {
  Staff, admin, assessment, booking, case, east_id, expose, hire, march, objection, open_museum,
  open_textile_museum, proposal, range, shawl_id, skip_days, void, week_of,
}

with main

// ## Entering light
test "light from elsewhere is taken from that object's allowance for that year" {
  with_server(() => {
    staff = open_museum()
    _ = staff.add_case(case("East"))
    (print, other) = (staff.add_object(assessment(lux_hours: 10_000)), staff.add_object())
    for (id, year) in [(print, 2027), (print, 2027), (print, 2026), (other, 2027)] {
      expect expose(staff.conservator, id, year, 3_000).status() == 201
    }

    expect staff.check([print, other]).json_at("suitable_cases.0.lux") == range((30, 40))
    expect staff.curator.get("/objects/{print}/light/2027").body
      == `{"year":2027,"used":6000.00,"allowance":10000.00,"left":4000.00}`
    expect staff.curator.get("/objects/{print}/exposures").int_at("items.size") == 3
  })
}

test "only a conservator enters or corrects light, and may enter more than the allowance" {
  with_server(() => {
    staff = open_museum()
    print = staff.add_object(assessment(lux_hours: 10_000))
    expect expose(staff.curator, print, 2027, 1).status() == 403
    expect expose(staff.conservator, print, 2027, -1).status() == 400
    expect expose(staff.conservator, 99, 2027, 1).status() == 404

    entry = "/exposures/{expose(staff.conservator, print, 2027, 30_000).int_at("id")}"
    expect staff.check([print]).text_at("held_back.0.reason") == "light_allowance_exceeded"
    expect staff.curator.delete(entry).status() == 403
    expect staff.conservator.delete(entry).status() == 204
    expect staff.light_used(print) == "0.00"
  })
}

// ## An entry's year
test "light can't be entered under a short year" {
  with_server(() => {
    staff = open_textile_museum()
    for year in [0, 40, 999] {
      refused = expose(staff.conservator, shawl_id, year, 15_000)
      expect refused.status() == 400 and refused.text_at("field") == "year"
    }

    expect staff.entries(shawl_id).int_at("items.size") == 0
    for year in [1000, 2040, 9999] {
      expect expose(staff.conservator, shawl_id, year, 15_000).status() == 201
    }

    refused = staff.book(east_id, [shawl_id], march, week: week_of(8, 8))
    expect refused.status() == 409 and objection(refused) == "light_allowance_exceeded"
  })
}

type MeantYear = Int where 1000 <= it <= 9999

test "an entry that's accepted counts in the year that was meant, however many digits were typed" (
  meant: MeantYear,
) {
  set_time_limit(5m)
  with_server(() => {
    staff = open_museum()
    shawl = staff.add_unassessed()
    var accepted = 0
    for typed in [meant % 10, meant % 100, meant % 1000, meant, meant * 10] {
      reply = expose(staff.conservator, shawl, typed, 1)
      expect reply.status() == 201 or (typed != meant and reply.text_at("field") == "year")
      if reply.status() == 201 { accepted += 1 }
      expect staff.light_used(shawl, meant) == "{accepted}.00"
    }

    expect staff.entries(shawl).int_at("items.size") == 1
  })
}

test "an earlier build's entry under a short year is listed, counts in that year, and can be voided" {
  inserts: List<Sql> = [
    "insert into object values (1, 'A.1', 'Shawl', 'a.1')",
    "insert into exposure values (1, 1, 40, 15000, 'loan', 1)",
  ]

  with_rows_from(:before_stricter_names, inserts, () => {
    staff = open_museum()
    expect staff.entries(1).json_at("items")
      == `[{"id":1,"year":40,"lux_hours":15000.00,"note":"loan","recorded_by":1}]`
    expect staff.light_used(1, 40) == "15000.00"
    expect void(staff.conservator, 1) == 204 and staff.light_used(1, 40) == "0.00"
  })
}

// ## Voiding
test "voiding an entry leaves all other light as it was" {
  with_server(() => {
    staff = open_museum()
    print = staff.add_object()
    entries = [1, 20, 300].map(light => expose(staff.conservator, print, 2027, light).int_at("id"))
    expect staff.conservator.delete("/exposures/{entries[1]}").status() == 204
    expect staff.light_used(print) == "301.00"
  })
}

test "a void entry stays on record, says who voided it and when, and counts for nothing" {
  with_server(() => {
    staff = open_museum()
    (first, second) = (staff.conservator, hire("cal", :conservator))
    (east, shawl) = (staff.add_case(case("East")), staff.add_object(assessment((45, 55), 15_000)))
    in_march = booking(east, [shawl], march, week: week_of(8, 8))
    balance = "/objects/{shawl}/light/2040"

    lent = first.post("/objects/{shawl}/exposures", `{"year":2040,"lux_hours":12000,"note":"loan"}`)
    loan = lent.int_at("id")
    refused = staff.curator.post("/displays", in_march)
    expect refused.status() == 409 and objection(refused) == "light_allowance_exceeded"

    skip_days(1)
    expect void(second, loan) == 204
    voided_at = staff.entries(shawl).text_at("items.0.voided_at")
    expect voided_at.starts_with("2027-03-02T09:0")
    on_record = staff.entries(shawl).json_at("items.0")
    expect on_record
      == `{"id":1,"year":2040,"lux_hours":12000.00,"note":"loan","recorded_by":3,"voided_by":4,`
        + "\"voided_at\":\"{voided_at}\"}"
    expect first.get(balance).body
      == `{"year":2040,"used":0.00,"allowance":15000.00,"left":15000.00}`
    advice = first.post("/checks", proposal([shawl], march, week_of(8, 8)).finish())
    expect advice.json_at("suitable_cases.0.lux") == range((30, 93))
    booked = staff.curator.post("/displays", in_march)
    expect booked.status() == 201 and staff.light_used(shawl, 2040) == "8000.00"

    // Neither a void entry nor a display's own can be voided.
    skip_days(1)
    expect void(first, loan) == 404
      and void(first, staff.entries(shawl).int_at("items.1.id")) == 404
    expect staff.entries(shawl).json_at("items.0") == on_record
    expect not staff.entries(shawl).json_at("items.1").contains("voided")

    // Voiding an entry gives a display its clearance back.
    display = "/displays/{booked.int_at("id")}"
    expect expose(first, shawl, 2040, 7_000).status() == 201
    excess = expose(first, shawl, 2040, 500).int_at("id")
    expect void(staff.curator, excess) == 403 and void(admin(), excess) == 403
    expect staff.light_used(shawl, 2040) == "15500.00"
    expect first.get(display).json_at("is_cleared") == "false"

    expect void(first, excess) == 204
    expect first.get(balance).body
      == `{"year":2040,"used":15000.00,"allowance":15000.00,"left":0.00}`
    expect first.get(display).json_at("is_cleared") == "true"
    listed = staff.entries(shawl)
    expect listed.int_at("items.size") == 4
    for at, is_void in [true, false, false, true] {
      expect listed.json_at("items.{at}").contains("voided_by") == is_void
    }
  })
}

test "when conservators void an entry at the same time, it names the one who was told so" {
  with_server(() => {
    staff = open_museum()
    print = staff.add_object()
    entry = expose(staff.conservator, print, 2027, 1_000).int_at("id")
    conservators = [staff.conservator, hire("cal", :conservator)]  // accounts 3 and 4
    leader = each(0, 1)
    statuses = tasks.map_index(2, at => void(conservators[(at + leader) % 2], entry))

    expect statuses.sorted() == [204, 404]
    winner = if statuses[0] == 204 { leader } else { 1 - leader }
    expect staff.entries(print).int_at("items.0.voided_by") == 3 + winner
  })
}

test "a booking that races with the voiding that would clear it is charged only if it's booked" {
  with_server(() => {
    staff = open_museum()
    (east, print) = (staff.add_case(case("East")), staff.add_object(assessment(lux_hours: 5_000)))
    entry = expose(staff.conservator, print, 2027, 1).int_at("id")
    voider = each(0, 1)
    statuses = tasks.map_index(2, at => {
      if at == voider { void(staff.conservator, entry) } else { staff.book(east, [print]).status() }
    })

    expect statuses[voider] == 204
    expect (statuses[1 - voider], staff.light_used(print)) is (201, "5000.00") | (409, "0.00")
  })
}

// ## Against a model
// An object has 20,000 lux-hours a year, and each display takes 5,000 of them.
type LoanLight = Int where 0 <= it <= 12_000
type Slot = Int where 0 <= it <= 3
type LightStep = lend(LoanLight) | void(Slot) | book(Slot) | cancel(Slot)
type LightSteps = List<LightStep> where it.size <= 16

data Loan { id: Int, lux_hours: Int, is_void: Bool }

test "after any steps, every entry is listed, and light is counted alike everywhere" (
  steps: LightSteps,
) {
  set_time_limit(5m)
  with_server(() => {
    staff = open_museum()
    east = staff.add_case(case("East", lux: (1, 300)))
    print = staff.add_object(assessment(lux_hours: 20_000))
    var loans = List<Loan>(), booked = Map<Int, Int>(), used = 0

    for step in steps {
      match step {
        :lend(lux_hours) => {
          id = expose(staff.conservator, print, 2027, lux_hours).int_at("id")
          loans.push(Loan { id, lux_hours, is_void: false })
        }
        :void(slot) => if not loans.is_empty() {
          edit loan = loans[slot % loans.size]
          expect void(staff.conservator, loan.id) == if loan.is_void { 404 } else { 204 }
          loan.is_void = true
        }
        :book(slot) => {
          reply = staff.book(east, [print], ("2027-0{5 + slot}-01", "2027-0{5 + slot}-10"))
          expect reply.status() == if booked.has(slot) or used > 15_000 { 409 } else { 201 }
          if reply.status() == 201 { booked[slot] = reply.int_at("id") }
        }
        :cancel(slot) => if booked.swap_remove(slot) is some(id) {
          expect staff.curator.delete("/displays/{id}").status() == 204
        }
      }

      used = 5_000 * booked.size + loans.sum(loan => if loan.is_void { 0 } else { loan.lux_hours })
      staff.expect_used(print, used)
    }

    listed = json.parse(staff.entries(print).body)
      .at("items")
      .items()
      .filter(item => item.at("display_id").opt_int() is none)
      .map(item => Loan {
        id: item.at("id").int(),
        lux_hours: item.at("lux_hours").float().to_int() else panic("that isn't an amount"),
        is_void: item.at("voided_by").opt_int() == 3,
      })

    expect listed == loans
  })
}

// Looks at the object's balance, at a check of 100 hours, and at each display's clearance.
fn Staff.expect_used(self, id: Int, used: Int) {
  expect @light_used(id) == "{used}.00"

  (advice, most) = (@check([id]), (20_000 - used) / 100)
  if most >= 1 {
    expect advice.json_at("suitable_cases.0.lux") == range((1, most))
  } else {
    expect advice.int_at("suitable_cases.size") == 0
  }

  shown = @curator.get("/displays")
  for at in 0..shown.int_at("items.size") {
    expect shown.json_at("items.{at}.is_cleared") == "{used <= 20_000}"
  }
}
