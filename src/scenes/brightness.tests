// Changing a booked display's brightness.
import ../main { with_server, with_server_in }
import ./helpers {
  admin, book_rotation, bowl_id, case, close, close_rotation, east_id, expose, from_today, hire,
  open_textile_museum, proposal, range, refusal, rotation, set_lux, shawl_id, skip, skip_days,
  stored_facts, turns, verdict, week_of,
}

with main

// ## Dimming and brightening
test "dimming a display gives light back at once, and changes nothing else" {
  with_server(() => {
    staff = open_textile_museum()
    id = staff.book_shawl()
    in_june = proposal([shawl_id], ("2040-06-01", "2040-06-10"), week_of(8, 8)).finish()
    expect staff.curator.post("/checks", in_june).json_at("suitable_cases.0.lux") == range((30, 87))
    as_booked = staff.curator.get("/displays/{id}").body

    other = hire("bo", :curator)
    for _ in 0..2 {
      dimmed = set_lux(other, id, 40)
      expect verdict(dimmed) == "200 true" and dimmed.int_at("lux") == 40
      expect dimmed.body == as_booked.replace(`"lux":50`, `"lux":40`)
      expect dimmed.body == staff.curator.get("/displays/{id}").body
      expect staff.textile_light() == "6400 0 0 6400"
    }

    expect staff.entries(shawl_id).json_at("items")
      == `[{"id":1,"year":2040,"lux_hours":6400.00,"display_id":1,"note":"","recorded_by":2}]`
    expect staff.curator.post("/checks", in_june).json_at("suitable_cases.0.lux")
      == range((30, 107))
  })
}

test "a display is brightened as far as the allowance goes, and dimmed as far as the case does" {
  with_server(() => {
    staff = open_textile_museum()
    (curator, id) = (staff.curator, staff.book_shawl())
    brightened = set_lux(curator, id, 93)
    expect verdict(brightened) == "200 true" and staff.textile_light() == "14880 0 0 14880"

    expect verdict(set_lux(curator, id, 94)) == "409 not_cleared light_allowance_exceeded [1]"
    expect verdict(set_lux(curator, id, 29)) == "409 not_cleared case_cannot_give_lux []"
    expect verdict(set_lux(curator, id, 100_000))
      == "409 not_cleared light_allowance_exceeded [1,5], case_cannot_give_lux []"

    shown = curator.get("/displays/{id}")
    expect shown.int_at("lux") == 93 and shown.body == brightened.body
    expect staff.textile_light() == "14880 0 0 14880"
  })
}

test "a display that has lost its clearance can be dimmed in steps, but not brightened" {
  with_server(() => {
    staff = open_textile_museum()
    (curator, id) = (staff.curator, staff.book_shawl())
    staff.set_allowance(shawl_id, 6_000)
    expect verdict(set_lux(curator, id, 45)) == "200 false light_allowance_exceeded [1]"
    expect staff.textile_light() == "7200 0 0 7200"
    expect verdict(set_lux(curator, id, 46)) == "409 not_cleared light_allowance_exceeded [1]"
    expect verdict(set_lux(curator, id, 37)) == "200 true"
    expect staff.textile_light() == "5920 0 0 5920"

    expect staff.conservator.delete("/objects/{bowl_id}/assessment").status() == 204
    expect verdict(set_lux(curator, id, 30)) == "200 false not_assessed [5]"
    expect verdict(set_lux(curator, id, 31)) == "409 not_cleared not_assessed [5]"
    expect verdict(set_lux(curator, id, 29))
      == "409 not_cleared not_assessed [5], case_cannot_give_lux []"
  })
}

test "a display that's too bright for its case may stay as it is, or be dimmed into range" {
  with_server(() => {
    staff = open_textile_museum()
    (curator, id) = (staff.curator, staff.book_shawl())
    narrower = case("East", lux: (30, 40), is_in_service: false)
    expect staff.conservator.put("/cases/{east_id}", narrower).status() == 204

    faults = "case_out_of_service [], case_cannot_give_lux []"
    expect verdict(set_lux(curator, id, 50)) == "200 false {faults}"
    expect verdict(set_lux(curator, id, 41)) == "409 not_cleared {faults}"
    expect verdict(set_lux(curator, id, 40)) == "200 false case_out_of_service []"
  })
}

test "a new brightness is charged to each year, and the display can still be closed or cancelled" {
  with_server(() => {
    staff = open_textile_museum()
    (curator, id) = (staff.curator, staff.book_shawl(("2040-12-22", "2041-01-20")))
    expect expose(staff.conservator, shawl_id, 2040, 10_000).status() == 201
    expect verdict(set_lux(curator, id, 63)) == "409 not_cleared light_allowance_exceeded [1]"
    expect verdict(set_lux(curator, id, 62)) == "200 true"
    expect staff.textile_light(2040) == "14960 0 0 4960"
    expect staff.textile_light(2041) == "9920 0 0 9920"

    expect close(curator, id, "2041-01-05").status() == 204
    expect staff.textile_light(2040) == "14960 0 0 4960"
    expect staff.textile_light(2041) == "2480 0 0 2480"

    expect curator.delete("/displays/{id}").status() == 204
    expect staff.textile_light(2040) == "10000 0 0 0" and staff.textile_light(2041) == "0 0 0 0"
  })
}

test "a rotation's turn is dimmed or brightened by itself" {
  with_server(() => {
    staff = open_textile_museum()
    (curator, booked) = (staff.curator, book_rotation(staff.curator, rotation()))
    ids = [0, 1, 2].map(at => booked.int_at("turns.{at}.display_id"))
    expect verdict(set_lux(curator, ids[2], 100)) == "200 true"
    expect staff.textile_light() == "14800 14800 14400 44000"
    expect verdict(set_lux(curator, ids[0], 51)) == "409 not_cleared light_allowance_exceeded [1]"
    expect verdict(set_lux(curator, ids[1], 30)) == "200 true"
    expect staff.textile_light() == "14800 8880 14400 38080"

    shown = curator.get("/rotations/{booked.int_at("id")}")
    expect shown.json_at("is_cleared") == "true"
    expect turns(shown) == "[1,5] 03-01 to 04-06, [2,5] 04-07 to 05-13, [3,5] 05-14 to 05-31"
    for at, lux in [50, 30, 100] { expect shown.int_at("turns.{at}.lux") == lux }

    // The other turns' light counts against an object that stays.
    staff.set_allowance(bowl_id, 38_375)
    expect verdict(set_lux(curator, ids[1], 31)) == "409 not_cleared light_allowance_exceeded [5]"

    expect close_rotation(curator, booked.int_at("id"), "2040-04-10").status() == 204
    expect staff.textile_light() == "14800 960 0 15760"
  })
}

test "only a curator sets a display's brightness, and sends nothing else" {
  with_server(() => {
    staff = open_textile_museum()
    id = staff.book_shawl()
    for bad in [
      `{"lux":0}`,
      `{"lux":100001}`,
      `{"lux":40.5}`,
      `{}`,
      `{"lux":40,"humidity":{"min":45,"max":55}}`,
    ] {
      expect staff.curator.put("/displays/{id}/lux", bad).status() == 400
    }

    expect set_lux(staff.curator, 99, 40).status() == 404
    for other in [staff.conservator, admin()] { expect set_lux(other, id, 40).status() == 403 }
    expect staff.textile_light() == "8000 0 0 8000"
  })
}

test "a display that has been lit isn't dimmed, since its light would be forgotten" {
  days_later = each(0, 19)  // It's the first day or the last.
  with_server(() => {
    staff = open_textile_museum()
    (curator, id) = (staff.curator, staff.book_shawl(("2027-03-01", "2027-03-20")))
    skip_days(days_later)
    refused = set_lux(curator, id, 49)
    expect refused.status() == 409 and refused.text_at("code") == "already_opened"
    expect verdict(set_lux(curator, id, 29)) == "409 not_cleared case_cannot_give_lux []"
    expect verdict(set_lux(curator, id, 50)) == "200 true"
    expect staff.textile_light(2027) == "8000 0 0 8000"

    expect verdict(set_lux(curator, id, 60)) == "200 true"
    expect set_lux(curator, id, 50).text_at("code") == "already_opened"
    expect staff.textile_light(2027) == "9600 0 0 9600"
  })
}

test "a display can be dimmed until the museum's midnight before its first open day" {
  (zone, until_midnight, eve, week) = each(
    ("Pacific/Pago_Pago", 2h, "2027-02-28", week_of(8, 0)),   // It's shut on that Sunday.
    ("Pacific/Kiritimati", 1h, "2027-03-01", week_of(0, 8)),  // It's shut on that Monday.
  )

  with_server_in(zone, () => {
    staff = open_textile_museum()
    id = staff.book_shawl((eve, "2027-03-20"), week)
    skip(until_midnight - 5m)
    expect staff.curator.delete("/displays/{id}").text_at("code") == "already_opened"
    expect verdict(set_lux(staff.curator, id, 49)) == "200 true"

    skip(10m)
    expect set_lux(staff.curator, id, 48).text_at("code") == "already_opened"
  })
}

test "the turns that are still to come can be dimmed while a rotation runs" {
  with_server(() => {
    staff = open_textile_museum()
    booked = book_rotation(staff.curator, rotation(dates: ("2027-03-01", "2027-05-31")))
    skip_days(37)  // It's 04-07, the first day of the veil's turn.
    statuses = [0, 1, 2].map(
      at => set_lux(staff.curator, booked.int_at("turns.{at}.display_id"), 30).status()
    )
    expect statuses == [409, 409, 200]
    expect staff.textile_light(2027) == "14800 14800 4320 33920"
  })
}

// ## A display that has ended
test "a display can be brightened on its last day, and keeps that brightness from then on" {
  with_server(() => {
    staff = open_textile_museum()
    (curator, id) = (staff.curator, staff.book_shawl(("2027-03-01", "2027-03-01")))
    expect verdict(set_lux(curator, id, 60)) == "200 true"
      and staff.light_used(shawl_id) == "480.00"
    expect refusal(set_lux(curator, id, 50)) == "409 already_opened"

    skip_days(1)
    for lux in [300, 301, 50, 29] {
      expect refusal(set_lux(curator, id, lux)) == "409 already_ended"
    }

    expect verdict(set_lux(curator, id, 60)) == "200 true"

    // Its clearance makes no difference.
    staff.set_allowance(shawl_id, 1)
    expect refusal(set_lux(curator, id, 61)) == "409 already_ended"
    expect verdict(set_lux(curator, id, 60)) == "200 false light_allowance_exceeded [1]"
    expect curator.get("/displays/{id}").int_at("lux") == 60
    expect staff.light_used(shawl_id) == "480.00"
  })
}

test "a display that ended long ago keeps its brightness, whether or not it was ever lit" {
  (week, light) = each((week_of(8, 8), "400.00"), (week_of(0, 8), "0.00"))
  with_server(() => {
    staff = open_textile_museum()
    id = staff.book_shawl(("2027-03-01", "2027-03-01"), week)
    skip_days(400)
    for lux in [29, 40, 60] {
      expect refusal(set_lux(staff.curator, id, lux)) == "409 already_ended"
    }

    expect verdict(set_lux(staff.curator, id, 50)) == "200 true"
    expect staff.light_used(shawl_id) == light
  })
}

test "a rotation's turn ends on its own last day" {
  with_server(() => {
    staff = open_textile_museum()
    booked = book_rotation(staff.curator, rotation(dates: from_today))
    ids = [0, 1].map(at => booked.int_at("turns.{at}.display_id"))
    skip_days(37)  // It's 04-07, the first day of the veil's turn.
    expect refusal(set_lux(staff.curator, ids[0], 51)) == "409 already_ended"
    expect verdict(set_lux(staff.curator, ids[1], 51)) == "200 true"
    expect staff.textile_light(2027) == "14800 9384 0 24184"
  })
}

test "a display ends at the museum's midnight, even if it was closed early" {
  (zone, until_midnight, eve) =
    each(("Pacific/Pago_Pago", 2h, "2027-02-28"), ("Pacific/Kiritimati", 1h, "2027-03-01"))

  with_server_in(zone, () => {
    staff = open_textile_museum()
    id = staff.book_shawl((eve, "2027-03-20"))
    expect close(staff.curator, id, eve).status() == 204
    skip(until_midnight - 5m)
    expect verdict(set_lux(staff.curator, id, 51)) == "200 true"

    skip(10m)
    expect refusal(set_lux(staff.curator, id, 52)) == "409 already_ended"
  })
}

// ## Against a model
// Two displays have the shawl and the bowl. These are their hours in 2040 and in 2041.
const model_hours = [[160, 0], [80, 160]]

type Which = Int where 0 <= it <= 1
type TriedLux = Int where 25 <= it <= 105
type LoanLight = Int where 0 <= it <= 12_000
type Allowance = Int where 4_000 <= it <= 30_000

type BrightnessStep =
  | set(display: Which, lux: TriedLux)
  | lend(year: Which, lux_hours: LoanLight)
  | allow(Allowance)

type BrightnessSteps = List<BrightnessStep> where it.size <= 12

// The allowance and the loans are the shawl's.
data LightModel { lux: [Int; 2] = [50, 50], lent: [Int; 2] = [0, 0], allowance: Int = 15_000 }

fn LightModel.shown(self, year: Which) -> Int {
  @lux[0] * model_hours[0][year] + @lux[1] * model_hours[1][year]
}

// Returns the verdict that README.md promises.
fn LightModel.set(edit self, display: Which, lux: Int) -> Text {
  var changed = copy self
  changed.lux[display] = lux
  is_over = [0, 1].any(year => {
    model_hours[display][year] > 0 and changed.shown(year) + @lent[year] > @allowance
  })

  is_in_range = 30 <= lux <= 100
  var objections = List<Text>()
  if is_over { objections.push(" light_allowance_exceeded [1]") }
  if not is_in_range { objections.push(" case_cannot_give_lux []") }

  if not is_in_range or (lux > @lux[display] and is_over) {
    return "409 not_cleared{objections.join(",")}"
  }

  @lux[display] = lux
  "200 {not is_over}{objections.join(",")}"
}

test "after any changes of brightness, the replies and the light are the model's" (
  steps: BrightnessSteps,
) {
  set_time_limit(5m)
  with_server(() => {
    staff = open_textile_museum()
    expect staff.conservator.put("/cases/{east_id}", case("East", lux: (30, 100))).status() == 204
    ids = [staff.book_shawl(), staff.book_shawl(("2040-12-22", "2041-01-20"))]
    var model = LightModel {}

    for step in steps {
      match step {
        :set(display, lux) =>
          expect verdict(set_lux(staff.curator, ids[display], lux)) == model.set(display, lux)
        :lend(year, lux_hours) => {
          expect expose(staff.conservator, shawl_id, 2040 + year, lux_hours).status() == 201
          model.lent[year] += lux_hours
        }
        :allow(lux_hours) => {
          staff.set_allowance(shawl_id, lux_hours)
          model.allowance = lux_hours
        }
      }

      for year in 0..2 {
        shown = model.shown(year)
        expect staff.light_used(shawl_id, 2040 + year) == "{shown + model.lent[year]}.00"
        expect staff.light_used(bowl_id, 2040 + year) == "{shown}.00"
      }
    }

    for at, id in ids {
      expect staff.curator.get("/displays/{id}").int_at("lux") == model.lux[at]
    }
  })
}

// ## Whole or not at all
// Returns the only display's lux, and each of its charges.
fn stored_charges() -> Text {
  stored_facts("""
    select lux || ' lux' as fact from display
    union all select year || ': ' || lux_hours from exposure
    order by fact
    """)
}

test "a brightness is changed for every object and year or for none, whatever goes wrong" {
  set_time_limit(5m)
  as_booked = "2040: 4000.00, 2040: 4000.00, 2041: 8000.00, 2041: 8000.00, 50 lux"
  (lux, changed) = each(
    (40, "2040: 3200.00, 2040: 3200.00, 2041: 6400.00, 2041: 6400.00, 40 lux"),
    (60, "2040: 4800.00, 2040: 4800.00, 2041: 9600.00, 2041: 9600.00, 60 lux"),
  )

  with_server(() => {
    staff = open_textile_museum()
    id = staff.book_shawl(("2040-12-22", "2041-01-20"))
    curator = staff.curator.with_header("idempotency-key", "k")
    _ = simulate(() => set_lux(curator, id, lux))
    state = stored_charges()
    expect state == as_booked or state == changed

    expect set_lux(curator, id, lux).int_at("lux") == lux
    expect stored_charges() == changed

    // A late repeat gets the first reply, and doesn't undo a later change.
    expect set_lux(staff.curator, id, 50).status() == 200
    expect set_lux(curator, id, lux).int_at("lux") == lux
    expect stored_charges() == as_booked
  })
}
