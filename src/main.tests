// These tests run the real server beside an empty database, on a simulated network and clock,
// which starts on Monday 2027-03-01.
import sql
import tasks
import server/db { Schema }
import server/test_db
import ./scenes/helpers {
  Staff, assessment, book_rotation, cap_id, case, close, close_rotation, east_id, expose, fan_id,
  may, open_museum, open_textile_museum, rotation, set_lux, shawl_id, spoon_id, turns, veil_id,
  west_id,
}

with main

pub fn with_server(scene: fn()) { test_db.run(main, database.Migrations.steps, scene) }

pub fn with_server_in(zone: Str, scene: fn()) {
  test_db.run(main, database.Migrations.steps, settings: ["TIME_ZONE={zone}"], scene)
}

// The builds whose stored rows the server has to take over.
pub type Build =
  // It booked displays, but stored no key for an accession number, and could give the first admin
  // a token. Its database had no rule that a charge is exact.
  | before_number_keys

  // It deleted an entry of light instead of voiding it, and booked a week with no open hours.
  | before_voiding

  // It accepted blanks and ĳ in a name, and light under a short year. Its keys told ı from i.
  | before_stricter_names

  | current

fn Build.migrations(self) -> List<db.Step> {
  steps = database.Migrations.steps
  count = match self {
    :before_number_keys => 10     // up to display_within_allowance
    :before_voiding => 20         // up to first_admin_has_no_token
    :before_stricter_names => 33  // up to the drop of charge_only_falls
    :current => steps.size
  }

  steps[..count]
}

// Starts the server on a database in which that build has stored some rows. The server runs the
// later migrations itself.
pub fn with_rows_from(build: Build, inserts: [Sql], scene: fn()) {
  test_db.run(main, build.migrations(), inserts: inserts, scene)
}

// ## Whole or not at all
type RotationWrite =
  | rotate
  | rotate_in_west
  | take_its_case
  | take_its_veil
  | lend_shawl
  | withdraw_cap
  | close_early
  | close_later
  | cancel
  | dim_turn
  | brighten_turn

// Returns the reply's status, and a booked rotation's turns.
fn Staff.try_write(self, write: RotationWrite) -> Text {
  autumn = ("2040-09-01", "2040-11-30")
  one_day = ("2040-10-20", "2040-10-20")
  reply = match write {
    :rotate => book_rotation(@curator, rotation(dates: autumn))
    :rotate_in_west => book_rotation(@curator, rotation([], [[cap_id], [fan_id]], autumn, west_id))
    :take_its_case => @book(east_id, [spoon_id], one_day)
    :take_its_veil => @book(west_id, [veil_id], one_day)
    :lend_shawl => expose(@conservator, shawl_id, 2040, 400)
    :withdraw_cap => @conservator.delete("/objects/{cap_id}/assessment")
    :close_early => close_rotation(@curator, 1, "2040-03-01")
    :close_later => close_rotation(@curator, 1, "2040-03-05")
    :cancel => @curator.delete("/rotations/1")
    :dim_turn => set_lux(@curator, 1, 30)
    :brighten_turn => set_lux(@curator, 1, 187)  // This leaves the shawl 40 lux-hours.
  }

  "{reply.status()} {if reply.contains("\"turns\"") { turns(reply) } else { "" }}"
}

// Returns both replies and the light that's then used. The writes are sent in `order`, or at once.
fn outcome(writes: [RotationWrite], order: [Int; 2]?) -> Text {
  var result = ""
  with_server(() => {
    staff = open_textile_museum()
    expect book_rotation(staff.curator, rotation(dates: ("2040-03-01", "2040-03-10"))).status()
      == 201

    var replies: List<Text> = ["", ""]
    if order is some(positions) {
      for at in positions { replies[at] = staff.try_write(writes[at]) }
    } else {
      replies = tasks.map_index(2, at => staff.try_write(writes[at]))
    }

    result = "{replies} {staff.textile_light()}"
  })

  result
}

test "a rotation and another write at once end as if one had followed the other" {
  set_time_limit(5m)
  one = each(
    RotationWrite.rotate, RotationWrite.close_early, RotationWrite.cancel,
    RotationWrite.brighten_turn,
  )
  writes = [one, each(RotationWrite.all)]
  at_once = outcome(writes, none)
  expect at_once == outcome(writes, [0, 1]) or at_once == outcome(writes, [1, 0])
}

// ## Any two writes at once
type Write =
  | book
  | book_its_case
  | book_its_object
  | book_its_light
  | cancel
  | close
  | lend
  | withdraw
  | dim
  | brighten

// The print has light left for one more display. `booked` is 0 if it has none yet.
data Gallery { east: Int, west: Int, print: Int, bowl: Int, booked: Int }

fn Staff.add_gallery(self, name: Str, has_display: Bool) -> Gallery {
  (east, west) = (@add_case(case("{name} east")), @add_case(case("{name} west")))
  lux_hours = if has_display { 10_000 } else { 5_000 }
  (print, bowl) = (@add_object(assessment(lux_hours: lux_hours)), @add_object())
  booked = if has_display {
    @book(east, [print], ("2027-06-01", "2027-06-10")).int_at("id")
  } else {
    0
  }

  Gallery { east, west, print, bowl, booked }
}

// Returns the reply's status and body, less the ids, which are the body's only digits.
fn Staff.send(self, write: Write, gallery: Gallery) -> Text {
  Gallery { east, west, print, bowl, booked } = gallery
  reply = match write {
    :book => @book(east, [print])
    :book_its_case => @book(east, [bowl])
    :book_its_object => @book(west, [print, bowl])
    :book_its_light => @book(west, [print], may)
    :cancel => @curator.delete("/displays/{booked}")
    :close => close(@curator, booked, "2027-06-01")
    :lend => expose(@conservator, print, 2027, 1)
    :withdraw => @conservator.delete("/objects/{print}/assessment")
    :dim => set_lux(@curator, booked, 30)
    :brighten => set_lux(@curator, booked, 100)
  }

  "{reply.status()} {reply.body.bytes.filter(byte => not byte.is_digit()).utf8_lossy()}"
}

test "two writes at once are answered as if one had followed the other" {
  set_time_limit(5m)
  one = each(Write.all)
  other = each(Write.all[Int(one)..])

  // Postgres finds a conflict in another way if its tables are empty.
  has_display = each(false, true)
  with_server(() => {
    staff = open_museum()
    raced = staff.add_gallery("A", has_display)
    at_once = tasks.map_index(2, at => staff.send([one, other][at], raced))

    (first, second) = (staff.add_gallery("B", has_display), staff.add_gallery("C", has_display))
    forward = [one, other].map(write => staff.send(write, first))
    backward = [other, one].map(write => staff.send(write, second)).reversed()
    expect at_once == forward or at_once == backward
  })
}
