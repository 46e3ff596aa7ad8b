// Pairs of writes that are sent at once, and compared with sending them one after the other. A race
// whose outcome is spelled out is with its subject.
import tasks
import server/scenarios { Reply }
import ../main { with_server }
import ./helpers {
  Staff, book_rotation, bowl_id, cap_id, close, close_rotation, east_id, expose, fan_id,
  open_textile_museum, rotation, set_lux, shawl_id, spoon_id, veil_id, west_id,
}

with main

// Each is sent to the textile museum. What's already booked there has the id 1.
type Write =
  | book
  | book_its_case
  | book_its_object
  | book_its_light
  | cancel
  | close
  | rotate
  | rotate_in_west
  | book_rotations_case
  | book_rotations_veil
  | cancel_rotation
  | close_rotation(last_day: Text)
  | lend_shawl(lux_hours: Int)
  | withdraw_assessment(object_id: Int)
  | set_lux(Int)

fn Staff.send(self, write: Write) -> Reply {
  in_april = ("2040-04-01", "2040-04-10")
  autumn = ("2040-09-01", "2040-11-30")
  autumn_day = ("2040-10-20", "2040-10-20")
  match write {
    :book => @book(east_id, [shawl_id], in_april)
    :book_its_case => @book(east_id, [bowl_id], in_april)
    :book_its_object => @book(west_id, [shawl_id, bowl_id], in_april)
    :book_its_light => @book(west_id, [shawl_id], ("2040-05-01", "2040-05-10"))
    :cancel => @curator.delete("/displays/1")
    :close => close(@curator, 1, "2040-06-01")
    :rotate => book_rotation(@curator, rotation(dates: autumn))
    :rotate_in_west => book_rotation(@curator, rotation([], [[cap_id], [fan_id]], autumn, west_id))
    :book_rotations_case => @book(east_id, [spoon_id], autumn_day)
    :book_rotations_veil => @book(west_id, [veil_id], autumn_day)
    :cancel_rotation => @curator.delete("/rotations/1")
    :close_rotation(last_day) => close_rotation(@curator, 1, last_day)
    :lend_shawl(lux_hours) => expose(@conservator, shawl_id, 2040, lux_hours)
    :withdraw_assessment(id) => @conservator.delete("/objects/{id}/assessment")
    :set_lux(lux) => set_lux(@curator, 1, lux)
  }
}

// Returns its status and its body, less the value of each id. A write that loses a race is run
// again, so its new rows get later ids.
fn answer(reply: Reply) -> Text {
  parts = reply.body.split_text(`id":`).map(part => copy part[part.skip(0, digits)..])
  "{reply.status()} {parts.join(`id":`)}"
}

const digits = ascii_set("0123456789")

// Returns both answers and the light that's then used, in a new museum. The writes are sent in
// `order`, or at once if there's none.
fn outcome(set_up: fn(Staff), writes: [Write], order: [Int; 2]?) -> Text {
  var result = ""
  with_server(() => {
    staff = open_textile_museum()
    set_up(staff)

    var answers: List<Text> = ["", ""]
    if order is some(positions) {
      for at in positions { answers[at] = answer(staff.send(writes[at])) }
    } else {
      answers = tasks.map_index(2, at => answer(staff.send(writes[at])))
    }

    result = "{answers} {staff.textile_light()}"
  })

  result
}

fn expect_one_order(writes: [Write], set_up: fn(Staff)) {
  at_once = outcome(set_up, writes, none)
  expect at_once == outcome(set_up, writes, [0, 1]) or at_once == outcome(set_up, writes, [1, 0])
}

const display_writes: List<Write> = [
  :book,
  :book_its_case,
  :book_its_object,
  :book_its_light,
  :cancel,
  :close,
  :lend_shawl(1),
  :withdraw_assessment(shawl_id),
  :set_lux(30),
  :set_lux(100),
]

test "two writes at once are answered as if one had followed the other" {
  set_time_limit(5m)
  one = each(0..display_writes.size)
  other = each(one..display_writes.size)

  // Postgres finds a conflict in another way if its tables are empty.
  has_display = each(false, true)
  expect_one_order([display_writes[one], display_writes[other]], staff => {
    // Either way, the shawl has light left for one more display.
    staff.set_allowance(shawl_id, if has_display { 10_000 } else { 5_000 })
    if has_display {
      expect staff.book(east_id, [shawl_id], ("2040-06-01", "2040-06-10")).int_at("id") == 1
    }
  })
}

const rotation_writes: List<Write> = [
  :rotate,
  :close_rotation("2040-03-01"),
  :cancel_rotation,
  :set_lux(187),  // This leaves the shawl 40 lux-hours.
]

const rivals: List<Write> = [
  :rotate_in_west,
  :book_rotations_case,
  :book_rotations_veil,
  :lend_shawl(400),
  :withdraw_assessment(cap_id),
  :close_rotation("2040-03-05"),
  :set_lux(30),
]

test "a rotation and another write at once end as if one had followed the other" {
  set_time_limit(5m)
  expect_one_order([each(rotation_writes), each(rotation_writes + rivals)], staff => {
    in_march = rotation(dates: ("2040-03-01", "2040-03-10"))
    expect book_rotation(staff.curator, in_march).status() == 201
  })
}
