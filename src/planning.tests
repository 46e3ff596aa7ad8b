import ./changeovers { Weekday }
import ./conditions { Dose }
import ./safety { Exhibit, LightUsed }
import ./stocks { Candidate, Period }
import ./samples { case, dates, humidity, object }
import ./schedule { DailyHours, Week }

const usual = Settings { humidity: samples.humidity(45, 55), lux: 50 }

fn candidate(exhibit: Exhibit, bookings: List<Period> = []) -> Candidate {
  Exhibit { id, assessment, light_used, .. } = exhibit
  Candidate { id, assessment, light_used, bookings }
}

// Each object is an alternate by itself. A day takes 500 lux-hours.
fn take_turns(exhibits: [Exhibit], schedule: Schedule) -> Plan {
  brief = Brief {
    staying: Set(),
    alternates: exhibits.map(exhibit => Set.of([exhibit.id])),
    schedule,
    settings: usual,
    changeovers: Changeovers {},
  }

  objects = exhibits.map(exhibit => candidate(exhibit))
  plan(brief, Stock { objects, case: case(1), case_bookings: [] })
}

test "a plan may have fifty turns, even with days left over, and no more" {
  // Each has light for one day a year.
  once_a_year = List.filled_by(51, at => object(at + 1, allowance: 500))
  whole = take_turns(once_a_year, dates("2040-01-01", "2040-02-19"))
  expect whole.turns.size == 50 and whole.uncovered_from is none

  a_day_more = dates("2040-01-01", "2040-02-20")
  short = take_turns(once_a_year[..50], a_day_more)
  expect short.turns == whole.turns and short.uncovered_from == a_day_more.last_day
  expect take_turns(once_a_year, a_day_more) fails error.Error { status: 400, .. }
}

test "a rotation may reach either end of the calendar" {
  schedule = each(dates("0000-01-01", "0000-01-02"), dates("9999-12-30", "9999-12-31"))
  planned = take_turns([object(1, allowance: 500), object(2)], schedule)
  expect planned.turns.map(turn => turn.last_day) == [schedule.first_day, schedule.last_day]
}

// ## A slow model, from README.md's words on rotations
// It counts light one day at a time, and tries every day that a turn could end on. Days are
// numbered from this Monday, which is shortly before New Year.
const day_zero = Date { year: 2040, month: 12, day: 10 }

fn numbered(number: Int) -> Date { day_zero.plus_days(number) else panic("that isn't a date") }

type Day = Int where 0 <= it <= 24
type Few = Int where 0 <= it <= 9
type Place = Int where 0 <= it <= 4

data Absence { first: Day, more_days: Place }

// `place` is 0 for an object that stays, and otherwise says which alternate it's in.
data Piece {
  place: Place,
  days_of_light: Day,
  days_used: (Place, Place),
  absence: Absence?,
  flaw: Few,
}

data Sketch {
  pieces: (Piece, Piece, Piece, Piece, Piece),
  case_absence: Absence?,
  first: Day,
  more_days: Day,
  is_closed_at_weekends: Bool,
  changeover_day: Weekday?,
  extra_min_days: Few,
}

// Object ids are positions in this list. The first is always in an alternate.
fn Sketch.objects(self) -> List<Piece> {
  (a, b, c, d, e) = @pieces
  [Piece { ..a, place: max(a.place, 1) }, b, c, d, e]
}

fn Sketch.ids_in(self, place: Int) -> List<Int> {
  List.filled_by(5, id => id).filter(id => @objects()[id].place == place)
}

fn Sketch.alternates(self) -> List<List<Int>> {
  [1, 2, 3, 4].map(place => @ids_in(place)).filter(ids => not ids.is_empty())
}

fn Piece.is_assessed(self) -> Bool { @flaw != 9 }
fn Piece.is_wool(self) -> Bool { @flaw is 7 | 8 }
fn Piece.avoids_wool(self) -> Bool { @flaw is 6 | 7 }

// An object that stays is given more light, or few plans would get far.
fn Piece.allowed_days(self) -> Int {
  @days_of_light + if @place == 0 { 12 } else { 0 }
}

fn is_away(absence: Absence?, day: Int) -> Bool {
  absence is some(away) and 2 * away.first <= day <= 2 * away.first + away.more_days
}

fn periods(absence: Absence?) -> List<Period> {
  away = absence else return []
  first = 2 * away.first
  [Period { first_day: numbered(first), last_day: numbered(first + away.more_days) }]
}

// `shown` has an object's id and a day, for each day of the earlier turns.
fn Sketch.faults(self, shown: [(Int, Int)], ids: [Int], first: Int, last: Int) -> List<Objection> {
  (pieces, days) = (@objects(), List.filled_by(last - first + 1, at => first + at))
  assessed = ids.filter(id => pieces[id].is_assessed())
  fading = assessed.filter(id => days.any(day => {
    year = numbered(day).year
    all_days = shown.filter(pair => pair.0 == id).map(pair => pair.1) + days
    lit = all_days.count(
      other => numbered(other).year == year and not (@is_closed_at_weekends and other % 7 >= 5)
    )
    used = if year == 2040 { pieces[id].days_used.0 } else { pieces[id].days_used.1 }
    used + lit > pieces[id].allowed_days()
  }))

  booked = assessed.filter(id => days.any(day => is_away(pieces[id].absence, day)))
  harmed = assessed.filter(
    id => pieces[id].avoids_wool()
      and assessed.any(other => other != id and pieces[other].is_wool())
  )

  var faults: List<Objection> = [
    Objection { reason: :not_assessed, object_ids: ids.filter(id => not assessed.has(id)) },
    Objection { reason: :object_booked, object_ids: booked },
    Objection { reason: :light_allowance_exceeded, object_ids: fading },
    Objection { reason: :harmed_by_another_object, object_ids: harmed },
  ]

  faults.retain(fault => not fault.object_ids.is_empty())
  if days.any(day => is_away(@case_absence, day)) {
    faults.push(Objection { reason: :case_booked })
  }

  faults
}

fn Sketch.slow_plan(self) -> Plan {
  last = @first + @more_days
  var expected = Plan { turns: [], passed_over: [], uncovered_from: none }
  var shown = List<(Int, Int)>(), day: Int = @first
  while day <= last {
    ends = List.filled_by(last - day + 1, at => day + at).filter(end => {
      is_eve = @changeover_day is none or Weekday.all[(end + 1) % 7] == @changeover_day
      end == last or (end - day >= @extra_min_days and is_eve)
    })

    begun = day
    for at, alternate in @alternates() {
      ids = (@ids_in(0) + alternate).sorted()
      objections = @faults(shown, ids, begun, ends[0])
      if not objections.is_empty() {
        expected.passed_over.push(PassedOver {
          alternate: at + 1,
          day: numbered(begun),
          objections,
        })

        continue
      }

      end = ends.filter(end => @faults(shown, ids, begun, end).is_empty()).max()
        else panic("the shortest is cleared")
      (first_day, last_day) = (numbered(begun), numbered(end))
      expected.turns.push(Turn { alternate: at + 1, object_ids: ids, first_day, last_day })
      for id in ids {
        for lit in begun..=end { shown.push((id, lit)) }
      }

      day = end + 1
      break
    }

    if day == begun { return Plan { ..expected, uncovered_from: numbered(day) } }
  }

  expected
}

fn Piece.candidate(self, id: Int) -> Candidate {
  if not @is_assessed() { return candidate(samples.unassessed(id), periods(@absence)) }

  var exhibit = object(
    id,
    allowance: Dose.units(50_000 * @allowed_days()),
    made_of: if @is_wool() { ["wool"] } else { [] },
    avoids: if @avoids_wool() { ["wool"] } else { [] },
  )

  exhibit.light_used[2040] = LightUsed.units(50_000 * @days_used.0)
  exhibit.light_used[2041] = LightUsed.units(50_000 * @days_used.1)
  candidate(exhibit, periods(@absence))
}

fn Sketch.plan(self) -> Plan {
  weekend: DailyHours = if @is_closed_at_weekends { 0 } else { 10 }
  brief = Brief {
    staying: Set.of(@ids_in(0)),
    alternates: @alternates().map(ids => Set.of(ids.reversed())),
    schedule: Schedule {
      first_day: numbered(@first),
      last_day: numbered(@first + @more_days),
      open_hours: Week { ..samples.hundred_hours().open_hours, saturday: weekend, sunday: weekend },
    },
    settings: usual,
    changeovers: Changeovers { changeover_day: @changeover_day, min_days: 1 + @extra_min_days },
  }

  objects = List.filled_by(5, id => @objects()[id].candidate(id))
  plan(brief, Stock { objects, case: case(1), case_bookings: periods(@case_absence) })
}

test "a plan is the one that the slow model makes" (sketches: List<Sketch>) {
  for sketch in sketches { expect sketch.plan() == sketch.slow_plan() }
}
