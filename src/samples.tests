// Objects, cases and dates for the tests of the rules, and the words that tests put objections in.
import json
import time { Date }
import ./clearance { Objection }
import ./conditions { Assessment, Capability, Dose, Humidity, Lighting, Lux, Percent }
import ./names { Material }
import ./safety { Case, Exhibit }
import ./schedule { Schedule, Week }

pub fn humidity(min: Percent, max: Percent) -> Humidity { Humidity { min, max } }

// It's open for ten hours on every day.
pub fn dates(first: Str, last: Str) -> Schedule {
  Schedule {
    first_day: Date.parse(first) else panic("that isn't a date"),
    last_day: Date.parse(last) else panic("that isn't a date"),
    open_hours: Week {
      monday: 10,
      tuesday: 10,
      wednesday: 10,
      thursday: 10,
      friday: 10,
      saturday: 10,
      sunday: 10,
    },
  }
}

pub fn hundred_hours() -> Schedule { dates("2027-04-01", "2027-04-10") }

pub fn object(
  id: Int,
  range: Humidity = Humidity { min: 40, max: 60 },
  allowance: Dose = 1_000_000,
  made_of: List<Material> = [],
  avoids: List<Material> = [],
) -> Exhibit {
  assessment = Assessment {
    humidity: range,
    yearly_lux_hours: allowance,
    made_of: Set.of(made_of),
    keep_away_from: Set.of(avoids),
  }

  Exhibit { id, assessment: Frozen.of(assessment), light_used: Map(), is_booked: false }
}

pub fn unassessed(id: Int) -> Exhibit { Exhibit { ..object(id), assessment: none } }

pub fn case(
  id: Int,
  range: Humidity = Humidity { min: 30, max: 70 },
  span: Percent = 4,
  dimmest: Lux = 30,
  made_of: List<Material> = [],
  is_in_service: Bool = true,
) -> Case {
  capability = Capability {
    humidity: range,
    narrowest_humidity_span: span,
    lux: Lighting { min: dimmest, max: 300 },
    made_of: Set.of(made_of),
    is_in_service,
  }

  Case { id, name: "Case {id}", capability, is_booked: false }
}

// ## Objections
// Returns them as in "not_assessed [1,2], case_booked []".
pub fn in_words(objections: [Objection]) -> Text { json_in_words(json.encode(objections)) }

// This reads the JSON field by field, so that a scene notices if a reply's spelling changes.
pub fn json_in_words(objections: Str) -> Text {
  json.parse(objections)
    .root()
    .items()
    .map(objection => "{objection.at("reason").text()} {objection.at("object_ids").json()}")
    .join(", ")
}

// ## Generated groups and cases
// These draw from a few values, so that ranges overlap and materials meet.
type Step = Int where 0 <= it <= 3
type Substance = oak | wool

data ObjectSketch { dry: Step, damp: Step, light: Step, made_of: Substance?, avoids: Substance? }
data CaseSketch { dry: Step, damp: Step, span: Step, dimmest: Step, made_of: Substance? }

pub type Group { sketches: List<ObjectSketch> }
pub type Cases { sketches: List<CaseSketch> }

fn names(substance: Substance?) -> List<Material> {
  if substance is some(one) { [one.name] } else { [] }
}

pub fn Group.exhibits(self) -> List<Exhibit> {
  List.filled_by(@sketches.size, at => {
    sketch = @sketches[at]
    range = humidity(40 + 4 * sketch.dry, 40 + 4 * (sketch.dry + sketch.damp))
    object(
      at + 1,
      range,
      Dose.units(300_000 * (sketch.light + 1)),
      names(sketch.made_of),
      names(sketch.avoids),
    )
  })
}

pub fn Cases.list(self) -> List<Case> {
  List.filled_by(@sketches.size, at => {
    sketch = @sketches[at]
    range = humidity(38 + 3 * sketch.dry, 55 + 3 * sketch.damp)
    case(at + 1, range, sketch.span, 30 + 20 * sketch.dimmest, names(sketch.made_of))
  })
}

pub fn all_chars() -> List<Char> {
  var chars = List<Char>()
  for code in 0..0x110000 {
    if Char.of(u32(code)) is some(char) { chars.push(char) }
  }

  chars
}
