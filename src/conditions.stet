// The measures that conservators record: humidity, light and materials.
import json { Json }
import sql { Row }
import ./names { Material }

// ## Humidity
pub type Percent = Int where 0 <= it <= 100

// A range of relative humidity, which includes both of its ends.
pub data Humidity { min: Percent, max: Percent } where @min <= @max, "min can't be above max"
pub Humidity is Json

pub Humidity is Row {
  min as "humidity_min"
  max as "humidity_max"
}

pub fn Humidity.span(self) -> Percent { @max - @min }
pub fn Humidity.covers(self, inner: Humidity) -> Bool { @min <= inner.min and inner.max <= @max }

// This is negative if the ranges don't meet.
pub fn Humidity.overlap(self, other: Humidity) -> Int {
  min(@max, other.max) - max(@min, other.min)
}

// ## Light
// Direct sunlight is about 100,000 lux. Nothing can be seen at 0, so that's never a setting.
pub type Lux = Int where 1 <= it <= 100_000

// A range of brightness, which includes both of its ends.
pub data Lighting { min: Lux, max: Lux } where @min <= @max, "min can't be above max"
pub Lighting is Json

pub Lighting is Row {
  min as "lux_min"
  max as "lux_max"
}

// An exact amount of light. A year of daylight is under the limit, so stone can be given that.
pub type LuxHours = Decimal(2)
pub type Dose = LuxHours where 0 <= it <= 1_000_000_000

// ## Materials
pub type Materials = Set<Material> where it.size <= 50

// ## Assessments
// What a conservator has found that an object can tolerate, and what it's made of. No field has a
// default, since one that was forgotten would clear the object for something that harms it.
pub data Assessment {
  humidity: Humidity,
  yearly_lux_hours: Dose,
  made_of: Materials,
  keep_away_from: Materials,
}

pub Assessment is Json
pub Assessment is Row

// ## Cases
// What a case can be set to, and what it's made of. It can hold any range inside `humidity` whose
// ends are at least `narrowest_humidity_span` apart, since no case keeps its air perfectly steady.
pub data Capability {
  humidity: Humidity,
  narrowest_humidity_span: Percent,
  lux: Lighting,
  made_of: Materials,
  is_in_service: Bool,
}
  where @narrowest_humidity_span <= @humidity.max - @humidity.min,
    "narrowest_humidity_span can't be wider than humidity"

pub Capability is Json
pub Capability is Row
