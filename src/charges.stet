// The light that a display enters in its objects' accounts.
import sql { Row }
import ./conditions { Lux, LuxHours }
import ./safety { Exhibit }
import ./schedule { Schedule, hours_open }

pub data Charge {
  display_id: Int,
  object_id: Int,
  year: Int,
  lux_hours: LuxHours,
  recorded_by: Int,
}

pub Charge is Row

// Says that `light` is brightness times the hours that are open in that year.
pub spec fn is_light_of(light: LuxHours, schedule: Schedule, lux: Lux, year: Int) -> Bool {
  light.units == hours_open(schedule, year).units * lux
}

// Says that each object is charged for each year of the display, and that every charge is exact.
pub spec fn are_due(
  charges: [Charge],
  display_id: Int,
  group: [Exhibit],
  schedule: Schedule,
  lux: Lux,
) -> Bool {
  (every exhibit in group {
    every year in schedule.first_day.year..schedule.last_day.year + 1 {
      any charge in charges { charge.object_id == exhibit.id and charge.year == year }
    }
  })
    and every charge in charges {
      charge.display_id == display_id
        and (any exhibit in group { exhibit.id == charge.object_id })
        and schedule.first_day.year <= charge.year <= schedule.last_day.year
        and is_light_of(charge.lux_hours, schedule, lux, charge.year)
    }
}

pub fn of_display(
  display_id: Int,
  group: [Exhibit],
  schedule: Schedule,
  lux: Lux,
  recorded_by: Int,
) -> List<Charge> {
  claim are_due(result, display_id, group, schedule, lux)

  years = schedule.years()
  prove every year in schedule.first_day.year..schedule.last_day.year + 1 {
    years[year - schedule.first_day.year].year == year
  }

  years.flat_map(open => group.map(exhibit => Charge {
    display_id,
    object_id: exhibit.id,
    year: open.year,
    lux_hours: open.light_at(lux),
    recorded_by,
  }))
}
