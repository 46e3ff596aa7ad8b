// A museum's service that finds which objects can share a display case. Any number of copies can
// share the database. NOTES.md lists the rules that must always hold, and README.md says what keeps
// each of them.

import cores
import keys
import settings
import system
import time { Year }
import server/config
import server/db { Db, Tx }
import server/http
import ./access { Role, User }
import ./accounts
import ./calendar
import ./database
import ./endings
import ./displays { Display }
import ./bookings
import ./brightness
import ./exposures
import ./checks
import ./cases
import ./assessments
import ./materials
import ./objects
import ./charges
import ./records
import ./rotation_bookings
import ./rotation_checks
import ./rotations
import ./safety { Settings }
import ./schedule { hours_shown }
import ./stored_keys

// ## Rules for every route
// A booking is cleared on records that its own transaction read for its own dates, with no display
// left out.
claim before bookings.save(_, _, _, group, case, schedule, _, _) inside db.change {
  (any records.group(_, _, dates, other_than, already_read) returned found {
    identical(found, group) and dates == schedule and other_than is none and already_read is none
  })
    and any records.case(_, _, dates, other_than) returned found {
      identical(found, case) and dates == schedule and other_than is none
    }
}

// Says that this is the display as the transaction read it, by itself or as a rotation's turn.
spec fn was_read(display: Display) -> Bool {
  (last displays.find returned found and found == display)
    or (last rotations.turns returned turns and turns.has(display))
}

// A display is only removed before its first day.
claim before endings.remove(_, _, display) inside db.change {
  was_read(display)
    and last calendar.today returned today
    and today < display.schedule.value.first_day
}

// A display that's shortened keeps every day up to today, and is charged for the days that it
// keeps.
claim before endings.shorten(_, _, display, last_day, light) inside db.change {
  was_read(display)
    and last calendar.today returned today
    and last_day >= today
    and display.schedule.value.cut_short(last_day, today) is some(shorter)
    and charges.is_light_of(light, shorter, display.settings.value.lux, last_day.year)
}

// A brightness is changed by records that its own transaction read for that display, less its own
// light. A brighter one is safe by them, and any is one that the case can give.
claim before brightness.save(_, _, id, schedule, lux) inside db.change {
  last displays.find(_, id) returned display
    and schedule == display.schedule.value
    and any records.group(_, _, dates, other_than, already_read) returned group {
      dates == schedule
        and other_than == some(display.id)
        and already_read is none
        and any records.case(_, case_id, case_dates, case_other_than) returned case {
          case_id == display.case_id
            and case_dates == schedule
            and case_other_than == some(display.id)
            and case.capability.lux.min <= lux <= case.capability.lux.max
            and if lux > display.settings.value.lux {
              safety.is_safe(group, case, schedule, Settings { ..display.settings.value, lux })
            }
        }
    }
}

// No change of brightness takes back light from the days up to today.
claim before brightness.save(_, _, id, _, lux) inside db.change {
  last displays.find(_, id) returned display
    and (lux >= display.settings.value.lux
      or (last calendar.today returned today
        and every year: Year { hours_shown(display.schedule.value, year, today) == 0 }))
}

// A display that has ended keeps its brightness and its light. The claims above already keep it
// from being removed or shortened.
claim before brightness.save(_, _, id, _, _) inside db.change {
  last displays.find(_, id) returned display
    and last calendar.today returned today
    and today <= display.schedule.value.last_day
}

// There's no other way to write to a display, its objects or its light.
claim never uses access.displays_for except [
  bookings.save,
  brightness.save,
  endings.remove,
  endings.shorten,
]

claim never uses access.display_objects_for except [bookings.save]

claim never uses access.display_light_for except [
  bookings.enter_charges,
  brightness.recharge,
  endings.shorten,
]

claim never uses bookings.enter_charges except [bookings.save]
claim never uses brightness.recharge except [brightness.save]

// A rotation's own row is only written along with its turns.
claim never uses access.rotations_for except [
  rotation_bookings.book,
  endings.cancel_rotation,
  endings.close_rotation,
]

// Only the update of stored keys may write to the objects without a caller.
claim never uses access.objects_to_rekey except [stored_keys.update_keys]

// Only the list of an object's exposures is given the void ones.
claim never uses access.exposures_with_void except [access.exposures, exposures.list_exposures]

// ## The server
fn add_routes(edit router: http.Router<User>) {
  accounts.add_routes(edit router)
  materials.add_routes(edit router)
  objects.add_routes(edit router)
  assessments.add_routes(edit router)
  exposures.add_routes(edit router)
  cases.add_routes(edit router)

  // These compare each object of a group with every other, and a check with every case too.
  // The largest check takes about a second, and the largest page of rotations a few.
  router.with(http.Options { cpu: 5s }, group => {
    checks.add_routes(edit group)
    bookings.add_routes(edit group)
    displays.add_routes(edit group)
    brightness.add_routes(edit group)
    rotation_checks.add_routes(edit group)
    rotation_bookings.add_routes(edit group)
    rotations.add_routes(edit group)
  })

  endings.add_routes(edit router)
  router.health("/healthz", () => true)
}

// HOSTS lists the names that the server answers to, and DATABASE_URL names the database.
fn main() {
  system.private_file_modes()  // so that this machine's other users can't read what it saves
  host = settings.host("HOST") else "127.0.0.1"
  port = settings.port("PORT") else 8080
  admin_token = Keys.get("ADMIN_TOKEN") else fail config.invalid("ADMIN_TOKEN", "it isn't set")
  if not keys.has_min_size(admin_token, 16) {
    fail config.invalid("ADMIN_TOKEN", "it's under 16 bytes, so it could be guessed")
  }

  museum_zone = calendar.zone_from_settings()
  http_config = http.Config { max_body: 65_536, staff_role: Int(Role.admin) }

  // Check the settings first, since a migration can't be undone.
  http_config.validate(host)

  // Transactions behave as if they ran one at a time, across all copies of the server. So what a
  // handler has checked is still true when it commits.
  var opened = db.open_from_settings(db.all_serializable(), plain: db.plain_of<database.Migrations>)
  opened.migrate<database.Migrations>()
  with Db = opened { stored_keys.update_keys() }

  // Up to four cores serve requests. They share what's created above, and the database's
  // connections. Each has its own copy of anything that's created inside this call
  // (`stet doc SERVICE.cores`).
  cores.each(config.core_count(port), _ => {
    with Db = opened, settings.Given = settings.give(museum_zone) {
      http.serve(
        host,
        port,
        http_config,
        request => access.sign_in(request, admin_token),
        http.json_errors,
        add_routes,
      )
    }
  })
}
