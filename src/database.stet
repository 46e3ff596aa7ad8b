// The tables. `stet test` checks every statement in the program against them.
//
// The steps are a history, so three of their rules have since been dropped, and are marked so.
// These are the rules in force, besides the keys and the checks on a column's range. A charge is a
// row of exposure that belongs to a display, and an entry is one that a conservator made.
//
// - Nothing is booked twice for a day: case_booked_once and object_booked_once.
// - A display has one exact charge for each object and year: exposure_by_display,
//   charge_is_for_member, charge_is_exact, display_is_charged, charge_is_not_moved and
//   charge_is_not_void.
// - A charge fits the allowance when it's added or raised: charge_within_allowance and
//   charge_rises_within_allowance.
// - A display keeps its objects and what it has shown: member_stays, member_is_fixed,
//   opened_display_stays, schedule_only_shortens, lit_display_is_not_dimmed and
//   ended_display_keeps_lux.
// - An entry stays on record: entry_stays, entry_is_only_voided and void_is_signed.
// - Each day of a rotation has one turn: rotation_is_covered.
// - An accession number is registered once: object_by_number, add_number_key's unique key,
//   number_key_is_folded and number_key_has_no_ligature.
// - The first admin's token isn't stored: first_admin_has_no_token.
//
// The database doesn't know the museum's zone. So a rule about the past only protects the days that
// have begun everywhere, as they have twelve hours behind UTC.
import server/db
import server/db_rules
import server/idempotency_sql

pub type Migrations {}

// At startup the server runs any of these that it hasn't run before. To change a table, add a step
// at the end, and never edit one that has run. For a rule that spans rows, such as a total, add a
// step from server/db_rules (`stet doc SQL-RULES.checked`). To replace a rule, add the new one
// before dropping the old, so that there's no gap, and bring the list above up to date.
pub Migrations is db.Schema {
  // No statement may name a table, a view or a function of the database's own.
  plain = some([])

  steps = [
    // Another app has another id, so neither starts on the other's database. Only change it if you
    // copy this project to begin a new app.
    db.app_id("0f9d21f15933f659"),
    idempotency_sql.create_table,
    db.step(
      "create_account",
      """
        create table account (
          id bigserial primary key,
          name text not null,
          role text not null,
          token_hash bytea unique);
        insert into account (name, role) values ('admin', 'admin')
        """,
    ),
    db.step(
      "create_object",
      """
        create table object (
          id bigserial primary key,
          accession_number text not null,
          title text not null);
        create unique index object_by_number on object (lower(accession_number))
        """,
    ),
    db.step("create_material", "create table material (name text primary key)"),
    db.step(
      "create_assessment",
      """
        create table assessment (
          object_id bigint primary key references object,
          humidity_min int not null,
          humidity_max int not null,
          yearly_lux_hours numeric(12, 2) not null check (yearly_lux_hours >= 0),
          made_of text[] not null,
          keep_away_from text[] not null,
          assessed_by bigint not null references account,
          assessed_at timestamptz not null default now(),
          check (0 <= humidity_min and humidity_min <= humidity_max and humidity_max <= 100))
        """,
    ),
    db.step(
      "create_display_case",
      """
        create table display_case (
          id bigserial primary key,
          name text not null unique,
          humidity_min int not null,
          humidity_max int not null,
          narrowest_humidity_span int not null,
          lux_min int not null,
          lux_max int not null,
          made_of text[] not null,
          is_in_service boolean not null)
        """,
    ),
    db.step(
      "create_exposure",
      """
        create table exposure (
          id bigserial primary key,
          object_id bigint not null references object,
          year int not null,
          lux_hours numeric(12, 2) not null check (lux_hours >= 0),
          note text not null default '',
          recorded_by bigint not null references account);
        create index exposure_by_object on exposure (object_id, year)
        """,
    ),

    // An id is made a range of one so that an exclusion constraint can compare it without an
    // extension. display_object has its display's dates for the sake of that constraint.
    db.step(
      "create_display",
      """
        create table display (
          id bigserial primary key,
          title text not null,
          case_id bigint not null references display_case,
          first_day date not null,
          last_day date not null,
          monday numeric(4, 2) not null,
          tuesday numeric(4, 2) not null,
          wednesday numeric(4, 2) not null,
          thursday numeric(4, 2) not null,
          friday numeric(4, 2) not null,
          saturday numeric(4, 2) not null,
          sunday numeric(4, 2) not null,
          humidity_min int not null,
          humidity_max int not null,
          lux int not null,
          booked_by bigint not null references account,
          unique (id, first_day, last_day),
          constraint case_booked_once exclude using gist (
            int8range(case_id, case_id, '[]') with &&, daterange(first_day, last_day, '[]') with &&));
        create index display_by_case on display (case_id, last_day);
        create table display_object (
          display_id bigint not null,
          object_id bigint not null references object,
          first_day date not null,
          last_day date not null,
          primary key (display_id, object_id),
          foreign key (display_id, first_day, last_day) references display (id, first_day, last_day)
            on update cascade on delete cascade,
          constraint object_booked_once exclude using gist (
            int8range(object_id, object_id, '[]') with &&, daterange(first_day, last_day, '[]') with &&));
        create index display_by_object on display_object (object_id, last_day);
        alter table exposure add column display_id bigint references display on delete cascade;
        create unique index exposure_by_display on exposure (display_id, object_id, year)
        """,
    ),

    // DROPPED below, in favor of charge_within_allowance.
    db_rules.on_insert(
      "display_within_allowance",
      "exposure",
      """
        new.display_id is null
        or (select sum(lux_hours) from exposure where object_id = new.object_id and year = new.year)
          <= (select yearly_lux_hours from assessment where object_id = new.object_id)
        """,
    ),

    // With exposure_by_display, these three give a display one exact charge for each object and
    // year.
    db.step(
      "charge_is_for_member",
      """
        alter table exposure add constraint charge_is_for_member
          foreign key (display_id, object_id) references display_object on delete cascade
        """,
    ),

    // This takes each of the display's first seven days in the year, and counts how often it
    // recurs. The sum is null for a year that the display isn't in, which breaks the rule.
    db_rules.always(
      "charge_is_exact",
      "exposure",
      """
        display_id is null or lux_hours = (
          select display.lux * (
            select sum(
              (array[display.monday, display.tuesday, display.wednesday, display.thursday,
                display.friday, display.saturday, display.sunday]
              )[extract(isodow from span.opens + later.days)::int]
              * ((span.closes - span.opens - later.days) / 7 + 1))
            from (
              select greatest(display.first_day, make_date(exposure.year, 1, 1)) as opens,
                least(display.last_day, make_date(exposure.year, 12, 31)) as closes) as span,
              generate_series(0, 6) as later (days)
            where span.opens + later.days <= span.closes)
          from display where display.id = exposure.display_id)
        """,
    ),
    db_rules.always(
      "display_is_charged",
      "display",
      """
        (select count(*) from exposure where display_id = display.id)
          = (select count(*) from display_object where display_id = display.id)
            * (extract(year from last_day) - extract(year from first_day) + 1)
        """,
    ),

    // A display can only be deleted before its first day. This backs up a claim in main.stet.
    db_rules.on_delete(
      "opened_display_stays",
      "display",
      "old.first_day > (now() at time zone 'UTC' - interval '12 hours')::date",
    ),

    // DROPPED below, in favor of schedule_only_shortens and lit_display_is_not_dimmed.
    db_rules.on_update(
      "display_only_shortens",
      "display",
      """
        (new.first_day, new.lux) = (old.first_day, old.lux)
        and (new.monday, new.tuesday, new.wednesday, new.thursday, new.friday, new.saturday, new.sunday)
          = (old.monday, old.tuesday, old.wednesday, old.thursday, old.friday, old.saturday, old.sunday)
        and new.last_day <= old.last_day
        and new.last_day >= least(old.last_day, (now() at time zone 'UTC' - interval '12 hours')::date)
        """,
    ),

    // With these two, an object only leaves a display when the whole display is deleted.
    db_rules.on_delete(
      "member_stays",
      "display_object",
      "not exists (select 1 from display where id = old.display_id)",
    ),
    db_rules.on_update(
      "member_is_fixed",
      "display_object",
      "(new.display_id, new.object_id) = (old.display_id, old.object_id)",
    ),

    // DROPPED below, in favor of charge_is_not_moved and charge_rises_within_allowance.
    db_rules.on_update(
      "charge_only_falls",
      "exposure",
      """
        (new.display_id is null and old.display_id is null)
        or ((new.display_id, new.object_id, new.year) = (old.display_id, old.object_id, old.year)
          and new.lux_hours <= old.lux_hours)
        """,
    ),

    // What object_by_number takes for the same letter depends on the database's locale. It stays
    // for the objects that were registered without a key.
    db.step("add_number_key", "alter table object add column number_key text unique"),

    // The first admin's only token is ADMIN_TOKEN, so that changing that setting ends it.
    db.step(
      "first_admin_has_no_token",
      """
        update account set token_hash = null where id = 1;
        alter table account add constraint first_admin_has_no_token check (id <> 1 or token_hash is null)
        """,
    ),

    // An older build would count void light and delete entries, so it must not start.
    db.step(
      "add_exposure_voiding",
      """
        alter table exposure
          add column voided_by bigint references account,
          add column voided_at timestamptz,
          add constraint void_is_signed check ((voided_by is null) = (voided_at is null)),
          add constraint charge_is_not_void check (display_id is null or voided_at is null)
        """,
    ).block_rollback(),

    // A new charge, with the object's other light in that year that isn't void, has to fit its
    // allowance. This backs up the check in bookings.stet. It also refuses an object with no
    // assessment, whose allowance is null. It isn't an `always`, since a conservator may lower an
    // allowance later.
    db_rules.on_insert(
      "charge_within_allowance",
      "exposure",
      """
        new.display_id is null
        or (
          select sum(lux_hours) from exposure
          where object_id = new.object_id and year = new.year and voided_at is null
        ) <= (select yearly_lux_hours from assessment where object_id = new.object_id)
        """,
    ),
    db_rules.drop("display_within_allowance"),

    // A conservator's entry is never deleted, and its only change is to be voided, once.
    db_rules.on_delete("entry_stays", "exposure", "old.display_id is not null"),
    db_rules.on_update(
      "entry_is_only_voided",
      "exposure",
      """
        old.display_id is not null
        or (old.voided_at is null
          and (new.id, new.object_id, new.year, new.lux_hours, new.note, new.recorded_by)
            = (old.id, old.object_id, old.year, old.lux_hours, old.note, old.recorded_by))
        """,
    ),
    db.step(
      "create_rotation",
      """
        create table rotation (
          id bigserial primary key,
          title text not null,
          case_id bigint not null references display_case,
          first_day date not null,
          last_day date not null);
        alter table display add column rotation_id bigint references rotation;
        create index display_by_rotation on display (rotation_id) where rotation_id is not null
        """,
    ),

    // The turns are in one case, so they can't overlap. If they lie within the rotation's dates and
    // have as many days as it does, each of its days has exactly one.
    db_rules.always(
      "rotation_is_covered",
      "rotation",
      """
        last_day - first_day + 1 = (
          select sum(display.last_day - display.first_day + 1) from display
          where display.rotation_id = rotation.id)
        and not exists (
          select 1 from display
          where display.rotation_id = rotation.id
            and (display.case_id <> rotation.case_id
              or display.first_day < rotation.first_day or display.last_day > rotation.last_day))
        """,
    ),

    // A display keeps its first day and its hours. Its last day may only come earlier, and only by
    // days that haven't begun.
    db_rules.on_update(
      "schedule_only_shortens",
      "display",
      """
        new.first_day = old.first_day
        and (new.monday, new.tuesday, new.wednesday, new.thursday, new.friday, new.saturday, new.sunday)
          = (old.monday, old.tuesday, old.wednesday, old.thursday, old.friday, old.saturday, old.sunday)
        and new.last_day <= old.last_day
        and new.last_day >= least(old.last_day, (now() at time zone 'UTC' - interval '12 hours')::date)
        """,
    ),

    // A display's lux may only fall while every day of it that has begun was a closed one. The
    // first seven are enough to tell that.
    db_rules.on_update(
      "lit_display_is_not_dimmed",
      "display",
      """
        new.lux >= old.lux or not exists (
          select 1 from generate_series(0, 6) as later (days)
          where old.first_day + later.days
              <= least(old.last_day, (now() at time zone 'UTC' - interval '12 hours')::date)
            and (array[old.monday, old.tuesday, old.wednesday, old.thursday, old.friday,
              old.saturday, old.sunday])[extract(isodow from old.first_day + later.days)::int] > 0)
        """,
    ),
    db_rules.drop("display_only_shortens"),

    // A charge keeps its display, its object and its year, and an entry can't become a charge.
    db_rules.on_update(
      "charge_is_not_moved",
      "exposure",
      """
        (new.display_id is null and old.display_id is null)
        or (new.display_id, new.object_id, new.year) = (old.display_id, old.object_id, old.year)
        """,
    ),

    // A charge may always fall. One that rises has to fit the allowance, as a new one does.
    db_rules.on_update(
      "charge_rises_within_allowance",
      "exposure",
      """
        new.display_id is null
        or new.lux_hours <= old.lux_hours
        or (
          select sum(lux_hours) from exposure
          where object_id = new.object_id and year = new.year and voided_at is null
        ) <= (select yearly_lux_hours from assessment where object_id = new.object_id)
        """,
    ),
    db_rules.drop("charge_only_falls"),

    // A display that has ended keeps its lux. Its days are fixed by then too, so charge_is_exact
    // keeps its light as it is.
    db_rules.on_update(
      "ended_display_keeps_lux",
      "display",
      "new.lux = old.lux or old.last_day >= (now() at time zone 'UTC' - interval '12 hours')::date",
    ),

    // A copy of an earlier build may still be serving after stored_keys.update_keys has run. These
    // two keep it from storing a key that names.number_key would have folded further.
    db_rules.on_insert(
      "number_key_is_folded",
      "object",
      "new.number_key is null or new.number_key !~ 'ı|i\u{307}'",
    ),
    db_rules.on_insert(
      "number_key_has_no_ligature",
      "object",
      "new.number_key is null or new.number_key !~ 'ĳ|ǆ|ǉ|ǌ|ǳ'",
    ),
  ]
}
