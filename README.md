# Sharing a display case

An HTTP service for a museum, which keeps its data in Postgres. Conservators record what each object
can tolerate: a humidity range, a yearly allowance of light, and materials to keep it away from. A
curator proposes a group and some dates, and gets the cases that suit it with their settings, or the
objects that have to be separated. Booking a display takes its light from each object's allowance.
Delicate objects can take turns in a case, in a rotation that the service plans and books.

NOTES.md has the rules that must always hold, and those that the spec leaves to the program.

## Running it

Postgres 14 or later has to be installed, and the database has to be in UTF-8. This builds the server
and runs it on a development database:

    export ADMIN_TOKEN=$(openssl rand -hex 16)
    stet run

`stet release` builds one to deploy. Its settings are `DATABASE_URL`, `ADMIN_TOKEN`, `HOST`
(127.0.0.1), `PORT` (8080), `HOSTS` (the names that it answers to) and `TIME_ZONE` (the museum's, as
in `Europe/Berlin`, or else UTC).

A build from before light could be voided would count void entries. So stop any such copy when you
upgrade. It won't start again on the upgraded database.

As it starts, the server brings up to date the keys that it compares accession numbers by. The first
time, that takes about a second for each 20,000 that change. A copy of an earlier build that's still
running answers 500 to a new number with ı, İ or a ligature such as ĳ in it.

## An example

In another shell with the same `ADMIN_TOKEN`, on an empty database:

```sh
api() { curl -s -X "$2" "127.0.0.1:8080$3" -H "Authorization: Bearer $1" ${4:+--json} ${4:+"$4"}; echo; }

api $ADMIN_TOKEN POST /accounts '{"name": "Ann", "role": "curator"}'
api $ADMIN_TOKEN POST /accounts '{"name": "Con", "role": "conservator"}'
ann=$(api $ADMIN_TOKEN POST /accounts/2/token | cut -d'"' -f4)
con=$(api $ADMIN_TOKEN POST /accounts/3/token | cut -d'"' -f4)

api $con POST /materials '{"name": "silver"}'
api $con POST /materials '{"name": "wool"}'
api $con POST /cases '{"name": "East", "humidity": {"min": 30, "max": 70},
  "narrowest_humidity_span": 4, "lux": {"min": 30, "max": 300}, "made_of": [], "is_in_service": true}'

api $ann POST /objects '{"accession_number": "T.12", "title": "Shawl"}'
api $ann POST /objects '{"accession_number": "M.7", "title": "Spoon"}'
api $con PUT /objects/1/assessment '{"humidity": {"min": 45, "max": 55},
  "yearly_lux_hours": 15000, "made_of": ["wool"], "keep_away_from": []}'
api $con PUT /objects/2/assessment '{"humidity": {"min": 20, "max": 50},
  "yearly_lux_hours": 1000000, "made_of": ["silver"], "keep_away_from": ["wool"]}'

when='"first_day": "2040-04-01", "last_day": "2040-04-28", "open_hours": {"monday": 0,
  "tuesday": 7.5, "wednesday": 7.5, "thursday": 7.5, "friday": 7.5, "saturday": 8, "sunday": 6}'

# The spoon has to be kept apart from the shawl's wool.
api $ann POST /checks '{"object_ids": [1, 2], '"$when"'}'

# By itself, the shawl can go in East at 45 to 55%, and 30 to 85 lux for those 176 hours.
api $ann POST /checks '{"object_ids": [1], '"$when"'}'

# At 50 lux, that leaves it 6,200 lux-hours for the year.
api $ann POST /displays '{"title": "Shawls", "case_id": 1, "object_ids": [1], '"$when"',
  "humidity": {"min": 45, "max": 55}, "lux": 50}'
api $ann GET /objects/1/light/2040

# Dimming it to 40 lux gives 1,760 of them back.
api $ann PUT /displays/1/lux '{"lux": 40}'
```

## Routes

Each needs a bearer token, apart from `GET /healthz`. A list has `items` and `next`, and takes
`limit` and `after`. A write that's sent again within a day with the same `Idempotency-Key` header
isn't done twice, unless it asks for a token.

| Route | Who | What it does |
|-|-|-|
| `POST /accounts` | admin | Adds a `curator`, a `conservator` or an `admin` |
| `GET /accounts` | anyone | Gives each account's `id`, `name`, `role` and `can_sign_in` |
| `POST /accounts/:id/token` | admin | Issues a token, and ends the account's last one. Account 1 gets 409, since its token is `ADMIN_TOKEN` |
| `DELETE /accounts/:id/token` | admin | Ends the account's token, if it has one. Account 1 gets 409 |
| `POST /materials` | conservator | Adds a name to the list of materials. Assessments and cases may only use those |
| `POST /objects` | anyone | Registers an object |
| `PUT`, `DELETE /objects/:id/assessment` | conservator | Records or withdraws its assessment |
| `POST /objects/:id/exposures` | conservator | Enters light from elsewhere: a `year` from 1000 to 9999, `lux_hours` and a `note` |
| `DELETE /exposures/:id` | conservator | Makes such an entry void. It stays listed, with `voided_by` and `voided_at`, and counts for nothing |
| `POST /cases`, `PUT /cases/:id` | conservator | Describes a case |
| `POST /checks` | anyone | Compares a group with every case, and reserves nothing |
| `POST /displays` | curator | Books a display, or answers 409 with `objections` |
| `PUT /displays/:id/lux` | curator | Dims or brightens one, and shows it as it then is |
| `DELETE /displays/:id` | curator | Cancels one that hasn't opened |
| `POST /displays/:id/close` | curator | Gives one an earlier `last_day` |
| `POST /rotation-checks` | anyone | Plans a rotation, and reserves nothing |
| `POST /rotations` | curator | Plans one and books every turn, or answers 409 with the plan |
| `DELETE /rotations/:id` | curator | Cancels one that hasn't opened, with all of its turns |
| `POST /rotations/:id/close` | curator | Ends the turn that has that `last_day` on it, and drops the later turns |
| `GET /materials`, `/cases`, `/cases/:id` | anyone | |
| `GET /objects`, `/objects/:id` | anyone | The list takes `is_assessed` |
| `GET /objects/:id/assessment`, `/exposures`, `/light/:year` | anyone | The last gives `used`, `allowance` and `left` |
| `GET /displays`, `/displays/:id` | anyone | Says whether each `is_cleared` by today's records. The list takes `object_id`, `case_id` and `since`, which is today unless it's given |
| `GET /rotations`, `/rotations/:id` | anyone | Shows its `turns` as displays, and `is_cleared` if all of them are. The list takes `since` |

Humidity is in whole percent, and brightness in whole lux. Hours and lux-hours have up to two
decimal places. A check or a booking whose `open_hours` are 0 on all seven days gets 400, with the
code `no_open_hours`. A case can hold any range inside its `humidity` whose ends are at least
`narrowest_humidity_span` apart. A check's reply has:

- `suitable_cases`: each with the widest `humidity` range and the range of `lux` that suit every
  object. The top of that range may use all that's left of an allowance.
- `held_back`: objects that are unassessed, booked elsewhere or out of light.
- `separations`: each object that can't be with some others, which ones, and why.
- `unsuitable_cases`: each case that's ruled out, why, and by which objects.
- `suggested_split`: if no case is suitable, smaller `groups` with a case each, and the objects
  that are `left_out`.
- `open_hours`: the hours that were counted in each year.

## For conservators

- **Check the year of an entry of light.** One outside 1000 to 9999 gets 400, but the service can't
  tell that 2004 was meant for 2040, and the light then counts for nothing in 2040. Void such an
  entry, and enter it again.
- **The assessment that's saved last replaces the other whole,** even if it was made from an old
  copy. What a colleague has added since, such as a material in `keep_away_from`, is lost without a
  warning. So read an assessment again just before you save it.

## Dimming and brightening

`PUT /displays/:id/lux` takes `lux` alone. The display's objects are charged for that brightness in
place of the old, in each of its years. A rotation's turn is changed in the same way, by itself.

- To be brightened, a display has to be cleared at the new brightness. Its own old light doesn't
  count against it.
- Dimming needs no clearance, but the case has to be able to give the new brightness.
- A change that fails its test gets 409 `not_cleared`, with all the `objections` that the display
  would have at the new brightness. Sending the brightness that it has changes nothing, and gets 200.
- **A display that has already been lit can't be dimmed,** since that would forget light that its
  objects have had. It gets 409 `already_opened`, so close it and book a dimmer one. Up to and
  including its last day it can be brightened, and is then charged more for its past days too.
- **A display that has ended keeps its brightness.** Once its last day is before today at the museum,
  any other gets 409 `already_ended`, ahead of the tests above. A turn goes by its own last day. If a
  display really was brighter, a conservator enters the difference.

## Rotations

A plan takes a booking's `case_id`, `first_day`, `last_day`, `open_hours`, `humidity` and `lux`, and:

- `object_ids`: the objects that stay throughout. It may be empty.
- `alternates`: 1 to 20 lists of objects, none empty, in order of preference and numbered from 1. No
  object may be named twice, and there may be 200 in all.
- `changeover_day` (optional): a weekday, such as `"monday"`.
- `min_days` (optional): 1 to 366, or 1 by default.

A turn is a display of the staying objects with one alternate. It may always end on `last_day`. It
may end earlier only if it has lasted `min_days`, and the next day is a `changeover_day`, if one is
given. Each turn goes to the first alternate whose shortest permitted turn would be cleared, counting
the light of the earlier turns, and lasts as long as it can. So an alternate may return. The reply
has:

- `turns`: each with its `alternate`, `object_ids`, `first_day` and `last_day`.
- `passed_over`: each try that failed, with its `alternate`, its `day` and the `objections` to its
  shortest permitted turn.
- `uncovered_from`: the first day without a turn, if there is one.

A plan that needs over 50 turns gets 400, with the code `too_many_turns`.

`POST /rotations` takes the same and a `title`. It answers with the rotation's `id` and its `turns`,
each with a `display_id`. A turn is an ordinary display that also shows its `rotation_id`, but
cancelling or closing it by itself gets 409 `part_of_rotation`. Changed records never move a turn.

## Limits

### Sizes

- A group or a rotation has at most 200 objects, and a list of materials at most 50 names.
- The museum has at most 2,000 cases.
- A display's last year is at most 25 after its first.
- A rotation has at most 20 alternates and 50 turns.
- An allowance or an entry of light is at most a billion lux-hours.
- The very largest rotations, of about 200 objects and 50 turns, may get 503 while others are booking.

### Displays and their light

- The service doesn't check whether the objects fit in a case.
- The same weekly hours apply throughout a display, so holidays are charged as open days.
- Closed days are the curator's word. A display whose dates all fall on closed days is charged nothing.
- A display over New Year draws on two allowances, so an object can have nearly two years' light in
  one stretch.
- Nobody is notified when a display loses its clearance, and the list of displays can't be narrowed
  to those that have lost it. Look at each one's `is_cleared`.
- An object in a running display can't be booked elsewhere until tomorrow, even if it's in danger,
  since the earliest that the display can be closed is today.
- A suggested split takes the first fit, so it may leave out an object that there's room for.
- A rotation's plan never looks ahead, so another order of the alternates may cover more days.

### Records and accounts

- Objects, cases and materials can't be deleted. A case is retired by taking it out of service.
- A mistyped accession number can't be corrected. Registering the right one makes a second object,
  with none of the first one's light or bookings.
- An admin is trusted. An admin can issue a token for a conservator's account and then assess with
  it, and the record names only that conservator.

### Names

An object that's registered twice has two allowances, and an object that's kept away from one
spelling of a material isn't kept from another. The service can't always tell that two names are one:

- Accession numbers have no format. "T.1", "T 1" and "Т.1" with a Cyrillic Т are three objects.
  Materials that look alike across alphabets are separate too.
- Arabic ligatures such as U+FEFB, the Catalan ŀ and numerals such as Ⅳ make a name new. So "IV.1"
  and "Ⅳ.1" are two objects, and "col·la" and "coŀla" are two materials.
- A name that was stored before the present rules on spelling may get a twin. A stored "T 1" with a
  no-break space doesn't stop a plain "T 1" from being registered.
- Numbers such as "Kazı.12" and "KAZI.12" that were both stored by an earlier build are two objects.

## What's proved, and what's tested

src/safety.stet says what "safe" means. Every object is assessed, and isn't booked elsewhere. The
humidity range lies within each one's. In each year, brightness times open hours plus its other
light is within its allowance. Nothing that it must be kept from is in another object or in the
case. The case is free, in service and able to keep the settings.

These are **proved**, for whatever objects, cases, displays and light were read from the database.
That the right ones are read, with none left out, is only tested.

- Each suitable case is safe at its humidity range and every brightness offered. Every case and
  setting that's safe is offered.
- A year's open hours are the sum of its days' hours, and each day has those of its weekday.
- A booking is only saved if it's safe, by records that were read for its dates in the same
  transaction.
- The clearance check finds an objection if a display is unsafe, and none if it's safe.
- A week is refused as `no_open_hours` only if all seven days have 0 hours, and no booking is saved
  with such a week.
- A booking sends the database a charge for each of its objects in each of its years, and for no
  others. Each is the display's lux times that year's open hours.
- The separations name every pair of assessed objects whose humidity ranges don't meet, or of which
  one must avoid a material in the other, and no other pair.
- A split is suggested exactly when no case is suitable. Each of its groups is safe in its case, at
  its humidity range and every brightness offered. That assumes that no two objects have the same id.
- A display can't be cancelled once its first day has come, or closed to end before today.
- Closing a display early takes away only hours that are still to come. The charge for its new last
  year is its lux times the hours that it keeps in that year.
- A display is only brightened if it's safe at the new brightness, by records that were read for its
  case and dates in the same transaction. It's only dimmed to a brightness that its case can give,
  and only if it has had no open hours up to and including today.
- A display whose last day is before today isn't brightened, dimmed, closed or cancelled.
- Each charge that a change of brightness sends the database is the new lux times that year's open
  hours. That no object or year is missed isn't proved, but the database checks it.
- A plan's turns follow each other from its first day, with no gap and no overlap. They reach its
  last day, or else stop just before `uncovered_from`, on which no alternate could begin a turn.
- Each planned turn has the staying objects and one alternate, ends on a permitted day, and is safe
  with the light of all the earlier turns counted. It couldn't safely run to a later permitted day,
  and no alternate ahead of its own could safely have begun a turn in its place.
- A turn is saved and ended by the same code as any display, so what's proved of those holds for it.
  That it's still cleared by the stored records is checked for every turn, as it's booked.

The proofs stop at the SQL. They cover what the program asks to have saved, but not what its
statements then do. Those about saving, changing and ending a display hold for every route, as long as
src/access.stet gets no new way to write to displays or their light.

The **database checks** these as each change is made, whatever code makes it:

- No case or object is booked twice for a day.
- A display has one charge for each of its objects and years, and no others. Each equals its lux
  times its open hours, which the database works out for itself.
- A charge that's new or raised, with the year's other light that isn't void, is within an assessed
  allowance. No update moves a charge.
- A display keeps its objects, first day and hours, and can't be extended.
- A display isn't deleted once it has opened, dimmed once it has been lit, or shortened by a day that
  it has shown. The database doesn't know the museum's zone, so it only protects a day from noon UTC
  on that day.
- A display's brightness doesn't change from noon UTC on the day after its last.
- A conservator's entry of light isn't deleted or altered, except to be voided once, with an account
  and a time. A display's own light is never void.
- Each day of a rotation belongs to exactly one of its turns, and they're all in its case and within
  its dates.
- Account 1 has no stored token.

These are **only tested**:

- Reading the records and bookings from the database, adding up an object's other light, the
  statements that store a booking, change its brightness or end it, and writing the replies.
- That a safe booking is accepted, and that the `is_cleared` of a booked display or rotation is the
  clearance check's answer for its own objects and today's records.
- That voiding marks the right entry with its conservator and time, and that the entry stays listed
  and is left out of `used`, checks, bookings and clearances. Generated steps are compared with a
  model.
- That an entry of light is refused unless its year has four digits.
- That a check refuses a week with no open hours, and that a stored display with one still works.
- That an ended token is refused, even for a write that was already arriving, and that no reply has
  a token's hash.
- A plan's `passed_over`, the order of a turn's objects, and that only a plan of over 50 turns is
  refused. Generated plans are compared with a slow model, apart from that limit.
- That a rotation books the turns that were planned, that closing or cancelling it picks the right
  turns, and that a turn can't be ended by itself. Booking, closing and cancelling one are tried
  under simulated faults, and in races with each other, with displays and with a conservator's changes.
- That a change of brightness is accepted whenever it should be, and is judged on the display's own
  objects with its old light left out. Generated changes are compared with a model. That it's made
  whole or not at all is tried under simulated faults, and in races with other writes.
- That a route applies the rules to the objects, case and dates that it was sent.
- That the name of an object, a material or a case is refused if it has extra or unusual spaces, or
  an unseen or blank character. Unicode has no list of the blank ones, so they were picked by hand.
- That an object or a material isn't added again in capitals. An accession number's key is tried with
  every letter that has a case, and numbers that earlier builds stored are tried after an upgrade.
- That each Latin ligature that Unicode spells out, such as ﬂ or ĳ, is refused in a material, and
  counts as its letters in an accession number.
- Which day is today at the museum, for booking, changing a brightness, cancelling, closing and
  listing.
- The reasons that are given, and that a split uses each case and object once, and leaves out no
  object that a spare case would suit.
- Who may do what, including that a conservator can't remove a display's light. A generated test
  tries every route as an admin, a curator and a conservator.
- Bookings that are retried, and races between bookings, cancellings, closings, light from a loan
  and a withdrawn assessment. So are a voiding that races with a booking or another voiding, and two
  admins who end each other's tokens.
