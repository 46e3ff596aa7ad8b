# Sharing a display case

This is an HTTP service that tells a museum which objects can safely share a display case. It keeps
its data in Postgres.

Conservators record what each object can tolerate: a humidity range, a yearly allowance of light, and
materials to keep it away from. A curator proposes a group and some dates, and gets the cases that
suit it with their settings, or the objects that have to be separated. The curator can then book a
display, which takes its light from each object's allowance. Delicate objects can take turns in a
case, in a rotation that the service plans and books.

Light is counted in lux-hours, which are brightness times open hours. A display is *cleared* if the
records show nothing against it, and each thing that they do show is an *objection*. NOTES.md has the
rules that must always hold, and the smaller ones that this page doesn't give.

## Trying it

You need Stet, Postgres 14 or later, and curl 7.82 or later. This builds the server and runs it on a
development database, which is empty the first time:

```sh
ADMIN_TOKEN=only-for-trying-it-out stet run
```

Once it's listening, paste this into another shell. It records a case and two objects, asks whether
they can share the case, and books one of them.

```sh
ADMIN_TOKEN=only-for-trying-it-out
api() { curl -s -X "$2" "127.0.0.1:8080$3" -H "Authorization: Bearer $1" ${4:+--json} ${4:+"$4"}; echo; }

# The admin adds a curator and a conservator, and gives each a token.
api $ADMIN_TOKEN POST /accounts '{"name": "Ann", "role": "curator"}'
api $ADMIN_TOKEN POST /accounts '{"name": "Con", "role": "conservator"}'
ann=$(api $ADMIN_TOKEN POST /accounts/2/token | cut -d'"' -f4)
con=$(api $ADMIN_TOKEN POST /accounts/3/token | cut -d'"' -f4)

# The conservator lists two materials, and describes a case.
api $con POST /materials '{"name": "silver"}'
api $con POST /materials '{"name": "wool"}'
api $con POST /cases '{"name": "East", "humidity": {"min": 30, "max": 70},
  "narrowest_humidity_span": 4, "lux": {"min": 30, "max": 300}, "made_of": [], "is_in_service": true}'

# The curator registers two objects, and the conservator assesses them.
api $ann POST /objects '{"accession_number": "T.12", "title": "Shawl"}'
api $ann POST /objects '{"accession_number": "M.7", "title": "Spoon"}'
api $con PUT /objects/1/assessment '{"humidity": {"min": 45, "max": 55},
  "yearly_lux_hours": 15000, "made_of": ["wool"], "keep_away_from": []}'
api $con PUT /objects/2/assessment '{"humidity": {"min": 20, "max": 50},
  "yearly_lux_hours": 1000000, "made_of": ["silver"], "keep_away_from": ["wool"]}'

when='"first_day": "2040-04-01", "last_day": "2040-04-28", "open_hours": {"monday": 0,
  "tuesday": 7.5, "wednesday": 7.5, "thursday": 7.5, "friday": 7.5, "saturday": 8, "sunday": 6}'

# No case suits both, since the spoon has to be kept away from wool.
api $ann POST /checks '{"object_ids": [1, 2], '"$when"'}'

# By itself, the shawl can go in East at 45 to 55%, and 30 to 85 lux for those 176 hours.
api $ann POST /checks '{"object_ids": [1], '"$when"'}'

# At 50 lux, that leaves it 6,200 lux-hours for the year.
api $ann POST /displays '{"title": "Shawls", "case_id": 1, "object_ids": [1], '"$when"',
  "humidity": {"min": 45, "max": 55}, "lux": 50}'
api $ann GET /objects/1/light/2040

# Dimming it to 40 lux gives 1,760 of them back.
api $ann PUT /displays/1/lux '{"lux": 40}'
```

The first check's reply has no suitable case, and says what to separate:

```json
"separations":[{"object_id":2,"apart_from":[1],"cause":"harmed_by_materials","materials":["wool"]}]
```

The second offers a case, with the settings that suit the shawl:

```json
"suitable_cases":[{"case_id":1,"case_name":"East","humidity":{"min":45,"max":55},"lux":{"min":30,"max":85}}]
```

## Routes

Each route needs a bearer token, apart from `GET /healthz`, so "anyone" means anyone who is signed in.
A list has `items` and `next`, and takes `limit` and `after`. A write that's sent again within a day
with the same `Idempotency-Key` header isn't done twice, unless it asks for a token.

| Route | Who | What it does |
|-|-|-|
| `POST /accounts` | admin | Adds a `curator`, a `conservator` or an `admin` |
| `GET /accounts` | anyone | Gives each account's `id`, `name`, `role` and `can_sign_in` |
| `POST /accounts/:id/token` | admin | Issues a token, and ends the account's last one. Account 1 gets 409, since its token is `ADMIN_TOKEN` |
| `DELETE /accounts/:id/token` | admin | Ends the account's token, if it has one. Account 1 gets 409 |
| `POST /materials` | conservator | Adds a name to the list of materials. Assessments and cases may only use those |
| `POST /objects` | anyone | Registers an object |
| `PUT`, `DELETE /objects/:id/assessment` | conservator | Records or withdraws its assessment |
| `POST /objects/:id/exposures` | conservator | Enters light from elsewhere: a `year` from 1000 to 9999, `lux_hours` and a `note` |
| `DELETE /exposures/:id` | conservator | Makes such an entry void. It stays listed, with `voided_by` and `voided_at`, and counts for nothing |
| `POST /cases`, `PUT /cases/:id` | conservator | Describes a case |
| `POST /checks` | anyone | Compares a group with every case, and reserves nothing |
| `POST /displays` | curator | Books a display, or answers 409 with `objections` |
| `PUT /displays/:id/lux` | curator | Dims or brightens one, and shows it as it then is |
| `DELETE /displays/:id` | curator | Cancels one that hasn't opened |
| `POST /displays/:id/close` | curator | Gives one an earlier `last_day` |
| `POST /rotation-checks` | anyone | Plans a rotation, and reserves nothing |
| `POST /rotations` | curator | Plans one and books every turn, or answers 409 with the plan |
| `DELETE /rotations/:id` | curator | Cancels one that hasn't opened, with all of its turns |
| `POST /rotations/:id/close` | curator | Ends the turn that has that `last_day` on it, and drops the later turns |
| `GET /materials`, `/cases`, `/cases/:id` | anyone | Shows the materials or the cases |
| `GET /objects`, `/objects/:id` | anyone | Shows the objects. The list takes `is_assessed` |
| `GET /objects/:id/assessment`, `/exposures`, `/light/:year` | anyone | Shows an object's records. The last gives `used`, `allowance` and `left` |
| `GET /displays`, `/displays/:id` | anyone | Says whether each `is_cleared` by today's records. The list takes `object_id`, `case_id` and `since`, which is today unless it's given |
| `GET /rotations`, `/rotations/:id` | anyone | Shows its `turns` as displays, and `is_cleared` if all of them are. The list takes `since` |

## Checking a group

A check takes `object_ids`, `first_day`, `last_day`, and the `open_hours` of each day of the week.
Humidity is in whole percent, and brightness in whole lux. Hours and lux-hours have up to two
decimal places. A check or a booking whose `open_hours` are 0 on all seven days gets 400, with the
code `no_open_hours`. A case can hold any range inside its `humidity` whose ends are at least
`narrowest_humidity_span` apart. A check's reply has these fields:

- `suitable_cases` gives each case with the widest `humidity` range and the range of `lux` that suit
  every object. The top of that range may use all that's left of an allowance.
- `held_back` names the objects that are unassessed, booked elsewhere or out of light.
- `separations` names each object that can't be with some others, which ones, and why.
- `unsuitable_cases` names each case that's ruled out, why, and by which objects.
- `suggested_split` is given if no case is suitable. It has smaller `groups` with a case each, and the
  objects that are `left_out`.
- `open_hours` gives the hours that were counted in each year.

## Dimming and brightening

`PUT /displays/:id/lux` takes `lux` alone. The display's objects are charged for that brightness in
place of the old, in each of its years. A rotation's turn is changed in the same way, by itself.

- To be brightened, a display has to be cleared at the new brightness. Its own old light doesn't
  count against it.
- Dimming needs no clearance, but the case has to be able to give the new brightness.
- A change that fails its test gets 409 `not_cleared`, with all the `objections` that the display
  would have at the new brightness. Sending the brightness that it has changes nothing, and gets 200.
- **A display that has already been lit can't be dimmed,** since that would forget light that its
  objects have had. It gets 409 `already_opened`, so close it and book a dimmer one. Up to and
  including its last day it can be brightened, and is then charged more for its past days too.
- **A display that has ended keeps its brightness.** Once its last day is before today at the museum,
  any other gets 409 `already_ended`, ahead of the tests above. A turn goes by its own last day. If a
  display really was brighter, a conservator enters the difference.

## Rotations

A plan takes a booking's `case_id`, `first_day`, `last_day`, `open_hours`, `humidity` and `lux`, and
these fields:

- `object_ids` lists the objects that stay throughout. It may be empty.
- `alternates` has 1 to 20 lists of objects, none empty, in order of preference and numbered from 1.
  No object may be named twice, and there may be 200 in all.
- `changeover_day` is optional, and is a weekday such as `"monday"`.
- `min_days` is optional, and is from 1 to 366. It's 1 by default.

A turn is a display of the staying objects with one alternate. It may always end on `last_day`. It
may end earlier only if it has lasted `min_days`, and the next day is a `changeover_day`, if one is
given. Each turn goes to the first alternate whose shortest permitted turn would be cleared, counting
the light of the earlier turns, and lasts as long as it can. So an alternate may return. The reply
has these fields:

- `turns` gives each turn's `alternate`, `object_ids`, `first_day` and `last_day`.
- `passed_over` gives each try that failed, with its `alternate`, its `day` and the `objections` to
  its shortest permitted turn.
- `uncovered_from` is the first day without a turn, if there is one.

A plan that needs over 50 turns gets 400, with the code `too_many_turns`.

`POST /rotations` takes the same and a `title`. It answers with the rotation's `id` and its `turns`,
each with a `display_id`. A turn is an ordinary display that also shows its `rotation_id`, but
cancelling or closing it by itself gets 409 `part_of_rotation`. Changed records never move a turn.

## Limits

### Sizes

- A group or a rotation has at most 200 objects, and a list of materials at most 50 names.
- The museum has at most 2,000 cases.
- A display's last year is at most 25 after its first.
- A rotation has at most 20 alternates and 50 turns.
- An allowance or an entry of light is at most a billion lux-hours.
- The very largest rotations, of about 200 objects and 50 turns, may get 503 while others are booking.

### Displays and their light

- The service doesn't check whether the objects fit in a case.
- The same weekly hours apply throughout a display, so holidays are charged as open days.
- Closed days are the curator's word. A display whose dates all fall on closed days is charged nothing.
- A display over New Year draws on two allowances, so an object can have nearly two years' light in
  one stretch.
- Nobody is notified when a display loses its clearance, and the list of displays can't be narrowed
  to those that have lost it. Look at each one's `is_cleared`.
- An object in a running display can't be booked elsewhere until tomorrow, even if it's in danger,
  since the earliest that the display can be closed is today.
- A suggested split takes the first fit, so it may leave out an object that there's room for.
- A rotation's plan never looks ahead, so another order of the alternates may cover more days.

### For conservators

- **Check the year of an entry of light.** One outside 1000 to 9999 gets 400, but the service can't
  tell that 2004 was meant for 2040, and the light then counts for nothing in 2040. Void such an
  entry, and enter it again.
- **The assessment that's saved last replaces the other whole,** even if it was made from an old
  copy. What a colleague has added since, such as a material in `keep_away_from`, is lost without a
  warning. So read an assessment again just before you save it.

### Records and accounts

- Objects, cases and materials can't be deleted. A case is retired by taking it out of service.
- A mistyped accession number can't be corrected. Registering the right one makes a second object,
  with none of the first one's light or bookings.
- An admin is trusted. An admin can issue a token for a conservator's account and then assess with
  it, and the record names only that conservator.

### Names

An object that's registered twice has two allowances, and an object that's kept away from one
spelling of a material isn't kept from another. The service can't always tell that two names are one:

- Accession numbers have no format. "T.1", "T 1" and "Т.1" with a Cyrillic Т are three objects.
  Materials that look alike across alphabets are separate too.
- Arabic ligatures such as U+FEFB, the Catalan ŀ and numerals such as Ⅳ make a name new. So "IV.1"
  and "Ⅳ.1" are two objects, and "col·la" and "coŀla" are two materials.
- A name that was stored before the present rules on spelling may get a twin. A stored "T 1" with a
  no-break space doesn't stop a plain "T 1" from being registered.
- Numbers such as "Kazı.12" and "KAZI.12" that were both stored by an earlier build are two objects.

## What's proved, and what's tested

Each promise below is kept in up to three ways:

- **Proved** means that it holds for whatever objects, cases, displays and light were read from the
  database. The proofs stop at the SQL. They cover what the program asks to have saved, but not what
  its statements then do. Those about saving, changing and ending a display hold for every route, as
  long as src/access.stet gets no new way to write to displays or their light.
- **The database checks** a rule as each change is made, whatever code makes it. It doesn't know the
  museum's zone, so it only protects a day from noon UTC on that day.
- **Only tested** means that it has been tried on examples, and sometimes on generated ones.

Some things are only tested throughout. They are that a route applies the rules to the objects, case
and dates that it was sent, that the right records are read with none left out, and that the replies
are written correctly. So is which day is today at the museum.

`stet prove` checks the proofs, and `stet test --scripts` runs the tests.

### A check offers what's safe, and all of it

src/safety.stet says what "safe" means. Every object is assessed, and isn't booked elsewhere. The
humidity range lies within each one's. In each year, brightness times open hours plus its other
light is within its allowance. Nothing that it must be kept from is in another object or in the
case. The case is free, in service and able to keep the settings.

These are proved:

- Each suitable case is safe at its humidity range and every brightness offered. Every case and
  setting that's safe is offered.
- The separations name every pair of assessed objects whose humidity ranges don't meet, or of which
  one must avoid a material in the other, and no other pair.
- A split is suggested exactly when no case is suitable. Each of its groups is safe in its case, at
  its humidity range and every brightness offered. That assumes that no two objects have the same id.

The reasons that are given are only tested. So is that a split uses each case and object once, and
leaves out no object that a spare case would suit.

### Only a safe display is booked

These are proved:

- The clearance check finds an objection if a display is unsafe, and none if it's safe.
- A booking is only saved if it's safe, by records that were read for its dates in the same
  transaction.
- A week is refused as `no_open_hours` only if all seven days have 0 hours, and no booking is saved
  with such a week.

The database checks that no case or object is booked twice for a day.

These are only tested:

- A safe booking is accepted and stored, and one that's retried is booked once.
- The `is_cleared` of a booked display or rotation is the clearance check's answer for its own
  objects and today's records.
- A check refuses a week with no open hours, and a stored display with one still works.
- Bookings, cancellings, closings, light from a loan and a withdrawn assessment that race with each
  other are answered as if one had followed the other.

### An object's light is counted exactly

These are proved:

- A year's open hours are the sum of its days' hours, and each day has those of its weekday.
- A booking sends the database a charge for each of its objects in each of its years, and for no
  others. Each is the display's lux times that year's open hours.

The database checks these:

- A display has one charge for each of its objects and years, and no others. Each equals its lux
  times its open hours, which the database works out for itself.
- A charge that's new or raised, with the year's other light that isn't void, is within an assessed
  allowance. No update moves a charge.
- A conservator's entry of light isn't deleted or altered, except to be voided once, with an account
  and a time. A display's own light is never void.

These are only tested:

- An object's other light is added up correctly.
- An entry of light is refused unless its year has four digits.
- Voiding marks the right entry with its conservator and time, and the entry stays listed and is left
  out of `used`, checks, bookings and clearances. Generated steps are compared with a model, and a
  voiding is raced with a booking and with another voiding.

### Ending a display forgets none of the light that it has given

These are proved:

- A display can't be cancelled once its first day has come, or closed to end before today. So one
  whose last day is before today isn't closed or cancelled.
- Closing a display early takes away only hours that are still to come. The charge for its new last
  year is its lux times the hours that it keeps in that year.

The database checks that a display keeps its objects, first day and hours, and isn't extended. It also
checks that a display isn't deleted once it has opened, or shortened by a day that it has shown.

The statements that end a display are only tested.

### A change of brightness is safe, and takes back no light

These are proved:

- A display is only brightened if it's safe at the new brightness, by records that were read for its
  case and dates in the same transaction.
- A display is only dimmed to a brightness that its case can give, and only if it has had no open
  hours up to and including today.
- A display whose last day is before today isn't brightened or dimmed.
- Each charge that a change sends the database is the new lux times that year's open hours. That no
  object or year is missed isn't proved, but the database checks it.

The database also checks that a display isn't dimmed once it has been lit, and that its brightness
doesn't change from noon UTC on the day after its last.

These are only tested:

- A change is accepted whenever it should be, and is judged on the display's own objects with its old
  light left out. Generated changes are compared with a model.
- A change is stored whole or not at all. That's tried under simulated faults, and in races with
  other writes.

### A rotation's turns are safe, and as long as they can be

These are proved:

- A plan's turns follow each other from its first day, with no gap and no overlap. They reach its
  last day, or else stop just before `uncovered_from`, on which no alternate could begin a turn.
- Each planned turn has the staying objects and one alternate, ends on a permitted day, and is safe
  with the light of all the earlier turns counted. It couldn't safely run to a later permitted day,
  and no alternate ahead of its own could safely have begun a turn in its place.
- A turn is saved and ended by the same code as any display, so what's proved of those holds for it.
  That it's still cleared by the stored records is checked for every turn, as it's booked.

The database checks that each day of a rotation belongs to exactly one of its turns, and that they're
all in its case and within its dates.

These are only tested:

- A plan's `passed_over` and the order of a turn's objects are right, and only a plan of over 50
  turns is refused. Generated plans are compared with a slow model, apart from that limit.
- A rotation books the turns that were planned, closing or cancelling it picks the right turns, and a
  turn can't be ended by itself. Booking, closing and cancelling one are tried under simulated faults,
  and in races with each other, with displays and with a conservator's changes.

### A name isn't made new by how it's typed

Nothing about names is proved. These are only tested:

- The name of an object, a material or a case is refused if it has extra or unusual spaces, or an
  unseen or blank character. Unicode has no list of the blank ones, so they were picked by hand.
- An object or a material isn't added again in capitals. An accession number's key is tried with
  every letter that has a case, and numbers that earlier builds stored are tried after an upgrade.
- A Latin ligature that Unicode spells out in letters alone, such as ﬂ or ĳ, is refused in a material,
  and counts as its letters in an accession number.

### Each role does only its own job

The database checks that account 1 has no stored token. These are only tested:

- Each route admits only the roles in the table above, and a conservator can't remove a display's
  light. A generated test tries every route as an admin, a curator and a conservator.
- An ended token is refused, even for a write that was already arriving, and no reply has a token's
  hash. When two admins end each other's tokens at once, one of them stays in.

## Deploying and upgrading

`stet release` builds a server to deploy. Its database has to be in UTF-8, and it takes these settings:

- `DATABASE_URL` names the database.
- `ADMIN_TOKEN` is the first admin's token. It needs at least 16 bytes, and `openssl rand -hex 16`
  makes a good one.
- `HOST` and `PORT` say where it listens, and are 127.0.0.1 and 8080 by default.
- `HOSTS` lists the names that it answers to.
- `TIME_ZONE` is the museum's zone, as in `Europe/Berlin`, and is UTC by default.

A build from before light could be voided would count void entries. So stop any such copy when you
upgrade. It won't start again on the upgraded database.

As it starts, the server brings up to date the keys that it compares accession numbers by. The first
time, that takes about a second for each 20,000 that change. A copy of an earlier build that's still
running answers 500 to a new number with ı, İ or a ligature such as ĳ in it.
