# Reviews

## 2027-01-07, at f61a6d7
One minor bug, in names. None was found in checks, bookings, rotations or changes of brightness.

### What was tried
All of it was sent to the running server, on Postgres.

- 9,600 random steps against a separately written model: checks, bookings, rotations, dimming,
  brightening, closing, cancelling, and conservators' changes, from today and over New Year. The
  replies, objections and used light all agreed.
- Dates from year 0 to 9999, odd numbers and ids, misspelled and doubled fields, and materials such
  as `null`, `a,b` and `{x}`.
- Strangers, an ended token, repeats under one key, and 25 races of twelve writes to one object.
- Killing the server in the middle of booking a rotation. Nothing was left, and the retry booked once.
- Restarting in another time zone, so that a display had opened or ended.
- The largest inputs: 200 objects, 100 long materials each, 2,000 cases, 26 years and 50 turns. The
  slowest took 3 s by itself.

### Bugs
1. **Some blank characters still make a name new** (minor, since they're rare).
   - Input: register the accession number `"T.1"`, and then `"T.1\u2800"`, which ends in a braille
     blank. Add the materials `"wool"` and `"wool\u2800"`. Book an object that's kept away from the
     first with one that's made of the second.
   - Right answer: 400 for both names with the blank. NOTES.md says that a name is refused if it has
     an unseen character, or any space but single ordinary ones between its words.
   - What happened: the second object got 201, and so has an allowance of its own. The material got
     204, and the booking 201, where plain `"wool"` gets 409. A case's name is accepted too. So are
     names that end in U+1D159 (a null notehead), or in U+FFFC, which stands for a picture in pasted
     text and is often drawn as nothing.

### For the owner to decide
Each was seen, and could hurt a user. README.md or NOTES.md names all but the last.

1. **A display that has been lit can't be dimmed,** though the ticket makes no such exception. A
   shawl is booked from today for 160 hours at 50 lux, and its allowance is lowered to 6,000. Setting
   37 gets 409 `already_opened`. A running turn can't be closed by itself either, so mending one
   means closing its whole rotation. This is the open question in NOTES.md.
2. **A mistaken brightening of a lit display can't be undone, even if it has ended.** A display that
   ended yesterday, after 8 hours at 50 lux, was set to 300. Its object's used light went from 400 to
   2,400, though it had no more. Setting 50 again got 409, and voiding the entry 404. Nothing records
   the old brightness or who changed it. Should an ended display be refused?
3. **Names that look alike are separate.** "T.1", "T. 1" and "Т.1" with a Cyrillic Т are three
   objects. An object that's kept away from "wool" was booked with one made of "wооl", with Cyrillic о's.
4. **An admin can assess,** by adding a conservator's account and using its token. The record names
   only that account.
5. **Closed days are the curator's word.** An object with an allowance of 0 was booked at 300 lux for
   one Monday, in a week with 0 hours on Mondays.
6. **A very large rotation may not get through while others are booking.** One of 200 objects and 50
   turns over 26 years takes about 2 s alone. It took up to 10 s while a colleague booked an unrelated
   display each second. With 100 materials of 60 characters for each object, mostly Chinese, it takes
   3 s alone, and got 503 on both tries while others booked. It isn't counted as a bug, since that's the
   server library's limit on holding up other writes. One of 30 objects and 20 turns wasn't slowed.

## 2027-01-07, at 412f82f
This looked where the review above didn't. It found two minor bugs, both in names, and none in checks,
bookings, rotations or changes of brightness.

### What was tried
All of it was sent to the built server, on Postgres.

- The reasons and splits of 1,200 random checks, against a separately written model and a search of
  every division.
- Two copies of the server on one database: 24 callers at once, and one key sent to both, by another
  curator, with another body and after a refusal.
- Cutting the database's connections 56 times during 720 writes. Each was retried under its key, and
  all the light came out exact.
- Upgrading databases that two earlier builds had filled (fac8974 and 3078f87), and restoring a
  `pg_dump`. Their displays could then be changed, and their light added up.
- A museum of 300,000 objects, 1,900 cases and 15,000 displays, where no check, list or booking that
  was timed took a second. A page of 20 of the largest rotations, with long Chinese materials, took 9 s.
- Names in many scripts, control characters in titles and notes, odd decimals, paging and filters, 300
  replacements of a case, and README.md's example.

### Bugs
1. **An accession number with a Turkish ı can be registered again in capitals** (minor).
   - Input: register `"Kazı.12"`, and then `"KAZI.12"`, which is the same word in capitals. Give each
     15,000 lux-hours a year, and book each for 160 hours at 93 lux in 2041.
   - Right answer: 409 `number_taken` for the second, as there is for `"Kazi.13"` and `"KAZI.13"`, or
     `"İzmir.3"` and `"izmir.3"`. NOTES.md says that numbers are unique, whatever their case.
   - What happened: both got 201, and so did both bookings. So the one object is cleared for 29,760
     lux-hours that year, and each record shows 14,880.
2. **A material with the ligature ĳ is accepted, beside its plain spelling** (minor, since it's rare).
   - Input: add the materials `"ijzer"` (Dutch for iron) and `"ĳzer"`, which begins with U+0133. Book
     an object that's kept away from the first with one that's made of the second.
   - Right answer: 400 for the second name, as there is for `"ﬂax"`. NOTES.md says that materials are
     named with no ligatures.
   - What happened: the material got 204, and the booking 201, where plain `"ijzer"` gets 409.

### For the owner to decide
Each was seen, and could hurt a user. README.md or NOTES.md gives the rule behind each.

1. **One conservator can erase another's warning without knowing it.** One reads an assessment, and
   a second then adds wool to its `keep_away_from`. The first saves their copy with a lower allowance,
   and gets 204. A booking beside wool, which had got 409, now gets 201. The replaced assessment isn't
   kept. Should a save from an old copy be refused, or the old ones be kept?
2. **An object that's found to be in danger can't be rehoused until tomorrow.** A conservator records
   that it's harmed by its neighbor in a running display. The earliest that this can be closed is
   today, so booking the object into an empty case from today gets 409 `object_booked`.
3. **A display that loses its clearance is easy to miss.** That conservator got a bare 204, nobody is
   notified, and the list can't be narrowed to such displays. `?is_cleared=false` is ignored.
4. **Light that's entered under a short year counts for nothing in the year that was meant.** 15,000
   lux-hours with `"year": 27` got 201. The object was then booked for 14,800 of its 15,000 in 2027.
5. **A display over New Year can have two allowances in one stretch.** An object with 15,000 a year
   was cleared for 29,600 in the 74 days from 2044-11-25.
6. **A mistyped accession number can't be corrected,** since no route changes or removes an object.
   Registering the right number makes a second object, with none of the first one's light or bookings.
7. **A split can leave out an object that there's room for.** Two alike cases hold 30 to 70%. Object 1
   takes 30 to 70% and avoids wool, 2 takes 30 to 40%, 3 takes 30 to 70% and is made of wool, and 4
   takes 50 to 60% and avoids wool. The split is [1, 2] and [3], with 4 left out, though [1, 4] and
   [2, 3] each suit either case. An object was needlessly left out in 3 of 941 random splits.
