# Reviews

## 2027-01-07, at f61a6d7
One minor bug, in names. None was found in checks, bookings, rotations or changes of brightness.

### What was tried
All of it was sent to the running server, on Postgres.

- 9,600 random steps against a separately written model: checks, bookings, rotations, dimming,
  brightening, closing, cancelling, and conservators' changes, from today and over New Year. The
  replies, objections and used light all agreed.
- Dates from year 0 to 9999, odd numbers and ids, misspelled and doubled fields, and materials such
  as `null`, `a,b` and `{x}`.
- Strangers, an ended token, repeats under one key, and 25 races of twelve writes to one object.
- Killing the server in the middle of booking a rotation. Nothing was left, and the retry booked once.
- Restarting in another time zone, so that a display had opened or ended.
- The largest inputs: 200 objects, 100 long materials each, 2,000 cases, 26 years and 50 turns. The
  slowest took 3 s by itself.

### Bugs
1. **Some blank characters still make a name new** (minor, since they're rare).
   - Input: register the accession number `"T.1"`, and then `"T.1\u2800"`, which ends in a braille
     blank. Add the materials `"wool"` and `"wool\u2800"`. Book an object that's kept away from the
     first with one that's made of the second.
   - Right answer: 400 for both names with the blank. NOTES.md says that a name is refused if it has
     an unseen character, or any space but single ordinary ones between its words.
   - What happened: the second object got 201, and so has an allowance of its own. The material got
     204, and the booking 201, where plain `"wool"` gets 409. A case's name is accepted too. So are
     names that end in U+1D159 (a null notehead), or in U+FFFC, which stands for a picture in pasted
     text and is often drawn as nothing.

### For the owner to decide
Each was seen, and could hurt a user. README.md or NOTES.md names all but the last.

1. **A display that has been lit can't be dimmed,** though the ticket makes no such exception. A
   shawl is booked from today for 160 hours at 50 lux, and its allowance is lowered to 6,000. Setting
   37 gets 409 `already_opened`. A running turn can't be closed by itself either, so mending one
   means closing its whole rotation. This is the open question in NOTES.md.
2. **A mistaken brightening of a lit display can't be undone, even if it has ended.** A display that
   ended yesterday, after 8 hours at 50 lux, was set to 300. Its object's used light went from 400 to
   2,400, though it had no more. Setting 50 again got 409, and voiding the entry 404. Nothing records
   the old brightness or who changed it. Should an ended display be refused?
3. **Names that look alike are separate.** "T.1", "T. 1" and "Т.1" with a Cyrillic Т are three
   objects. An object that's kept away from "wool" was booked with one made of "wооl", with Cyrillic о's.
4. **An admin can assess,** by adding a conservator's account and using its token. The record names
   only that account.
5. **Closed days are the curator's word.** An object with an allowance of 0 was booked at 300 lux for
   one Monday, in a week with 0 hours on Mondays.
6. **A very large rotation may not get through while others are booking.** One of 200 objects and 50
   turns over 26 years takes about 2 s alone. It took up to 10 s while a colleague booked an unrelated
   display each second. With 100 materials of 60 characters for each object, mostly Chinese, it takes
   3 s alone, and got 503 on both tries while others booked. It isn't counted as a bug, since that's the
   server library's limit on holding up other writes. One of 30 objects and 20 turns wasn't slowed.
