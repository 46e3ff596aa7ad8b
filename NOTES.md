# Notes

## Rules that must always hold
1. The humidity range that I'm given for a case lies within the range of every object in it.
2. No check, booking or brightening clears an object for more light than is left of its allowance,
   in any year of the exhibition.
3. An object is never cleared without an assessment, and only a conservator can give it one.
4. An object never shares a case with a material that it must be kept away from, whether that's in
   another object or in the case itself.
5. If a case would suit my group, I'm told of it.
6. No case and no object is booked for two displays on the same day.
7. Light that an object has already had on display is never forgotten, and once a display has ended,
   its brightness and the light charged for it never change.
8. Light that a conservator has entered never vanishes from the record, and if it's void I can see
   who voided it and when.
9. An object's used light is exactly its displays' light plus its entries that aren't void, wherever
   it's counted.
10. A token that has been ended never works again, and no list gives away a token or its hash.
11. A request that's refused changes nothing, and a change is made whole or not at all. That goes for
    every turn of a rotation that's booked, cancelled or closed, and for every object and year of a
    display whose brightness is changed.
12. Each day of a booked rotation belongs to exactly one turn. Every turn that's planned or booked
    keeps every rule of a display, with the light of all the turns counted together.
13. No turn is planned shorter than it could be, and no alternate is passed over that could have
    taken the turn.
14. An accession number can't be registered again by writing it in capitals or in small letters.

## Other rules
### Accounts
- An account whose token has been ended stays listed, all that it recorded stands, and a new token
  lets it in again.
- A write that's still arriving when its token is ended or replaced is refused. One that's already
  being saved may finish, and a read or a check that was signed in just before may be answered.
- `GET /healthz` says that the server is up, and doesn't ask the database.

### Names
- A name has one spelling:
  - An accession number, or the name of a material or a case, has to be plain. It's refused if it has
    an unseen character (even a joiner), one of six blanks (U+2800, U+FFFC, U+13441, U+13442, U+16FE4
    and U+1D159), an accent that's detached from its letter (it has to be in NFC), or any space but
    single ordinary ones between its words. A case whose stored name isn't plain has to be given a
    plain one when it's next changed.
  - A name is folded by putting it in lower case, with ss for ß, σ for ς and its Latin ligatures
    spelled out. ĳ, ǆ, ǉ, ǌ and ǳ are ligatures, like ﬂ. æ and œ are letters of their own, and ²
    isn't 2. A new material is refused unless it's already folded.
  - Two accession numbers are the same if they fold alike. In a number, though not in a material, i,
    ı, I and İ also count as one letter, and í is another. That holds against stored numbers too, so
    a stored "Rĳk.1" blocks "Rijk.1".

### Assessments and cases
- An assessment doesn't expire, and one that has been replaced isn't kept.
- An object's own materials don't count against it. Harm has a direction, but one direction is
  enough to separate a pair.
- A case's lighting has a dimmest setting of at least 1 lux, so an object whose allowance is spent
  isn't offered a dark case.
- A conservator's change is accepted even if it makes a display unsafe. The display then reads as not
  cleared, and says why. It keeps its case, its objects and its light until a curator dims, cancels
  or closes it.

### Light
- A year is a calendar year, and displays that are booked for later in it count too.
- An entry of light may be over the allowance.
- Any conservator may void an entry, but not a display's own. A void entry can't be voided again or
  restored.
- A change of brightness alters the display's entries in place, so they keep their `id` and
  `recorded_by`. The old brightness, and who changed it, aren't kept.

### Displays
- A display's first and last days both count. To change its group or its humidity, cancel it or close
  it, and book another.
- A display can't be booked to start before today, though past dates can be checked. A conservator
  enters earlier light.
- Once a display has opened, its days up to today stay charged, even if the objects were never
  installed.
- A display has been lit once it has had a day with open hours, and today counts. Each turn of a
  rotation goes by its own days. Dimming a lit display gets `not_cleared`, and not `already_opened`,
  if the case can't give that brightness either.

### Rotations
- A rotation's `object_ids` has to be sent, even if it's empty. An unregistered object is refused
  under the field that names it, and under `alternates` if both have one.
- Planning stops at the first day that no alternate can take, even if later days could be covered.
  So a plan gets `too_many_turns` only if an alternate could take a 51st turn.
- Cancelling or closing a turn gets `part_of_rotation` whatever its dates are, and even if it has
  lost its clearance.
- A rotation keeps only its turns. Its alternates, `changeover_day` and `min_days` aren't stored.
