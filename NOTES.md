# Notes

## Open questions
- **Should other characters that stand for several letters count as those letters?** The Latin
  ligatures that Unicode spells out do. Arabic ones such as U+FEFB, the Catalan ŀ and the numeral Ⅳ
  don't, so each makes a material or an accession number new. Unicode's rule for all of them would
  also make "T.1²" the same as "T.12", which the owner has ruled out.

## Rules that must always hold
1. The humidity range that I'm given for a case lies within the range of every object in it.
2. No object is cleared for more light than is left of its allowance, in any year of the exhibition.
3. An object is never cleared without an assessment, and only a conservator can give it one.
4. An object never shares a case with a material that it must be kept away from, whether that's in
   another object or in the case itself.
5. If a case would suit my group, I'm told of it.
6. No case and no object is booked for two displays on the same day.
7. Light that an object has already had on display is never forgotten.
8. Light that a conservator has entered never vanishes from the record, and if it's void I can see
   who voided it and when.
9. An object's used light is exactly its displays' light plus its entries that aren't void, wherever
   it's counted.
10. A token that has been ended never works again, and no list gives away a token or its hash.
11. A rotation is booked, cancelled or closed whole or not at all, and each of its days always
    belongs to exactly one turn.
12. Every turn that's planned or booked keeps every rule of a display, with the light of all the
    turns counted together.
13. No turn is planned shorter than it could be, and no alternate is passed over that could have
    taken the turn.
14. Brightening a display never takes an object over its allowance, in any year.
15. A change of brightness is made for all of the display's objects and years, or for none.
16. Once a display has ended, its brightness and the light charged for it never change.
17. An accession number can't be registered again by writing it in capitals or in small letters.
18. A request that's refused changes nothing.

## Other rules
- Everyone who is signed in works for the one museum, and may read all of its objects, cases and
  displays, and list its accounts. An admin can't assess or book.
- An admin is trusted. An admin can issue a token for another account, and could then act as a
  conservator despite rule 3. The record then names that conservator.
- An admin shuts an account out by ending its token. The account stays listed, all that it recorded
  stands, and a new token lets it in again. Account 1 can't be shut out.
- A write that's still arriving when its token is ended or replaced is refused. One that's already
  being saved may finish, and a read or a check that was signed in just before may be answered.
- A year is a calendar year. A display that runs over New Year has to fit each year's allowance by
  itself, and displays that are booked for later in a year count too.
- A conservator's change is always accepted. A display that it makes unsafe stays booked, but reads
  as not cleared, and says why. Nobody is notified.
- Any conservator may void an entry of light, but not a display's own. A void entry stays listed and
  counts for nothing. It can't be voided again or restored, so the light is entered afresh.
- An entry of light that's already stored under a year before 1000 stays listed, shows in that year's
  light, and can be voided.
- Whether the objects fit in a case isn't checked.
- An object's own materials don't count against it. Harm has a direction, but one direction is
  enough to separate a pair.
- An assessment doesn't expire, and one that has been replaced isn't kept.
- A case's lighting has a dimmest setting of at least 1 lux, so an object whose allowance is spent
  isn't offered a dark case.
- A case holds one display at a time, and a display's first and last days both count. To change its
  group or its humidity, cancel it or close it, and book another.
- A display has been lit once it has had a day with open hours, and today counts. Until it ends,
  dimming it then gets 409 `already_opened`, or `not_cleared` if the case can't give that brightness
  either. Each turn of a rotation goes by its own days.
- A display that has ended keeps its brightness even if it never had an open day.
- A change of brightness alters the display's entries of light in place, so they keep their `id` and
  `recorded_by`. The old brightness, and who changed it, aren't kept.
- The same weekly hours apply throughout a display. Holidays are charged as open days.
- A check or a booking is refused if its week has no open hours. Any other week is the curator's
  word, even if the dates fall only on its closed days. A display that's already stored with no open
  hours can still be shown, listed, cancelled and closed.
- A display can't be booked to start before today, though past dates can be checked. A conservator
  enters earlier light as an exposure, which may be over the allowance.
- From its first day, a display can't be cancelled, and can't be closed earlier than today. So its
  days until then stay charged, even if the objects were never installed.
- A display that has lost its clearance keeps its case, its objects and its light until a curator
  dims, cancels or closes it. If it's a rotation's turn, the whole rotation is cancelled or closed.
- A rotation's `object_ids` has to be sent, even if it's empty. An unregistered object is refused
  under the field that names it, which may be `alternates`.
- A plan gets `too_many_turns` only if an alternate could take a 51st turn. One that has 50 and then
  a day that none can take is answered with `uncovered_from`.
- Planning stops at the first day that no alternate can take, even if later days could be covered.
- Cancelling or closing a turn gets `part_of_rotation` whatever its dates are.
- A rotation keeps only its turns. Its alternates, `changeover_day` and `min_days` aren't stored.
- In an accession number, i, ı, I and İ count as one letter, though í is another. That holds against
  stored numbers too, and twins that are already stored both stay as they are.
- Materials are named in lower case, with ss for ß, σ for ς and no ligatures, and have to be on the
  museum's list. In a material, i and ı are different letters.
- ĳ, ǆ, ǉ, ǌ and ǳ are ligatures, like ﬂ, and in an accession number each counts as its letters. æ and
  œ are letters of their own, and ² isn't 2.
- Accession numbers have no format. So "T.1", "T 1" and "Т.1" with a Cyrillic Т are three objects,
  each with its own allowance. Materials that look alike across alphabets are separate too.
- An accession number, or the name of a material or a case, is refused if it has an unseen
  character (even a joiner), a blank one (U+2800, U+FFFC, U+13441, U+13442, U+16FE4 or U+1D159), an
  accent that's detached from its letter (it has to be in NFC), or any space but single ordinary ones
  between its words.
- Names that were stored before those rules on spelling stay as they are, and may get a twin. A case
  with such a name has to be given a plain one when it's next changed.
- Objects, cases and materials aren't deleted. A case is retired by taking it out of service.
- `GET /healthz` says that the server is up, and doesn't ask the database.
- A group has at most 200 objects, a list of materials 50, and the museum 2,000 cases. A display's
  last year is at most 25 after its first. An allowance or an exposure is at most a billion
  lux-hours.
