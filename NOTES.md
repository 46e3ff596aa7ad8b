# Notes

## Open questions
SPEC.md leaves these open. Each says what the program does until the owner decides.

- **What is "that year"?** A calendar year. A display that runs over New Year has to fit each year's
  allowance by itself. So an object can get two allowances in twelve months, which a rolling year
  wouldn't permit.
- **Do only earlier displays count?** No. Displays that are booked for later in the year count too,
  or booking the spring after the autumn could overspend the allowance.
- **What if a conservator's records change after a display is booked?** The record is always
  accepted, since it's a fact about the object. The display stays booked, but is no longer shown as
  cleared, and says why. Nobody is notified.
- **May light from a loan be removed?** Yes, by a conservator, since a mistaken entry can't be told
  from a true one. The entry isn't kept. So rule 7 covers only the displays that are booked here.
- **Is an admin trusted?** Yes. An admin's own token can't assess or book, but an admin can issue a
  token for any account, and could then act as a conservator despite rule 3. The record then
  names that conservator.
- **How is an account closed?** By issuing it a token and throwing that away. No route lists the
  accounts, so any that were added with a leaked `ADMIN_TOKEN` have to be found in the database.
- **Do accession numbers have a format?** No. So "T.1", "T 1" and "Т.1" with a Cyrillic Т are three
  objects, each with its own allowance. Materials that look alike across alphabets are separate too.
- **Whose word are the open hours?** The curator's. The museum's own aren't recorded, so a display
  that's booked with no open hours is charged no light.
- **Does size matter?** The spec doesn't mention it, so whether the objects fit in a case isn't
  checked.

## Rules that must always hold
1. The humidity range that I'm given for a case lies within the range of every object in it.
2. No object is cleared for more light than is left of its allowance, in any year of the exhibition.
3. An object is never cleared without an assessment, and only a conservator can give it one.
4. An object never shares a case with a material that it must be kept away from, whether that's in
   another object or in the case itself.
5. If a case would suit my group, I'm told of it.
6. No case and no object is booked for two displays on the same day.
7. Light that an object has already had on display is never forgotten.

## Other rules
- Everyone who is signed in works for the one museum, and may read all of its objects, cases and
  displays. An admin can't assess or book.
- An object's own materials don't count against it. Harm has a direction, but one direction is
  enough to separate a pair.
- An assessment doesn't expire. A new one replaces the last, which isn't kept.
- A case's lighting has a dimmest setting of at least 1 lux, so an object whose allowance is spent
  isn't offered a dark case.
- A case holds one display at a time, and a display's first and last days both count. To change its
  group or its settings, cancel it or close it, and book another.
- The same weekly hours apply throughout a display. Holidays are charged as open days.
- A display can't be booked to start before today, though past dates can be checked. A conservator
  enters earlier light as an exposure, which may be over the allowance.
- From its first day, a display can't be cancelled, and can't be closed earlier than today. So its
  days until then stay charged, even if the objects were never installed.
- A display that has lost its clearance keeps its case, its objects and its light until a curator
  cancels it or closes it.
- Accession numbers are unique, whatever their case. Materials are named in lower case, with ss for
  ß, σ for ς and no ligatures, and have to be on the museum's list.
- An accession number, or the name of a material or a case, is refused if it has an unseen
  character (even a joiner), an accent that's detached from its letter (it has to be in NFC), or any
  space but single ordinary ones between its words.
- Objects, cases and materials aren't deleted. A case is retired by taking it out of service.
- `GET /healthz` says that the server is up, and doesn't ask the database.
- A group has at most 200 objects, a list of materials 50, and the museum 2,000 cases. A display's
  last year is at most 25 after its first. An allowance or an exposure is at most a billion
  lux-hours.
