# Notes

## Open questions
SPEC.md leaves these open. Each says what the program does until the owner decides.

- **What is "that year"?** A calendar year. A display that runs over New Year has to fit each year's
  allowance by itself. So an object can get two allowances in twelve months, which a rolling year
  wouldn't permit.
- **Do only earlier displays count?** No. Displays that are booked for later in the year count too,
  or booking the spring after the autumn could overspend the allowance.
- **What if a conservator's records change after a display is booked?** The record is always
  accepted, since it's a fact about the object. The display stays booked, but is no longer shown as
  cleared, and says why. Nobody is notified.
- **Does size matter?** The spec doesn't mention it, so whether the objects fit in a case isn't
  checked.

## Rules that must always hold
1. The humidity range that I'm given for a case lies within the range of every object in it.
2. No object is cleared for more light than is left of its allowance, in any year of the exhibition.
3. An object is never cleared without an assessment, and only a conservator can give it one.
4. An object never shares a case with a material that it must be kept away from, whether that's in
   another object or in the case itself.
5. If a case would suit my group, I'm told of it.
6. No case and no object is booked for two displays on the same day.
7. Light that an object has already had on display is never forgotten.
