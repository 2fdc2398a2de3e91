# Notes

## Open questions
- **Does a rule apply by day too?** Here a wing's rule holds around the clock, until its next rule
  begins. A home that only enters night shifts has to ask for one night at a time, or the days count
  as shortages.
- **Which qualifications are there?** Here there are three grades: trainee, aide and supervisor. A
  trainee's supervisor has to be on the same wing.
- **Does an empty wing need anyone?** Here it doesn't, whatever its rule's minimums are.
- **Should people who are off duty be offered as cover?** Here they aren't, since nothing says who
  is available.

## Rules that must always hold
1. A person counts in only one wing at a time, and in none while on break or absent.
2. A trainee counts only while a qualified supervisor is on the same wing, and nobody counts on a
   day for which they have no qualification.
3. No shortage is missed, even if it lasts one minute, and totals are exact staff minutes.
4. A suggested move never creates a new shortage, or deepens one.
5. A suggested break never leaves a wing short. If two people ask for a safe break or move at once,
   they can't both get it when the wing can spare only one.
6. A wing whose need isn't known is never shown as covered.
7. An aide changes only their own breaks and moves.
