# Notes

## Open questions
- **May a wing that's short lend someone whom it wouldn't miss?** Here it may not. If West has four
  spare aides but lacks its supervisor, none is offered to an East that has nobody, or gets a safe
  break. The alternative is to allow whatever makes West no shorter and leaves someone who counts.
- **Should aides be able to change past breaks, or moves that a coordinator gave them?** Here they
  can, and the old record isn't kept, so deleting a break erases its shortage from the reports. The
  alternative is to leave those changes to coordinators.
- **Should moving or lengthening a break be checked?** Here it isn't, so a safe break can be
  stretched over the whole night with no warning. The alternative is `only_if_safe` and
  `unsafe_times` on `PATCH` too.
- **Should trainees count as missing when only their supervisor is?** Here they do. A wing that needs
  three and has two trainees is three short, though one supervisor would cover it.
- **Should a bed count go stale?** Here it never does, so a wing that was last counted as empty is
  covered for good. The alternative is to call it unchecked after a day or so.
- **Does a rule apply by day too?** Here a wing's rule holds around the clock, until its next rule
  begins. A home that only enters night shifts has to ask for one night at a time, or the days count
  as shortages.
- **Which qualifications are there?** Here there are three grades: trainee, aide and supervisor. A
  trainee's supervisor has to be on the same wing.
- **Does an empty wing need anyone?** Here it doesn't, whatever its rule's minimums are.
- **Should people who are off duty be offered as cover?** Here they aren't, since nothing says who
  is available.

## Rules that must always hold
1. A person counts in only one wing at a time, and in none while on break or absent.
2. A trainee counts only while a qualified supervisor is on the same wing, and nobody counts on a
   day for which they have no qualification.
3. No shortage is missed, even if it lasts one minute, and totals are exact staff minutes.
4. A suggested move never creates a new shortage, or deepens one.
5. A suggested break never leaves a wing short. If two people ask for a safe break or move at once,
   they can't both get it when the wing can spare only one.
6. A wing whose need isn't known is never shown as covered.
7. An aide changes only their own breaks and moves.
8. When a new move is accepted with `only_if_safe`, the person is then on that wing in every minute
   of it.

## Other rules
- One database is one home.
- A rule or a bed count holds until the wing's next one. A second for the same minute replaces it.
- A wing needs the largest of: its residents over `residents_per_staff`, rounded up; `min_staff`; and
  `min_supervisors`. Supervisors count among the staff.
- The staff who are missing are the larger of the shortfall in staff and that in supervisors, not
  their sum.
- A wing is unchecked until it has both a rule and a bed count. Those minutes are totaled apart from
  shortages, and nobody is suggested away from it.
- A qualification runs from the start of `valid_from` to the end of `valid_through` in `TIME_ZONE`,
  so it can lapse during a shift. The highest one held counts. A person's `role` only says what they
  may change. Zones are built into the program, so a change in the law on clocks needs a new build.
- Departures may overlap. A break or an absence beats a move, and among moves the last one recorded
  wins, so someone on loan can be called on to a third wing, or back to their own. Correcting a
  move's times doesn't make it the last one.
- A shift can't be shortened past one of its departures, or given to someone else. Deleting it
  deletes them.
- Leaving is safe only if the wing where the person is due is fully covered afterward. So nobody is
  let go from a wing that's already short, even if they don't count there or are already on a break.
- A minute of a move is unsafe if the person is down for a break or an absence in it, whichever wing
  the move is to.
- Correcting or deleting a record is never refused for being unsafe, and changes past reports too.
- The best break is the one nearest the middle of the shift, or the earlier of two. Nothing checks
  how many breaks someone has had.
- Cover is offered where it lessens the shortfall in staff or in supervisors, so an offer can save 0
  staff minutes and still put someone on an unattended wing. Those that save the most come first,
  then the longest. Only single moves are offered, and walking between wings takes no time.
- People and wings are never deleted or changed. Give a closed wing 0 occupied beds. Revoke a
  leaver's token and delete their future shifts, or they still count and are offered as cover.
- The admin's only token is `ADMIN_TOKEN`, so replacing or revoking it gets 409.
- A shift lasts at most 48 hours and has at most 100 departures. At that limit, one has to be deleted
  before an absence can be recorded. A report covers at most 35 days. A name has at most 100
  characters, and a number of beds or staff is at most 10,000.
- `/healthz` doesn't check the database.
