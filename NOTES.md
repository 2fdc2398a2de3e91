# Notes

## Open questions
None.

## Rules that must always hold
1. A person counts in only one wing at a time, and in none while on break or absent.
2. A trainee counts only while a qualified supervisor is on the same wing, and nobody counts on a
   day for which they have no qualification.
3. No shortage is missed, even if it lasts one minute, and totals are exact staff minutes. A wing whose
   need isn't known is never shown as covered.
4. None of these ever makes any wing lack more staff or more supervisors in any minute, even when
   requests come at once: a suggestion, anything accepted with `only_if_safe`, a break plan, and deleting
   a break. So two people can't both get a safe break, move or correction when the wing can spare only
   one. Nor does a suggested break ever leave a wing with fewer staff than it needs.
5. Once a new move is accepted with `only_if_safe` or as a plan's relief, the person is on that wing in
   every minute of it. A proposed plan is accepted if nothing has changed.
6. Whoever could help in a minute, and can be spared, has an offer for it.
7. Every shift that's owed a break is in exactly one of a plan's lists, and is unplaced only if no
   time and helper fit at its turn.
8. A move only changes with a break if it was recorded as that break's relief.
9. A request that's refused changes nothing, so a break plan is recorded whole or not at all.
10. An aide changes only their own breaks and moves.
11. Once a token's revocation or replacement has been answered, nothing more is changed with it,
    through any copy of the server.

## Other rules

### Wings and people
- One database is one home.
- A rule or a bed count holds until the wing's next one. A second for the same minute replaces it.
  So a bed count never goes stale, and a rule holds around the clock: a home that only enters night
  shifts has to ask for one night at a time, or the days count as shortages.
- A wing with residents needs the largest of: its residents over `residents_per_staff`, rounded up;
  `min_staff`; and `min_supervisors`.
- The staff who are missing are the larger of the shortfall in staff and that in supervisors, not
  their sum. A wing that needs three and has just two trainees is three short, though one supervisor
  would cover it. Unchecked minutes are totaled apart from shortages.
- A qualification runs from the start of `valid_from` to the end of `valid_through` in `TIME_ZONE`,
  so it can lapse during a shift. The highest one held counts. A person's `role` only says what they
  may change. Zones are built into the program, so a change in the law on clocks needs a new build.
- People and wings are never deleted or changed. Give a closed wing 0 occupied beds. Revoke a
  leaver's token and delete their future shifts, or they still count and are offered as cover.
- A read that's under way when its token ends may finish. Replacing or revoking the admin's token gets 409.

### Shifts and departures
- A shift can't be given to someone else. Deleting it deletes its departures.
- Departures may overlap, so someone on loan can be called on to a third wing, or back to their own.
  Correcting a move's times doesn't make it the last one recorded.
- An absence follows its shift's end however it came to end then, even if the shift was first cut back
  to meet it. Breaks and moves never follow.
- A wing has to be able to spare someone even if they don't count there. A move to any wing, even the
  one where the person is due, is unsafe while they're away.
- In a correction:
  - An added minute is judged as it would be in a new break, move or absence.
  - A minute cut from a break or an absence is safe.
  - A minute cut from a move is unsafe if the person is then due on another wing, and the move's wing
    can't spare them.
  - As an exception, a minute in which a later recorded move overrides the corrected move is safe.
- A correction gets 409 `unsafe` only if nothing else refuses it, so someone who may not change the
  record gets 404, safe or not. Nothing but a departure or a plan is ever refused as unsafe.
- The 400 for `only_if_safe` in a URL comes right after 401, so it's given even to someone who may not
  make that change.
- Aides may correct or delete any of their own breaks and moves, even past ones or those that a
  coordinator gave them.

### Suggestions
- Of two breaks that are equally near the middle of the shift, the earlier is the best. Only a break
  plan looks at whether someone has already had a break.
- Cover is offered where it lessens the shortfall in staff or in supervisors, so an offer can save 0
  staff minutes and still put someone on an unattended wing. Only single moves are offered, and walking
  between wings takes no time. People who are off duty aren't offered.

### Break plans
- A proposal's 400s are judged on the window as it was sent, and come before 409 `window_over`. All
  else goes by what's left of the window.
- A plan owes a shift a break if its person is on a wing at some time in the window, it lasts at least
  `min_shift_minutes`, and it has no single break of at least `minutes`, in the window or outside it.
  An absence isn't a break, and nor are two shorter breaks that meet.
- Owed shifts are planned by earliest end and then lowest id, each as if the plan so far were recorded:
  - A break lasts `minutes`, outside the shift's first and last hour, while the person is on a wing
    throughout. A shift that has such a time and is still unplaced is `no_cover`, even if it's only
    full, or its person is busy relieving others.
  - Relief is one other person, moved for exactly the break, to the wing where the resting person is
    due at its start. The lowest shift id wins, and a helper may be in their own first or last hour.
  - A shift that has reached 100 departures, counting the plan's, gets neither a break nor a move.
- A plan that's taken may have any lengths, wings and times, even past ones. One person's two things at
  once get 400 even under two of their shifts. An item is refused for the first of these:
  - Its shift is unknown (404), or it doesn't end after it starts (400).
  - Its shift has a break at least that long, counting earlier items (409 `has_break`).
  - Its move, and then its break, would be refused by itself with `only_if_safe`. The message for
    `unsafe` has the resting person's shift id, even if it's the move that's unsafe.
- The names and `unplaced` in a plan that's taken are ignored.

### Reliefs
- A departure with no relief leaves `relief_id` out.
- A relief gets its break's start and end at a coordinator's correction, even if the break's own don't
  change. It keeps its id, wing and place among the helper's moves. If those times are outside the
  helper's shift, the correction gets 409.
- A move is still its break's relief after either has been corrected alone, until the move or its shift
  is deleted.
- A relief outlasts its deleted break if its wing's need isn't known.

### Sizes
- A shift lasts at most 48 hours and has at most 100 departures. At that limit, one has to be deleted
  before an absence can be recorded.
- A report covers at most 35 days.
- A name has at most 100 characters, and a number of beds or staff is at most 10,000.
- A plan's body may have 4 MiB, and any other body 64 KiB.
