# Notes

## Open questions
None.

## Rules that must always hold
1. A person counts in only one wing at a time, and in none while on break or absent.
2. A trainee counts only while a qualified supervisor is on the same wing, and nobody counts on a
   day for which they have no qualification.
3. No shortage is missed, even if it lasts one minute, and totals are exact staff minutes.
4. A suggestion, or anything accepted with `only_if_safe`, never makes any wing lack more staff or
   more supervisors in any minute, even when requests come at once.
5. A suggested break never leaves a wing with fewer staff than it needs. If two people ask for a safe
   break, move or correction at once, they can't both get it when the wing can spare only one.
6. A wing whose need isn't known is never shown as covered.
7. An aide changes only their own breaks and moves.
8. When a new move is accepted with `only_if_safe`, the person is then on that wing in every minute
   of it.
9. Whoever could help in a minute, and can be spared, has an offer for it.
10. A break plan is recorded whole or not at all, and never makes any wing lack more staff or more
    supervisors in any minute, even when requests come at once.
11. If nothing has changed, a proposed plan is accepted, and then every helper is on the wing that
    they relieve throughout that break.
12. Every shift that's owed a break is in exactly one of a plan's lists, and is unplaced only if no
    time and helper fit at its turn.
13. A move only changes with a break if it was recorded as that break's relief.
14. A request that's refused changes nothing.
15. Once a token's revocation or replacement has been answered, nothing more is changed with it,
    through any copy of the server.
16. Deleting a break never makes any wing lack more staff or more supervisors in any minute, even when
    requests come at once.

## Other rules
- One database is one home.
- A rule or a bed count holds until the wing's next one. A second for the same minute replaces it.
  So a bed count never goes stale, and a rule holds around the clock: a home that only enters night
  shifts has to ask for one night at a time, or the days count as shortages.
- A wing needs the largest of: its residents over `residents_per_staff`, rounded up; `min_staff`; and
  `min_supervisors`. Supervisors count among the staff. An empty wing needs nobody, whatever its
  rule's minimums are.
- The staff who are missing are the larger of the shortfall in staff and that in supervisors, not
  their sum.
- There are three grades: trainee, aide and supervisor. Unsupervised trainees count as missing, so a
  wing that needs three and has two trainees is three short, though one supervisor would cover it.
- A wing is unchecked until it has both a rule and a bed count. Those minutes are totaled apart from
  shortages, and nobody is suggested away from it.
- A qualification runs from the start of `valid_from` to the end of `valid_through` in `TIME_ZONE`,
  so it can lapse during a shift. The highest one held counts. A person's `role` only says what they
  may change. Zones are built into the program, so a change in the law on clocks needs a new build.
- Departures may overlap. A break or an absence beats a move, and among moves the last one recorded
  wins, so someone on loan can be called on to a third wing, or back to their own. Correcting a
  move's times doesn't make it the last one.
- An absence that ends when its shift does follows a correction of that end, however it came to end
  then. So one follows even if the shift was first cut back to meet it. Breaks and moves never follow.
- A shift can't be shortened past any other departure, or so far that such an absence has no minutes.
  It can't be given to someone else. Deleting it deletes its departures.
- The wing where someone is due can spare them in a minute exactly when its need is known; without
  them, the people who count are at least the staff that it needs; and they aren't a supervisor in
  that minute, or it has all the supervisors that it needs without them. That's the test even if they
  don't count there or are already down as away. It decides break times, offers, `only_if_safe` and
  `unsafe_times`. So a wing that's reported as short of a supervisor can still spare an aide.
- A minute of a move is unsafe if the person is down for a break or an absence in it, whichever wing
  the move is to.
- Correcting a departure is judged only by the minutes that it adds or cuts:
  - An added minute is judged as it would be in a new break, move or absence.
  - A minute cut from a break or an absence is safe.
  - A minute cut from a move is unsafe if the person is then due on another wing, and the move's wing
    can't spare them.
  - As an exception, a minute in which a later recorded move overrides the corrected move is safe.
- The 400 for `only_if_safe` in a URL comes right after 401, so it's given even to someone who may not
  make that change. Reads, and writes about people or wings, ignore it there.
- A correction gets 409 `unsafe` only if nothing else refuses it, so someone who may not change the
  record gets 404, safe or not.
- Aides may correct or delete any of their own breaks and moves, even past ones or those that a
  coordinator gave them. Deleting is never refused as unsafe, and nor is correcting anything but a
  departure.
- The best break is the one nearest the middle of the shift, or the earlier of two. Only a break plan
  looks at the breaks that someone already has.
- A proposal's window starts no earlier than the current minute, and that also decides who's owed a
  break. Its 400s are judged on the window as it was sent, and come before 409 `window_over`.
- A plan owes a shift a break if its person is on a wing at some time in the window, it lasts at least
  `min_shift_minutes`, and it has no single break of at least `minutes`, in the window or outside it.
  An absence isn't a break, and nor are two shorter breaks that meet.
- Owed shifts are planned by earliest end and then lowest id, each as if the plan so far were recorded:
  - A break lasts `minutes`, inside the window and outside the shift's first and last hour, while the
    person is on a wing throughout. If there's no such time, the reason is `no_time`. Any other
    unplaced shift is `no_cover`, even if it's only full, or its person is busy relieving others.
  - It takes the earliest time that's safe without relief, or else the earliest that's safe with it.
  - Relief is one other person, moved for exactly the break, to the wing where the resting person is
    due at its start. The move, and then the break, must each pass `only_if_safe`. The lowest shift id
    wins, and a helper may be in their own first or last hour.
  - Nobody has two things at once in a plan. A shift that has reached 100 departures, counting the
    plan's, gets neither a break nor a move.
- A plan that's taken may have any lengths, wings and times, even past ones. It gets 400 if it gives one
  person two things at once, even under two of their shifts. Otherwise the first item that fails
  decides, by the first of these:
  - Its shift is unknown (404), or it doesn't end after it starts (400).
  - Its shift has a break at least that long, counting earlier items (409 `has_break`).
  - Its move, and then its break, would be refused by itself with `only_if_safe`. The message for
    `unsafe` has the resting person's shift id, even if it's the move that's unsafe.
- A proposal can be sent back as it came, since its `unplaced` is ignored, as names are. That body may
  have 4 MiB, where other routes allow 64 KiB.
- A break that's taken from a plan with relief has that move's id as `relief_id`. Other departures
  leave the field out, as do planned breaks from before it existed.
  - When a coordinator deletes the break, the relief goes too only if cutting every minute from it is
    safe, judged as a correction with the break already gone. Otherwise it stays as an ordinary move.
    So it stays if its wing's need isn't known. Deleting the break's shift always deletes it.
  - When a coordinator corrects the break, the relief gets its start and end, even if the break's own
    don't change. The move keeps its id, wing and place, and has to stay inside the helper's shift (409).
  - Each of those two corrections is judged as if the other had been made. `unsafe_times` has the
    minutes that are unsafe in either, in order, with those that meet joined.
  - An aide's correction of their own break is made and judged alone, and the break keeps its
    `relief_id`. If they delete it, the relief stays as an ordinary move.
  - Correcting the move leaves the break alone, and it's still the relief. Once the move is deleted,
    by anyone or with its shift, the break has no `relief_id`.
- Cover is offered where it lessens the shortfall in staff or in supervisors, so an offer can save 0
  staff minutes and still put someone on an unattended wing. Those that save the most come first,
  then the longest. Only single moves are offered, and walking between wings takes no time.
  People who are off duty aren't offered.
- People and wings are never deleted or changed. Give a closed wing 0 occupied beds. Revoke a
  leaver's token and delete their future shifts, or they still count and are offered as cover.
- Revoking or replacing a token waits for its holder's writes that have begun saving. Their other writes
  get 401, even if they were sent first. A read that's under way may finish.
- The admin's only token is `ADMIN_TOKEN`, so replacing or revoking it gets 409.
- A shift lasts at most 48 hours and has at most 100 departures. At that limit, one has to be deleted
  before an absence can be recorded. A report covers at most 35 days. A name has at most 100
  characters, and a number of beds or staff is at most 10,000.
- `/healthz` doesn't check the database.
