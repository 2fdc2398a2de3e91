# Reviews

## 2027-01-08, at d9913ff

**No bug was found.** I read all of the program, and tried these on what `stet build` writes:
- A relieved break slipped to each end of its shift, and over its helper's own break and other reliefs.
- Strangers, aides reaching for other people's breaks and reliefs, and a forged `relief_id`.
- Odd names, times, numbers and JSON, paging of every list, and qualifications in five time zones, four
  of them on a day when the clocks change.
- Repeats and reused idempotency keys, and killing the server while it takes a plan. Each plan was
  recorded whole and once.
- 2,700 safe writes and deletions, up to 20 at once, through two copies of the server. None got a 500,
  no relief was left at another time than its break, and the nights with no deletion stayed covered.
- 20 wings and 100 on duty: three years of history, 100 callers at once, a bed count every minute, and
  full shifts. The slowest report, with about 600,000 short periods, took 6.4 s.

### For the owner to decide

I saw each of these. They follow the rules as written, but could hurt someone, the worst first. Unless
it says otherwise, the night has Ann, Bob and Sue on Oak and Cy alone on Ash. Its plan has been taken,
so Cy's break is from 02:30 to 03:00, with Ann as relief.

1. **Deleting a break can now leave a wing short, with no warning.** Should it warn, or take
   `only_if_safe`?
   - Cy goes home at 02:30, and Ann's relief is safely stretched to 07:00. A coordinator deletes the
     break that Cy never took. That gets 204, all of Ann's move goes, and Ash has nobody for 270 minutes.
   - It also happens to an unedited plan. Oak needs two, and has two aides and then two trainees. Elm
     needs one, and has a supervisor and an aide. The plan sends the supervisor to relieve Oak's first
     aide. That makes the trainees count, so two more rest at the same time. Deleting the first aide's
     break gets 204, and leaves Oak 30 staff minutes short.
2. **A relief doesn't follow an aide's own change,** which is NOTES.md's open question. Cy puts the break
   back 20 minutes. With `only_if_safe` that gets 409, where a coordinator gets 200. Without it, Ash has
   nobody for 20 minutes, as `unsafe_times` says. If Cy deletes the break, Ann is still sent.
3. **An aide can delete what others rely on.** Ann deletes her relief, gets 204, and Ash has nobody for
   30 minutes. An aide who deletes a past break also erases its shortage, and no history is kept.
4. **A plan proposes breaks in the past.** Asked for the whole night, four hours into it, it gave breaks
   that began three hours ago. Taking it got 201, so people are down for breaks that they never had.
   `break-times` starts from now if there's no `from`, but a plan has no such default.
5. **Changing a shift's wing leaves its relief going to the old one.** Swapping Cy's and Bob's wings gets
   200 twice, and leaves Oak and Ash each 30 staff minutes short. Asking for a plan again gives nothing.
6. **A safe correction doesn't mean a safe break.** Ann is absent from 02:00. A coordinator corrects Cy's
   break to start at 02:35, with `only_if_safe`. That gets 200 and no `unsafe_times`, though Ash has nobody
   for all of the break.
7. **`?only_if_safe=true` in the URL is ignored,** so an unsafe break gets 201, with its `unsafe_times`.
   A misspelling in the body gets 400.
8. **People who aren't there can still count.** A shift with 100 departures refuses an absence, so the night
   stays covered. Someone whose token was revoked is still offered as cover.
9. **A break during an absence counts as had.** With no plan yet, Cy has a break booked at 00:00 but is
   absent until 00:30. The plan then has Cy in neither list.
10. **A plan of many weeks is slow to take.** For 100 on duty around the clock, one day's took 0.2 s. Four
    weeks of proposals sent as one took 8 s, and eight weeks 26 s. Thirteen weeks (2.8 MB, of the 4 MiB
    allowed) got 503 after 30 s, and recorded nothing. I don't count that as a bug, since a proposal
    covers at most a day.
