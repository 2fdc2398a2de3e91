# Reviews

## 2027-01-08, at d9913ff

**No bug was found.** I read all of the program, and tried these on what `stet build` writes:
- A relieved break slipped to each end of its shift, and over its helper's own break and other reliefs.
- Strangers, aides reaching for other people's breaks and reliefs, and a forged `relief_id`.
- Odd names, times, numbers and JSON, paging of every list, and qualifications in five time zones, four
  of them on a day when the clocks change.
- Repeats and reused idempotency keys, and killing the server while it takes a plan. Each plan was
  recorded whole and once.
- 2,700 safe writes and deletions, up to 20 at once, through two copies of the server. None got a 500,
  no relief was left at another time than its break, and the nights with no deletion stayed covered.
- 20 wings and 100 on duty: three years of history, 100 callers at once, a bed count every minute, and
  full shifts. The slowest report, with about 600,000 short periods, took 6.4 s.

### For the owner to decide

I saw each of these. They follow the rules as written, but could hurt someone, the worst first. Unless
it says otherwise, the night has Ann, Bob and Sue on Oak and Cy alone on Ash. Its plan has been taken,
so Cy's break is from 02:30 to 03:00, with Ann as relief.

1. **Deleting a break can now leave a wing short, with no warning.** Should it warn, or take
   `only_if_safe`?
   - Cy goes home at 02:30, and Ann's relief is safely stretched to 07:00. A coordinator deletes the
     break that Cy never took. That gets 204, all of Ann's move goes, and Ash has nobody for 270 minutes.
   - It also happens to an unedited plan. Oak needs two, and has two aides and then two trainees. Elm
     needs one, and has a supervisor and an aide. The plan sends the supervisor to relieve Oak's first
     aide. That makes the trainees count, so two more rest at the same time. Deleting the first aide's
     break gets 204, and leaves Oak 30 staff minutes short.
2. **A relief doesn't follow an aide's own change,** which is NOTES.md's open question. Cy puts the break
   back 20 minutes. With `only_if_safe` that gets 409, where a coordinator gets 200. Without it, Ash has
   nobody for 20 minutes, as `unsafe_times` says. If Cy deletes the break, Ann is still sent.
3. **An aide can delete what others rely on.** Ann deletes her relief, gets 204, and Ash has nobody for
   30 minutes. An aide who deletes a past break also erases its shortage, and no history is kept.
4. **A plan proposes breaks in the past.** Asked for the whole night, four hours into it, it gave breaks
   that began three hours ago. Taking it got 201, so people are down for breaks that they never had.
   `break-times` starts from now if there's no `from`, but a plan has no such default.
5. **Changing a shift's wing leaves its relief going to the old one.** Swapping Cy's and Bob's wings gets
   200 twice, and leaves Oak and Ash each 30 staff minutes short. Asking for a plan again gives nothing.
6. **A safe correction doesn't mean a safe break.** Ann is absent from 02:00. A coordinator corrects Cy's
   break to start at 02:35, with `only_if_safe`. That gets 200 and no `unsafe_times`, though Ash has nobody
   for all of the break.
7. **`?only_if_safe=true` in the URL is ignored,** so an unsafe break gets 201, with its `unsafe_times`.
   A misspelling in the body gets 400.
8. **People who aren't there can still count.** A shift with 100 departures refuses an absence, so the night
   stays covered. Someone whose token was revoked is still offered as cover.
9. **A break during an absence counts as had.** With no plan yet, Cy has a break booked at 00:00 but is
   absent until 00:30. The plan then has Cy in neither list.
10. **A plan of many weeks is slow to take.** For 100 on duty around the clock, one day's took 0.2 s. Four
    weeks of proposals sent as one took 8 s, and eight weeks 26 s. Thirteen weeks (2.8 MB, of the 4 MiB
    allowed) got 503 after 30 s, and recorded nothing. I don't count that as a bug, since a proposal
    covers at most a day.

## 2027-01-08, a second review, at 21abd7a

**One bug was found.** I read all of the program, and tried what the first review hadn't, on what
`stet build` writes:
- Revoking and replacing a token while its holder's requests are under way, which found the bug.
- Upgrading from the build before reliefs, with both builds running, starting four copies at once on an
  empty database, and a dump and restore. Also a database with another zone, date style and client encoding.
- Cutting the database's connections during 30 plans. Three got 503 and recorded nothing, and each was
  recorded once when it was sent again. Also plans among other writes, and 3,000 shifts from 50 callers.
- Qualifications on about 3,000 days in 597 time zones, up to 2100, against Python's. They only differed for
  13 names in Canada, Cuba and Morocco, presumably since the program's zones are newer (2026f, against 2025b).
- 1970 and 9999, forged paging, and 48-hour full shifts with a rule and a bed count every minute.
- The two model scripts, each on 150 nights with new seeds. They agreed with the program.

### Bug: a coordinator whose token is revoked can use it to get a new one

**Input.** Di is a coordinator, with id 2. Send these two ordinary requests at the same moment:
- `DELETE /people/2/token`, as the admin.
- `POST /people/2/token`, with Di's token.

**The right answer.** Di ends up with no token that works. README.md says that the first request revokes it,
and that requests that come at once act as if they took turns. If the admin goes first, Di gets 401. If Di
goes first, the admin revokes her new token.

**What it did.** In 175 of 200 tries, the admin got 204, Di got 201, and her new token still worked after
both replies. So the admin is told that a leaver is locked out, and she keeps a coordinator's rights.

It doesn't take luck:
1. Di sends the headers of her `POST`, with `Content-Type: application/json` and `Content-Length: 2`, and
   holds back the body.
2. The admin revokes her token, and gets 204. A new request with that token now gets 401.
3. Di sends the body, `{}`, and gets 201 with a new token.

That worked with up to 2.8 s between steps 2 and 3, and got 503 at 3.1 s. A script that opened such a request
twice a second, without knowing when the admin would act, got a new token 10 times out of 10. Ten seconds
later, the last of those deleted someone's shift, with 204.

Other writes get through in the same way:
- If the admin *replaces* a stolen token, the thief's held request gets a working one, and the one that the
  admin was just given gets 401.
- A revoked coordinator added another coordinator, and a revoked aide recorded a break. Both got 201.

### For the owner to decide

I saw each of these. They follow the rules as written, but could hurt someone, the worst first. The first
review's ten are still open.

1. **"Absent for the rest of the shift" doesn't follow the shift.** Cy, alone on Ash, goes home at 02:00, and
   the absence is recorded with no `ends_at`. The shift is then corrected to end at 08:00, and not 07:00. That
   gets 200, and Ash is shown as covered by Cy from 07:00 to 08:00. Ending the shift at 06:00 gets 409.
2. **Going home sick only covers one shift.** Cy's night is entered as two shifts that meet at 02:00. An
   absence from 00:00 with no end stops at 02:00, with no warning. A colleague's break at 03:00 is then
   accepted with `only_if_safe`, because Cy counts.
3. **Revoking a coordinator's token leaves those that they issued.** Even without the bug, Di can add a second
   coordinator beforehand, and use that token to get her own back. `GET /people` doesn't show who has a token,
   or who issued it.
4. **Adding a wing makes past nights not covered.** A night had `is_covered` true. After a new wing was added,
   with a bed count from the next week, it was false, with 540 minutes unchecked. Wings have no opening date
   and can't be deleted, so the way out is to backdate a rule and a count of 0.
5. **An offer of cover can be impossible to take.** Someone whose shift has 100 departures was offered first,
   and taking that offer got 409. A break plan leaves such people out.
6. **Old qualifications make long reports need more memory.** With 100 people on 12-hour shifts, and 1,000
   one-day qualifications each, a 35-day report took 0.3 s. With 3,650 each it got 507, though a one-day report
   worked. I don't count that as a bug, since it takes ten years of daily renewals.
