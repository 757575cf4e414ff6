# Reviews

## 2027-01-07, a second review, of e50cf3f

One new bug, which takes a wrong clock, a wider case of the first review's bug, and six more questions
for the owner. Workers and postings are as in the first review, below. The new bug was seen by running
the committed server on the tests' simulated clock, and the rest on the built server.

### Bug: once a fast clock is corrected, a vacant place is tried late, or never again
**Input.** It's Monday 09:00, and Ann (0), the only worker, has a cap of 0. Monday 14:00–18:00 is
posted, and stays vacant. The machine's clock goes five hours ahead for 70 seconds, and is put right.
The office then raises Ann's cap to 600.

**The right answer.** She has an open offer within a minute, as she does if the clock is left alone.
NOTES.md says "A vacant place is tried again each minute until its hours begin", and they're nearly
five hours away.

**What it did.** Nobody was offered the place before its hours began, and Ann's `/accept` got 404. A
restart after the correction didn't help. When Ann had an open offer instead, it lapsed during those
70 seconds, and Bob (10) was never asked. With a clock that was one hour ahead, and so hadn't reached
the posting's start, her offer came after 61 minutes, with or without a restart.

### The first review's bug doesn't need the pick to do anything
**Input.** Dee (0), Bob (20) and Cyd (30) each have a yes, and Ann (10) has no sign-ups. Two places are
posted with `answer_minutes` 0 and Bob as a pick. Dee and Bob are `accepted`, and Ann is owed 480. Dee
backs out.

**The right answer.** Ann is still owed 480, since Bob still has the hours ahead of her, and she never
had time to answer. It goes with question 1 below, so decide the two together.

**What it did.** Ann is `lapsed` and owed 0. Cyd has Dee's place, so Ann's `/accept` gets 409
`not_open`.

### For the owner to decide
1. **At short notice, should a second place cancel what's owed for a pick?** Ann (0) has no sign-ups,
   and Bob (10) and Cyd (20) each have a yes. With one place, `answer_minutes` 0 and Cyd picked, Ann is
   `out_of_turn` and owed 480. With two places, she lapses at once, is listed as `no_answer` with
   nothing owed, and Bob and Cyd work. The ticket says that someone with no sign-up who is ahead of a
   pick is owed the hours. NOTES.md says so too, but also that an offer of one's own ends a debt.
2. **Should a yes accept hours that the worker has just backed out of?** Ann (0) has a yes, and Saturday
   is posted twice. She's `accepted` for the first, and backs out (480). Within a minute her yes takes
   the second (960), and backing out of that leaves her at 960 for the same eight hours. A no is kept
   from charging twice in this way, but a yes isn't.
3. **Should a refund follow a tally that was carried to an empty crew?** Ann (0) accepts Tuesday
   14:00–18:00 (240), and transfers to the empty evening crew. That transfer withdraws and refunds the
   hours, but only on her old tally, so she stands at 240 for hours that she may not work. Likewise, a
   decline that's refunded for leave after such a transfer leaves her at 480.
4. **Should a decline be refunded when a new timetable makes its hours a regular shift?** Ann (0)
   declines Saturday, and Bob (10) accepts. After a restart with `WORK_DAYS=6`, Bob is refunded (10),
   and Ann stays at 480. Canceling the posting would refund her.
5. **Should correcting an absence be able to charge minutes twice?** Ann accepts three minutes, and is
   recorded absent as they begin. That frees her, so her yes takes another posting for the last two.
   Correcting the first timesheet to all three minutes gets 200, and she stands at 5 for 3 minutes'
   work. `on_duty` looks only outside a posting's own hours, as its ticket asked.
6. **Should there be a way to shut out an old office account?** A start with a new `OFFICE_NAME` adds a
   second office, and the first keeps its sessions and all its rights. It could still reset a
   supervisor's password. Removing or resetting it from the new one gets 404.

### What else was tried, and held
- Summer time: 3,200 postings around 2027's clock changes, on eight timetables in five zones, against a
  separate model of shifts and rest. They had changes of shift in the skipped and repeated hours, a
  half-hour change, and holidays. Casablanca was tried too, but the model's older zone data differs
  from the program's there, so it wasn't judged.
- On the simulated clock: a week's downtime with offers open, a code that's 400 days old and its
  reset, and transfers, a timesheet and a new timetable around a clock that's set back.
- Data from the first release, with declines, a transfer and debts, read the same in this one. Going
  back refuses to start, and says why.
- A new timetable that withdrew a year's weekends of 500 accepted places a shift (11 seconds to
  start), and one that withdrew 450,000 open offers (39 seconds).
- 10,000 workers with 100 long station names and 100 periods of leave each. No posting that was timed,
  with 50 stations, 500 places and up to 20 picks, took half a second.
- A store that fills its memory. A large posting gets 507, while answers, lapses, logins and a restart
  still work.
- Cursors that are cut short, made up or another worker's, bad patches of terms, odd names, 150 joins
  from one address, bad settings, and an `OFFICE_NAME` that a worker has. Leave that ends after the
  year 9999 in UTC comes back as `+010000-…`, which isn't RFC 3339, but is accepted again.

## 2027-01-07, of f65eaaa

One bug, and six questions for the owner. Each was seen on the built server. Workers are welders on
the day crew, with tallies in brackets, and a posting is one weld place on Saturday from 08:00 to
16:00, unless given.

### Bug: a pick can wipe out the hours owed for them, and keep the place
**Input.** Ann (0) has no sign-ups, and Bob (10) has a yes. Saturday is posted with `answer_minutes` 0
and Bob as its pick. He is `accepted`, and `GET /skips?owed=true` shows Ann owed 480. Bob sends
`/decline`, and straight after it `/accept`. Both get 200.

**The right answer.** Ann is still owed 480. Bob has the same hours, as a pick, ahead of her. The
ticket settles that with `answer_minutes` 0, someone with no sign-up who is ahead of a pick is owed the
hours, and NOTES.md says that hours are owed for a pick who accepts late. NOTES.md also ends a debt for
"someone who then gets an offer", but hers had no time to answer. No owner would want the person who
jumped the line to be able to cancel the debt for it, alone and at no cost.

**What it did.** Bob is `accepted` (490), as before. `?owed=true` is empty, and the full list shows Ann
as `out_of_turn` with `minutes_owed` 0 and a `lapsed` offer. With two workers ahead of Bob, both debts
went, Ann's own `/accept` got 409 `not_open`, and a steward's `/settle` got 409 `nothing_owed`.

### For the owner to decide
These follow the tickets or the notes, but could hurt a worker.

1. **At short notice, should a second station stay empty while qualified workers are refused?** Ann (0)
   and Bob (10) both weld and paint. Saturday is posted with a weld place, a paint place and
   `answer_minutes` 0. Both lapse at weld, the first station listed. Ann accepts, and Bob gets 409
   `not_open`, though paint is vacant. No retry fills it, since both have had their turn. With 60
   minutes to answer, they're offered a station each. The tickets allow each step, but short notice is
   the case that taking a place late was meant for.
2. **Should a worker be able to run up their workmates' tallies for free?** Bob (0) accepts. Ann (10)
   and Cyd (20) each have a no, and no offer. Bob backs out and accepts again at once. He keeps the
   place (480), and they're each charged 480 for declining it.
3. **Should a timesheet's extra minutes make up for its missed ones?** Two minutes were posted, and the
   worker came a minute early and left a minute early, unexcused. The charge was 2. NOTES.md says
   "Extra minutes are charged. Missed ones stay charged", which reads as 3.
4. **Should a late acceptance beat a lower tally who has just become eligible?** This is the open
   question in NOTES.md. Ann (0) has a yes and a cap of 0, and Bob (10) lapses at once. Her cap is
   raised, and he accepts before the next retry. He gets the hours, and she is owed nothing.
5. **Should a place stay vacant when moving an open offer would fill it?** README.md names this gap.
   Ann (0) and Bob (10) weld and paint, and Cyd (20) only paints. Of a place at each, Ann is offered
   paint and Bob weld. He declines. Weld stays vacant, and Cyd gets no offer and isn't listed.
6. **Should the office be able to answer for a worker?** NOTES.md names this gap. The office reset Ann's
   password, used the code itself, and declined her offer as her.

### What else was tried, and held
- Strangers and each role on the reading routes and on canceling, sessions after a reset or a removal,
  namesakes in other letter cases and Unicode forms, repeated idempotency keys, odd dates, bad terms,
  and pages of one item.
- 24 late acceptances at once for three places, and one just as the hours began.
- A kill and a restart, a second server on the same data, and a data file cut short. The last two
  refuse to start, and say why.
- About 38,000 random requests to six plants over seven minutes, with hours that began meanwhile,
  timesheets, and 91 kills that each restarted on a random timetable. None got a 5xx. Tallies, charges,
  places and both of the stewards' lists agreed at the end.
- 10,000 workers who all lapsed on 200 postings. Each took about 0.3 seconds, and together they held
  550 MB. A restart took 8 seconds, or 10 with a new timetable. Behind 300 vacant postings that nobody
  was eligible for, no write waited a tenth of a second.

Summer time and a clock that's set back were only read, and not run.
