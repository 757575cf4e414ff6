# Reviews

## 2027-01-07, of f65eaaa

One bug, and six questions for the owner. Each was seen on the built server. Workers are welders on
the day crew, with tallies in brackets, and a posting is one weld place on Saturday from 08:00 to
16:00, unless given.

### Bug: a pick can wipe out the hours owed for them, and keep the place
**Input.** Ann (0) has no sign-ups, and Bob (10) has a yes. Saturday is posted with `answer_minutes` 0
and Bob as its pick. He is `accepted`, and `GET /skips?owed=true` shows Ann owed 480. Bob sends
`/decline`, and straight after it `/accept`. Both get 200.

**The right answer.** Ann is still owed 480. Bob has the same hours, as a pick, ahead of her. The
ticket settles that with `answer_minutes` 0, someone with no sign-up who is ahead of a pick is owed the
hours, and NOTES.md says that hours are owed for a pick who accepts late. NOTES.md also ends a debt for
"someone who then gets an offer", but hers had no time to answer. No owner would want the person who
jumped the line to be able to cancel the debt for it, alone and at no cost.

**What it did.** Bob is `accepted` (490), as before. `?owed=true` is empty, and the full list shows Ann
as `out_of_turn` with `minutes_owed` 0 and a `lapsed` offer. With two workers ahead of Bob, both debts
went, Ann's own `/accept` got 409 `not_open`, and a steward's `/settle` got 409 `nothing_owed`.

### For the owner to decide
These follow the tickets or the notes, but could hurt a worker.

1. **At short notice, should a second station stay empty while qualified workers are refused?** Ann (0)
   and Bob (10) both weld and paint. Saturday is posted with a weld place, a paint place and
   `answer_minutes` 0. Both lapse at weld, the first station listed. Ann accepts, and Bob gets 409
   `not_open`, though paint is vacant. No retry fills it, since both have had their turn. With 60
   minutes to answer, they're offered a station each. The tickets allow each step, but short notice is
   the case that taking a place late was meant for.
2. **Should a worker be able to run up their workmates' tallies for free?** Bob (0) accepts. Ann (10)
   and Cyd (20) each have a no, and no offer. Bob backs out and accepts again at once. He keeps the
   place (480), and they're each charged 480 for declining it.
3. **Should a timesheet's extra minutes make up for its missed ones?** Two minutes were posted, and the
   worker came a minute early and left a minute early, unexcused. The charge was 2. NOTES.md says
   "Extra minutes are charged. Missed ones stay charged", which reads as 3.
4. **Should a late acceptance beat a lower tally who has just become eligible?** This is the open
   question in NOTES.md. Ann (0) has a yes and a cap of 0, and Bob (10) lapses at once. Her cap is
   raised, and he accepts before the next retry. He gets the hours, and she is owed nothing.
5. **Should a place stay vacant when moving an open offer would fill it?** README.md names this gap.
   Ann (0) and Bob (10) weld and paint, and Cyd (20) only paints. Of a place at each, Ann is offered
   paint and Bob weld. He declines. Weld stays vacant, and Cyd gets no offer and isn't listed.
6. **Should the office be able to answer for a worker?** NOTES.md names this gap. The office reset Ann's
   password, used the code itself, and declined her offer as her.

### What else was tried, and held
- Strangers and each role on the reading routes and on canceling, sessions after a reset or a removal,
  namesakes in other letter cases and Unicode forms, repeated idempotency keys, odd dates, bad terms,
  and pages of one item.
- 24 late acceptances at once for three places, and one just as the hours began.
- A kill and a restart, a second server on the same data, and a data file cut short. The last two
  refuse to start, and say why.
- About 38,000 random requests to six plants over seven minutes, with hours that began meanwhile,
  timesheets, and 91 kills that each restarted on a random timetable. None got a 5xx. Tallies, charges,
  places and both of the stewards' lists agreed at the end.
- 10,000 workers who all lapsed on 200 postings. Each took about 0.3 seconds, and together they held
  550 MB. A restart took 8 seconds, or 10 with a new timetable. Behind 300 vacant postings that nobody
  was eligible for, no write waited a tenth of a second.

Summer time and a clock that's set back were only read, and not run.
