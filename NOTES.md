# Notes

## Open questions
1. **Is silence a decline?** SPEC.md charges declined offers and doesn't mention unanswered ones. They
   lapse with no charge, since the worker may never have seen them. So a worker can keep a low tally
   by not answering.
2. **Who is owed when a supervisor picks someone out of turn?** Everyone eligible who was ahead of
   that person is owed the posting's hours, since any of them might have got them. That can add up to
   more hours than were posted.
3. **What is the cap measured over?** Any 168 hours in a row, and not a calendar week. It counts
   overtime only. Hours that are on offer or accepted are held against it until they're declined or
   worked, or two offers could together break it.
4. **What is rest?** Overtime may join a regular shift to make one working day of up to 12 hours,
   breaks included. The worker's rest has to come before and after that day.
5. **Is overtime shared within a crew or across the plant?** Across the plant, unless the posting
   names a crew. There is one crew for each of the three shifts.

## Rules that must always hold
1. Nobody is offered hours that would break their cap or their rest between shifts.
2. A worker is never charged for an offer they weren't eligible to accept.
3. Each tally equals its starting value plus the recorded charges, to the minute, and no charge is
   ever edited or removed.
4. Hours go to the lowest tally first. Anyone who is passed over is on the stewards' list.
5. A decline counts toward my tally, and never toward my cap.
6. Nobody else can accept or decline for me.
7. A place is never promised to two people.
