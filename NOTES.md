# Notes

## Rules that must always hold
1. Nobody is offered a station that they aren't qualified for, or hours that would break their cap or
   their rest between shifts. Nor can they take such a station or such hours late.
2. A worker is never charged for an offer they weren't eligible to accept.
3. Each tally equals its starting value plus the recorded charges, to the minute, and no charge or
   starting value is ever edited or removed.
4. Hours go to the lowest tally first. Apart from picks, nobody goes without an offer while a higher
   tally gets one, if seating the new offers differently would fit them in instead. Anyone who is
   passed over for a station that they're qualified for is on the stewards' list.
5. A decline counts toward my tally, and never toward my cap.
6. Nobody else can accept or decline for me, and only I can change my sign-ups. They accept or decline
   only as they said when the offer was made, and never past my `up_to_minutes`.
7. A place is never promised to two people, even if they ask at the same moment.
8. No place stays vacant that a different seating of the new offers would fill.
9. An invitation never opens or changes an existing account.
10. Once my leave is entered, I'm not charged for declining hours that fall in it.
11. Nobody records their own timesheet or settles their own debt.
12. A sign-up never charges me for declining a minute that I already stand charged for declining.
13. However often I change my mind, I'm charged only once for a posting's hours.
14. An offer that I had no time to answer never costs me the hours I'm owed, unless I take it.
15. My yes never accepts a minute that I've backed out of, while that offer stands declined.

## Taking a vacant place late
- Until the hours begin, a worker can accept their own lapsed or declined offer, even one that they
  backed out of, if there's a place that no open or accepted offer holds. Whoever asks first gets it.
- They get their offer's station if it's vacant and they're qualified for it. Otherwise they get the
  first such station in the posting's order, and their offer then names it. A pick can only have their
  own station, and nobody else's offer moves.
- They have to be eligible when they ask, as for a new offer, so their other open offers count against
  their cap and rest. If there's such a station but they aren't eligible, they get 409 `not_eligible`,
  as they do if the only place for them is at their own, and they're no longer qualified for it.
  Otherwise the refusal is 409 `not_open`, as it is for a withdrawn or canceled offer.
- It doesn't wait for someone who has just become eligible, even with a lower tally. That worker isn't
  listed as skipped, since no offer went past them.
- A no that was charged when someone backed out stays charged if they take the place again.
- A lapsed offer is charged to their present tally. A declined one stays charged where it
  was, and its charge still reads `declined`.
- It's an answer by hand, so their sign-ups have no say in it, and `by_signup` stays as it was.
- From then on it's like any other accepted offer. A pick's is still a pick's, so hours are owed for
  it. An entry on the stewards' list stays there.

## Sign-ups
- A worker has at most 100, which may touch but not overlap. Changing them never touches offers that
  were already made.
- A no covers any posting that it overlaps by a minute or more. A yes covers one that lies wholly inside
  that one entry. With `up_to_minutes`, that posting and the others inside the entry that the worker has
  accepted, by hand or not, have to total at most that. They count at their posted lengths, with or
  without a timesheet, unless they were backed out of, withdrawn or canceled.
- While an offer that a worker backed out of stands declined, their yes covers no posting that overlaps
  it by a minute or more. They're treated there as having no sign-up, even as a pick, and can still
  accept by hand. Other declines don't stop a yes, and nor does backing out under an earlier release.
- A yes doesn't change the line, or make anyone eligible. An offer that a yes covers is accepted at
  once. One that a no covers is declined and charged at once. These count as any other answers do, and
  the charge is `by` the worker.
- With `answer_minutes` 0, an offer that nothing covers lapses at once, and is listed as `no_answer`.
  But if that's as the hours are posted, and the worker is ahead of a pick and qualified for that pick's
  station, they're `out_of_turn`, for just those picks.
- An offer that's declined or lapses at once is the worker's turn, but takes up no place. It's made when
  they and those ahead who took places could all be seated, and names a station where they'd have
  fitted. It counts as an offer for the stewards' list: it passes over the ineligible workers ahead of
  it, and a pick can cost someone such an offer.
- If a no covers a posting that overlaps one of the worker's declines, by hand or not, they're passed
  over as if they were ineligible. The reason is `said_no`, unless they really are ineligible.
- `by_signup` stays true if the worker backs out, or the offer is withdrawn or canceled. An offer that's
  made again is answered afresh, by the sign-ups of that time.
- A yes accepts for a pick too. Picking someone whose no covers the posting gets 409 `not_eligible`, as
  does picking someone with no covering yes when `answer_minutes` is 0. Who was ahead of a pick goes by
  the tallies before the pick is charged.
- Someone who would be `out_of_turn`, but whose no covers the posting, is listed as `said_no`, with no
  charge and nothing owed. If a place comes to them later, their no declines it as usual.
- With `answer_minutes` 0, someone with no sign-up who is ahead of a pick is owed the hours, though their
  own offer has lapsed at once, or would have. Taking it late ends the debt, even if they then back out.
  So does an offer that their own yes or no answers.

## Other rules
- Overtime is shared across the plant, unless the posting names a crew. There is one crew for each of
  the three shifts.
- The cap is measured over any 168 hours in a row, and not a calendar week. It counts overtime only.
  Hours that are on offer or accepted are held against it until they're declined or worked, or two
  offers could together break it.
- Overtime may join a regular shift to make one working day of up to 12 hours, breaks included. The
  worker's rest has to come before and after that day.
- An unanswered offer lapses with no charge, since the worker may never have seen it. So a worker can
  keep a low tally by not answering.
- When a supervisor picks someone out of turn, everyone eligible who was ahead of that person is owed
  the posting's hours. That can add up to more hours than were posted. They have to be qualified for
  the pick's station, unless they'd have had an offer if the posting had no picks.
- Equal tallies go in the order that the workers were enrolled. An open offer isn't in a tally yet.
- A worker gets one offer of a posting, unless it's withdrawn. Each posting that they decline by hand is
  charged, even if two are for the same hours.
- An offer is open for 60 minutes unless the posting says otherwise, and never once its hours begin.
- A vacant place is tried again each minute until its hours begin. Places whose offers lapse at the
  same time are offered together.
- Open offers don't move to another station to fill a place.
- Once a fast clock is put right, a vacant place is tried within two minutes, with or without a restart.
  Offers that lapsed meanwhile stay lapsed.
- Accepting is charged at once. A worker may back out until the hours begin, and stays charged.
- A timesheet's hours replace the accepted ones for the cap and for rest, even if they broke either.
  It's charged by its total, so extra minutes make up for missed ones. A total that falls short is
  charged as the posted length, unless it's excused. A second timesheet corrects the first. Nothing else
  undoes one, even if the machine's clock is set back. Minutes that move from one posting to the next
  are excused by hand, and so are those that are charged twice by correcting an absence.
- A timesheet gets 409 `on_duty` if any of its minutes outside the posting's hours are in the worker's
  regular shift, or in other hours that they've accepted and that have no timesheet yet. Touching end
  to end is fine. Its other refusals come first, and timesheets that are already saved stay.
- A shift is a worker's, all of it, if they were in its crew for any part of it.
- New terms, a transfer, a timesheet or leaving the plant withdraws and refunds any open or accepted
  hours to come that the worker can't now work. Accepted hours that have begun need an excused
  timesheet instead.
- Whenever the office sends a worker's leave, even unchanged, each of their declines that overlaps it
  by a minute or more is withdrawn and refunded. That includes backing out, and hours that are past.
  Removing the leave doesn't charge them again, though they may then be offered a place that's still
  vacant. Other terms, transfers, leaving and a new timetable refund no decline.
- Canceling a posting refunds everyone, including those who declined. It can't be done once it begins.
- A supervisor who is also a worker may pick themselves, or cancel a posting that they declined.
- A new worker starts at their crew's average too, unless the office gives a tally, and at 0 in an
  empty crew. A transfer to an empty crew keeps their tally. Tallies are never reset.
- A transfer takes effect at once. A later refund or correction goes to the tally that was charged. But
  once a tally is carried into an empty crew, they go to the new one, including those that the transfer
  causes, and follow it if it's carried again. A transfer that an earlier release saved isn't followed.
  Those who have joined at the average meanwhile keep their starting values.
- A pick has to be eligible. The hours are owed only while a pick has accepted them, and not to
  someone who then gets an offer of that posting, unless it lapses at once. They're owed again if it's
  withdrawn, even after they declined it, since a withdrawn offer isn't a turn. Settling a debt doesn't
  change a tally.
- Whether someone was eligible for a pick's hours is judged when the pick is made. So someone kept from
  them by an open offer is listed with nothing owed, and a debt survives later leave.
- The stewards' list is kept for ever, as their evidence. `?owed=true` answers in under a second behind
  200 postings that each skipped 10,000 workers, if their picks haven't taken the hours.
- An ineligible worker is listed, with nothing owed, when a station that they're qualified for is
  offered to someone behind them. So is a worker who didn't answer. An eligible worker with no place
  left for them isn't listed, except for a pick. A worker is listed once for each posting, with the
  first reason.
- A change to the timetable's settings applies, at the next start, to every posting that hasn't begun.
  Hours that it makes unworkable are withdrawn and refunded. A shift that had begun under the old
  settings still counts, to its end, and so do the past shifts that the new ones describe. For the
  timesheets of a posting that had begun, it only changes the shifts that weren't over.
- Shifts go by the plant's clock, so one is an hour longer or shorter when the clocks change. A change
  of shift in the hour that's skipped or repeated happens as if the clocks hadn't changed yet.
- The office hands out each person's code, so it can sign in as anyone. A start with a new `OFFICE_NAME`
  adds an office account, and the old one stays, with all its rights. An office account has no `/me`.
- Someone who has been removed can't be brought back, and needs a new name.
- A code lasts a week. Inviting a name that anyone has, in any letter case, gets 409 `taken`.
- A plant has at most 10,000 workers, each with 100 stations and 100 periods of leave. A posting has
  at most 50 stations, 500 places and 20 picks, and begins within 366 days.
