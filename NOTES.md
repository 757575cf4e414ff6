# Notes

README.md explains the words that these rules use, and gives the limits.

## Rules that must always hold
1. Nobody is offered a station that they aren't qualified for, or hours that would break their cap
   or their rest between shifts. Nor can they take such a station or such hours late.
2. A worker is never charged for an offer they weren't eligible to accept.
3. Each tally equals its starting value plus the recorded charges, to the minute, and no charge or
   starting value is ever edited or removed.
4. Hours go to the lowest tally first. Apart from picks, nobody goes without an offer while a higher
   tally gets one, if seating the new offers differently would fit them in instead. Anyone who is
   passed over for a station that they're qualified for is on the stewards' list.
5. A decline counts toward my tally, and never toward my cap.
6. Nobody else can accept or decline for me, and only I can change my sign-ups. They accept or
   decline only as they said when the offer was made, and never past my `up_to_minutes`.
7. A place is never promised to two people, even if they ask at the same moment.
8. No place stays vacant that a different seating of the new offers would fill.
9. An invitation never opens or changes an existing account.
10. Once my leave is entered, I'm not charged for declining hours that fall in it.
11. Nobody records their own timesheet or settles their own debt.
12. A sign-up never charges me for declining a minute that I already stand charged for declining.
13. However often I change my mind, I'm charged only once for a posting's hours.
14. An offer that I had no time to answer never costs me the hours I'm owed, unless I take it.
15. My yes never accepts a minute that I've backed out of, while that offer stands declined.

## Who is eligible
- Overtime is shared across the plant, unless the posting names a crew. Each shift has one crew.
- The cap is measured over any 168 hours in a row, and counts overtime only. Hours that are on offer
  or accepted are held against it until they're declined or worked, or two offers could together
  break it.
- Overtime may join a regular shift to make one working day of up to 12 hours, breaks included. The
  worker's rest has to come before and after that day.
- A shift is a worker's, all of it, if they were in its crew for any part of it.
- Shifts go by the plant's clock, so one is an hour longer or shorter when the clocks change. A
  change of shift in the hour that's skipped or repeated happens as if the clocks hadn't changed
  yet.

## Offers
- Equal tallies go in the order that the workers were enrolled. An open offer isn't in a tally yet.
- A worker gets one offer of a posting, which is their turn. A withdrawn offer isn't a turn, and can
  be made again.
- If the new offers can be seated in several ways, any may be used.
- An offer is open for 60 minutes unless the posting says otherwise, and never once its hours begin.
- An offer lapses with no charge, since the worker may never have seen it. So a worker can keep a
  low tally by not answering.
- Accepting is charged at once. A worker may back out until the hours begin, and stays charged.
- Each posting that a worker declines by hand is charged, even if two are for the same hours.
- A vacant place is tried again each minute until its hours begin. Places whose offers lapse at the
  same time are offered together.
- Once a fast clock is put right, a vacant place is tried within two minutes, with or without a
  restart. Offers that lapsed meanwhile stay lapsed.
- A pick has to be eligible, and a supervisor may pick themselves. Picking someone whose no covers
  the posting gets 409 `not_eligible`, as does picking someone with no covering yes when
  `answer_minutes` is 0.

## Sign-ups
- A worker's sign-ups may touch but not overlap. They answer an offer as it's made, or made again,
  and never later.
- A no covers any posting that it overlaps by a minute or more. A yes covers one that lies wholly
  inside that one entry.
- With `up_to_minutes`, that posting and the others inside the entry that the worker has accepted,
  by hand or not, have to total at most that. They count at their posted lengths, with or without a
  timesheet, unless they were backed out of, withdrawn or canceled.
- While an offer that a worker backed out of stands declined, their yes covers no posting that
  overlaps it, even if they're a pick. They can still accept by hand. No other decline stops a yes.
- A yes accepts the offer that it covers, even a pick's, and a no declines it. The charge is `by`
  the worker. A yes doesn't change the line, or make anyone eligible.
- If a no covers a posting that overlaps one of the worker's declines, by hand or not, they're
  passed over uncharged, as if they were ineligible.
- With `answer_minutes` 0, an offer that nothing covers lapses at once.
- An offer that's declined or lapses at once is the worker's turn, but takes up no place. It's made
  when they and those ahead who took places could all be seated, and names a station where they'd
  have fitted.
- An offer's `by_signup` says whether a sign-up gave its first answer, whatever has happened since.

## Taking a place late
- Until the hours begin, a worker can accept their own lapsed or declined offer, even one that they
  backed out of, if there's a place that no open or accepted offer holds. Their sign-ups have no
  say.
- Whoever asks first gets it, even ahead of a lower tally who has just become eligible, and who
  isn't then listed as skipped.
- They get their offer's station if it's vacant and they're qualified for it. Otherwise they get the
  first such station in the posting's order, and their offer then names it. A pick can only have
  their own station, and is still a pick.
- They have to be eligible when they ask, as for a new offer. If there's such a station but they
  aren't, they get 409 `not_eligible`. They also get that if the only place for them is at their own
  station, and they're no longer qualified for it. Otherwise the refusal is 409 `not_open`, as it is
  for a withdrawn or canceled offer.
- A lapsed offer is charged to their present tally. A declined one stays charged where it was, and
  its charge still reads `declined`.
- A no that was charged when someone backed out stays charged if they take the place again.

## The stewards' list
A worker is listed once for each posting, with the first reason, and stays listed whatever comes
next.
- Someone who is passed over is listed when a station that they're qualified for is offered to
  someone behind them, even by an offer that's over at once. The reason is what makes them
  ineligible, or else `said_no`.
- Someone whose offer lapses is `no_answer`. But if it lapses at once as the hours are posted,
  they're `out_of_turn` for any picks behind them whose stations they're qualified for.
- Someone who gets no offer as the hours are posted is `out_of_turn` for the picks behind them whose
  stations they're qualified for. If they'd have had any offer without the picks, even one that's
  over at once, that's for all of the picks behind them.
- If that worker is ineligible, the reason says why instead. If their no covers the posting, it's
  `said_no`, with no charge, and their no still declines a place that comes to them later.
- Who is behind whom goes by the tallies before the picks are charged. Eligibility is judged then
  too, so someone kept from the hours by an open offer isn't `out_of_turn`, and later leave changes
  nothing.
- Apart from that, an eligible worker with no place left for them isn't listed.

## Who is owed hours
- Only someone who is `out_of_turn` is owed anything. Each is owed the posting's hours, once, while
  any pick that they're listed for has accepted them, late or not. That can add up to more than was
  posted.
- An offer of their own for that posting ends the debt, even if their sign-up answers it. The debt
  comes back if that offer is withdrawn, even after they declined it.
- An offer that lapses at once doesn't end it. Taking that offer late does, even if they then back
  out.
- Settling ends a debt for good, and doesn't change a tally.

## Tallies and refunds
- A new worker starts at their crew's average, unless the office gives a tally, and at 0 in an empty
  crew. Tallies are never reset.
- A transfer takes effect at once. A transfer to an empty crew carries the worker's own tally.
- A refund or a correction goes to the tally that was charged. If that has been carried, it goes to
  the new one, however often it was carried, even if the transfer itself causes the refund. Those
  who have joined at the average meanwhile keep their starting values.
- New terms, a transfer, a timesheet, a new timetable or leaving the plant withdraws and refunds any
  open or accepted hours to come that the worker can't now work. Accepted hours that have begun need
  an excused timesheet instead.
- A decline is only refunded for leave or a cancellation. Whenever the office sends a worker's
  leave, even unchanged, each of their declines that overlaps it by a minute or more is withdrawn
  and refunded. That includes backing out, and hours that are past. Removing the leave doesn't
  charge them again, though they may then be offered a place that's still vacant.
- Canceling a posting refunds everyone, even a supervisor who declined it and then cancels it. It
  can't be done once the hours begin.

## Timesheets
- A timesheet's hours replace the accepted ones for the cap and for rest, even if they broke either.
- It's charged by its total, so extra minutes make up for missed ones. A total that falls short is
  charged as the posted length, unless it's excused.
- A second timesheet corrects the first. Nothing else undoes one, even if the machine's clock is set
  back.
- Minutes that move from one posting to the next are excused by hand, and so are those that are
  charged twice by correcting an absence.
- A timesheet gets 409 `on_duty` if any of its minutes outside the posting's hours are in the
  worker's regular shift, or in other hours that they've accepted and that have no timesheet yet.
  Touching end to end is fine. Its other refusals come first.

## A new timetable
- A change to the timetable's settings applies, at the next start, to every posting that hasn't
  begun.
- A shift that had begun under the old settings still counts, to its end, and so do the past shifts
  that the new ones describe.
- For the timesheets of a posting that had begun, it only changes the shifts that weren't over.

## Accounts
- A start with a new `OFFICE_NAME` adds an office account, and the old one stays, with all its
  rights. An office account has no `/me`.
- A code lasts a week. Inviting a name that anyone has, in any letter case, gets 409 `taken`.
- Someone who has been removed can't be brought back, and needs a new name.

## Data from earlier releases
- A decline that was left charged in someone's leave stays so until the office sends that leave
  again.
- Backing out that wasn't marked as such doesn't stop a yes, and a refund doesn't follow a transfer
  that wasn't marked as carried.
