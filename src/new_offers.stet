// Making the offers of those who have been chosen, and answering them as their sign-ups say.
import ./fairness { only_makes_offers }
import ./lines { Candidate, is_line }
import ./offers { Offer }
import ./postings { Need, Posting }
import ./seating { Seat }
import ./spans { moment_of }
import ./state { State }
import ./turns
import ./workers { Station }

pub fn new_offer(
  state: State,
  now: Moment,
  posting: Posting,
  worker: Text,
  station: Station,
) -> Offer {
  claim result.station == station and fairness.is_as_due(state, posting, worker, result)
  claim fairness.is_only_answered_by(state.sheets.row(worker), result)

  answer_by = min(now + 1m * posting.answer_minutes, moment_of(posting.hours.start))
  offer = Offer { station, hours: posting.hours, offered_at: now, answer_by }
  status = state.first_status(worker, posting)
  if status is :open { return offer }
  Offer { ..offer, status, by_signup: status is not :lapsed, stint: state.worker(worker).stint() }
}

pub fn save_offers(
  edit state: State,
  now: Moment,
  id: Str,
  posting: Posting,
  needs: [Need],
  line: [Candidate],
  seats: [Seat],
) {
  proved require is_line(state, id, posting, needs, line) and turns.are_different(seats, line.size)
  proved require every seat in seats { seat.station < needs.size }
  claim fairness.are_saved(old state, state, id, posting, needs, line, seats)
  claim only_makes_offers(old state, state)

  made = seats.map(
    seat => new_offer(state, now, posting, line[seat.who].id, needs[seat.station].station)
  )
  for at, offer in made {
    invariant fairness.are_saved(old state, state, id, posting, needs, line, seats[..at])

    state.offers.put((id, line[seats[at].who].id), offer)
  }
}
