// Going down the line, to choose who is offered a posting's vacant places.
import ./lines { Candidate, is_line }
import ./postings { Need, Posting }
import ./seating { Seat, Seating, can_work, fits_in, is_valid }
import ./skips { Reason }
import ./state { State }

// Workers are numbered by their position in the line, and stations by their position in the needs.
// The `unseated` get an offer too, but it's over at once, so they take up no place. Each has a
// station where they'd have fitted. The `barred` would have fitted, but can't be asked.
pub data Turns { seats: List<Seat>, unseated: List<Seat>, barred: List<(Size, Reason)> }

pub fn Turns.offered(self) -> List<Seat> { @seats + @unseated }

// Each eligible worker in turn is chosen if there's room for them beside those seated already.
// Their stations aren't settled until the whole line has been tried.
pub fn choose(
  state: State,
  id: Str,
  posting: Posting,
  needs: [Need],
  places: [Size],
  line: [Candidate],
) -> Turns {
  proved require places.size == needs.size and is_line(state, id, posting, needs, line)
  claim are_seated(result.seats, places, line) and are_unseated(result, places, line)
  claim every (position, _) in result.barred { position < line.size }
  claim if state.has_short_offers() { are_fair(state, id, posting, places, line, result) }

  // No place stays vacant while someone who could be asked to work it goes without an offer.
  claim if state.has_short_offers() {
    every position, candidate in line {
      if standing(state, id, posting, candidate.id) is :takes_a_place | :takes_none
          and not is_chosen(result.seats, position)
          and not is_chosen(result.unseated, position) {
        has_no_vacancy(places, result.seats, candidate)
      }
    }
  }

  var plan = Seating(places), unseated = List<Seat>(), barred = List<(Size, Reason)>()
  for position, candidate in line {
    invariant plan.places == places and are_in_order(plan.seats, position)
    invariant every seat in plan.seats { seat.is_qualified == line[seat.who].is_qualified }
    invariant are_in_order(unseated, position)

    // Seating more workers doesn't change who would have fitted ahead of them.
    invariant every seat in unseated { would_have_fitted(seat, plan.seats, places, line) }
    invariant every (earlier, _) in barred { earlier < position }
    invariant if state.has_short_offers() {
      every earlier in 0..position {
        is_fair(
          plan.seats,
          unseated,
          barred,
          places,
          earlier,
          line[earlier],
          standing(state, id, posting, line[earlier].id),
        )
      }
    }

    at = plan.station_for(candidate.is_qualified) else {
      proof seating.is_turned_away(plan, position, candidate.is_qualified)
      continue
    }

    // For someone who is qualified, an obstacle is the same at every station.
    if state.obstacle(candidate.id, id, posting, needs[at].station) is some(obstacle) {
      barred.push((position, :ineligible(obstacle)))
      continue
    }

    newcomer = Seat { who: position, is_qualified: candidate.is_qualified, station: at }
    status = state.first_status(candidate.id, posting)
    if status is :declined and not state.declines_during(candidate.id, posting.hours).is_empty() {
      barred.push((position, :said_no))
      continue
    }

    if status is :declined | :lapsed {
      prove every earlier in 0..position + 1 {
        if can_work(line[earlier].is_qualified, at) {
          fits_in(places, plan.seats, earlier, line[earlier].is_qualified)
        }
      } by {
        seating.fits_where_there_is_room(plan, earlier, line[earlier].is_qualified, at)
      }

      unseated.push(newcomer)
      continue
    }

    spec before = plan.seats
    plan.add(newcomer)
    prove every earlier in 0..position {
      fits_in(places, plan.seats, earlier, line[earlier].is_qualified)
        == fits_in(places, before, earlier, line[earlier].is_qualified)
    } by {
      seating.later_workers_dont_matter(
        places,
        before,
        plan.seats,
        newcomer,
        earlier,
        line[earlier].is_qualified,
      )
    }

    prove every earlier in 0..position {
      is_chosen(plan.seats, earlier) == is_chosen(before, earlier)
    }
  }

  prove every position in 0..line.size {
    every at in 0..places.size {
      if line[position].is_qualified[at] and seating.seated_at(plan.seats, at) < places[at] {
        fits_in(places, plan.seats, position, line[position].is_qualified)
      }
    }
  } by {
    seating.could_take_place(places, plan.seats, position, line[position].is_qualified, at)
  }

  Turns { seats: plan.seats, unseated, barred }
}

// ## What the claims mean

// Those who are chosen have separate places that they're qualified for, and one each.
pub spec fn are_seated(seats: [Seat], places: [Size], line: [Candidate]) -> Bool {
  is_valid(places, seats)
    and are_in_order(seats, line.size)
    and every seat in seats { seat.is_qualified == line[seat.who].is_qualified }
}

pub spec fn are_unseated(chosen: Turns, places: [Size], line: [Candidate]) -> Bool {
  are_in_order(chosen.unseated, line.size)
    and every seat in chosen.unseated { would_have_fitted(seat, chosen.seats, places, line) }
}

// They have no seat, but would have fitted in. So would anyone ahead who can work their station.
spec fn would_have_fitted(seat: Seat, seats: [Seat], places: [Size], line: [Candidate]) -> Bool {
  seat.who < line.size
    and not is_chosen(seats, seat.who)
    and seat.station < places.size
    and can_work(line[seat.who].is_qualified, seat.station)
    and every position in 0..seat.who + 1 {
      if can_work(line[position].is_qualified, seat.station) {
        fits_in(places, seats, position, line[position].is_qualified)
      }
    }
}

// What should become of a worker if their turn comes.
pub spec type Standing = ineligible | spared | takes_none | takes_a_place

pub spec fn standing(state: State, id: Str, posting: Posting, worker: Text) -> Standing {
  if not state.is_available(worker, id, posting) { return :ineligible }
  if state.is_spared(worker, posting.hours) { return :spared }
  if state.status_due(worker, posting) is :open | :accepted { :takes_a_place } else { :takes_none }
}

pub spec fn is_reason_for(reason: Reason, stands: Standing) -> Bool {
  (reason, stands) is (:ineligible(_), :ineligible) | (:said_no, :spared)
}

pub spec fn are_fair(
  state: State,
  id: Str,
  posting: Posting,
  places: [Size],
  line: [Candidate],
  chosen: Turns,
) -> Bool {
  every position, candidate in line {
    stands = standing(state, id, posting, candidate.id)
    is_fair(chosen.seats, chosen.unseated, chosen.barred, places, position, candidate, stands)
  }
}

// A worker is seated, unseated or barred only as their standing says. Anyone who would fit in
// beside those who are seated ahead of them is one of the three.
spec fn is_fair(
  seats: [Seat],
  unseated: [Seat],
  barred: [(Size, Reason)],
  places: [Size],
  position: Int,
  candidate: Candidate,
  stands: Standing,
) -> Bool {
  (has_seat, is_unseated) = (is_chosen(seats, position), is_chosen(unseated, position))
  is_barred = any (noted, _) in barred { noted == position }
  (not has_seat or stands is :takes_a_place)
    and (not is_unseated or stands is :takes_none)
    and (every (noted, reason) in barred { noted != position or is_reason_for(reason, stands) })
    and (has_seat
      or is_unseated
      or is_barred
      or not fits_in(places, seats, position, candidate.is_qualified))
}

spec fn has_no_vacancy(places: [Size], seats: [Seat], candidate: Candidate) -> Bool {
  every at, count in places {
    if can_work(candidate.is_qualified, at) { seating.seated_at(seats, at) == count }
  }
}

pub spec fn is_chosen(seats: [Seat], position: Int) -> Bool {
  any seat in seats { seat.who == position }
}

pub spec fn are_different(seats: [Seat], below: Int) -> Bool {
  every at, seat in seats {
    seat.who < below and every earlier in 0..at { seats[earlier].who != seat.who }
  }
}

pub spec fn are_in_order(seats: [Seat], below: Int) -> Bool {
  every at, seat in seats {
    seat.who < below and every earlier in 0..at { seats[earlier].who < seat.who }
  }
}
