// Going down the line, to choose who is offered a posting's vacant places.
import ./lines { Candidate, is_line }
import ./postings { Need, Posting }
import ./seating { Seat, Seating, fits_in, is_valid }
import ./skips { Reason }
import ./state { State }

// Workers are numbered by their position in the line, and stations by their position in the needs.
// The `unseated` get an offer too, but it's over at once, so they take up no place. Each has a
// station where they'd have fitted. The `barred` would have fitted, but can't be asked.
pub data Turns { seats: List<Seat>, unseated: List<Seat>, barred: List<(Size, Reason)> }

pub fn Turns.offered(self) -> List<Seat> { @seats + @unseated }

// Each eligible worker in turn is chosen if there's room for them beside those chosen already.
// Their stations aren't settled until the whole line has been tried.
pub fn choose(
  state: State,
  id: Str,
  posting: Posting,
  needs: [Need],
  places: [Size],
  line: [Candidate],
) -> Turns {
  proved require places.size == needs.size and is_line(state, id, posting, needs, line)
  claim are_seated(result.seats, places, line)
  claim every (position, _) in result.barred { position < line.size }
  claim if state.has_short_duties() { are_fair(state, id, posting, places, line, result) }

  // No place stays vacant while someone who could work it goes without.
  claim if state.has_short_duties() {
    every position, candidate in line {
      if state.is_available(candidate.id, id, posting) and not is_chosen(result.seats, position) {
        has_no_vacancy(places, result.seats, candidate)
      }
    }
  }

  var plan = Seating(places), unseated = List<Seat>(), barred = List<(Size, Reason)>()
  for position, candidate in line {
    invariant plan.places == places and are_in_order(plan.seats, position)
    invariant every seat in plan.seats { seat.is_qualified == line[seat.who].is_qualified }
    invariant every (earlier, _) in barred { earlier < position }
    invariant if state.has_short_duties() {
      every earlier in 0..position {
        is_fair(
          plan.seats,
          barred,
          places,
          earlier,
          line[earlier],
          state.is_available(line[earlier].id, id, posting),
        )
      }
    }

    at = plan.station_for(candidate.is_qualified) else {
      proof seating.is_turned_away(plan, position, candidate.is_qualified)
      continue
    }

    // For someone who is qualified, an obstacle is the same at every station.
    if state.obstacle(candidate.id, id, posting, needs[at].station) is some(obstacle) {
      barred.push((position, :ineligible(obstacle)))
      continue
    }

    newcomer = Seat { who: position, is_qualified: candidate.is_qualified, station: at }
    status = state.first_status(candidate.id, posting)
    if status is :declined and not state.declines_during(candidate.id, posting.hours).is_empty() {
      barred.push((position, :said_no))
      continue
    }

    if status is :declined | :lapsed {
      unseated.push(newcomer)
      continue
    }

    spec before = plan.seats
    plan.add(newcomer)
    prove every earlier in 0..position {
      fits_in(places, plan.seats, earlier, line[earlier].is_qualified)
        == fits_in(places, before, earlier, line[earlier].is_qualified)
    } by {
      seating.later_workers_dont_matter(
        places,
        before,
        plan.seats,
        newcomer,
        earlier,
        line[earlier].is_qualified,
      )
    }

    prove every earlier in 0..position {
      is_chosen(plan.seats, earlier) == is_chosen(before, earlier)
    }
  }

  prove every position in 0..line.size {
    every at in 0..places.size {
      if line[position].is_qualified[at] and seating.seated_at(plan.seats, at) < places[at] {
        fits_in(places, plan.seats, position, line[position].is_qualified)
      }
    }
  } by {
    seating.could_take_place(places, plan.seats, position, line[position].is_qualified, at)
  }

  Turns { seats: plan.seats, unseated, barred }
}

// ## What the claims mean

// Those who are chosen have separate places that they're qualified for, and one each.
pub spec fn are_seated(seats: [Seat], places: [Size], line: [Candidate]) -> Bool {
  is_valid(places, seats)
    and are_in_order(seats, line.size)
    and every seat in seats { seat.is_qualified == line[seat.who].is_qualified }
}

pub spec fn are_fair(
  state: State,
  id: Str,
  posting: Posting,
  places: [Size],
  line: [Candidate],
  chosen: Turns,
) -> Bool {
  every position, candidate in line {
    is_available = state.is_available(candidate.id, id, posting)
    is_fair(chosen.seats, chosen.barred, places, position, candidate, is_available)
  }
}

// Only an eligible worker is chosen, and only an ineligible one is noted as such. Anyone who would
// fit in beside those who are chosen ahead of them is one or the other.
spec fn is_fair(
  seats: [Seat],
  barred: [(Size, Reason)],
  places: [Size],
  position: Int,
  candidate: Candidate,
  is_available: Bool,
) -> Bool {
  has_seat = is_chosen(seats, position)
  is_noted = any (noted, _) in barred { noted == position }
  (if is_available { not is_noted } else { not has_seat })
    and (has_seat or is_noted or not fits_in(places, seats, position, candidate.is_qualified))
}

spec fn has_no_vacancy(places: [Size], seats: [Seat], candidate: Candidate) -> Bool {
  every at, count in places {
    if seating.can_work(candidate.is_qualified, at) { seating.seated_at(seats, at) == count }
  }
}

pub spec fn is_chosen(seats: [Seat], position: Int) -> Bool {
  any seat in seats { seat.who == position }
}

pub spec fn are_in_order(seats: [Seat], below: Int) -> Bool {
  every at, seat in seats {
    seat.who < below and every earlier in 0..at { seats[earlier].who < seat.who }
  }
}
