// Going down the line, to choose who is offered a posting's vacant places.
import ./eligibility { Obstacle }
import ./lines { Candidate, is_line }
import ./postings { Need, Posting }
import ./seating { Seat, Seating, fits_in, is_valid }
import ./state { State }

// Workers are numbered by their position in the line, and stations by their position in the needs.
pub data Turns { seats: List<Seat>, ineligible: List<(Size, Obstacle)> }

// Each eligible worker in turn is chosen if there's room for them beside those chosen already.
// Their stations aren't settled until the whole line has been tried.
pub fn choose(
  state: State,
  id: Str,
  posting: Posting,
  needs: [Need],
  places: [Size],
  line: [Candidate],
) -> Turns {
  proved require places.size == needs.size and is_line(state, id, posting, needs, line)
  claim is_valid(places, result.seats) and are_in_order(result.seats, line.size)
  claim every (position, _) in result.ineligible { position < line.size }
  claim if state.has_short_duties() {
    every position, candidate in line {
      is_fair(
        result.seats,
        result.ineligible,
        places,
        position,
        candidate,
        state.is_available(candidate.id, id, posting),
      )
    }
  }

  var plan = Seating(places), ineligible = List<(Size, Obstacle)>()
  for position, candidate in line {
    invariant plan.places == places and are_in_order(plan.seats, position)
    invariant every (earlier, _) in ineligible { earlier < position }
    invariant if state.has_short_duties() {
      every earlier in 0..position {
        is_fair(
          plan.seats,
          ineligible,
          places,
          earlier,
          line[earlier],
          state.is_available(line[earlier].id, id, posting),
        )
      }
    }

    at = plan.station_for(candidate.is_qualified) else {
      proof seating.is_turned_away(plan, position, candidate.is_qualified)
      continue
    }

    // For someone who is qualified, an obstacle is the same at every station.
    if state.obstacle(candidate.id, id, posting, needs[at].station) is some(obstacle) {
      ineligible.push((position, obstacle))
      continue
    }

    newcomer = Seat { who: position, is_qualified: candidate.is_qualified, station: at }
    spec before = plan.seats
    plan.add(newcomer)
    prove every earlier in 0..position {
      fits_in(places, plan.seats, earlier, line[earlier].is_qualified)
        == fits_in(places, before, earlier, line[earlier].is_qualified)
    } by {
      seating.later_workers_dont_matter(
        places,
        before,
        plan.seats,
        newcomer,
        earlier,
        line[earlier].is_qualified,
      )
    }

    prove every earlier in 0..position {
      is_chosen(plan.seats, earlier) == is_chosen(before, earlier)
    }

    prove plan.seats[before.size].who == position
  }

  Turns { seats: plan.seats, ineligible }
}

// ## What the claims mean

// Only an eligible worker is chosen, and only an ineligible one is noted as such. Anyone who would
// fit in beside those who are chosen ahead of them is one or the other.
pub spec fn is_fair(
  seats: [Seat],
  ineligible: [(Size, Obstacle)],
  places: [Size],
  position: Int,
  candidate: Candidate,
  is_available: Bool,
) -> Bool {
  has_seat = is_chosen(seats, position)
  is_noted = any (noted, _) in ineligible { noted == position }
  (if is_available { not is_noted } else { not has_seat })
    and (has_seat or is_noted or not fits_in(places, seats, position, candidate.is_qualified))
}

pub spec fn is_chosen(seats: [Seat], position: Int) -> Bool {
  any seat in seats { seat.who == position }
}

pub spec fn are_in_order(seats: [Seat], below: Int) -> Bool {
  every at, seat in seats {
    seat.who < below and every earlier in 0..at { seats[earlier].who < seat.who }
  }
}
