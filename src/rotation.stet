// Offers a posting's vacant places to the workers whose turn it is.
import error
import ./eligibility { Obstacle }
import ./lines { line_for }
import ./offers { Offer }
import ./postings { Need, Posting }
import ./seating { Seat, Seating }
import ./skips { Reason, Skip }
import ./spans { moment_of }
import ./state { State }
import ./tallies { Rank }
import ./turns { Turns }
import ./workers { Station }

// Someone may become eligible for a vacant place in many ways, such as by training, a higher cap or
// declining other hours. Trying again this often covers them all.
const retry_interval = 1m

pub fn post(edit state: State, now: Moment, id: Str, posting: Posting) {
  state.postings.insert(id, posting)
  for need in posting.needs {
    for pick in need.picks {
      offer_to_pick(edit state, now, id, posting, need.station, pick)
    }
  }

  fill(edit state, now, id)
  record_out_of_turn(edit state, now, id, posting)
}

pub fn fill(edit state: State, now: Moment, id: Str) {
  state.retries.remove(id)
  posting = state.posting(id)
  if posting.is_canceled or now >= moment_of(posting.hours.start) { return }

  needs = posting.needs.filter(need => state.vacant_places(id, need) > 0)
  offer_places(edit state, now, id, posting, needs)
  if needs.any(need => state.vacant_places(id, need) > 0) {
    state.retries.put(id, now + retry_interval)
  }
}

// Has `fill` run straight after this change. That keeps a change short if it frees many places.
pub fn fill_soon(edit state: State, now: Moment, id: Str) { state.retries.put(id, now) }

fn offer_places(edit state: State, now: Moment, id: Str, posting: Posting, needs: [Need]) {
  line = line_for(state, id, posting, needs)
  places = needs.map(need => Size(state.vacant_places(id, need)))
  Turns { seats, ineligible } = turns.choose(state, id, posting, needs, places, line)

  var reached = List.filled(needs.size, 0)  // how far down the line each station went
  for seat in seats {
    state.offers.put((id, line[seat.who].id), new_offer(now, posting, needs[seat.station].station))
    reached[seat.station] = max(reached[seat.station], seat.who)
  }

  // Someone who isn't eligible has only been skipped if their station went to someone behind them.
  for (position, obstacle) in ineligible {
    for at, need in needs {
      if line[position].is_qualified[at] and position < reached[at] {
        record_skip(edit state, now, id, line[position].id, need.station, :ineligible(obstacle))
        break
      }
    }
  }
}

fn new_offer(now: Moment, posting: Posting, station: Station) -> Offer {
  answer_by = min(now + 1m * posting.answer_minutes, moment_of(posting.hours.start))
  Offer { station, hours: posting.hours, offered_at: now, answer_by }
}

// A worker is listed once for each posting, with the first reason that they were skipped.
pub fn record_skip(
  edit state: State,
  now: Moment,
  id: Str,
  worker: Str,
  station: Station,
  reason: Reason,
) {
  if state.skips.has((id, worker)) { return }
  state.skips.insert((id, worker), Skip {
    station,
    reason,
    tally: state.rank(worker).tally,
    at: now,
  })
}

// ## Picks

// A supervisor can overrule the order, but not who is eligible.
fn offer_to_pick(
  edit state: State,
  now: Moment,
  id: Str,
  posting: Posting,
  station: Station,
  pick: Str,
) {
  if not state.workers.has(pick) { fail error.not_found("a pick isn't a worker") }
  if state.obstacle(pick, id, posting, station) is some(obstacle) {
    fail error.conflict("a pick isn't eligible: {obstacle}", code: "not_eligible")
  }

  state.offers.put((id, pick), Offer { ..new_offer(now, posting, station), is_pick: true })
}

// Lists those who were ahead of a pick, and didn't get one of the posting's other places.
fn record_out_of_turn(edit state: State, now: Moment, id: Str, posting: Posting) {
  needs = posting.needs.filter(need => not need.picks.is_empty())
  var picks = List<Pick>()
  for at, need in needs {
    for pick in need.picks { picks.push(Pick { id: pick, rank: state.rank(pick), at }) }
  }

  for candidate in line_for(state, id, posting, needs) {
    behind = picks.filter(pick => candidate.is_qualified[pick.at] and candidate.rank < pick.rank)
    first = behind.first() else continue
    station = needs[first.at].station
    reason: Reason = match state.obstacle(candidate.id, id, posting, station) {
      some(obstacle) => :ineligible(obstacle)
      none => :out_of_turn(behind.map(pick => pick.id))
    }

    record_skip(edit state, now, id, candidate.id, station, reason)
  }
}

data Pick { id: Text, rank: Rank, at: Size }
