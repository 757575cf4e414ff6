// Offers a posting's vacant places to the workers whose turn it is.
import error
import ./eligibility { Obstacle }
import ./offers { Offer }
import ./postings { Need, Posting }
import ./skips { Reason, Skip }
import ./spans { moment_of }
import ./state { State }
import ./tallies { Rank }
import ./workers { Station }

// Someone may become eligible for a vacant place in many ways, such as by training, a higher cap or
// declining other hours. Trying again this often covers them all.
const retry_interval = 1m

pub fn post(edit state: State, now: Moment, id: Str, posting: Posting) {
  state.postings.insert(id, posting)
  for need in posting.needs {
    for pick in need.picks {
      offer_to_pick(edit state, now, id, posting, need.station, pick)
    }
  }

  fill(edit state, now, id)
  record_out_of_turn(edit state, now, id, posting)
}

pub fn fill(edit state: State, now: Moment, id: Str) {
  state.retries.remove(id)
  posting = state.posting(id)
  if posting.is_canceled or now >= moment_of(posting.hours.start) { return }

  // The stations that fewest can work go first, so that those few aren't used up on the others.
  needs = posting.needs
    .filter(need => state.vacant_places(id, need) > 0)
    .sorted_by(need => state.workers.count_by(it => it.station, need.station))
  var line = line_for(state, id, posting, needs)
  for at, need in needs {
    fill_station(edit state, now, id, posting, need, at, edit line)
  }

  if needs.any(need => state.vacant_places(id, need) > 0) {
    state.retries.put(id, now + retry_interval)
  }
}

// Has `fill` run straight after this change. That keeps a change short if it frees many places.
pub fn fill_soon(edit state: State, now: Moment, id: Str) { state.retries.put(id, now) }

// `need` is at position `at` in the needs that `line` was made for.
fn fill_station(
  edit state: State,
  now: Moment,
  id: Str,
  posting: Posting,
  need: Need,
  at: Size,
  edit line: List<Candidate>,
) {
  // Someone who isn't eligible has only been skipped once an offer goes to someone behind them.
  var vacant = state.vacant_places(id, need), passed = List<(Size, Obstacle)>()
  for position in 0..line.size {
    edit candidate = line[position]
    if candidate.is_dealt_with or not candidate.is_qualified[at] { continue }

    candidate.obstacle =
      candidate.obstacle else state.obstacle(candidate.id, id, posting, need.station)
    if candidate.obstacle is some(obstacle) {
      passed.push((position, obstacle))
      continue
    }

    state.offers.put((id, candidate.id), new_offer(now, posting, need.station))
    candidate.is_dealt_with = true
    for (earlier, obstacle) in passed {
      record_skip(edit state, now, id, line[earlier].id, need.station, :ineligible(obstacle))
      line[earlier].is_dealt_with = true
    }

    passed.clear()
    vacant -= 1
    if vacant == 0 { return }
  }
}

fn new_offer(now: Moment, posting: Posting, station: Station) -> Offer {
  answer_by = min(now + 1m * posting.answer_minutes, moment_of(posting.hours.start))
  Offer { station, hours: posting.hours, offered_at: now, answer_by }
}

// A worker is listed once for each posting, with the first reason that they were skipped.
pub fn record_skip(
  edit state: State,
  now: Moment,
  id: Str,
  worker: Str,
  station: Station,
  reason: Reason,
) {
  if state.skips.has((id, worker)) { return }
  state.skips.insert((id, worker), Skip {
    station,
    reason,
    tally: state.rank(worker).tally,
    at: now,
  })
}

// ## Picks

// A supervisor can overrule the order, but not who is eligible.
fn offer_to_pick(
  edit state: State,
  now: Moment,
  id: Str,
  posting: Posting,
  station: Station,
  pick: Str,
) {
  if not state.workers.has(pick) { fail error.not_found("a pick isn't a worker") }
  if state.obstacle(pick, id, posting, station) is some(obstacle) {
    fail error.conflict("a pick isn't eligible: {obstacle}", code: "not_eligible")
  }

  state.offers.put((id, pick), Offer { ..new_offer(now, posting, station), is_pick: true })
}

// Lists those who were ahead of a pick, and didn't get one of the posting's other places.
fn record_out_of_turn(edit state: State, now: Moment, id: Str, posting: Posting) {
  needs = posting.needs.filter(need => not need.picks.is_empty())
  var picks = List<Pick>()
  for at, need in needs {
    for pick in need.picks { picks.push(Pick { id: pick, rank: state.rank(pick), at }) }
  }

  for candidate in line_for(state, id, posting, needs) {
    behind = picks.filter(pick => candidate.is_qualified[pick.at] and candidate.rank < pick.rank)
    first = behind.first() else continue
    station = needs[first.at].station
    reason: Reason = match state.obstacle(candidate.id, id, posting, station) {
      some(obstacle) => :ineligible(obstacle)
      none => :out_of_turn(behind.map(pick => pick.id))
    }

    record_skip(edit state, now, id, candidate.id, station, reason)
  }
}

data Pick { id: Text, rank: Rank, at: Size }

// ## The line

// One line serves all of a posting's stations. For someone who is qualified, an obstacle is the
// same at each of them, so it's only looked for once.
data Candidate {
  id: Text,
  rank: Rank,
  is_qualified: List<Bool>,  // for each of the needs
  obstacle: Obstacle? = none,
  is_dealt_with: Bool = false,  // they have an offer, or are on the stewards' list
}

// Those who are qualified for any of `needs` and haven't had their turn, in the order that they get
// it.
fn line_for(state: State, id: Str, posting: Posting, needs: [Need]) -> List<Candidate> {
  var line = List<Candidate>(), positions = Map<Text, Size>()
  if needs.is_empty() { return line }
  for at, need in needs { positions[need.station] = at }

  for row in state.workers.all() {
    worker = row.value()
    if worker.has_left or (posting.crew is some(crew) and crew != worker.crew) { continue }

    var is_qualified = List.filled(needs.size, false)
    for station in worker.terms.stations {
      if positions.get(station) is some(at) { is_qualified[at] = true }
    }

    if is_qualified.has(true) and not state.has_had_turn(id, row.key()) {
      line.push(Candidate { id: row.key(), rank: state.rank(row.key()), is_qualified })
    }
  }

  line.sort_by(candidate => candidate.rank)
  line
}
