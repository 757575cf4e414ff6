// Offers a posting's vacant places to the workers whose turn it is.
import error
import ./offers { Offer }
import ./postings { Need, Posting }
import ./skips { Reason, Skip }
import ./spans { moment_of }
import ./state { State }
import ./workers { Station, Worker }

// Someone may become eligible for a vacant place in many ways, such as by training, a higher cap or
// declining other hours. Trying again this often covers them all.
const retry_interval = 1m

data Standing { id: Text, tally: Int, seniority: Int }

fn Standing.rank(self) -> (Int, Int) { (@tally, @seniority) }

fn standing_of(state: State, id: Str, worker: Worker) -> Standing {
  Standing { id, tally: state.tally(id, worker.stint()).minutes, seniority: worker.seniority }
}

pub fn post(edit state: State, now: Moment, id: Str, posting: Posting) {
  state.postings.insert(id, posting)
  for need in posting.needs {
    for pick in need.picks {
      offer_to_pick(edit state, now, id, posting, need.station, pick)
    }
  }

  fill(edit state, now, id)
  for need in posting.needs { record_out_of_turn(edit state, now, id, posting, need) }
}

// A supervisor can overrule the order, but not who is eligible.
fn offer_to_pick(
  edit state: State,
  now: Moment,
  id: Str,
  posting: Posting,
  station: Station,
  pick: Str,
) {
  if not state.workers.has(pick) { fail error.not_found("a pick isn't a worker") }
  if state.obstacle(pick, id, posting, station) is some(obstacle) {
    fail error.conflict("a pick isn't eligible: {obstacle}", code: "not_eligible")
  }

  state.offers.put((id, pick), Offer { ..new_offer(now, posting, station), is_pick: true })
}

// Lists those who were ahead of a pick, and didn't get one of the posting's other places.
fn record_out_of_turn(edit state: State, now: Moment, id: Str, posting: Posting, need: Need) {
  if need.picks.is_empty() { return }

  picks = need.picks.map(pick => standing_of(state, pick, state.worker(pick)))
  for standing in line_for(state, id, posting, need.station) {
    behind = picks.filter(pick => standing.rank() < pick.rank()).map(pick => pick.id)
    if behind.is_empty() { return }

    reason: Reason = match state.obstacle(standing.id, id, posting, need.station) {
      some(obstacle) => :ineligible(obstacle)
      none => :out_of_turn(behind)
    }

    record_skip(edit state, now, id, standing.id, need.station, reason)
  }
}

pub fn fill(edit state: State, now: Moment, id: Str) {
  state.retries.remove(id)
  posting = state.posting(id)
  if posting.is_canceled or now >= moment_of(posting.hours.start) { return }

  // The stations that fewest can work go first, so that those few aren't used up on the others.
  needs = posting.needs.sorted_by(need => state.workers.count_by(it => it.station, need.station))
  for need in needs { fill_station(edit state, now, id, posting, need) }

  if needs.any(need => state.vacant_places(id, need) > 0) {
    state.retries.put(id, now + retry_interval)
  }
}

// Has `fill` run straight after this change. That keeps a change short if it frees many places.
pub fn fill_soon(edit state: State, now: Moment, id: Str) { state.retries.put(id, now) }

fn fill_station(edit state: State, now: Moment, id: Str, posting: Posting, need: Need) {
  var vacant = state.vacant_places(id, need)
  if vacant == 0 { return }

  // Someone who isn't eligible has only been skipped once an offer goes to someone behind them.
  var passed = List<(Text, Reason)>()
  for standing in line_for(state, id, posting, need.station) {
    if state.obstacle(standing.id, id, posting, need.station) is some(obstacle) {
      passed.push((standing.id, :ineligible(obstacle)))
      continue
    }

    for (worker, reason) in passed {
      record_skip(edit state, now, id, worker, need.station, reason)
    }

    passed.clear()

    state.offers.put((id, standing.id), new_offer(now, posting, need.station))
    vacant -= 1
    if vacant == 0 { return }
  }
}

// A worker is listed once for each posting, with the first reason that they were skipped.
pub fn record_skip(
  edit state: State,
  now: Moment,
  id: Str,
  worker: Str,
  station: Station,
  reason: Reason,
) {
  if state.skips.get((id, worker)) is some(skip) {
    // They may be ahead of picks at several stations.
    if skip.reason is :out_of_turn(picks) and reason is :out_of_turn(more) {
      state.skips.put((id, worker), Skip { ..skip, reason: :out_of_turn(picks + more) })
    }

    return
  }

  tally = state.tally(worker, state.worker(worker).stint()).minutes
  state.skips.insert((id, worker), Skip { station, reason, tally, at: now })
}

fn new_offer(now: Moment, posting: Posting, station: Station) -> Offer {
  answer_by = min(now + 1m * posting.answer_minutes, moment_of(posting.hours.start))
  Offer { station, hours: posting.hours, offered_at: now, answer_by }
}

// The qualified workers who haven't had their turn at this posting, in the order that they get it.
fn line_for(state: State, id: Str, posting: Posting, station: Station) -> List<Standing> {
  var line = List<Standing>()
  for row in state.workers.all_with_key(it => it.station, station) {
    (worker_id, worker) = (row.key(), row.value())
    if posting.crew is some(crew) and crew != worker.crew { continue }
    if state.has_had_turn(id, worker_id) { continue }

    line.push(standing_of(state, worker_id, worker))
  }

  line.sort_by(standing => standing.rank())
  line
}
