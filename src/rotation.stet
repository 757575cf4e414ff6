// Offers a posting's vacant places to the workers whose turn it is.
import error
import server/saved_state { Tx }
import ./fairness {
  asks_someone, goes_in_turn, is_listed_for_picks, is_picked_over, keeps_skips,
  lists_just_the_passed_over,
}
import ./ledger
import ./lines { Candidate, is_line, line_for }
import ./offers { Offer, Status }
import ./postings { Need, Places, Posting }
import ./seating { Seat }
import ./skips { Reason, Skip }
import ./spans { moment_of }
import ./state { State }
import ./tallies { Rank }
import ./turns { Turns }
import ./workers { Station }

// Someone may become eligible for a vacant place in many ways, such as by training, a higher cap or
// declining other hours. Trying again this often covers them all.
const retry_interval = 1m

pub fn post(edit state: State, edit tx: Tx, id: Str, posting: Posting) {
  state.postings.insert(id, posting)
  picks = posting.needs.flat_map(need => need.picks)
  if picks.is_empty() { return fill(edit state, edit tx, id) }

  due = due_without_picks(state, id, posting)
  for need in posting.needs {
    for pick in need.picks {
      offer_to_pick(edit state, tx.now, id, posting, need.station, pick)
    }
  }

  fill(edit state, edit tx, id)
  record_out_of_turn(edit state, tx.now, id, posting, due)

  // This comes last, since a pick who is charged would seem to have jumped more of the line.
  for pick in picks {
    answer_at_once(edit state, edit tx, id, pick, state.first_status(pick, posting))
  }
}

pub fn fill(edit state: State, edit tx: Tx, id: Str) {
  claim keeps_skips(old state, state)
  claim if (old state).has_short_duties() and state.postings.row(id) is some(posted) {
    goes_in_turn(old state, state, id, posted)
      and lists_just_the_passed_over(old state, state, id, posted)
      and (posted.is_canceled
        or tx.now >= moment_of(posted.hours.start)
        or every need in vacant_needs(old state, id, posted) {
          asks_someone(old state, state, id, posted, need.station)
        })
  }

  state.retries.remove(id)
  posting = state.posting(id)
  if posting.is_canceled or tx.now >= moment_of(posting.hours.start) { return }

  needs = vacant_needs(state, id, posting)
  offer_places(edit state, edit tx, id, posting, needs)
  if needs.any(need => state.vacant_places(id, need) > 0) {
    state.retries.put(id, tx.now + retry_interval)
  }
}

fn vacant_needs(state: State, id: Str, posting: Posting) -> List<Need> {
  posting.needs.filter(need => state.vacant_places(id, need) > 0)
}

// Has `fill` run straight after this change. That keeps a change short if it frees many places.
pub fn fill_soon(edit state: State, now: Moment, id: Str) { state.retries.put(id, now) }

// Each of `needs` has a vacant place.
fn offer_places(edit state: State, edit tx: Tx, id: Str, posting: Posting, needs: [Need]) {
  claim keeps_skips(old state, state)
  claim if (old state).has_short_duties() {
    goes_in_turn(old state, state, id, posting)
      and lists_just_the_passed_over(old state, state, id, posting)
      and every need in needs { asks_someone(old state, state, id, posting, need.station) }
  }

  line = line_for(state, id, posting, needs)
  places = needs.map(need => Size(Places(state.vacant_places(id, need))))
  chosen = turns.choose(state, id, posting, needs, places, line)
  save_offers(edit state, edit tx, id, posting, needs, line, chosen.offered())
  list_passed_over(edit state, tx.now, id, needs, line, chosen)
  proof {
    if (old state).has_short_duties() {
      fairness.follows(old state, state, id, posting, needs, places, line, chosen)
    }
  }
}

fn save_offers(
  edit state: State,
  edit tx: Tx,
  id: Str,
  posting: Posting,
  needs: [Need],
  line: [Candidate],
  seats: [Seat],
) {
  proved require is_line(state, id, posting, needs, line) and turns.are_in_order(seats, line.size)
  proved require every seat in seats { seat.station < needs.size }
  claim fairness.are_saved(old state, state, id, needs, line, seats)

  statuses = seats.map(seat => state.first_status(line[seat.who].id, posting))
  for at, seat in seats {
    worker = line[seat.who].id
    state.offers.put((id, worker), new_offer(tx.now, posting, needs[seat.station].station))
    answer_at_once(edit state, edit tx, id, worker, statuses[at])
  }
}

// Gives a new offer its first status.
fn answer_at_once(edit state: State, edit tx: Tx, id: Str, worker: Str, status: Status) {
  if status is :open { return }
  ledger.set_status(edit state, edit tx, id, worker, status, by_signup: status is not :lapsed)
  if status is :lapsed {
    record_skip(edit state, tx.now, id, worker, state.offer((id, worker)).station, :no_answer)
  }
}

// Someone who is barred has only been skipped if their station went to someone behind them.
fn list_passed_over(
  edit state: State,
  now: Moment,
  id: Str,
  needs: [Need],
  line: [Candidate],
  chosen: Turns,
) {
  proved require every (position, _) in chosen.barred { position < line.size }
  claim fairness.are_listed(old state, state, id, line, chosen.seats, chosen.barred)

  reached = furthest(chosen.offered(), needs.size)
  for done, (position, reason) in chosen.barred {
    // The claim holds of those who have been looked at so far.
    invariant fairness.are_listed(old state, state, id, line, chosen.seats, chosen.barred[..done])

    gone_past = station_gone_past(reached, position, line[position].is_qualified)
    prove (gone_past is not none) == fairness.has_gone_past(chosen.seats, position, line[position])
    if gone_past is some(at) {
      record_skip(edit state, now, id, line[position].id, needs[at].station, reason)
    }
  }
}

// How far down the line each station went.
fn furthest(seats: [Seat], stations: Size) -> List<Int> {
  claim result.size == stations
  claim every seat in seats { seat.station < stations and seat.who <= result[seat.station] }
  claim every at, who in result {
    who == 0 or any seat in seats { seat.station == at and seat.who == who }
  }

  var reached = List.filled(stations, 0)
  for seat in seats { reached[seat.station] = max(reached[seat.station], seat.who) }
  reached
}

fn station_gone_past(reached: [Int], position: Size, is_qualified: [Bool]) -> Size? {
  for at, who in reached {
    if is_qualified[at] and position < who { return at }
  }

  none
}

fn new_offer(now: Moment, posting: Posting, station: Station) -> Offer {
  answer_by = min(now + 1m * posting.answer_minutes, moment_of(posting.hours.start))
  Offer { station, hours: posting.hours, offered_at: now, answer_by }
}

// A worker is listed once for each posting, with the first reason that they were skipped.
pub fn record_skip(
  edit state: State,
  now: Moment,
  id: Str,
  worker: Str,
  station: Station,
  reason: Reason,
) {
  if state.skips.has((id, worker)) { return }
  state.skips.insert((id, worker), Skip {
    station,
    reason,
    tally: state.rank(worker).tally,
    at: now,
  })
}

// ## Picks

// A supervisor can overrule the order, but not who is eligible, or their sign-ups.
fn offer_to_pick(
  edit state: State,
  now: Moment,
  id: Str,
  posting: Posting,
  station: Station,
  pick: Text,
) {
  if not state.workers.has(pick) { fail error.not_found("a pick isn't a worker") }
  if state.obstacle(pick, id, posting, station) is some(obstacle) {
    fail error.conflict("a pick isn't eligible: {obstacle}", code: "not_eligible")
  }

  match state.first_status(pick, posting) {
    :declined => fail error.conflict("a pick isn't eligible: said_no", code: "not_eligible")
    :lapsed => fail error.conflict("a pick isn't eligible: no_answer", code: "not_eligible")
    else => {}
  }

  state.offers.put((id, pick), Offer { ..new_offer(now, posting, station), is_pick: true })
}

// Who would get the offers of a new posting, if it had no picks.
fn due_without_picks(state: State, id: Str, posting: Posting) -> Set<Text> {
  line = line_for(state, id, posting, posting.needs)
  places = posting.needs.map(need => Size(need.places))
  seats = turns.choose(state, id, posting, posting.needs, places, line).offered()
  Set.of(seats.map(seat => line[seat.who].id))
}

// Lists those who were ahead of a pick, and didn't get one of the posting's other places. A pick
// can push a lower tally over to another station, so those who were `due` a place are listed even
// if they couldn't have worked the pick's.
fn record_out_of_turn(edit state: State, now: Moment, id: Str, posting: Posting, due: Set<Text>) {
  claim keeps_skips(old state, state)
  claim if (old state).has_short_duties() {
    every key: (Text, Text) {
      is_listed_for_picks(old state, id, posting, due, key, state.skips.row(key))
    }
  }

  needs = posting.needs
  picks = picks_of(state, needs)
  line = line_for(state, id, posting, needs)
  for done, candidate in line {
    invariant keeps_skips(old state, state)
    invariant every key: (Text, Text) {
      if key.0 == id and lines.is_in(line[..done], key.1) {
        not (old state).has_short_duties()
          or is_listed_for_picks(old state, id, posting, due, key, state.skips.row(key))
      } else {
        state.skips.row(key) == (old state).skips.row(key)
      }
    }

    prove not lines.is_in(line[..done], candidate.id)
    was_due = due.has(candidate.id)
    behind = picks.filter(
      pick => (was_due or candidate.is_qualified[pick.at]) and candidate.rank < pick.rank
    )
    names = behind.map(pick => pick.id)
    prove every pick: Text {
      names.has(pick) == is_picked_over(old state, needs, due, candidate.id, pick)
    }

    first = behind.first() else continue
    prove names.has(first.id)
    at = behind.first_where(pick => candidate.is_qualified[pick.at])?.at
      else candidate.is_qualified.find(true)
      else panic("everyone in the line is qualified for something")
    station = needs[at].station
    prove state.is_available(candidate.id, id, posting)
      == (old state).is_available(candidate.id, id, posting)
    reason: Reason = match state.obstacle(candidate.id, id, posting, station) {
      some(obstacle) => :ineligible(obstacle)
      none if state.first_status(candidate.id, posting) is :declined => :said_no
      none => :out_of_turn(names)
    }

    record_skip(edit state, now, id, candidate.id, station, reason)
  }
}

// `at` is the position of their station in the needs.
data Pick { id: Text, rank: Rank, at: Size }

fn picks_of(state: State, needs: [Need]) -> List<Pick> {
  claim every pick in result { is_pick(state, needs, pick) }
  claim every at, need in needs { has_picks(result, at, need.picks) }

  var picks = List<Pick>()
  for at, need in needs {
    invariant every earlier in 0..at { has_picks(picks, earlier, needs[earlier].picks) }

    for done, id in need.picks {
      invariant has_picks(picks, at, need.picks[..done])

      picks.push(Pick { id, rank: state.rank(id), at })
    }
  }

  picks
}

spec fn is_pick(state: State, needs: [Need], pick: Pick) -> Bool {
  pick.at < needs.size
    and needs[pick.at].picks.has(pick.id)
    and lines.is_rank(state, pick.id, pick.rank)
}

spec fn has_picks(picks: [Pick], at: Int, ids: [Text]) -> Bool {
  every id in ids {
    any pick in picks { pick.id == id and pick.at == at }
  }
}
