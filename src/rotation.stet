// Offers a posting's vacant places to the workers whose turn it is.
import error
import server/saved_state { Tx }
import ./fairness {
  are_newly_offered, asks_someone, charges_no_minute_twice, goes_in_turn, has_jumped,
  is_listed_if_lapsed, is_listed_for_picks, is_picked_over, keeps_skips, lists_just_the_passed_over,
  only_makes_offers,
}
import ./ledger
import ./lines { Candidate, is_line, line_for }
import ./offers { Offer }
import ./postings { Need, Places, Posting }
import ./retries
import ./seating { Seat }
import ./skips { Reason, Skip }
import ./spans { moment_of }
import ./state { State }
import ./tallies { Rank }
import ./turns
import ./workers { Station }

pub fn post(edit state: State, edit tx: Tx, id: Str, posting: Posting) {
  state.postings.insert(id, posting)
  picks = posting.needs.flat_map(need => need.picks)
  if picks.is_empty() { return fill(edit state, edit tx, id) }

  due = due_without_picks(state, id, posting)
  offer_to_picks(edit state, tx.now, id, posting)
  others = make_offers(edit state, tx.now, id)
  record_out_of_turn(edit state, tx.now, id, posting, due)
  list_lapsed(edit state, tx.now, id, others, picked_for: posting.needs)

  // This comes last, since a pick who is charged would seem to have jumped more of the line.
  ledger.charge_new_offers(edit state, edit tx, id, picks + others)
}

pub fn fill(edit state: State, edit tx: Tx, id: Str) {
  offered = make_offers(edit state, tx.now, id)
  list_lapsed(edit state, tx.now, id, offered, picked_for: [])
  ledger.charge_new_offers(edit state, edit tx, id, offered)
}

// Returns those who have new offers, which still have to be charged, or listed if they've lapsed.
// No tally moves until then.
fn make_offers(edit state: State, now: Moment, id: Str) -> List<Text> {
  claim are_newly_offered(old state, state, id, result)
  claim keeps_skips(old state, state) and only_makes_offers(old state, state)
  claim if (old state).has_short_offers() { charges_no_minute_twice(old state, state) }
  claim if (old state).has_short_offers() and state.postings.row(id) is some(posted) {
    goes_in_turn(old state, state, id, posted)
      and lists_just_the_passed_over(old state, state, id, posted)
      and (posted.is_canceled
        or now >= moment_of(posted.hours.start)
        or every need in (old state).vacant_needs(id, posted) {
          asks_someone(old state, state, id, posted, need.station)
        })
  }

  posting = state.posting(id)
  offered = if posting.can_be_offered(now) {
    offer_places(edit state, now, id, posting, state.vacant_needs(id, posting))
  } else {
    List<Text>()
  }

  retries.schedule(edit state, now, id, posting)
  offered
}

// Each of `needs` has a vacant place.
fn offer_places(
  edit state: State,
  now: Moment,
  id: Str,
  posting: Posting,
  needs: [Need],
) -> List<Text> {
  claim are_newly_offered(old state, state, id, result)
  claim keeps_skips(old state, state) and only_makes_offers(old state, state)
  claim if (old state).has_short_offers() {
    goes_in_turn(old state, state, id, posting)
      and lists_just_the_passed_over(old state, state, id, posting)
      and every need in needs { asks_someone(old state, state, id, posting, need.station) }
  }

  line = line_for(state, id, posting, needs)
  places = needs.map(need => Size(Places(state.vacant_places(id, need))))
  chosen = turns.choose(state, id, posting, needs, places, line)
  offered = chosen.offered()
  save_offers(edit state, now, id, posting, needs, line, offered)
  list_passed_over(edit state, now, id, needs, line, offered, chosen.barred)
  proof {
    if (old state).has_short_offers() {
      fairness.follows(old state, state, id, posting, needs, places, line, chosen)
    }
  }

  offered.map(seat => line[seat.who].id)
}

fn save_offers(
  edit state: State,
  now: Moment,
  id: Str,
  posting: Posting,
  needs: [Need],
  line: [Candidate],
  seats: [Seat],
) {
  proved require is_line(state, id, posting, needs, line) and turns.are_different(seats, line.size)
  proved require every seat in seats { seat.station < needs.size }
  claim fairness.are_saved(old state, state, id, posting, needs, line, seats)
  claim only_makes_offers(old state, state)

  made = seats.map(
    seat => new_offer(state, now, posting, line[seat.who].id, needs[seat.station].station)
  )
  for at, offer in made {
    invariant fairness.are_saved(old state, state, id, posting, needs, line, seats[..at])

    state.offers.put((id, line[seats[at].who].id), offer)
  }
}

// Someone who is barred has only been skipped if their station went to someone behind them.
fn list_passed_over(
  edit state: State,
  now: Moment,
  id: Str,
  needs: [Need],
  line: [Candidate],
  offered: [Seat],
  barred: [(Size, Reason)],
) {
  proved require every (position, _) in barred { position < line.size }
  claim fairness.are_listed(old state, state, id, line, offered, barred)

  reached = furthest(offered, needs.size)
  for done, (position, reason) in barred {
    // The claim holds of those who have been looked at so far.
    invariant fairness.are_listed(old state, state, id, line, offered, barred[..done])

    gone_past = station_gone_past(reached, position, line[position].is_qualified)
    prove (gone_past is not none) == fairness.has_gone_past(offered, position, line[position])
    if gone_past is some(at) {
      record_skip(edit state, now, id, line[position].id, needs[at].station, reason)
    }
  }
}

// How far down the line each station went.
fn furthest(seats: [Seat], stations: Size) -> List<Int> {
  claim result.size == stations
  claim every seat in seats { seat.station < stations and seat.who <= result[seat.station] }
  claim every at, who in result {
    who == 0 or any seat in seats { seat.station == at and seat.who == who }
  }

  var reached = List.filled(stations, 0)
  for seat in seats { reached[seat.station] = max(reached[seat.station], seat.who) }
  reached
}

fn station_gone_past(reached: [Int], position: Size, is_qualified: [Bool]) -> Size? {
  for at, who in reached {
    if is_qualified[at] and position < who { return at }
  }

  none
}

fn new_offer(state: State, now: Moment, posting: Posting, worker: Text, station: Station) -> Offer {
  claim result.station == station and fairness.is_as_due(state, posting, worker, result)
  claim fairness.is_only_answered_by(state.sheets.row(worker), result)

  answer_by = min(now + 1m * posting.answer_minutes, moment_of(posting.hours.start))
  offer = Offer { station, hours: posting.hours, offered_at: now, answer_by }
  status = state.first_status(worker, posting)
  if status is :open { return offer }
  Offer { ..offer, status, by_signup: status is not :lapsed, stint: state.worker(worker).stint() }
}

// Lists those of the `offered` whose offers lapsed at once. That was no chance to work, so it
// doesn't make up for a pick who jumped them. `picked_for` is empty unless picks are being made.
fn list_lapsed(edit state: State, now: Moment, id: Str, offered: [Text], picked_for: [Need]) {
  claim keeps_skips(old state, state)
  claim every key: (Text, Text) {
    is_listed_if_lapsed(old state, id, offered, picked_for, key, state.skips.row(key))
  }

  picks = picks_of(state, picked_for)
  for done, worker in offered {
    invariant keeps_skips(old state, state)
    invariant every key: (Text, Text) {
      is_listed_if_lapsed(old state, id, offered[..done], picked_for, key, state.skips.row(key))
    }

    offer = state.offer((id, worker))
    if offer.status is not :lapsed { continue }

    behind = picks_behind(state, worker, picked_for, picks)
    names = behind.map(pick => pick.id)
    prove every pick: Text {
      names.has(pick) == has_jumped(old state, picked_for, pick, worker)
    }

    if behind.first() is some(first) {
      prove names.has(first.id)
      record_skip(edit state, now, id, worker, picked_for[first.at].station, :out_of_turn(names))
    } else {
      record_skip(edit state, now, id, worker, offer.station, :no_answer)
    }
  }
}

// A worker is listed once for each posting, with the first reason that they were skipped.
pub fn record_skip(
  edit state: State,
  now: Moment,
  id: Str,
  worker: Str,
  station: Station,
  reason: Reason,
) {
  if state.skips.has((id, worker)) { return }
  state.skips.insert((id, worker), Skip {
    station,
    reason,
    tally: state.rank(worker).tally,
    at: now,
  })
}

// ## Picks

fn offer_to_picks(edit state: State, now: Moment, id: Str, posting: Posting) {
  claim only_makes_offers(old state, state)

  for need in posting.needs {
    for pick in need.picks {
      offer_to_pick(edit state, now, id, posting, need.station, pick)
    }
  }
}

// A supervisor can overrule the order, but not who is eligible, or their sign-ups.
fn offer_to_pick(
  edit state: State,
  now: Moment,
  id: Str,
  posting: Posting,
  station: Station,
  pick: Text,
) {
  // A pick is never charged for a no, and their offer never lapses at once.
  claim if succeeds {
    state.offers.row((id, pick)) is some(made)
      and made.status is :open | :accepted
      and fairness.is_as_due(old state, posting, pick, made)
  }

  if not state.workers.has(pick) { fail error.not_found("a pick isn't a worker") }
  if state.obstacle(pick, id, posting, station) is some(obstacle) {
    fail error.conflict("a pick isn't eligible: {obstacle}", code: "not_eligible")
  }

  offer = new_offer(state, now, posting, pick, station)
  match offer.status {
    :declined => fail error.conflict("a pick isn't eligible: said_no", code: "not_eligible")
    :lapsed => fail error.conflict("a pick isn't eligible: no_answer", code: "not_eligible")
    else => {}
  }

  state.offers.insert((id, pick), Offer { ..offer, is_pick: true })
}

// Who would get the offers of a new posting, if it had no picks.
fn due_without_picks(state: State, id: Str, posting: Posting) -> Set<Text> {
  line = line_for(state, id, posting, posting.needs)
  places = posting.needs.map(need => Size(need.places))
  seats = turns.choose(state, id, posting, posting.needs, places, line).offered()
  Set.of(seats.map(seat => line[seat.who].id))
}

// Lists those who were ahead of a pick, and didn't get one of the posting's other places. A pick
// can push a lower tally over to another station, so those who were `due` a place are listed even
// if they couldn't have worked the pick's.
fn record_out_of_turn(edit state: State, now: Moment, id: Str, posting: Posting, due: Set<Text>) {
  claim keeps_skips(old state, state)
  claim if (old state).has_short_duties() {
    every key: (Text, Text) {
      is_listed_for_picks(old state, id, posting, due, key, state.skips.row(key))
    }
  }

  needs = posting.needs
  picks = picks_of(state, needs)
  line = line_for(state, id, posting, needs)
  for done, candidate in line {
    invariant keeps_skips(old state, state)
    invariant every key: (Text, Text) {
      if key.0 == id and lines.is_in(line[..done], key.1) {
        not (old state).has_short_duties()
          or is_listed_for_picks(old state, id, posting, due, key, state.skips.row(key))
      } else {
        state.skips.row(key) == (old state).skips.row(key)
      }
    }

    prove not lines.is_in(line[..done], candidate.id)
    was_due = due.has(candidate.id)
    behind = picks.filter(
      pick => (was_due or candidate.is_qualified[pick.at]) and candidate.rank < pick.rank
    )
    names = behind.map(pick => pick.id)
    prove every pick: Text {
      names.has(pick) == is_picked_over(old state, needs, due, candidate.id, pick)
    }

    first = behind.first() else continue
    prove names.has(first.id)
    at = behind.first_where(pick => candidate.is_qualified[pick.at])?.at
      else candidate.is_qualified.find(true)
      else panic("everyone in the line is qualified for something")
    station = needs[at].station
    prove state.is_available(candidate.id, id, posting)
      == (old state).is_available(candidate.id, id, posting)
    prove state.says_no(candidate.id, posting.hours)
      == (old state).says_no(candidate.id, posting.hours)
    reason: Reason = match state.obstacle(candidate.id, id, posting, station) {
      some(obstacle) => :ineligible(obstacle)
      none if state.first_status(candidate.id, posting) is :declined => :said_no
      none => :out_of_turn(names)
    }

    record_skip(edit state, now, id, candidate.id, station, reason)
  }
}

// `at` is the position of their station in the needs.
data Pick { id: Text, rank: Rank, at: Size }

fn picks_of(state: State, needs: [Need]) -> List<Pick> {
  claim every pick in result { is_pick(state, needs, pick) }
  claim every at, need in needs { has_picks(result, at, need.picks) }

  var picks = List<Pick>()
  for at, need in needs {
    invariant every earlier in 0..at { has_picks(picks, earlier, needs[earlier].picks) }

    for done, id in need.picks {
      invariant has_picks(picks, at, need.picks[..done])

      picks.push(Pick { id, rank: state.rank(id), at })
    }
  }

  picks
}

// The picks who are behind a worker, at stations that the worker is qualified for.
fn picks_behind(state: State, worker: Text, needs: [Need], picks: [Pick]) -> List<Pick> {
  if picks.is_empty() { return [] }  // A worker's row is slow to read.

  (stations, rank) = (state.worker(worker).terms.stations, state.rank(worker))
  picks.filter(pick => stations.has(needs[pick.at].station) and rank < pick.rank)
}

spec fn is_pick(state: State, needs: [Need], pick: Pick) -> Bool {
  pick.at < needs.size
    and needs[pick.at].picks.has(pick.id)
    and lines.is_rank(state, pick.id, pick.rank)
}

spec fn has_picks(picks: [Pick], at: Int, ids: [Text]) -> Bool {
  every id in ids {
    any pick in picks { pick.id == id and pick.at == at }
  }
}
