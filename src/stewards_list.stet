// Putting workers on the stewards' list when their turn goes by.
import ./fairness {
  is_jumped_at_own_station, is_jumped_or_displaced, is_listed_if_lapsed,
  is_listed_if_lapsed_with_picks, is_listed_if_left_out, keeps_skips,
}
import ./lines { Candidate, line_for }
import ./picking { picks_behind, picks_of }
import ./postings { Need, Posting }
import ./seating { Seat }
import ./skips { Reason, Skip }
import ./state { State }
import ./workers { Station }

// A worker is listed once for each posting, with the first reason that they were skipped.
pub fn record(
  edit state: State,
  now: Moment,
  id: Str,
  worker: Str,
  station: Station,
  reason: Reason,
) {
  if state.skips.has((id, worker)) { return }
  state.skips.insert((id, worker), Skip {
    station,
    reason,
    tally: state.rank(worker).tally,
    at: now,
  })
}

// Someone who is barred has only been skipped if their station went to someone behind them.
pub fn list_passed_over(
  edit state: State,
  now: Moment,
  id: Str,
  needs: [Need],
  line: [Candidate],
  offered: [Seat],
  barred: [(Size, Reason)],
) {
  proved require every (position, _) in barred { position < line.size }
  claim fairness.are_listed(old state, state, id, line, offered, barred)

  reached = furthest(offered, needs.size)
  for done, (position, reason) in barred {
    // The claim holds of those who have been looked at so far.
    invariant fairness.are_listed(old state, state, id, line, offered, barred[..done])

    gone_past = station_gone_past(reached, position, line[position].is_qualified)
    prove (gone_past is not none) == fairness.has_gone_past(offered, position, line[position])
    if gone_past is some(at) {
      record(edit state, now, id, line[position].id, needs[at].station, reason)
    }
  }
}

// How far down the line each station went.
fn furthest(seats: [Seat], stations: Size) -> List<Int> {
  claim result.size == stations
  claim every seat in seats { seat.station < stations and seat.who <= result[seat.station] }
  claim every at, who in result {
    who == 0 or any seat in seats { seat.station == at and seat.who == who }
  }

  var reached = List.filled(stations, 0)
  for seat in seats { reached[seat.station] = max(reached[seat.station], seat.who) }
  reached
}

fn station_gone_past(reached: [Int], position: Size, is_qualified: [Bool]) -> Size? {
  for at, who in reached {
    if is_qualified[at] and position < who { return at }
  }

  none
}

// Lists those of the `offered` whose offers lapsed at once.
pub fn list_lapsed(edit state: State, now: Moment, id: Str, offered: [Text]) {
  claim keeps_skips(old state, state)
  claim every key: (Text, Text) {
    is_listed_if_lapsed(old state, id, offered, key, state.skips.row(key))
  }

  for worker in offered {
    offer = state.offer((id, worker))
    if offer.status is :lapsed {
      record(edit state, now, id, worker, offer.station, :no_answer)
    }
  }
}

// ## As hours are posted with picks

// This takes the place of `list_lapsed`. An offer that lapses at once was no chance to work, so it
// doesn't make up for a pick who jumped its worker.
pub fn list_lapsed_with_picks(
  edit state: State,
  now: Moment,
  id: Str,
  needs: [Need],
  offered: [Text],
) {
  claim keeps_skips(old state, state)
  claim every key: (Text, Text) {
    is_listed_if_lapsed_with_picks(old state, id, offered, needs, key, state.skips.row(key))
  }

  picks = picks_of(state, needs)
  lapsed = lapsed_among(state, id, offered)
  for done, candidate in lines.candidates(state, lapsed, needs) {
    invariant every key: (Text, Text) {
      is_listed_if_lapsed_with_picks(
        old state,
        id,
        lapsed[..done],
        needs,
        key,
        state.skips.row(key),
      )
    }

    worker = candidate.id
    prove worker == lapsed[done] and lines.is_accurate(old state, needs, candidate)
    behind = picks_behind(candidate, picks, was_due: false)
    names = behind.map(pick => pick.id)
    prove every pick: Text {
      names.has(pick) == is_jumped_at_own_station(old state, needs, worker, pick)
    }

    if behind.first() is some(first) {
      prove names.has(first.id)
      record(edit state, now, id, worker, needs[first.at].station, :out_of_turn(names))
    } else {
      record(edit state, now, id, worker, state.offer((id, worker)).station, :no_answer)
    }
  }
}

fn lapsed_among(state: State, id: Str, offered: [Text]) -> List<Text> {
  claim every worker: Text {
    result.has(worker)
      == (offered.has(worker) and state.offers.row((id, worker))?.status is some(:lapsed))
  }

  offered.filter(worker => state.offers.get((id, worker))?.status is some(:lapsed))
}

// Lists those who were ahead of a pick, and didn't get one of the posting's other places. `due` has
// those who would have had an offer without the picks.
pub fn list_left_out(edit state: State, now: Moment, id: Str, posting: Posting, due: Set<Text>) {
  claim keeps_skips(old state, state)
  claim if (old state).has_short_duties() {
    every key: (Text, Text) {
      is_listed_if_left_out(old state, id, posting, due, key, state.skips.row(key))
    }
  }

  needs = posting.needs
  picks = picks_of(state, needs)
  line = line_for(state, id, posting, needs)
  for done, candidate in line {
    invariant keeps_skips(old state, state)
    invariant every key: (Text, Text) {
      if key.0 == id and lines.is_in(line[..done], key.1) {
        not (old state).has_short_duties()
          or is_listed_if_left_out(old state, id, posting, due, key, state.skips.row(key))
      } else {
        state.skips.row(key) == (old state).skips.row(key)
      }
    }

    prove not lines.is_in(line[..done], candidate.id)
    prove lines.is_accurate(old state, needs, candidate)
    behind = picks_behind(candidate, picks, was_due: due.has(candidate.id))
    prove every pick in behind {
      is_jumped_or_displaced(old state, needs, due, candidate.id, pick.id)
    } by {
      prove picking.is_pick(old state, needs, pick)
    }

    names = behind.map(pick => pick.id)
    prove every pick: Text {
      names.has(pick) == is_jumped_or_displaced(old state, needs, due, candidate.id, pick)
    }

    first = behind.first() else continue
    prove names.has(first.id)
    at = behind.first_where(pick => candidate.is_qualified[pick.at])?.at
      else candidate.is_qualified.find(true)
      else panic("everyone in the line is qualified for something")
    station = needs[at].station
    prove state.is_available(candidate.id, id, posting)
      == (old state).is_available(candidate.id, id, posting)
    prove state.says_no(candidate.id, posting.hours)
      == (old state).says_no(candidate.id, posting.hours)
    reason: Reason = match state.obstacle(candidate.id, id, posting, station) {
      some(obstacle) => :ineligible(obstacle)
      none if state.first_status(candidate.id, posting) is :declined => :said_no
      none => :out_of_turn(names)
    }

    record(edit state, now, id, candidate.id, station, reason)
  }
}
