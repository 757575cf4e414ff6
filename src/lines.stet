// The line for a posting's places. One line serves all of its stations.
import ./postings { Need, Posting }
import ./state { State }
import ./tallies { Rank }
import ./workers { Station }

pub data Candidate {
  id: Text,
  rank: Rank,
  is_qualified: List<Bool>,  // for each of the needs
}

// Those who are qualified for any of `needs` and haven't had their turn, in the order that they get
// it.
pub fn line_for(state: State, id: Str, posting: Posting, needs: [Need]) -> List<Candidate> {
  claim is_line(state, id, posting, needs, result)

  var line = List<Candidate>()
  if needs.is_empty() { return line }

  positions = positions_of(needs)
  for row in state.workers.all() {
    invariant every candidate in line {
      belongs(state, id, posting, needs, candidate) and not _rest.rows_left().has(candidate.id)
    }

    invariant every a in 0..line.size {
      every b in 0..a { line[b].id < line[a].id }
    }

    invariant every worker: Text {
      if is_wanted(state, id, posting, needs, worker) {
        _rest.rows_left().has(worker) or is_in(line, worker)
      }
    }

    worker = row.value()
    if worker.has_left or (posting.crew is some(crew) and crew != worker.crew) { continue }

    is_qualified = qualifications(worker.terms.stations, needs, positions)
    if is_qualified.has(true) and not state.has_had_turn(id, row.key()) {
      line.push(Candidate { id: row.key(), rank: state.rank(row.key()), is_qualified })
    }
  }

  line.sort_by(candidate => candidate.rank)
  line
}

// These workers as a line would have them, even if they've had their turn.
pub fn candidates(state: State, workers: [Text], needs: [Need]) -> List<Candidate> {
  claim result.size == workers.size
  claim every at, candidate in result {
    candidate.id == workers[at] and is_accurate(state, needs, candidate)
  }

  positions = positions_of(needs)
  workers.map(id => Candidate {
    id,
    rank: state.rank(id),
    is_qualified: qualifications(state.worker(id).terms.stations, needs, positions),
  })
}

fn positions_of(needs: [Need]) -> Map<Text, Size> {
  claim are_positions(result, needs)

  var positions = Map<Text, Size>()
  for at, need in needs {
    if positions.has(need.station) { panic("a posting lists each station once") }
    positions[need.station] = at
  }

  positions
}

fn qualifications(stations: [Station], needs: [Need], positions: Map<Text, Size>) -> List<Bool> {
  proved require are_positions(positions, needs)
  claim result.size == needs.size
  claim every at, need in needs { result[at] == stations.has(need.station) }

  var is_qualified = List.filled(needs.size, false)
  for station in stations {
    if positions.get(station) is some(at) { is_qualified[at] = true }
  }

  is_qualified
}

// ## What the claims mean

// It has everyone who should be in it, once each, and nobody is behind someone that they're ahead
// of.
pub spec fn is_line(
  state: State,
  id: Str,
  posting: Posting,
  needs: [Need],
  line: [Candidate],
) -> Bool {
  all_belong = every candidate in line { belongs(state, id, posting, needs, candidate) }
  misses_nobody = every worker: Text {
    if is_wanted(state, id, posting, needs, worker) { is_in(line, worker) }
  }

  all_belong and misses_nobody and every later in 0..line.size {
    every earlier in 0..later { is_ahead(state, line[earlier].id, line[later].id) }
  }
}

// No two workers were enrolled together, but a proof covers any rows at all. Ids settle such a tie.
pub spec fn is_ahead(state: State, a: Text, b: Text) -> Bool {
  outranks(state, a, b) or (not outranks(state, b, a) and a < b)
}

// By the tally of each one's present stint, and then by who was enrolled first.
pub spec fn outranks(state: State, a: Text, b: Text) -> Bool {
  (tally(state, a), seniority(state, a)) < (tally(state, b), seniority(state, b))
}

pub spec fn is_rank(state: State, id: Text, rank: Rank) -> Bool {
  rank.tally == tally(state, id) and rank.seniority == seniority(state, id)
}

pub spec fn tally(state: State, id: Text) -> Int {
  worker = state.workers.row(id) else return 0
  state.tallies.row((id, worker.past_crews.size))?.minutes else 0
}

spec fn seniority(state: State, id: Text) -> Int { state.workers.row(id)?.seniority else 0 }

// They work here, in the posting's crew if it has one, and have no offer of it.
pub spec fn is_waiting(state: State, id: Str, posting: Posting, worker_id: Text) -> Bool {
  state.workers.row(worker_id) is some(worker)
    and not worker.has_left
    and (posting.crew is none or posting.crew == worker.crew)
    and (state.offers.row((id, worker_id)) is not some(offer) or offer.status is :withdrawn)
}

pub spec fn is_wanted(
  state: State,
  id: Str,
  posting: Posting,
  needs: [Need],
  worker: Text,
) -> Bool {
  is_waiting(state, id, posting, worker)
    and any need in needs { state.is_qualified(worker, need.station) }
}

pub spec fn is_in(line: [Candidate], worker: Text) -> Bool {
  any candidate in line { candidate.id == worker }
}

spec fn belongs(
  state: State,
  id: Str,
  posting: Posting,
  needs: [Need],
  candidate: Candidate,
) -> Bool {
  is_waiting(state, id, posting, candidate.id) and is_accurate(state, needs, candidate)
}

pub spec fn is_accurate(state: State, needs: [Need], candidate: Candidate) -> Bool {
  is_rank(state, candidate.id, candidate.rank)
    and candidate.is_qualified.size == needs.size
    and every at, need in needs {
      candidate.is_qualified[at] == state.is_qualified(candidate.id, need.station)
    }
}

spec fn are_positions(positions: Map<Text, Size>, needs: [Need]) -> Bool {
  (every at, need in needs { positions.get(need.station) == at })
    and every station, at in positions { at < needs.size and needs[at].station == station }
}
