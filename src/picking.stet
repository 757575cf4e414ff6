// Picks, who are the workers that a supervisor names for places, whatever their tallies.
import error
import ./fairness { only_makes_offers }
import ./lines { Candidate, line_for }
import ./new_offers { new_offer }
import ./offers { Offer }
import ./postings { Need, Posting }
import ./state { State }
import ./tallies { Rank }
import ./turns
import ./workers { Station }

pub fn offer_to_picks(edit state: State, now: Moment, id: Str, posting: Posting) {
  claim only_makes_offers(old state, state)

  for need in posting.needs {
    for pick in need.picks {
      offer_to_pick(edit state, now, id, posting, need.station, pick)
    }
  }
}

// A supervisor can overrule the order, but not who is eligible, or their sign-ups.
fn offer_to_pick(
  edit state: State,
  now: Moment,
  id: Str,
  posting: Posting,
  station: Station,
  pick: Text,
) {
  // A pick is never charged for a no, and their offer never lapses at once.
  claim if succeeds {
    state.offers.row((id, pick)) is some(made)
      and made.status is :open | :accepted
      and fairness.is_as_due(old state, posting, pick, made)
  }

  if not state.workers.has(pick) { fail error.not_found("a pick isn't a worker") }
  if state.obstacle(pick, id, posting, station) is some(obstacle) {
    fail error.conflict("a pick isn't eligible: {obstacle}", code: "not_eligible")
  }

  offer = new_offer(state, now, posting, pick, station)
  match offer.status {
    :declined => fail error.conflict("a pick isn't eligible: said_no", code: "not_eligible")
    :lapsed => fail error.conflict("a pick isn't eligible: no_answer", code: "not_eligible")
    else => {}
  }

  state.offers.insert((id, pick), Offer { ..offer, is_pick: true })
}

// Who would get the offers of a new posting, if it had no picks.
pub fn due_without_picks(state: State, id: Str, posting: Posting) -> Set<Text> {
  line = line_for(state, id, posting, posting.needs)
  places = posting.needs.map(need => Size(need.places))
  seats = turns.choose(state, id, posting, posting.needs, places, line).offered()
  Set.of(seats.map(seat => line[seat.who].id))
}

// `at` is the position of their station in the needs.
pub data Pick { id: Text, rank: Rank, at: Size }

pub fn picks_of(state: State, needs: [Need]) -> List<Pick> {
  claim every pick in result { is_pick(state, needs, pick) }
  claim every at, need in needs { has_picks(result, at, need.picks) }

  var picks = List<Pick>()
  for at, need in needs {
    invariant every earlier in 0..at { has_picks(picks, earlier, needs[earlier].picks) }

    for done, id in need.picks {
      invariant has_picks(picks, at, need.picks[..done])

      picks.push(Pick { id, rank: state.rank(id), at })
    }
  }

  picks
}

// The picks who are behind a worker in the line, at stations that the worker is qualified for. A
// pick can push a lower tally over to another station, so any station counts if the worker
// `was_due` an offer without the picks, and has none.
pub inline fn picks_behind(candidate: Candidate, picks: [Pick], was_due: Bool) -> List<Pick> {
  picks.filter(pick => (was_due or candidate.is_qualified[pick.at]) and candidate.rank < pick.rank)
}

pub spec fn is_pick(state: State, needs: [Need], pick: Pick) -> Bool {
  pick.at < needs.size
    and needs[pick.at].picks.has(pick.id)
    and lines.is_rank(state, pick.id, pick.rank)
}

pub spec fn has_picks(picks: [Pick], at: Int, ids: [Text]) -> Bool {
  every id in ids {
    any pick in picks { pick.id == id and pick.at == at }
  }
}
