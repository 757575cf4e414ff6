// Offers a posting's vacant places to the workers whose turn it is.
import server/saved_state { Tx }
import ./fairness {
  are_newly_offered, asks_someone, charges_no_minute_twice, goes_in_turn, keeps_skips,
  lists_just_the_passed_over, only_makes_offers,
}
import ./ledger
import ./lines { line_for }
import ./new_offers { save_offers }
import ./picking
import ./postings { Need, Places, Posting }
import ./retries
import ./spans { moment_of }
import ./state { State }
import ./stewards_list
import ./turns

pub fn post(edit state: State, edit tx: Tx, id: Str, posting: Posting) {
  state.postings.insert(id, posting)
  picks = posting.needs.flat_map(need => need.picks)
  if picks.is_empty() { return fill(edit state, edit tx, id) }

  due = picking.due_without_picks(state, id, posting)
  picking.offer_to_picks(edit state, tx.now, id, posting)
  others = make_offers(edit state, tx.now, id)
  stewards_list.list_left_out(edit state, tx.now, id, posting, due)
  stewards_list.list_lapsed_with_picks(edit state, tx.now, id, posting.needs, others)

  // This comes last, since a pick who is charged would seem to have jumped more of the line.
  ledger.charge_new_offers(edit state, edit tx, id, picks + others)
}

pub fn fill(edit state: State, edit tx: Tx, id: Str) {
  offered = make_offers(edit state, tx.now, id)
  stewards_list.list_lapsed(edit state, tx.now, id, offered)
  ledger.charge_new_offers(edit state, edit tx, id, offered)
}

// Returns those who have new offers, which still have to be charged, or listed if they've lapsed.
// No tally moves until then.
fn make_offers(edit state: State, now: Moment, id: Str) -> List<Text> {
  claim are_newly_offered(old state, state, id, result)
  claim keeps_skips(old state, state) and only_makes_offers(old state, state)
  claim if (old state).has_short_offers() { charges_no_minute_twice(old state, state) }
  claim if (old state).has_short_offers() and state.postings.row(id) is some(posted) {
    goes_in_turn(old state, state, id, posted)
      and lists_just_the_passed_over(old state, state, id, posted)
      and (posted.is_canceled
        or now >= moment_of(posted.hours.start)
        or every need in (old state).vacant_needs(id, posted) {
          asks_someone(old state, state, id, posted, need.station)
        })
  }

  posting = state.posting(id)
  offered = if posting.can_be_offered(now) {
    offer_places(edit state, now, id, posting, state.vacant_needs(id, posting))
  } else {
    List<Text>()
  }

  retries.schedule(edit state, now, id, posting)
  offered
}

// Each of `needs` has a vacant place.
fn offer_places(
  edit state: State,
  now: Moment,
  id: Str,
  posting: Posting,
  needs: [Need],
) -> List<Text> {
  claim are_newly_offered(old state, state, id, result)
  claim keeps_skips(old state, state) and only_makes_offers(old state, state)
  claim if (old state).has_short_offers() {
    goes_in_turn(old state, state, id, posting)
      and lists_just_the_passed_over(old state, state, id, posting)
      and every need in needs { asks_someone(old state, state, id, posting, need.station) }
  }

  line = line_for(state, id, posting, needs)
  places = needs.map(need => Size(Places(state.vacant_places(id, need))))
  chosen = turns.choose(state, id, posting, needs, places, line)
  offered = chosen.offered()
  save_offers(edit state, now, id, posting, needs, line, offered)
  stewards_list.list_passed_over(edit state, now, id, needs, line, offered, chosen.barred)
  proof {
    if (old state).has_short_offers() {
      fairness.follows(old state, state, id, posting, needs, places, line, chosen)
    }
  }

  offered.map(seat => line[seat.who].id)
}
