// What workers can count on when places are offered, in terms of the rows that are stored `before`
// and `after`. None of this runs. rotation.stet and its helpers claim it.
import ./lines { Candidate, is_ahead, is_line, is_waiting }
import ./offers { Offer }
import ./postings { Need, Posting }
import ./seating { Seat, can_work, seated_at }
import ./signups { Sheet }
import ./skips { Reason, Skip }
import ./state { State, is_signed_for }
import ./turns { Turns, is_reason_for, standing }
import ./workers { Station }

// A new offer is for someone who could be asked and hadn't had their turn, is answered as their
// sheet says, and passes over nobody who could be asked. No other offer changes.
pub spec fn goes_in_turn(before: State, after: State, id: Str, posting: Posting) -> Bool {
  only_to_eligible = every key: (Text, Text) {
    after.offers.row(key) == before.offers.row(key)
      or (key.0 == id
        and is_waiting(before, id, posting, key.1)
        and can_be_asked(before, id, posting, key.1)
        and after.offers.row(key) is some(offer)
        and is_as_due(before, posting, key.1, offer)
        and before.is_qualified(key.1, offer.station))
  }

  only_to_eligible and every worker: Text {
    if is_passed_over(before, after, id, posting, worker) {
      not can_be_asked(before, id, posting, worker)
    }
  }
}

spec fn can_be_asked(state: State, id: Str, posting: Posting, worker: Text) -> Bool {
  state.is_available(worker, id, posting) and not state.is_spared(worker, posting.hours)
}

pub spec fn is_as_due(before: State, posting: Posting, worker: Text, offer: Offer) -> Bool {
  offer.hours == posting.hours
    and offer.status == before.status_due(worker, posting)
    and offer.by_signup == (offer.status is :accepted | :declined)
}

// The only offers that change are new ones, and only a worker's own sheet answers theirs.
pub spec fn only_makes_offers(before: State, after: State) -> Bool {
  every key: (Text, Text) {
    after.offers.row(key) == before.offers.row(key)
      or (before.offers.row(key)?.status is none | some(:withdrawn)
        and after.offers.row(key) is some(offer)
        and is_only_answered_by(before.sheets.row(key.1), offer))
  }
}

pub spec fn is_only_answered_by(sheet: Sheet?, offer: Offer) -> Bool {
  if not offer.by_signup { return offer.status is :open | :lapsed }
  offer.status is :accepted | :declined and is_signed_for(sheet, offer.status, offer.hours)
}

// No new decline has a minute in it that its worker had declined already.
pub spec fn charges_no_minute_twice(before: State, after: State) -> Bool {
  every key: (Text, Text) {
    if after.offers.row(key) is some(offer)
        and offer.status is :declined
        and before.offers.row(key) != offer {
      not before.has_declined(key.1, offer.hours)
    }
  }
}

// Everyone who is passed over is on the stewards' list, and it changes in no other way.
pub spec fn lists_just_the_passed_over(
  before: State,
  after: State,
  id: Str,
  posting: Posting,
) -> Bool {
  every key: (Text, Text) {
    if before.skips.row(key) is none
        and key.0 == id
        and is_passed_over(before, after, id, posting, key.1) {
      after.skips.row(key) is some(skip)
        and is_reason_for(skip.reason, standing(before, id, posting, key.1))
    } else {
      after.skips.row(key) == before.skips.row(key)
    }
  }
}

// `offered` has just those whose offers of the posting have changed.
pub spec fn are_newly_offered(before: State, after: State, id: Str, offered: [Text]) -> Bool {
  every worker: Text {
    offered.has(worker) == (after.offers.row((id, worker)) != before.offers.row((id, worker)))
  }
}

// `skip` is the row that `key` should have once the offers that lapsed at once are accounted for.
pub spec fn is_listed_if_lapsed(
  before: State,
  id: Str,
  offered: [Text],
  key: (Text, Text),
  skip: Skip?,
) -> Bool {
  if not has_lapsed_unlisted(before, id, offered, key) { return skip == before.skips.row(key) }
  skip?.reason is some(:no_answer)
}

spec fn has_lapsed_unlisted(state: State, id: Str, offered: [Text], key: (Text, Text)) -> Bool {
  key.0 == id
    and offered.has(key.1)
    and state.offers.row(key)?.status is some(:lapsed)
    and state.skips.row(key) is none
}

pub spec fn keeps_skips(before: State, after: State) -> Bool {
  every key: (Text, Text) {
    before.skips.row(key) is none or after.skips.row(key) == before.skips.row(key)
  }
}

// If someone who could be asked to work the station is left waiting, there's a new offer of it that
// holds a place. So offering nothing won't do, and nor will stopping at a no.
pub spec fn asks_someone(
  before: State,
  after: State,
  id: Str,
  posting: Posting,
  station: Station,
) -> Bool {
  every worker: Text {
    if is_left_waiting(before, after, id, posting, station, worker) {
      any other: Text { has_new_offer(before, after, (id, other), station) }
    }
  }
}

spec fn is_left_waiting(
  before: State,
  after: State,
  id: Str,
  posting: Posting,
  station: Station,
  worker: Text,
) -> Bool {
  is_waiting(after, id, posting, worker)
    and before.is_qualified(worker, station)
    and can_be_asked(before, id, posting, worker)
}

spec fn has_new_offer(before: State, after: State, key: (Text, Text), station: Station) -> Bool {
  after.offers.row(key) is some(offer)
    and offer.station == station
    and offer.status is :open | :accepted
    and before.offers.row(key) != offer
}

// They have no offer, and someone behind them has a new one, of a station that they're qualified
// for.
spec fn is_passed_over(
  before: State,
  after: State,
  id: Str,
  posting: Posting,
  worker: Text,
) -> Bool {
  is_waiting(after, id, posting, worker)
    and any other: Text { went_to(before, after, id, worker, other) }
}

spec fn went_to(before: State, after: State, id: Str, worker: Text, other: Text) -> Bool {
  after.offers.row((id, other)) is some(offer)
    and before.offers.row((id, other)) != offer
    and before.is_qualified(worker, offer.station)
    and is_ahead(before, worker, other)
}

// ## Picks

// The pick is behind the worker in the line, and has a station that the worker is qualified for.
pub spec fn is_jumped_at_own_station(
  state: State,
  needs: [Need],
  worker: Text,
  pick: Text,
) -> Bool {
  lines.outranks(state, worker, pick) and any need in needs {
    need.picks.has(pick) and state.is_qualified(worker, need.station)
  }
}

// The same, except that the pick's station doesn't matter if the worker is `due`, which means that
// they'd have had an offer without the picks. A pick can push a lower tally into their place.
pub spec fn is_jumped_or_displaced(
  state: State,
  needs: [Need],
  due: Set<Text>,
  worker: Text,
  pick: Text,
) -> Bool {
  lines.outranks(state, worker, pick) and any need in needs {
    need.picks.has(pick) and (due.has(worker) or state.is_qualified(worker, need.station))
  }
}

// The worker is still waiting for an offer, and some pick has jumped or displaced them.
spec fn is_left_out_by_picks(
  state: State,
  id: Str,
  posting: Posting,
  due: Set<Text>,
  worker: Text,
) -> Bool {
  lines.is_wanted(state, id, posting, posting.needs, worker) and any pick: Text {
    is_jumped_or_displaced(state, posting.needs, due, worker, pick)
  }
}

// `skip` is the row that `key` should have once a posting's picks are accounted for. Anyone whom
// they left out is listed. If that worker is eligible and hasn't said no, the row names just the
// picks who jumped or displaced them.
pub spec fn is_listed_if_left_out(
  before: State,
  id: Str,
  posting: Posting,
  due: Set<Text>,
  key: (Text, Text),
  skip: Skip?,
) -> Bool {
  (posting_id, worker) = key
  if before.skips.row(key) is not none
      or posting_id != id
      or not is_left_out_by_picks(before, id, posting, due, worker) {
    return skip == before.skips.row(key)
  }

  listed = skip else return false
  if not before.is_available(worker, id, posting) { return listed.reason is :ineligible(_) }
  if before.says_no(worker, posting.hours) { return listed.reason is :said_no }
  :out_of_turn(picks) = listed.reason else return false
  listed.settlement is none and every pick: Text {
    picks.has(pick) == is_jumped_or_displaced(before, posting.needs, due, worker, pick)
  }
}

// As `is_listed_if_lapsed`, except that the row names just the picks who jumped the worker at their
// own stations, if there are any.
pub spec fn is_listed_if_lapsed_with_picks(
  before: State,
  id: Str,
  offered: [Text],
  needs: [Need],
  key: (Text, Text),
  skip: Skip?,
) -> Bool {
  if not has_lapsed_unlisted(before, id, offered, key) { return skip == before.skips.row(key) }

  listed = skip else return false
  if not any pick: Text { is_jumped_at_own_station(before, needs, key.1, pick) } {
    return listed.reason is :no_answer
  }

  :out_of_turn(picks) = listed.reason else return false
  listed.settlement is none and every pick: Text {
    picks.has(pick) == is_jumped_at_own_station(before, needs, key.1, pick)
  }
}

// ## How that follows from the line and the seats

// Each seat has become an offer, and no other offer has changed.
pub spec fn are_saved(
  before: State,
  after: State,
  id: Str,
  posting: Posting,
  needs: [Need],
  line: [Candidate],
  seats: [Seat],
) -> Bool {
  has_each = every seat in seats {
    seat.who < line.size
      and seat.station < needs.size
      and after.offers.row((id, line[seat.who].id)) is some(offer)
      and is_as_due(before, posting, line[seat.who].id, offer)
      and offer.station == needs[seat.station].station
  }

  has_no_others = every key: (Text, Text) {
    after.offers.row(key) == before.offers.row(key)
      or (key.0 == id and any seat in seats { line.get(seat.who)?.id == key.1 })
  }

  has_each and has_no_others
}

pub spec fn has_gone_past(seats: [Seat], position: Int, candidate: Candidate) -> Bool {
  any seat in seats {
    position < seat.who and can_work(candidate.is_qualified, seat.station)
  }
}

pub spec fn are_listed(
  before: State,
  after: State,
  id: Str,
  line: [Candidate],
  seats: [Seat],
  barred: [(Size, Reason)],
) -> Bool {
  every key: (Text, Text) {
    if before.skips.row(key) is none and key.0 == id and is_skipped(line, seats, barred, key.1) {
      any (position, reason) in barred {
        line.get(position)?.id == key.1 and after.skips.row(key)?.reason == reason
      }
    } else {
      after.skips.row(key) == before.skips.row(key)
    }
  }
}

spec fn is_skipped(
  line: [Candidate],
  seats: [Seat],
  barred: [(Size, Reason)],
  worker: Text,
) -> Bool {
  any (position, _) in barred {
    position < line.size
      and line[position].id == worker
      and has_gone_past(seats, position, line[position])
  }
}

pub proof fn follows(
  before: State,
  after: State,
  id: Str,
  posting: Posting,
  needs: [Need],
  places: [Size],
  line: [Candidate],
  chosen: Turns,
) {
  require identical(after.workers, before.workers)
  require is_line(before, id, posting, needs, line), places.size == needs.size
  require turns.are_seated(chosen.seats, places, line), turns.are_unseated(chosen, places, line)
  require turns.are_fair(before, id, posting, places, line, chosen)
  require are_saved(before, after, id, posting, needs, line, chosen.seats + chosen.unseated)
  require are_listed(before, after, id, line, chosen.seats + chosen.unseated, chosen.barred)
  claim goes_in_turn(before, after, id, posting)
  claim lists_just_the_passed_over(before, after, id, posting)
  claim every at, need in needs {
    places[at] == 0 or asks_someone(before, after, id, posting, need.station)
  }

  (seats, offered) = (chosen.seats, chosen.seats + chosen.unseated)
  prove every seat in offered {
    seat.who < line.size
      and can_be_asked(before, id, posting, line[seat.who].id)
      and can_work(line[seat.who].is_qualified, seat.station)
  }

  prove every worker: Text {
    if is_waiting(after, id, posting, worker) { is_waiting(before, id, posting, worker) }
  }

  prove every position, candidate in line {
    is_waiting(after, id, posting, candidate.id) == not turns.is_chosen(offered, position)
  }

  prove every worker: Text {
    if is_passed_over(before, after, id, posting, worker) {
      not can_be_asked(before, id, posting, worker)
        and is_skipped(line, offered, chosen.barred, worker)
    }
  } by {
    prove any seat in offered { went_to(before, after, id, worker, line[seat.who].id) }
    if offered.first_where(each => went_to(before, after, id, worker, line[each.who].id))
        is some(seat) {
      prove before.is_qualified(worker, needs[seat.station].station)
      prove lines.is_wanted(before, id, posting, needs, worker)
      if line.find_where(candidate => candidate.id == worker) is some(position) {
        prove position < seat.who
        if seats.has(seat) {
          seating.could_take_place(
            places,
            seats,
            position,
            line[position].is_qualified,
            seat.station,
          )
        }

        prove seating.fits_in(places, seats, position, line[position].is_qualified)
        prove has_gone_past(offered, position, line[position])
      }
    }
  }

  prove every worker: Text {
    if is_skipped(line, offered, chosen.barred, worker) {
      is_passed_over(before, after, id, posting, worker)
    }
  } by {
    if line.find_where(candidate => candidate.id == worker) is some(position) {
      prove has_gone_past(offered, position, line[position])
        and not turns.is_chosen(offered, position)
      if offered.first_where(
        each => position < each.who and can_work(line[position].is_qualified, each.station)
      ) is some(seat) {
        prove went_to(before, after, id, worker, line[seat.who].id)
      }
    }
  }

  prove every (position, reason) in chosen.barred {
    position >= line.size or is_reason_for(reason, standing(before, id, posting, line[position].id))
  }

  prove every at in 0..needs.size {
    every worker: Text {
      if places[at] > 0 and is_left_waiting(before, after, id, posting, needs[at].station, worker) {
        any other: Text { has_new_offer(before, after, (id, other), needs[at].station) }
      }
    }
  } by {
    prove lines.is_wanted(before, id, posting, needs, worker)
    if line.find_where(candidate => candidate.id == worker) is some(position)
        and seated_at(seats, at) == 0 {
      seating.could_take_place(places, seats, position, line[position].is_qualified, at)
    }

    prove seated_at(seats, at) > 0
    if seats.first_where(each => each.station == at) is some(seat) {
      prove offered.has(seat)
      prove has_new_offer(before, after, (id, line[seat.who].id), needs[at].station)
    }
  }
}
