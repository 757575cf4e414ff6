// Accepting an offer, declining it, and letting it lapse.
import error
import server/saved_state { Tx }
import ./ledger
import ./offers { Offer }
import ./postings { Need }
import ./retries
import ./rotation
import ./spans { moment_of }
import ./state { State }
import ./stewards_list
import ./workers { Station }

// A worker who has declined, or let their offer lapse, can still take a place that's vacant until
// the hours begin.
pub fn accept(edit state: State, edit tx: Tx, posting: Str) {
  spec key = (Text(posting), (old tx).user_id)
  claim if (old state).has_short_duties()
      and (old state).offers.row(key) is some(was)
      and was.status is not :open {
    succeeds == may_take_late(old state, (old tx).now, key, was)
  }

  claim if succeeds and (old state).offers.row(key) is some(was) {
    state.offers.differs_only_at((old state).offers, key)
      and state.offers.row(key) is some(taken)
      and taken == Offer {
        ..was,
        status: :accepted,
        station: taken.station,
        stint: taken.stint,
        is_backed_out: false,
      }
      and if was.status is :open {
        taken.station == was.station
      } else {
        is_station_due(old state, key, was, taken.station)
      }
  }

  // Taking back a decline is free, and leaves any refund due to the tally that was charged.
  claim if (old state).offers.row(key) is some(was) and was.status is :declined {
    state.tallies.contents() == (old state).tallies.contents()
      and state.charges.contents() == (old state).charges.contents()
      and state.offers.row(key)?.stint == was.stint
  }

  claim if succeeds and (old state).offers.row(key) is some(was) and was.status is :open | :lapsed {
    is_charged(old state, state, key.1, was.hours.end - was.hours.start)
  }

  worker = tx.user_id
  var offer = error.found(state.offers.get((posting, worker)))
  if offer.is_passed_up() {
    offer.station = require_late_place(state, tx.now, (posting, worker), offer)
  } else {
    require_open(offer, tx.now)
  }

  require_eligible(state, (posting, worker), offer)
  ledger.set_status(edit state, edit tx, posting, worker, :accepted, station: offer.station)
}

// Returns the station at which a declined or lapsed offer can be taken, or refuses it.
fn require_late_place(state: State, now: Moment, key: (Text, Text), offer: Offer) -> Station {
  claim succeeds == (now < moment_of(offer.hours.start) and could_fill_any(state, key, offer))
  claim if succeeds { is_station_due(state, key, offer, result) }

  if now >= moment_of(offer.hours.start) { fail not_open() }

  (posting, worker) = key
  qualified = state.worker(worker).terms.stations
  vacant = state.vacant_needs(posting, state.posting(posting))
  is_own_vacant = vacant.any(need => need.station == offer.station)
  if is_own_vacant and qualified.has(offer.station) { return offer.station }

  // Anyone but a pick can have another, in the posting's order.
  if not offer.is_pick and vacant.first_where(need => qualified.has(need.station)) is some(need) {
    return need.station
  }

  fail if is_own_vacant { not_eligible() } else { not_open() }
}

fn require_open(offer: Offer, now: Moment) {
  if offer.status is not :open { fail not_open() }
  if now >= offer.answer_by {
    fail error.conflict("the time to answer is over", code: "too_late")
  }
}

// An open offer is withdrawn as soon as it can't be worked. One that was passed up has held no
// hours since, so its worker may have taken others, or be on new terms.
fn require_eligible(state: State, key: (Text, Text), offer: Offer) {
  if not state.may_work(key, offer) { fail not_eligible() }
}

fn not_open() -> error.Error {
  error.conflict("the offer is no longer open", code: "not_open")
}

fn not_eligible() -> error.Error { error.conflict(code: "not_eligible") }

// A worker who has accepted can still back out until the hours begin, and stays charged for them.
pub fn decline(edit state: State, edit tx: Tx, posting: Str) {
  worker = tx.user_id
  offer = error.found(state.offers.get((posting, worker)))
  is_backing_out = offer.status is :accepted and tx.now < moment_of(offer.hours.start)
  if not is_backing_out {
    require_open(offer, tx.now)
    require_eligible(state, (posting, worker), offer)
  }

  // Leave doesn't withdraw hours that have begun, and the clock may have been set back since.
  is_on_leave = state.worker(worker).terms.is_on_leave(offer.hours)
  ledger.set_status(
    edit state,
    edit tx,
    posting,
    worker,
    if is_on_leave { :withdrawn } else { :declined },
  )
  rotation.fill(edit state, edit tx, posting)
}

// Silence isn't charged, since the worker may never have seen the offer. All of the posting's
// overdue offers lapse along with this one, so that their places are offered together.
pub fn lapse(edit state: State, edit tx: Tx, key: (Text, Text)) {
  (posting, _) = key
  for ((_, worker), offer) in state.offers.all_by(it => it.place).under(posting).to_list() {
    if offer.status is not :open or tx.now < offer.answer_by { continue }
    ledger.set_status(edit state, edit tx, posting, worker, :lapsed)
    stewards_list.record(edit state, tx.now, posting, worker, offer.station, :no_answer)
  }

  retries.try_soon(edit state, tx.now, posting)
}

// ## What the claims mean

spec fn may_take_late(state: State, now: Moment, key: (Text, Text), offer: Offer) -> Bool {
  (id, worker) = key
  posting = state.postings.row(id) else return false
  offer.status is :declined | :lapsed
    and offer.hours == posting.hours
    and now < moment_of(posting.hours.start)
    and could_fill_any(state, key, offer)
    and state.is_available(worker, id, posting)
}

spec fn could_fill_any(state: State, key: (Text, Text), offer: Offer) -> Bool {
  state.postings.row(key.0) is some(posting)
    and any need in posting.needs { could_fill(state, key, offer, need) }
}

// It has a vacant place, the worker is qualified for it, and a pick was picked for it.
spec fn could_fill(state: State, key: (Text, Text), offer: Offer, need: Need) -> Bool {
  (id, worker) = key
  state.offers.rows_with(it => it.place, (id, need.station)).size() < need.places
    and state.is_qualified(worker, need.station)
    and (not offer.is_pick or need.station == offer.station)
}

// Of the stations that they could fill, it's their own, or failing that the first.
spec fn is_station_due(state: State, key: (Text, Text), offer: Offer, station: Station) -> Bool {
  needs = state.postings.row(key.0)?.needs else return false
  if any need in needs {
    need.station == offer.station and could_fill(state, key, offer, need)
  } {
    return station == offer.station
  }

  any at in 0..needs.size {
    needs[at].station == station
      and could_fill(state, key, offer, needs[at])
      and every earlier in 0..at { not could_fill(state, key, offer, needs[earlier]) }
  }
}

// The worker's present tally has risen by `minutes`, and no other has moved.
spec fn is_charged(before: State, after: State, worker_id: Text, minutes: Int) -> Bool {
  worker = before.workers.row(worker_id) else return false
  key = (worker_id, worker.past_crews.size)
  (some(was), some(tally)) = (before.tallies.row(key), after.tallies.row(key)) else return false
  tally.minutes == was.minutes + minutes and after.tallies.differs_only_at(before.tallies, key)
}
