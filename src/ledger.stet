// The one way that an offer's status changes, so that its charge and the tally always follow it.
import server/saved_state { Tx }
import ./offers { Offer, Status }
import ./state { State }
import ./tallies { Charge, Tally }
import ./workers { Station }

// The offer keeps its station unless it's given another, as it may be when it's taken late.
pub fn set_status(
  edit state: State,
  edit tx: Tx,
  posting: Str,
  worker: Str,
  status: Status,
  station: Station? = none,
) {
  was = state.offer((posting, worker))

  // A first answer is charged to the worker's present tally. Whatever comes later follows that
  // charge, to wherever it has been carried.
  (answered_in, charged_to) = if was.is_unanswered() {
    present = state.worker(worker).stint()
    (present, present)
  } else {
    (was.stint, carried_to(state, worker, was.stint))
  }

  offer = Offer {
    ..was,
    station: station else was.station,
    status,
    stint: answered_in,
    is_backed_out: was.status is :accepted and status is :declined,
  }

  state.offers.put((posting, worker), offer)
  minutes = offer.charge() - was.charge()
  charge(edit state, edit tx, posting, worker, charged_to, minutes, status, by: tx.user_id)
}

// The stint whose tally now has what was charged in `stint`. A transfer at an average leaves the
// charges behind, so a later refund leaves that new tally alone.
fn carried_to(state: State, worker: Str, stint: Int) -> Int {
  var last = stint
  while state.tallies.get((worker, last + 1)) is some(next) and next.is_carried { last += 1 }
  last
}

// Charges these workers' new offers, if their sign-ups have answered them. Such an answer is the
// worker's own, even if a workmate's decline set it off.
pub fn charge_new_offers(edit state: State, edit tx: Tx, posting: Str, workers: [Text]) {
  for worker in workers {
    offer = state.offer((posting, worker))
    (stint, minutes) = (offer.stint, offer.charge())
    charge(edit state, edit tx, posting, worker, stint, minutes, offer.status, by: worker)
  }
}

// Moves a tally, and records why.
fn charge(
  edit state: State,
  edit tx: Tx,
  posting: Str,
  worker: Str,
  stint: Int,
  minutes: Int,
  status: Status,
  by: Text,
) {
  if minutes == 0 { return }

  tally = state.tally(worker, stint)
  state.tallies.put((worker, stint), Tally { ..tally, minutes: tally.minutes + minutes })
  entry = Charge { worker, stint, posting, minutes, status, at: tx.now, by }
  state.charges.insert((worker, tx.new_id()), entry)
}
