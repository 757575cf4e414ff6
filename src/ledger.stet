// The one way that an offer's status changes, so that its charge and the tally always follow it.
import server/saved_state { Tx }
import ./offers { Offer, Status }
import ./state { State }
import ./tallies { Charge, Tally }
import ./workers { Station }

// The offer keeps its station unless it's given another, as it may be when it's taken late.
pub fn set_status(
  edit state: State,
  edit tx: Tx,
  posting: Str,
  worker: Str,
  status: Status,
  station: Station? = none,
) {
  was = state.offer((posting, worker))

  stint = if was.is_unanswered() { state.worker(worker).stint() } else { was.stint }
  is_backed_out = was.status is :accepted and status is :declined
  offer = Offer { ..was, station: station else was.station, status, stint, is_backed_out }
  state.offers.put((posting, worker), offer)

  minutes = offer.charge() - was.charge()
  add(edit state, edit tx, Charge {
    worker,
    stint: if was.is_unanswered() { stint } else { carried_to(state, worker, stint) },
    posting,
    minutes,
    status,
    at: tx.now,
    by: tx.user_id,
  })
}

// The stint whose tally now has what was charged in `stint`. A transfer at an average leaves the
// charges behind, so a later refund leaves that new tally alone.
fn carried_to(state: State, worker: Str, stint: Int) -> Int {
  var last = stint
  while state.tallies.get((worker, last + 1)) is some(next) and next.is_carried { last += 1 }
  last
}

// Charges these workers' new offers, if their sign-ups have answered them. Such an answer is the
// worker's own, even if a workmate's decline set it off.
pub fn charge_new_offers(edit state: State, edit tx: Tx, posting: Str, workers: [Text]) {
  for worker in workers {
    offer = state.offer((posting, worker))
    (stint, status, minutes) = (offer.stint, offer.status, offer.charge())
    add(edit state, edit tx, Charge {
      worker,
      stint,
      posting,
      minutes,
      status,
      at: tx.now,
      by: worker,
    })
  }
}

fn add(edit state: State, edit tx: Tx, charge: Charge) {
  Charge { worker, stint, minutes, .. } = charge
  if minutes == 0 { return }

  tally = state.tally(worker, stint)
  state.tallies.put((worker, stint), Tally { ..tally, minutes: tally.minutes + minutes })
  state.charges.insert((worker, tx.new_id()), charge)
}
