// The one way that an offer's status changes, so that its charge and the tally always follow it.
import server/saved_state { Tx }
import ./offers { Offer, Status }
import ./state { State }
import ./tallies { Charge, Tally }

pub fn set_status(
  edit state: State,
  edit tx: Tx,
  posting: Str,
  worker: Str,
  status: Status,
  by_signup: Bool = false,
) {
  was = state.offer((posting, worker))

  // All of an offer's charges go to one tally, so a refund after a transfer leaves the new one
  // alone.
  stint = if was.status is :open { state.worker(worker).stint() } else { was.stint }
  offer = Offer { ..was, status, stint, by_signup: was.by_signup or by_signup }
  state.offers.put((posting, worker), offer)

  minutes = offer.charge() - was.charge()
  if minutes == 0 { return }

  tally = state.tally(worker, stint)
  state.tallies.put((worker, stint), Tally { ..tally, minutes: tally.minutes + minutes })

  // A sign-up's answer is the worker's own, even if a workmate's decline set it off.
  by = if by_signup { Text(worker) } else { tx.user_id }
  charge = Charge { worker, stint, posting, minutes, status, at: tx.now, by }
  state.charges.insert((worker, tx.new_id()), charge)
}
