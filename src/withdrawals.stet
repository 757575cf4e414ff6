// Taking offers back, and refunding whatever they were charged.
import error
import server/saved_state { Tx }
import ./eligibility
import ./ledger
import ./postings { Posting }
import ./retries
import ./spans { moment_of }
import ./state { State }

// Declines are refunded too, or posting and canceling would push up the tallies of those who said
// no.
pub fn cancel(edit state: State, edit tx: Tx, id: Str) {
  posting = error.found(state.postings.get(id))
  if posting.is_canceled { fail error.conflict(code: "already_canceled") }

  // A timesheet shows that they've begun, even if the clock has since been set back.
  has_timesheet = state.offers.all().under(id).any(row => row.value().status is :recorded(_))
  if has_timesheet or tx.now >= moment_of(posting.hours.start) {
    fail error.conflict("the hours have begun", code: "too_late")
  }

  state.postings.put(id, Posting { ..posting, is_canceled: true })
  retries.stop(edit state, id)
  for (_, worker) in state.offers.all().under(id).keys() {
    ledger.set_status(edit state, edit tx, id, worker, :canceled)
  }
}

// Call this whenever a worker may have become ineligible for something. It withdraws and refunds
// the hours to come that they can no longer work. Accepted hours are kept before offered ones, and
// earlier before later.
pub fn withdraw_unworkable(edit state: State, edit tx: Tx, worker_id: Str) {
  claim only_withdraws(old state, state)

  to_come = state.offers_to_come(worker_id, tx.now).sorted_by(((_, offer)) => offer.status is :open)

  // Each is judged beside only those that have been kept, so that none goes needlessly.
  var undecided = Set.of(to_come.map(((key, _)) => key.0))
  for ((posting_id, _), offer) in to_come {
    posting = state.posting(posting_id)
    overtime = state.overtime_near(worker_id, posting.hours, except: undecided)
    _ = undecided.swap_remove(posting_id)
    if eligibility.obstacle(state.worker(worker_id), posting, offer.station, overtime) is none {
      continue
    }

    ledger.set_status(edit state, edit tx, posting_id, worker_id, :withdrawn)
    retries.try_soon(edit state, tx.now, posting_id)
  }
}

// Withdraws and refunds each of a worker's declines that overlaps their leave, even if it's past.
pub fn refund_declines_on_leave(edit state: State, edit tx: Tx, worker: Str) {
  claim only_withdraws(old state, state)

  terms = state.worker(worker).terms
  for ((posting, _), offer) in state.offers.all_by(it => it.worker).under(worker).to_list() {
    if offer.status is :declined and terms.is_on_leave(offer.hours) {
      ledger.set_status(edit state, edit tx, posting, worker, :withdrawn)
    }
  }
}

// No offer is made, and any that changes is withdrawn. So nobody's offer is answered for them.
pub spec fn only_withdraws(before: State, after: State) -> Bool {
  every key: (Text, Text) {
    after.offers.row(key) == before.offers.row(key)
      or (before.offers.row(key) is not none and after.offers.row(key)?.status is some(:withdrawn))
  }
}
