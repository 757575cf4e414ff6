// Recording what was really worked, which then takes the place of the accepted hours.
import error
import server/saved_state { Tx }
import ./ledger
import ./offers { Timesheet }
import ./spans { Span, day, moment_of }
import ./state { State }
import ./withdrawals

// Hours that broke a cap are recorded all the same, since they were worked. What they leave no room
// for is then withdrawn. A second timesheet corrects the first.
pub fn record(edit state: State, edit tx: Tx, posting: Str, worker: Str, timesheet: Timesheet) {
  claim if succeeds and (old state).has_short_duties() and timesheet.worked is some(span) {
    every minute in span.start..span.end { not (old state).is_other_duty(posting, worker, minute) }
  }

  offer = error.found(state.offers.get((posting, worker)))
  if not offer.is_taken() { fail error.conflict(code: "not_accepted") }
  if tx.now < moment_of(offer.hours.start) {
    fail error.conflict("the hours haven't begun", code: "too_early")
  }

  if timesheet.worked is some(worked) {
    error.check(
      worked.overlaps(offer.hours),
      "none of those hours were posted",
      code: "wrong_hours",
    )
    error.check(worked.minutes() <= day, "that's over a day", code: "too_long")
    if tx.now < moment_of(worked.end) {
      fail error.conflict("those hours aren't over", code: "too_early")
    }

    if is_on_another_timesheet(state, posting, worker, worked) {
      fail error.conflict(code: "already_recorded")
    }

    if state.runs_into_duty(posting, worker, worked) {
      fail error.conflict("those hours run into a shift or other overtime", code: "on_duty")
    }
  }

  ledger.set_status(edit state, edit tx, posting, worker, :recorded(timesheet))
  withdrawals.withdraw_unworkable(edit state, edit tx, worker)
}

fn is_on_another_timesheet(state: State, posting: Str, worker: Str, worked: Span) -> Bool {
  state.offers
    .all_by(it => it.duty)
    .from((worker, worked.start - day))
    .before((worker, Int(worked.end)))
    .any(row => {
      row.key().0 != posting
        and row.value().status is :recorded(Timesheet { worked: some(other), .. })
        and other.overlaps(worked)
    })
}
