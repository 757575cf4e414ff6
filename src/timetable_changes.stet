// What a new timetable does to the postings that are already saved.
import server/saved_state { Tx }
import ./postings { Posting }
import ./retries
import ./spans { Minute, day, minute_of }
import ./state { State }
import ./timetable { Shift, Timetable }
import ./withdrawals

// The timetable is a setting, so it may have changed since the last start. This saves it, brings
// the postings' shifts up to date with it, and withdraws what it has made unworkable.
pub fn apply(edit state: State, edit tx: Tx, timetable: Timetable) {
  claim withdrawals.only_withdraws(old state, state)

  state.timetable = match state.timetable {
    some(earlier) => timetable.replacing(earlier, minute_of(tx.now))
    none => timetable
  }

  var affected = Set<Text>()
  for id in state.postings.all().keys() {
    posting = state.posting(id)
    shifts = shifts_for(state, posting, minute_of(tx.now))
    if shifts == posting.shifts { continue }

    state.postings.put(id, Posting { ..posting, shifts })
    retries.try_soon(edit state, tx.now, id)
    for (_, worker) in state.offers.all().under(id).keys() { affected.add(worker) }
  }

  for worker in affected { withdrawals.withdraw_unworkable(edit state, edit tx, worker) }
}

// A posting that has begun only needs its shifts for timesheets, which can run on for a day. So it
// keeps those that have begun, and takes only those that aren't over from the new timetable.
fn shifts_for(state: State, posting: Posting, now: Minute) -> List<Shift> {
  if now >= posting.hours.end + day { return posting.shifts }
  latest = state.shifts_near(posting.hours)
  if now < posting.hours.start { return latest }

  begun = posting.shifts.filter(it => it.hours.start <= now)
  begun + latest.filter(it => now < it.hours.end and not begun.has(it))
}
