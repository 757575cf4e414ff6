// Changes to who is in each crew, and on what terms.
import error
import server/saved_state { Tx }
import ./lines
import ./spans { minute_of }
import ./state { State }
import ./tallies { Tally }
import ./timetable { Crew }
import ./withdrawals
import ./workers { PastCrew, Terms, Worker }

const max_workers = 10_000

// A new worker starts at their crew's average, unless the office gives `starting_minutes`, as it
// may for a tally that the plant kept before it had this service.
pub fn enroll(
  edit state: State,
  tx: Tx,
  id: Str,
  crew: Crew,
  terms: Terms,
  starting_minutes: Int?,
) {
  if not state.people.has(id) { fail error.not_found("there's no such person") }
  if tx.members.get(id)?.disabled == true { fail error.conflict(code: "has_left") }
  if state.workers.has(id) { fail error.conflict(code: "already_enrolled") }
  if Crew.all.sum(each_crew => state.workers.count_by(it => it.crew, each_crew.name))
      >= max_workers {
    fail error.conflict("the plant has {max_workers} workers already", code: "too_many_workers")
  }

  minutes = starting_minutes else average_of(state, crew) else 0
  state.workers.insert(id, Worker { seniority: state.workers.size(), crew, terms })
  state.tallies.insert((id, 0), Tally { crew, since: tx.now, starting_minutes: minutes, minutes })
}

// Leave refunds declines whenever it's sent, even unchanged, since an earlier release may have left
// some charged. A change that only sends other terms doesn't.
pub fn set_terms(edit state: State, edit tx: Tx, id: Str, terms: Terms, is_leave_sent: Bool) {
  save(edit state, edit tx, id, Worker { ..error.found(state.workers.get(id)), terms })
  if is_leave_sent {
    withdrawals.refund_declines_on_leave(edit state, edit tx, id)
  }
}

// The old tally is kept, and a new one starts at the new crew's average. A crew with nobody in it
// has no average, so the first to join it carries their own tally.
pub fn transfer(edit state: State, edit tx: Tx, id: Str, crew: Crew) {
  claim if succeeds and tallies_in(old state, crew).size > 0 {
    state.workers.row(id) is some(moved)
      and moved.crew == crew
      and is_average(
        state.tallies.row((id, moved.stint()))?.starting_minutes,
        tallies_in(old state, crew),
      )
  }

  claim if succeeds {
    state.workers.row(id) is some(moved)
      and state.tallies.row((id, moved.stint())) is some(tally)
      and tally.is_carried == (tallies_in(old state, crew).size == 0)
      and (not tally.is_carried or tally.starting_minutes == lines.tally(old state, id))
  }

  var worker = error.found(state.workers.get(id))
  if worker.has_left { fail error.conflict(code: "has_left") }
  if worker.crew == crew { fail error.conflict(code: "same_crew") }

  average = average_of(state, crew)
  minutes = average else state.rank(id).tally
  worker.past_crews.push(PastCrew { crew: worker.crew, until: minute_of(tx.now) })
  worker.crew = crew
  state.tallies.insert((id, worker.stint()), Tally {
    crew,
    since: tx.now,
    starting_minutes: minutes,
    minutes,
    is_carried: average is none,
  })

  save(edit state, edit tx, id, worker)
}

// Someone who leaves the plant keeps their records, but is no longer in any line or any average.
pub fn retire(edit state: State, edit tx: Tx, id: Str) {
  if state.workers.get(id) is some(worker) {
    save(edit state, edit tx, id, Worker { ..worker, has_left: true })
  }
}

fn save(edit state: State, edit tx: Tx, id: Str, worker: Worker) {
  state.workers.put(id, worker)
  withdrawals.withdraw_unworkable(edit state, edit tx, id)
}

fn average_of(state: State, crew: Crew) -> Int? {
  claim is_average(result, tallies_in(state, crew))

  ids = state.workers.all_with_key(it => it.crew, crew.name).keys()
  prove every id in ids { is_member(state, crew, id) }
  prove every id: Text {
    if is_member(state, crew, id) { ids.has(id) }
  }

  proof same_members_sorted(ids, members(state, crew), (a, b) => a < b)
  prove ids == members(state, crew)
  minutes = ids.map(id => state.rank(id).tally)
  prove minutes == tallies_in(state, crew)
  tallies.average(minutes)
}

// To the nearest minute. An empty crew has none.
spec fn is_average(average: Int?, all: [Int]) -> Bool {
  mean = average else return all.size == 0
  -all.size < 2 * (mean * all.size - all.sum()) <= all.size
}

spec fn tallies_in(state: State, crew: Crew) -> [Int] {
  members(state, crew).map(id => lines.tally(state, id))
}

spec fn members(state: State, crew: Crew) -> [Text] {
  state.workers.entries().map(row => row.0).filter(id => is_member(state, crew, id))
}

spec fn is_member(state: State, crew: Crew, id: Text) -> Bool {
  state.workers.row(id) is some(worker) and worker.crew == crew and not worker.has_left
}
