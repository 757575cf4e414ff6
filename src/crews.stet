// Changes to who is in each crew, and on what terms.
import error
import ./state { State }
import ./tallies { Tally }
import ./timetable { Crew }
import ./workers { Terms, Worker }

const max_workers = 10_000

// `carried_over` is for a tally that the plant kept before it had this service.
pub fn enroll(
  edit state: State,
  now: Moment,
  id: Str,
  crew: Crew,
  terms: Terms,
  carried_over: Int?,
) {
  if not state.people.has(id) { fail error.not_found("there's no such person") }
  if state.workers.has(id) { fail error.conflict(code: "already_enrolled") }
  if Crew.all.sum(each_crew => state.workers.count_by(it => it.crew, each_crew.name))
      >= max_workers {
    fail error.conflict("the plant has {max_workers} workers already", code: "too_many_workers")
  }

  minutes = carried_over else average_of(state, crew) else 0
  state.workers.insert(id, Worker { seniority: state.workers.size(), crew, terms })
  state.tallies.insert((id, 0), Tally { crew, since: now, starting_minutes: minutes, minutes })
}

fn average_of(state: State, crew: Crew) -> Int? {
  members = state.workers.all_with_key(it => it.crew, crew.name)
  tallies.average(members.map(row => state.tally(row.key(), row.value().stint()).minutes))
}
