// What people do at the plant. Each action is taken by the model and then by the service, which has
// to agree. Nothing here is random.
import time
import ../answers
import ../crews
import ../debts
import ../offers { Timesheet }
import ../postings { AnswerMinutes, Need, Posting }
import ../rotation
import ../signups { Sheet, Signup }
import ../skips { Settlement }
import ../spans { Span }
import ../state { Person }
import ../timesheets
import ../timetable { Crew, Timetable }
import ../timetable_changes
import ../withdrawals
import ../workers { Terms }
import ./calendar { Calendar, moment }
import ./plant { Plant }
import ./rules { Member, Stint }

pub fn enroll(edit plant: Plant, name: Str, crew: Crew, terms: Terms, starting_minutes: Int?) {
  starting = starting_minutes else plant.model.average(crew) else 0
  plant.model.members[name] = Member { stints: [Stint { crew, since: 0, starting }], terms }
  plant.change("office", (state, tx) => {
    state.people.insert(name, Person { name, roles: [] })
    crews.enroll(edit state, tx, name, crew, terms, starting_minutes)
  })
}

pub fn set_terms(edit plant: Plant, name: Str, terms: Terms) {
  plant.model.set_terms(name, terms, plant.now)
  plant.change(
    "office",
    (state, tx) => crews.set_terms(edit state, edit tx, name, terms, is_leave_sent: true),
  )
}

pub fn sign_up(edit plant: Plant, name: Str, signups: List<Signup>) {
  plant.model.members[name].signups = signups
  plant.change(name, (state, _) => state.sheets.put(name, Sheet { signups }))
}

pub fn retire(edit plant: Plant, name: Str) {
  plant.model.members[name].has_left = true
  plant.model.withdraw_unworkable(name, plant.now)
  plant.change("office", (state, tx) => crews.retire(edit state, edit tx, name))
}

pub fn transfer(edit plant: Plant, name: Str, crew: Crew) {
  is_allowed = not plant.model.members[name].has_left and plant.model.members[name].crew() != crew
  if is_allowed {
    starting = plant.model.average(crew) else plant.model.tally(name)
    is_carried = plant.model.average(crew) is none
    plant.model.members[name].stints.push(Stint { crew, since: plant.now, starting, is_carried })
    plant.model.withdraw_unworkable(name, plant.now)
  }

  plant.change("office", (state, tx) => crews.transfer(edit state, edit tx, name, crew), is_allowed)
}

pub fn post(
  edit plant: Plant,
  id: Str,
  hours: Span,
  needs: [Need],
  answer_minutes: AnswerMinutes,
  crew: Crew? = none,
) {
  shifts = plant.state.shifts_near(hours)
  posting = Posting { hours, needs, crew, answer_minutes, shifts, posted_by: "sam" }
  plant.model.postings[id] = posting
  is_allowed = posting.needs.all(need => need.picks.all(pick => {
    plant.model.is_eligible(pick, id, need.station) and plant.model.takes_a_place(pick, id)
  }))

  if not is_allowed { _ = plant.model.postings.swap_remove(id) }
  plant.change("sam", (state, tx) => rotation.post(edit state, edit tx, id, posting), is_allowed)
}

pub fn accept(edit plant: Plant, id: Str, name: Str) {
  is_allowed = plant.model.answer(id, name, :accepted, plant.clock())
  plant.change(name, (state, tx) => answers.accept(edit state, edit tx, id), is_allowed)
}

pub fn decline(edit plant: Plant, id: Str, name: Str) {
  is_allowed = plant.model.answer(id, name, :declined, plant.clock())
  plant.change(name, (state, tx) => answers.decline(edit state, edit tx, id), is_allowed)
}

pub fn cancel(edit plant: Plant, id: Str) {
  is_allowed = plant.model.cancel(id, plant.now)
  plant.change("sam", (state, tx) => withdrawals.cancel(edit state, edit tx, id), is_allowed)
}

pub fn record(edit plant: Plant, id: Str, name: Str, timesheet: Timesheet) {
  is_allowed = plant.model.record(id, name, timesheet, plant.now)
  plant.change(
    "sam",
    (state, tx) => timesheets.record(edit state, edit tx, id, name, timesheet),
    is_allowed,
  )
}

pub fn settle(edit plant: Plant, id: Text, name: Text) {
  is_allowed =
    plant.model.settle(id, name, Settlement { note: "paid", by: "stu", at: plant.clock() })
  plant.change("stu", (state, tx) => {
    _ = debts.settle(edit state, tx, (id, name), "paid")
  }, is_allowed)
}

pub fn change_timetable(edit plant: Plant, next: Calendar) {
  plant.model.change_calendar(next, plant.now)
  for name in plant.model.members.keys() { plant.model.withdraw_unworkable(name, plant.now) }
  start(edit plant)
}

pub fn start(edit plant: Plant) {
  shifts = timetable_of(plant.model.calendar)
  plant.change("", (state, tx) => timetable_changes.apply(edit state, edit tx, shifts))
}

// The service's timetable for the model's calendar.
pub fn timetable_of(days: Calendar) -> Timetable {
  Calendar { starts, work_days, holidays } = days
  Timetable {
    zone: "America/Detroit",
    day_shift_starts: time.TimeOfDay.from_ms_since_midnight(starts * 60_000),
    work_days,
    holidays: holidays.map(date => time.date(moment(date * 1440))),
  }
}
