// Runs a small plant through random events, and after each one checks it against the model.
import random { Rng }
import time
import ../answers
import ../crews
import ../debts
import ../offers { Timesheet }
import ../postings { AnswerMinutes, Need, Posting }
import ../rotation
import ../signups { Answer, Sheet, Signup, UpToMinutes }
import ../skips { Settlement }
import ../spans { Span }
import ../state { Person }
import ../timesheets
import ../timetable { Crew, Shift, Timetable }
import ../timetable_changes
import ../withdrawals
import ../workers { CapMinutes, RestMinutes, Station, Terms }
import ./calendar { Calendar, fall, moment, spring }
import ./plant { Plant }
import ./rules { Member, Stint }

// These are out of order, so that a tie which went by name would show.
const names: List<Text> = ["cy", "ann", "ed", "bo", "di"]
const stations: List<Station> = ["weld", "paint"]

fn one_of<T: Copy + Owned>(edit rng: Rng, choices: [T]) -> T { choices[rng.below(choices.size)] }

fn span(start: Int, end: Int) -> Span { Span { start, end } }

// Most are whole hours, so that limits are often met exactly. Some miss that by a minute.
fn about(edit rng: Rng, hours: Int) -> Int {
  60 * hours + one_of(edit rng, [0, 0, 0, 0, 0, 0, -1, 1, 23, 30])
}

fn Plant.hours_on(self, edit rng: Rng, hours: Int) -> Int {
  @now.round_up(60) + about(edit rng, hours)
}

fn any_terms(edit rng: Rng) -> Terms {
  Terms {
    stations: if rng.below(2) == 0 { stations } else { [one_of(edit rng, stations)] },
    cap_minutes: CapMinutes(about(edit rng, 4 + rng.below(14))),
    rest_minutes: if rng.below(12) == 0 {
      1440
    } else {
      RestMinutes(about(edit rng, 8 + rng.below(6)))
    },
  }
}

fn Plant.enroll(edit self, name: Str, crew: Crew, terms: Terms, starting_minutes: Int?) {
  starting = starting_minutes else @model.average(crew) else 0
  @model.members[name] = Member { stints: [Stint { crew, since: 0, starting }], terms }
  @change("office", (state, tx) => {
    state.people.insert(name, Person { name, roles: [] })
    crews.enroll(edit state, tx, name, crew, terms, starting_minutes)
  })
}

fn Plant.set_terms(edit self, name: Str, terms: Terms) {
  @model.set_terms(name, terms, @now)
  @change(
    "office",
    (state, tx) => crews.set_terms(edit state, edit tx, name, terms, is_leave_sent: true),
  )
}

// Half of all leave begins about when some hours end, or ends about when they begin. They're the
// last posting's, or any that the worker has declined.
fn Plant.give_leave(edit self, edit rng: Rng, name: Str) {
  length = about(edit rng, 1 + rng.below(30))
  var start = @hours_on(edit rng, rng.below(72)), terms = copy @model.members[name].terms
  if rng.below(2) == 0 and @model.postings.values().last() is some(posting) {
    declined = @model.offers.filter_map((key, offer) => {
      if key.1 == name and offer.status == :declined { some(offer.hours) } else { none }
    })

    hours = one_of(edit rng, declined + [posting.hours])
    start = one_of(edit rng, [Int(hours.end), hours.start - length]) + rng.below(3) - 1
  }

  terms.leave.insert(0, span(start, start + length))
  @set_terms(name, terms)
}

fn Plant.sign_up(edit self, name: Str, signups: List<Signup>) {
  @model.members[name].signups = signups
  @change(name, (state, _) => state.sheets.put(name, Sheet { signups }))
}

fn any_answer(edit rng: Rng) -> Answer {
  match rng.below(4) {
    0 => :yes(none)
    1 => :yes(UpToMinutes(about(edit rng, 1 + rng.below(8))))
    else => :no
  }
}

// Entries of a few hours or a few days, which often touch.
fn Plant.any_signups(self, edit rng: Rng) -> List<Signup> {
  var signups = List<Signup>(), end = @hours_on(edit rng, -24)
  for _ in 0..rng.below(9) {
    start = end + one_of(edit rng, [0, 0, 60, 600])
    end = start.round_up(60) + about(edit rng, 1 + rng.below(one_of(edit rng, [6, 100])))
    signups.push(Signup { hours: span(start, end), answer: any_answer(edit rng) })
  }

  signups
}

fn Plant.retire(edit self, name: Str) {
  @model.members[name].has_left = true
  @model.withdraw_unworkable(name, @now)
  @change("office", (state, tx) => crews.retire(edit state, edit tx, name))
}

fn Plant.post(edit self, edit rng: Rng, id: Str) {
  from = @hours_on(edit rng, 1 + rng.below(one_of(edit rng, [72, 72, 72, 240])))
  hours = span(from, from + about(edit rng, 1 + rng.below(5)))
  var needs: List<Need> = [Need { station: "weld", places: 1 + rng.below(2) }]
  if rng.below(2) == 0 { needs.push(Need { station: "paint", places: 1 }) }

  var unpicked = @model.members.keys()
  rng.shuffle(edit unpicked)
  has_picks = rng.below(2) == 0
  for edit need in needs {
    for _ in 0..need.places {
      if has_picks and rng.below(2) == 0 { need.picks.push(unpicked.pop() else break) }
    }
  }

  @post_needs(edit rng, id, hours, needs)
}

fn Plant.post_needs(edit self, edit rng: Rng, id: Str, hours: Span, needs: [Need]) {
  shifts = @state.shifts_near(hours)
  crew = if rng.below(5) == 0 { some(one_of(edit rng, Crew.all)) } else { none }
  has_sheets = @model.members.any((_, member) => not member.signups.is_empty())
  answer_minutes: AnswerMinutes = if has_sheets and rng.below(3) == 0 { 0 } else { 600 }
  @post_as(id, Posting { hours, needs, crew, answer_minutes, shifts, posted_by: "sam" })
}

fn Plant.post_as(edit self, id: Str, posting: Posting) {
  @model.postings[id] = posting
  is_allowed = posting.needs.all(need => need.picks.all(pick => {
    @model.is_eligible(pick, id, need.station) and @model.takes_a_place(pick, id)
  }))

  if not is_allowed { _ = @model.postings.swap_remove(id) }
  @change("sam", (state, tx) => rotation.post(edit state, edit tx, id, posting), is_allowed)
}

fn Plant.timetable(self) -> Timetable {
  Calendar { starts, work_days, holidays } = @model.calendar
  Timetable {
    zone: "America/Detroit",
    day_shift_starts: time.TimeOfDay.from_ms_since_midnight(starts * 60_000),
    work_days,
    holidays: holidays.map(date => time.date(moment(date * 1440))),
  }
}

// From 01:30 or 02:30, a change of shift falls in the hour that the clocks repeat or skip.
fn any_calendar(edit rng: Rng, today: Int) -> Calendar {
  Calendar {
    starts: one_of(edit rng, [360, 360, 360, 420, 0, 90, 150, 1439]),
    work_days: 4 + rng.below(4),
    holidays: List.filled_by(rng.below(3), _ => today + rng.below(5)),
  }
}

fn Plant.change_timetable(edit self, edit rng: Rng) {
  @model.change_calendar(any_calendar(edit rng, @now / 1440), @now)
  for name in @model.members.keys() { @model.withdraw_unworkable(name, @now) }
  @start()
}

fn Plant.start(edit self) {
  shifts = @timetable()
  @change("", (state, tx) => timetable_changes.apply(edit state, edit tx, shifts))
}

fn Plant.transfer(edit self, name: Str, crew: Crew) {
  is_allowed = not @model.members[name].has_left and @model.members[name].crew() != crew
  if is_allowed {
    starting = @model.average(crew) else @model.tally(name)
    is_carried = @model.average(crew) is none
    @model.members[name].stints.push(Stint { crew, since: @now, starting, is_carried })
    @model.withdraw_unworkable(name, @now)
  }

  @change("office", (state, tx) => crews.transfer(edit state, edit tx, name, crew), is_allowed)
}

fn Plant.accept(edit self, id: Str, name: Str) {
  is_allowed = @model.answer(id, name, :accepted, @clock())
  @change(name, (state, tx) => answers.accept(edit state, edit tx, id), is_allowed)
}

fn Plant.decline(edit self, id: Str, name: Str) {
  is_allowed = @model.answer(id, name, :declined, @clock())
  @change(name, (state, tx) => answers.decline(edit state, edit tx, id), is_allowed)
}

fn Plant.cancel(edit self, id: Str) {
  is_allowed = @model.cancel(id, @now)
  @change("sam", (state, tx) => withdrawals.cancel(edit state, edit tx, id), is_allowed)
}

fn Plant.record(edit self, edit rng: Rng, id: Str, name: Str) {
  hours = @model.postings[id].hours
  start = hours.start + about(edit rng, one_of(edit rng, [0, 0, 0, -1, -15]))
  end = max(start + 1, hours.end + about(edit rng, rng.below(6) - 2))
  worked = if rng.below(4) == 0 { none } else { some(span(start, end)) }
  timesheet = Timesheet { worked, is_excused: rng.below(2) == 0 }
  is_allowed = @model.record(id, name, timesheet, @now)
  @change(
    "sam",
    (state, tx) => timesheets.record(edit state, edit tx, id, name, timesheet),
    is_allowed,
  )
}

fn Plant.settle(edit self, edit rng: Rng) {
  is_careless = rng.below(2) == 0
  keys =
    @model.skips.keys().filter(((id, name)) => is_careless or @model.minutes_owed(id, name) > 0)
  if keys.is_empty() { return }

  (id, name) = one_of(edit rng, keys)
  is_allowed = @model.settle(id, name, Settlement { note: "paid", by: "stu", at: @clock() })
  @change("stu", (state, tx) => {
    _ = debts.settle(edit state, tx, (id, name), "paid")
  }, is_allowed)
}

// Most of these suit the offer and the time. The rest show what's refused.
fn Plant.act_on_offer(edit self, edit rng: Rng) {
  is_careless = rng.below(6) == 0
  keys = @model.offers.keys()
    .filter(key => is_careless or @model.offers[key].status is :open | :accepted | :recorded(_))
  if keys.is_empty() { return }

  (id, name) = one_of(edit rng, keys)
  has_begun = @model.postings[id].hours.start <= @now
  is_timesheet = if is_careless { rng.below(3) == 0 } else { has_begun }
  if is_timesheet { return @record(edit rng, id, name) }

  match rng.below(10) {
    0 => @cancel(id)
    1..=3 => @decline(id, name)
    else => @accept(id, name)
  }
}

// Someone asks for hours to come that they passed up, whether or not a place is vacant.
fn Plant.ask_late(edit self, edit rng: Rng) {
  keys = @model.offers.filter_map((key, offer) => {
    if offer.status is :declined | :lapsed and @now <= offer.hours.start { some(key) } else { none }
  })

  if keys.is_empty() { return }
  (id, name) = one_of(edit rng, keys)
  @accept(id, name)
}

// A working day of 12 hours and a rest of 24 reach 36 hours from the far end of a posting.
test "a posting has the model's shifts, as far as any could bear on it" {
  var rng = random.new(each(0..300))
  start = 1440 * (one_of(edit rng, [spring, fall]) - 4) + rng.below(8 * 1440)
  var plant = Plant { now: start }, expected = List<Shift>()
  plant.model.calendar = any_calendar(edit rng, start / 1440 - 2)
  for date in start / 1440 - 7..start / 1440 + 7 {
    for crew in Crew.all {
      (from, to) = plant.model.calendar.shift(date, crew) else continue
      expected.push(Shift { crew, hours: span(from, to) })
    }
  }

  found = plant.timetable().shifts_near(span(start, start + 1))
  expect found.all(shift => expected.has(shift))
  expect expected.all(shift => {
    found.has(shift) or shift.hours.end < start - 36 * 60 or shift.hours.start > start + 36 * 60
  })
}

test "the service agrees with a slow model of the rules" {
  set_time_limit(120s)
  var rng = random.new(each(0..160))
  has_sheets = each(false, true)
  var plant = Plant { now: 1440 * (one_of(edit rng, [spring, fall]) - 1 - rng.below(6)) }
  plant.start()
  if rng.below(2) == 0 { plant.change_timetable(edit rng) }
  for name in names {
    (crew, terms, starting) = (one_of(edit rng, Crew.all), any_terms(edit rng), 61 * rng.below(3))
    plant.enroll(name, crew, terms, starting)
  }

  for step in 0..120 {
    name = one_of(edit rng, plant.model.members.keys())
    if has_sheets and rng.below(5) == 0 { plant.sign_up(name, plant.any_signups(edit rng)) }
    match rng.below(22) {
      0..=3 | 13 => plant.post(edit rng, "posting {step}")
      4..=6 => plant.now = plant.hours_on(edit rng, 1 + rng.below(12))
      7 => plant.transfer(name, one_of(edit rng, Crew.all))
      8 => plant.set_terms(name, any_terms(edit rng))
      9 => plant.change_timetable(edit rng)
      10 => plant.give_leave(edit rng, name)
      11 if step % 3 == 0 => {
        plant.retire(name)
        plant.enroll("hire {step}", one_of(edit rng, Crew.all), any_terms(edit rng), none)
      }
      12 => plant.settle(edit rng)
      else => plant.act_on_offer(edit rng)
    }

    // This comes before the jobs, so it may find a place that has only just come free.
    if rng.below(5) == 0 { plant.ask_late(edit rng) }
    plant.catch_up()
    plant.check()
  }
}

// Each worker has only a few of the stations, so making room for one often means moving several.
test "the service agrees with the model however qualifications overlap" {
  set_time_limit(120s)
  all_stations: List<Station> = ["weld", "paint", "trim", "press", "glass"]
  var rng = random.new(each(0..200)), plant = Plant { now: 1440 * (spring - 5) }
  plant.start()
  for number in 0..6 + rng.below(12) {
    terms = Terms {
      stations: all_stations.filter(_ => rng.below(5) < 2),
      cap_minutes: if rng.below(5) == 0 { 0 } else { 720 },
      rest_minutes: 660,
    }

    plant.enroll("worker {number.zero_pad(2)}", one_of(edit rng, Crew.all), terms, rng.below(8))
  }

  if each(false, true) {
    for name in plant.model.line() {
      if rng.below(3) == 0 { continue }
      signup = Signup {
        hours: span(spring * 1440, (spring + 1) * 1440),
        answer: any_answer(edit rng),
      }

      plant.sign_up(name, [signup])
    }
  }

  pick = one_of(edit rng, plant.model.line())
  var needs = all_stations.map(station => Need { station, places: 1 + rng.below(4) / 3 })
  rng.shuffle(edit needs)
  needs.truncate(2 + rng.below(4))
  if plant.state.worker(pick).terms.stations.has(needs[0].station) { needs[0].picks = [pick] }

  sunday = spring * 1440 + 12 * 60
  plant.post_needs(edit rng, "posting", span(sunday, sunday + 240), needs)
  plant.check()

  // Hours are only owed once a pick accepts.
  if rng.below(2) == 0 { plant.accept("posting", pick) }

  // Places come free singly by a decline or new terms, and several at once by lapsing.
  for _ in 0..10 {
    name = one_of(edit rng, plant.model.line())
    if rng.below(4) == 0 { plant.settle(edit rng) }
    match rng.below(4) {
      0 => plant.now += 600
      1 => plant.accept("posting", name)
      2 => plant.decline("posting", name)
      else => {
        terms = Terms {
          ..any_terms(edit rng),
          stations: all_stations.filter(_ => rng.below(5) < 2),
        }

        plant.set_terms(name, terms)
      }
    }

    if rng.below(3) == 0 { plant.ask_late(edit rng) }
    plant.catch_up()
    plant.check()
  }
}

// ## What must never happen
// The model checks each step of these too, but what they expect doesn't come from it.

// A plant whose workers are in line in the order of their names, and can all work on Sunday.
fn sunday_plant(edit rng: Rng, size: Int) -> Plant {
  var plant = Plant { now: 1440 * (spring - 5) }
  plant.start()
  for number in 0..size {
    terms = Terms { ..any_terms(edit rng), cap_minutes: 1200, rest_minutes: 660 }
    plant.enroll("worker {number}", :day, terms, number)
  }

  plant
}

const sunday_noon = spring * 1440 + 12 * 60

fn Plant.say_yes(edit self, name: Str) {
  @sign_up(name, [Signup { hours: span(spring * 1440, (spring + 2) * 1440), answer: :yes(none) }])
}

fn Plant.post_for_plant(edit self, id: Str, hours: Span, needs: [Need], minutes: AnswerMinutes) {
  shifts = @state.shifts_near(hours)
  @post_as(id, Posting {
    hours,
    needs,
    crew: none,
    answer_minutes: minutes,
    shifts,
    posted_by: "sam",
  })
}

fn Plant.can_do(self, name: Str, station: Station) -> Bool {
  @state.worker(name).terms.stations.has(station)
}

test "whoever had no time to answer is owed for a pick behind them, until they take the hours" {
  var rng = random.new(each(0..100)), plant = sunday_plant(edit rng, 7)
  line = plant.model.line()
  var needs = stations.map(station => Need { station, places: 1 + rng.below(3) })
  var silent = List<Text>()
  for name in line {
    if rng.below(2) == 0 {
      silent.push(name)
      continue
    }

    plant.say_yes(name)
    edit need = needs[rng.below(needs.size)]
    if plant.can_do(name, need.station) and need.picks.size < need.places and rng.below(2) == 0 {
      need.picks.push(name)
    }
  }

  plant.post_for_plant("p", span(sunday_noon, sunday_noon + 240), needs, 0)
  for _ in 0..20 {
    for name in silent {
      is_jumped = needs.any(
        need => plant.can_do(name, need.station) and need.picks.any(pick => {
          name < pick and plant.state.offer(("p", pick)).status == :accepted
        })
      )

      key = (Text("p"), name)
      if is_jumped {
        expect debts.minutes_owed(plant.state, key, plant.state.skip(key)) == 240
      }
    }

    name = one_of(edit rng, line)
    if rng.below(2) == 0 { plant.decline("p", name) } else { plant.accept("p", name) }
    if plant.state.offers.get(("p", name))?.status == some(:accepted) {
      silent.retain(other => other != name)
    }

    plant.catch_up()
    plant.check()
  }
}

test "once everyone has asked late, a station is only empty if all who could work it have places" {
  var rng = random.new(each(0..100)), plant = sunday_plant(edit rng, 2 + rng.below(5))
  var needs = stations.map(station => Need { station, places: 1 + rng.below(3) })
  rng.shuffle(edit needs)
  plant.post_for_plant("p", span(sunday_noon, sunday_noon + 240), needs, each(0, 60))

  // They all pass it up, and some are then trained for other stations.
  var line = plant.model.line()
  while plant.model.offers.any((_, offer) => offer.status == :open) {
    if rng.below(4) == 0 { plant.now += 61 } else { plant.decline("p", one_of(edit rng, line)) }
    plant.catch_up()
  }

  rng.shuffle(edit line)
  for name in line {
    terms = Terms { ..plant.state.worker(name).terms, stations: any_terms(edit rng).stations }
    if rng.below(3) == 0 { plant.set_terms(name, terms) }
    plant.accept("p", name)
    plant.check()
  }

  for name in line {
    offer = plant.state.offer(("p", name))
    if offer.status == :accepted {
      expect plant.can_do(name, offer.station)
    } else {
      expect needs.all(need => {
        plant.state.vacant_places("p", need) == 0 or not plant.can_do(name, need.station)
      })
    }
  }
}

test "a worker who backs out of whatever their yes accepts is charged for no minute twice" {
  var rng = random.new(each(0..100)), plant = sunday_plant(edit rng, 1 + rng.below(3))
  line = plant.model.line()
  for name in line { plant.say_yes(name) }

  var charged = List<(Text, Span)>()
  for step in 0..12 {
    start = sunday_noon + about(edit rng, rng.below(6))
    hours = span(start, start + about(edit rng, 1 + rng.below(3)))
    needs = [Need { station: one_of(edit rng, stations), places: 1 + rng.below(2) }]
    plant.post_for_plant("posting {step}", hours, needs, one_of(edit rng, [0, 60]))

    // Sometimes they wait, so that a posting finds them busy and is left to a retry.
    if rng.below(2) == 0 { continue }
    while plant.model.offers.keys().first_where(key => plant.model.offers[key].status == :accepted)
        is some((id, name)) {
      taken = plant.model.postings[id].hours
      expect not charged.any(((other, earlier)) => other == name and earlier.overlaps(taken))
      charged.push((name, taken))
      plant.decline(id, name)
      plant.catch_up()
    }

    plant.check()
  }
}

test "a worker who only moves between empty crews stands at just what their offers cost" {
  var rng = random.new(each(0..60)), plant = sunday_plant(edit rng, 1)
  name = plant.model.line()[0]
  for step in 0..60 {
    match rng.below(10) {
      0..=2 => plant.post(edit rng, "posting {step}")
      3 => plant.now = plant.hours_on(edit rng, 1 + rng.below(24))
      4 | 5 => plant.transfer(name, one_of(edit rng, Crew.all))
      6 => plant.give_leave(edit rng, name)
      else => plant.act_on_offer(edit rng)
    }

    plant.catch_up()
    expect plant.state.rank(name).tally == plant.state.offers.all().values().sum(it => it.charge())
  }
}
