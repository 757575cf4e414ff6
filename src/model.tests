// Runs a small plant through random events, and after each one checks it against a slow model. The
// model is written from SPEC.md and NOTES.md, counts hour by hour, and shares no code with the
// service.
import error
import random { Rng }
import time
import zone
import server/saved_state { Tx }
import ./answers
import ./crews
import ./offers { Offer, Timesheet }
import ./postings { Need, Posting }
import ./rotation
import ./spans { Span }
import ./state { Person, State }
import ./timesheets
import ./timetable { Crew, Timetable }
import ./workers { CapMinutes, RestMinutes, Station, Terms }

// Hour 0 is the start of a Monday in UTC, and everything happens on the hour.
const monday = 29_000 * 24 + 5 * 24
const horizon = 24 * 42
const names: List<Text> = ["ann", "bo", "cy", "di", "ed"]
const stations: List<Station> = ["weld", "paint"]

fn span(from: Int, to: Int) -> Span {
  Span { start: (monday + from) * 60, end: (monday + to) * 60 }
}

fn hour_of(minute: Int) -> Int { minute / 60 - monday }
fn moment(hour: Int) -> Moment { Moment.from_seconds((monday + hour) * 3600) }
fn one_of<T: Copy + Owned>(edit rng: Rng, choices: [T]) -> T { choices[rng.below(choices.size)] }

expect time.date(moment(0)).weekday() == 1

// ## The model

// `crew_at` has the worker's crew in each hour, and `charged` their minutes for each posting since
// they joined the present one.
data Member { crew_at: List<Crew>, starting: Int, charged: Map<Text, Int> = Map() }

fn Member.tally(self) -> Int { @starting + @charged.values().sum() }

fn regular_hours(member: Member) -> List<Bool> {
  var busy = List.filled(horizon, false)
  for date in 0..horizon / 24 - 2 {
    if date % 7 >= 5 { continue }
    for (crew, from) in [(Crew.day, 6), (Crew.evening, 14), (Crew.night, 22)] {
      start = date * 24 + from
      if member.crew_at[start..start + 8].has(crew) {
        for hour in start..start + 8 { busy[hour] = true }
      }
    }
  }

  busy
}

fn is_eligible(state: State, member: Member, name: Str, id: Str, station: Station) -> Bool {
  (posting, terms) = (state.posting(id), state.worker(name).terms)
  (from, to) = (hour_of(posting.hours.start), hour_of(posting.hours.end))
  if not terms.stations.has(station) { return false }
  if posting.crew is some(crew) and crew != member.crew_at[horizon - 1] { return false }

  var busy = regular_hours(member), overtime = List.filled(horizon, 0)
  for ((other, worker), offer) in state.offers.all().to_list() {
    if worker != name or other == id { continue }
    hours = match offer.status {
      :open | :accepted => offer.hours
      :recorded(timesheet) => timesheet.worked else continue
      :declined | :lapsed | :withdrawn | :canceled => continue
    }

    for hour in hour_of(hours.start)..hour_of(hours.end) {
      busy[hour] = true
      overtime[hour] += 60
    }
  }

  for hour in from..to {
    if busy[hour] { return false }
    overtime[hour] += 60
  }

  for start in from - 167..to {
    if overtime[start..start + 168].sum() > terms.cap_minutes { return false }
  }

  // The working day runs on in each direction until there's a whole rest.
  rest = terms.rest_minutes / 60
  var first = from, last = to
  while busy[first - rest..first].has(true) and last - first <= 12 { first -= 1 }
  while busy[last..last + rest].has(true) and last - first <= 12 { last += 1 }
  last - first <= 12
}

fn cost(offer: Offer) -> Int {
  posted = offer.hours.end - offer.hours.start
  match offer.status {
    :accepted | :declined => posted
    :open | :lapsed | :withdrawn | :canceled => 0
    :recorded(timesheet) => {
      worked = if timesheet.worked is some(hours) { hours.end - hours.start } else { 0 }
      if timesheet.is_excused or worked > posted { worked } else { posted }
    }
  }
}

fn has_offer(state: State, id: Str, name: Str) -> Bool {
  state.offers.get((id, name)) is some(offer) and offer.status != :withdrawn
}

// Tries every way of giving each worker one of their choices, with no place used twice.
fn can_all_sit(choices: [List<Station>], places: [Station]) -> Bool {
  first = choices.first() else return true
  for at, place in places {
    if first.has(place) and can_all_sit(choices[1..], places[..at] + places[at + 1..]) {
      return true
    }
  }

  false
}

// ## The service beside it

type Plant {
  state: State = State {},
  members: Map<Text, Member> = Map(),
  now: Int = 24 * 8,
  changes: Int = 0,
}

// Makes one change as the store does, so that one which fails saves nothing.
fn Plant.change(edit self, user: Str, act: fn(edit State, edit Tx) fails error.Error) {
  @changes += 1  // A fake change makes its ids from its time, so each gets its own millisecond.
  var after = copy @state, tx = saved_state.fake_tx(user, moment(@now) + 1ms * @changes, role: 1)
  act(edit after, edit tx) catch _ { return }
  saved_state.run_rules(@state, after, edit tx)
  expect tx.broken_rule is none

  before = replace(edit @state, after)
  for ((id, name), offer) in @state.offers.all().to_list() {
    was = before.offers.get((id, name))
    edit member = @members.get(name) else panic("that's a member")
    if (was?.status == :open and cost(offer) > 0) or member.charged.has(id) {
      member.charged[id] = cost(offer)
    }

    if was?.status == :open and cost(offer) > 0 {
      expect is_eligible(before, member, name, id, offer.station)
    }
  }

  var offered = Map<Text, List<Text>>()
  for ((id, name), offer) in @state.offers.all().to_list() {
    if offer.status == :open and before.offers.get((id, name))?.status != :open {
      @check_turn(id, name, offer)
      offered.get_or_insert(id, []).push(name)
    }
  }

  for id, newcomers in offered {
    @check_chosen(id, newcomers.filter(name => not @state.offer((id, name)).is_pick))
    @check_listed(before, id, newcomers)
  }
}

// Workers are enrolled in the order of their names.
fn Plant.line(self) -> List<Text> {
  @members.keys().sorted_by(name => (@members[name].tally(), name[..]))
}

// Each in turn gets an offer exactly when they and all who were chosen before them can have
// separate vacant places. `offered` has those who were just offered a place, apart from picks.
fn Plant.check_chosen(self, id: Str, offered: [Text]) {
  var vacant = List<Station>()
  for need in @state.posting(id).needs {
    kept = @holders(id, need.station).count(name => {
      not offered.has(name) and not @is_overdue(@state.offer((id, name)))
    })

    vacant.grow_by(need.places - kept, need.station)
  }

  var chosen = List<Text>(), choices = List<List<Station>>()
  for name in @line() {
    if has_offer(@state, id, name) and not offered.has(name) { continue }
    choices.push(vacant.filter(station => is_eligible(@state, @members[name], name, id, station)))
    if can_all_sit(choices, vacant) { chosen.push(name) } else { _ = choices.pop() }
  }

  expect offered.sorted() == chosen.sorted()
}

// Someone without an offer is listed exactly when one of their stations goes to someone behind
// them.
fn Plant.check_listed(self, before: State, id: Str, offered: [Text]) {
  (line, crew) = (@line(), @state.posting(id).crew)
  for position, name in line {
    is_in_line = not has_offer(@state, id, name)
      and (crew is none or crew == @members[name].crew_at[horizon - 1])
    gone_past = line[position + 1..]
      .filter(other => is_in_line and offered.has(other))
      .map(other => @state.offer((id, other)).station)
      .filter(station => @state.worker(name).terms.stations.has(station))

    if gone_past.is_empty() or before.skips.has((id, name)) {
      expect @state.skips.get((id, name)) == before.skips.get((id, name))
      continue
    }

    skip = @state.skips.get((id, name)) else panic("someone was passed over, and isn't listed")
    expect gone_past.has(skip.station)
    expect (skip.reason is :out_of_turn(_))
      == is_eligible(@state, @members[name], name, id, skip.station)
  }
}

fn Plant.holders(self, id: Str, station: Station) -> List<Text> {
  @members.keys().filter(name => {
    @state.offers.get((id, name)) is some(offer)
      and offer.station == station
      and offer.status is :open | :accepted
  })
}

// Whoever was ahead of a new offer has had one too, or is on the stewards' list with good reason.
fn Plant.check_turn(self, id: Str, name: Str, offer: Offer) {
  for other in @members.keys() {
    is_ahead = (@members[other].tally(), other) < (@members[name].tally(), Text(name))
    if not is_ahead or has_offer(@state, id, other) { continue }

    skip = @state.skips.get((id, other))
    if is_eligible(@state, @members[other], other, id, offer.station) {
      expect offer.is_pick and skip?.reason is some(:out_of_turn(picks)) and picks.has(name)
    } else if @state.posting(id).crew is none
        and @state.worker(other).terms.stations.has(offer.station) {
      expect skip is not none
    }
  }
}

fn Plant.check(self) {
  for name, member in @members {
    expect @state.tally(name, @state.worker(name).stint()).minutes == member.tally()
  }

  for (id, posting) in @state.postings.all().to_list() {
    if posting.is_canceled or hour_of(posting.hours.start) <= @now { continue }
    for need in posting.needs {
      holders = @holders(id, need.station)
      expect holders.size <= need.places
      expect holders.all(name => is_eligible(@state, @members[name], name, id, need.station))

      // A place is only left vacant if there's nobody to ask.
      if holders.size < need.places {
        expect @members.keys().all(
          name => has_offer(@state, id, name)
            or not is_eligible(@state, @members[name], name, id, need.station)
        )
      }
    }
  }
}

fn Plant.is_overdue(self, offer: Offer) -> Bool {
  offer.status == :open and offer.answer_by <= moment(@now)
}

// Does what the background jobs would. They run side by side, so a retry can follow any lapse.
fn Plant.catch_up(edit self) {
  for key in @state.offers.all().keys() {
    if @is_overdue(@state.offer(key)) {
      @change("", (state, tx) => answers.lapse(edit state, edit tx, key))
      @retry(key.0)
    }
  }

  for id in @state.retries.all().keys() { @retry(id) }
}

fn Plant.retry(edit self, id: Str) {
  @change("", (state, tx) => rotation.fill(edit state, tx.now, id))
}

// ## Random events

fn any_terms(edit rng: Rng) -> Terms {
  Terms {
    stations: if rng.below(2) == 0 { stations } else { [one_of(edit rng, stations)] },
    cap_minutes: CapMinutes(60 * (4 + rng.below(14))),
    rest_minutes: RestMinutes(60 * (8 + rng.below(6))),
  }
}

fn Plant.enroll(edit self, name: Str, crew: Crew, terms: Terms, starting: Int) {
  @members[name] = Member { crew_at: List.filled(horizon, crew), starting }
  @change("office", (state, tx) => {
    state.people.insert(name, Person { name, roles: [] })
    crews.enroll(edit state, tx, name, crew, terms, starting)
  })
}

fn Plant.post(edit self, edit rng: Rng, id: Str) {
  from = @now + 1 + rng.below(72)
  hours = span(from, from + 1 + rng.below(5))
  picks: List<Text> = if rng.below(4) == 0 { [one_of(edit rng, names)] } else { [] }
  var needs: List<Need> = [Need { station: "weld", places: 1 + rng.below(2), picks }]
  if rng.below(2) == 0 { needs.push(Need { station: "paint", places: 1 }) }
  @post_needs(edit rng, id, hours, needs)
}

fn Plant.post_needs(edit self, edit rng: Rng, id: Str, hours: Span, needs: [Need]) {
  day_shift_starts = time.TimeOfDay { hour: 6, minute: 0, second: 0, ms: 0 }
  shifts = Timetable {
    zone: zone.Zone.new_utc(),
    day_shift_starts,
    work_days: 5,
    holidays: [],
  }.shifts_near(hours)

  crew = if rng.below(5) == 0 { some(one_of(edit rng, Crew.all)) } else { none }
  posting = Posting { hours, needs, crew, answer_minutes: 600, shifts, posted_by: "sam" }
  @change("sam", (state, tx) => rotation.post(edit state, tx.now, id, posting))
}

fn Plant.transfer(edit self, name: Str, crew: Crew) {
  if @members[name].crew_at[horizon - 1] == crew { return }
  tallies = @members.values().filter(it => it.crew_at[horizon - 1] == crew).map(it => it.tally())
  starting = if tallies.is_empty() {
    @members[name].tally()
  } else {
    (F64(tallies.sum()) / F64(tallies.size)).round().to_int() else panic("that's a number")
  }

  crew_at = @members[name].crew_at[..@now] + List.filled(horizon - @now, crew)
  @members[name] = Member { crew_at, starting }
  @change("office", (state, tx) => crews.transfer(edit state, edit tx, name, crew))
}

fn Plant.act_on_offer(edit self, edit rng: Rng) {
  live = @state.offers.all()
    .to_list()
    .filter(((_, offer)) => offer.status is :open | :accepted | :recorded(_))
  if live.is_empty() { return }

  ((id, name), offer) = one_of(edit rng, live)
  (from, to) = (hour_of(offer.hours.start), hour_of(offer.hours.end))
  if from <= @now {
    worked = if rng.below(4) == 0 {
      none
    } else {
      some(span(from, max(from + 1, to - 2 + rng.below(6))))
    }

    timesheet = Timesheet { worked, is_excused: rng.below(2) == 0 }
    @change("sam", (state, tx) => timesheets.record(edit state, edit tx, id, name, timesheet))
    return
  }

  match rng.below(10) {
    0 => @change("sam", (state, tx) => answers.cancel(edit state, edit tx, id))
    1..=3 => @change(name, (state, tx) => answers.decline(edit state, edit tx, id))
    else => @change(name, (state, tx) => answers.accept(edit state, edit tx, id))
  }
}

test "the service agrees with a slow model of the rules" {
  set_time_limit(120s)
  var rng = random.new(each(0..40)), plant = Plant {}
  for name in names {
    (crew, terms, starting) = (one_of(edit rng, Crew.all), any_terms(edit rng), 61 * rng.below(3))
    plant.enroll(name, crew, terms, starting)
  }

  for step in 0..80 {
    name = one_of(edit rng, names)
    match rng.below(16) {
      0..=3 => plant.post(edit rng, "posting {step}")
      4..=6 => plant.now += 1 + rng.below(12)
      7 => plant.transfer(name, one_of(edit rng, Crew.all))
      8 => {
        terms = any_terms(edit rng)
        plant.change("office", (state, tx) => crews.set_terms(edit state, edit tx, name, terms))
      }
      else => plant.act_on_offer(edit rng)
    }

    plant.catch_up()
    plant.check()
  }
}

// Each worker has only a few of the stations, so making room for one often means moving several.
test "the service agrees with the model however qualifications overlap" {
  set_time_limit(120s)
  all_stations: List<Station> = ["weld", "paint", "trim", "press", "glass"]
  var rng = random.new(each(0..200)), plant = Plant {}
  for number in 0..6 + rng.below(12) {
    terms = Terms {
      stations: all_stations.filter(_ => rng.below(5) < 2),
      cap_minutes: if rng.below(5) == 0 { 0 } else { 720 },
      rest_minutes: 660,
    }

    plant.enroll("worker {number.zero_pad(2)}", one_of(edit rng, Crew.all), terms, rng.below(8))
  }

  pick = one_of(edit rng, plant.line())
  var needs = all_stations.map(station => Need { station, places: 1 + rng.below(4) / 3 })
  rng.shuffle(edit needs)
  needs.truncate(2 + rng.below(4))
  if plant.state.worker(pick).terms.stations.has(needs[0].station) { needs[0].picks = [pick] }

  sunday = 24 * 13
  plant.post_needs(edit rng, "posting", span(sunday + 8, sunday + 12), needs)
  plant.check()

  // Places come free singly by a decline or new terms, and several at once by lapsing.
  for _ in 0..10 {
    name = one_of(edit rng, plant.line())
    match rng.below(4) {
      0 => plant.now += 10
      1 => plant.change(name, (state, tx) => answers.accept(edit state, edit tx, "posting"))
      2 => plant.change(name, (state, tx) => answers.decline(edit state, edit tx, "posting"))
      else => {
        terms = Terms {
          ..any_terms(edit rng),
          stations: all_stations.filter(_ => rng.below(5) < 2),
        }

        plant.change("office", (state, tx) => crews.set_terms(edit state, edit tx, name, terms))
      }
    }

    plant.catch_up()
    plant.check()
  }
}
