// Runs a small plant through random events, and after each one checks it against the model.
import random { Rng }
import time
import tzdata
import zone
import ../answers
import ../crews
import ../offers { Timesheet }
import ../postings { Need, Posting }
import ../rotation
import ../spans { Span }
import ../state { Person }
import ../timesheets
import ../timetable { Crew, Shift, Timetable }
import ../workers { CapMinutes, RestMinutes, Station, Terms }
import ./calendar { Calendar, fall, moment, spring }
import ./plant { Plant }
import ./rules { Member }

const names: List<Text> = ["ann", "bo", "cy", "di", "ed"]
const stations: List<Station> = ["weld", "paint"]

fn one_of<T: Copy + Owned>(edit rng: Rng, choices: [T]) -> T { choices[rng.below(choices.size)] }

fn span(start: Int, end: Int) -> Span { Span { start, end } }

// Most are whole hours, so that limits are often met exactly. Some miss that by a minute.
fn about(edit rng: Rng, hours: Int) -> Int {
  60 * hours + one_of(edit rng, [0, 0, 0, 0, 0, 0, -1, 1, 23, 30])
}

fn Plant.hours_on(self, edit rng: Rng, hours: Int) -> Int {
  @now.round_up(60) + about(edit rng, hours)
}

fn any_terms(edit rng: Rng) -> Terms {
  Terms {
    stations: if rng.below(2) == 0 { stations } else { [one_of(edit rng, stations)] },
    cap_minutes: CapMinutes(about(edit rng, 4 + rng.below(14))),
    rest_minutes: if rng.below(12) == 0 {
      1440
    } else {
      RestMinutes(about(edit rng, 8 + rng.below(6)))
    },
  }
}

fn Plant.enroll(edit self, name: Str, crew: Crew, terms: Terms, starting: Int) {
  @model.members[name] = Member { joined: [(0, crew)], starting }
  @change("office", (state, tx) => {
    state.people.insert(name, Person { name, roles: [] })
    crews.enroll(edit state, tx, name, crew, terms, starting)
  })
}

fn Plant.post(edit self, edit rng: Rng, id: Str) {
  from = @hours_on(edit rng, 1 + rng.below(one_of(edit rng, [72, 72, 72, 240])))
  hours = span(from, from + about(edit rng, 1 + rng.below(5)))
  picks: List<Text> = if rng.below(4) == 0 { [one_of(edit rng, names)] } else { [] }
  var needs: List<Need> = [Need { station: "weld", places: 1 + rng.below(2), picks }]
  if rng.below(2) == 0 { needs.push(Need { station: "paint", places: 1 }) }
  @post_needs(edit rng, id, hours, needs)
}

fn Plant.post_needs(edit self, edit rng: Rng, id: Str, hours: Span, needs: [Need]) {
  shifts = @timetable().shifts_near(hours)
  crew = if rng.below(5) == 0 { some(one_of(edit rng, Crew.all)) } else { none }
  posting = Posting { hours, needs, crew, answer_minutes: 600, shifts, posted_by: "sam" }
  @change("sam", (state, tx) => rotation.post(edit state, tx.now, id, posting))
}

fn Plant.timetable(self) -> Timetable {
  Calendar { starts, work_days, holidays } = @model.calendar
  Timetable {
    zone: tzdata.load("America/Detroit") else panic("that's a zone"),
    day_shift_starts: time.TimeOfDay.from_ms_since_midnight(starts * 60_000),
    work_days,
    holidays: holidays.map(date => time.date(moment(date * 1440))),
  }
}

// From 01:30 or 02:30, a change of shift falls in the hour that the clocks repeat or skip.
fn any_calendar(edit rng: Rng, today: Int) -> Calendar {
  Calendar {
    starts: one_of(edit rng, [360, 360, 360, 420, 0, 90, 150, 1439]),
    work_days: 4 + rng.below(4),
    holidays: List.filled_by(rng.below(3), _ => today + rng.below(5)),
  }
}

fn Plant.change_timetable(edit self, edit rng: Rng) {
  @model.calendar = any_calendar(edit rng, @now / 1440)
  shifts = @timetable()
  @change("", (state, tx) => answers.follow_timetable(edit state, edit tx, shifts))
}

fn Plant.transfer(edit self, name: Str, crew: Crew) {
  if @model.members[name].crew() == crew { return }
  tallies = @model.members.values().filter(it => it.crew() == crew).map(it => it.tally())
  starting = if tallies.is_empty() {
    @model.members[name].tally()
  } else {
    (F64(tallies.sum()) / F64(tallies.size)).round().to_int() else panic("that's a number")
  }

  @model.members[name] = Member { joined: @model.members[name].joined + [(@now, crew)], starting }
  @change("office", (state, tx) => crews.transfer(edit state, edit tx, name, crew))
}

fn Plant.act_on_offer(edit self, edit rng: Rng) {
  live = @state.offers.all()
    .to_list()
    .filter(((_, offer)) => offer.status is :open | :accepted | :recorded(_))
  if live.is_empty() { return }

  ((id, name), offer) = one_of(edit rng, live)
  (from, to) = (offer.hours.start, offer.hours.end)
  if from <= @now {
    worked = if rng.below(4) == 0 {
      none
    } else {
      start = from + about(edit rng, one_of(edit rng, [0, 0, -1]))
      some(span(start, max(start + 1, to + about(edit rng, rng.below(6) - 2))))
    }

    timesheet = Timesheet { worked, is_excused: rng.below(2) == 0 }
    @change("sam", (state, tx) => timesheets.record(edit state, edit tx, id, name, timesheet))
    return
  }

  match rng.below(10) {
    0 => @change("sam", (state, tx) => answers.cancel(edit state, edit tx, id))
    1..=3 => @change(name, (state, tx) => answers.decline(edit state, edit tx, id))
    else => @change(name, (state, tx) => answers.accept(edit state, edit tx, id))
  }
}

// A working day of 12 hours and a rest of 24 reach 36 hours from the far end of a posting.
test "a posting has the model's shifts, as far as any could bear on it" {
  var rng = random.new(each(0..300))
  start = 1440 * (one_of(edit rng, [spring, fall]) - 4) + rng.below(8 * 1440)
  var plant = Plant { now: start }, expected = List<Shift>()
  plant.model.calendar = any_calendar(edit rng, start / 1440 - 2)
  for date in start / 1440 - 7..start / 1440 + 7 {
    for crew in Crew.all {
      (from, to) = plant.model.calendar.shift(date, crew) else continue
      expected.push(Shift { crew, hours: span(from, to) })
    }
  }

  found = plant.timetable().shifts_near(span(start, start + 1))
  expect found.all(shift => expected.has(shift))
  expect expected.all(shift => {
    found.has(shift) or shift.hours.end < start - 36 * 60 or shift.hours.start > start + 36 * 60
  })
}

test "the service agrees with a slow model of the rules" {
  set_time_limit(120s)
  var rng = random.new(each(0..40))
  var plant = Plant { now: 1440 * (one_of(edit rng, [spring, fall]) - 1 - rng.below(6)) }
  if rng.below(2) == 0 { plant.change_timetable(edit rng) }
  for name in names {
    (crew, terms, starting) = (one_of(edit rng, Crew.all), any_terms(edit rng), 61 * rng.below(3))
    plant.enroll(name, crew, terms, starting)
  }

  for step in 0..80 {
    name = one_of(edit rng, names)
    match rng.below(17) {
      0..=3 => plant.post(edit rng, "posting {step}")
      4..=6 => plant.now = plant.hours_on(edit rng, 1 + rng.below(12))
      7 => plant.transfer(name, one_of(edit rng, Crew.all))
      8 => {
        terms = any_terms(edit rng)
        plant.change("office", (state, tx) => crews.set_terms(edit state, edit tx, name, terms))
      }
      9 => plant.change_timetable(edit rng)
      else => plant.act_on_offer(edit rng)
    }

    plant.catch_up()
    plant.check()
  }
}

// Each worker has only a few of the stations, so making room for one often means moving several.
test "the service agrees with the model however qualifications overlap" {
  set_time_limit(120s)
  all_stations: List<Station> = ["weld", "paint", "trim", "press", "glass"]
  var rng = random.new(each(0..200)), plant = Plant { now: 1440 * (spring - 5) }
  for number in 0..6 + rng.below(12) {
    terms = Terms {
      stations: all_stations.filter(_ => rng.below(5) < 2),
      cap_minutes: if rng.below(5) == 0 { 0 } else { 720 },
      rest_minutes: 660,
    }

    plant.enroll("worker {number.zero_pad(2)}", one_of(edit rng, Crew.all), terms, rng.below(8))
  }

  pick = one_of(edit rng, plant.line())
  var needs = all_stations.map(station => Need { station, places: 1 + rng.below(4) / 3 })
  rng.shuffle(edit needs)
  needs.truncate(2 + rng.below(4))
  if plant.state.worker(pick).terms.stations.has(needs[0].station) { needs[0].picks = [pick] }

  sunday = spring * 1440 + 12 * 60
  plant.post_needs(edit rng, "posting", span(sunday, sunday + 240), needs)
  plant.check()

  // Places come free singly by a decline or new terms, and several at once by lapsing.
  for _ in 0..10 {
    name = one_of(edit rng, plant.line())
    match rng.below(4) {
      0 => plant.now += 600
      1 => plant.change(name, (state, tx) => answers.accept(edit state, edit tx, "posting"))
      2 => plant.change(name, (state, tx) => answers.decline(edit state, edit tx, "posting"))
      else => {
        terms = Terms {
          ..any_terms(edit rng),
          stations: all_stations.filter(_ => rng.below(5) < 2),
        }

        plant.change("office", (state, tx) => crews.set_terms(edit state, edit tx, name, terms))
      }
    }

    plant.catch_up()
    plant.check()
  }
}
