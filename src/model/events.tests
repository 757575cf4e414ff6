// Runs a small plant through random events, and after each one checks it against the model.
import random { Rng }
import time
import zone
import ../answers
import ../crews
import ../offers { Timesheet }
import ../postings { Need, Posting }
import ../rotation
import ../spans { Span }
import ../state { Person }
import ../timesheets
import ../timetable { Crew, Timetable }
import ../workers { CapMinutes, RestMinutes, Station, Terms }
import ./plant { Plant }
import ./rules { Member, horizon, hour_of, span }

const names: List<Text> = ["ann", "bo", "cy", "di", "ed"]
const stations: List<Station> = ["weld", "paint"]

fn one_of<T: Copy + Owned>(edit rng: Rng, choices: [T]) -> T { choices[rng.below(choices.size)] }

fn any_terms(edit rng: Rng) -> Terms {
  Terms {
    stations: if rng.below(2) == 0 { stations } else { [one_of(edit rng, stations)] },
    cap_minutes: CapMinutes(60 * (4 + rng.below(14))),
    rest_minutes: RestMinutes(60 * (8 + rng.below(6))),
  }
}

fn Plant.enroll(edit self, name: Str, crew: Crew, terms: Terms, starting: Int) {
  @members[name] = Member { crew_at: List.filled(horizon, crew), starting }
  @change("office", (state, tx) => {
    state.people.insert(name, Person { name, roles: [] })
    crews.enroll(edit state, tx, name, crew, terms, starting)
  })
}

fn Plant.post(edit self, edit rng: Rng, id: Str) {
  from = @now + 1 + rng.below(72)
  hours = span(from, from + 1 + rng.below(5))
  picks: List<Text> = if rng.below(4) == 0 { [one_of(edit rng, names)] } else { [] }
  var needs: List<Need> = [Need { station: "weld", places: 1 + rng.below(2), picks }]
  if rng.below(2) == 0 { needs.push(Need { station: "paint", places: 1 }) }
  @post_needs(edit rng, id, hours, needs)
}

fn Plant.post_needs(edit self, edit rng: Rng, id: Str, hours: Span, needs: [Need]) {
  day_shift_starts = time.TimeOfDay { hour: 6, minute: 0, second: 0, ms: 0 }
  shifts = Timetable {
    zone: zone.Zone.new_utc(),
    day_shift_starts,
    work_days: 5,
    holidays: [],
  }.shifts_near(hours)

  crew = if rng.below(5) == 0 { some(one_of(edit rng, Crew.all)) } else { none }
  posting = Posting { hours, needs, crew, answer_minutes: 600, shifts, posted_by: "sam" }
  @change("sam", (state, tx) => rotation.post(edit state, tx.now, id, posting))
}

fn Plant.transfer(edit self, name: Str, crew: Crew) {
  if @members[name].crew_at[horizon - 1] == crew { return }
  tallies = @members.values().filter(it => it.crew_at[horizon - 1] == crew).map(it => it.tally())
  starting = if tallies.is_empty() {
    @members[name].tally()
  } else {
    (F64(tallies.sum()) / F64(tallies.size)).round().to_int() else panic("that's a number")
  }

  crew_at = @members[name].crew_at[..@now] + List.filled(horizon - @now, crew)
  @members[name] = Member { crew_at, starting }
  @change("office", (state, tx) => crews.transfer(edit state, edit tx, name, crew))
}

fn Plant.act_on_offer(edit self, edit rng: Rng) {
  live = @state.offers.all()
    .to_list()
    .filter(((_, offer)) => offer.status is :open | :accepted | :recorded(_))
  if live.is_empty() { return }

  ((id, name), offer) = one_of(edit rng, live)
  (from, to) = (hour_of(offer.hours.start), hour_of(offer.hours.end))
  if from <= @now {
    worked = if rng.below(4) == 0 {
      none
    } else {
      some(span(from, max(from + 1, to - 2 + rng.below(6))))
    }

    timesheet = Timesheet { worked, is_excused: rng.below(2) == 0 }
    @change("sam", (state, tx) => timesheets.record(edit state, edit tx, id, name, timesheet))
    return
  }

  match rng.below(10) {
    0 => @change("sam", (state, tx) => answers.cancel(edit state, edit tx, id))
    1..=3 => @change(name, (state, tx) => answers.decline(edit state, edit tx, id))
    else => @change(name, (state, tx) => answers.accept(edit state, edit tx, id))
  }
}

test "the service agrees with a slow model of the rules" {
  set_time_limit(120s)
  var rng = random.new(each(0..40)), plant = Plant {}
  for name in names {
    (crew, terms, starting) = (one_of(edit rng, Crew.all), any_terms(edit rng), 61 * rng.below(3))
    plant.enroll(name, crew, terms, starting)
  }

  for step in 0..80 {
    name = one_of(edit rng, names)
    match rng.below(16) {
      0..=3 => plant.post(edit rng, "posting {step}")
      4..=6 => plant.now += 1 + rng.below(12)
      7 => plant.transfer(name, one_of(edit rng, Crew.all))
      8 => {
        terms = any_terms(edit rng)
        plant.change("office", (state, tx) => crews.set_terms(edit state, edit tx, name, terms))
      }
      else => plant.act_on_offer(edit rng)
    }

    plant.catch_up()
    plant.check()
  }
}

// Each worker has only a few of the stations, so making room for one often means moving several.
test "the service agrees with the model however qualifications overlap" {
  set_time_limit(120s)
  all_stations: List<Station> = ["weld", "paint", "trim", "press", "glass"]
  var rng = random.new(each(0..200)), plant = Plant {}
  for number in 0..6 + rng.below(12) {
    terms = Terms {
      stations: all_stations.filter(_ => rng.below(5) < 2),
      cap_minutes: if rng.below(5) == 0 { 0 } else { 720 },
      rest_minutes: 660,
    }

    plant.enroll("worker {number.zero_pad(2)}", one_of(edit rng, Crew.all), terms, rng.below(8))
  }

  pick = one_of(edit rng, plant.line())
  var needs = all_stations.map(station => Need { station, places: 1 + rng.below(4) / 3 })
  rng.shuffle(edit needs)
  needs.truncate(2 + rng.below(4))
  if plant.state.worker(pick).terms.stations.has(needs[0].station) { needs[0].picks = [pick] }

  sunday = 24 * 13
  plant.post_needs(edit rng, "posting", span(sunday + 8, sunday + 12), needs)
  plant.check()

  // Places come free singly by a decline or new terms, and several at once by lapsing.
  for _ in 0..10 {
    name = one_of(edit rng, plant.line())
    match rng.below(4) {
      0 => plant.now += 10
      1 => plant.change(name, (state, tx) => answers.accept(edit state, edit tx, "posting"))
      2 => plant.change(name, (state, tx) => answers.decline(edit state, edit tx, "posting"))
      else => {
        terms = Terms {
          ..any_terms(edit rng),
          stations: all_stations.filter(_ => rng.below(5) < 2),
        }

        plant.change("office", (state, tx) => crews.set_terms(edit state, edit tx, name, terms))
      }
    }

    plant.catch_up()
    plant.check()
  }
}
