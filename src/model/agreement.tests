// Runs a small plant through random events, and after each one checks it against the model.
import random
import ../postings { Need }
import ../signups { Signup }
import ../timetable { Crew }
import ../workers { Station, Terms }
import ./actions
import ./calendar { fall, spring }
import ./draws {
  any_answer, any_answer_minutes, any_calendar, any_crew, any_signups, any_terms, hours_on, one_of,
  span,
}
import ./events { act_on_offer, ask_late, give_leave, post_any, settle_any }
import ./plant { Plant }

// These are out of order, so that a tie which went by name would show.
const names: List<Text> = ["cy", "ann", "ed", "bo", "di"]

test "the service agrees with a slow model of the rules" {
  set_time_limit(120s)
  var rng = random.new(each(0..160))
  has_sheets = each(false, true)
  var plant = Plant { now: 1440 * (one_of(edit rng, [spring, fall]) - 1 - rng.below(6)) }
  actions.start(edit plant)
  if rng.below(2) == 0 {
    actions.change_timetable(edit plant, any_calendar(edit rng, plant.now / 1440))
  }

  for name in names {
    (crew, terms, starting) = (one_of(edit rng, Crew.all), any_terms(edit rng), 61 * rng.below(3))
    actions.enroll(edit plant, name, crew, terms, starting)
  }

  for step in 0..120 {
    name = one_of(edit rng, plant.model.members.keys())
    if has_sheets and rng.below(5) == 0 {
      actions.sign_up(edit plant, name, any_signups(edit rng, plant.now))
    }

    match rng.below(22) {
      0..=3 | 13 => post_any(edit plant, edit rng, "posting {step}")
      4..=6 => plant.now = hours_on(edit rng, plant.now, 1 + rng.below(12))
      7 => actions.transfer(edit plant, name, one_of(edit rng, Crew.all))
      8 => actions.set_terms(edit plant, name, any_terms(edit rng))
      9 => actions.change_timetable(edit plant, any_calendar(edit rng, plant.now / 1440))
      10 => give_leave(edit plant, edit rng, name)
      11 if step % 3 == 0 => {
        actions.retire(edit plant, name)
        (crew, terms) = (one_of(edit rng, Crew.all), any_terms(edit rng))
        actions.enroll(edit plant, "hire {step}", crew, terms, none)
      }
      12 => settle_any(edit plant, edit rng)
      else => act_on_offer(edit plant, edit rng)
    }

    // This comes before the jobs, so it may find a place that has only just come free.
    if rng.below(5) == 0 { ask_late(edit plant, edit rng) }
    plant.catch_up()
    plant.check()
  }
}

// Each worker has only a few of the stations, so making room for one often means moving several.
test "the service agrees with the model however qualifications overlap" {
  set_time_limit(120s)
  all_stations: List<Station> = ["weld", "paint", "trim", "press", "glass"]
  var rng = random.new(each(0..200)), plant = Plant { now: 1440 * (spring - 5) }
  actions.start(edit plant)
  for number in 0..6 + rng.below(12) {
    terms = Terms {
      stations: all_stations.filter(_ => rng.below(5) < 2),
      cap_minutes: if rng.below(5) == 0 { 0 } else { 720 },
      rest_minutes: 660,
    }

    (crew, starting) = (one_of(edit rng, Crew.all), rng.below(8))
    actions.enroll(edit plant, "worker {number.zero_pad(2)}", crew, terms, starting)
  }

  if each(false, true) {
    for name in plant.model.line() {
      if rng.below(3) == 0 { continue }
      signup = Signup {
        hours: span(spring * 1440, (spring + 1) * 1440),
        answer: any_answer(edit rng),
      }

      actions.sign_up(edit plant, name, [signup])
    }
  }

  pick = one_of(edit rng, plant.model.line())
  var needs = all_stations.map(station => Need { station, places: 1 + rng.below(4) / 3 })
  rng.shuffle(edit needs)
  needs.truncate(2 + rng.below(4))
  if plant.state.worker(pick).terms.stations.has(needs[0].station) { needs[0].picks = [pick] }

  sunday = spring * 1440 + 12 * 60
  (crew, answer_minutes) = (any_crew(edit rng), any_answer_minutes(edit rng, plant.model))
  actions.post(edit plant, "posting", span(sunday, sunday + 240), needs, answer_minutes, crew)
  plant.check()

  // Hours are only owed once a pick accepts.
  if rng.below(2) == 0 { actions.accept(edit plant, "posting", pick) }

  // Places come free singly by a decline or new terms, and several at once by lapsing.
  for _ in 0..10 {
    name = one_of(edit rng, plant.model.line())
    if rng.below(4) == 0 { settle_any(edit plant, edit rng) }
    match rng.below(4) {
      0 => plant.now += 600
      1 => actions.accept(edit plant, "posting", name)
      2 => actions.decline(edit plant, "posting", name)
      else => {
        terms = Terms {
          ..any_terms(edit rng),
          stations: all_stations.filter(_ => rng.below(5) < 2),
        }

        actions.set_terms(edit plant, name, terms)
      }
    }

    if rng.below(3) == 0 { ask_late(edit plant, edit rng) }
    plant.catch_up()
    plant.check()
  }
}
