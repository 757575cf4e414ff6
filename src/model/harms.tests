// What must never happen to a worker. The model checks each step of these too, but what they expect
// doesn't come from it.
import random { Rng }
import ../debts
import ../postings { Need }
import ../signups { Signup }
import ../spans { Span }
import ../timetable { Crew }
import ../workers { Station, Terms }
import ./actions
import ./calendar { spring }
import ./draws { about, any_terms, hours_on, one_of, span, stations }
import ./events { act_on_offer, give_leave, post_any }
import ./plant { Plant }

// A plant whose workers are in line in the order of their names, and can all work on Sunday.
fn sunday_plant(edit rng: Rng, size: Int) -> Plant {
  var plant = Plant { now: 1440 * (spring - 5) }
  actions.start(edit plant)
  for number in 0..size {
    terms = Terms { ..any_terms(edit rng), cap_minutes: 1200, rest_minutes: 660 }
    actions.enroll(edit plant, "worker {number}", :day, terms, number)
  }

  plant
}

const sunday_noon = spring * 1440 + 12 * 60

fn say_yes(edit plant: Plant, name: Str) {
  actions.sign_up(edit plant, name, [
    Signup { hours: span(spring * 1440, (spring + 2) * 1440), answer: :yes(none) },
  ])
}

fn can_do(plant: Plant, name: Str, station: Station) -> Bool {
  plant.state.worker(name).terms.stations.has(station)
}

test "whoever had no time to answer is owed for a pick behind them, until they take the hours" {
  var rng = random.new(each(0..100)), plant = sunday_plant(edit rng, 7)
  line = plant.model.line()
  var needs = stations.map(station => Need { station, places: 1 + rng.below(3) })
  var silent = List<Text>()
  for name in line {
    if rng.below(2) == 0 {
      silent.push(name)
      continue
    }

    say_yes(edit plant, name)
    edit need = needs[rng.below(needs.size)]
    if can_do(plant, name, need.station) and need.picks.size < need.places and rng.below(2) == 0 {
      need.picks.push(name)
    }
  }

  actions.post(edit plant, "p", span(sunday_noon, sunday_noon + 240), needs, 0)
  for _ in 0..20 {
    for name in silent {
      is_jumped = needs.any(
        need => can_do(plant, name, need.station) and need.picks.any(pick => {
          name < pick and plant.state.offer(("p", pick)).status == :accepted
        })
      )

      key = (Text("p"), name)
      if is_jumped {
        expect debts.minutes_owed(plant.state, key, plant.state.skip(key)) == 240
      }
    }

    name = one_of(edit rng, line)
    if rng.below(2) == 0 {
      actions.decline(edit plant, "p", name)
    } else {
      actions.accept(edit plant, "p", name)
    }

    if plant.state.offers.get(("p", name))?.status == some(:accepted) {
      silent.retain(other => other != name)
    }

    plant.catch_up()
    plant.check()
  }
}

test "once everyone has asked late, a station is only empty if all who could work it have places" {
  var rng = random.new(each(0..100)), plant = sunday_plant(edit rng, 2 + rng.below(5))
  var needs = stations.map(station => Need { station, places: 1 + rng.below(3) })
  rng.shuffle(edit needs)
  actions.post(edit plant, "p", span(sunday_noon, sunday_noon + 240), needs, each(0, 60))

  // They all pass it up, and some are then trained for other stations.
  var line = plant.model.line()
  while plant.model.offers.any((_, offer) => offer.status == :open) {
    if rng.below(4) == 0 {
      plant.now += 61
    } else {
      actions.decline(edit plant, "p", one_of(edit rng, line))
    }

    plant.catch_up()
  }

  rng.shuffle(edit line)
  for name in line {
    terms = Terms { ..plant.state.worker(name).terms, stations: any_terms(edit rng).stations }
    if rng.below(3) == 0 { actions.set_terms(edit plant, name, terms) }
    actions.accept(edit plant, "p", name)
    plant.check()
  }

  for name in line {
    offer = plant.state.offer(("p", name))
    if offer.status == :accepted {
      expect can_do(plant, name, offer.station)
    } else {
      expect needs.all(need => {
        plant.state.vacant_places("p", need) == 0 or not can_do(plant, name, need.station)
      })
    }
  }
}

test "a worker who backs out of whatever their yes accepts is charged for no minute twice" {
  var rng = random.new(each(0..100)), plant = sunday_plant(edit rng, 1 + rng.below(3))
  line = plant.model.line()
  for name in line { say_yes(edit plant, name) }

  var charged = List<(Text, Span)>()
  for step in 0..12 {
    start = sunday_noon + about(edit rng, rng.below(6))
    hours = span(start, start + about(edit rng, 1 + rng.below(3)))
    needs = [Need { station: one_of(edit rng, stations), places: 1 + rng.below(2) }]
    actions.post(edit plant, "posting {step}", hours, needs, one_of(edit rng, [0, 60]))

    // Sometimes they wait, so that a posting finds them busy and is left to a retry.
    if rng.below(2) == 0 { continue }
    while plant.model.offers.keys().first_where(key => plant.model.offers[key].status == :accepted)
        is some((id, name)) {
      taken = plant.model.postings[id].hours
      expect not charged.any(((other, earlier)) => other == name and earlier.overlaps(taken))
      charged.push((name, taken))
      actions.decline(edit plant, id, name)
      plant.catch_up()
    }

    plant.check()
  }
}

test "a worker who only moves between empty crews stands at just what their offers cost" {
  var rng = random.new(each(0..60)), plant = sunday_plant(edit rng, 1)
  name = plant.model.line()[0]
  for step in 0..60 {
    match rng.below(10) {
      0..=2 => post_any(edit plant, edit rng, "posting {step}")
      3 => plant.now = hours_on(edit rng, plant.now, 1 + rng.below(24))
      4 | 5 => actions.transfer(edit plant, name, one_of(edit rng, Crew.all))
      6 => give_leave(edit plant, edit rng, name)
      else => act_on_offer(edit plant, edit rng)
    }

    plant.catch_up()
    expect plant.state.rank(name).tally == plant.state.offers.all().values().sum(it => it.charge())
  }
}
