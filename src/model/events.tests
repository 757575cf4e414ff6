// Actions whose details are drawn at random, to suit the plant as it stands.
import random { Rng }
import ../offers { Timesheet }
import ../postings { Need }
import ./actions
import ./draws { about, any_answer_minutes, any_crew, hours_on, one_of, span }
import ./plant { Plant }

// Half of all leave begins about when some hours end, or ends about when they begin. They're the
// last posting's, or any that the worker has declined.
pub fn give_leave(edit plant: Plant, edit rng: Rng, name: Str) {
  length = about(edit rng, 1 + rng.below(30))
  var start = hours_on(edit rng, plant.now, rng.below(72))
  var terms = copy plant.model.members[name].terms
  if rng.below(2) == 0 and plant.model.postings.values().last() is some(posting) {
    declined = plant.model.offers.filter_map((key, offer) => {
      if key.1 == name and offer.status == :declined { some(offer.hours) } else { none }
    })

    hours = one_of(edit rng, declined + [posting.hours])
    start = one_of(edit rng, [Int(hours.end), hours.start - length]) + rng.below(3) - 1
  }

  terms.leave.insert(0, span(start, start + length))
  actions.set_terms(edit plant, name, terms)
}

pub fn post_any(edit plant: Plant, edit rng: Rng, id: Str) {
  from = hours_on(edit rng, plant.now, 1 + rng.below(one_of(edit rng, [72, 72, 72, 240])))
  hours = span(from, from + about(edit rng, 1 + rng.below(5)))
  var needs: List<Need> = [Need { station: "weld", places: 1 + rng.below(2) }]
  if rng.below(2) == 0 { needs.push(Need { station: "paint", places: 1 }) }

  var unpicked = plant.model.members.keys()
  rng.shuffle(edit unpicked)
  has_picks = rng.below(2) == 0
  for edit need in needs {
    for _ in 0..need.places {
      if has_picks and rng.below(2) == 0 { need.picks.push(unpicked.pop() else break) }
    }
  }

  (crew, answer_minutes) = (any_crew(edit rng), any_answer_minutes(edit rng, plant.model))
  actions.post(edit plant, id, hours, needs, answer_minutes, crew)
}

fn record_any(edit plant: Plant, edit rng: Rng, id: Str, name: Str) {
  hours = plant.model.postings[id].hours
  start = hours.start + about(edit rng, one_of(edit rng, [0, 0, 0, -1, -15]))
  end = max(start + 1, hours.end + about(edit rng, rng.below(6) - 2))
  worked = if rng.below(4) == 0 { none } else { some(span(start, end)) }
  timesheet = Timesheet { worked, is_excused: rng.below(2) == 0 }
  actions.record(edit plant, id, name, timesheet)
}

pub fn settle_any(edit plant: Plant, edit rng: Rng) {
  is_careless = rng.below(2) == 0
  keys = plant.model.skips.keys()
    .filter(((id, name)) => is_careless or plant.model.minutes_owed(id, name) > 0)
  if keys.is_empty() { return }

  (id, name) = one_of(edit rng, keys)
  actions.settle(edit plant, id, name)
}

// Most of these suit the offer and the time. The rest show what's refused.
pub fn act_on_offer(edit plant: Plant, edit rng: Rng) {
  is_careless = rng.below(6) == 0
  keys = plant.model.offers.keys().filter(
    key => is_careless or plant.model.offers[key].status is :open | :accepted | :recorded(_)
  )
  if keys.is_empty() { return }

  (id, name) = one_of(edit rng, keys)
  has_begun = plant.model.postings[id].hours.start <= plant.now
  is_timesheet = if is_careless { rng.below(3) == 0 } else { has_begun }
  if is_timesheet { return record_any(edit plant, edit rng, id, name) }

  match rng.below(10) {
    0 => actions.cancel(edit plant, id)
    1..=3 => actions.decline(edit plant, id, name)
    else => actions.accept(edit plant, id, name)
  }
}

// Someone asks for hours to come that they passed up, whether or not a place is vacant.
pub fn ask_late(edit plant: Plant, edit rng: Rng) {
  keys = plant.model.offers.filter_map((key, offer) => {
    if offer.status is :declined | :lapsed and plant.now <= offer.hours.start {
      some(key)
    } else {
      none
    }
  })

  if keys.is_empty() { return }
  (id, name) = one_of(edit rng, keys)
  actions.accept(edit plant, id, name)
}
