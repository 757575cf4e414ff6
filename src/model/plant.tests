// The service beside the model, which checks each change that it makes.
import error
import server/saved_state { Tx }
import ../answers
import ../offers { Offer }
import ../rotation
import ../state { State }
import ../workers { Station }
import ./calendar { moment }
import ./rules { Model, can_all_sit, cost, has_offer }

pub type Plant {
  pub state: State = State {},
  pub model: Model = Model {},
  pub now: Int,
  pub changes: Int = 0,
}

// Makes one change as the store does, so that one which fails saves nothing.
pub fn Plant.change(edit self, user: Str, act: fn(edit State, edit Tx) fails error.Error) {
  @changes += 1  // A fake change makes its ids from its time, so each gets its own millisecond.
  var after = copy @state, tx = saved_state.fake_tx(user, moment(@now) + 1ms * @changes, role: 1)
  act(edit after, edit tx) catch _ { return }
  saved_state.run_rules(@state, after, edit tx)
  expect tx.broken_rule is none

  before = replace(edit @state, after)
  for ((id, name), offer) in @state.offers.all().to_list() {
    was = before.offers.get((id, name))
    edit member = @model.members.get(name) else panic("that's a member")
    if (was?.status == :open and cost(offer) > 0) or member.charged.has(id) {
      member.charged[id] = cost(offer)
    }

    if was?.status == :open and cost(offer) > 0 {
      expect @model.is_eligible(before, name, id, offer.station)
    }
  }

  var offered = Map<Text, List<Text>>()
  for ((id, name), offer) in @state.offers.all().to_list() {
    if offer.status == :open and before.offers.get((id, name))?.status != :open {
      @check_turn(id, name, offer)
      offered.get_or_insert(id, []).push(name)
    }
  }

  for id, newcomers in offered {
    @check_chosen(id, newcomers.filter(name => not @state.offer((id, name)).is_pick))
    @check_listed(before, id, newcomers)
  }
}

// Workers are enrolled in the order of their names.
pub fn Plant.line(self) -> List<Text> {
  @model.members.keys().sorted_by(name => (@model.members[name].tally(), name[..]))
}

// Each in turn gets an offer exactly when they and all who were chosen before them can have
// separate vacant places. `offered` has those who were just offered a place, apart from picks.
fn Plant.check_chosen(self, id: Str, offered: [Text]) {
  var vacant = List<Station>()
  for need in @state.posting(id).needs {
    kept = @holders(id, need.station).count(name => {
      not offered.has(name) and not @is_overdue(@state.offer((id, name)))
    })

    vacant.grow_by(need.places - kept, need.station)
  }

  var chosen = List<Text>(), choices = List<List<Station>>()
  for name in @line() {
    if has_offer(@state, id, name) and not offered.has(name) { continue }
    choices.push(vacant.filter(station => @model.is_eligible(@state, name, id, station)))
    if can_all_sit(choices, vacant) { chosen.push(name) } else { _ = choices.pop() }
  }

  expect offered.sorted() == chosen.sorted()
}

// Someone without an offer is listed exactly when one of their stations goes to someone behind
// them.
fn Plant.check_listed(self, before: State, id: Str, offered: [Text]) {
  (line, crew) = (@line(), @state.posting(id).crew)
  for position, name in line {
    is_in_line =
      not has_offer(@state, id, name) and (crew is none or crew == @model.members[name].crew())
    gone_past = line[position + 1..]
      .filter(other => is_in_line and offered.has(other))
      .map(other => @state.offer((id, other)).station)
      .filter(station => @state.worker(name).terms.stations.has(station))

    if gone_past.is_empty() or before.skips.has((id, name)) {
      expect @state.skips.get((id, name)) == before.skips.get((id, name))
      continue
    }

    skip = @state.skips.get((id, name)) else panic("someone was passed over, and isn't listed")
    expect gone_past.has(skip.station)
    expect (skip.reason is :out_of_turn(_)) == @model.is_eligible(@state, name, id, skip.station)
  }
}

fn Plant.holders(self, id: Str, station: Station) -> List<Text> {
  @model.members.keys().filter(name => {
    @state.offers.get((id, name)) is some(offer)
      and offer.station == station
      and offer.status is :open | :accepted
  })
}

// Whoever was ahead of a new offer has had one too, or is on the stewards' list with good reason.
fn Plant.check_turn(self, id: Str, name: Str, offer: Offer) {
  for other in @model.members.keys() {
    is_ahead = (@model.members[other].tally(), other) < (@model.members[name].tally(), Text(name))
    if not is_ahead or has_offer(@state, id, other) { continue }

    skip = @state.skips.get((id, other))
    if @model.is_eligible(@state, other, id, offer.station) {
      expect offer.is_pick and skip?.reason is some(:out_of_turn(picks)) and picks.has(name)
    } else if @state.posting(id).crew is none
        and @state.worker(other).terms.stations.has(offer.station) {
      expect skip is not none
    }
  }
}

pub fn Plant.check(self) {
  for name, member in @model.members {
    expect @state.tally(name, @state.worker(name).stint()).minutes == member.tally()
  }

  for (id, posting) in @state.postings.all().to_list() {
    if posting.is_canceled or posting.hours.start <= @now { continue }
    for need in posting.needs {
      holders = @holders(id, need.station)
      expect holders.size <= need.places
      expect holders.all(name => @model.is_eligible(@state, name, id, need.station))

      // A place is only left vacant if there's nobody to ask.
      if holders.size < need.places {
        expect @model.members.keys().all(
          name => has_offer(@state, id, name)
            or not @model.is_eligible(@state, name, id, need.station)
        )
      }
    }
  }
}

fn Plant.is_overdue(self, offer: Offer) -> Bool {
  offer.status == :open and offer.answer_by <= moment(@now)
}

// Does what the background jobs would. They run side by side, so a retry can follow any lapse.
pub fn Plant.catch_up(edit self) {
  for key in @state.offers.all().keys() {
    if @is_overdue(@state.offer(key)) {
      @change("", (state, tx) => answers.lapse(edit state, edit tx, key))
      @retry(key.0)
    }
  }

  for id in @state.retries.all().keys() { @retry(id) }
}

fn Plant.retry(edit self, id: Str) {
  @change("", (state, tx) => rotation.fill(edit state, tx.now, id))
}
