// The service beside the model, which checks each change that it makes.
import error
import server/saved_state { Tx }
import ../answers
import ../debts
import ../offers { Offer }
import ../rotation
import ../skips { Reason, Skip }
import ../state { Person, State, office_role }
import ../workers { Station }
import ./calendar { moment }
import ./rules { Model, can_all_sit }

pub type Plant {
  pub state: State = with_steward(),
  pub model: Model = Model {},
  pub now: Int,
  pub changes: Int = 0,
}

fn with_steward() -> State {
  var state = State {}
  state.people.insert("stu", Person { name: "stu", roles: [:steward] })
  state
}

// The time of the next change. A fake change makes its ids from its time, so each gets its own
// millisecond.
pub fn Plant.clock(self) -> Moment { moment(@now) + 1ms * @changes }

// Has the service make a change that the model has just made, or refuse one that it refused. The
// service may seat new offers in any way that the rules allow, so the model takes those from it.
pub fn Plant.change(
  edit self,
  user: Str,
  act: fn(edit State, edit Tx) fails error.Error,
  is_allowed: Bool = true,
) {
  before = copy @state
  var tx = saved_state.fake_tx(user, @clock(), role: if user == "office" { office_role } else { 0 })
  act(edit @state, edit tx) catch _ {
    expect not is_allowed
    @state = before
    return
  }

  expect is_allowed
  saved_state.run_rules(before, @state, edit tx)
  expect tx.broken_rule is none

  var offered = Map<Text, List<Text>>()
  for ((id, name), offer) in @state.offers.all().to_list() {
    if offer.status is not (:withdrawn | :canceled) and not @model.has_offer(id, name) {
      @add_offer(id, name, offer.station)
      offered.get_or_insert(id, []).push(name)
    }
  }

  // The model judges turns while the new offers are still open, and only then answers them.
  for id, newcomers in offered {
    for name in newcomers { @check_turn(id, name, @model.offers[(id, name)]) }
    @check_chosen(id, newcomers.filter(name => not @model.offers[(id, name)].is_pick))
    @list_passed_over(id, newcomers)
    for name in newcomers { @answer_at_once(id, name) }
  }

  expect @state.offers.all().to_map() == @model.offers
  expect @state.skips.all().to_map() == @model.skips
  @changes += 1
}

fn Plant.add_offer(edit self, id: Text, name: Text, station: Station) {
  expect @model.can_be_asked(name, id, station)
  posting = @model.postings[id]
  expect not posting.is_canceled and @now < posting.hours.start
  @model.offers[(id, name)] = Offer {
    station,
    hours: posting.hours,
    offered_at: @clock(),
    answer_by: min(@clock() + 1m * posting.answer_minutes, moment(posting.hours.start)),
    is_pick: @model.offer(id, name) is none
      and posting.needs.any(need => need.station == station and need.picks.has(name)),
  }
}

fn Plant.answer_at_once(edit self, id: Text, name: Text) {
  status = @model.first_status(name, id)
  if status == :open { return }
  @model.set_status(id, name, status)
  if status == :lapsed {
    return @list(id, name, @model.offers[(id, name)].station, :no_answer)
  }

  @model.offers[(id, name)].by_signup = true
}

// Each in turn gets an offer exactly when they and all who took places before them can have
// separate vacant places. `offered` has those who were just offered a place, apart from picks.
fn Plant.check_chosen(self, id: Text, offered: [Text]) {
  var vacant = List<Station>()
  for need in @model.postings[id].needs {
    expect need.picks.all(pick => @model.offer(id, pick) is not none)
    kept = @model.holders(id, need.station).count(name => {
      not offered.has(name) and not @is_overdue(@model.offers[(id, name)])
    })

    vacant.grow_by(need.places - kept, need.station)
  }

  waiting = @model.line().filter(name => offered.has(name) or not @model.has_offer(id, name))
  expect offered.sorted() == @chosen_from(waiting, id, vacant).sorted()

  // Someone who takes up no place is offered a station where they'd have fitted.
  var choices = List<List<Station>>()
  for name in waiting {
    if not offered.has(name) { continue }
    if @model.takes_a_place(name, id) {
      choices.push(vacant.filter(station => @model.is_eligible(name, id, station)))
    } else {
      expect can_all_sit(choices + [List.filled(1, @model.offers[(id, name)].station)], vacant)
    }
  }
}

fn Plant.chosen_from(self, line: [Text], id: Text, vacant: [Station]) -> List<Text> {
  var chosen = List<Text>(), choices = List<List<Station>>()
  for name in line {
    choices.push(vacant.filter(station => @model.can_be_asked(name, id, station)))
    has_turn = can_all_sit(choices, vacant)
    if has_turn { chosen.push(name) }
    if not has_turn or not @model.takes_a_place(name, id) { _ = choices.pop() }
  }

  chosen
}

// Someone without an offer is listed exactly when one of their stations goes to someone behind
// them, or a pick is behind them and they'd have had an offer if the posting had no picks. Someone
// whose offer is about to lapse is listed here if a new pick behind them has one of their stations.
fn Plant.list_passed_over(edit self, id: Text, offered: [Text]) {
  (line, crew) = (@model.line(), @model.postings[id].crew)
  needs = @model.postings[id].needs
  new_picks = offered.filter(name => @model.offers[(id, name)].is_pick)
  places = needs.flat_map(need => List.filled(need.places, need.station))
  due = if new_picks.is_empty() { List<Text>() } else { @chosen_from(line, id, places) }
  for position, name in line {
    member = @model.members[name]
    is_in_line = not @model.has_offer(id, name) and (crew is none or crew == member.crew())
    is_lapsing = offered.has(name) and @model.first_status(name, id) == :lapsed
    gone_to = line[position + 1..].filter(other => {
      has_their_station =
        offered.has(other) and member.terms.stations.has(@model.offers[(id, other)].station)
      if is_lapsing { return has_their_station and new_picks.has(other) }
      is_in_line and (has_their_station or (new_picks.has(other) and due.has(name)))
    })

    if gone_to.is_empty() or @model.skips.has((id, name)) { continue }

    // The service may name any of their stations that went past them, or else any that's posted.
    skip = @state.skips.get((id, name)) else panic("someone was passed over, and isn't listed")
    gone_past = gone_to
      .map(other => @model.offers[(id, other)].station)
      .filter(station => member.terms.stations.has(station))
    expect member.terms.stations.has(skip.station) and places.has(skip.station)
    expect gone_past.is_empty() or gone_past.has(skip.station)
    picks = needs.flat_map(need => need.picks).filter(pick => gone_to.has(pick))
    @list(id, name, skip.station, match @model.obstacle(name, id, skip.station) {
      some(obstacle) => :ineligible(obstacle)
      none if @model.first_status(name, id) == :declined => :said_no
      none => :out_of_turn(picks)
    })
  }
}

fn Plant.list(edit self, id: Text, name: Text, station: Station, reason: Reason) {
  if @model.skips.has((id, name)) { return }
  @model.skips[(id, name)] = Skip { station, reason, tally: @model.tally(name), at: @clock() }
}

// Whoever was ahead of a new offer has had one too, or is on the stewards' list with good reason.
fn Plant.check_turn(self, id: Str, name: Str, offer: Offer) {
  for other in @model.line() {
    if other == name { return }
    if @model.has_offer(id, other) { continue }

    skip = @state.skips.get((id, other))
    if @model.can_be_asked(other, id, offer.station) {
      expect offer.is_pick
      if @model.first_status(other, id) == :declined {
        expect skip?.reason is some(:said_no)
      } else {
        expect skip?.reason is some(:out_of_turn(picks)) and picks.has(name)
      }
    } else if @model.postings[id].crew is none
        and @model.members[other].terms.stations.has(offer.station) {
      expect skip is not none
    }
  }
}

pub fn Plant.check(self) {
  for name, member in @model.members {
    expect @state.rank(name).tally == @model.tally(name)
    for stint in 0..member.stints.size {
      expect @state.tally(name, stint).minutes == @model.tally_of(name, stint)
    }
  }

  for (id, name), skip in @model.skips {
    expect debts.minutes_owed(@state, (id, name), skip) == @model.minutes_owed(id, name)
  }

  @check_debts()
  for id, posting in @model.postings {
    if posting.is_canceled or posting.hours.start <= @now { continue }
    for need in posting.needs {
      holders = @model.holders(id, need.station)
      expect holders.size <= need.places
      expect holders.all(name => @model.is_eligible(name, id, need.station))

      // A place is only left vacant if there's nobody to ask.
      if holders.size < need.places {
        expect @model.members.keys().all(
          name => @model.has_offer(id, name) or not @model.can_be_asked(name, id, need.station)
        )
      }
    }
  }
}

// The pages have each debt once, from the last key to the first. Every page but the last is full.
fn Plant.check_debts(self) {
  owed = @model.skips.keys().filter(((id, name)) => @model.minutes_owed(id, name) > 0)
  var left = owed.sorted().reversed(), from = ""
  limit = 1 + @changes % 3
  loop {
    page = debts.page(@state, from, limit)
    expect page.items == left.first_items(limit)
    left.remove_range(0, page.items.size)
    expect (page.next is none) == left.is_empty()
    from = page.next else return
  }
}

// An offer that gives no time to answer is only open until the model has read the worker's sheet.
fn Plant.is_overdue(self, offer: Offer) -> Bool {
  offer.status == :open and offer.offered_at < offer.answer_by <= @clock()
}

// Does what the background jobs would. They run side by side, so a retry can follow any lapse.
pub fn Plant.catch_up(edit self) {
  for key in @model.offers.keys() {
    if not @is_overdue(@model.offers[key]) { continue }
    for (id, name), offer in copy @model.offers {
      if id != key.0 or not @is_overdue(offer) { continue }
      @model.set_status(id, name, :lapsed)
      @list(id, name, offer.station, :no_answer)
    }

    @change("", (state, tx) => answers.lapse(edit state, edit tx, key))
    if @state.retries.has(key.0) { @retry(key.0) }
  }

  for id in @state.retries.all().keys() { @retry(id) }
}

fn Plant.retry(edit self, id: Str) {
  @change("", (state, tx) => rotation.fill(edit state, edit tx, id))
}
