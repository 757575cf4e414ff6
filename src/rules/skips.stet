// The rules for the stewards' list.
part of state

fn check_stewards_list(before: State, after: State, edit tx: Tx) {
  kept_skips_stay =
    tx.keeps_rule("nobody is taken off the stewards' list", after.removes_no_skip(before))
  proved require kept_skips_stay

  kept_only_settled = tx.keeps_rule(
    "a skip only changes when a steward settles it",
    after.edits_skips_only_to_settle(before, tx.user_id),
  )
  proved require kept_only_settled

  kept_others_settle = tx.keeps_rule(
    "nobody settles their own debt",
    after.settles_only_for_others(before, tx.user_id),
  )
  proved require kept_others_settle

  tx.guard_rule(
    "whoever is passed over is on the stewards' list",
    after.lists_all_passed_over(before),
  )
}

fn State.removes_no_skip(self, before: State) -> Bool {
  @skips.all_changes(before.skips, (_, _, skip) => skip is not none)
}

fn State.edits_skips_only_to_settle(self, before: State, user: Text) -> Bool {
  @skips.all_changes(before.skips, (_, old_skip, new_skip) => {
    (some(was), some(skip)) = (old_skip, new_skip) else return true
    skip == Skip { ..was, settlement: skip.settlement }
      and was.settlement is none
      and before.people.get(user) is some(person)
      and person.roles.has(:steward)
  })
}

// Settling is the only change to an entry.
fn State.settles_only_for_others(self, before: State, user: Text) -> Bool {
  @skips.all_changes(before.skips, ((_, worker), old_skip, _) => old_skip is none or worker != user)
}

// Whether everyone is listed whose offer has just lapsed, or whose station has just gone to someone
// behind them. This builds no line, so it also covers offers that rotation.stet didn't make.
fn State.lists_all_passed_over(self, before: State) -> Bool {
  var reached = Map<Text, Map<Text, Rank>>()  // the last to be offered each station of each posting
  lists_lapsed = @offers.all_changes(before.offers, ((id, worker), old_offer, offer) => {
    if offer is some(made) and made.is_new(old_offer) {
      charged = @rank(worker)
      rank = Rank { ..charged, tally: charged.tally - made.charge() }  // as it was in the line
      edit last = reached.get_or_insert(id, Map()).get_or_insert(made.station, rank)
      if last < rank { last = rank }
    }

    offer?.status is not some(:lapsed) or @skips.has((id, worker))
  })

  lists_lapsed and reached.all((id, stations) => @lists_all_ahead_of(id, stations))
}

fn State.lists_all_ahead_of(self, id: Str, reached: Map<Text, Rank>) -> Bool {
  crew = @posting(id).crew
  furthest = reached.values().max() else return true

  // A worker's row is slow to read, so it's left until their tally and the list can't clear them.
  @tallies.all().all(row => {
    (worker_id, _) = row.key()
    if row.value().minutes > furthest.tally { return true }
    if @skips.has((id, worker_id)) or @has_had_turn(id, worker_id) { return true }

    worker = @worker(worker_id)
    rank = Rank { tally: @tally(worker_id, worker.stint()).minutes, seniority: worker.seniority }
    worker.has_left
      or (crew is not none and crew != worker.crew)
      or worker.terms.stations.all(
        station => reached.get(station) is not some(last) or last <= rank
      )
  })
}
