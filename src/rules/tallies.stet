// The rules for tallies and their charges.
part of state

fn check_tallies(before: State, after: State, edit tx: Tx) {
  kept_tallies =
    tx.keeps_rule("a tally is its starting value plus its charges", after.tallies_add_up(before))
  proved require kept_tallies

  kept_history =
    tx.keeps_rule("a charge or a starting value never changes", after.keeps_history(before))
  proved require kept_history

  tx.guard_rule(
    "a carried tally starts where the one before it stays",
    after.carries_tallies_whole(before),
  )
  tx.guard_rule("an offer's charges add up to what it costs", after.charges_match_offers(before))
}

fn State.tallies_add_up(self, before: State) -> Bool {
  @charges.totals_match(
    before.charges,
    key: charge => (charge.worker, charge.stint),
    amount: charge => charge.minutes,
    totals: @tallies,
    totals_before: before.tallies,
    total: tally => tally.minutes - tally.starting_minutes,
  )
}

fn State.keeps_history(self, before: State) -> Bool {
  @charges.all_old_rows(before.charges, _ => false)
    and @tallies.all_changes(before.tallies, (_, old_tally, new_tally) => {
      was = old_tally else return true
      new_tally is some(tally)
        and tally.starting_minutes == was.starting_minutes
        and tally.is_carried == was.is_carried
    })
}

fn State.carries_tallies_whole(self, before: State) -> Bool {
  @tallies.all_changes(before.tallies, ((worker, stint), _, _) => {
    @is_carried_whole(worker, stint) and @is_carried_whole(worker, stint + 1)
  })
}

// If this stint's tally was carried, whether nothing has been left behind on the one before.
fn State.is_carried_whole(self, worker_id: Str, stint: Int) -> Bool {
  tally = @tallies.get((worker_id, stint)) else return true
  not tally.is_carried or @tallies.get((worker_id, stint - 1))?.minutes == tally.starting_minutes
}

fn State.charges_match_offers(self, before: State) -> Bool {
  @charges.totals_match(
    before.charges,
    key: charge => (charge.posting, charge.worker),
    amount: charge => charge.minutes,
    totals: @offers,
    totals_before: before.offers,
    total: offer => offer.charge(),
  )
}
