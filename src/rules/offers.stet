// The rules for an offer's hours, its steps and its place.
part of state

// ## Hours

fn check_hours(before: State, after: State, edit tx: Tx) {
  tx.guard_rule("no offer or duty is over a day long", after.saves_short_offers(before))
  tx.guard_rule(
    "an offer has its posting's hours, and is canceled with it",
    after.offers_match_postings(before),
  )
}

fn State.saves_short_offers(self, before: State) -> Bool {
  @all_saved_offers(before, (_, offer) => {
    max(offer.hours.minutes(), offer.duty()?.minutes() else 0) <= day
  })
}

fn State.offers_match_postings(self, before: State) -> Bool {
  @all_saved_offers(before, ((id, _), offer) => @matches_posting(id, offer))
    and @all_under_edited_postings(before, ((id, _), offer) => @matches_posting(id, offer))
}

fn State.matches_posting(self, id: Str, offer: Offer) -> Bool {
  @postings.read(id, posting => {
    offer.hours == posting.hours and posting.is_canceled == (offer.status is :canceled)
  }) else false
}

// ## Steps

fn check_steps(before: State, after: State, edit tx: Tx) {
  kept_others_record = tx.keeps_rule(
    "nobody records their own timesheet",
    after.records_only_for_others(before, tx.user_id),
  )
  proved require kept_others_record

  tx.guard_rule(
    "an offer begins open or as the sheet has it, keeps its terms and takes only allowed steps",
    after.takes_allowed_steps(before),
  )
}

fn State.takes_allowed_steps(self, before: State) -> Bool {
  @offers.all_changes(before.offers, (_, old_offer, new_offer) => {
    new_offer is some(offer) and offer.can_follow(old_offer)
  })
}

fn State.records_only_for_others(self, before: State, user: Text) -> Bool {
  @offers.all_changes(before.offers, ((_, worker), _, offer) => {
    offer?.status is not some(:recorded(_)) or worker != user
  })
}

// ## Places

fn check_places(before: State, after: State, edit tx: Tx) {
  tx.guard_rule("a place is never promised to two people", after.promises_no_place_twice(before))
  tx.guard_rule("a vacant place is tried again", after.retries_vacant_places(before, tx.now))
}

fn State.promises_no_place_twice(self, before: State) -> Bool {
  @all_saved_offers(before, ((id, _), offer) => @has_place_for(id, offer))
    and @all_under_edited_postings(before, ((id, _), offer) => @has_place_for(id, offer))
}

fn State.has_place_for(self, id: Str, offer: Offer) -> Bool {
  if not offer.holds_place() { return true }
  @postings.read(id, posting => {
    posting.needs.any(need => need.station == offer.station and @vacant_places(id, need) >= 0)
  }) else false
}

fn State.retries_vacant_places(self, before: State, now: Moment) -> Bool {
  @offers.all_changes(before.offers, ((id, _), old_offer, new_offer) => {
    old_offer?.holds_place() != true or new_offer?.holds_place() == true or @is_in_hand(id, now)
  })
    and @postings.all_changes(before.postings, (id, _, _) => @is_in_hand(id, now))
    and @retries.all_changes(before.retries, (id, _, _) => @is_in_hand(id, now))
}

// Whether a posting is full, is past filling, or is going to be tried again.
fn State.is_in_hand(self, id: Str, now: Moment) -> Bool {
  if @retries.has(id) { return true }
  @postings.read(id, posting => {
    posting.is_canceled
      or now >= spans.moment_of(posting.hours.start)
      or posting.needs.all(need => @vacant_places(id, need) <= 0)
  }) else true
}
