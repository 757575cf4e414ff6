// The rules for who answers an offer, and for what a sign-up may answer.
part of state

fn check_answers(before: State, after: State, edit tx: Tx) {
  kept_own_answers = tx.keeps_rule(
    "only the worker accepts or declines, or their sign-up",
    after.has_only_own_answers(before, tx.user_id),
  )
  proved require kept_own_answers

  tx.guard_rule("a sign-up never accepts past its limit", after.accepts_within_limits(before))
  tx.guard_rule(
    "a sign-up never charges twice for declining a minute",
    after.declines_no_minute_twice(before),
  )
  tx.guard_rule(
    "a sign-up never accepts hours that were backed out of",
    after.heeds_backing_out(before),
  )
}

fn State.has_only_own_answers(self, before: State, user: Text) -> Bool {
  @offers.all_changes(before.offers, ((_, worker), old_offer, new_offer) => {
    offer = new_offer else return true
    if offer.by_signup and offer.is_new(old_offer) { return before.has_signed_for(worker, offer) }
    is_answer = offer.status is :accepted | :declined and offer.status != old_offer?.status
    not is_answer or worker == user
  })
}

// Whether the worker has a sign-up that gives this answer to these hours.
fn State.has_signed_for(self, worker_id: Str, offer: Offer) -> Bool {
  claim result == is_signed_for(@sheets.row(worker_id), offer.status, offer.hours)

  @signups_of(worker_id).any(signup => match signup.answer {
    :yes(_) => offer.status is :accepted and signup.hours.contains(offer.hours)
    :no => offer.status is :declined and signup.hours.overlaps(offer.hours)
  })
}

fn State.accepts_within_limits(self, before: State) -> Bool {
  @all_new_offers(before, ((_, worker), offer) => @is_within_limit(worker, offer))
}

// If a new offer is accepted, whether all that the worker has now taken is within that yes's limit.
fn State.is_within_limit(self, worker_id: Text, offer: Offer) -> Bool {
  offer.status is not :accepted or @signups_of(worker_id).all(signup => {
    :yes(some(limit)) = signup.answer else return true
    not signup.hours.contains(offer.hours) or @minutes_taken_in(worker_id, signup.hours) <= limit
  })
}

fn State.declines_no_minute_twice(self, before: State) -> Bool {
  @all_new_offers(before, (key, offer) => {
    offer.status is not :declined or @declines_during(key.1, offer.hours) == [key]
  })
}

fn State.heeds_backing_out(self, before: State) -> Bool {
  @all_new_offers(before, ((_, worker), offer) => {
    offer.status is not :accepted or not @has_backed_out(worker, offer.hours)
  })
}
