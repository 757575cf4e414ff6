// The rules that keep workers from hours that they may not work, and from being charged for them.
part of state

fn check_eligibility(before: State, after: State, edit tx: Tx) {
  tx.guard_rule(
    "nobody is offered hours that they may not work",
    after.offers_only_to_eligible(before),
  )
  tx.guard_rule(
    "no offer stands once it can't be worked",
    after.leaves_nothing_unworkable(before, tx.now),
  )
  tx.guard_rule(
    "nobody is charged for an offer that they couldn't accept",
    after.charges_only_eligible(before, tx.now),
  )
  tx.guard_rule(
    "a place is only taken late if it can still be worked",
    after.late_takers_are_eligible(before, tx.now),
  )
  tx.guard_rule("nobody is charged for declining hours in their leave", after.honors_leave(before))
  tx.guard_rule(
    "a decline is only withdrawn for leave",
    after.withdraws_declines_only_for_leave(before),
  )
}

fn State.offers_only_to_eligible(self, before: State) -> Bool {
  @all_new_offers(before, (key, offer) => @may_work(key, offer))
}

fn State.leaves_nothing_unworkable(self, before: State, now: Moment) -> Bool {
  @workers.all_changes(before.workers, (id, _, _) => @may_work_all(id, now))
    and @all_saved_offers(before, ((_, worker), offer) => {
      offer.status is not :recorded(_) or @may_work_all(worker, now)
    })
    and @all_under_edited_postings(before, (key, offer) => {
      not offer.is_to_come(now) or @may_work(key, offer)
    })
}

fn State.may_work_all(self, worker_id: Str, now: Moment) -> Bool {
  @offers_to_come(worker_id, now).all(((key, offer)) => @may_work(key, offer))
}

// A new offer's eligibility is left to `offers_only_to_eligible`.
fn State.charges_only_eligible(self, before: State, now: Moment) -> Bool {
  @offers.all_changes(before.offers, (key, old_offer, new_offer) => {
    offer = new_offer else return true
    offer.charge() <= (old_offer?.charge() else 0)
      or (offer.is_new(old_offer) and now < spans.moment_of(offer.hours.start))
      or (old_offer is some(was)
        and (was.is_taken() or before.could_accept(key, was, offer.station, now)))
  })
}

// This holds whether or not a tally moves.
fn State.late_takers_are_eligible(self, before: State, now: Moment) -> Bool {
  @offers.all_changes(before.offers, (key, old_offer, new_offer) => {
    (some(was), some(offer)) = (old_offer, new_offer) else return true
    not (was.is_passed_up() and offer.is_taken()) or @could_accept(key, was, offer.station, now)
  })
}

fn State.could_accept(
  self,
  key: (Text, Text),
  offer: Offer,
  station: Station,
  now: Moment,
) -> Bool {
  is_in_time = (offer.status is :open and now < offer.answer_by)
    or (offer.is_passed_up() and now < spans.moment_of(offer.hours.start))
  is_in_time and @may_work(key, Offer { ..offer, station })
}

// ## Leave

// Whether no decline has come to overlap its worker's leave, by a change to either.
fn State.honors_leave(self, before: State) -> Bool {
  @all_saved_offers(before, ((_, worker), offer) => not @is_declined_on_leave(worker, offer))
    and @workers.all_changes(before.workers, (id, was, worker) => {
      was?.terms.leave == worker?.terms.leave
        or @offers
          .all_by(it => it.worker)
          .under(id)
          .all(row => not @is_declined_on_leave(id, row.value()))
    })
}

fn State.withdraws_declines_only_for_leave(self, before: State) -> Bool {
  @offers.all_changes(before.offers, ((_, worker), old_offer, new_offer) => {
    new_offer?.status is not some(:withdrawn)
      or old_offer is not some(was)
      or was.status is not :declined
      or @is_declined_on_leave(worker, was)
  })
}

fn State.is_declined_on_leave(self, worker_id: Str, offer: Offer) -> Bool {
  offer.status is :declined and @worker(worker_id).terms.leave.any(it => it.overlaps(offer.hours))
}
