// The tests that only `State.rules` makes.
part of state

// Whether every offer of a posting that was edited passes `rule`.
fn State.all_under_edited_postings(
  self,
  before: State,
  rule: fn((Text, Text), Offer) -> Bool,
) -> Bool {
  @postings.all_changes(before.postings, (id, old_posting, _) => {
    old_posting is none or @offers.all().under(id).all(row => rule(row.key(), row.value()))
  })
}

fn State.matches_posting(self, id: Str, offer: Offer) -> Bool {
  @postings.read(id, posting => {
    offer.hours == posting.hours and posting.is_canceled == (offer.status is :canceled)
  }) else false
}

fn State.has_place_for(self, id: Str, offer: Offer) -> Bool {
  if not offer.holds_place() { return true }
  @postings.read(id, posting => {
    posting.needs.any(need => need.station == offer.station and @vacant_places(id, need) >= 0)
  }) else false
}

fn State.may_work_all(self, worker_id: Str, now: Moment) -> Bool {
  @offers_to_come(worker_id, now).all(((key, offer)) => @may_work(key, offer))
}

fn State.could_accept(
  self,
  key: (Text, Text),
  offer: Offer,
  station: Station,
  now: Moment,
) -> Bool {
  is_in_time = (offer.status is :open and now < offer.answer_by)
    or (offer.is_passed_up() and now < spans.moment_of(offer.hours.start))
  is_in_time and @may_work(key, Offer { ..offer, station })
}

// Whether the worker has a sign-up that gives this answer to these hours.
fn State.has_signed_for(self, worker_id: Str, offer: Offer) -> Bool {
  claim result == is_signed_for(@sheets.row(worker_id), offer.status, offer.hours)

  @signups_of(worker_id).any(signup => match signup.answer {
    :yes(_) => offer.status is :accepted and signup.hours.contains(offer.hours)
    :no => offer.status is :declined and signup.hours.overlaps(offer.hours)
  })
}

// If a new offer is accepted, whether all that the worker has now taken is within that yes's limit.
fn State.is_within_limit(self, worker_id: Text, offer: Offer) -> Bool {
  offer.status is not :accepted or @signups_of(worker_id).all(signup => {
    :yes(some(limit)) = signup.answer else return true
    not signup.hours.contains(offer.hours) or @minutes_taken_in(worker_id, signup.hours) <= limit
  })
}

// Whether no decline has come to overlap its worker's leave, by a change to either.
fn State.honors_leave(self, before: State) -> Bool {
  @offers.all_changes(before.offers, ((_, worker), _, offer) => {
    offer is not some(saved) or not @is_declined_on_leave(worker, saved)
  })
    and @workers.all_changes(before.workers, (id, was, worker) => {
      was?.terms.leave == worker?.terms.leave
        or @offers
          .all_by(it => it.worker)
          .under(id)
          .all(row => not @is_declined_on_leave(id, row.value()))
    })
}

fn State.is_declined_on_leave(self, worker_id: Str, offer: Offer) -> Bool {
  offer.status is :declined and @worker(worker_id).terms.leave.any(it => it.overlaps(offer.hours))
}

// If this stint's tally was carried, whether nothing has been left behind on the one before.
fn State.is_carried_whole(self, worker_id: Str, stint: Int) -> Bool {
  tally = @tallies.get((worker_id, stint)) else return true
  not tally.is_carried or @tallies.get((worker_id, stint - 1))?.minutes == tally.starting_minutes
}

// Whether a posting is full, is past filling, or is going to be tried again.
fn State.is_in_hand(self, id: Str, now: Moment) -> Bool {
  if @retries.has(id) { return true }
  @postings.read(id, posting => {
    posting.is_canceled
      or now >= spans.moment_of(posting.hours.start)
      or posting.needs.all(need => @vacant_places(id, need) <= 0)
  }) else true
}

// Whether everyone is listed whose offer has just lapsed, or whose station has just gone to someone
// behind them. This builds no line, so it also covers offers that rotation.stet didn't make.
fn State.lists_all_passed_over(self, before: State) -> Bool {
  var reached = Map<Text, Map<Text, Rank>>()  // the last to be offered each station of each posting
  lists_lapsed = @offers.all_changes(before.offers, ((id, worker), old_offer, offer) => {
    if offer is some(made) and made.is_new(old_offer) {
      charged = @rank(worker)
      rank = Rank { ..charged, tally: charged.tally - made.charge() }  // as it was in the line
      edit last = reached.get_or_insert(id, Map()).get_or_insert(made.station, rank)
      if last < rank { last = rank }
    }

    offer?.status is not some(:lapsed) or @skips.has((id, worker))
  })

  lists_lapsed and reached.all((id, stations) => @lists_all_ahead_of(id, stations))
}

fn State.lists_all_ahead_of(self, id: Str, reached: Map<Text, Rank>) -> Bool {
  crew = @posting(id).crew
  furthest = reached.values().max() else return true

  // A worker's row is slow to read, so it's left until their tally and the list can't clear them.
  @tallies.all().all(row => {
    (worker_id, _) = row.key()
    if row.value().minutes > furthest.tally { return true }
    if @skips.has((id, worker_id)) or @has_had_turn(id, worker_id) { return true }

    worker = @worker(worker_id)
    rank = Rank { tally: @tally(worker_id, worker.stint()).minutes, seniority: worker.seniority }
    worker.has_left
      or (crew is not none and crew != worker.crew)
      or worker.terms.stations.all(
        station => reached.get(station) is not some(last) or last <= rank
      )
  })
}
