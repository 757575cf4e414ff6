// The stored data, and the rules that every change has to follow.
part first_answers, overtime, rule_checks

import server/saved_state { Tx }
import server/store
import ./cap
import ./eligibility { Obstacle }
import ./offers { Offer, OfferIndexes, Status }
import ./postings { Need, Posting, PostingIndexes, RetryIndexes }
import ./signups { Sheet, Signup }
import ./skips { Skip, SkipIndexes }
import ./spans { Span, day, week }
import ./tallies { Charge, Rank, Tally }
import ./timetable { Shift, Timetable }
import ./workers { Station, Worker, WorkerIndexes }

// The role of the plant office's account, which enrolls people and sets their terms.
pub const office_role = 1

pub type Role = supervisor | steward
pub type Roles = List<Role> where it.size <= 2

// Someone with an account. A steward or a supervisor may be a worker too.
pub data Person { name: Text, roles: Roles }

pub type State {
  // These three are by account id.
  pub people: store.Table<Text, Person> = store.Table(),
  pub workers: store.Table<Text, Worker, store.InMemory, WorkerIndexes> = store.Table(),
  pub sheets: store.Table<Text, Sheet> = store.Table(),

  pub tallies: store.Table<(Text, Int), Tally> = store.Table(),    // by worker and stint
  pub charges: store.Table<(Text, Text), Charge> = store.Table(),  // by worker and id
  pub postings: store.Table<Text, Posting, store.InMemory, PostingIndexes> = store.Table(),
  pub retries: store.Table<Text, Moment, store.InMemory, RetryIndexes> = store.Table(),

  // These two are by posting and worker.
  pub offers: store.Table<(Text, Text), Offer, store.InMemory, OfferIndexes> = store.Table(),
  pub skips: store.Table<(Text, Text), Skip, store.InMemory, SkipIndexes> = store.Table(),

  pub timetable: Timetable? = none,  // as of the last start
}

pub State is store.Tables

pub const database = saved_state.Database<State>.new()

pub State is saved_state.Stored {
  keeps_members = true

  fn rules(before: State, after: State, edit tx: Tx) {
    // A new table won't compile until it's listed here.
    State {
      people,
      workers,
      sheets,
      tallies,
      charges,
      postings,
      retries,
      offers,
      skips,
      timetable: _,
    } = after

    only_the_office = tx.role >= office_role
      or (people.all_changes(before.people, (_, _, _) => false)
        and workers.all_changes(before.workers, (_, _, _) => false))
    tx.guard_rule("only the office sets roles and terms", only_the_office)

    own_sheets = sheets.all_changes(before.sheets, (worker, _, _) => worker == tx.user_id)
    kept_own_sheets = tx.keeps_rule("only the worker changes their sign-ups", own_sheets)
    proved require kept_own_sheets

    short_duties = offers.all_changes(before.offers, (_, _, offer) => {
      offer is not some(saved) or max(saved.hours.minutes(), saved.duty()?.minutes() else 0) <= day
    })

    tx.guard_rule("no offer or duty is over a day long", short_duties)

    offers_match = offers.all_changes(before.offers, ((id, _), _, offer) => {
      offer is not some(saved) or after.matches_posting(id, saved)
    })
      and after.all_under_edited_postings(
        before,
        ((id, _), offer) => after.matches_posting(id, offer),
      )

    tx.guard_rule("an offer has its posting's hours, and is canceled with it", offers_match)

    only_if_eligible = offers.all_changes(before.offers, (key, old_offer, offer) => {
      offer is not some(made) or not made.is_new(old_offer) or after.may_work(key, made)
    })

    tx.guard_rule("nobody is offered hours that they may not work", only_if_eligible)

    still_eligible = workers.all_changes(
      before.workers,
      (id, _, _) => after.may_work_all(id, tx.now),
    )
      and offers.all_changes(before.offers, ((_, worker), _, offer) => {
        offer?.status is not some(:recorded(_)) or after.may_work_all(worker, tx.now)
      })
      and after.all_under_edited_postings(before, (key, offer) => {
        not offer.is_to_come(tx.now) or after.may_work(key, offer)
      })

    tx.guard_rule("no offer stands once it can't be worked", still_eligible)

    // A new offer's eligibility has been tested above.
    charged_if_eligible = offers.all_changes(before.offers, (key, old_offer, new_offer) => {
      offer = new_offer else return true
      offer.charge() <= (old_offer?.charge() else 0)
        or (offer.is_new(old_offer) and tx.now < spans.moment_of(offer.hours.start))
        or (old_offer is some(was)
          and (was.is_taken() or before.could_accept(key, was, offer.station, tx.now)))
    })

    tx.guard_rule("nobody is charged for an offer that they couldn't accept", charged_if_eligible)

    // This holds whether or not a tally moves.
    late_if_eligible = offers.all_changes(before.offers, (key, old_offer, new_offer) => {
      (some(was), some(offer)) = (old_offer, new_offer) else return true
      not (was.is_passed_up() and offer.is_taken())
        or after.could_accept(key, was, offer.station, tx.now)
    })

    tx.guard_rule("a place is only taken late if it can still be worked", late_if_eligible)

    tx.guard_rule(
      "nobody is charged for declining hours in their leave",
      after.honors_leave(before),
    )

    only_for_leave = offers.all_changes(before.offers, ((_, worker), old_offer, new_offer) => {
      new_offer?.status is not some(:withdrawn)
        or old_offer is not some(was)
        or was.status is not :declined
        or after.is_declined_on_leave(worker, was)
    })

    tx.guard_rule("a decline is only withdrawn for leave", only_for_leave)

    own_answers = offers.all_changes(before.offers, ((_, worker), old_offer, new_offer) => {
      offer = new_offer else return true
      if offer.by_signup and offer.is_new(old_offer) { return before.has_signed_for(worker, offer) }
      is_answer = offer.status is :accepted | :declined and offer.status != old_offer?.status
      not is_answer or worker == tx.user_id
    })

    kept_own_answers =
      tx.keeps_rule("only the worker accepts or declines, or their sign-up", own_answers)
    proved require kept_own_answers

    within_limits = offers.all_changes(before.offers, ((_, worker), old_offer, offer) => {
      offer is not some(made) or not made.is_new(old_offer) or after.is_within_limit(worker, made)
    })

    tx.guard_rule("a sign-up never accepts past its limit", within_limits)

    charged_once = offers.all_changes(before.offers, (key, old_offer, offer) => {
      offer is not some(made)
        or not made.is_new(old_offer)
        or made.status is not :declined
        or after.declines_during(key.1, made.hours) == [key]
    })

    tx.guard_rule("a sign-up never charges twice for declining a minute", charged_once)

    heeds_backing_out = offers.all_changes(before.offers, ((_, worker), old_offer, offer) => {
      offer is not some(made)
        or not made.is_new(old_offer)
        or made.status is not :accepted
        or not after.has_backed_out(worker, made.hours)
    })

    tx.guard_rule("a sign-up never accepts hours that were backed out of", heeds_backing_out)

    others_record = offers.all_changes(before.offers, ((_, worker), _, offer) => {
      offer?.status is not some(:recorded(_)) or worker != tx.user_id
    })

    kept_others_record = tx.keeps_rule("nobody records their own timesheet", others_record)
    proved require kept_others_record

    moves_on = offers.all_changes(before.offers, (_, old_offer, new_offer) => {
      new_offer is some(offer) and offer.can_follow(old_offer)
    })

    tx.guard_rule(
      "an offer begins open or as the sheet has it, keeps its terms and takes only allowed steps",
      moves_on,
    )

    tallies_add_up = charges.totals_match(
      before.charges,
      key: charge => (charge.worker, charge.stint),
      amount: charge => charge.minutes,
      totals: tallies,
      totals_before: before.tallies,
      total: tally => tally.minutes - tally.starting_minutes,
    )
    kept_tallies = tx.keeps_rule("a tally is its starting value plus its charges", tallies_add_up)
    proved require kept_tallies

    history_is_fixed = charges.all_old_rows(before.charges, _ => false)
      and tallies.all_changes(before.tallies, (_, old_tally, new_tally) => {
        was = old_tally else return true
        new_tally is some(tally)
          and tally.starting_minutes == was.starting_minutes
          and tally.is_carried == was.is_carried
      })

    kept_history = tx.keeps_rule("a charge or a starting value never changes", history_is_fixed)
    proved require kept_history

    carried_whole = tallies.all_changes(before.tallies, ((worker, stint), _, _) => {
      after.is_carried_whole(worker, stint) and after.is_carried_whole(worker, stint + 1)
    })

    tx.guard_rule("a carried tally starts where the one before it stays", carried_whole)

    charges_match_offers = charges.totals_match(
      before.charges,
      key: charge => (charge.posting, charge.worker),
      amount: charge => charge.minutes,
      totals: offers,
      totals_before: before.offers,
      total: offer => offer.charge(),
    )
    tx.guard_rule("an offer's charges add up to what it costs", charges_match_offers)

    no_place_twice = offers.all_changes(before.offers, ((id, _), _, offer) => {
      offer is not some(made) or after.has_place_for(id, made)
    })
      and after.all_under_edited_postings(
        before,
        ((id, _), offer) => after.has_place_for(id, offer),
      )

    tx.guard_rule("a place is never promised to two people", no_place_twice)

    skips_stay = skips.all_changes(before.skips, (_, _, skip) => skip is not none)
    kept_skips_stay = tx.keeps_rule("nobody is taken off the stewards' list", skips_stay)
    proved require kept_skips_stay

    only_settled = skips.all_changes(before.skips, (_, old_skip, new_skip) => {
      (some(was), some(skip)) = (old_skip, new_skip) else return true
      skip == Skip { ..was, settlement: skip.settlement }
        and was.settlement is none
        and before.people.get(tx.user_id) is some(person)
        and person.roles.has(:steward)
    })

    kept_only_settled = tx.keeps_rule("a skip only changes when a steward settles it", only_settled)
    proved require kept_only_settled

    // Settling is the only change to an entry.
    others_settle = skips.all_changes(before.skips, ((_, worker), old_skip, _) => {
      old_skip is none or worker != tx.user_id
    })

    kept_others_settle = tx.keeps_rule("nobody settles their own debt", others_settle)
    proved require kept_others_settle

    tx.guard_rule(
      "whoever is passed over is on the stewards' list",
      after.lists_all_passed_over(before),
    )

    is_tried_again = offers.all_changes(before.offers, ((id, _), old_offer, new_offer) => {
      old_offer?.holds_place() != true
        or new_offer?.holds_place() == true
        or after.is_in_hand(id, tx.now)
    })
      and postings.all_changes(before.postings, (id, _, _) => after.is_in_hand(id, tx.now))
      and retries.all_changes(before.retries, (id, _, _) => after.is_in_hand(id, tx.now))

    tx.guard_rule("a vacant place is tried again", is_tried_again)
  }
}

pub fn State.shifts_near(self, hours: Span) -> List<Shift> {
  @timetable?.shifts_near(hours) else panic("the timetable is saved at each start")
}

// These are for ids that came from another row. Their rows are never removed.

pub fn State.name_of(self, id: Str) -> Text {
  @people.get(id)?.name else panic("a person is missing")
}

pub fn State.worker(self, id: Str) -> Worker { @workers.get(id) else panic("a worker is missing") }

pub fn State.tally(self, id: Str, stint: Int) -> Tally {
  @tallies.get((id, stint)) else panic("each stint has a tally")
}

pub fn State.rank(self, id: Str) -> Rank {
  @workers.read(id, worker => Rank {
    tally: @tally(id, worker.stint()).minutes,
    seniority: worker.seniority,
  }) else panic("a worker is missing")
}

pub fn State.posting(self, id: Str) -> Posting {
  @postings.get(id) else panic("a posting is missing")
}

pub fn State.offer(self, key: (Text, Text)) -> Offer {
  @offers.get(key) else panic("an offer is missing")
}

pub fn State.skip(self, key: (Text, Text)) -> Skip {
  @skips.get(key) else panic("a skip is missing")
}

pub fn State.vacant_places(self, posting_id: Str, need: Need) -> Int {
  need.places - @offers.count_by(it => it.place, (posting_id, need.station))
}

pub fn State.vacant_needs(self, posting_id: Str, posting: Posting) -> List<Need> {
  posting.needs.filter(need => @vacant_places(posting_id, need) > 0)
}

// An offer that was withdrawn doesn't use up a turn, so it can be made again.
pub fn State.has_had_turn(self, posting_id: Str, worker_id: Str) -> Bool {
  @offers.get((posting_id, worker_id)) is some(offer) and offer.status is not :withdrawn
}

pub fn State.may_work(self, key: (Text, Text), offer: Offer) -> Bool {
  (posting_id, worker_id) = key
  posting = @postings.get(posting_id) else return false
  offer.hours == posting.hours and @obstacle(worker_id, posting_id, posting, offer.station) is none
}
