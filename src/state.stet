// The stored data, and the rules that every change has to follow.
part first_answers, overtime
part rules/changes, rules/eligibility, rules/offers, rules/signups, rules/skips, rules/tallies

import server/saved_state { Tx }
import server/store
import ./cap
import ./eligibility { Obstacle }
import ./offers { Offer, OfferIndexes, Status }
import ./postings { Need, Posting, PostingIndexes, RetryIndexes }
import ./signups { Sheet, Signup }
import ./skips { Skip, SkipIndexes }
import ./spans { Span, day, week }
import ./tallies { Charge, Rank, Tally }
import ./timetable { Shift, Timetable }
import ./workers { Station, Worker, WorkerIndexes }

// The role of the plant office's account, which enrolls people and sets their terms.
pub const office_role = 1

pub type Role = supervisor | steward
pub type Roles = List<Role> where it.size <= 2

// Someone with an account. A steward or a supervisor may be a worker too.
pub data Person { name: Text, roles: Roles }

pub type State {
  // These three are by account id.
  pub people: store.Table<Text, Person> = store.Table(),
  pub workers: store.Table<Text, Worker, store.InMemory, WorkerIndexes> = store.Table(),
  pub sheets: store.Table<Text, Sheet> = store.Table(),

  pub tallies: store.Table<(Text, Int), Tally> = store.Table(),    // by worker and stint
  pub charges: store.Table<(Text, Text), Charge> = store.Table(),  // by worker and id
  pub postings: store.Table<Text, Posting, store.InMemory, PostingIndexes> = store.Table(),
  pub retries: store.Table<Text, Moment, store.InMemory, RetryIndexes> = store.Table(),

  // These two are by posting and worker.
  pub offers: store.Table<(Text, Text), Offer, store.InMemory, OfferIndexes> = store.Table(),
  pub skips: store.Table<(Text, Text), Skip, store.InMemory, SkipIndexes> = store.Table(),

  pub timetable: Timetable? = none,  // as of the last start
}

pub State is store.Tables

pub const database = saved_state.Database<State>.new()

pub State is saved_state.Stored {
  keeps_members = true

  // The rules for who may edit a table are here, and the rest are in groups in rules/. Each is
  // checked on every change, and one with a `proved require` is also proved of every route and job.
  // If a change breaks several, the first is reported.
  fn rules(before: State, after: State, edit tx: Tx) {
    // A new table won't compile until it's listed here, as a reminder to give it rules.
    State {
      people,
      workers,
      sheets,
      tallies: _,
      charges: _,
      postings: _,
      retries: _,
      offers: _,
      skips: _,
      timetable: _,
    } = after

    only_the_office = tx.role >= office_role
      or (people.all_changes(before.people, (_, _, _) => false)
        and workers.all_changes(before.workers, (_, _, _) => false))
    tx.guard_rule("only the office sets roles and terms", only_the_office)

    // A group's `proved require` is only passed on to the routes if this function has one too.
    own_sheets = sheets.all_changes(before.sheets, (worker, _, _) => worker == tx.user_id)
    kept_own_sheets = tx.keeps_rule("only the worker changes their sign-ups", own_sheets)
    proved require kept_own_sheets

    check_hours(before, after, edit tx)
    check_eligibility(before, after, edit tx)
    check_answers(before, after, edit tx)
    check_steps(before, after, edit tx)
    check_tallies(before, after, edit tx)
    check_stewards_list(before, after, edit tx)
    check_places(before, after, edit tx)
  }
}

pub fn State.shifts_near(self, hours: Span) -> List<Shift> {
  @timetable?.shifts_near(hours) else panic("the timetable is saved at each start")
}

// These are for ids that came from another row. Their rows are never removed.

pub fn State.name_of(self, id: Str) -> Text {
  @people.get(id)?.name else panic("a person is missing")
}

pub fn State.worker(self, id: Str) -> Worker { @workers.get(id) else panic("a worker is missing") }

pub fn State.tally(self, id: Str, stint: Int) -> Tally {
  @tallies.get((id, stint)) else panic("each stint has a tally")
}

pub fn State.rank(self, id: Str) -> Rank {
  @workers.read(id, worker => Rank {
    tally: @tally(id, worker.stint()).minutes,
    seniority: worker.seniority,
  }) else panic("a worker is missing")
}

pub fn State.posting(self, id: Str) -> Posting {
  @postings.get(id) else panic("a posting is missing")
}

pub fn State.offer(self, key: (Text, Text)) -> Offer {
  @offers.get(key) else panic("an offer is missing")
}

pub fn State.skip(self, key: (Text, Text)) -> Skip {
  @skips.get(key) else panic("a skip is missing")
}

pub fn State.vacant_places(self, posting_id: Str, need: Need) -> Int {
  need.places - @offers.count_by(it => it.place, (posting_id, need.station))
}

pub fn State.vacant_needs(self, posting_id: Str, posting: Posting) -> List<Need> {
  posting.needs.filter(need => @vacant_places(posting_id, need) > 0)
}

// An offer that was withdrawn doesn't use up a turn, so it can be made again.
pub fn State.has_had_turn(self, posting_id: Str, worker_id: Str) -> Bool {
  @offers.get((posting_id, worker_id)) is some(offer) and offer.status is not :withdrawn
}

pub fn State.may_work(self, key: (Text, Text), offer: Offer) -> Bool {
  (posting_id, worker_id) = key
  posting = @postings.get(posting_id) else return false
  offer.hours == posting.hours and @obstacle(worker_id, posting_id, posting, offer.station) is none
}
