// The stored data, and the rules that every change has to follow.
import server/saved_state { Tx }
import server/store
import ./tallies { Tally }
import ./workers { Worker, WorkerIndexes }

// The role of the plant office's account, which enrolls people and sets their terms.
pub const office_role = 1

pub type Role = supervisor | steward
pub type Roles = List<Role> where it.size <= 2

// Someone with an account. A steward or a supervisor may be a worker too.
pub data Person { name: Text, roles: Roles }

pub type State {
  pub people: store.Table<Text, Person> = store.Table(),  // by account id
  // the same
  pub workers: store.Table<Text, Worker, store.InMemory, WorkerIndexes> = store.Table(),
  pub tallies: store.Table<(Text, Int), Tally> = store.Table(),  // by worker and stint
}

pub State is store.Tables

pub const database = saved_state.Database<State>.new()

pub State is saved_state.Stored {
  keeps_members = true

  fn rules(before: State, after: State, edit tx: Tx) {
    // A new table won't compile until it's listed here.
    State { people, workers, tallies: _ } = after

    only_the_office = tx.role >= office_role
      or (people.all_changes(before.people, (_, _, _) => false)
        and workers.all_changes(before.workers, (_, _, _) => false))
    tx.guard_rule("only the office sets roles and terms", only_the_office)
  }
}

// These are for ids that came from another row. People, workers and tallies are never removed.

pub fn State.name_of(self, id: Str) -> Text {
  @people.get(id)?.name else panic("a person is missing")
}

pub fn State.worker(self, id: Str) -> Worker { @workers.get(id) else panic("a worker is missing") }

pub fn State.tally(self, id: Str, stint: Int) -> Tally {
  @tallies.get((id, stint)) else panic("each stint has a tally")
}
