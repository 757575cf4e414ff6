// The stored data, and the rules that every change has to follow.
import server/saved_state { Tx }
import server/store

// The role of the plant office's account, which enrolls people and sets their terms.
pub const office_role = 1

pub type Role = supervisor | steward
pub type Roles = List<Role> where it.size <= 2

// Someone with an account. A steward or a supervisor may be a worker too.
pub data Person { name: Text, roles: Roles }

pub type State {
  pub people: store.Table<Text, Person> = store.Table(),  // by account id
}

pub State is store.Tables

pub const database = saved_state.Database<State>.new()

pub State is saved_state.Stored {
  keeps_members = true

  fn rules(before: State, after: State, edit tx: Tx) {
    // A new table won't compile until it's listed here.
    State { people } = after

    is_office = tx.role >= office_role
    tx.guard_rule(
      "only the office gives out roles",
      people.all_changes(before.people, (_, _, _) => is_office),
    )
  }
}
