// Who may do what. The office's own routes take a `Staff` caller instead.
import error
import server/http { SignedIn }
import ./state { Role, State, office_role }

pub fn has_role(state: State, id: Str, role: Role) -> Bool {
  state.people.get(id) is some(person) and person.roles.has(role)
}

pub fn require_role(state: State, id: Str, role: Role) {
  if not has_role(state, id, role) { fail error.forbidden() }
}

// For approving a worker's hours, which they can't do themselves even if they have the role.
pub fn require_approver(state: State, id: Str, role: Role, worker: Str) {
  require_role(state, id, role)
  if id == worker { fail error.forbidden() }
}

// The office, supervisors and stewards can see everyone's terms, charges and offers.
pub fn require_overseer(state: State, caller: SignedIn<Text>) {
  is_overseer = caller.role >= office_role
    or has_role(state, caller.id, :supervisor)
    or has_role(state, caller.id, :steward)
  if not is_overseer { fail error.forbidden() }
}

pub fn require_self_or_overseer(state: State, caller: SignedIn<Text>, worker: Str) {
  if caller.id != worker { require_overseer(state, caller) }
}
