// Accounts. Nobody signs up alone: the office invites each person, who then chooses a password.
import error
import json { Json }
import server/account
import server/auth
import server/http { Anyone, NoLimit, Request, Response, SignedIn, Staff }
import server/members
import server/password_reset
import server/verbs { Verbs }
import ./crews
import ./pages { Page }
import ./state { database, Person, Roles }

pub fn add_routes(edit router: http.Router<Text>) {
  router.write("POST /people", invite)
  router.read("GET /people", list)
  router.write("PUT /people/:id/roles", set_roles)
  router.write("POST /people/:id/reset", reset_password)
  router.write("DELETE /people/:id", remove)
  router.read("GET /me", show_me)
  router.write("POST /logout", log_out)

  // These hash a password, so they get a longer time limit.
  router.with(members.slow, group => {
    group.write("POST /join", join)
    group.write("POST /login", log_in)
    group.write("PUT /me/password", change_password)
  })
}

data NewPerson is Json { name: Text, roles: Roles = [] }
data PersonView is Json { id: Text, name: Text, roles: Roles }

fn view(id: Str, person: Person) -> PersonView {
  PersonView { id, name: person.name, roles: person.roles }
}

fn invite(office: Staff<Text>, request: Request, new: NewPerson) -> Response {
  code = auth.new_token()
  database.write(request, office, (state, tx) => {
    member =
      password_reset.invite_by_hand(edit tx, new.name, code, members.as_staff(office), database)

    // The library takes a namesake for whoever has that name and no password. Failing undoes that.
    if state.people.has(member.id) { fail error.conflict(code: "taken") }

    person = Person { name: member.name, roles: new.roles }
    state.people.insert(member.id, person)
    http.json_of(201, view(member.id, person)).with_token("code", code)
  })
}

fn list(_: Staff<Text>, request: Request, wanted: pages.Wanted) -> Page<PersonView> {
  database.read(request, state => {
    pages.of(
      state.people.all().page(wanted.from, wanted.limit, (id, person) => some(view(id, person)))
    )
  })
}

fn show_me(caller: SignedIn<Text>) -> PersonView {
  view(caller.id, error.found(database.state().people.get(caller.id)))
}

data NewRoles is Json { roles: Roles }

fn set_roles(office: Staff<Text>, request: Request, id: Str, new: NewRoles) -> Response {
  database.write(request, office, (state, tx) => {
    person = Person { ..error.found(state.people.get(id)), roles: new.roles }
    state.people.put(id, person)
    tx.withhold_stored_responses(id)
    http.json_of(200, view(id, person))
  })
}

// For a forgotten password, or a lost or expired code. That stops working, and the person joins
// with a new code.
fn reset_password(office: Staff<Text>, request: Request, id: Str) -> Response {
  code = auth.new_token()
  database.write(request, office, (state, tx) => {
    person = error.found(state.people.get(id))
    permission = members.as_staff(office)
    members.set_password(edit tx, id, members.no_password(), permission, database)
    _ = password_reset.invite_by_hand(edit tx, person.name, code, permission, database)
    http.json_of(200, view(id, person)).with_token("code", code)
  })
}

// For someone who leaves the plant. The account is only disabled, since records still name it.
fn remove(office: Staff<Text>, request: Request, id: Str) -> Response {
  database.write(request, office, (state, tx) => {
    state.people.put(id, Person { ..error.found(state.people.get(id)), roles: [] })
    members.disable(edit tx, id, members.as_staff(office), database)
    crews.retire(edit state, edit tx, id)
    http.empty(204)
  })
}

data Joining is Json { code: Text, password: account.Password }

// The library limits the rate of joining and logging in by itself.
fn join(_: Anyone<NoLimit>, request: Request, form: Joining) -> Response {
  password_reset.finish(request, form.code, form.password, database, (_, _) => http.empty(204))
}

data NewPassword is Json { password: account.Password, new_password: account.Password }

fn change_password(caller: SignedIn<Text>, request: Request, form: NewPassword) -> Response {
  members.new_password(
    request,
    caller,
    form.password,
    form.new_password,
    database,
    (_, member) => member.to_response(),
  )
}

fn log_in(_: Anyone<NoLimit>, request: Request) -> Response {
  members.log_in_by_name(request, database)
}

fn log_out(caller: SignedIn<Text>, request: Request) -> Response {
  members.log_out(request, caller, database)
}
