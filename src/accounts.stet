// Accounts. Nobody signs up alone: the office invites each person, who then chooses a password.
import json { Json }
import server/auth
import server/http { Anyone, NoLimit, Request, Response, SignedIn, Staff }
import server/members
import server/password_reset
import server/verbs { Verbs }
import ./state { database, Person, Roles }

pub fn add_routes(edit router: http.Router<Text>) {
  router.write("POST /people", invite)
  router.write("POST /logout", log_out)

  // These hash a password, so they get a longer time limit.
  router.with(members.slow, group => { group.write("POST /login", log_in) })
}

data NewPerson is Json { name: Text, roles: Roles = [] }
data PersonView is Json { id: Text, name: Text, roles: Roles }

// Someone who has no password yet can be invited again, which replaces their code and their roles.
fn invite(office: Staff<Text>, request: Request, new: NewPerson) -> Response {
  code = auth.new_token()
  database.write(request, office, (state, tx) => {
    member =
      password_reset.invite_by_hand(edit tx, new.name, code, members.as_staff(office), database)
    state.people.put(member.id, Person { name: member.name, roles: new.roles })
    http.json_of(201, PersonView { id: member.id, name: member.name, roles: new.roles })
      .with_token("code", code)
  })
}

// server/members limits the rate of these itself.
fn log_in(_: Anyone<NoLimit>, request: Request) -> Response {
  members.log_in_by_name(request, database)
}

fn log_out(caller: SignedIn<Text>, request: Request) -> Response {
  members.log_out(request, caller, database)
}
