// Helpers for the tests that run the real server on a simulated network, disk and clock. A scene
// begins on Monday 2027-03-01, just after 09:00 UTC.
import json
import time
import server/scenarios { Reply, TestClient, anonymous, as_user }
import ../main

pub fn with_server(scene: fn()) {
  scenarios.run(
    main.main,
    settings: ["OFFICE_NAME=office", "OFFICE_PASSWORD=office password", "PLANT_ZONE=UTC"],
    scene,
  )
}

// Runs a scene with the office and a supervisor logged in.
pub fn with_plant(scene: fn(TestClient, TestClient)) {
  with_server(() => {
    office = log_in("office")
    scene(office, add_person(office, "sam", ["supervisor"]).client)
  })
}

// ## People and workers

pub fn log_in(name: Str) -> TestClient {
  as_user(name)
    .with_login(anonymous().post("/login", "name={name}&password={name}+password", :form))
}

// Someone who is logged in.
pub data User { id: Text, client: TestClient }

pub fn join(name: Str, code: Str) -> TestClient {
  form = json.object().put("code", code).put("password", "{name} password").finish()
  expect anonymous().post("/join", form).status() == 204
  log_in(name)
}

pub fn add_person(office: TestClient, name: Str, roles: List<Text> = []) -> User {
  invited = office.post("/people", json.object().put("name", name).put("roles", roles).finish())
  User { id: invited.text_at("id"), client: join(name, invited.text_at("code")) }
}

pub fn add_steward(office: TestClient) -> TestClient {
  add_person(office, "stu", ["steward"]).client
}

// Enrolls a worker, who has 11 hours of rest. With no `tally`, they start at their crew's average.
pub fn add_worker(
  office: TestClient,
  name: Str,
  tally: Int? = none,
  crew: Str = "day",
  stations: List<Text> = ["weld"],
  cap: Int = 1200,
  signups: [Text] = [],
) -> User {
  user = add_person(office, name)
  terms = json.object().put("stations", stations).put("cap_minutes", cap).put("rest_minutes", 660)
  var form = json.object().put("person", user.id).put("crew", crew).object("terms", terms)
  if tally is some(minutes) { form = form.put("starting_minutes", minutes) }
  expect office.post("/workers", form.finish()).status() == 201
  if not signups.is_empty() { sign_up(user, signups) }
  user
}

pub fn give_role(office: TestClient, user: User, role: Text) {
  form = json.object().put("roles", [role]).finish()
  expect office.put("/people/{user.id}/roles", form).status() == 200
}

pub fn set_terms(office: TestClient, worker: User, changes: Str) {
  expect office.patch("/workers/{worker.id}/terms", changes).status() == 200
}

// A change of terms that sends just this leave, as JSON.
pub fn leave(periods: [Text]) -> Text { "\{\"leave\":[{periods.join(",")}]}" }

pub fn set_leave(office: TestClient, worker: User, periods: [Text]) {
  set_terms(office, worker, leave(periods))
}

pub fn transfer(office: TestClient, worker: User, crew: Str) -> Int {
  office.post("/workers/{worker.id}/transfer", json.object().put("crew", crew).finish()).status()
}

// ## Hours and postings

// A time on a day of March 2027. The 6th is a Saturday.
pub fn moment(date: Int, time_of_day: Duration) -> Moment {
  midnight = time.parse("2027-03-{date.zero_pad(2)}T00:00:00Z") else panic("that's a date")
  midnight + time_of_day
}

// Hours on such a day, as JSON.
pub fn exact_hours(date: Int, from: Duration, to: Duration) -> Text {
  json.object().put("start", moment(date, from)).put("end", moment(date, to)).finish()
}

pub fn hours(date: Int, from: Int, to: Int) -> Text { exact_hours(date, 1h * from, 1h * to) }

pub const weld_and_paint = `[{"station":"weld"},{"station":"paint"}]`
pub const short_notice = `,"answer_minutes":0`

// One of a posting's stations, with a pick, as JSON.
pub fn picking(worker: User, places: Int = 1, station: Str = "weld") -> Text {
  json.object().put("station", station).put("places", places).put("picks", [worker.id]).finish()
}

// `more` is JSON for any other fields, after a comma.
pub fn posting(when: Str, stations: Str = `[{"station":"weld"}]`, more: Str = "") -> Text {
  "\{\"hours\":{when},\"stations\":{stations}{more}}"
}

// Returns the posting's path.
pub fn post(
  supervisor: TestClient,
  when: Str,
  stations: Str = `[{"station":"weld"}]`,
  more: Str = "",
) -> Text {
  reply = supervisor.post("/postings", posting(when, stations, more))
  expect reply.status() == 201
  "/postings/{reply.text_at("id")}"
}

pub fn User.accept(self, path: Str) -> Int { @client.post("{path}/accept", "").status() }
pub fn User.decline(self, path: Str) -> Int { @client.post("{path}/decline", "").status() }

// `worked` is JSON for some hours, or null.
pub fn record(
  supervisor: TestClient,
  path: Str,
  worker: User,
  worked: Str,
  is_excused: Bool = false,
) -> Int {
  supervisor.put(
    "{path}/timesheets/{worker.id}",
    "\{\"worked\":{worked},\"is_excused\":{is_excused}}",
  ).status()
}

// ## Sign-ups
// Each is JSON, and runs from Saturday 00:00 to Monday 00:00 unless it's given other hours.

pub fn yes(when: Str? = none, up_to: Int? = none) -> Text {
  limit = if up_to is some(minutes) { ",\"up_to_minutes\":{minutes}" } else { "" }
  "\{\"hours\":{when else hours(6, 0, 48)},\"answer\":\"yes\"{limit}}"
}

pub fn no(when: Str? = none) -> Text { yes(when).replace("yes", "no") }
pub fn sheet(signups: [Text]) -> Text { "\{\"signups\":[{signups.join(",")}]}" }

pub fn sign_up(worker: User, signups: [Text]) {
  expect worker.client.put("/workers/{worker.id}/signups", sheet(signups)).status() == 200
}

// ## Reading back

// One field of each item in one of a reply's lists.
fn numbers(reply: Reply, list: Str, field: Str) -> List<Int> {
  List.filled_by(reply.int_at("{list}.size"), i => reply.int_at("{list}.{i}.{field}"))
}

// Each item's name and one of its fields, in the order of the names. With a `status`, it leaves out
// the items that have another.
fn summary(reply: Reply, list: Str, field: Str, status: Str? = none) -> Text {
  List
    .filled_by(reply.int_at("{list}.size"), i => "{list}.{i}")
    .filter(item => status is not some(wanted) or reply.text_at("{item}.status") == wanted)
    .map(item => "{reply.text_at("{item}.name")} {reply.text_at("{item}.{field}")}")
    .sorted()
    .join(", ")
}

// A posting's offers, as in "ann declined, bo open".
pub fn offers(supervisor: TestClient, path: Str) -> Text {
  summary(supervisor.get(path), "offers", "status")
}

// The stations of a posting's open offers, as in "ann paint, bo weld".
pub fn seats(supervisor: TestClient, path: Str) -> Text {
  summary(supervisor.get(path), "offers", "station", status: "open")
}

// The stewards' list, as in "ann cap, bo rest".
pub fn skips(steward: TestClient) -> Text { summary(steward.get("/skips"), "items", "reason") }

// Who is owed what, as in "ann 240".
pub fn owed(steward: TestClient) -> Text {
  summary(steward.get("/skips?owed=true"), "items", "minutes_owed")
}

pub fn tally(worker: User) -> Int { worker.client.get("/workers/{worker.id}").int_at("tally") }

// The tally of each of a worker's stints.
pub fn stints(worker: User) -> List<Int> {
  numbers(worker.client.get("/workers/{worker.id}"), "stints", "tally")
}

pub fn charges(worker: User) -> List<Int> {
  numbers(worker.client.get("/workers/{worker.id}/charges"), "items", "minutes")
}

// The station of the worker's offer for the latest hours.
pub fn station(worker: User) -> Text {
  worker.client.get("/workers/{worker.id}/offers").text_at("items.0.station")
}
