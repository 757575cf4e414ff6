// Helpers for the scripts that run the built server.
import exec
import json { Json }
import settings
import time
import web
import ../../src/spans { Hours }

data Login is Json { token: Text }
data Created is Json { id: Text }
pub data Invited is Json { id: Text, code: Text }
pub data Need is Json { station: Text, places: Int, picks: List<Text> = [] }
pub data Offer is Json { worker: Text, status: Text, station: Text }
data Posting is Json { offers: List<Offer> }
pub data Skip is Json { worker: Text, minutes_owed: Int }
pub data Skips is Json { items: List<Skip>, next: Text? }
data Worker is Json { tally: Int }

// Starts the server, and waits until it says that it's ready.
pub fn start() -> exec.Child {
  program = settings.program("PROGRAM") else panic("PROGRAM isn't set")
  env: List<exec.Variable> = [
    exec.Variable { name: "PLANT_ZONE", value: "America/Detroit" },
    exec.Variable { name: "WORK_DAYS", value: "1" },
    exec.Variable { name: "OFFICE_NAME", value: "office" },
    exec.Variable { name: "OFFICE_PASSWORD", value: "office password" },
  ]
  options = exec.Start { output: :pipe, error: :discard, env, overrides: exec.any_environment() }
  :started(server) = exec.start(program, options) else panic("the server didn't start")
  if Exec.stream(server, :output)?.next() is none { panic("the server didn't start") }
  server
}

fn guest() -> web.Client { web.Client { site: web.site(url()) } }
fn url() -> Url { settings.url("URL") else panic("URL isn't set") }

pub fn log_in(name: Str) -> web.Client {
  form = json.object().put("name", name).put("password", "{name} password").finish()
  token = guest().post_json<Login>("/login", form).token
  web.Client { ..guest(), auth: web.bearer_from_secret(token, url()) }
}

pub fn invite(office: web.Client, name: Str, roles: List<Text> = []) -> Invited {
  office.post_json<Invited>("/people", json.object().put("name", name).put("roles", roles).finish())
}

pub fn join(name: Str, invited: Invited) -> web.Client {
  form = json.object().put("code", invited.code).put("password", "{name} password").finish()
  _ = guest().post("/join", :json(form))
  log_in(name)
}

// Enrolls a worker in the day crew, with their `number` as their tally.
pub fn enroll(
  office: web.Client,
  number: Int,
  stations: List<Text>,
  cap_minutes: Int = 1200,
  leave: List<Hours> = [],
) -> Invited {
  invited = invite(office, "worker{number}")
  terms = json.object()
    .put("stations", stations)
    .put("leave", leave)
    .put("cap_minutes", cap_minutes)
    .put("rest_minutes", 660)
  form = json.object().put("person", invited.id).put("crew", "day").put("starting_minutes", number)
  _ = office.post("/workers", :json(form.object("terms", terms).finish()))
  invited
}

// Hours on a day of next week, where Monday is 1. The only shifts are on Mondays. `from` is in UTC.
pub fn next_week(weekday: Int, from: Duration, length: Duration, weeks_later: Int = 0) -> Hours {
  date = time.date(Clock.now()).monday().plus_days(6 + weekday + 7 * weeks_later)
    else panic("that's a date")
  Hours { start: date.start_of_day() + from, end: date.start_of_day() + from + length }
}

// Station names, as in "link-0" and "link-1".
pub fn numbered(kind: Str, count: Int) -> List<Text> { List.filled_by(count, i => "{kind}-{i}") }

// As many `places` at each station. The first stations have one of the `picks` each.
pub fn needs_at(stations: [Text], places: Int, picks: [Invited] = []) -> List<Need> {
  List.filled_by(stations.size, i => Need {
    station: stations[i],
    places,
    picks: picks.get(i).map(pick => List.filled(1, pick.id)) else [],
  })
}

// Returns the posting's id.
pub fn post(
  supervisor: web.Client,
  hours: Hours,
  needs: List<Need>,
  answer_minutes: Int = 60,
) -> Text {
  form =
    json.object().put("hours", hours).put("stations", needs).put("answer_minutes", answer_minutes)
  supervisor.post_json<Created>("/postings", form.finish()).id
}

pub fn offers_of(overseer: web.Client, posting: Str) -> List<Offer> {
  overseer.get_json<Posting>("/postings/{posting}").offers
}

pub fn tally_of(overseer: web.Client, worker: Invited) -> Int {
  overseer.get_json<Worker>("/workers/{worker.id}").tally
}

// How many entries on the stewards' list are owed just these `minutes`.
pub fn count_owed(steward: web.Client, minutes: Int) -> Int {
  var count = 0, from = ""
  loop {
    page = steward.get_json<Skips>("/skips?owed=true&limit=500&from={from}")
    count += page.items.count(skip => skip.minutes_owed == minutes)
    from = page.next else return count
  }
}

pub fn timed<T: Owned, E>(what: Str, work: fn() -> T fails E) -> T {
  began = Clock.monotonic()
  answer = work()
  Console.print("{what}: {Clock.monotonic() - began}")
  answer
}
