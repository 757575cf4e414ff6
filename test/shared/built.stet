// Helpers for the scripts that run the built server.
import exec
import json { Json }
import settings
import web

data Login is Json { token: Text }
pub data Created is Json { id: Text }
pub data Invited is Json { id: Text, code: Text }
pub data Need is Json { station: Text, places: Int, picks: List<Text> = [] }

// Starts the server, and waits until it says that it's ready.
pub fn start() -> exec.Child {
  program = settings.program("PROGRAM") else panic("PROGRAM isn't set")
  env: List<exec.Variable> = [
    exec.Variable { name: "PLANT_ZONE", value: "America/Detroit" },
    exec.Variable { name: "WORK_DAYS", value: "1" },
    exec.Variable { name: "OFFICE_NAME", value: "office" },
    exec.Variable { name: "OFFICE_PASSWORD", value: "office password" },
  ]
  options = exec.Start { output: :pipe, error: :discard, env, overrides: exec.any_environment() }
  :started(server) = exec.start(program, options) else panic("the server didn't start")
  if Exec.stream(server, :output)?.next() is none { panic("the server didn't start") }
  server
}

fn guest() -> web.Client { web.Client { site: web.site(url()) } }
fn url() -> Url { settings.url("URL") else panic("URL isn't set") }

pub fn log_in(name: Str) -> web.Client {
  form = json.object().put("name", name).put("password", "{name} password").finish()
  token = guest().post_json<Login>("/login", form).token
  web.Client { ..guest(), auth: web.bearer_from_secret(token, url()) }
}

pub fn invite(office: web.Client, name: Str, roles: List<Text> = []) -> Invited {
  office.post_json<Invited>("/people", json.object().put("name", name).put("roles", roles).finish())
}

pub fn join(name: Str, invited: Invited) -> web.Client {
  form = json.object().put("code", invited.code).put("password", "{name} password").finish()
  _ = guest().post("/join", :json(form))
  log_in(name)
}

pub fn timed<T: Owned, E>(what: Str, work: fn() -> T fails E) -> T {
  began = Clock.monotonic()
  answer = work()
  Console.print("{what}: {Clock.monotonic() - began}")
  answer
}
