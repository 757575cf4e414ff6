// Times the list of the hours owed, behind two million entries for which nothing is. It takes about
// a minute and 2 GB, so the gate leaves it out. README.md says how to run it.
import exec
import json { Json }
import tasks
import time
import web
import ../test/shared/built { Created, Invited, Need, invite, join, log_in, start, timed }

data Skip is Json { worker: Text, minutes_owed: Int }
data Skips is Json { items: List<Skip> }

fn enroll(office: web.Client, number: Int) -> Invited {
  invited = invite(office, "worker{number}")
  stations: List<Text> = ["weld"]
  terms = json.object().put("stations", stations).put("cap_minutes", 1200).put("rest_minutes", 660)
  form = json.object().put("person", invited.id).put("crew", "day").put("starting_minutes", number)
  _ = office.post("/workers", :json(form.object("terms", terms).finish()))
  invited
}

// Posts eight hours on a day of next week, with a place for each pick.
fn post(supervisor: web.Client, weekday: Int, picks: [Invited]) -> Text {
  date = time.date(Clock.now()).monday().plus_days(6 + weekday) else panic("that's a date")
  from = date.start_of_day() + 13h
  needs: List<Need> = [Need { station: "weld", places: picks.size, picks: picks.map(it => it.id) }]
  hours = json.object().put("start", from).put("end", from + 8h)
  form = json.object().object("hours", hours).put("stations", needs).finish()
  supervisor.post_json<Created>("/postings", form).id
}

fn is_quick(steward: web.Client, owed: Invited) -> Bool {
  began = Clock.monotonic()
  page = timed("the hours owed", () => steward.get_json<Skips>("/skips?owed=true"))
  if page.items != [Skip { worker: owed.id, minutes_owed: 480 }] { panic("the list is wrong") }
  Clock.monotonic() - began < 1s
}

fn main() {
  var running = start()
  office = log_in("office")
  sam = join("sam", invite(office, "sam", ["supervisor", "steward"]))
  workers = tasks.map_index(10_000, 32, number => enroll(office, number))
  _ = join("worker1", workers[1])
    .post("/postings/{post(sam, 6, workers[1..2])}/accept", :json(`{}`))
  timed("posting and canceling", () => {
    for _ in 0..200 {
      _ = sam.post("/postings/{post(sam, 7, workers.last_items(20))}/cancel", :json(`{}`))
    }
  })

  if not is_quick(sam, workers[0]) { panic("the list is slow") }
  _ = exec.stop(running, :kill, 0s)
  running = timed("restarting", start)
  if not is_quick(sam, workers[0]) { panic("the list is slow after a restart") }
  if exec.stop(running, :term, 60s) is not :exited(0) { panic("the server didn't stop cleanly") }
}
