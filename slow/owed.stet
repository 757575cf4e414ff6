// Times the list of the hours owed, behind two million entries for which nothing is. It takes about
// a minute and 2 GB, so the gate leaves it out. README.md says how to run it.
import exec
import tasks
import web
import ../test/shared/built {
  Invited, Need, Skip, Skips, enroll, invite, join, log_in, next_week, post, start, timed,
}

// A welding place for each pick.
fn places_for(picks: [Invited]) -> List<Need> {
  [Need { station: "weld", places: picks.size, picks: picks.map(it => it.id) }]
}

fn is_quick(steward: web.Client, owed: Invited) -> Bool {
  began = Clock.monotonic()
  page = timed("the hours owed", () => steward.get_json<Skips>("/skips?owed=true"))
  if page.items != [Skip { worker: owed.id, minutes_owed: 480 }] { panic("the list is wrong") }
  Clock.monotonic() - began < 1s
}

fn main() {
  var running = start()
  office = log_in("office")
  sam = join("sam", invite(office, "sam", ["supervisor", "steward"]))
  workers = tasks.map_index(10_000, 32, number => enroll(office, number, ["weld"]))
  taken = post(sam, next_week(6, 13h, 8h), places_for(workers[1..2]))
  _ = join("worker1", workers[1]).post("/postings/{taken}/accept", :json(`{}`))
  timed("posting and canceling", () => {
    for _ in 0..200 {
      id = post(sam, next_week(7, 13h, 8h), places_for(workers.last_items(20)))
      _ = sam.post("/postings/{id}/cancel", :json(`{}`))
    }
  })

  if not is_quick(sam, workers[0]) { panic("the list is slow") }
  _ = exec.stop(running, :kill, 0s)
  running = timed("restarting", start)
  if not is_quick(sam, workers[0]) { panic("the list is slow after a restart") }
  if exec.stop(running, :term, 60s) is not :exited(0) { panic("the server didn't stop cleanly") }
}
