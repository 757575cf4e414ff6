// Runs the built server at its largest sizes, and kills it to see that its data is on the disk.
import exec
import json { Json }
import tasks
import time
import web
import ./shared/built { Created, Invited, Need, invite, join, log_in, start, timed }

const plant_size = 10_000

data Offer is Json { worker: Text, status: Text }
data Posting is Json { offers: List<Offer> }
data Skip is Json { minutes_owed: Int }
data Skips is Json { items: List<Skip>, next: Text? }
data Worker is Json { tally: Int }

fn stations(count: Int) -> List<Text> { List.filled_by(count, i => "station-{i}") }

// The first 480 workers can each work two neighboring links of a chain. The next 10 can only work
// the first link, so each of them needs someone to move along at every link. There's no room for
// the thousands after them, until the 10 who alone can work the last link.
fn links(number: Int) -> List<Text> {
  if number < 480 { return List.filled_by(2, i => "link-{number / 10 + i}") }
  if number < 490 { return ["link-0"] }
  if number < plant_size - 10 { List.filled_by(49, i => "link-{i}") } else { ["link-49"] }
}

// Everyone can work 100 stations. Their caps rise with their tallies, so that long hours have to go
// past nearly all of them.
fn enroll(office: web.Client, number: Int) -> Invited {
  invited = invite(office, "worker{number}")
  cap = if number < plant_size - 100 { 240 } else { 2400 }
  qualified = links(number) + stations(100 - links(number).size)
  terms = json.object().put("stations", qualified).put("cap_minutes", cap).put("rest_minutes", 660)
  form = json.object().put("person", invited.id).put("crew", "day").put("starting_minutes", number)
  _ = office.post("/workers", :json(form.object("terms", terms).finish()))
  invited
}

// Posts 500 places at 50 stations, on a day of next week when nobody has a shift.
fn post(
  supervisor: web.Client,
  weekday: Int,
  length: Duration,
  picks: [Text],
  kind: Str = "station",
) -> Text {
  date = time.date(Clock.now()).monday().plus_days(6 + weekday) else panic("that's a date")
  from = date.start_of_day() + 15h
  needs = List.filled_by(50, i => Need {
    station: "{kind}-{i}",
    places: 10,
    picks: picks.get(i).map(pick => List.filled(1, Text(pick))) else [],
  })

  form = json
    .object()
    .object("hours", json.object().put("start", from).put("end", from + length))
    .put("stations", needs)
  body = form.finish()
  timed("posting {length}", () => supervisor.post_json<Created>("/postings", body).id)
}

fn count_owed(steward: web.Client) -> Int {
  var count = 0, from = ""
  loop {
    page = steward.get_json<Skips>("/skips?owed=true&limit=500&from={from}")
    count += page.items.count(skip => skip.minutes_owed == 240)
    from = page.next else return count
  }
}

fn main() {
  var server = start()
  office = log_in("office")
  sam = join("sam", invite(office, "sam", ["supervisor", "steward"]))
  workers =
    timed("enrolling", () => tasks.map_index(plant_size, 32, number => enroll(office, number)))
  last = workers[plant_size - 1]
  (first_client, last_client) = (join("worker0", workers[0]), join("worker{plant_size - 1}", last))

  // The 20 highest tallies are picked, so nearly the whole plant is skipped.
  picked = post(sam, 4, 4h, workers.last_items(20).map(worker => worker.id))
  _ = timed("declining", () => first_client.post("/postings/{picked}/decline", :json(`{}`)))
  _ = last_client.post("/postings/{picked}/accept", :json(`{}`))

  // Only 100 can work these hours, so every line is tried to its end.
  short = post(sam, 5, 8h, [])
  _ = timed("a crew's list", () => sam.get("/crews/day"))

  _ = exec.stop(server, :kill, 0s)
  server = timed("restarting", start)
  if sam.get_json<Posting>("/postings/{short}").offers.size != 100 { panic("offers are lost") }
  if timed("the hours owed", () => count_owed(sam)) != plant_size - 501 { panic("skips are lost") }
  if sam.get_json<Worker>("/workers/{workers[0].id}").tally != 240 { panic("a charge is lost") }

  _ = timed("canceling", () => sam.post("/postings/{picked}/cancel", :json(`{}`)))
  if sam.get_json<Worker>("/workers/{workers[0].id}").tally != 0 { panic("a refund is lost") }

  chained = sam.get_json<Posting>("/postings/{post(sam, 4, 3h, [], kind: "link")}")
  due = workers[..490] + workers.last_items(10)
  if chained.offers.map(offer => offer.worker).sorted() != due.map(worker => worker.id).sorted() {
    panic("the wrong workers have offers")
  }

  if exec.stop(server, :term, 10s) is not :exited(0) { panic("the server didn't stop cleanly") }
}
