// Runs the built server at its largest sizes, and kills it to see that its data is on the disk.
import exec
import tasks
import ./shared/built {
  count_owed, enroll, invite, join, log_in, needs_at, next_week, numbered, offers_of, post, start,
  tally_of, timed,
}

const plant_size = 10_000

// The first 480 workers can each work two neighboring links of a chain. The next 10 can only work
// the first link, so each of them needs someone to move along at every link. There's no room for
// the thousands after them, until the 10 who alone can work the last link.
fn links(number: Int) -> List<Text> {
  if number < 480 { return List.filled_by(2, i => "link-{number / 10 + i}") }
  if number < 490 { return ["link-0"] }
  if number < plant_size - 10 { numbered("link", 49) } else { ["link-49"] }
}

// Everyone can work 100 stations.
fn stations_of(number: Int) -> List<Text> {
  links(number) + numbered("station", 100 - links(number).size)
}

// Caps rise with tallies, so that long hours have to go past nearly everyone.
fn cap_of(number: Int) -> Int {
  if number < plant_size - 100 { 240 } else { 2400 }
}

fn main() {
  var server = start()
  office = log_in("office")
  sam = join("sam", invite(office, "sam", ["supervisor", "steward"]))
  workers = timed("enrolling", () => {
    tasks.map_index(
      plant_size,
      32,
      number => enroll(office, number, stations_of(number), cap_of(number)),
    )
  })

  last = workers[plant_size - 1]
  (first_client, last_client) = (join("worker0", workers[0]), join("worker{plant_size - 1}", last))

  // Each posting has 500 places. The 20 highest tallies are picked for this one, so nearly the
  // whole plant is skipped.
  with_picks = needs_at(numbered("station", 50), 10, workers.last_items(20))
  picked = timed("posting with picks", () => post(sam, next_week(4, 15h, 4h), with_picks))
  _ = timed("declining", () => first_client.post("/postings/{picked}/decline", :json(`{}`)))
  _ = last_client.post("/postings/{picked}/accept", :json(`{}`))

  // Only 100 can work these hours, so every line is tried to its end.
  without_picks = needs_at(numbered("station", 50), 10)
  short = timed("posting long hours", () => post(sam, next_week(5, 15h, 8h), without_picks))
  _ = timed("a crew's list", () => sam.get("/crews/day"))

  _ = exec.stop(server, :kill, 0s)
  server = timed("restarting", start)
  if offers_of(sam, short).size != 100 { panic("offers are lost") }
  if timed("the hours owed", () => count_owed(sam, 240)) != plant_size - 501 {
    panic("skips are lost")
  }

  if tally_of(sam, workers[0]) != 240 { panic("a charge is lost") }

  _ = timed("canceling", () => sam.post("/postings/{picked}/cancel", :json(`{}`)))
  if tally_of(sam, workers[0]) != 0 { panic("a refund is lost") }

  chain = needs_at(numbered("link", 50), 10)
  chained = timed("posting a chain", () => post(sam, next_week(4, 15h, 3h), chain))
  due = workers[..490] + workers.last_items(10)
  if offers_of(sam, chained).map(it => it.worker).sorted() != due.map(it => it.id).sorted() {
    panic("the wrong workers have offers")
  }

  if exec.stop(server, :term, 10s) is not :exited(0) { panic("the server didn't stop cleanly") }
}
