// Times postings that all of a full plant decline by their sign-ups, or let lapse at short notice,
// with or without picks, and taking their places late.
import exec
import tasks
import web
import server/rules
import server/saved_state
import ../src/signups { Sheet, Signup }
import ../src/spans { Hours }
import ../src/state { database }
import ./shared/built {
  Invited, Offer, count_owed, enroll, invite, join, log_in, needs_at, next_week, numbered,
  offers_of, post, start, tally_of, timed,
}

const plant_size = 10_000
const max_picks = 20

// Eight hours on the Saturday that's this many weeks after the next one.
fn saturday(weeks: Int) -> Hours { next_week(6, 13h, 8h, weeks_later: weeks) }

// Gives everyone 100 noes, up to week 1, which only the first worker lacks. Those who will be
// picked trade their oldest for a yes to week 3. They're written straight to the store, since
// logging everyone in would take 20,000 password hashes.
fn sign_up(workers: [Invited]) {
  noes = List.filled_by(100, i => Signup { hours: saturday(i - 98).span(), answer: :no })
  with_yes = noes[1..] + [Signup { hours: saturday(3).span(), answer: :yes(none) }]
  opened = database.open()
  operator = opened.operator()
  with saved_state.Store = take opened {
    _ = tasks.map_index(workers.size, 32, number => {
      database.change(rules.no_caller(), (state, tx) => {
        tx.act_for(operator, workers[number].id)
        state.sheets.put(workers[number].id, Sheet {
          signups: if number == 0 {
            copy noes[..99]
          } else if number < plant_size - max_picks {
            noes
          } else {
            with_yes
          },
        })
      })
    })
  }
}

fn promptly<T: Owned, E>(what: Str, work: fn() -> T fails E) -> T {
  began = Clock.monotonic()
  answer = timed(what, work)
  if Clock.monotonic() - began > 5s { panic("that took over five seconds") }
  answer
}

fn count(supervisor: web.Client, id: Str, status: Str) -> Int {
  offers_of(supervisor, id).count(it => it.status == status)
}

fn main() {
  var running = start()
  office = log_in("office")
  sam = join("sam", invite(office, "sam", ["supervisor", "steward"]))

  // Everyone has as many stations and periods of leave as they may.
  (stations, leave) = (numbered("station", 100), List.filled_by(100, i => saturday(100 + i)))
  workers = timed("enrolling", () => {
    tasks.map_index(plant_size, 32, number => enroll(office, number, stations, leave: leave))
  })

  _ = exec.stop(running, :term, 60s)
  timed("signing up", () => sign_up(workers))
  running = start()

  needs = needs_at(stations[..50], 10)
  declined = promptly("all decline", () => post(sam, saturday(0), needs))
  if count(sam, declined, "declined") != plant_size { panic("not everyone declined") }
  again = promptly("all have declined already", () => post(sam, saturday(0), needs))
  if count(sam, again, "declined") != 0 { panic("someone was charged twice") }
  lapsed = promptly("all lapse", () => post(sam, saturday(2), needs, answer_minutes: 0))
  if count(sam, lapsed, "lapsed") != plant_size { panic("not every offer lapsed") }

  last = join("worker{plant_size - 1}", workers[plant_size - 1])
  for id in [declined, lapsed] {
    for answer in ["accept", "decline", "accept"] {
      _ = promptly("a late {answer}", () => last.post("/postings/{id}/{answer}", :json(`{}`)))
    }

    if count(sam, id, "accepted") != 1 { panic("a vacant place wasn't taken") }
  }

  if tally_of(sam, workers[plant_size - 1]) != plant_size - 1 + 960 {
    panic("a late acceptance wasn't charged just once")
  }

  with_picks = needs_at(stations[..50], 1, workers.last_items(max_picks))
  picked = promptly("all lapse ahead of picks", () => {
    post(sam, saturday(3), with_picks, answer_minutes: 0)
  })

  for number in 1..=2 {
    taker = join("worker{number}", workers[number])
    taken =
      promptly("a late accept", () => taker.post_json<Offer>("/postings/{picked}/accept", `{}`))
    if taken.station != "station-{max_picks + number - 1}" { panic("that's the wrong station") }
  }

  if timed("the hours owed", () => count_owed(sam, 480)) != plant_size - max_picks - 2 {
    panic("a debt is lost")
  }

  // Here it's a background job that goes down the line, once the only open offer is withdrawn.
  retried = promptly("one is asked", () => post(sam, saturday(1), needs_at(stations[..1], 1)))
  _ = office.request("/workers/{workers[0].id}/terms", web.Request {
    method: "PATCH",
    body: :json(`{"cap_minutes":0}`),
  })

  deadline = Clock.monotonic() + 30s
  timed("the rest decline", () => {
    while count(sam, retried, "declined") != plant_size - 1 {
      if Clock.monotonic() > deadline { panic("the retry didn't reach everyone") }
      _ = tasks.sleep(100ms)
    }
  })

  _ = exec.stop(running, :kill, 0s)
  running = timed("restarting", start)
  if tally_of(sam, workers[0]) != 480 { panic("a charge is lost") }
  for id in [again, declined] {
    _ = promptly("canceling", () => sam.post("/postings/{id}/cancel", :json(`{}`)))
  }

  if tally_of(sam, workers[0]) != 0 { panic("a refund is lost") }
  if exec.stop(running, :term, 60s) is not :exited(0) { panic("the server didn't stop cleanly") }
}
