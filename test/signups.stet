// Times postings that all of a full plant decline by their sign-ups, or let lapse at short notice,
// with or without picks, and taking their places late.
import exec
import json { Json }
import tasks
import time
import web
import server/rules
import server/saved_state
import ../src/signups { Sheet, Signup }
import ../src/spans { Hours }
import ../src/state { database }
import ./shared/built { Created, Invited, Need, invite, join, log_in, start, timed }

const plant_size = 10_000
const max_picks = 20

data Offer is Json { status: Text, station: Text }
data Posting is Json { offers: List<Offer> }
data Skip is Json { minutes_owed: Int }
data Skips is Json { items: List<Skip>, next: Text? }
data Worker is Json { tally: Int }

// Eight hours on the Saturday that's this many weeks after the next one.
fn saturday(weeks: Int) -> Hours {
  date = time.date(Clock.now()).monday().plus_days(12 + 7 * weeks) else panic("that's a date")
  Hours { start: date.start_of_day() + 13h, end: date.start_of_day() + 21h }
}

// Everyone has as many stations and periods of leave as they may.
fn enroll(office: web.Client, number: Int) -> Invited {
  invited = invite(office, "worker{number}")
  terms = json.object()
    .put("stations", List.filled_by(100, i => "station-{i}"))
    .put("leave", List.filled_by(100, i => saturday(100 + i)))
    .put("cap_minutes", 1200)
    .put("rest_minutes", 660)
  form = json.object().put("person", invited.id).put("crew", "day").put("starting_minutes", number)
  _ = office.post("/workers", :json(form.object("terms", terms).finish()))
  invited
}

// Gives everyone 100 noes, up to week 1, which only the first worker lacks. Those who will be
// picked trade their oldest for a yes to week 3. They're written straight to the store, since
// logging everyone in would take 20,000 password hashes.
fn sign_up(workers: [Invited]) {
  noes = List.filled_by(100, i => Signup { hours: saturday(i - 98).span(), answer: :no })
  with_yes = noes[1..] + [Signup { hours: saturday(3).span(), answer: :yes(none) }]
  opened = database.open()
  operator = opened.operator()
  with saved_state.Store = take opened {
    _ = tasks.map_index(workers.size, 32, number => {
      database.change(rules.no_caller(), (state, tx) => {
        tx.act_for(operator, workers[number].id)
        state.sheets.put(workers[number].id, Sheet {
          signups: if number == 0 {
            copy noes[..99]
          } else if number < plant_size - max_picks {
            noes
          } else {
            with_yes
          },
        })
      })
    })
  }
}

fn promptly<T: Owned, E>(what: Str, work: fn() -> T fails E) -> T {
  began = Clock.monotonic()
  answer = timed(what, work)
  if Clock.monotonic() - began > 5s { panic("that took over five seconds") }
  answer
}

// Returns the posting's id.
fn post(
  supervisor: web.Client,
  what: Str,
  hours: Hours,
  answer_minutes: Int,
  stations: Int = 50,
  places: Int = 10,
  picks: [Invited] = [],
) -> Text {
  needs = List.filled_by(stations, i => Need {
    station: "station-{i}",
    places,
    picks: picks.get(i).map(pick => List.filled(1, pick.id)) else [],
  })

  form = json.object()
    .put("hours", hours)
    .put("stations", needs)
    .put("answer_minutes", answer_minutes)
    .finish()
  promptly(what, () => supervisor.post_json<Created>("/postings", form).id)
}

fn count(supervisor: web.Client, id: Str, status: Str) -> Int {
  supervisor.get_json<Posting>("/postings/{id}").offers.count(it => it.status == status)
}

fn count_owed(steward: web.Client) -> Int {
  var owed = 0, from = ""
  loop {
    page = steward.get_json<Skips>("/skips?owed=true&limit=500&from={from}")
    owed += page.items.count(skip => skip.minutes_owed == 480)
    from = page.next else return owed
  }
}

fn main() {
  var running = start()
  office = log_in("office")
  sam = join("sam", invite(office, "sam", ["supervisor", "steward"]))
  workers =
    timed("enrolling", () => tasks.map_index(plant_size, 32, number => enroll(office, number)))
  _ = exec.stop(running, :term, 60s)
  timed("signing up", () => sign_up(workers))
  running = start()

  declined = post(sam, "all decline", saturday(0), 60)
  if count(sam, declined, "declined") != plant_size { panic("not everyone declined") }
  again = post(sam, "all have declined already", saturday(0), 60)
  if count(sam, again, "declined") != 0 { panic("someone was charged twice") }
  lapsed = post(sam, "all lapse", saturday(2), 0)
  if count(sam, lapsed, "lapsed") != plant_size { panic("not every offer lapsed") }

  last = join("worker{plant_size - 1}", workers[plant_size - 1])
  for id in [declined, lapsed] {
    for answer in ["accept", "decline", "accept"] {
      _ = promptly("a late {answer}", () => last.post("/postings/{id}/{answer}", :json(`{}`)))
    }

    if count(sam, id, "accepted") != 1 { panic("a vacant place wasn't taken") }
  }

  if sam.get_json<Worker>("/workers/{workers[plant_size - 1].id}").tally != plant_size - 1 + 960 {
    panic("a late acceptance wasn't charged just once")
  }

  picks = workers.last_items(max_picks)
  picked = post(sam, "all lapse ahead of picks", saturday(3), 0, places: 1, picks: picks)
  for number in 1..=2 {
    taker = join("worker{number}", workers[number])
    taken =
      promptly("a late accept", () => taker.post_json<Offer>("/postings/{picked}/accept", `{}`))
    if taken.station != "station-{max_picks + number - 1}" { panic("that's the wrong station") }
  }

  if timed("the hours owed", () => count_owed(sam)) != plant_size - max_picks - 2 {
    panic("a debt is lost")
  }

  // Here it's a background job that goes down the line, once the only open offer is withdrawn.
  retried = post(sam, "one is asked", saturday(1), 60, stations: 1, places: 1)
  _ = office.request("/workers/{workers[0].id}/terms", web.Request {
    method: "PATCH",
    body: :json(`{"cap_minutes":0}`),
  })

  deadline = Clock.monotonic() + 30s
  timed("the rest decline", () => {
    while count(sam, retried, "declined") != plant_size - 1 {
      if Clock.monotonic() > deadline { panic("the retry didn't reach everyone") }
      _ = tasks.sleep(100ms)
    }
  })

  _ = exec.stop(running, :kill, 0s)
  running = timed("restarting", start)
  first: Url = "/workers/{workers[0].id}"
  if sam.get_json<Worker>(first).tally != 480 { panic("a charge is lost") }
  for id in [again, declined] {
    _ = promptly("canceling", () => sam.post("/postings/{id}/cancel", :json(`{}`)))
  }

  if sam.get_json<Worker>(first).tally != 0 { panic("a refund is lost") }
  if exec.stop(running, :term, 60s) is not :exited(0) { panic("the server didn't stop cleanly") }
}
