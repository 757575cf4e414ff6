// Vacant places, once a clock that was wrong has been put right.
import random { Rng }
import server/scenarios { kill, move_clock, start, wait }
import ./plant { add_worker, hours, offers, post, set_terms, with_plant }

with scenarios

fn run_fast(ahead: Duration, is_restarted: Bool) {
  move_clock(ahead)
  wait(70s)
  move_clock(-ahead)
  if is_restarted {
    kill()
    start([])
  }
}

test "a vacant place is tried within two minutes of a fast clock being put right" {
  with_plant((office, sam) => {
    ann = add_worker(office, "ann", 0, cap: 0)
    path = post(sam, hours(1, 14, 18))
    run_fast(each(5h, 1h), is_restarted: each(false, true))
    set_terms(office, ann, `{"cap_minutes":600}`)
    wait(2m)
    expect offers(sam, path) == "ann open"
  })
}

test "an offer that lapsed on a fast clock stays lapsed, and its place goes down the line" {
  with_plant((office, sam) => {
    _ = (add_worker(office, "ann", 0), add_worker(office, "bob", 10))
    path = post(sam, hours(1, 14, 18))
    run_fast(5h, is_restarted: each(false, true))
    wait(2m)
    expect offers(sam, path) == "ann lapsed, bob open"
  })
}

test "an offer that's made on a fast clock keeps its time to answer" {
  with_plant((office, sam) => {
    for (name, starting) in [("ann", 0), ("bob", 10), ("cyd", 20)] {
      _ = add_worker(office, name, starting)
    }

    path = post(sam, hours(6, 8, 16))
    expect offers(sam, path) == "ann open"
    run_fast(5h, is_restarted: false)
    expect offers(sam, path) == "ann lapsed, bob open"
    wait(5h + 50m)
    expect offers(sam, path) == "ann lapsed, bob open"
    wait(15m)
    expect offers(sam, path) == "ann lapsed, bob lapsed, cyd open"
  })
}

test "a restart gives a posting the new timetable that a fast clock kept from it" {
  with_plant((office, sam) => {
    ann = add_worker(office, "ann", 0, cap: 0)
    path = post(sam, hours(1, 15, 17))
    kill()
    move_clock(20h)
    start(["DAY_SHIFT_STARTS=10:00"])
    move_clock(-20h)

    // Her shift now runs until 18:00. README.md gives this offer as a limit, and the restart as its
    // cure.
    set_terms(office, ann, `{"cap_minutes":600}`)
    wait(2m)
    expect offers(sam, path) == "ann open"
    kill()
    start(["DAY_SHIFT_STARTS=10:00"])
    expect offers(sam, path) == "ann withdrawn"
  })
}

// Each move is by seconds, minutes or days, either way, and may come while the server is down.
fn upset_clock(edit rng: Rng) {
  var error = 0s
  for left in reverse 0..2 + rng.below(3) {
    is_down = rng.below(4) == 0
    if is_down { kill() }

    unit = [1s, 1m, 1h][rng.below(3)]
    wrong_by = if left == 0 { 0s } else { unit * (rng.below(200) - 20) }
    move_clock(wrong_by - error)
    error = wrong_by
    if is_down { start([]) }
    if left > 0 { wait(1s * rng.below(100)) }
  }
}

test "whatever the clock has done, each vacant place is tried in two minutes, and then each minute" {
  var rng = random.new(each(0..40))
  with_plant((office, sam) => {
    // Each has a station of their own, and no room yet. Zed may hold offers that lapse meanwhile.
    names: List<Text> = ["ann", "bob", "cyd"]
    crew = names.map(name => add_worker(office, name, 10, stations: [name], cap: 0))
    zed = add_worker(office, "zed", 0, stations: names.filter(_ => rng.below(2) == 0))
    paths = names.map(name => {
      date = 1 + rng.below(7)
      post(sam, hours(date, 14, 18), `[{"station":"NAME"}]`.replace("NAME", name))
    })

    upset_clock(edit rng)
    set_terms(office, zed, `{"stations":[]}`)
    for at, worker in crew {
      set_terms(office, worker, `{"cap_minutes":600}`)
      wait(if at == 0 { 2m } else { 62s })
      expect offers(sam, paths[at]).contains("{names[at]} open")
    }
  })
}
