// Vacant places, once a clock that was wrong has been put right.
import server/scenarios { kill, move_clock, start, wait }
import ./plant { add_worker, hours, offers, post, set_terms, with_plant }

with scenarios

fn run_fast(ahead: Duration, is_restarted: Bool) {
  move_clock(ahead)
  wait(70s)
  move_clock(-ahead)
  if is_restarted {
    kill()
    start([])
  }
}

test "a vacant place is tried within two minutes of a fast clock being put right" {
  with_plant((office, sam) => {
    ann = add_worker(office, "ann", 0, cap: 0)
    path = post(sam, hours(1, 14, 18))
    run_fast(each(5h, 1h), is_restarted: each(false, true))
    set_terms(office, ann, `{"cap_minutes":600}`)
    wait(2m)
    expect offers(sam, path) == "ann open"
  })
}

test "an offer that lapsed on a fast clock stays lapsed, and its place goes down the line" {
  with_plant((office, sam) => {
    _ = (add_worker(office, "ann", 0), add_worker(office, "bob", 10))
    path = post(sam, hours(1, 14, 18))
    run_fast(5h, is_restarted: each(false, true))
    wait(2m)
    expect offers(sam, path) == "ann lapsed, bob open"
  })
}
