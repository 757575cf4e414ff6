import tasks
import server/scenarios { TestClient, move_clock }
import ./plant {
  add_worker, charges, exact_hours, hours, leave, offers, post, set_leave, set_terms, tally,
  transfer, with_plant,
}

with scenarios

test "leave that's entered late refunds a decline that it overlaps, once and for good" {
  with_plant((office, sam) => {
    (ann, bob) = (add_worker(office, "ann", 0), add_worker(office, "bob", 10))
    path = post(sam, hours(6, 8, 16))
    expect ann.decline(path) == 200 and bob.accept(path) == 200 and tally(bob) == 490
    set_leave(office, ann, [hours(6, 16, 24)])
    expect tally(ann) == 480

    overlapping = exact_hours(6, 15h + 59m, 24h)
    sent: List<List<Text>> = [[overlapping], [overlapping], []]
    for periods in sent {
      set_leave(office, ann, periods)
      expect offers(sam, path) == "ann withdrawn, bob accepted"
      expect tally(ann) == 0 and charges(ann) == [480, -480]
    }
  })
}

test "only leave refunds backing out, even once it's past, and to the tally that was charged" {
  with_plant((office, sam) => {
    ann = add_worker(office, "ann", 0)
    path = post(sam, hours(6, 8, 16))
    expect ann.accept(path) == 200 and ann.decline(path) == 200
    set_terms(office, ann, `{"cap_minutes":0}`)
    _ = add_worker(office, "eve", 1000, crew: "evening")
    expect transfer(office, ann, "evening") == 200 and charges(ann) == [480]

    move_clock(24h * 7)
    set_leave(office, ann, [hours(6, 0, 24)])
    expect office.get("/workers/{ann.id}").int_at("stints.0.tally") == 0 and tally(ann) == 1000
  })
}

test "leave doesn't refund hours that have begun, unless the clock lets the worker back out" {
  with_plant((office, sam) => {
    ann = add_worker(office, "ann")
    path = post(sam, hours(1, 14, 16))
    expect ann.accept(path) == 200
    move_clock(6h)
    set_leave(office, ann, [hours(1, 14, 24)])
    expect offers(sam, path) == "ann accepted" and tally(ann) == 120

    move_clock(-2h)
    expect ann.decline(path) == 200 and offers(sam, path) == "ann withdrawn" and tally(ann) == 0
  })
}

test "a decline that races leave costs nothing" {
  with_plant((office, sam) => {
    ann = add_worker(office, "ann")
    path = post(sam, hours(6, 8, 12))
    statuses = simulate(only: [], () => tasks.map_index(2, i => {
      if i == 0 { return ann.decline(path) }
      office.patch("/workers/{ann.id}/terms", leave([hours(6, 0, 24)])).status()
    }))

    expect statuses[1] == 200 and offers(sam, path) == "ann withdrawn" and tally(ann) == 0
    expect (statuses[0], charges(ann).size) is (200, 2) | (409, 0)
  })
}
