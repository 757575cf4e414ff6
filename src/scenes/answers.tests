import tasks
import server/scenarios { kill, move_clock, start, wait }
import ./plant { add_worker, hours, offers, post, tally, with_plant }

with scenarios

test "accepting and declining are charged alike, and a decline passes the place on" {
  with_plant((office, sam) => {
    (ann, bo) = (add_worker(office, "ann", 7), add_worker(office, "bo", 60))
    path = post(sam, hours(6, 8, 12))
    expect tally(ann) == 7 and bo.accept(path) == 404
    expect ann.decline(path) == 200 and bo.accept(path) == 200
    expect offers(sam, path) == "ann declined, bo accepted"
    expect tally(ann) == 247 and tally(bo) == 300

    expect ann.accept(path) == 409 and ann.decline(path) == 409 and bo.accept(path) == 409
    charges = ann.client.get("/workers/{ann.id}/charges")
    expect charges.int_at("items.size") == 1 and charges.int_at("items.0.minutes") == 240
    expect charges.text_at("items.0.reason") == "declined"
  })
}

test "declined hours don't count toward the cap, and accepted ones do" {
  with_plant((office, sam) => {
    ann = add_worker(office, "ann", cap: 240)
    expect ann.decline(post(sam, hours(6, 8, 12))) == 200
    expect ann.accept(post(sam, hours(7, 8, 12))) == 200
    expect offers(sam, post(sam, hours(8, 14, 15))) == ""
  })
}

test "backing out frees the place, and costs nothing more" {
  with_plant((office, sam) => {
    (ann, bo) = (add_worker(office, "ann", 0), add_worker(office, "bo", 60))
    path = post(sam, hours(1, 14, 16))
    expect ann.accept(path) == 200 and ann.decline(path) == 200
    expect tally(ann) == 120 and bo.accept(path) == 200

    move_clock(5h)
    expect bo.decline(path) == 409
  })
}

test "an answer that's too late isn't charged" {
  with_plant((office, sam) => {
    ann = add_worker(office, "ann")
    path = post(sam, hours(6, 8, 12))
    move_clock(1h)
    expect ann.accept(path) == 409 and ann.decline(path) == 409 and tally(ann) == 0
  })
}

test "declines at the same time are each charged once, and pass to different people" {
  with_plant((office, sam) => {
    crew = ["ann", "bo", "cy", "di", "ed"].map(name => add_worker(office, name))
    path = post(sam, hours(6, 8, 12), `[{"station":"weld","places":2}]`)
    statuses = simulate(only: [], () => tasks.map_index(4, i => crew[i % 2].decline(path)))
    expect statuses.sorted() == [200, 200, 409, 409]
    expect offers(sam, path) == "ann declined, bo declined, cy open, di open"
    expect crew.map(tally) == [240, 240, 0, 0, 0]
  })
}

test "two postings at the same time can't together break a cap" {
  with_plant((office, sam) => {
    _ = add_worker(office, "ann", cap: 240)
    paths = simulate(only: [], () => tasks.map_index(2, i => post(sam, hours(6 + i, 8, 12))))
    expect paths.map(path => offers(sam, path)).sorted() == ["", "ann open"]
  })
}

test "an unanswered offer lapses with no charge, and the next in line gets it" {
  with_plant((office, sam) => {
    (ann, _) = (add_worker(office, "ann"), add_worker(office, "bo"))
    path = post(sam, hours(6, 8, 12), more: `,"answer_minutes":2`)
    kill()
    start([])
    wait(110s)
    expect offers(sam, path) == "ann open"
    wait(15s)
    expect offers(sam, path) == "ann lapsed, bo open" and tally(ann) == 0
  })
}

test "nothing is on offer once the hours have begun" {
  with_plant((office, sam) => {
    (ann, _) = (add_worker(office, "ann"), add_worker(office, "bo"))
    path = post(sam, hours(1, 14, 16), more: `,"answer_minutes":600`)
    move_clock(5h)
    wait(5s)
    expect offers(sam, path) == "ann lapsed" and ann.accept(path) == 409
  })
}

test "a vacant place is offered once someone becomes eligible" {
  with_plant((office, sam) => {
    ann = add_worker(office, "ann", cap: 240)
    (first, second) = (post(sam, hours(6, 8, 12)), post(sam, hours(7, 8, 12)))
    expect offers(sam, second) == "" and ann.decline(first) == 200
    wait(65s)
    expect offers(sam, first) == "ann declined" and offers(sam, second) == "ann open"
  })
}

test "canceling refunds everyone, and frees their hours" {
  with_plant((office, sam) => {
    (ann, bo) = (add_worker(office, "ann", 0), add_worker(office, "bo", 60))
    path = post(sam, hours(6, 8, 12), `[{"station":"weld","places":3}]`)
    expect ann.decline(path) == 200 and bo.accept(path) == 200
    expect bo.client.post("{path}/cancel", "").status() == 403
    expect sam.post("{path}/cancel", "").status() == 200
    expect sam.post("{path}/cancel", "").status() == 409
    expect tally(ann) == 0 and tally(bo) == 60

    _ = add_worker(office, "cy", 900)
    wait(65s)
    expect offers(sam, path) == "ann canceled, bo canceled"
    again = post(sam, hours(6, 8, 12), `[{"station":"weld","places":2}]`)
    expect offers(sam, again) == "ann open, bo open"

    move_clock(120h)
    expect sam.post("{again}/cancel", "").status() == 409
  })
}
