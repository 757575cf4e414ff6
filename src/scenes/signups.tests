// What sign-ups do to offers.
import tasks
import server/scenarios { TestClient, move_clock, wait }
import ./plant {
  User, add_steward, add_worker, exact_hours, hours, no, offers, picking, post, posting, record,
  set_leave, set_terms, short_notice, sign_up, skips, station, tally, with_plant, yes,
}

with scenarios

// A field of the worker's offer for the latest hours, as JSON.
fn latest(worker: User, field: Str) -> Text {
  worker.client.get("/workers/{worker.id}/offers").json_at("items.0.{field}")
}

test "a yes accepts at once, if the posting lies wholly inside that one entry" {
  with_plant((office, sam) => {
    ann = add_worker(office, "ann", 0)
    for signups in [
      List.filled(1, yes(exact_hours(6, 8h + 1m, 20h))),
      [yes(exact_hours(6, 0h, 15h + 59m))],
      [yes(hours(6, 0, 12)), yes(hours(6, 12, 24))],
    ] {
      sign_up(ann, signups)
      path = post(sam, hours(6, 8, 16))
      expect offers(sam, path) == "ann open" and sam.post("{path}/cancel", "").status() == 200
    }

    sign_up(ann, [yes(hours(7, 8, 16))])
    path = post(sam, hours(7, 8, 16))
    expect offers(sam, path) == "ann accepted" and tally(ann) == 480
    expect ann.decline(path) == 200 and latest(ann, "by_signup") == "true" and tally(ann) == 480
  })
}

test "a yes stops at its limit, and hours that were backed out of don't count" {
  with_plant((office, sam) => {
    ann = add_worker(office, "ann", 0, signups: [yes(up_to: 480)])
    (saturday, sunday) = (post(sam, hours(6, 8, 16)), post(sam, hours(7, 8, 16)))
    expect offers(sam, saturday) == "ann accepted" and offers(sam, sunday) == "ann open"
    expect tally(ann) == 480 and ann.decline(saturday) == 200
    wait(65s)
    expect offers(sam, sunday) == "ann open" and tally(ann) == 480

    expect sam.post("{sunday}/cancel", "").status() == 200
    expect offers(sam, post(sam, hours(7, 8, 16))) == "ann accepted" and tally(ann) == 960
  })
}

test "a limit counts the posted length of hours inside its entry, by hand or on a timesheet" {
  with_plant((office, sam) => {
    ann = add_worker(office, "ann", 0)
    (straddling, inside) = (post(sam, hours(6, 8, 10)), post(sam, hours(6, 10, 12)))
    expect ann.accept(straddling) == 200 and ann.accept(inside) == 200
    move_clock(124h)
    expect record(sam, inside, ann, "null", is_excused: true) == 200

    for (limit, expected) in [(239, "ann open"), (240, "ann accepted")] {
      sign_up(ann, [yes(hours(6, 9, 48), up_to: limit)])
      path = post(sam, hours(7, 8, 10))
      expect offers(sam, path) == expected and sam.post("{path}/cancel", "").status() == 200
    }
  })
}

test "postings at the same time can't together pass a limit" {
  with_plant((office, sam) => {
    ann = add_worker(office, "ann", 0, signups: [yes(up_to: 480)])
    paths = simulate(only: [], () => tasks.map_index(2, i => post(sam, hours(6 + i, 8, 16))))
    expect paths.map(path => offers(sam, path)).sorted() == ["ann accepted", "ann open"]
    expect tally(ann) == 480
  })
}

test "a yes makes nobody eligible, and answers a retry" {
  with_plant((office, sam) => {
    ann = add_worker(office, "ann", 0, cap: 479, signups: [yes()])
    path = post(sam, hours(6, 8, 16))
    expect offers(sam, path) == ""
    set_terms(office, ann, `{"cap_minutes":480}`)
    wait(65s)
    expect offers(sam, path) == "ann accepted" and tally(ann) == 480
  })
}

test "a sign-up's charge is by the worker, and doesn't name the workmate who declined" {
  with_plant((office, sam) => {
    (ann, bob) = (add_worker(office, "ann", 0), add_worker(office, "bob", 10, signups: [yes()]))
    expect ann.decline(post(sam, hours(6, 8, 16))) == 200
    expect bob.client.get("/workers/{bob.id}/charges").text_at("items.0.by") == bob.id
  })
}

test "a yes accepts for a pick, which skips only those who were ahead before the charge" {
  with_plant((office, sam) => {
    stu = add_steward(office)
    _ = add_worker(office, "bob", 10)
    cyd = add_worker(office, "cyd", 20, signups: [yes()])
    _ = add_worker(office, "dee", 30)
    expect offers(sam, post(sam, hours(6, 8, 16), "[{picking(cyd)}]")) == "cyd accepted"
    expect tally(cyd) == 500 and skips(stu) == "bob out_of_turn"
    expect stu.get("/skips?owed=true").int_at("items.0.minutes_owed") == 480
  })
}

test "a no that overlaps by a minute declines at once, and the place goes on down the line" {
  with_plant((office, sam) => {
    ann = add_worker(office, "ann", 0, signups: [no(exact_hours(6, 15h + 59m, 20h))])
    bob = add_worker(office, "bob", 10, signups: [yes()])
    cyd = add_worker(office, "cyd", 20, signups: [no()])
    expect offers(sam, post(sam, hours(6, 8, 16))) == "ann declined, bob accepted"
    expect [ann, bob, cyd].map(tally) == [480, 490, 20]
    expect latest(ann, "by_signup") == "true" and latest(bob, "by_signup") == "true"
  })
}

test "an offer that no entry covers stays open, ahead of those who said yes" {
  with_plant((office, sam) => {
    signup = each(no(hours(6, 16, 20)), yes(exact_hours(6, 8h + 1m, 20h)))
    ann = add_worker(office, "ann", 0, signups: [signup])
    _ = add_worker(office, "bob", 10, signups: [yes()])
    _ = add_worker(office, "cyd", 20, signups: [no()])
    expect offers(sam, post(sam, hours(6, 8, 16))) == "ann open" and tally(ann) == 0
  })
}

test "those who aren't eligible are passed over uncharged, whatever they said" {
  with_plant((office, sam) => {
    stu = add_steward(office)
    ann = add_worker(office, "ann", 0, cap: 479, signups: [yes()])
    bob = add_worker(office, "bob", 10, signups: [no()])
    cyd = add_worker(office, "cyd", 20, signups: [yes()])
    set_leave(office, bob, [hours(6, 0, 24)])
    expect offers(sam, post(sam, hours(6, 8, 16))) == "cyd accepted"
    expect [ann, bob, cyd].map(tally) == [0, 10, 500] and skips(stu) == "ann cap, bob on_leave"
  })
}

test "everyone is seated as if those who said no weren't there" {
  with_plant((office, sam) => {
    ann = add_worker(office, "ann", 0, stations: ["weld", "paint"], signups: [yes()])
    bob = add_worker(office, "bob", 10, signups: [no()])
    cyd = add_worker(office, "cyd", 20, stations: ["paint"], signups: [yes()])
    dee = add_worker(office, "dee", 30, signups: [no()])
    path = post(sam, hours(6, 8, 16), `[{"station":"paint"},{"station":"weld"}]`)
    expect offers(sam, path) == "ann accepted, bob declined, cyd accepted"
    expect [ann, bob, cyd].map(station) == ["weld", "weld", "paint"]
    expect [ann, bob, cyd, dee].map(tally) == [480, 490, 500, 30]
  })
}

test "a no isn't charged twice for the same minutes, and leave refunds it" {
  with_plant((office, sam) => {
    stu = add_steward(office)
    ann = add_worker(office, "ann", 0, signups: [no()])
    bob = add_worker(office, "bob", 1000, signups: [yes()])
    cyd = add_worker(office, "cyd", 1010, signups: [yes()])
    expect offers(sam, post(sam, hours(6, 8, 16))) == "ann declined, bob accepted"
    expect offers(sam, post(sam, hours(6, 12, 20))) == "cyd accepted"
      and skips(stu) == "ann said_no"
    expect [ann, bob, cyd].map(tally) == [480, 1480, 1490]

    sunday = post(sam, hours(7, 8, 16))
    expect offers(sam, sunday) == "ann declined, bob accepted"
    expect [ann, bob].map(tally) == [960, 1960]
    set_leave(office, ann, [hours(7, 0, 24)])
    expect offers(sam, sunday) == "ann withdrawn, bob accepted" and tally(ann) == 480
  })
}

test "postings of the same hours at the same time charge a no once" {
  with_plant((office, sam) => {
    ann = add_worker(office, "ann", 0, signups: [no()])
    paths = simulate(only: [], () => tasks.map_index(2, _ => post(sam, hours(6, 8, 16))))
    wait(65s)
    expect paths.map(path => offers(sam, path)).sorted() == ["", "ann declined"]
    expect tally(ann) == 480
  })
}

test "a pick has to be able to accept, and a no is owed nothing for one" {
  with_plant((office, sam) => {
    stu = add_steward(office)
    (ann, bob) = (add_worker(office, "ann", 0, signups: [no()]), add_worker(office, "bob", 10))
    cyd = add_worker(office, "cyd", 20, signups: [yes()])
    for (pick, more) in [(ann, ""), (bob, short_notice)] {
      refused = sam.post("/postings", posting(hours(6, 8, 16), "[{picking(pick)}]", more))
      expect refused.status() == 409 and refused.text_at("error") == "not_eligible"
    }

    expect sam.get("/postings").int_at("items.size") == 0

    expect offers(sam, post(sam, hours(6, 8, 16), "[{picking(cyd)}]")) == "cyd accepted"
    expect skips(stu) == "ann said_no, bob out_of_turn" and [ann, cyd].map(tally) == [0, 500]
    owed = stu.get("/skips?owed=true")
    expect owed.int_at("items.size") == 1 and owed.text_at("items.0.name") == "bob"
    expect owed.int_at("items.0.minutes_owed") == 480
  })
}

test "at short notice only the sheet counts, and an offer that it doesn't cover lapses at once" {
  with_plant((office, sam) => {
    stu = add_steward(office)
    (ann, bob) = (add_worker(office, "ann", 0), add_worker(office, "bob", 10, signups: [yes()]))
    cyd = add_worker(office, "cyd", 20)
    dee = add_worker(office, "dee", 30, cap: 0, signups: [yes()])
    path = post(sam, hours(6, 8, 16), more: short_notice)
    expect offers(sam, path) == "ann lapsed, bob accepted" and skips(stu) == "ann no_answer"
    expect latest(ann, "by_signup") == "false" and tally(bob) == 490

    expect bob.decline(path) == 200 and offers(sam, path) == "ann lapsed, bob declined, cyd lapsed"
    expect sam.get(path).int_at("stations.0.vacant") == 1

    // Ann has had her turn, so it's too late for her to say yes.
    sign_up(ann, [yes()])
    set_terms(office, dee, `{"cap_minutes":1200}`)
    wait(65s)
    expect offers(sam, path) == "ann lapsed, bob declined, cyd lapsed, dee accepted"
    expect [ann, bob, cyd, dee].map(tally) == [0, 490, 20, 510]
  })
}

test "at short notice, a yes that's past its limit lapses and can't be picked" {
  with_plant((office, sam) => {
    ann = add_worker(office, "ann", 0, signups: [yes(up_to: 480)])
    expect offers(sam, post(sam, hours(6, 8, 16), "[{picking(ann)}]", short_notice))
      == "ann accepted"
    expect sam.post("/postings", posting(hours(7, 8, 9), "[{picking(ann)}]", short_notice)).status()
      == 409
    expect offers(sam, post(sam, hours(7, 8, 9), more: short_notice)) == "ann lapsed"
    expect sam.post("/postings", posting(hours(7, 8, 9), more: `,"answer_minutes":-1`)).status()
      == 400
  })
}

test "a yes doesn't take hours that its worker has backed out of, and still takes others" {
  with_plant((office, sam) => {
    ann = add_worker(office, "ann", 0, signups: [yes()])
    (more, status) = each(("", "open"), (short_notice, "lapsed"))
    (first, second) = (post(sam, hours(6, 8, 16)), post(sam, hours(6, 8, 16), more: more))
    expect offers(sam, first) == "ann accepted" and ann.decline(first) == 200
    wait(65s)
    expect offers(sam, second) == "ann {status}" and tally(ann) == 480
    expect sam.get(second).json_at("offers.0.by_signup") == "false"
    expect offers(sam, post(sam, hours(7, 8, 16))) == "ann accepted" and tally(ann) == 960
  })
}

test "backing out stops a yes from one shared minute, for as long as it stands declined" {
  with_plant((office, sam) => {
    ann = add_worker(office, "ann", 0, signups: [yes()])
    first = post(sam, hours(6, 8, 12))
    expect ann.decline(first) == 200
    overlapping = exact_hours(6, 11h + 59m, 16h)
    for (when, expected) in [(overlapping, "ann open"), (hours(6, 12, 16), "ann accepted")] {
      path = post(sam, when)
      expect offers(sam, path) == expected and sam.post("{path}/cancel", "").status() == 200
    }

    expect sam.post("/postings", posting(overlapping, "[{picking(ann)}]", short_notice)).status()
      == 409
    expect sam.post("{first}/cancel", "").status() == 200
    expect offers(sam, post(sam, overlapping)) == "ann accepted"
  })
}

test "a decline that wasn't backing out doesn't stop a yes" {
  with_plant((office, sam) => {
    ann = add_worker(office, "ann", 0)
    signups = [no(hours(6, 0, 12)), yes(hours(6, 12, 48))]
    is_by_hand = each(false, true)
    if not is_by_hand { sign_up(ann, signups) }
    first = post(sam, hours(6, 8, 16))
    if is_by_hand {
      expect ann.decline(first) == 200
      sign_up(ann, signups)
    }

    expect offers(sam, first) == "ann declined" and tally(ann) == 480
    expect offers(sam, post(sam, hours(6, 12, 16))) == "ann accepted" and tally(ann) == 720
  })
}
