import server/scenarios { TestClient, wait }
import ./plant {
  add_steward, add_worker, give_role, hours, offers, owed, picking, post, posting, set_leave,
  set_terms, short_notice, skips, tally, with_plant, yes,
}

with scenarios

test "stewards see who was passed over, and why" {
  with_plant((office, sam) => {
    stu = add_steward(office)
    _ = add_worker(office, "ann", 0, cap: 60)
    _ = add_worker(office, "bo", 1, crew: "night")
    _ = add_worker(office, "cy", 2, stations: ["paint"])
    _ = add_worker(office, "di", 3)
    _ = add_worker(office, "ed", 4, crew: "evening")
    _ = post(sam, hours(2, 14, 18), more: `,"answer_minutes":1`)
    expect skips(stu) == "ann cap, bo rest"

    // Nobody is behind Ed, so the hours don't go past him.
    wait(65s)
    expect skips(stu) == "ann cap, bo rest, di no_answer"
    expect sam.get("/skips").status() == 403
  })
}

test "those who were skipped for a pick are owed the hours, until a steward settles them" {
  with_plant((office, sam) => {
    stu = add_steward(office)
    (ann, _) = (add_worker(office, "ann", 0), add_worker(office, "bo", 1, cap: 0))
    (cy, di) = (add_worker(office, "cy", 2), add_worker(office, "di", 3))
    (ed, _) = (add_worker(office, "ed", 4), add_worker(office, "flo", 5))
    path = post(sam, hours(6, 8, 12), "[{picking(ed, places: 2)}]")
    expect offers(sam, path) == "ann open, ed open"
    expect skips(stu) == "bo cap, cy out_of_turn, di out_of_turn" and owed(stu) == ""
    expect ed.accept(path) == 200 and owed(stu) == "cy 240, di 240"

    // Cy gets a turn after all.
    expect ann.decline(path) == 200 and owed(stu) == "di 240"

    note = `{"note":"paid four hours"}`
    expect sam.post("{path}/skips/{di.id}/settle", note).status() == 403
    expect stu.post("{path}/skips/{cy.id}/settle", note).status() == 409
    expect stu.post("{path}/skips/{di.id}/settle", note).text_at("settlement.note")
      == "paid four hours"
    expect owed(stu) == ""
  })
}

test "a steward can't settle their own debt" {
  with_plant((office, sam) => {
    stu = add_steward(office)
    (ann, bob) = (add_worker(office, "ann", 0), add_worker(office, "bob", 10))
    give_role(office, ann, "steward")
    path = post(sam, hours(6, 8, 16), "[{picking(bob)}]")
    expect bob.accept(path) == 200

    (settle, note) = ("{path}/skips/{ann.id}/settle", `{"note":"paid"}`)
    expect ann.client.post(settle, note).status() == 403 and owed(ann.client) == "ann 480"
    expect stu.post(settle, note).status() == 200 and owed(ann.client) == ""
  })
}

test "a debt survives leave, and comes back if leave withdraws a decline" {
  with_plant((office, sam) => {
    stu = add_steward(office)
    (ann, bo) = (add_worker(office, "ann", 0), add_worker(office, "bo", 1))
    (cy, di) = (add_worker(office, "cy", 2), add_worker(office, "di", 3))
    path = post(sam, hours(6, 8, 12), "[{picking(di, places: 2)}]")
    expect di.accept(path) == 200 and ann.decline(path) == 200
    set_leave(office, cy, [hours(6, 0, 24)])
    expect bo.decline(path) == 200 and owed(stu) == "cy 240"
    set_leave(office, bo, [hours(6, 0, 24)])
    expect owed(stu) == "bo 240, cy 240"
  })
}

test "hours are owed once, if any pick takes them, and not if the posting is canceled" {
  with_plant((office, sam) => {
    stu = add_steward(office)
    _ = add_worker(office, "ann", 0, stations: ["weld", "paint"])
    (bo, cy) = (add_worker(office, "bo", 1), add_worker(office, "cy", 2, stations: ["paint"]))
    path = post(sam, hours(6, 8, 12), "[{picking(bo)},{picking(cy, station: "paint")}]")
    expect cy.accept(path) == 200 and owed(stu) == "ann 240"
    expect bo.accept(path) == 200 and owed(stu) == "ann 240"
    expect sam.post("{path}/cancel", "").status() == 200 and owed(stu) == ""
  })
}

test "someone who loses their turn to a pick at another station is owed the hours" {
  with_plant((office, sam) => {
    stu = add_steward(office)
    _ = add_worker(office, "ann", 0, stations: ["weld", "paint"])
    _ = add_worker(office, "bo", 10, stations: ["paint"])
    _ = add_worker(office, "cy", 20, stations: ["paint"])
    di = add_worker(office, "di", 5000)
    expect offers(sam, post(sam, hours(6, 8, 12), `[{"station":"weld"},{"station":"paint"}]`))
      == "ann open, bo open"

    // With Di welding, Ann has Bo's place. There was never one for Cy.
    path = post(sam, hours(7, 8, 12), `[{"station":"paint"},PICK]`.replace("PICK", picking(di)))
    expect offers(sam, path) == "ann open, di open" and di.accept(path) == 200
    expect skips(stu) == "bo out_of_turn" and owed(stu) == "bo 240"
    expect stu.get("/skips").text_at("items.0.station") == "paint"
  })
}

test "a pick has to be eligible, and fills one place" {
  with_plant((office, sam) => {
    ann = add_worker(office, "ann", stations: ["weld", "paint"], cap: 120)
    refused = sam.post("/postings", posting(hours(6, 8, 12), "[{picking(ann)}]"))
    expect refused.status() == 409 and refused.text_at("message").ends_with("cap")

    twice = "[{picking(ann)},{picking(ann, station: "paint")}]"
    expect sam.post("/postings", posting(hours(6, 8, 9), twice)).status() == 400
    expect sam.get("/postings").int_at("items.size") == 0
  })
}

test "nothing is owed for a pick who was withdrawn, and later had an ordinary turn" {
  with_plant((office, sam) => {
    stu = add_steward(office)
    (ann, bo) = (add_worker(office, "ann", 0), add_worker(office, "bo", 60))
    path = post(sam, hours(6, 8, 12), "[{picking(bo)}]")
    expect bo.accept(path) == 200 and owed(stu) == "ann 240"

    for worker in [ann, bo] { set_terms(office, worker, `{"cap_minutes":0}`) }
    set_terms(office, bo, `{"cap_minutes":240}`)
    wait(65s)
    expect bo.accept(path) == 200 and owed(stu) == ""
  })
}

// ## Picks at short notice

test "a pick who backs out and accepts again is still owed for, unless the place was taken" {
  with_plant((office, sam) => {
    stu = add_steward(office)
    (ann, bob) = (add_worker(office, "ann", 0), add_worker(office, "bob", 10, signups: [yes()]))
    path = post(sam, hours(6, 8, 16), "[{picking(bob)}]", short_notice)
    expect offers(sam, path) == "bob accepted" and tally(bob) == 490
    expect skips(stu) == "ann out_of_turn" and owed(stu) == "ann 480"
    expect bob.decline(path) == 200
    expect offers(sam, path) == "ann lapsed, bob declined" and owed(stu) == ""

    if each(false, true) {
      expect ann.accept(path) == 200 and tally(ann) == 480 and owed(stu) == ""
      expect bob.client.post("{path}/accept", "").text_at("error") == "not_open"
      return
    }

    expect bob.accept(path) == 200 and tally(bob) == 490 and owed(stu) == "ann 480"
    expect stu.post("{path}/skips/{ann.id}/settle", `{"note":"paid"}`).status() == 200
    expect owed(stu) == ""
  })
}

test "a debt outlasts an offer that lapses at once, until that's taken" {
  with_plant((office, sam) => {
    stu = add_steward(office)
    (dee, ann) = (add_worker(office, "dee", 0, signups: [yes()]), add_worker(office, "ann", 10))
    bob = add_worker(office, "bob", 20, signups: [yes()])
    cyd = add_worker(office, "cyd", 30, signups: [yes()])
    path = post(sam, hours(6, 8, 16), "[{picking(bob, places: 2)}]", short_notice)
    expect offers(sam, path) == "bob accepted, dee accepted" and owed(stu) == "ann 480"

    expect dee.decline(path) == 200 and tally(cyd) == 510
    expect offers(sam, path) == "ann lapsed, bob accepted, cyd accepted, dee declined"
    expect owed(stu) == "ann 480"

    expect cyd.decline(path) == 200 and ann.accept(path) == 200
    expect tally(ann) == 490 and owed(stu) == ""
    expect ann.decline(path) == 200 and owed(stu) == ""
  })
}

test "someone who could have had a pick's place is owed the hours, if they had no time to answer" {
  with_plant((office, sam) => {
    stu = add_steward(office)
    _ = add_worker(office, "ann", 0)
    _ = add_worker(office, "eve", 5, stations: ["paint"])
    _ = add_worker(office, "bob", 10, signups: [yes()])
    cyd = add_worker(office, "cyd", 20, signups: [yes()])
    stations = `[PICK,{"station":"paint"}]`.replace("PICK", picking(cyd, places: 2))
    has_time = each(false, true)
    path = post(sam, hours(6, 8, 16), stations, if has_time { "" } else { short_notice })
    if has_time { wait(61m) }

    expect offers(sam, path) == "ann lapsed, bob accepted, cyd accepted, eve lapsed"
    if has_time {
      expect skips(stu) == "ann no_answer, bob out_of_turn, eve no_answer" and owed(stu) == ""
    } else {
      expect skips(stu) == "ann out_of_turn, eve no_answer" and owed(stu) == "ann 480"
    }
  })
}

test "someone who had no time to answer isn't owed for a pick whose station they can't work" {
  with_plant((office, sam) => {
    (stu, ann) = (add_steward(office), add_worker(office, "ann", 0))
    bob = add_worker(office, "bob", 10, signups: [yes()])
    cyd = add_worker(office, "cyd", 20, stations: ["paint"], signups: [yes()])
    stations = "[{picking(bob, places: 2)},{picking(cyd, station: "paint")}]"
    path = post(sam, hours(6, 8, 16), stations, short_notice)
    expect offers(sam, path) == "ann lapsed, bob accepted, cyd accepted"
    expect skips(stu) == "ann out_of_turn" and owed(stu) == "ann 480"

    expect bob.decline(path) == 200
    expect offers(sam, path) == "ann lapsed, bob declined, cyd accepted"
    expect owed(stu) == "" and stu.get("/skips").int_at("items.0.minutes_owed") == 0
    refused = stu.post("{path}/skips/{ann.id}/settle", `{"note":"paid"}`)
    expect refused.status() == 409 and refused.text_at("error") == "nothing_owed"
  })
}
