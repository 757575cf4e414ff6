import server/scenarios { kill, move_clock, start, wait }
import ./plant { add_worker, exact_hours, hours, offers, picking, post, posting, tally, with_plant }

with scenarios

test "places go to the lowest qualified tallies on any shift, and a tie goes by seniority" {
  with_plant((office, sam) => {
    _ = add_worker(office, "ann", 0, stations: ["paint"])
    _ = add_worker(office, "di", 60)
    _ = add_worker(office, "bo", 60)
    cy = add_worker(office, "cy", 59, crew: "evening")
    expect offers(sam, post(sam, hours(6, 12, 16), `[{"station":"weld","places":2}]`))
      == "cy open, di open"
    expect cy.client.get("/workers/{cy.id}/offers").text_at("items.0.station") == "weld"
    expect offers(sam, post(sam, hours(7, 8, 12), more: `,"crew":"day"`)) == "di open"
  })
}

test "those who are on shift or need their rest aren't offered the hours" {
  with_plant((office, sam) => {
    _ = add_worker(office, "ann", 0, crew: "evening")
    _ = add_worker(office, "bo", 1, crew: "night")
    _ = add_worker(office, "cy", 2)
    path = post(sam, hours(2, 14, 18), `[{"station":"weld","places":3}]`)
    expect offers(sam, path) == "cy open"
    expect sam.get("/postings").int_at("items.0.stations.0.vacant") == 2
  })
}

test "open offers can't add up to more than the cap" {
  with_plant((office, sam) => {
    _ = add_worker(office, "ann", 0, cap: 300)
    _ = add_worker(office, "bo", 900)
    expect offers(sam, post(sam, hours(13, 8, 12))) == "ann open"
    expect offers(sam, post(sam, hours(7, 8, 12))) == "bo open"
    expect offers(sam, post(sam, hours(6, 8, 12))) == "ann open"
  })
}

test "the only painter isn't used up on welding" {
  with_plant((office, sam) => {
    _ = add_worker(office, "ann", 0, stations: ["weld", "paint"])
    _ = add_worker(office, "bo", 60)
    path = post(sam, hours(6, 8, 12), `[{"station":"weld"},{"station":"paint"}]`)
    expect offers(sam, path) == "ann open, bo open"
  })
}

test "only a supervisor posts, and only hours that someone could work" {
  with_plant((office, sam) => {
    ann = add_worker(office, "ann")
    good = posting(hours(6, 8, 12))
    expect ann.client.post("/postings", good).status() == 403
    expect office.post("/postings", good).status() == 403

    for bad in [
      posting(hours(1, 8, 12)),
      posting(hours(6, 8, 8)),
      posting(hours(6, 8, 21)),
      posting(hours(6, 8, 12), "[]"),
      posting(hours(6, 8, 12), `[{"station":"weld"},{"station":"weld"}]`),
      posting(hours(6, 8, 12), `[{"station":"weld","places":500},{"station":"paint"}]`),
      good.replace("08:00:00", "08:00:30"),
      good.replace("2027", "9999"),
      good.replace("2027", "1969"),
    ] {
      expect sam.post("/postings", bad).status() == 400
    }
  })
}

test "a posting that's refused says why, and isn't saved" {
  with_plant((office, sam) => {
    ann = add_worker(office, "ann", 0, stations: ["weld", "paint"])
    saturday = hours(6, 8, 16)
    for (bad, code) in [
      (posting(hours(1, 8, 16)), "too_late"),
      (posting(exact_hours(1, 367 * 24h + 9h, 367 * 24h + 17h)), "too_early"),
      (posting(exact_hours(6, 8h, 8h + 721m)), "too_long"),
      (posting(saturday, `[{"station":"weld"},{"station":"weld"}]`), "repeated_station"),
      (
        posting(saturday, `[{"station":"weld","places":500},{"station":"paint"}]`),
        "too_many_places",
      ),
      (posting(saturday, "[{picking(ann)},{picking(ann, station: "paint")}]"), "repeated_pick"),
    ] {
      refused = sam.post("/postings", bad)
      expect refused.status() == 400 and refused.text_at("error") == code
    }

    expect sam.get("/postings").int_at("items.size") == 0
  })
}

test "postings to come follow a change of timetable" {
  with_plant((office, sam) => {
    ann = add_worker(office, "ann")
    (tuesday, saturday) = (post(sam, hours(2, 8, 12)), post(sam, hours(6, 8, 12)))
    expect offers(sam, tuesday) == "" and ann.accept(saturday) == 200

    kill()
    start(["WORK_DAYS=6", "HOLIDAYS=2027-03-02"])
    wait(65s)
    expect offers(sam, tuesday) == "ann open"
    expect offers(sam, saturday) == "ann withdrawn" and tally(ann) == 0
  })
}

test "a shift that was worked still calls for its rest once the timetable has dropped it" {
  with_plant((office, sam) => {
    _ = add_worker(office, "ann", crew: "night")
    move_clock(118h)  // It's 07:00 on Saturday, and she came off Friday's shift an hour ago.
    noon = post(sam, hours(6, 12, 16))

    // The second start shows that it isn't just the timetable of the last one that's remembered.
    for _ in 0..2 {
      kill()
      start(["WORK_DAYS=4"])
      wait(65s)
      expect offers(sam, noon) == "" and offers(sam, post(sam, hours(6, 16, 20))) == ""
    }

    expect offers(sam, post(sam, hours(6, 17, 21))) == "ann open"
    expect offers(sam, post(sam, hours(13, 2, 6))) == "ann open"
  })
}

test "the server starts on a new timetable after the clock is set back to before a vacant posting" {
  with_plant((office, sam) => {
    _ = add_worker(office, "ann", crew: "night")
    path = post(sam, hours(1, 10, 12))
    expect offers(sam, path) == ""
    move_clock(2h)
    wait(5s)

    kill()
    move_clock(-2h)
    start(["HOLIDAYS=2027-03-01"])
    wait(5s)
    expect offers(sam, path) == "ann open"
  })
}

test "the plant's zone and its day shift's start decide who is on duty, to the minute" {
  with_plant((office, sam) => {
    ann = add_worker(office, "ann")
    kill()
    start(["PLANT_ZONE=America/Detroit", "DAY_SHIFT_STARTS=07:01"])

    // Her shift ends at 20:01 UTC.
    expect offers(sam, post(sam, hours(2, 20, 22))) == ""
    expect ann.accept(post(sam, exact_hours(2, 20h + 1m, 22h))) == 200
    expect tally(ann) == 119
  })
}
