import tasks
import server/scenarios { move_clock, power_loss, start, wait }
import ./plant {
  add_person, add_worker, exact_hours, hours, offers, post, record, set_leave, set_terms, stints,
  tally, transfer, with_plant,
}

with scenarios

test "a transfer enters at the new crew's average, and the old tally is kept" {
  with_plant((office, _) => {
    ann = add_worker(office, "ann", 900)
    _ = add_worker(office, "bo", 100, crew: "night")
    _ = add_worker(office, "cy", 201, crew: "night")
    expect transfer(office, ann, "day") == 409
    expect transfer(office, ann, "night") == 200 and tally(ann) == 151
    expect office.get("/workers/{ann.id}").int_at("stints.0.tally") == 900
    expect transfer(office, ann, "evening") == 200 and tally(ann) == 151
  })
}

test "hours that clash with the new shift are refunded, to the tally that was charged" {
  with_plant((office, sam) => {
    (ann, _) = (add_worker(office, "ann", 10), add_worker(office, "bo", 60))
    _ = add_worker(office, "cy", 500, crew: "evening")
    (tuesday, sunday) = (post(sam, hours(2, 14, 18)), post(sam, hours(7, 8, 12)))
    expect ann.accept(tuesday) == 200 and transfer(office, ann, "evening") == 200
    wait(3s)
    expect offers(sam, tuesday) == "ann withdrawn, bo open"
    expect office.get("/workers/{ann.id}").int_at("stints.0.tally") == 10
    expect tally(ann) == 500 and ann.accept(sunday) == 200 and tally(ann) == 740
  })
}

test "hours that a transfer to an empty crew withdraws are refunded to the tally that it carries" {
  with_plant((office, sam) => {
    ann = add_worker(office, "ann", 0)
    is_empty = each(true, false)
    if not is_empty { _ = add_worker(office, "eve", 100, crew: "evening") }
    path = post(sam, hours(2, 14, 18))
    expect ann.accept(path) == 200 and transfer(office, ann, "evening") == 200
    expect offers(sam, path) == "ann withdrawn"
    expect stints(ann) == if is_empty { [240, 0] } else { [0, 100] }
    if not is_empty { return }

    expect office.get("/workers/{ann.id}").int_at("stints.1.starting_minutes") == 240
    charges = office.get("/workers/{ann.id}/charges")
    expect (charges.int_at("items.1.stint"), charges.int_at("items.1.minutes")) == (1, -240)
    expect tally(add_worker(office, "flo", crew: "evening")) == 0
  })
}

test "a correction or a refund follows a tally that's carried twice, even after a restart" {
  with_plant((office, sam) => {
    ann = add_worker(office, "ann", 0)
    path = post(sam, hours(7, 8, 16))
    expect ann.accept(path) == 200
    expect transfer(office, ann, "evening") == 200 and transfer(office, ann, "night") == 200
    power_loss()
    start([])

    if each(false, true) {
      expect sam.post("{path}/cancel", "").status() == 200 and stints(ann) == [480, 480, 0]
    } else {
      move_clock(7 * 24h)
      expect record(sam, path, ann, exact_hours(7, 8h, 16h + 30m)) == 200
      expect stints(ann) == [480, 480, 510]
    }
  })
}

test "a refund to a carried tally leaves alone someone who has since joined at the average" {
  with_plant((office, sam) => {
    ann = add_worker(office, "ann", 0)
    path = post(sam, hours(7, 8, 16))
    expect ann.accept(path) == 200 and transfer(office, ann, "evening") == 200
    flo = add_worker(office, "flo", crew: "evening")
    expect [ann, flo].map(tally) == [480, 480]

    expect sam.post("{path}/cancel", "").status() == 200 and [ann, flo].map(tally) == [0, 480]
    expect sam.get("/crews/evening").int_at("average") == 240
  })
}

test "a refund follows a tally only as far as it was carried" {
  with_plant((office, sam) => {
    ann = add_worker(office, "ann", 0)
    _ = add_worker(office, "ned", 100, crew: "night", stations: ["paint"])
    expect ann.decline(post(sam, hours(7, 8, 16))) == 200
    for crew in ["evening", "night", "day"] { expect transfer(office, ann, crew) == 200 }
    set_leave(office, ann, [hours(7, 0, 24)])
    expect stints(ann) == [480, 0, 100, 100]
  })
}

test "a lower cap withdraws what no longer fits, and keeps what was accepted" {
  with_plant((office, sam) => {
    ann = add_worker(office, "ann")
    (saturday, sunday) = (post(sam, hours(6, 8, 12)), post(sam, hours(7, 8, 12)))
    expect ann.accept(sunday) == 200
    set_terms(office, ann, `{"cap_minutes":479}`)
    expect offers(sam, saturday) == "ann withdrawn" and offers(sam, sunday) == "ann accepted"
    expect ann.decline(saturday) == 409 and tally(ann) == 240

    set_terms(office, ann, `{"cap_minutes":480}`)
    wait(65s)
    expect offers(sam, saturday) == "ann open"
  })
}

test "hours that are withdrawn for leave don't take others with them" {
  with_plant((office, sam) => {
    ann = add_worker(office, "ann")
    (saturday, sunday) = (post(sam, hours(6, 8, 12)), post(sam, hours(7, 8, 12)))
    expect ann.accept(saturday) == 200 and ann.accept(sunday) == 200
    set_terms(office, ann, "\{\"cap_minutes\":240,\"leave\":[{hours(6, 0, 24)}]}")
    expect offers(sam, saturday) == "ann withdrawn" and offers(sam, sunday) == "ann accepted"

    set_terms(office, ann, `{"stations":["paint"]}`)
    expect offers(sam, sunday) == "ann withdrawn" and tally(ann) == 0
  })
}

test "someone who leaves the plant loses their offers and their place in the average" {
  with_plant((office, sam) => {
    (ann, _) = (add_worker(office, "ann", 0), add_worker(office, "bo", 60))
    path = post(sam, hours(6, 8, 12))
    expect office.delete("/people/{ann.id}").status() == 204
    wait(3s)
    expect offers(sam, path) == "ann withdrawn, bo open" and ann.accept(path) == 401
    expect sam.get("/crews/day").int_at("average") == 60 and transfer(office, ann, "night") == 409
  })
}

test "someone who has left can't be enrolled" {
  with_plant((office, _) => {
    ann = add_person(office, "ann")
    expect office.delete("/people/{ann.id}").status() == 204
    form =
      `{"person":"ID","crew":"day","terms":{"stations":[],"cap_minutes":60,"rest_minutes":660}}`
    expect office.post("/workers", form.replace("ID", ann.id)).status() == 409
  })
}

test "changing one of a worker's terms keeps the others" {
  with_plant((office, sam) => {
    ann = add_worker(office, "ann")
    set_leave(office, ann, [hours(6, 0, 24)])
    set_terms(office, ann, `{"rest_minutes":781}`)
    set_terms(office, ann, `{"cap_minutes":239}`)
    set_terms(office, ann, `{"stations":["paint","weld"]}`)
    for barred in [hours(6, 8, 9), hours(2, 14, 17), hours(7, 8, 12)] {
      expect offers(sam, post(sam, barred)) == ""
    }

    expect offers(sam, post(sam, hours(2, 14, 16))) == "ann open"
  })
}

test "an acceptance that races new terms or a cancellation leaves no charge" {
  is_canceled = each(false, true)
  with_plant((office, sam) => {
    ann = add_worker(office, "ann")
    path = post(sam, hours(6, 8, 12))
    statuses = simulate(only: [], () => tasks.map_index(2, i => {
      if i == 0 { return ann.accept(path) }
      if is_canceled { return sam.post("{path}/cancel", "").status() }
      office.patch("/workers/{ann.id}/terms", `{"cap_minutes":239}`).status()
    }))

    expect statuses[1] == 200 and tally(ann) == 0
    expect offers(sam, path) == if is_canceled { "ann canceled" } else { "ann withdrawn" }

    // If she was first, she has a charge and its refund.
    charges = ann.client.get("/workers/{ann.id}/charges").int_at("items.size")
    expect (statuses[0], charges) is (200, 2) | (409, 0)
  })
}
