import server/scenarios { move_clock }
import ./plant { add_worker, hours, offers, post, record, set_terms, tally, with_plant }

with scenarios

test "missed hours free the cap, and stay charged unless they're excused" {
  with_plant((office, sam) => {
    ann = add_worker(office, "ann", cap: 240)
    path = post(sam, hours(1, 14, 18))
    expect ann.accept(path) == 200
    move_clock(10h)
    expect record(sam, path, ann, "null") == 200 and tally(ann) == 240
    expect record(sam, path, ann, hours(1, 14, 15), is_excused: true) == 200 and tally(ann) == 60
    expect record(sam, path, ann, hours(1, 14, 15)) == 200 and tally(ann) == 240

    expect offers(sam, post(sam, hours(6, 8, 12))) == ""
    expect offers(sam, post(sam, hours(6, 8, 11))) == "ann open"
  })
}

test "staying late is charged, and withdraws the hours that it leaves no rest for" {
  with_plant((office, sam) => {
    ann = add_worker(office, "ann")
    (saturday, sunday) = (post(sam, hours(6, 15, 19)), post(sam, hours(7, 6, 8)))
    expect ann.accept(saturday) == 200 and ann.accept(sunday) == 200
    move_clock(132h)
    expect record(sam, saturday, ann, hours(6, 15, 20)) == 200
    expect offers(sam, sunday) == "ann withdrawn" and tally(ann) == 300
  })
}

test "a timesheet is for accepted hours that are over, and no minute is on two" {
  with_plant((office, sam) => {
    (ann, bo) = (add_worker(office, "ann", 0), add_worker(office, "bo", 900))
    first = post(sam, hours(1, 14, 16), `[{"station":"weld","places":2}]`)
    second = post(sam, hours(1, 16, 18))
    expect ann.accept(first) == 200 and ann.accept(second) == 200 and bo.decline(first) == 200
    expect record(sam, first, ann, "null") == 409

    move_clock(10h)
    expect record(ann.client, first, ann, "null") == 403
    expect record(sam, first, bo, "null") == 409
    expect sam.put("{first}/timesheets/{ann.id}", `{}`).status() == 400
    expect record(sam, first, ann, hours(1, 16, 17)) == 400
    expect record(sam, first, ann, hours(1, -9, 16)) == 400
    expect record(sam, first, ann, hours(1, 14, 20)) == 409

    expect record(sam, first, ann, hours(1, 14, 17)) == 200
    expect record(sam, second, ann, hours(1, 16, 18)) == 409
    expect record(sam, second, ann, hours(1, 17, 18), is_excused: true) == 200 and tally(ann) == 240
  })
}

test "hours that were worked aren't withdrawn or canceled when the clock is set back" {
  with_plant((office, sam) => {
    ann = add_worker(office, "ann")
    path = post(sam, hours(1, 14, 15))
    expect ann.accept(path) == 200
    move_clock(6h)
    expect record(sam, path, ann, hours(1, 14, 15)) == 200

    move_clock(-2h)
    set_terms(office, ann, `{"stations":["paint"]}`)
    expect sam.post("{path}/cancel", "").status() == 409
    expect offers(sam, path) == "ann recorded" and tally(ann) == 60
  })
}
