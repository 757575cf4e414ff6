import tasks
import server/scenarios { TestClient, kill, move_clock, start }
import ./plant {
  User, add_worker, charges, exact_hours, give_role, hours, offers, post, record, set_terms, tally,
  with_plant,
}

with scenarios

fn refusal(supervisor: TestClient, path: Str, worker: User, worked: Str) -> Text {
  reply = supervisor.put("{path}/timesheets/{worker.id}", "\{\"worked\":{worked}}")
  "{reply.status()} {reply.text_at("error")}"
}

test "missed hours free the cap, and stay charged unless they're excused" {
  with_plant((office, sam) => {
    ann = add_worker(office, "ann", cap: 240)
    path = post(sam, hours(1, 14, 18))
    expect ann.accept(path) == 200
    move_clock(10h)
    expect record(sam, path, ann, "null") == 200 and tally(ann) == 240
    expect record(sam, path, ann, hours(1, 14, 15), is_excused: true) == 200 and tally(ann) == 60
    expect record(sam, path, ann, hours(1, 14, 15)) == 200 and tally(ann) == 240

    expect offers(sam, post(sam, hours(6, 8, 12))) == ""
    expect offers(sam, post(sam, hours(6, 8, 11))) == "ann open"
  })
}

test "a timesheet is charged by its total, and a correction by the difference" {
  with_plant((office, sam) => {
    ann = add_worker(office, "ann", 0)
    path = post(sam, hours(6, 8, 16))
    expect ann.accept(path) == 200 and tally(ann) == 480
    move_clock(130h)
    expect record(sam, path, ann, hours(6, 9, 17)) == 200 and tally(ann) == 480
    expect record(sam, path, ann, hours(6, 9, 18)) == 200 and tally(ann) == 540
    expect record(sam, path, ann, hours(6, 10, 17), is_excused: true) == 200 and tally(ann) == 420
    expect charges(ann) == [480, 60, -120]
  })
}

test "staying late is charged, and withdraws the hours that it leaves no rest for" {
  with_plant((office, sam) => {
    ann = add_worker(office, "ann")
    (saturday, sunday) = (post(sam, hours(6, 15, 19)), post(sam, hours(7, 6, 8)))
    expect ann.accept(saturday) == 200 and ann.accept(sunday) == 200
    move_clock(132h)
    expect record(sam, saturday, ann, hours(6, 15, 20)) == 200
    expect offers(sam, sunday) == "ann withdrawn" and tally(ann) == 300
  })
}

test "a timesheet is for accepted hours that are over, and no minute is on two" {
  with_plant((office, sam) => {
    (ann, bo) = (add_worker(office, "ann", 0), add_worker(office, "bo", 900))
    first = post(sam, hours(1, 14, 16), `[{"station":"weld","places":2}]`)
    second = post(sam, hours(1, 16, 18))
    expect ann.accept(first) == 200 and ann.accept(second) == 200 and bo.decline(first) == 200
    expect record(sam, first, ann, "null") == 409

    move_clock(10h)
    expect record(ann.client, first, ann, "null") == 403
    expect record(sam, first, bo, "null") == 409
    expect sam.put("{first}/timesheets/{ann.id}", `{}`).status() == 400
    expect record(sam, first, ann, hours(1, 16, 17)) == 400
    expect record(sam, first, ann, hours(1, -9, 16)) == 400
    expect record(sam, first, ann, hours(1, 14, 20)) == 409

    expect record(sam, second, ann, hours(1, 17, 18), is_excused: true) == 200
    expect record(sam, first, ann, hours(1, 14, 17)) == 200 and tally(ann) == 240
    expect record(sam, second, ann, hours(1, 16, 18)) == 409

    // This also runs into her regular shift.
    expect refusal(sam, second, ann, hours(1, 13, 18)) == "409 already_recorded"
  })
}

test "a timesheet can't run into other accepted hours, until theirs leaves room" {
  with_plant((office, sam) => {
    ann = add_worker(office, "ann")
    (first, second) = (post(sam, hours(6, 8, 12)), post(sam, hours(6, 12, 16)))
    expect ann.accept(first) == 200 and ann.accept(second) == 200
    move_clock(130h)
    expect refusal(sam, first, ann, hours(6, 8, 13)) == "409 on_duty" and tally(ann) == 480
    expect record(sam, second, ann, hours(6, 13, 16), is_excused: true) == 200 and tally(ann) == 420
    expect record(sam, first, ann, hours(6, 8, 13)) == 200 and tally(ann) == 480
  })
}

test "a timesheet can touch a regular shift, but not run into it" {
  with_plant((office, sam) => {
    ann = add_worker(office, "ann")
    path = post(sam, hours(2, 4, 6))
    expect ann.accept(path) == 200
    move_clock(30h)
    for worked in [hours(2, 4, 14), exact_hours(2, 4h, 6h + 1m)] {
      expect refusal(sam, path, ann, worked) == "409 on_duty" and tally(ann) == 120
    }

    expect refusal(sam, path, ann, hours(2, 4, 16)) == "409 too_early"
    expect record(sam, path, ann, exact_hours(2, 3h + 30m, 6h)) == 200
    expect tally(ann) == 150
  })
}

test "a timesheet goes by the shifts as they were timetabled at the time" {
  // The new timetable comes in at 05:00, during the overtime, or at 15:00, or a week later.
  (later, shift_start) = each((20h, 8), (30h, 6), (24h * 8, 6))
  with_plant((office, sam) => {
    ann = add_worker(office, "ann")
    path = post(sam, hours(2, 4, 6))
    expect ann.accept(path) == 200
    move_clock(later)
    kill()
    start(["DAY_SHIFT_STARTS=08:00"])
    move_clock(10h)
    expect refusal(sam, path, ann, hours(2, 4, shift_start + 1)) == "409 on_duty"
    expect record(sam, path, ann, hours(2, 4, shift_start)) == 200
  })
}

test "timesheets at the same time can't both have an hour" {
  with_plant((office, sam) => {
    ann = add_worker(office, "ann")
    paths = [post(sam, hours(6, 8, 12)), post(sam, hours(6, 13, 16))]
    expect paths.all(path => ann.accept(path) == 200)
    move_clock(130h)
    worked = [hours(6, 8, 13), hours(6, 12, 16)]
    statuses =
      simulate(only: [], () => tasks.map_index(2, i => record(sam, paths[i], ann, worked[i])))
    expect statuses.sorted() == [200, 409] and tally(ann) == 480
  })
}

test "a supervisor can't record or correct their own timesheet" {
  with_plant((office, sam) => {
    ann = add_worker(office, "ann")
    give_role(office, ann, "supervisor")
    path = post(sam, hours(6, 8, 16))
    expect ann.accept(path) == 200
    move_clock(130h)
    expect record(ann.client, path, ann, "null", is_excused: true) == 403 and tally(ann) == 480
    expect record(sam, path, ann, "null", is_excused: true) == 200 and tally(ann) == 0
    expect record(ann.client, path, ann, hours(6, 8, 16)) == 403 and tally(ann) == 0
  })
}

test "hours that were worked aren't withdrawn or canceled when the clock is set back" {
  with_plant((office, sam) => {
    ann = add_worker(office, "ann")
    path = post(sam, hours(1, 14, 15))
    expect ann.accept(path) == 200
    move_clock(6h)
    expect record(sam, path, ann, hours(1, 14, 15)) == 200

    move_clock(-2h)
    set_terms(office, ann, `{"stations":["paint"]}`)
    expect sam.post("{path}/cancel", "").status() == 409
    expect offers(sam, path) == "ann recorded" and tally(ann) == 60
  })
}
