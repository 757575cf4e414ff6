// Taking a place that's still vacant, after passing it up.
import json
import tasks
import time
import server/scenarios { TestClient, checkpoint, move_clock, power_loss, start, wait }
import ./plant {
  User, add_steward, add_worker, charges, exact_hours, hours, moment, no, offers, picking, post,
  record, set_leave, set_terms, short_notice, sign_up, skips, station, stints, tally, transfer,
  weld_and_paint, with_plant, yes,
}

with scenarios

// The reply to accepting, as in "accepted weld 480 false" or "409 not_open". Those are the offer's
// status, station, `charged_minutes` and `by_signup`.
fn ask(user: User, path: Str) -> Text {
  reply = user.client.post("{path}/accept", "")
  if reply.status() != 200 { return "{reply.status()} {reply.text_at("error")}" }
  (minutes, by_signup) = (reply.int_at("charged_minutes"), reply.json_at("by_signup"))
  "{reply.text_at("status")} {reply.text_at("station")} {minutes} {by_signup}"
}

test "a lapsed offer can be taken and is charged, and stays on the stewards' list" {
  with_plant((office, sam) => {
    (stu, ann) = (add_steward(office), add_worker(office, "ann", 0))
    path = post(sam, hours(6, 8, 16), more: short_notice)
    expect offers(sam, path) == "ann lapsed" and ann.decline(path) == 409 and tally(ann) == 0
    expect ask(ann, path) == "accepted weld 480 false" and tally(ann) == 480
    expect sam.get(path).int_at("stations.0.vacant") == 0
    expect skips(stu) == "ann no_answer" and stu.get("/skips").int_at("items.0.minutes_owed") == 0
    expect ask(ann, path) == "409 not_open" and tally(ann) == 480

    expect ann.decline(path) == 200 and ann.accept(path) == 200 and charges(ann) == [480]
  })
}

test "however often a worker changes their mind they're charged once, whatever their sheet says" {
  with_plant((office, sam) => {
    ann = add_worker(office, "ann", 0)
    sign_up(ann, [no(hours(6, 0, 24))])
    path = post(sam, hours(6, 8, 16))
    expect offers(sam, path) == "ann declined" and tally(ann) == 480
    expect ask(ann, path) == "accepted weld 480 true" and tally(ann) == 480
    expect ann.decline(path) == 200 and tally(ann) == 480
    expect ask(ann, path) == "accepted weld 480 true" and tally(ann) == 480
    expect charges(ann) == [480]

    expect sam.post("{path}/cancel", "").status() == 200 and tally(ann) == 0
    expect ask(ann, path) == "409 not_open"
  })
}

test "a place that an open or accepted offer holds isn't vacant" {
  with_plant((office, sam) => {
    (ann, bob) = (add_worker(office, "ann", 0), add_worker(office, "bob", 10))
    path = post(sam, hours(6, 8, 16))
    expect ann.decline(path) == 200 and offers(sam, path) == "ann declined, bob open"
    expect ask(ann, path) == "409 not_open"
    expect bob.decline(path) == 200 and tally(bob) == 490
    expect ask(bob, path) == "accepted weld 480 false" and ask(ann, path) == "409 not_open"
    expect offers(sam, path) == "ann declined, bob accepted" and [ann, bob].map(tally) == [480, 490]
  })
}

test "once their own station is full, a late taker gets another that they're qualified for" {
  with_plant((office, sam) => {
    both: List<Text> = ["weld", "paint"]
    ann = add_worker(office, "ann", 0, stations: both)
    bob = add_worker(office, "bob", 10, stations: both)
    (cyd, dee) = (add_worker(office, "cyd", 20, stations: both), add_worker(office, "dee", 30))
    path = post(sam, hours(6, 8, 16), weld_and_paint, short_notice)
    expect offers(sam, path) == "ann lapsed, bob lapsed, cyd lapsed, dee lapsed"
    expect [ann, bob, cyd, dee].map(station) == ["weld", "weld", "weld", "weld"]
    expect ask(ann, path) == "accepted weld 480 false" and ask(dee, path) == "409 not_open"
    expect ask(bob, path) == "accepted paint 480 false" and ask(cyd, path) == "409 not_open"

    for _ in 0..2 {
      expect offers(sam, path) == "ann accepted, bob accepted, cyd lapsed, dee lapsed"
      expect [ann, bob, cyd, dee].map(station) == ["weld", "paint", "weld", "weld"]
      expect [ann, bob, cyd, dee].map(tally) == [480, 490, 20, 30]
      expect [0, 1].all(at => sam.get(path).int_at("stations.{at}.vacant") == 0)
      power_loss()
      start([])
    }
  })
}

test "another station is charged once and moves nobody, and isn't for a pick or the ineligible" {
  with_plant((office, sam) => {
    ann = add_worker(office, "ann", 0, stations: ["weld", "paint"])
    bob = add_worker(office, "bob", 10, stations: ["paint"])
    cyd = add_worker(office, "cyd", 20)
    (is_pick, cap) = each((false, 1200), (false, 0), (true, 1200))
    weld = `{"station":"weld"}`
    stations = weld_and_paint.replace(weld, if is_pick { picking(ann) } else { weld })
    path = post(sam, hours(6, 8, 16), stations)
    expect ann.decline(path) == 200 and bob.decline(path) == 200
    expect offers(sam, path) == "ann declined, bob declined, cyd open"
    set_terms(office, ann, json.object().put("cap_minutes", cap).finish())

    if is_pick or cap == 0 {
      expect ask(ann, path) == if is_pick { "409 not_open" } else { "409 not_eligible" }
      expect station(ann) == "weld" and ask(bob, path) == "accepted paint 480 false"
    } else {
      expect ask(ann, path) == "accepted paint 480 false" and ask(bob, path) == "409 not_open"
      expect offers(sam, path) == "ann accepted, bob declined, cyd open"
    }

    expect station(cyd) == "weld" and charges(ann) == [480] and tally(bob) == 490
  })
}

test "a late taker's own station comes first, and then the posting's order" {
  with_plant((office, sam) => {
    ann = add_worker(office, "ann", 0, stations: ["weld"])
    stations = `[{"station":"trim"},{"station":"paint"},{"station":"weld"}]`
    path = post(sam, hours(6, 8, 16), stations, short_notice)
    (qualified, reply) = each(
      (`["trim","paint","weld"]`, "accepted weld 480 false"),
      (`["paint","trim"]`, "accepted trim 480 false"),
      (`["paint"]`, "accepted paint 480 false"),
      (`["press"]`, "409 not_eligible"),
    )
    set_terms(office, ann, "\{\"stations\":{qualified}}")
    expect ask(ann, path) == reply
  })
}

test "a pick who has lost their station can't have another, and is told why while it's vacant" {
  with_plant((office, sam) => {
    ann = add_worker(office, "ann", 0, stations: ["weld", "paint"])
    bob = add_worker(office, "bob", 10)
    stations = weld_and_paint.replace(`{"station":"weld"}`, picking(ann))
    path = post(sam, hours(6, 8, 16), stations)
    expect ann.decline(path) == 200 and tally(ann) == 480
    expect bob.decline(path) == 200 and tally(bob) == 490

    set_terms(office, ann, `{"stations":["paint"]}`)
    expect ask(ann, path) == "409 not_eligible" and sam.get(path).int_at("stations.1.vacant") == 1
    expect ask(bob, path) == "accepted weld 480 false" and tally(bob) == 490
    expect ask(ann, path) == "409 not_open"
    expect offers(sam, path) == "ann declined, bob accepted"
    expect station(ann) == "weld" and tally(ann) == 480
  })
}

test "a no that was charged when someone backed out stays charged if they take the place again" {
  with_plant((office, sam) => {
    ann = add_worker(office, "ann", 0, signups: [yes()])
    bob = add_worker(office, "bob", 10, signups: [no()])
    path = post(sam, hours(6, 8, 16))
    expect offers(sam, path) == "ann accepted" and [ann, bob].map(tally) == [480, 10]
    expect ann.decline(path) == 200
    expect offers(sam, path) == "ann declined, bob declined" and tally(bob) == 490
    expect ann.accept(path) == 200
    expect offers(sam, path) == "ann accepted, bob declined" and [ann, bob].map(tally) == [480, 490]
  })
}

test "of three who ask for two stations at the same moment, two get one each" {
  with_plant((office, sam) => {
    crew =
      ["ann", "bob", "cyd"].map(name => add_worker(office, name, 0, stations: ["weld", "paint"]))
    path = post(sam, hours(6, 8, 16), weld_and_paint, short_notice)
    replies = simulate(only: [], () => tasks.map_index(3, i => ask(crew[i], path)))
    expect replies.sorted()
      == ["409 not_open", "accepted paint 480 false", "accepted weld 480 false"]
  })
}

test "a decline that's taken back after a transfer moves neither tally" {
  with_plant((office, sam) => {
    ann = add_worker(office, "ann", 0)
    eve = add_worker(office, "eve", 100, crew: "evening", stations: ["paint"])
    path = post(sam, hours(7, 8, 16))
    expect ann.decline(path) == 200 and transfer(office, ann, "evening") == 200
    expect eve.accept(path) == 404 and ask(ann, path) == "accepted weld 480 false"
    expect stints(ann) == [480, 100] and tally(ann) == 100

    expect sam.post("{path}/cancel", "").status() == 200
    expect stints(ann) == [0, 100] and tally(ann) == 100
  })
}

test "a lapsed offer that's taken after a transfer is charged to the new tally" {
  with_plant((office, sam) => {
    ann = add_worker(office, "ann", 0)
    eve = add_worker(office, "eve", 100, crew: "evening", stations: ["paint"])
    path = post(sam, hours(7, 8, 16), more: short_notice)
    expect transfer(office, ann, "evening") == 200 and tally(ann) == 100
    expect eve.accept(path) == 404 and ann.accept(path) == 200
    expect stints(ann) == [0, 580] and tally(ann) == 580

    expect sam.post("{path}/cancel", "").status() == 200
    expect stints(ann) == [0, 100] and tally(ann) == 100
  })
}

// Moves the clock to this long after Saturday begins.
fn move_to_saturday(time_of_day: Duration) {
  move_clock(moment(6, time_of_day) - Moment.from_ms(checkpoint().at))
}

test "a place can be taken in its last minute, and then gets a timesheet like any other" {
  with_plant((office, sam) => {
    ann = add_worker(office, "ann", 0)
    path = post(sam, hours(6, 8, 16))
    wait(61m)
    move_to_saturday(7h + 59m)
    expect offers(sam, path) == "ann lapsed" and ann.accept(path) == 200 and tally(ann) == 480

    move_to_saturday(17h)
    expect record(sam, path, ann, exact_hours(6, 8h, 16h + 30m)) == 200
    expect tally(ann) == 510
  })
}

test "a place can't be taken once its hours have begun" {
  with_plant((office, sam) => {
    (ann, bob) = (add_worker(office, "ann", 0), add_worker(office, "bob", 10))
    sign_up(bob, [no()])
    path = post(sam, hours(6, 8, 16), more: short_notice)
    move_to_saturday(8h)
    expect ask(ann, path) == "409 not_open" and ask(bob, path) == "409 not_open"
    expect offers(sam, path) == "ann lapsed, bob declined" and [ann, bob].map(tally) == [0, 490]
  })
}

test "of two who ask at the same moment just one gets the place, and a restart keeps that" {
  with_plant((office, sam) => {
    crew = [add_worker(office, "ann", 0), add_worker(office, "bob", 10)]
    path = post(sam, hours(6, 8, 16), more: short_notice)
    replies = simulate(only: [], () => tasks.map_index(2, i => ask(crew[i], path)))
    expect replies.sorted() == ["409 not_open", "accepted weld 480 false"]

    for _ in 0..2 {
      if replies[0] == "409 not_open" {
        expect offers(sam, path) == "ann lapsed, bob accepted" and crew.map(tally) == [0, 490]
      } else {
        expect offers(sam, path) == "ann accepted, bob lapsed" and crew.map(tally) == [480, 10]
      }

      power_loss()
      start([])
    }
  })
}

test "two places that are asked for at the same moment can't together break a cap" {
  with_plant((office, sam) => {
    ann = add_worker(office, "ann", 0, cap: 959)
    paths = [6, 7].map(date => post(sam, hours(date, 8, 16), more: short_notice))
    replies = simulate(only: [], () => tasks.map_index(2, i => ask(ann, paths[i])))
    expect replies.sorted() == ["409 not_eligible", "accepted weld 480 false"]
    expect charges(ann) == [480]
  })
}

test "a lapsed offer isn't charged for hours in leave, and a full place is refused first" {
  with_plant((office, sam) => {
    (ann, bob) = (add_worker(office, "ann", 0), add_worker(office, "bob", 10))
    path = post(sam, hours(6, 8, 16), more: short_notice)
    set_leave(office, ann, [hours(6, 0, 24)])
    expect ask(ann, path) == "409 not_eligible"
    expect bob.accept(path) == 200 and ask(ann, path) == "409 not_open"
    expect offers(sam, path) == "ann lapsed, bob accepted" and tally(ann) == 0
  })
}

test "a vacant place is refused to someone who can't now work it" {
  with_plant((office, sam) => {
    (ann, status) = (add_worker(office, "ann", 0), each("declined", "lapsed"))
    path = post(sam, hours(6, 8, 16), more: `,"crew":"day"`)
    if status == "declined" { expect ann.decline(path) == 200 } else { wait(61m) }
    match each(0..6) {
      0 => set_terms(office, ann, `{"cap_minutes":479}`)
      1 => set_terms(office, ann, `{"stations":["paint"]}`)
      2 => expect transfer(office, ann, "evening") == 200
      3 => expect ann.accept(post(sam, hours(6, 15, 17))) == 200
      4 => expect offers(sam, post(sam, hours(7, 2, 4))) == "ann open"  // too soon for her rest
      else => {
        expect ann.accept(post(sam, hours(7, 8, 16))) == 200
        expect offers(sam, post(sam, hours(13, 3, 8))) == "ann open"  // an hour over her cap
      }
    }

    before = charges(ann)
    expect ask(ann, path) == "409 not_eligible"
    expect offers(sam, path) == "ann {status}" and charges(ann) == before
  })
}

test "a place that's taken late holds its hours, and once it's withdrawn it can't be taken again" {
  with_plant((office, sam) => {
    ann = add_worker(office, "ann", 0)
    path = post(sam, hours(6, 8, 16))
    expect ann.decline(path) == 200 and ann.accept(path) == 200
    expect offers(sam, post(sam, hours(6, 15, 17))) == ""

    set_terms(office, ann, `{"stations":["paint"]}`)
    wait(65s)
    expect offers(sam, path) == "ann withdrawn" and charges(ann) == [480, -480]
    expect ask(ann, path) == "409 not_open"
  })
}

test "hours are owed for a pick who takes them late" {
  with_plant((office, sam) => {
    stu = add_steward(office)
    (ann, bob) = (add_worker(office, "ann", 0), add_worker(office, "bob", 10))
    path = post(sam, hours(6, 8, 16), "[{picking(bob)}]")
    set_terms(office, ann, `{"cap_minutes":0}`)
    expect bob.decline(path) == 200 and stu.get("/skips?owed=true").int_at("items.size") == 0
    expect bob.accept(path) == 200
    expect stu.get("/skips?owed=true").int_at("items.0.minutes_owed") == 480
  })
}
