// Taking a place that's still vacant, after passing it up.
import json
import server/scenarios { TestClient, wait }
import ./plant {
  User, add_person, add_worker, charges, hours, no, offers, post, set_terms, sign_up, tally,
  transfer, with_plant,
}

with scenarios

fn worker(office: TestClient, name: Str, starting: Int, stations: List<Text> = ["weld"]) -> User {
  add_worker(office, name, starting, stations: stations, cap: 1200)
}

// The reply to accepting, as in "accepted weld 480 false" or "409 not_open". Those are the offer's
// status, station, `charged_minutes` and `by_signup`.
fn ask(user: User, path: Str) -> Text {
  reply = user.client.post("{path}/accept", "")
  if reply.status() != 200 { return "{reply.status()} {reply.text_at("error")}" }
  (minutes, by_signup) = (reply.int_at("charged_minutes"), reply.json_at("by_signup"))
  "{reply.text_at("status")} {reply.text_at("station")} {minutes} {by_signup}"
}

fn tally_of(user: User, stint: Int) -> Int {
  user.client.get("/workers/{user.id}").int_at("stints.{stint}.tally")
}

test "however often a worker changes their mind they're charged once, whatever their sheet says" {
  with_plant((office, sam) => {
    ann = worker(office, "ann", 0)
    sign_up(ann, [no(hours(6, 0, 24))])
    path = post(sam, hours(6, 8, 16))
    expect offers(sam, path) == "ann declined" and tally(ann) == 480
    expect ask(ann, path) == "accepted weld 480 true" and tally(ann) == 480
    expect ann.decline(path) == 200 and tally(ann) == 480
    expect ask(ann, path) == "accepted weld 480 true" and tally(ann) == 480
    expect charges(ann) == [480]

    expect sam.post("{path}/cancel", "").status() == 200 and tally(ann) == 0
    expect ask(ann, path) == "409 not_open"
  })
}

test "a place that an open or accepted offer holds isn't vacant" {
  with_plant((office, sam) => {
    (ann, bob) = (worker(office, "ann", 0), worker(office, "bob", 10))
    path = post(sam, hours(6, 8, 16))
    expect ann.decline(path) == 200 and offers(sam, path) == "ann declined, bob open"
    expect ask(ann, path) == "409 not_open"
    expect bob.decline(path) == 200 and tally(bob) == 490
    expect ask(bob, path) == "accepted weld 480 false" and ask(ann, path) == "409 not_open"
    expect offers(sam, path) == "ann declined, bob accepted" and [ann, bob].map(tally) == [480, 490]
  })
}

test "only a vacant place at the offer's own station can be taken" {
  with_plant((office, sam) => {
    (ann, bob) = (worker(office, "ann", 0, ["weld", "paint"]), worker(office, "bob", 10, ["paint"]))
    _ = worker(office, "cyd", 20)
    path = post(sam, hours(6, 8, 16), `[{"station":"weld"},{"station":"paint"}]`)
    expect ann.decline(path) == 200 and bob.decline(path) == 200
    expect offers(sam, path) == "ann declined, bob declined, cyd open"
    expect ask(ann, path) == "409 not_open" and ask(bob, path) == "accepted paint 480 false"
    expect [ann, bob].map(tally) == [480, 490]
  })
}

test "a decline that's taken back after a transfer moves neither tally" {
  with_plant((office, sam) => {
    ann = worker(office, "ann", 0)
    eve = add_worker(office, "eve", 100, crew: "evening", stations: ["paint"], cap: 1200)
    path = post(sam, hours(7, 8, 16))
    expect ann.decline(path) == 200 and transfer(office, ann, "evening") == 200
    expect eve.accept(path) == 404 and ask(ann, path) == "accepted weld 480 false"
    expect tally_of(ann, 0) == 480 and tally(ann) == 100

    expect sam.post("{path}/cancel", "").status() == 200
    expect tally_of(ann, 0) == 0 and tally(ann) == 100
  })
}

test "a vacant place is refused to someone who can't now work it" {
  with_plant((office, sam) => {
    ann = worker(office, "ann", 0)
    path = post(sam, hours(6, 8, 16), more: `,"crew":"day"`)
    expect ann.decline(path) == 200
    match each(0..6) {
      0 => set_terms(office, ann, `{"cap_minutes":479}`)
      1 => set_terms(office, ann, `{"stations":["paint"]}`)
      2 => expect transfer(office, ann, "evening") == 200
      3 => expect ann.accept(post(sam, hours(6, 15, 17))) == 200
      4 => expect offers(sam, post(sam, hours(7, 2, 4))) == "ann open"  // too soon for her rest
      else => {
        expect ann.accept(post(sam, hours(7, 8, 16))) == 200
        expect offers(sam, post(sam, hours(13, 3, 8))) == "ann open"  // an hour over her cap
      }
    }

    before = charges(ann)
    expect ask(ann, path) == "409 not_eligible"
    expect offers(sam, path) == "ann declined" and charges(ann) == before
  })
}

test "a place that's taken late holds its hours, and once it's withdrawn it can't be taken again" {
  with_plant((office, sam) => {
    ann = worker(office, "ann", 0)
    path = post(sam, hours(6, 8, 16))
    expect ann.decline(path) == 200 and ann.accept(path) == 200
    expect offers(sam, post(sam, hours(6, 15, 17))) == ""

    set_terms(office, ann, `{"stations":["paint"]}`)
    wait(65s)
    expect offers(sam, path) == "ann withdrawn" and charges(ann) == [480, -480]
    expect ask(ann, path) == "409 not_open"
  })
}

test "hours are owed for a pick who takes them late" {
  with_plant((office, sam) => {
    stu = add_person(office, "stu", ["steward"]).client
    (ann, bob) = (worker(office, "ann", 0), worker(office, "bob", 10))
    picked = json.object().put("station", "weld").put("picks", [bob.id]).finish()
    path = post(sam, hours(6, 8, 16), "[{picked}]")
    set_terms(office, ann, `{"cap_minutes":0}`)
    expect bob.decline(path) == 200 and stu.get("/skips?owed=true").int_at("items.size") == 0
    expect bob.accept(path) == 200
    expect stu.get("/skips?owed=true").int_at("items.0.minutes_owed") == 480
  })
}
