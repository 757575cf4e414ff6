// Tests of every route together, and of what survives a failure.
import json
import tasks
import server/access_test { Customer }
import server/request_search
import server/scenarios { TestClient, checkpoint, move_clock }
import ./plant {
  add_person, add_worker, hours, log_in, no, offers, post, posting, record, set_terms, sign_up,
  tally, transfer, with_plant, with_server, yes,
}

with scenarios

test "whatever fails, an acknowledged answer is kept, and a retry isn't charged twice" {
  with_plant((office, sam) => {
    (ann, _) = (add_worker(office, "ann", 5), add_worker(office, "bo", 60))
    path = post(sam, hours(6, 8, 12))
    client = ann.client.with_header("idempotency-key", "k")
    reply = simulate(() => client.post("{path}/decline", ""))

    // The charge and the next offer are saved together, or not at all.
    saved = (offers(sam, path), tally(ann))
    if reply.end is :status(200) or saved.1 != 5 {
      expect saved.0 == "ann declined, bo open" and saved.1 == 245
    } else {
      expect saved.0 == "ann open"
    }

    expect client.post("{path}/decline", "").status() == 200
    expect offers(sam, path) == "ann declined, bo open" and tally(ann) == 245
  })
}

test "whatever fails, a posting is saved with all of its sign-ups' answers, or not at all" {
  with_plant((office, sam) => {
    (ann, bo) = (add_worker(office, "ann", 5), add_worker(office, "bo", 60))
    sign_up(ann, [no()])
    sign_up(bo, [yes()])
    (client, form) = (sam.with_header("idempotency-key", "k"), posting(hours(6, 8, 12)))
    reply = simulate(() => client.post("/postings", form))

    is_saved = sam.get("/postings").int_at("items.size") == 1
    expect is_saved or reply.end is not :status(201)
    expect [ann, bo].map(tally) == if is_saved { [245, 300] } else { [5, 60] }

    path = "/postings/{client.post("/postings", form).text_at("id")}"
    expect offers(sam, path) == "ann declined, bo accepted" and [ann, bo].map(tally) == [245, 300]
  })
}

// One person in each role, and a request that works for each route.
fn set_up(name: Str) -> Customer {
  office = log_in("office")
  sam = add_person(office, "{name}-sam", ["supervisor"]).client
  stu = add_person(office, "{name}-stu", ["steward"]).client
  ann = add_worker(office, "{name}-ann", 0, crew: "evening", stations: [name], cap: 720)
  bo = add_worker(office, "{name}-bo", 6000, stations: [name], cap: 720)
  passwords = json.object().put("password", "{name}-cy password").put("new_password", "a new one")
  expect add_person(office, "{name}-cy").client.put("/me/password", passwords.finish()).status()
    == 200
  set_terms(office, ann, `{"cap_minutes":900}`)
  expect transfer(office, ann, "night") == 200
  sign_up(ann, [yes(hours(20, 0, 24), up_to: 240), no(hours(27, 0, 24))])

  stations = `[{"station":"STATION"}]`.replace("STATION", name)
  picked = stations.replace("}", `,"picks":["ID"]}`.replace("ID", bo.id))
  for date in [7, 14] {
    path = post(sam, hours(date, 10, 12), picked)
    expect bo.accept(path) == 200
    if date == 7 {
      expect stu.post("{path}/skips/{ann.id}/settle", `{"note":"paid"}`).status() == 200
    }
  }

  expect ann.decline(post(sam, hours(21, 14, 16), stations)) == 200
  expect sam.post("{post(sam, hours(21, 10, 12), stations)}/cancel", "").status() == 200
  _ = post(sam, hours(28, 10, 12), stations)

  // A timesheet needs hours that have begun.
  start = Moment.from_ms(checkpoint().at).round_up(1m) + 1m
  soon = post(sam, json.object().put("start", start).put("end", start + 1m).finish(), stations)
  expect ann.accept(soon) == 200
  move_clock(3m)
  expect record(sam, soon, ann, "null") == 200

  barred: List<(Text, List<TestClient>)> = [
    ("/people/*", [sam, stu, ann.client]),
    ("POST PATCH /workers/*", [sam, stu, ann.client]),
    ("PUT /workers/:id/signups", [office, sam, stu]),
    ("GET /postings/*", [ann.client]),
    ("POST /postings", [office, stu, ann.client]),
    ("/postings/:id/cancel", [office, stu, ann.client]),
    ("/postings/:id/timesheets/*", [office, stu, ann.client]),
    ("/skips", [office, sam, ann.client]),
    ("/postings/:id/skips/*", [office, sam, ann.client]),
  ]
  refused = barred.flat_map(((routes, clients)) => clients.map(client => (client, routes)))

  Customer { people: [office, sam, stu, ann.client, bo.client], refused }
}

// It's all one plant, so there are only roles to keep apart.
test "each role is kept to its own routes" {
  set_time_limit(5m)
  access_test.run(with_server, set_up, [:shared("/*")])
}

test "no sequence of requests breaks a rule or gets a 500" (seed: request_search.Seed) {
  set_time_limit(5m)
  request_search.run(with_server, seed, set_up)
}
