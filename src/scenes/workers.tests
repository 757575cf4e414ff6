import server/scenarios
import ./plant { add_person, add_steward, add_worker, log_in, tally, with_server }

with scenarios

test "a new worker starts at their crew's average, unless the office gives a tally" {
  with_server(() => {
    office = log_in("office")
    expect tally(add_worker(office, "ann", 301)) == 301
    _ = add_worker(office, "bo", 100)
    expect tally(add_worker(office, "cy", crew: "night")) == 0
    di = add_worker(office, "di")
    expect tally(di) == 201

    board = di.client.get("/crews/day")
    expect [0, 1, 2].map(i => board.text_at("workers.{i}.name")) == ["bo", "di", "ann"]
    expect board.int_at("average") == 201
  })
}

test "a worker's terms are hidden from other workers" {
  with_server(() => {
    office = log_in("office")
    (ann, bo) = (add_worker(office, "ann", cap: 720), add_worker(office, "bo"))
    expect bo.client.get("/workers/{ann.id}").status() == 403
    expect add_steward(office).get("/workers/{ann.id}").int_at("terms.cap_minutes") == 720
  })
}

test "only the office enrolls a worker, once, and on sound terms" {
  with_server(() => {
    office = log_in("office")
    ann = add_person(office, "ann", ["supervisor"])
    form = `{"person":"ID","crew":"day","terms":{"stations":["weld"],"cap_minutes":60,"rest_minutes":660}}`
    expect office.post("/workers", form).status() == 404

    good = form.replace("ID", ann.id)
    expect ann.client.post("/workers", good).status() == 403
    for (old_text, new_text) in [
      ("weld", "Weld"),
      (":60,", ":-1,"),
      (":660", ":0"),
      ("day", "dusk"),
    ] {
      expect office.post("/workers", good.replace(old_text, new_text)).status() == 400
    }

    expect office.post("/workers", good).status() == 201
    expect office.post("/workers", good).status() == 409
  })
}
