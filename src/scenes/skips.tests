import server/scenarios { TestClient, wait }
import ./plant { add_person, add_worker, hours, post, with_plant }

with scenarios

// The list, as in "ann cap, bo rest", in the order of the workers' names.
fn skips(steward: TestClient) -> Text {
  reply = steward.get("/skips")
  List
    .filled_by(
      reply.int_at("items.size"),
      i => "{reply.text_at("items.{i}.name")} {reply.text_at("items.{i}.reason")}",
    )
    .sorted()
    .join(", ")
}

test "stewards see who was passed over, and why" {
  with_plant((office, sam) => {
    stu = add_person(office, "stu", ["steward"]).client
    _ = add_worker(office, "ann", 0, cap: 60)
    _ = add_worker(office, "bo", 1, crew: "night")
    _ = add_worker(office, "cy", 2, stations: ["paint"])
    _ = add_worker(office, "di", 3)
    _ = add_worker(office, "ed", 4, crew: "evening")
    _ = post(sam, hours(2, 14, 18), more: `,"answer_minutes":1`)
    expect skips(stu) == "ann cap, bo rest"

    // Nobody is behind Ed, so the hours don't go past him.
    wait(65s)
    expect skips(stu) == "ann cap, bo rest, di no_answer"
    expect sam.get("/skips").status() == 403
  })
}
