// Who is offered what, when a posting has several stations.
import server/scenarios { TestClient, wait }
import ./plant {
  User, add_steward, add_worker, hours, picking, post, seats, set_leave, skips, tally,
  weld_and_paint, with_plant,
}

with scenarios

// Ann can work both stations, Bo can weld, and two painters are far behind. Returns Ann and Bo.
fn add_four(office: TestClient, painters_crew: Str = "day") -> (User, User) {
  ann = add_worker(office, "ann", 0, stations: ["weld", "paint"])
  bo = add_worker(office, "bo", 10)
  for name in ["cy", "di"] { _ = add_worker(office, name, 5000, painters_crew, ["paint"]) }
  (ann, bo)
}

test "the lowest tally leaves room for the next, whichever station is listed first" {
  stations = each(weld_and_paint, `[{"station":"paint"},{"station":"weld"}]`)
  with_plant((office, sam) => {
    _ = add_four(office)
    expect seats(sam, post(sam, hours(6, 8, 12), stations)) == "ann paint, bo weld"
    expect skips(add_steward(office)) == ""
  })
}

test "no place stays vacant if the crew can cover them all" {
  with_plant((office, sam) => {
    _ = add_four(office, painters_crew: "night")
    path = post(sam, hours(6, 8, 12), weld_and_paint, `,"crew":"day"`)
    expect seats(sam, path) == "ann paint, bo weld"
    for at in 0..2 { expect sam.get(path).int_at("stations.{at}.vacant") == 0 }
  })
}

test "two workers move along to make room for a third" {
  with_plant((office, sam) => {
    _ = add_worker(office, "ann", 0, stations: ["weld", "paint"])
    _ = add_worker(office, "bo", 10, stations: ["paint", "trim"])
    _ = add_worker(office, "cy", 20)
    for name in ["di", "ed"] {
      _ = add_worker(office, name, 900, stations: ["paint", "trim"])
    }

    stations = `[{"station":"weld"},{"station":"paint"},{"station":"trim"}]`
    expect seats(sam, post(sam, hours(6, 8, 12), stations)) == "ann paint, bo trim, cy weld"
  })
}

test "someone with no place left for them has no offer, and isn't listed" {
  with_plant((office, sam) => {
    _ = add_worker(office, "ann", 0)
    _ = add_worker(office, "bo", 10)
    _ = add_worker(office, "cy", 5000, stations: ["paint"])
    expect seats(sam, post(sam, hours(6, 8, 12), weld_and_paint)) == "ann weld, cy paint"
    expect skips(add_steward(office)) == ""
  })
}

test "an open offer keeps its station when another is declined" {
  with_plant((office, sam) => {
    (_, bo) = add_four(office)
    _ = add_worker(office, "ed", 6000)
    path = post(sam, hours(6, 8, 12), weld_and_paint)
    expect bo.decline(path) == 200 and tally(bo) == 250
    expect seats(sam, path) == "ann paint, ed weld"
  })
}

test "a pick keeps their station" {
  with_plant((office, sam) => {
    (ann, _) = add_four(office)
    path = post(sam, hours(6, 8, 12), weld_and_paint.replace(`{"station":"weld"}`, picking(ann)))
    expect seats(sam, path) == "ann weld, cy paint"
    expect skips(add_steward(office)) == ""
  })
}

test "someone on leave is listed, with nothing owed, when their station goes past them" {
  with_plant((office, sam) => {
    _ = add_four(office)
    set_leave(office, add_worker(office, "ed", 5), [hours(6, 0, 24)])
    expect seats(sam, post(sam, hours(6, 8, 12), weld_and_paint)) == "ann paint, bo weld"

    stu = add_steward(office)
    expect skips(stu) == "ed on_leave" and stu.get("/skips").int_at("items.0.minutes_owed") == 0
  })
}

test "places whose offers lapse together are offered together" {
  stations = each(weld_and_paint, `[{"station":"paint"},{"station":"weld"}]`)
  silent = each(["weld", "paint"], ["paint", "weld"])
  with_plant((office, sam) => {
    for station in silent {
      _ = add_worker(office, "silent-{station}", 0, stations: [station])
    }

    _ = add_four(office)
    path = post(sam, hours(6, 8, 12), stations, `,"answer_minutes":1`)
    wait(65s)
    expect seats(sam, path) == "ann paint, bo weld"
  })
}

test "lapsed places are offered together whatever order the jobs run in, and whatever fails" {
  silent = each(["weld", "paint"], ["paint", "weld"])
  with_plant((office, sam) => {
    for station in silent {
      _ = add_worker(office, "silent-{station}", 0, stations: [station])
    }

    _ = add_four(office)
    path = post(sam, hours(6, 8, 12), weld_and_paint, `,"answer_minutes":5`)
    wait(5m - 1s)
    simulate(() => wait(5s))
    wait(65s)
    expect seats(sam, path) == "ann paint, bo weld"
  })
}
