// Tallies are on the notice board, but a worker's terms, sign-ups and offers are only for them and
// overseers. Each scene runs twice, and fails if anyone else is sent something different.
import server/scenarios { anonymous }
import server/two_worlds
import ./plant { add_person, add_worker, hours, log_in, no, post, record, sheet, with_server, yes }

with scenarios

// The search would have Bo replay the office's password, and then he's no outsider.
const log_ins = ["POST /login"]

test "a workmate can't tell what a worker's terms are" {
  set_time_limit(5m)
  two_worlds.run(with_server, except: log_ins, scene: worlds => {
    office = log_in("office")
    (ann, bo) = (add_worker(office, "ann", 0), add_worker(office, "bo", 60))
    sam = add_person(office, "sam", ["supervisor"]).client
    path = post(sam, hours(6, 8, 12), `[{"station":"weld","places":2}]`)

    // This also withdraws her offer.
    terms = `{"stations":["paint"],"cap_minutes":61,"rest_minutes":900,"leave":[HOURS]}`
    _ = worlds.secretly(owner: ann.client, outsiders: [bo.client, anonymous()], () => {
      office.patch("/workers/{ann.id}/terms", terms.replace("HOURS", hours(6, 0, 24)))
    })

    expect record(bo.client, path, ann, "null") == 403
  })
}

test "a workmate can't tell whether a worker accepted or declined" {
  set_time_limit(5m)
  two_worlds.run(with_server, except: log_ins, scene: worlds => {
    office = log_in("office")
    (ann, bo) = (add_worker(office, "ann", 0), add_worker(office, "bo", 60))
    sam = add_person(office, "sam", ["supervisor"]).client

    // Bo has a place already. Otherwise he'd be offered hers, which is meant to happen.
    path = post(sam, hours(6, 8, 12), `[{"station":"weld","places":2}]`)
    _ = worlds.secretly_either(
      owner: ann.client,
      outsiders: [bo.client, anonymous()],
      () => ann.client.post("{path}/accept", ""),
      () => ann.client.post("{path}/decline", ""),
    )
    expect record(bo.client, path, ann, "null") == 403
  })
}

test "a workmate can't tell what's on a worker's sheet" {
  set_time_limit(5m)
  two_worlds.run(with_server, except: log_ins, scene: worlds => {
    office = log_in("office")
    (ann, bo) = (add_worker(office, "ann", 0), add_worker(office, "bo", 60))
    sam = add_person(office, "sam", ["supervisor"]).client
    (posted, path) = (post(sam, hours(6, 8, 12)), "/workers/{ann.id}/signups")
    _ = worlds.secretly_either(
      owner: ann.client,
      outsiders: [bo.client, anonymous()],
      () => ann.client.put(path, sheet([yes()])),
      () => ann.client.put(path, sheet([no()])),
    )
    expect record(bo.client, posted, ann, "null") == 403
  })
}
