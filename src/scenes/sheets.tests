// Writing and reading a sign-up sheet.
import server/scenarios { kill, start }
import ./plant {
  add_person, add_worker, exact_hours, hours, no, offers, post, sheet, sign_up, tally, with_plant,
  yes,
}

with scenarios

test "saving a no leaves an offer open that was already made" {
  with_plant((office, sam) => {
    ann = add_worker(office, "ann", 0)
    path = post(sam, hours(6, 8, 16))
    sign_up(ann, [no()])
    expect offers(sam, path) == "ann open" and ann.accept(path) == 200 and tally(ann) == 480
    expect sam.get(path).json_at("offers.0.by_signup") == "false"
  })
}

test "only the worker writes their sheet, and overseers may read it" {
  with_plant((office, sam) => {
    (ann, bob) = (add_worker(office, "ann"), add_worker(office, "bob"))
    stu = add_person(office, "stu", ["steward"])
    path = "/workers/{ann.id}/signups"
    expect ann.client.get(path).body == sheet([])
    sign_up(ann, [no()])
    for other in [office, sam, stu.client, bob.client] {
      expect [sheet([yes()]), "junk"].all(body => other.put(path, body).status() == 403)
    }

    expect bob.client.get(path).status() == 403
    for reader in [ann.client, office, sam, stu.client] {
      expect reader.get(path).body == sheet([no()])
    }

    expect stu.client.put("/workers/{stu.id}/signups", sheet([])).status() == 404
    expect stu.client.get("/workers/{stu.id}/signups").status() == 404
  })
}

test "a sheet is replaced whole or not at all, and reads earliest first after a restart" {
  with_plant((office, _) => {
    ann = add_worker(office, "ann")
    (path, old_list) = ("/workers/{ann.id}/signups", [yes(up_to: 1)])
    sign_up(ann, old_list)

    (day, night) = (yes(hours(7, 8, 16)), no(hours(7, 0, 8)))
    too_many = List.filled_by(101, i => no(hours(8, i, i + 1)))
    for bad in [
      sheet([day, no(exact_hours(7, 0h, 8h + 1m))]),
      sheet([day, no(hours(9, 0, 1)), day]),
      sheet([day, yes()]),
      sheet(too_many),
      sheet([yes(up_to: 0)]),
      sheet([yes(up_to: 60).replace("yes", "no")]),
      sheet([yes().replace("yes", "maybe")]),
      sheet([no(hours(7, 8, 8))]),
      `{}`,
    ] {
      expect ann.client.put(path, bad).status() == 400
      expect ann.client.get(path).body == sheet(old_list)
    }

    sign_up(ann, too_many[..100])
    expect ann.client.put(path, sheet([day, night])).body == sheet([night, day])
    kill()
    start([])
    expect ann.client.get(path).body == sheet([night, day])
    expect ann.client.put(path, sheet([])).body == sheet([])
  })
}
