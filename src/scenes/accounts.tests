import json
import server/scenarios { anonymous, as_user, kill, move_clock, start }
import ./plant { add_person, join, log_in, with_server }

with scenarios

fn try_code(code: Str) -> Int {
  form = json.object().put("code", code).put("password", "a long password").finish()
  anonymous().post("/join", form).status()
}

test "the office invites people, each by a name of their own" {
  with_server(() => {
    office = log_in("office")
    invited = office.post("/people", `{"name":"sam","roles":["supervisor"]}`)
    expect invited.status() == 201 and invited.text_at("roles.0") == "supervisor"
    expect not invited.text_at("code").is_empty()
    expect office.post("/people", `{"name":"Sam"}`).status() == 409
    expect office.post("/people", `{"name":"office"}`).status() == 409
    expect anonymous().post("/people", `{"name":"eve"}`).status() == 401
  })
}

test "a namesake isn't invited, and a reset is what replaces a code" {
  with_server(() => {
    office = log_in("office")
    john = office.post("/people", `{"name":"john smith","roles":["steward"]}`)
    for form in [`{"name":"john smith"}`, `{"name":"John Smith"}`] {
      refused = office.post("/people", form)
      expect refused.status() == 409 and refused.text_at("error") == "taken"
    }

    expect try_code(john.text_at("code")) == 204
    expect office.get("/people").text_at("items.0.roles.0") == "steward"

    code = office.post("/people/{john.text_at("id")}/reset", "").text_at("code")
    expect office.post("/people", `{"name":"john smith"}`).status() == 409
    expect try_code(code) == 204

    mary = office.post("/people", `{"name":"mary"}`)
    second = office.post("/people/{mary.text_at("id")}/reset", "").text_at("code")
    expect try_code(mary.text_at("code")) == 403 and try_code(second) == 204
  })
}

type Stage = invited | expired | joined | reset | removed

test "an invitation never opens or changes an existing account" {
  (name, namesake) =
    each(("ann", "ann"), ("Jo Li", "jO lI"), ("josé", "JOSÉ"), ("a@b.eu", "A@B.eu"))
  stage = each(Stage.all)
  with_server(() => {
    office = log_in("office")
    first =
      office.post("/people", json.object().put("name", name).put("roles", ["steward"]).finish())
    path = "/people/{first.text_at("id")}"
    var code = first.text_at("code")
    if stage is :joined | :reset { expect try_code(code) == 204 }
    if stage is :reset { code = office.post("{path}/reset", "").text_at("code") }
    if stage is :removed { expect office.delete(path).status() == 204 }
    if stage is :expired { move_clock(24h * 8) }

    people = office.get("/people").body
    refused = office.post("/people", json.object().put("name", namesake).finish())
    expect refused.status() == 409 and refused.text_at("error") == "taken"
    expect office.get("/people").body == people
    expect try_code(code) == if stage is :invited | :reset { 204 } else { 403 }
    if stage is not :removed {
      expect try_code(office.post("{path}/reset", "").text_at("code")) == 204
    }
  })
}

test "a code works once" {
  with_server(() => {
    office = log_in("office")
    code = office.post("/people", `{"name":"ann"}`).text_at("code")
    expect join("ann", code).get("/me").text_at("name") == "ann"

    again = json.object().put("code", code).put("password", "another password").finish()
    expect anonymous().post("/join", again).status() == 403
    expect office.post("/people", `{"name":"ann"}`).status() == 409
  })
}

test "only the office gives out roles" {
  with_server(() => {
    office = log_in("office")
    ann = add_person(office, "ann")
    (path, body) = ("/people/{ann.id}/roles", `{"roles":["steward"]}`)
    expect ann.client.put(path, body).status() == 403
    expect office.put(path, body).status() == 200
    expect office.get("/people").text_at("items.0.roles.0") == "steward"
  })
}

test "a password can be changed, or reset by the office" {
  with_server(() => {
    office = log_in("office")
    ann = add_person(office, "ann")
    changed =
      ann.client.put("/me/password", `{"password":"ann password","new_password":"soon forgotten"}`)
    client = ann.client.with_login(changed)
    expect client.get("/me").status() == 200

    code = office.post("/people/{ann.id}/reset", "").text_at("code")
    expect client.get("/me").status() == 401
    expect join("ann", code).get("/me").text_at("id") == ann.id
  })
}

test "someone who has been removed can't get back in, by an old code or a new one" {
  with_server(() => {
    office = log_in("office")
    ann = add_person(office, "ann", ["supervisor"])
    invited = office.post("/people", `{"name":"bo"}`)
    for (name, id) in [("ann", ann.id), ("bo", invited.text_at("id"))] {
      expect office.delete("/people/{id}").status() == 204
      expect office.post("/people/{id}/reset", "").status() == 409
      expect office.post("/people", json.object().put("name", name).finish()).status() == 409
    }

    form = json.object().put("code", invited.text_at("code")).put("password", "bo password")
    expect anonymous().post("/join", form.finish()).status() == 403
    expect ann.client.get("/me").status() == 401
  })
}

test "a new name for the office adds an account, and the old one keeps its rights" {
  with_server(() => {
    kill()
    start(["OFFICE_NAME=desk"])
    for name in ["office", "desk"] {
      login = anonymous().post("/login", "name={name}&password=office+password", :form)
      client = as_user(name).with_login(login)
      invited = client.post("/people", json.object().put("name", "guest of {name}").finish())
      expect invited.status() == 201 and client.get("/me").status() == 404
    }
  })
}
