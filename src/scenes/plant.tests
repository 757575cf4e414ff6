// Helpers for the tests that run the real server on a simulated network, disk and clock. A scene
// begins on Monday 2027-03-01, just after 09:00 UTC.
import json
import server/scenarios { TestClient, anonymous, as_user }
import ../main

pub fn with_server(scene: fn()) {
  scenarios.run(
    main.main,
    settings: ["OFFICE_NAME=office", "OFFICE_PASSWORD=office password"],
    scene,
  )
}

pub fn log_in(name: Str) -> TestClient {
  as_user(name)
    .with_login(anonymous().post("/login", "name={name}&password={name}+password", :form))
}

// Someone who is logged in.
pub data User { id: Text, client: TestClient }

pub fn join(name: Str, code: Str) -> TestClient {
  form = json.object().put("code", code).put("password", "{name} password").finish()
  expect anonymous().post("/join", form).status() == 204
  log_in(name)
}

pub fn add_person(office: TestClient, name: Str, roles: List<Text> = []) -> User {
  invited = office.post("/people", json.object().put("name", name).put("roles", roles).finish())
  User { id: invited.text_at("id"), client: join(name, invited.text_at("code")) }
}
