import server/scenarios { anonymous }
import ./plant { log_in, with_server }

with scenarios

test "the office invites people, and a second invitation is for the same account" {
  with_server(() => {
    office = log_in("office")
    invited = office.post("/people", `{"name":"sam","roles":["supervisor"]}`)
    expect invited.status() == 201 and invited.text_at("roles.0") == "supervisor"
    expect not invited.text_at("code").is_empty()
    expect office.post("/people", `{"name":"Sam"}`).text_at("id") == invited.text_at("id")
    expect office.post("/people", `{"name":"office"}`).status() == 409
    expect anonymous().post("/people", `{"name":"eve"}`).status() == 401
  })
}
