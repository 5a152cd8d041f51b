import keys
import server/scenarios
import ./scenes { hire_crew, manager, refusal, server_keys, with_server }

with scenarios, Keys, keys.KeyChecks = server_keys()

test "a manager adds crews, each with a name of its own" {
  with_server(() => {
    red = hire_crew("Red")
    expect red.lead.get("/crews").text_at("items.0.name") == "Red"
    expect red.lead.post("/crews", `{"name":"Blue"}`).status() == 403
    expect refusal(manager().post("/crews", `{"name":"Red"}`)) == "409 name_taken"
    expect manager().post("/crews", `{"name":" "}`).status() == 400
  })
}
