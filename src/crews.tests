import keys
import tasks
import server/scenarios
import ./scenes { hire_crew, manager, refusal, server_keys, with_server }

with scenarios, Keys, keys.KeyChecks = server_keys()

test "a manager adds crews, each with a name of its own" {
  with_server(() => {
    red = hire_crew("Red")
    expect red.lead.get("/crews").text_at("items.0.name") == "Red"
    expect red.lead.post("/crews", `{"name":"Blue"}`).status() == 403
    expect refusal(manager().post("/crews", `{"name":"Red"}`)) == "409 name_taken"
    expect manager().post("/crews", `{"name":" "}`).status() == 400
  })
}

test "a crew's name is taken however it's typed" {
  with_server(() => {
    _ = hire_crew("Café")
    for name in [`Café `, ` Café`, `CAFÉ`, `Cafe\u0301`] {
      reply = manager().post("/crews", `{"name":"` + name + `"}`)
      expect reply.status() == 409 and reply.text_at("code") == "name_taken"
    }

    expect manager().post("/crews", `{"name":"Cafe"}`).status() == 201
  })
}

test "a manager replaces a crew's training" {
  with_server(() => {
    red = hire_crew("Red", [:sharps, :gas, :gas])
    expect red.lead.get("/crews").json_at("items.0.training") == `["gas","sharps"]`

    (path, chemical) = ("/crews/{red.id}/training", `{"training":["chemical"]}`)
    expect red.lead.put(path, chemical).status() == 403
    expect manager().put(path, chemical).json_at("training") == `["chemical"]`
    expect manager().put(path, `{"training":["dragons"]}`).status() == 400
    expect manager().put("/crews/9/training", chemical).status() == 404
  })
}

test "of two crews that are added at once with one name, only one is saved" {
  with_server(() => {
    bodies = [`{"name":"Red"}`, `{"name":"red "}`]
    expect tasks.map_index(2, i => manager().post("/crews", bodies[i]).status()).sorted()
      == [201, 409]
  })
}
