import keys
import tasks
import server/scenarios
import ../scenes { hire_crew, manager, refusal, server_keys, share_zone, three_zones, with_server }

with scenarios, Keys, keys.KeyChecks = server_keys()

test "a manager adds crews, each with a name of its own" {
  with_server(() => {
    red = hire_crew("Red")
    expect red.lead.get("/crews").text_at("items.0.name") == "Red"
    expect red.lead.post("/crews", `{"name":"Blue"}`).status() == 403
    expect refusal(manager().post("/crews", `{"name":"Red"}`)) == "409 name_taken"
    expect manager().post("/crews", `{"name":" "}`).status() == 400
  })
}

test "a crew's name is taken however it's typed" {
  with_server(() => {
    _ = hire_crew("Café")
    for name in [`Café `, ` Café`, `CAFÉ`, `Cafe\u0301`] {
      reply = manager().post("/crews", `{"name":"` + name + `"}`)
      expect reply.status() == 409 and reply.text_at("code") == "name_taken"
    }

    expect manager().post("/crews", `{"name":"Cafe"}`).status() == 201
  })
}

test "names that differ by Turkish case or an invisible character are both accepted" {
  with_server(() => {
    for name in [`Işık`, `IŞIK`, `Işık\u200b`] {
      expect manager().post("/crews", `{"name":"` + name + `"}`).status() == 201
    }
  })
}

test "a manager replaces a crew's training" {
  with_server(() => {
    red = hire_crew("Red", [:sharps, :gas, :gas])
    expect red.lead.get("/crews").json_at("items.0.training") == `["gas","sharps"]`

    (path, chemical) = ("/crews/{red.id}/training", `{"training":["chemical"]}`)
    expect red.lead.put(path, chemical).status() == 403
    expect manager().put(path, chemical).json_at("training") == `["chemical"]`
    expect manager().put(path, `{"training":["dragons"]}`).status() == 400
    expect manager().put("/crews/9/training", chemical).status() == 404
  })
}

test "of two crews that are added at once with one name, only one is saved" {
  with_server(() => {
    bodies = [`{"name":"Red"}`, `{"name":"red "}`]
    expect tasks.map_index(2, i => manager().post("/crews", bodies[i]).status()).sorted()
      == [201, 409]
  })
}

test "the path is looked up before the body's crew, and a filter's crew isn't looked up" {
  with_server(() => {
    (red, _, _) = three_zones()
    for body in [`{"crew_id":98}`, `{"crew_id":99}`] {
      reply = manager().post("/crews/99/handover", body)
      expect reply.status() == 404 and not reply.body.contains(`"code"`)
    }

    expect refusal(manager().put("/zones/99/crew", `{"crew_id":99}`)) == "404 no_such_zone"
    expect refusal(share_zone(99, [red.id, 99])) == "404 no_such_zone"
    listed = manager().get("/reports?crew_id=99")
    expect listed.status() == 200 and listed.json_at("items") == "[]"
  })
}
