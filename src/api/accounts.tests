import keys
import server/scenarios { anonymous }
import ../scenes { hire_crew, add_person, manager, refusal, server_keys, with_server }

with scenarios, Keys, keys.KeyChecks = server_keys()

test "only a manager hands out tokens, and a replaced or revoked one stops working" {
  with_server(() => {
    (ann, bo) = (add_person("ann", "inspector"), add_person("bo", "landowner"))
    expect ann.get("/crews").status() == 200 and anonymous().get("/crews").status() == 401
    expect ann.post("/accounts/2/token", "").status() == 403
    expect ann.delete("/accounts/3/token").status() == 403
    expect manager().post("/accounts/2/token", "").status() == 201
    expect ann.get("/crews").status() == 401 and bo.get("/crews").status() == 200
    expect manager().delete("/accounts/3/token").status() == 204
    expect bo.get("/crews").status() == 401
  })
}

test "a lead has a crew, and nobody else does" {
  with_server(() => {
    red = hire_crew("Red")
    expect manager().get("/accounts").int_at("items.1.crew_id") == red.id
    expect manager().post("/accounts", `{"name":"a","role":"lead"}`).status() == 400
    expect manager().post("/accounts", `{"name":"a","role":"landowner","crew_id":1}`).status()
      == 400
    expect refusal(manager().post("/accounts", `{"name":"a","role":"lead","crew_id":9}`))
      == "400 no_such_crew"
  })
}
