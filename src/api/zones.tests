import keys
import server/scenarios
import ../scenes { give_zone, hire_crew, lay_out, manager, refusal, server_keys, with_server }

with scenarios, Keys, keys.KeyChecks = server_keys()

test "a manager gives a zone to a crew, and takes it away" {
  with_server(() => {
    (zone, red) = (lay_out(2, 2), hire_crew("Red"))
    expect red.lead.put("/zones/{zone}/crew", `{"crew_id":1}`).status() == 403
    give_zone(zone, red)
    expect red.lead.get("/zones").int_at("items.0.crew_id") == red.id
    expect red.lead.get("/zones/{zone}/squares").int_at("items.size") == 4

    expect manager().put("/zones/{zone}/crew", `{}`).status() == 400
    expect refusal(manager().put("/zones/{zone}/crew", `{"crew_id":9}`)) == "400 no_such_crew"
    expect refusal(manager().put("/zones/9/crew", `{"crew_id":1}`)) == "404 no_such_zone"
    expect manager().put("/zones/{zone}/crew", `{"crew_id":null}`).json_at("crew_id") == "null"
  })
}
