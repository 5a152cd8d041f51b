import keys
import tasks
import server/scenarios
import ../scenes {
  add_person, assign_hazards, hand_over, hire_crew, log, manager, refusal, server_keys, with_server,
}

with scenarios, Keys, keys.KeyChecks = server_keys()

const meadow: Str = `{"name":"Meadow","width":3,"height":2}`

test "the site is laid out once, as one zone" {
  with_server(() => {
    owner = add_person("owner", "landowner")
    expect owner.get("/site").status() == 404 and owner.post("/site", meadow).status() == 403
    expect manager().post("/site", meadow).int_at("squares") == 6
    expect owner.get("/site").json_at("zone_ids") == "[[1,1,1],[1,1,1]]"
    expect refusal(manager().post("/site", meadow)) == "409 site_exists"
  })
}

test "a site has 1 to 200 squares on each side" {
  with_server(() => {
    expect manager().post("/site", `{"name":"a","width":0,"height":2}`).status() == 400
    expect manager().post("/site", `{"name":"a","width":2,"height":201}`).status() == 400
    expect manager().post("/site", `{"name":"a","width":1,"height":200}`).status() == 201
  })
}

test "when two managers lay out the site at once, only one does" {
  with_server(() => {
    statuses = tasks.map_index(2, _ => manager().post("/site", meadow).status())
    expect statuses.sorted() == [201, 409]
    expect manager().get("/zones").int_at("items.size") == 1
  })
}

test "before there's a site, the lists are empty, and there's nothing to assign or hand over" {
  with_server(() => {
    (red, blue) = (hire_crew("Red", [:gas]), hire_crew("Blue", [:gas]))
    for path in ["/zones", "/reports", "/inspections"] {
      listed = manager().get(path)
      expect listed.status() == 200 and listed.json_at("items") == "[]"
    }

    assigned = assign_hazards(manager())
    expect assigned.status() == 200 and assigned.body == `{"assigned":[],"waiting":[]}`
    handed = hand_over(red, blue)
    expect handed.status() == 200 and handed.body == `{"zone_ids":[],"report_ids":[],"waiting":[]}`
    expect refusal(log(manager(), 0, 0)) == "400 square_outside"
  })
}
