import keys
import sql { Sql }
import server/scenarios { Reply, TestClient, anonymous, served_routes }
import server/test_db
import ./scenes {
  add_person, crew_of, give_zone, log, manager, server_keys, share_json, share_zone, three_zones,
  west, with_server,
}

with scenarios, Keys, keys.KeyChecks = server_keys()

// The name that a request was refused for.
fn unknown_name(reply: Reply) -> Text {
  expect reply.status() == 400 and reply.text_at("code") == "unknown_name"
  reply.text_at("field")
}

test "a preview that's asked for in the query is refused, and isn't made for real" {
  with_server(() => {
    (red, blue, _) = three_zones()
    (path, body) = ("/zones/{west}/share?preview=true", share_json([red.id, blue.id]))
    expect unknown_name(manager().post(path, body)) == "preview"
    expect red.lead.post(path, body).status() == 403
    expect anonymous().post(path, body).status() == 401
    expect manager().get("/zones/{west}").text_at("name") == "West"

    preview = share_zone(west, [red.id, blue.id], preview: true)
    expect preview.status() == 200 and preview.int_at("parts.size") == 2
    for i in 0..2 { expect preview.int_at("parts.{i}.minutes_left") == 10 }
  })
}

test "assigning, dismissing and clearing take no body, or an empty object" {
  with_server(() => {
    (_, blue, _) = three_zones()
    _ = log(manager(), 2, 0, :gas)
    expect unknown_name(manager().post("/hazards/assign", `{"preview":true}`)) == "preview"
    expect unknown_name(manager().post("/hazards/assign?preview=true", "")) == "preview"
    expect manager().post("/hazards/assign", "preview").status() == 400
    expect crew_of(1) is none
    expect manager().post("/hazards/assign", `{}`).status() == 200 and crew_of(1) == blue.id

    expect unknown_name(manager().post("/reports/1/dismiss", `{"note":"twice"}`)) == "note"
    expect unknown_name(blue.lead.post("/reports/1/clear", `{"note":"twice"}`)) == "note"
    expect manager().get("/reports/1").text_at("status") == "open"
    expect manager().post("/reports/1/dismiss", "").status() == 200
  })
}

test "a list refuses a filter that it doesn't have" {
  with_server(() => {
    _ = three_zones()
    _ = log(manager(), 0, 0, :gas)
    expect unknown_name(manager().get("/reports?zone=4")) == "zone"
    expect unknown_name(manager().get("/zones?crew_id=1")) == "crew_id"

    listed = manager().get("/reports?zone_id=2&kind=hazard&status=open&limit=1")
    expect listed.status() == 200 and listed.text_at("items.0.hazard") == "gas"
    expect anonymous().get("/healthz?probe=1").status() == 200
  })
}

// ## Every route, including any that's added later

// These are from README.md. No other route takes any.
table query_names_of(route: Str) -> List<Text> {
  "GET /reports" => ["zone_id", "crew_id", "kind", "status", "has_crew", "after", "limit"]
  "GET /accounts" or "GET /crews" or "GET /inspections" => ["after", "limit"]
  else           => []
}

// A body that each write takes in `for_each_route`'s scene. The rest take none.
table body_for(route: Str) -> Str {
  "POST /accounts"              => `{"name":"Ida","role":"inspector"}`
  "POST /crews"                 => `{"name":"Night"}`
  "PUT /crews/:id/training"     => `{"training":[]}`
  "POST /crews/:id/handover" or "PUT /zones/:id/crew" or "PUT /reports/:id/crew" => `{"crew_id":1}`
  "POST /site"                  => `{"name":"Meadow","width":1,"height":1}`
  "POST /redraws"               => `{"replaces":[2],"zones":[{"name":"New"}]}`
  "POST /zones/:id/share"       => `{"parts":[{"name":"A","crew_id":1},{"name":"B","crew_id":2}]}`
  "POST /reports"               => `{"x":0,"y":0,"kind":"litter"}`
  "POST /squares/finish"        => `{"x":1,"y":1}`
  "POST /zones/:id/inspections" => `{"passed":false}`
  else                          => ""
}

// `name` is as in "GET /zones/:id", and `caller` is someone who may use the route.
data Served { name: Text, method: Text, path: Text, caller: TestClient }

fn Served.send(self, query: Str, body: Str) -> Reply { @caller.call(@method, @path + query, body) }

fn saved_rows() -> List<List<List<Text?>>> {
  names: List<Sql> = [
    "account", "crew", "training", "site", "zone", "square", "report", "inspection",
  ]
  names.map(name => test_db.rows("select {name}::text from {name} order by 1"))
}

// Every id in a path is 2, which is Blue, its lead, its zone and its hazard. Nothing that `send`
// sends may change a row.
fn for_each_route(send: fn(Served)) {
  with_server(() => {
    (_, blue, _) = three_zones()
    give_zone(west, blue)
    for x in [2, 0] { _ = log(manager(), x, 0, :gas) }

    before = saved_rows()
    served = served_routes().filter(((_, pattern)) => pattern != "/healthz")
    expect served.size >= 26
    for (method, pattern) in served {
      is_for_leads = pattern.ends_with("/clear") or pattern.ends_with("/finish")
      caller = if is_for_leads { copy blue.lead } else { manager() }
      send(Served { name: "{method} {pattern}", method, path: pattern.replace(":id", "2"), caller })
      expect saved_rows() == before
    }
  })
}

test "a route refuses just the query names that it doesn't take, and changes nothing" {
  names = query_names_of("GET /reports") + ["preview", "id", "name", "Limit", "limit[]"]
  for_each_route(route => {
    for name in names {
      value = if name == "limit" { "1" } else { "" }
      reply = route.send("?{name.percent_encode()}={value}", body_for(route.name))
      if query_names_of(route.name).has(name) {
        expect reply.status() == 200
      } else {
        expect unknown_name(reply) == name
      }
    }
  })
}

test "an unknown query name is found however it's written, and whatever the body is" {
  for_each_route(route => {
    for query in ["?dry", "?%64ry=1", "?&dry=1&dry=2", "?dry=a?b"] {
      expect unknown_name(route.send(query, "")) == "dry"
    }

    for query in ["?=1", "?%ff=1", "?%00", "??"] {
      expect route.send(query, body_for(route.name)).status() == 400
    }

    if query_names_of(route.name).has("limit") {
      expect unknown_name(route.send("?limit=1&dry=1", "")) == "dry"
      for query in ["?", "?%6cimit=1&"] { expect route.send(query, "").status() == 200 }
    }
  })
}

test "a write refuses a field that it doesn't take, or a body that's no object, and changes nothing" {
  for_each_route(route => {
    if route.method == "GET" { return }
    start = if body_for(route.name).strip_suffix("}") is some(fields) { fields + "," } else { "\{" }
    for value in ["true", "null"] {
      expect unknown_name(route.send("", start + `"dry":` + value + "}")) == "dry"
    }

    for body in ["dry", "dry=true", "null", "[]", `""`, " ", `{`, `{}{}`] {
      expect route.send("", body).status() == 400
    }
  })
}

test "a write that takes no body refuses one that's too large to read, and changes nothing" {
  for_each_route(route => {
    if route.method != "GET" and body_for(route.name).is_empty() {
      expect route.send("", `{"note":"` + "x".repeat(65_536) + `"}`).status() == 413
    }
  })
}

test "a stranger's 401 comes before an unknown name" {
  for_each_route(route => {
    expect anonymous().call(route.method, "{route.path}?dry=1", "").status() == 401
  })
}

test "a wrong role's 403 comes before an unknown name" {
  with_server(() => {
    owner = add_person("Olga", "landowner")
    expect owner.get("/accounts?dry=1").status() == 403
    for (method, pattern) in served_routes() {
      if method == "GET" { continue }
      path = pattern.replace(":id", "2")
      for query in ["", "?dry=1"] {
        expect owner.call(method, path + query, `{"dry":true}`).status() == 403
      }
    }
  })
}
