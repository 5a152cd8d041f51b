// Helpers for tests that run the real server beside an empty database.
import json
import keys { FakeKeys }
import server/db { Schema }
import server/scenarios { Reply, TestClient, as_user }
import server/test_db
import ./database
import ./main
import ./hazards { Hazard }

const admin_token: Str = "the first manager's token for tests"

// The test database accepts any client, so its password is empty.
pub fn server_keys() -> FakeKeys {
  FakeKeys.with_keys([("DATABASE_URL", "".bytes), ("ADMIN_TOKEN", admin_token.bytes)])
}

pub fn with_server(scene: fn()) { test_db.run(main.main, database.Migrations.steps, scene) }

pub fn with_token(name: Str, token: Str) -> TestClient {
  as_user(name).with_header("authorization", "Bearer {token}")
}

pub fn manager() -> TestClient { with_token("manager", admin_token) }

pub fn add_person(name: Str, role: Str, crew_id: Int? = none) -> TestClient {
  body = json.object().put("name", name).put("role", role).put("crew_id", crew_id).finish()
  id = manager().post("/accounts", body).int_at("id")
  with_token(name, manager().post("/accounts/{id}/token", "").text_at("token"))
}

pub data Crew { id: Int, lead: TestClient }

pub fn hire_crew(name: Str, training: List<Hazard> = []) -> Crew {
  body = json.object().put("name", name).put("training", training).finish()
  id = manager().post("/crews", body).int_at("id")
  Crew { id, lead: add_person("{name} lead", "lead", id) }
}

// The status and the code of a refusal, as in "409 name_taken".
pub fn refusal(reply: Reply) -> Text { "{reply.status()} {reply.text_at("code")}" }

// One field of each item in a reply's list.
pub fn ints_in(reply: Reply, list: Str, field: Str) -> List<Int> {
  List.filled_by(reply.int_at("{list}.size"), i => reply.int_at("{list}.{i}.{field}"))
}

pub fn ids_in(reply: Reply, list: Str = "items") -> List<Int> { ints_in(reply, list, "id") }

// Returns the site's one zone.
pub fn lay_out(width: Int, height: Int) -> Int {
  body = json.object().put("name", "Meadow").put("width", width).put("height", height).finish()
  manager().post("/site", body).int_at("id")
}

pub fn give_zone(zone: Int, crew: Crew) {
  body = json.object().put("crew_id", crew.id).finish()
  expect manager().put("/zones/{zone}/crew", body).status() == 200
}

pub fn area_json(x: Int, y: Int, width: Int, height: Int) -> Text {
  json.object().put("x", x).put("y", y).put("width", width).put("height", height).finish()
}

// A zone of a redraw. With no areas, it takes the rest of the ground.
pub fn zone_json(name: Str, areas: [Text] = []) -> Text {
  if areas.is_empty() { return json.object().put("name", name).finish() }
  `{"name":` + json.quote(name) + `,"areas":[` + areas.join(",") + "]}"
}

pub fn redraw_json(replaces: [Int], zones: [Text]) -> Text {
  `{"replaces":` + json.encode(replaces) + `,"zones":[` + zones.join(",") + "]}"
}

pub fn redraw_zones(replaces: [Int], zones: [Text]) -> Reply {
  manager().post("/redraws", redraw_json(replaces, zones))
}

// Makes a zone of each area, and returns their ids and then that of the rest.
pub fn split_off(zone: Int, areas: [Text]) -> List<Int> {
  drawn = areas.map(area => zone_json("Area", [area])) + [zone_json("Rest")]
  ids_in(redraw_zones([zone], drawn), "zones")
}

// Splits some whole columns off a zone, and returns them and then the rest.
pub fn split_columns(zone: Int, x: Int, width: Int, height: Int) -> (Int, Int) {
  ids = split_off(zone, [area_json(x, 0, width, height)])
  (ids[0], ids[1])
}

pub fn join(zones: [Int]) -> Reply { redraw_zones(zones, [zone_json("Joined")]) }

pub fn site_map() -> Text { manager().get("/site").json_at("zone_ids") }

// Logs litter, unless it's given a hazard.
pub fn log(
  client: TestClient,
  x: Int,
  y: Int,
  hazard: Hazard? = none,
  minutes: Int? = none,
) -> Reply {
  kind = if hazard is none { "litter" } else { "hazard" }
  var body = json.object().put("x", x).put("y", y).put("kind", kind).put("hazard", hazard)
  if minutes is some(given) { body = body.put("minutes", given) }
  client.post("/reports", body.finish())
}

pub fn train(crew: Crew, training: List<Hazard>) -> Reply {
  manager().put("/crews/{crew.id}/training", json.object().put("training", training).finish())
}

pub fn pick(report: Int, crew_id: Int?) -> Reply {
  manager().put("/reports/{report}/crew", `{"crew_id":` + json.encode(crew_id) + "}")
}

pub fn finish_area(crew: Crew, x: Int, y: Int, width: Int, height: Int) -> Reply {
  crew.lead.post("/squares/finish", area_json(x, y, width, height))
}

pub fn pass(zone: Int) -> Reply {
  manager().post("/zones/{zone}/inspections", `{"passed":true}`)
}

// Sends back the squares in `redo`, each an x and a y, or else the whole zone.
pub fn fail_inspection(zone: Int, redo: [(Int, Int)] = []) -> Reply {
  squares = redo.map(((x, y)) => json.object().put("x", x).put("y", y).finish())
  only = if redo.is_empty() { "" } else { `,"redo":[` + squares.join(",") + "]" }
  manager().post("/zones/{zone}/inspections", `{"passed":false` + only + "}")
}

// Returns the site's one zone, which is Red's, and the crews Red, Blue and Green. None is trained.
pub fn red_site(width: Int, height: Int) -> (Int, Crew, Crew, Crew) {
  (zone, red) = (lay_out(width, height), hire_crew("Red"))
  give_zone(zone, red)
  (zone, red, hire_crew("Blue"), hire_crew("Green"))
}

pub const west = 2
pub const middle = 3
pub const east = 4

// Lays out three zones of two columns each, and returns Red, Blue and Green. Red has West and East,
// and Green has Middle. Red and Blue are trained for gas.
pub fn three_zones() -> (Crew, Crew, Crew) {
  drawn = [("West", 0), ("Middle", 2), ("East", 4)].map(((name, x)) => zone_json(name, [
    area_json(x, 0, 2, 2),
  ]))
  _ = redraw_zones([lay_out(6, 2)], drawn)
  (red, blue, green) = (hire_crew("Red", [:gas]), hire_crew("Blue", [:gas]), hire_crew("Green"))
  for zone in [east, west] { give_zone(zone, red) }
  give_zone(middle, green)
  (red, blue, green)
}

pub fn crew_minutes() -> List<Int> { ints_in(manager().get("/crews"), "items", "minutes_left") }

pub fn crew_of(report: Int) -> Int? {
  json.decode<Int?>(manager().get("/reports/{report}").json_at("crew_id"))
}

pub fn assign_hazards(client: TestClient) -> Reply { client.post("/hazards/assign", "") }

pub fn hand_over(leaving: Crew, successor: Crew) -> Reply {
  body = json.object().put("crew_id", successor.id).finish()
  manager().post("/crews/{leaving.id}/handover", body)
}

pub fn share_json(crew_ids: [Int], preview: Bool = false) -> Text {
  parts = crew_ids.map(id => json.object().put("name", "For {id}").put("crew_id", id).finish())
  `{"parts":[` + parts.join(",") + if preview { `],"preview":true}` } else { "]}" }
}

pub fn share_zone(zone: Int, crew_ids: [Int], preview: Bool = false) -> Reply {
  manager().post("/zones/{zone}/share", share_json(crew_ids, preview))
}
