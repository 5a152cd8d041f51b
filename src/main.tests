import keys
import server/access_test { Customer }
import server/request_search
import server/scenarios
import ./scenes {
  add_person, assign_hazards, finish_area, give_zone, hand_over, hire_crew, lay_out, log, manager,
  pass, pick, server_keys, share_zone, split_columns, train, with_server,
}

with scenarios, Keys, keys.KeyChecks = server_keys()

fn with_site(scene: fn()) {
  with_server(() => {
    _ = lay_out(8, 1)
    scene()
  })
}

// Each call splits two columns off the site for new crews, and goes through a morning's work there.
fn set_up_people(name: Str) -> Customer {
  (crew, untrained) = (hire_crew(name, [:gas]), hire_crew("{name} helpers"))
  (inspector, owner) =
    (add_person("{name} inspector", "inspector"), add_person("{name} owner", "landowner"))
  x = manager().get("/zones").int_at("items.size") - 1
  (pair, _) = split_columns(manager().get("/site").int_at("zone_ids.0.7"), x, 2, 1)
  _ = share_zone(pair, [crew.id, untrained.id], preview: true)
  zone = share_zone(pair, [crew.id, untrained.id]).int_at("parts.0.zone_id")
  _ = hand_over(crew, untrained)
  give_zone(zone, crew)
  _ = train(crew, [:gas, :sharps])
  _ = finish_area(crew, x, 0, 1, 1)
  _ = pass(zone)
  _ = crew.lead.post("/reports/{log(crew.lead, x, 0).int_at("id")}/clear", "")
  _ = pick(log(crew.lead, x, 0, :gas).int_at("id"), crew.id)
  _ = log(crew.lead, x + 1, 0, :gas, 30)
  _ = assign_hazards(manager())

  for_managers =
    "POST PUT DELETE /* except /reports /reports/:id/clear /squares/finish /zones/:id/inspections"
  Customer {
    people: [manager(), inspector, crew.lead, owner],
    refused: [
      (owner, "POST PUT DELETE /*"),
      (owner, "GET /accounts"),
      (crew.lead, for_managers),
      (crew.lead, "POST /zones/:id/inspections"),
      (crew.lead, "GET /accounts"),
      (inspector, "POST PUT DELETE /* except /reports /zones/:id/inspections"),
      (inspector, "GET /accounts"),
    ],
  }
}

// This finds each route by itself, including any that's added later.
test "each role is refused the routes that aren't for it" {
  set_time_limit(5m)
  access_test.run(with_site, set_up_people, [
    :shared("/*"),
    :untested("/accounts/:id/token"),  // It would end the test's own tokens. See accounts.tests.
  ])
}

test "no request breaks a rule of the database or gets a 500" (seed: request_search.Seed) {
  set_time_limit(5m)
  request_search.run(with_site, seed, set_up_people)
}
