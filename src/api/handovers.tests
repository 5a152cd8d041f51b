import json
import keys
import tasks
import server/scenarios { Reply }
import ../scenes {
  Crew, add_person, assign_hazards, crew_minutes, crew_of, east, finish_area, give_zone, hand_over,
  ints_in, join, log, manager, middle, pass, pick, red_site, refusal, server_keys, three_zones,
  train, west, with_server,
}

with scenarios, Keys, keys.KeyChecks = server_keys()

// The zones and the reports that passed.
fn passed(reply: Reply) -> (List<Int>, List<Int>) {
  expect reply.status() == 200
  ids = ["zone_ids", "report_ids"].map(field => json.decode<List<Int>>(reply.json_at(field)))
  (ids[0], ids[1])
}

fn zone_crews() -> List<Int> { ints_in(manager().get("/zones"), "items", "crew_id") }

test "the new crew gets the leaving crew's zones and reports" {
  with_server(() => {
    (red, blue, _) = three_zones()
    _ = log(red.lead, 0, 0, minutes: 30)
    _ = log(red.lead, 5, 1, :gas, 20)
    _ = log(red.lead, 2, 0, minutes: 10)
    expect passed(hand_over(red, blue)) == ([west, east], [1, 2])
    expect crew_minutes() == [0, 90, 30]

    progress = manager().get("/progress")
    expect progress.int_at("minutes_left") == 120
    for path in ["zones.0.crew", "zones.2.crew", "zones.2.hazards.0.crew"] {
      expect progress.text_at(path) == "Blue"
    }

    expect red.lead.post("/reports/1/clear", "").status() == 403
    expect blue.lead.post("/reports/1/clear", "").status() == 200
  })
}

test "reports in another crew's zone pass too, and only a pick stays a pick" {
  with_server(() => {
    (red, blue, green) = three_zones()
    give_zone(middle, red)
    for x in [2, 3] { _ = log(red.lead, x, 0, :gas) }
    _ = pick(1, red.id)
    give_zone(middle, green)
    expect crew_of(1) == red.id and crew_of(2) == red.id

    expect passed(hand_over(red, blue)) == ([west, east], [1, 2])
    expect crew_minutes() == [0, 60, 20] and zone_crews() == [blue.id, green.id, blue.id]
    _ = train(green, [:gas])
    expect crew_of(1) == blue.id and crew_of(2) == green.id
  })
}

test "work that's done keeps its approval, and the leaving crew keeps the credit" {
  with_server(() => {
    (red, blue, _) = three_zones()
    _ = finish_area(red, 0, 0, 2, 2)
    inspection = pass(west).int_at("id")
    _ = log(red.lead, 4, 0)
    _ = red.lead.post("/reports/1/clear", "")
    expect passed(hand_over(red, blue)) == ([west, east], [])

    zone = manager().get("/zones/{west}")
    expect zone.text_at("name") == "West" and zone.int_at("crew_id") == blue.id
    expect zone.text_at("state") == "approved" and zone.json_at("inspections") == "[{inspection}]"
    squares = manager().get("/zones/{west}/squares")
    for i in 0..4 { expect squares.int_at("items.{i}.finished_by") == red.id }
    expect manager().get("/reports/1").int_at("cleared_by") == red.id
    expect crew_minutes() == [0, 20, 20]
  })
}

test "a hazard that nobody had goes to its zone's new crew, and isn't listed" {
  with_server(() => {
    (red, blue, _) = three_zones()
    _ = train(blue, [:gas, :sharps])
    expect log(red.lead, 0, 0, :sharps).json_at("crew_id") == "null"
    expect passed(hand_over(red, blue)) == ([west, east], [])
    expect crew_of(1) == blue.id and crew_minutes() == [0, 50, 20]
  })
}

test "a third crew only keeps a hazard in those zones if it was picked, and neither is listed" {
  with_server(() => {
    (red, blue, green) = three_zones()
    for crew in [blue, green] { _ = train(crew, [:sharps]) }
    for x in [2, 3] { _ = log(red.lead, x, 0, :sharps) }
    _ = pick(1, green.id)
    give_zone(middle, red)
    expect passed(hand_over(red, blue)) == ([west, middle, east], [])
    expect crew_of(1) == green.id and crew_of(2) == blue.id
  })
}

test "a hazard that the new crew isn't trained for goes to its zone's crew, or waits" {
  with_server(() => {
    (red, blue, green) = three_zones()
    give_zone(middle, blue)
    for x in [0, 1, 2] { _ = log(red.lead, x, 0, :gas) }
    for id in [2, 3] { _ = pick(id, red.id) }
    litter = log(red.lead, 0, 0).int_at("id")

    expect passed(hand_over(red, green)) == ([west, east], [litter])
    expect [1, 2, 3].map(id => crew_of(id)) == [none, none, some(blue.id)]
    expect crew_minutes() == [0, 30, 50]
    expect manager().get("/progress").int_at("hazards_without_crew") == 2

    // Nobody picked Blue, so the hazard follows its zone.
    give_zone(middle, red)
    expect crew_of(3) == red.id
  })
}

// Red has gas in East, litter and gas in West, and by a pick, gas in Middle, which is Blue's. Those
// are reports 1, 3, 4 and 5. Report 2 is sharps in West, and is already waiting.
fn five_reports() -> (Crew, Crew, Crew) {
  (red, blue, green) = three_zones()
  give_zone(middle, blue)
  _ = log(red.lead, 5, 1, :gas)
  _ = log(red.lead, 1, 0, :sharps)
  _ = log(red.lead, 0, 1)
  _ = log(red.lead, 0, 0, :gas)
  _ = log(red.lead, 2, 0, :gas)
  _ = pick(5, red.id)
  (red, blue, green)
}

test "the reply lists the leaving crew's hazards that are left with nobody" {
  with_server(() => {
    (red, blue, green) = five_reports()
    expect hand_over(red, green).body == `{"zone_ids":[2,4],"report_ids":[3],"waiting":[1,4]}`
    expect crew_of(5) == blue.id
    expect manager().get("/progress").int_at("hazards_without_crew") == 3
  })
}

test "a hazard that was already waiting isn't listed" {
  with_server(() => {
    (red, blue, _) = five_reports()
    expect hand_over(red, blue).body == `{"zone_ids":[2,4],"report_ids":[1,3,4,5],"waiting":[]}`
    expect crew_of(2) is none
  })
}

test "a crew that has left can be assigned hazards, until its training is cleared" {
  with_server(() => {
    (red, blue, _) = three_zones()
    _ = hand_over(red, blue)
    gas = log(red.lead, 2, 0, :gas).int_at("id")
    expect assign_hazards(manager()).status() == 200 and crew_of(gas) == red.id

    expect train(red, []).status() == 200 and crew_of(gas) is none
    expect assign_hazards(manager()).status() == 200 and crew_of(gas) == blue.id
  })
}

test "there may be nothing to hand over, and a repeat gets the first reply" {
  with_server(() => {
    (red, blue, green) = three_zones()
    expect hand_over(blue, red).body == `{"zone_ids":[],"report_ids":[],"waiting":[]}`

    client = manager().with_header("idempotency-key", "k")
    (path, body) = ("/crews/{red.id}/handover", json.object().put("crew_id", blue.id).finish())
    expect passed(client.post(path, body)) == ([west, east], [])
    give_zone(west, red)
    expect passed(client.post(path, body)) == ([west, east], [])
    expect zone_crews() == [red.id, green.id, blue.id]

    _ = join([middle, east])
    expect passed(client.post(path, body)) == ([west, east], [])
  })
}

test "a handover takes a manager and two crews, and one that's refused changes nothing" {
  with_server(() => {
    (red, _, green) = three_zones()
    _ = log(red.lead, 0, 0, :gas)
    (path, to_blue) = ("/crews/{red.id}/handover", `{"crew_id":2}`)
    expect manager().post("/crews/99/handover", to_blue).status() == 404
    expect refusal(manager().post(path, `{"crew_id":99}`)) == "400 no_such_crew"
    for body in [`{"crew_id":1}`, `{"crew_id":null}`, `{}`] {
      expect manager().post(path, body).status() == 400
    }

    for client in [red.lead, add_person("Ida", "inspector"), add_person("Olga", "landowner")] {
      expect client.post(path, to_blue).status() == 403
    }

    expect zone_crews() == [red.id, green.id, red.id] and crew_of(1) == red.id
  })
}

test "whatever fails, a handover is made whole and once" {
  set_time_limit(3m)
  with_server(() => {
    (zone, red, _, _) = red_site(1, 1)
    _ = log(red.lead, 0, 0)
    client = manager().with_header("idempotency-key", "k")
    _ = simulate(() => client.post("/crews/1/handover", `{"crew_id":2}`))
    minutes = crew_minutes()
    expect minutes == [15, 0, 0] or minutes == [0, 15, 0]

    expect passed(client.post("/crews/1/handover", `{"crew_id":2}`)) == ([zone], [1])
    expect crew_minutes() == [0, 15, 0]
  })
}

test "of two handovers at once, one gets it all, including a hazard that's logged meanwhile" {
  with_server(() => {
    (zone, red, blue, green) = red_site(1, 1)
    for crew in [red, blue, green] { _ = train(crew, [:gas]) }
    replies = simulate(only: [], () => tasks.map_index(3, i => match i {
      0 => hand_over(red, blue)
      1 => hand_over(red, green)
      else => log(red.lead, 0, 0, :gas)
    }))

    first = if passed(replies[0]).0.is_empty() { 1 } else { 0 }
    expect passed(replies[first]).0 == [zone] and passed(replies[1 - first]) == ([], [])
    expect crew_minutes() == if first == 0 { [0, 15, 0] } else { [0, 0, 15] }
  })
}

test "if two crews hand over to each other at once, one ends up with all the work" {
  with_server(() => {
    (_, red, blue, _) = red_site(1, 1)
    for crew in [red, blue] { _ = train(crew, [:gas]) }
    _ = pick(log(red.lead, 0, 0, :gas).int_at("id"), blue.id)
    replies = simulate(only: [], () => tasks.map_index(2, i => {
      if i == 0 { hand_over(red, blue) } else { hand_over(blue, red) }
    }))

    expect replies.all(reply => reply.status() == 200)
    expect crew_minutes().sorted() == [0, 0, 15]
  })
}
