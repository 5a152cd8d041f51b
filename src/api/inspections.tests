import keys
import tasks
import server/scenarios
import ../scenes {
  Crew, add_person, fail_inspection, finish_area, give_zone, hire_crew, ids_in, join, lay_out, log,
  manager, middle, pass, refusal, server_keys, split_columns, three_zones, west, with_server,
}

with scenarios, Keys, keys.KeyChecks = server_keys()

// A strip of four squares that a crew has finished.
fn finished_strip() -> (Int, Crew) {
  (zone, red) = (lay_out(4, 1), hire_crew("Red"))
  give_zone(zone, red)
  expect finish_area(red, 0, 0, 4, 1).status() == 204
  (zone, red)
}

// A zone's state, and the inspections that stand for it.
fn standing(zone: Int) -> Text {
  reply = manager().get("/zones/{zone}")
  "{reply.text_at("state")} {reply.json_at("inspections")}"
}

test "an inspector passes a zone once it's finished" {
  with_server(() => {
    (zone, red, ivy) = (lay_out(2, 1), hire_crew("Red"), add_person("ivy", "inspector"))
    (path, body) = ("/zones/{zone}/inspections", `{"passed":true}`)
    give_zone(zone, red)
    _ = finish_area(red, 0, 0, 1, 1)
    expect refusal(ivy.post(path, body)) == "409 zone_unfinished"
    expect ivy.get("/inspections").int_at("items.size") == 0

    _ = finish_area(red, 1, 0, 1, 1)
    expect red.lead.post(path, body).status() == 403 and standing(zone) == "finished []"
    id = ivy.post(path, body).int_at("id")
    expect standing(zone) == "approved [{id}]"
  })
}

test "approval outlasts a split, and a join of approved zones" {
  with_server(() => {
    (zone, _) = finished_strip()
    _ = pass(zone)
    (left, right) = split_columns(zone, 0, 2, 1)
    expect standing(left) == "approved [1]" and standing(right) == "approved [1]"
    expect manager().get("/inspections").json_at("items.0.stands_for") == "[{left},{right}]"

    _ = pass(right)
    reply = join([left, right])
    expect standing(reply.int_at("zones.0.id")) == "approved [1,2]"
    expect reply.json_at("lapsed_inspections") == "[]"
  })
}

test "one unapproved square keeps a joined zone from being approved, until it's split off" {
  with_server(() => {
    (zone, _) = finished_strip()
    (left, right) = split_columns(zone, 0, 3, 1)
    _ = pass(left)
    reply = join([left, right])
    joined = reply.int_at("zones.0.id")
    expect standing(joined) == "finished []" and reply.json_at("lapsed_inspections") == "[1]"
    expect manager().get("/inspections").json_at("items.0.stands_for") == "[]"

    (again, last) = split_columns(joined, 0, 3, 1)
    expect standing(again) == "approved [1]" and standing(last) == "finished []"
  })
}

test "a new report ends its square's approval, and cleaning up doesn't bring that back" {
  with_server(() => {
    (zone, red) = finished_strip()
    _ = pass(zone)
    litter = log(red.lead, 3, 0).int_at("id")
    expect standing(zone) == "in_progress []"

    _ = red.lead.post("/reports/{litter}/clear", "")
    _ = finish_area(red, 3, 0, 1, 1)
    expect standing(zone) == "finished []"
  })
}

test "a failure sends squares back, and stands for whichever zone has them" {
  with_server(() => {
    (zone, red) = finished_strip()
    _ = pass(zone)
    path = "/zones/{zone}/inspections"
    expect refusal(fail_inspection(zone, [(4, 0)])) == "400 square_outside"
    expect manager().post(path, `{"passed":true,"redo":[{"x":0,"y":0}]}`).status() == 400
    expect manager().post(path, `{"passed":false,"redo":[]}`).status() == 400
    failure = fail_inspection(zone, [(3, 0)]).int_at("id")

    (left, right) = split_columns(zone, 0, 2, 1)
    expect standing(left) == "approved [1]" and standing(right) == "in_progress [{failure}]"
    _ = finish_area(red, 3, 0, 1, 1)
    expect standing(right) == "finished [{failure}]"

    _ = fail_inspection(left)
    expect manager().get("/zones/{left}").int_at("finished") == 0
  })
}

test "an inspection outlives its zone, and can lapse for one half while it stands for the other" {
  with_server(() => {
    (red, _, green) = three_zones()
    ivy = add_person("ivy", "inspector")
    _ = finish_area(red, 0, 0, 2, 2)
    _ = ivy.post("/zones/{west}/inspections", `{"passed":true,"note":"Spotless"}`)
    expect split_columns(west, 0, 1, 2) == (5, 6)

    joined = join([6, middle])
    expect ids_in(joined, "zones") == [7] and joined.int_at("zones.0.crew_id") == green.id
    expect joined.text_at("zones.0.state") == "in_progress"
      and joined.int_at("zones.0.approved") == 2
    expect joined.json_at("lapsed_inspections") == "[1]"

    listed = manager().get("/inspections")
    expect listed.int_at("items.0.zone_id") == west
      and listed.text_at("items.0.zone_name") == "West"
    expect listed.int_at("items.0.inspector_id") == 5
      and listed.text_at("items.0.note") == "Spotless"
    expect listed.json_at("items.0.stands_for") == "[5]"
  })
}

test "failures for different squares both stand, until the zone passes" {
  with_server(() => {
    (_, _, green) = three_zones()
    _ = fail_inspection(middle, [(2, 0)])
    expect finish_area(green, 2, 0, 1, 1).status() == 204
    _ = fail_inspection(middle, [(3, 0)])
    litter = log(green.lead, 2, 0).int_at("id")
    zone = manager().get("/zones/{middle}")
    expect zone.json_at("inspections") == "[1,2]"
    expect zone.int_at("finished") == 0 and zone.int_at("minutes_left") == 30

    _ = green.lead.post("/reports/{litter}/clear", "")
    _ = finish_area(green, 2, 0, 2, 2)
    _ = pass(middle)
    expect standing(middle) == "approved [3]"
  })
}

test "a pass that races a join never approves squares that the inspector didn't walk" {
  with_server(() => {
    (zone, _) = finished_strip()
    (left, right) = split_columns(zone, 0, 3, 1)
    replies = simulate(only: [], () => tasks.map_index(2, i => {
      if i == 0 { pass(left) } else { join([left, right]) }
    }))

    joined = manager().get("/zones/{replies[1].int_at("zones.0.id")}")
    expect replies[0].status() is 201 | 404 and joined.text_at("state") == "finished"
    expect joined.int_at("approved") == if replies[0].status() == 201 { 3 } else { 0 }
  })
}
