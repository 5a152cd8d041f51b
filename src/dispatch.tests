import keys
import tasks
import server/scenarios { Reply }
import ./scenes {
  crew_of, give_zone, hire_crew, join, lay_out, log, manager, pick, refusal, server_keys,
  split_columns, three_zones, train, with_server,
}

with scenarios, Keys, keys.KeyChecks = server_keys()

test "a joined zone's crew gets the litter, and only the hazards that it's trained for" {
  with_server(() => {
    (red, blue) = (hire_crew("Red", [:gas, :sharps]), hire_crew("Blue", [:gas]))
    (small, large) = split_columns(lay_out(3, 1), 0, 1, 1)
    give_zone(small, red)
    give_zone(large, blue)
    hazards: List<Hazard?> = [none, :gas, :sharps, :chemical]
    ids = hazards.map(hazard => log(red.lead, 0, 0, hazard).int_at("id"))

    expect join([small, large]).int_at("zones.0.crew_id") == blue.id
    expect ids.map(id => crew_of(id)) == [some(blue.id), blue.id, red.id, none]
  })
}

test "a zone's new crew gets the reports that it can deal with" {
  with_server(() => {
    (zone, red, blue) = (lay_out(1, 1), hire_crew("Red", [:gas]), hire_crew("Blue"))
    (litter, gas) = (log(red.lead, 0, 0).int_at("id"), log(red.lead, 0, 0, :gas).int_at("id"))
    give_zone(zone, red)
    expect crew_of(litter) == red.id and crew_of(gas) == red.id
    give_zone(zone, blue)
    expect crew_of(litter) == blue.id and crew_of(gas) == red.id
  })
}

test "a crew gets its zone's hazards with the training, and loses them without it" {
  with_server(() => {
    red = hire_crew("Red")
    give_zone(lay_out(1, 1), red)
    gas = log(red.lead, 0, 0, :gas).int_at("id")
    expect train(red, [:gas]).status() == 200 and crew_of(gas) == red.id
    expect train(red, [:gas, :sharps]).status() == 200 and crew_of(gas) == red.id
    expect train(red, [:sharps]).status() == 200 and crew_of(gas) is none
  })
}

test "a manager picks a trained crew for a hazard, which keeps it through a redraw" {
  with_server(() => {
    (red, blue, green) = (hire_crew("Red", [:gas]), hire_crew("Blue", [:gas]), hire_crew("Green"))
    zone = lay_out(2, 1)
    give_zone(zone, red)
    (litter, gas) = (log(red.lead, 0, 0).int_at("id"), log(red.lead, 0, 0, :gas).int_at("id"))

    expect refusal(pick(gas, green.id)) == "409 crew_untrained" and crew_of(gas) == red.id
    expect refusal(pick(litter, blue.id)) == "409 not_a_hazard"
    expect pick(gas, blue.id).int_at("crew_id") == blue.id
    _ = split_columns(zone, 0, 1, 1)
    expect crew_of(gas) == blue.id
    expect pick(gas, none).int_at("crew_id") == red.id
  })
}

test "undoing a pick that was never made leaves the hazard with its crew" {
  with_server(() => {
    (zone, red, blue) = (lay_out(1, 1), hire_crew("Red", [:gas]), hire_crew("Blue"))
    give_zone(zone, red)
    gas = log(red.lead, 0, 0, :gas).int_at("id")
    give_zone(zone, blue)
    expect pick(gas, none).status() == 200 and crew_of(gas) == red.id

    // A crew that only has it by a pick does lose it.
    _ = pick(gas, red.id)
    expect pick(gas, none).status() == 200 and crew_of(gas) is none
  })
}

test "a crew that loses its training just as it's handed hazards doesn't keep them" {
  with_server(() => {
    red = hire_crew("Red", [:gas])
    zone = lay_out(1, 1)
    gas = log(red.lead, 0, 0, :gas).int_at("id")
    _ = simulate(only: [], () => tasks.map_index(4, i => match i {
      0 => { expect pick(gas, red.id).status() is 200 | 409 }
      1 => { expect train(red, []).status() == 200 }
      2 => give_zone(zone, red)
      else => { expect log(red.lead, 0, 0, :gas).status() == 201 }
    }))

    expect manager().get("/reports?has_crew=false").int_at("items.size") == 2
  })
}

test "a pick is refused for its report before its crew, and then changes nothing" {
  with_server(() => {
    (red, blue, _) = three_zones()
    (litter, gas) = (log(red.lead, 0, 0).int_at("id"), log(red.lead, 0, 0, :gas).int_at("id"))
    expect refusal(pick(litter, 99)) == "409 not_a_hazard"
    expect refusal(pick(gas, 99)) == "400 no_such_crew"
    unnamed = manager().put("/reports/{gas}/crew", `{}`)
    expect unnamed.status() == 400 and unnamed.text_at("field") == "crew_id"
    expect crew_of(gas) == red.id

    _ = manager().post("/reports/{gas}/dismiss", "")
    expect refusal(pick(gas, blue.id)) == "409 report_closed"
    expect pick(99, blue.id).status() == 404
  })
}
