import keys
import server/scenarios
import ./scenes {
  crew_minutes, finish_area, log, manager, pick, red_site, server_keys, split_columns, train,
  with_server,
}

with scenarios, Keys, keys.KeyChecks = server_keys()

test "minutes count unfinished squares and open reports, and a waiting hazard is no crew's" {
  with_server(() => {
    (zone, red, _, _) = red_site(6, 4)
    litter = log(red.lead, 0, 0, minutes: 60).int_at("id")
    gas = log(red.lead, 5, 3, :gas)
    expect gas.int_at("minutes") == 10 and gas.json_at("crew_id") == "null"

    progress = manager().get("/progress")
    expect progress.int_at("minutes_left") == 190 and progress.int_at("zones.0.minutes_left") == 190
    expect manager().get("/zones/{zone}").int_at("minutes_left") == 190
    expect crew_minutes() == [180, 0, 0]

    _ = red.lead.post("/reports/{litter}/clear", "")
    _ = finish_area(red, 0, 0, 6, 1)
    expect manager().get("/zones/{zone}").int_at("minutes_left") == 100
    expect crew_minutes() == [90, 0, 0]
  })
}

test "a hazard counts for the zone that it's in, and for the crew that has it" {
  with_server(() => {
    (zone, red, blue, _) = red_site(3, 1)
    (left, right) = split_columns(zone, 0, 1, 1)
    _ = train(blue, [:gas])
    _ = pick(log(red.lead, 0, 0, :gas, 30).int_at("id"), blue.id)

    expect [left, right].map(id => manager().get("/zones/{id}").int_at("minutes_left")) == [35, 10]
    expect crew_minutes() == [15, 30, 0]
  })
}

test "a crew's reply has its minutes as they are after the change" {
  with_server(() => {
    (_, red, _, _) = red_site(1, 1)
    _ = log(red.lead, 0, 0, :gas, 30)
    expect train(red, [:gas]).int_at("minutes_left") == 35
    expect train(red, []).int_at("minutes_left") == 5
    expect manager().post("/crews", `{"name":"Gold"}`).int_at("minutes_left") == 0
  })
}
