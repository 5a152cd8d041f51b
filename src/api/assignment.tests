import keys
import tasks
import server/scenarios
import ../scenes {
  assign_hazards, crew_minutes, crew_of, give_zone, log, manager, pick, red_site, server_keys,
  split_columns, train, with_server,
}

with scenarios, Keys, keys.KeyChecks = server_keys()

test "waiting hazards go to the trained crews with the least to do, until the zone's is trained" {
  with_server(() => {
    (_, red, blue, green) = red_site(4, 1)
    for crew in [blue, green] { _ = train(crew, [:gas]) }
    for x, minutes in [30, 10, 10] { _ = log(red.lead, x, 0, :gas, minutes) }
    _ = log(red.lead, 3, 0, :chemical)

    expect assign_hazards(red.lead).status() == 403
    reply = assign_hazards(manager())
    expect reply.status() == 200 and reply.json_at("waiting") == "[4]"
    expect reply.json_at("assigned")
      == `[{"report_id":1,"crew_id":2},{"report_id":2,"crew_id":3},{"report_id":3,"crew_id":3}]`
    expect assign_hazards(manager()).body == `{"assigned":[],"waiting":[4]}`
    expect [1, 2, 3, 4].map(id => crew_of(id)) == [some(blue.id), green.id, green.id, none]

    _ = train(red, [:gas])
    expect [1, 2, 3, 4].map(id => crew_of(id)) == [some(red.id), red.id, red.id, none]
  })
}

test "assigning counts a crew's zones, and leaves litter and held or closed hazards alone" {
  with_server(() => {
    (zone, red, blue, green) = red_site(4, 1)
    for crew in [blue, green] { _ = train(crew, [:gas]) }
    (left, right) = split_columns(zone, 0, 1, 1)
    give_zone(right, blue)
    _ = manager().put("/zones/{left}/crew", `{"crew_id":null}`)
    _ = log(red.lead, 0, 0)
    _ = manager().post("/reports/{log(red.lead, 0, 0, :gas).int_at("id")}/dismiss", "")
    _ = pick(log(red.lead, 0, 0, :gas).int_at("id"), green.id)
    _ = log(red.lead, 0, 0, :gas)

    expect assign_hazards(manager()).body
      == `{"assigned":[{"report_id":4,"crew_id":3}],"waiting":[]}`
    expect crew_minutes() == [0, 15, 20]
  })
}

test "a repeat gets the first reply, and doesn't assign what was logged since" {
  with_server(() => {
    (_, red, blue, _) = red_site(1, 1)
    _ = train(blue, [:gas])
    _ = log(red.lead, 0, 0, :gas)
    client = manager().with_header("idempotency-key", "k")
    _ = simulate(only: [:lost_reply], () => assign_hazards(client))
    first = `{"assigned":[{"report_id":1,"crew_id":2}],"waiting":[]}`
    expect assign_hazards(client).body == first

    later = log(red.lead, 0, 0, :gas).int_at("id")
    expect assign_hazards(client).body == first and crew_of(later) is none
  })
}

test "two managers who assign at once don't give a hazard out twice, or undo a pick" {
  with_server(() => {
    (_, red, blue, green) = red_site(1, 1)
    for crew in [blue, green] { _ = train(crew, [:gas]) }
    ids = [1, 2].map(_ => log(red.lead, 0, 0, :gas).int_at("id"))
    replies = simulate(only: [], () => tasks.map_index(3, i => {
      if i == 2 { pick(ids[0], green.id) } else { assign_hazards(manager()) }
    }))

    expect replies.all(reply => reply.status() == 200)
    expect replies.count(reply => reply.body.contains("\"report_id\":{ids[1]}")) == 1
    expect crew_of(ids[0]) == green.id and crew_of(ids[1]) is not none
  })
}
