// The limits on idempotency keys that README.md gives.
import keys
import server/scenarios { move_clock }
import ./scenes {
  join, log, manager, middle, redraw_json, refusal, server_keys, share_zone, three_zones, west,
  with_server, with_token, zone_json,
}

with scenarios, Keys, keys.KeyChecks = server_keys()

test "once a zone in its reply is replaced, a repeat gets already_done, and does nothing" {
  with_server(() => {
    (red, blue, _) = three_zones()
    client = manager().with_header("idempotency-key", "k")
    body = redraw_json([west, middle], [zone_json("Joined")])
    first = client.post("/redraws", body)
    expect first.status() == 201 and first.int_at("zones.0.id") == 5
    repeat = client.post("/redraws", body)
    expect repeat.status() == 201 and repeat.body == first.body

    expect share_zone(5, [red.id, blue.id]).status() == 201
    zones = manager().get("/zones").body
    expect refusal(client.post("/redraws", body)) == "409 already_done"
    expect manager().get("/zones").body == zones
  })
}

test "a key lasts for a day from its first use, and is then new again" {
  with_server(() => {
    _ = three_zones()
    client = manager().with_header("idempotency-key", "k")
    expect log(client, 0, 0).int_at("id") == 1
    move_clock(23h + 59m)
    expect log(client, 0, 0).int_at("id") == 1
    expect refusal(log(client, 1, 0)) == "409 key_reused"
    move_clock(2m)
    expect log(client, 0, 0).int_at("id") == 2
  })
}

test "a refusal doesn't use up its key, and a change of crew isn't repeated once its zone is gone" {
  with_server(() => {
    _ = three_zones()
    (client, path) = (manager().with_header("idempotency-key", "k"), "/zones/{west}/crew")
    expect refusal(client.put(path, `{"crew_id":99}`)) == "400 no_such_crew"
    expect client.put(path, `{"crew_id":2}`).status() == 200
    _ = join([west, middle])
    expect refusal(client.put(path, `{"crew_id":2}`)) == "409 already_done"
  })
}

test "issuing a token ignores the key, so a repeat ends the first token" {
  with_server(() => {
    _ = three_zones()
    client = manager().with_header("idempotency-key", "k")
    (first, second) = (client.post("/accounts/2/token", ""), client.post("/accounts/2/token", ""))
    expect first.status() == 201 and second.status() == 201
    expect with_token("first", first.text_at("token")).get("/crews").status() == 401
    expect with_token("second", second.text_at("token")).get("/crews").status() == 200
  })
}
