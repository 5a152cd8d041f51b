// The limits on idempotency keys that README.md gives.
import keys
import server/scenarios { move_clock }
import ./scenes {
  log, manager, middle, redraw_json, refusal, server_keys, share_zone, three_zones, west,
  with_server, zone_json,
}

with scenarios, Keys, keys.KeyChecks = server_keys()

test "once a zone in its reply is replaced, a repeat gets already_done, and does nothing" {
  with_server(() => {
    (red, blue, _) = three_zones()
    client = manager().with_header("idempotency-key", "k")
    body = redraw_json([west, middle], [zone_json("Joined")])
    first = client.post("/redraws", body)
    expect first.status() == 201 and first.int_at("zones.0.id") == 5
    repeat = client.post("/redraws", body)
    expect repeat.status() == 201 and repeat.body == first.body

    expect share_zone(5, [red.id, blue.id]).status() == 201
    zones = manager().get("/zones").body
    expect refusal(client.post("/redraws", body)) == "409 already_done"
    expect manager().get("/zones").body == zones
  })
}

test "a key lasts for a day from its first use, and is then new again" {
  with_server(() => {
    _ = three_zones()
    client = manager().with_header("idempotency-key", "k")
    expect log(client, 0, 0).int_at("id") == 1
    move_clock(23h + 59m)
    expect log(client, 0, 0).int_at("id") == 1
    expect refusal(log(client, 1, 0)) == "409 key_reused"
    move_clock(2m)
    expect log(client, 0, 0).int_at("id") == 2
  })
}
