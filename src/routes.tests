import keys
import server/scenarios { Reply, anonymous }
import ./scenes {
  crew_of, log, manager, refusal, server_keys, share_json, share_zone, three_zones, west,
  with_server,
}

with scenarios, Keys, keys.KeyChecks = server_keys()

// The name that a request was refused for.
fn unknown_name(reply: Reply) -> Text {
  expect reply.status() == 400 and reply.text_at("code") == "unknown_name"
  reply.text_at("field")
}

test "a preview that's asked for in the query is refused, and isn't made for real" {
  with_server(() => {
    (red, blue, _) = three_zones()
    (path, body) = ("/zones/{west}/share?preview=true", share_json([red.id, blue.id]))
    expect unknown_name(manager().post(path, body)) == "preview"
    expect red.lead.post(path, body).status() == 403
    expect anonymous().post(path, body).status() == 401
    expect manager().get("/zones/{west}").text_at("name") == "West"

    preview = share_zone(west, [red.id, blue.id], preview: true)
    expect preview.status() == 200 and preview.int_at("parts.size") == 2
    for i in 0..2 { expect preview.int_at("parts.{i}.minutes_left") == 10 }
  })
}

test "assigning, dismissing and clearing take no body, or an empty object" {
  with_server(() => {
    (_, blue, _) = three_zones()
    _ = log(manager(), 2, 0, :gas)
    expect unknown_name(manager().post("/hazards/assign", `{"preview":true}`)) == "preview"
    expect unknown_name(manager().post("/hazards/assign?preview=true", "")) == "preview"
    expect manager().post("/hazards/assign", "preview").status() == 400
    expect crew_of(1) is none
    expect manager().post("/hazards/assign", `{}`).status() == 200 and crew_of(1) == blue.id

    expect unknown_name(manager().post("/reports/1/dismiss", `{"note":"twice"}`)) == "note"
    expect unknown_name(blue.lead.post("/reports/1/clear", `{"note":"twice"}`)) == "note"
    expect manager().get("/reports/1").text_at("status") == "open"
    expect manager().post("/reports/1/dismiss", "").status() == 200
  })
}

test "a list refuses a filter that it doesn't have" {
  with_server(() => {
    _ = three_zones()
    _ = log(manager(), 0, 0, :gas)
    expect unknown_name(manager().get("/reports?zone=4")) == "zone"
    expect unknown_name(manager().get("/zones?crew_id=1")) == "crew_id"

    listed = manager().get("/reports?zone_id=2&kind=hazard&status=open&limit=1")
    expect listed.status() == 200 and listed.text_at("items.0.hazard") == "gas"
    expect anonymous().get("/healthz?probe=1").status() == 200
  })
}
