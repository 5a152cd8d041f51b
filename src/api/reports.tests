import keys
import server/scenarios
import ../scenes {
  add_person, give_zone, hire_crew, join, lay_out, log, manager, refusal, server_keys,
  split_columns, with_server,
}

with scenarios, Keys, keys.KeyChecks = server_keys()

test "a report goes to the zone's crew, unless it's a hazard that they aren't trained for" {
  with_server(() => {
    (red, blue) = (hire_crew("Red", [:gas]), hire_crew("Blue", [:sharps]))
    give_zone(lay_out(2, 1), red)
    expect log(blue.lead, 0, 0).int_at("crew_id") == red.id
    expect log(blue.lead, 0, 0, :gas).int_at("crew_id") == red.id
    expect log(blue.lead, 1, 0, :sharps).json_at("crew_id") == "null"

    waiting = manager().get("/reports?status=open&kind=hazard&has_crew=false")
    expect waiting.int_at("items.size") == 1 and waiting.text_at("items.0.hazard") == "sharps"
    expect red.lead.get("/reports?crew_id={red.id}").int_at("items.size") == 2
  })
}

test "a report has to be on the site, and say what it is" {
  with_server(() => {
    _ = lay_out(2, 1)
    expect log(add_person("owner", "landowner"), 0, 0).status() == 403
    expect refusal(log(manager(), 0, 1)) == "400 square_outside"
    expect log(manager(), -1, 0).status() == 400
    for body in [
      `{"x":0,"y":0}`,
      `{"x":0,"y":0,"kind":"hazard"}`,
      `{"x":0,"y":0,"kind":"litter","hazard":"gas"}`,
    ] {
      expect manager().post("/reports", body).status() == 400
    }
  })
}

test "only the crew that has a report clears it, and only a manager dismisses one" {
  with_server(() => {
    (red, blue) = (hire_crew("Red"), hire_crew("Blue"))
    give_zone(lay_out(1, 1), red)
    (litter, gas) = (log(red.lead, 0, 0).int_at("id"), log(red.lead, 0, 0, :gas).int_at("id"))

    expect refusal(blue.lead.post("/reports/{litter}/clear", "")) == "403 not_yours"
    expect manager().post("/reports/{litter}/clear", "").status() == 403
    expect red.lead.post("/reports/{litter}/clear", "").int_at("cleared_by") == red.id
    expect refusal(red.lead.post("/reports/{litter}/clear", "")) == "409 report_closed"
    expect refusal(manager().post("/reports/{litter}/dismiss", "")) == "409 report_closed"

    expect refusal(red.lead.post("/reports/{gas}/clear", "")) == "403 not_yours"
    expect red.lead.post("/reports/{gas}/dismiss", "").status() == 403
    expect manager().post("/reports/{gas}/dismiss", "").text_at("status") == "dismissed"
  })
}

test "reports follow their squares through a split and a join" {
  with_server(() => {
    whole = lay_out(2, 1)
    ids = [log(manager(), 0, 0).int_at("id"), log(manager(), 1, 0, :gas).int_at("id")]
    (left, right) = split_columns(whole, 0, 1, 1)
    expect ids.map(id => manager().get("/reports/{id}").int_at("zone_id")) == [left, right]
    expect manager().get("/reports?zone_id={left}").int_at("items.size") == 1

    joined = join([left, right]).int_at("zones.0.id")
    expect manager().get("/reports?zone_id={joined}").int_at("items.size") == 2
  })
}

test "a lead who asks for a replaced zone's reports isn't told that there are none" {
  with_server(() => {
    (zone, red) = (lay_out(2, 1), hire_crew("Red"))
    _ = log(red.lead, 0, 0, :gas)
    path = "/reports?zone_id={zone}&status=open"
    expect red.lead.get(path).int_at("items.size") == 1

    _ = split_columns(zone, 0, 1, 1)
    reply = red.lead.get(path)
    expect reply.status() == 404 and reply.text_at("code") == "no_such_zone"
  })
}

test "a lead's retry doesn't log a pile twice" {
  with_server(() => {
    _ = lay_out(1, 1)
    lead = hire_crew("Red").lead.with_header("idempotency-key", "k")
    _ = simulate(only: [:lost_reply], () => log(lead, 0, 0))
    expect log(lead, 0, 0).status() == 201
    expect lead.get("/reports").int_at("items.size") == 1
  })
}

test "a report takes 1 to 600 minutes, or else 10" {
  with_server(() => {
    _ = lay_out(1, 1)
    expect log(manager(), 0, 0, :gas).int_at("minutes") == 10
    expect log(manager(), 0, 0, minutes: 1).int_at("minutes") == 1
    expect log(manager(), 0, 0, minutes: 600).int_at("minutes") == 600
    for minutes in ["0", "601", "2.5", "-1", "null", `"5"`] {
      body = `{"x":0,"y":0,"kind":"litter","minutes":` + minutes + "}"
      expect manager().post("/reports", body).status() == 400
    }

    listed = manager().get("/reports")
    expect listed.int_at("items.size") == 3 and listed.int_at("items.2.minutes") == 600
  })
}
