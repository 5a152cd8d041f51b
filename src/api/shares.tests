import keys
import tasks
import server/scenarios { Reply }
import ../scenes {
  area_json, crew_minutes, crew_of, finish_area, give_zone, hire_crew, join, log, manager, pass,
  pick, red_site, refusal, server_keys, share_json, share_zone, site_map, split_columns, split_off,
  train, with_server,
}

with scenarios, Keys, keys.KeyChecks = server_keys()

// Each part's bounds, squares and minutes.
fn parts_in(reply: Reply) -> List<(Text, Int, Int)> {
  List.filled_by(reply.int_at("parts.size"), i => {
    bounds = ["x", "y", "width", "height"].map(name => reply.json_at("parts.{i}.bounds.{name}"))
    (bounds.join(","), reply.int_at("parts.{i}.squares"), reply.int_at("parts.{i}.minutes_left"))
  })
}

test "a dirty corner makes a small part, as its preview showed" {
  with_server(() => {
    (zone, red, blue, _) = red_site(6, 4)
    _ = log(red.lead, 0, 0, minutes: 60)
    preview = share_zone(zone, [red.id, blue.id], preview: true)
    expect preview.status() == 200
    expect parts_in(preview) == [("0,0,6,1", 6, 90), ("0,1,6,3", 18, 90)]
    expect [0, 1].all(i => preview.json_at("parts.{i}.zone_id") == "null")
    expect manager().get("/zones").int_at("items.size") == 1

    saved = share_zone(zone, [red.id, blue.id])
    expect saved.status() == 201 and parts_in(saved) == parts_in(preview)
    for i, crew in [red, blue] {
      listed = manager().get("/zones/{saved.int_at("parts.{i}.zone_id")}")
      expect listed.int_at("crew_id") == crew.id and saved.int_at("parts.{i}.crew_id") == crew.id
      expect listed.text_at("name") == "For {crew.id}"
        and saved.text_at("parts.{i}.name") == "For {crew.id}"
    }

    expect refusal(share_zone(zone, [red.id, blue.id])) == "404 no_such_zone"
  })
}

test "ties are cut between columns, with the parts in the order asked" {
  with_server(() => {
    (zone, red, blue, green) = red_site(6, 4)
    reply = share_zone(zone, [green.id, red.id, blue.id])
    expect parts_in(reply) == [("0,0,2,4", 8, 40), ("2,0,2,4", 8, 40), ("4,0,2,4", 8, 40)]
    expect [0, 1, 2].map(i => reply.int_at("parts.{i}.crew_id")) == [green.id, red.id, blue.id]
  })
}

test "a crew that's busy elsewhere gets less" {
  with_server(() => {
    (zone, red, blue, _) = red_site(10, 1)
    (left, right) = split_columns(zone, 0, 6, 1)
    give_zone(right, blue)
    expect parts_in(share_zone(left, [red.id, blue.id])) == [("0,0,5,1", 5, 25), ("5,0,1,1", 1, 5)]
    expect crew_minutes() == [25, 25, 0]
  })
}

test "a U isn't cut across its arms" {
  with_server(() => {
    (zone, red, blue, green) = red_site(3, 3)
    ids = split_off(zone, [area_json(1, 0, 1, 2)])
    give_zone(ids[0], green)
    _ = log(red.lead, 0, 0, minutes: 7)
    _ = log(red.lead, 2, 0, minutes: 8)
    expect parts_in(share_zone(ids[1], [red.id, blue.id]))
      == [("0,0,2,3", 4, 27), ("2,0,1,3", 3, 23)]
  })
}

test "a cross can't be cut for four crews, and nothing changes" {
  with_server(() => {
    (zone, _, _, _) = red_site(3, 3)
    _ = hire_crew("Gold")
    cross =
      split_off(zone, [(0, 0), (2, 0), (0, 2), (2, 2)].map(((x, y)) => area_json(x, y, 1, 1)))[4]
    before = (site_map(), manager().get("/progress").body)
    for preview in [true, false] {
      expect refusal(share_zone(cross, [1, 2, 3, 4], preview)) == "409 cannot_cut"
      expect (site_map(), manager().get("/progress").body) == before
    }
  })
}

test "a part that's all approved ground is approved" {
  with_server(() => {
    (zone, red, blue, _) = red_site(4, 1)
    (left, right) = split_columns(zone, 0, 3, 1)
    _ = finish_area(red, 0, 0, 3, 1)
    inspection = pass(left).int_at("id")
    reply = share_zone(join([left, right]).int_at("zones.0.id"), [blue.id, red.id])
    expect parts_in(reply) == [("0,0,1,1", 1, 0), ("1,0,3,1", 3, 5)]

    listed = manager().get("/zones")
    expect listed.int_at("items.0.crew_id") == blue.id
    expect listed.text_at("items.0.state") == "approved"
    expect listed.json_at("items.0.inspections") == "[{inspection}]"
    expect listed.text_at("items.1.state") == "in_progress"
    expect listed.int_at("items.1.approved") == 2 and listed.json_at("items.1.inspections") == "[]"
  })
}

test "hazards don't move the cut, and only go to a part's crew if it's trained" {
  with_server(() => {
    (zone, red, blue, _) = red_site(4, 1)
    _ = train(blue, [:gas])
    large = log(red.lead, 0, 0, :gas, 100).int_at("id")
    small = log(red.lead, 3, 0, :gas, 10).int_at("id")
    expect parts_in(share_zone(zone, [red.id, blue.id]))
      == [("0,0,2,1", 2, 110), ("2,0,2,1", 2, 20)]
    expect crew_of(small) == blue.id and crew_of(large) is none
    expect crew_minutes() == [10, 20, 0]
  })
}

test "a hazard that a crew has only counts if it's outside the zone" {
  with_server(() => {
    (whole, red, blue, green) = red_site(7, 1)
    (zone, other) = split_columns(whole, 0, 6, 1)
    give_zone(other, green)
    _ = train(blue, [:gas])
    _ = pick(log(red.lead, 0, 0, :gas, 600).int_at("id"), blue.id)
    _ = pick(log(red.lead, 6, 0, :gas, 10).int_at("id"), blue.id)
    expect parts_in(share_zone(zone, [red.id, blue.id]))
      == [("0,0,4,1", 4, 620), ("4,0,2,1", 2, 10)]
    expect crew_minutes() == [20, 620, 5]
  })
}

test "a share takes a manager, a zone, and 2 to 20 crews that differ, previewed or not" {
  preview = each(true, false)
  with_server(() => {
    (zone, red, _, _) = red_site(20, 1)
    for i in 4..=21 { _ = manager().post("/crews", "\{\"name\":\"Crew {i}\"}") }
    all = List.filled_by(21, i => i + 1)
    path = "/zones/{zone}/share"

    expect red.lead.post(path, share_json([1, 2], preview)).status() == 403
    expect refusal(share_zone(9, [1, 2], preview)) == "404 no_such_zone"
    expect refusal(share_zone(zone, [1, 22], preview)) == "400 no_such_crew"
    expect share_zone(zone, [1, 2, 1], preview).status() == 400
    for count in [0, 1, 21] {
      expect share_zone(zone, all[..count], preview).status() == 400
    }

    for name in [` `, `a\u0000b`] {
      expect manager().post(path, share_json([1, 2], preview).replace("For 1", name)).status()
        == 400
    }

    expect parts_in(share_zone(zone, all[..20], preview))
      == List.filled_by(20, x => ("{x},0,1,1", 1, 5))
  })
}

test "a preview doesn't use up its key, but a share does" {
  with_server(() => {
    (zone, red, _, _) = red_site(4, 1)
    (client, path) = (manager().with_header("idempotency-key", "k"), "/zones/{zone}/share")
    (preview, real) = (share_json([1, 2], preview: true), share_json([1, 2]))
    expect client.post(path, preview).int_at("parts.0.squares") == 2
    _ = log(red.lead, 0, 0)
    expect client.post(path, preview).int_at("parts.0.squares") == 1

    (first, repeat) = (client.post(path, real), client.post(path, real))
    expect first.status() == 201 and repeat.status() == 201 and repeat.body == first.body
    expect site_map() == "[[2,3,3,3]]"
    expect refusal(client.post(path, preview)) == "409 key_reused"

    // As with a redraw, a repeat doesn't show zones that are gone.
    _ = join([2, 3])
    expect client.post(path, real).status() == 409
  })
}

test "whatever fails, a share is made whole and once" {
  set_time_limit(3m)
  with_server(() => {
    _ = red_site(2, 1)
    client = manager().with_header("idempotency-key", "k")
    _ = simulate(() => client.post("/zones/1/share", share_json([1, 2])))

    reply = client.post("/zones/1/share", share_json([1, 2]))
    expect site_map() == "[[{reply.int_at("parts.0.zone_id")},{reply.int_at("parts.1.zone_id")}]]"
    expect crew_minutes() == [5, 5, 0]
  })
}

test "of two shares of one zone at once, one is made, and litter logged meanwhile follows it" {
  with_server(() => {
    (zone, red, blue, green) = red_site(2, 1)
    statuses = simulate(only: [], () => tasks.map_index(3, i => match i {
      0 => share_zone(zone, [red.id, blue.id]).status()
      1 => share_zone(zone, [red.id, green.id]).status()
      else => log(red.lead, 1, 0).status()
    }))

    expect statuses == [201, 404, 201] or statuses == [404, 201, 201]
    expect crew_minutes() == if statuses[0] == 201 { [5, 15, 0] } else { [5, 0, 15] }
  })
}
