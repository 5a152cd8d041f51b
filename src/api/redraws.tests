import keys
import tasks
import server/scenarios
import ../scenes {
  give_zone, hire_crew, ids_in, join, lay_out, manager, redraw_json, redraw_zones, refusal,
  server_keys, site_map, split_columns, three_zones, west, with_server, zone_json,
}

with scenarios, Keys, keys.KeyChecks = server_keys()

test "both halves of a split keep the crew, and a join goes to the crew that had more" {
  with_server(() => {
    (site, red, blue) = (lay_out(3, 2), hire_crew("Red"), hire_crew("Blue"))
    give_zone(site, red)
    (left, right) = split_columns(site, 0, 1, 2)
    expect site_map() == "[[2,3,3],[2,3,3]]" and manager().get("/zones/{site}").status() == 404
    expect [left, right].all(id => manager().get("/zones/{id}").int_at("crew_id") == red.id)

    give_zone(right, blue)
    expect join([left, right]).int_at("zones.0.crew_id") == blue.id
    expect site_map() == "[[4,4,4],[4,4,4]]"
  })
}

test "a border moves, and the zones that weren't named stay as they are" {
  with_server(() => {
    (a, others) = split_columns(lay_out(5, 1), 0, 1, 1)
    _ = split_columns(others, 1, 3, 1)
    reply =
      redraw_zones([2, 4], [zone_json("B"), zone_json("A", [`{"x":0,"y":0}`, `{"x":1,"y":0}`])])
    expect reply.text_at("zones.0.name") == "B" and reply.int_at("zones.1.squares") == 2
    expect site_map() == "[[7,7,6,6,5]]" and manager().get("/zones/{a}").status() == 404
  })
}

test "a zone that's named twice is replaced once" {
  with_server(() => {
    (red, _, _) = three_zones()
    reply = redraw_zones([west, west], [`{"name":"Stage","areas":null}`])
    expect reply.status() == 201 and ids_in(reply, "zones") == [5]
    expect reply.int_at("zones.0.crew_id") == red.id
    expect reply.int_at("zones.0.squares") == 4 and reply.int_at("zones.0.minutes_left") == 20
    expect site_map() == "[[5,5,3,3,4,4],[5,5,3,3,4,4]]"
  })
}

test "a redraw that would break the map changes nothing" {
  with_server(() => {
    (_, others) = split_columns(lay_out(5, 1), 0, 1, 1)
    _ = split_columns(others, 1, 3, 1)
    (middle, rest) = (zone_json("A", [`{"x":2,"y":0}`]), zone_json("B"))

    expect refusal(redraw_zones([4], [middle])) == "400 square_left_out"
    expect refusal(redraw_zones([4], [middle, middle])) == "400 square_drawn_twice"
    expect refusal(redraw_zones([5], [middle])) == "400 square_outside"
    expect refusal(redraw_zones([4], [middle, rest])) == "400 zone_in_pieces"
    expect refusal(redraw_zones([2, 5], [rest])) == "400 zone_in_pieces"
    expect refusal(redraw_zones([4], [rest, rest])) == "400 zone_empty"
    expect refusal(redraw_zones([2, 3], [rest])) == "409 no_such_zone"
    expect join([]).status() == 400
    expect site_map() == "[[2,4,4,4,5]]"
  })
}

test "of two redraws of one zone at once, only one is made" {
  with_server(() => {
    (a, others) = split_columns(lay_out(3, 1), 0, 1, 1)
    (b, c) = split_columns(others, 1, 1, 1)
    statuses = tasks.map_index(2, i => join([b, [a, c][i]]).status())
    expect statuses.sorted() == [201, 409]
    expect site_map() == if statuses[0] == 201 { "[[6,6,5]]" } else { "[[2,6,6]]" }
  })
}

test "whatever fails, a redraw is made whole and once" {
  set_time_limit(3m)
  with_server(() => {
    _ = lay_out(2, 1)
    client = manager().with_header("idempotency-key", "k")
    body = redraw_json([1], [zone_json("A", [`{"x":0,"y":0}`]), zone_json("B")])
    _ = simulate(() => client.post("/redraws", body))

    reply = client.post("/redraws", body)
    expect site_map() == "[[{reply.int_at("zones.0.id")},{reply.int_at("zones.1.id")}]]"
    expect manager().get("/zones").int_at("items.size") == 2
  })
}
