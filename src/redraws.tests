import keys
import tasks
import server/scenarios
import ./scenes {
  give_zone, hire_crew, join, lay_out, manager, refusal, server_keys, site_map, split_columns,
  with_server,
}

with scenarios, Keys, keys.KeyChecks = server_keys()

test "both halves of a split keep the crew, and a join goes to the crew that had more" {
  with_server(() => {
    (site, red, blue) = (lay_out(3, 2), hire_crew("Red"), hire_crew("Blue"))
    give_zone(site, red)
    (left, right) = split_columns(site, 0, 1, 2)
    expect site_map() == "[[2,3,3],[2,3,3]]" and manager().get("/zones/{site}").status() == 404
    expect [left, right].all(id => manager().get("/zones/{id}").int_at("crew_id") == red.id)

    give_zone(right, blue)
    expect join([left, right]).int_at("zones.0.crew_id") == blue.id
    expect site_map() == "[[4,4,4],[4,4,4]]"
  })
}

test "a border moves, and the zones that weren't named stay as they are" {
  with_server(() => {
    (a, others) = split_columns(lay_out(5, 1), 0, 1, 1)
    _ = split_columns(others, 1, 3, 1)
    body =
      `{"replaces":[2,4],"zones":[{"name":"B"},{"name":"A","areas":[{"x":0,"y":0},{"x":1,"y":0}]}]}`
    reply = manager().post("/redraws", body)
    expect reply.text_at("zones.0.name") == "B" and reply.int_at("zones.1.squares") == 2
    expect site_map() == "[[7,7,6,6,5]]" and manager().get("/zones/{a}").status() == 404
  })
}

fn try_redraw(replaces: Str, drawn: Str) -> Text {
  refusal(manager().post("/redraws", "\{\"replaces\":[{replaces}],\"zones\":[{drawn}]}"))
}

test "a redraw that would break the map changes nothing" {
  with_server(() => {
    (_, others) = split_columns(lay_out(5, 1), 0, 1, 1)
    _ = split_columns(others, 1, 3, 1)
    (middle, rest) = (`{"name":"A","areas":[{"x":2,"y":0}]}`, `{"name":"B"}`)

    expect try_redraw("4", middle) == "400 square_left_out"
    expect try_redraw("4", "{middle},{middle}") == "400 square_drawn_twice"
    expect try_redraw("5", middle) == "400 square_outside"
    expect try_redraw("4", "{middle},{rest}") == "400 zone_in_pieces"
    expect try_redraw("2,5", rest) == "400 zone_in_pieces"
    expect try_redraw("4", "{rest},{rest}") == "400 zone_empty"
    expect try_redraw("2,3", rest) == "409 no_such_zone"
    expect join([]).status() == 400
    expect site_map() == "[[2,4,4,4,5]]"
  })
}

test "of two redraws of one zone at once, only one is made" {
  with_server(() => {
    (a, others) = split_columns(lay_out(3, 1), 0, 1, 1)
    (b, c) = split_columns(others, 1, 1, 1)
    statuses = tasks.map_index(2, i => join([b, [a, c][i]]).status())
    expect statuses.sorted() == [201, 409]
    expect site_map() == if statuses[0] == 201 { "[[6,6,5]]" } else { "[[2,6,6]]" }
  })
}

test "whatever fails, a redraw is made whole and once" {
  set_time_limit(3m)
  with_server(() => {
    _ = lay_out(2, 1)
    client = manager().with_header("idempotency-key", "k")
    body = `{"replaces":[1],"zones":[{"name":"A","areas":[{"x":0,"y":0}]},{"name":"B"}]}`
    _ = simulate(() => client.post("/redraws", body))

    reply = client.post("/redraws", body)
    expect site_map() == "[[{reply.int_at("zones.0.id")},{reply.int_at("zones.1.id")}]]"
    expect manager().get("/zones").int_at("items.size") == 2
  })
}
