import keys
import server/scenarios
import ./scenes {
  area_json, crew_minutes, crew_of, give_zone, join, log, manager, red_site, redraw_zones,
  server_keys, with_server, zone_json,
}

with scenarios, Keys, keys.KeyChecks = server_keys()

test "a list picks out just its own rows, whether it's short or long" {
  count = each(short_list, short_list + 1)
  with_server(() => {
    (whole, red, blue, _) = red_site(count + 2, 1)
    drawn = List.filled_by(count + 2, x => zone_json("Square", [area_json(x, 0, 1, 1)]))
    _ = redraw_zones([whole], drawn)

    // Blue has the square at each end, with its litter, and Red has all those between.
    for x in [0, count + 1] {
      give_zone(whole + 1 + x, blue)
      _ = log(blue.lead, x, 0)
    }

    expect crew_minutes() == [5 * count, 30, 0]
    expect join(List.filled_by(count, x => whole + 1 + x)).int_at("zones.0.squares") == count
    expect manager().get("/zones").int_at("items.size") == 3
    expect crew_of(1) == red.id and crew_of(2) == blue.id
  })
}
