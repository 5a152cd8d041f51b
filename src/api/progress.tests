import keys
import tasks
import server/scenarios
import ../scenes {
  add_person, finish_area, give_zone, hire_crew, join, lay_out, log, pass, pick, server_keys,
  split_columns, with_server,
}

with scenarios, Keys, keys.KeyChecks = server_keys()

test "the landowner sees what's cleared, and who has the rest" {
  with_server(() => {
    owner = add_person("owner", "landowner")
    expect owner.get("/progress").status() == 404

    (red, blue) = (hire_crew("Red"), hire_crew("Blue", [:gas]))
    whole = lay_out(4, 1)
    give_zone(whole, red)
    (left, _) = split_columns(whole, 0, 1, 1)
    _ = finish_area(red, 0, 0, 2, 1)
    _ = pass(left)
    piles = [2, 3, 3].map(x => log(red.lead, x, 0).int_at("id"))
    _ = red.lead.post("/reports/{piles[0]}/clear", "")
    _ = pick(log(red.lead, 3, 0, :gas).int_at("id"), blue.id)
    for x in [2, 3] { _ = log(red.lead, x, 0, :sharps) }

    progress = owner.get("/progress")
    totals = ["squares", "finished", "approved", "hazards_without_crew"]
    expect totals.map(name => progress.int_at(name)) == [4, 2, 1, 2]
    expect progress.text_at("zones.0.state") == "approved"
      and progress.json_at("zones.0.hazards") == "[]"
    expect progress.text_at("zones.1.state") == "in_progress"
      and progress.text_at("zones.1.crew") == "Red"
    expect progress.int_at("zones.1.litter_piles") == 2
    expect progress.json_at("zones.1.hazards")
      == `[{"hazard":"gas","crew":"Blue","count":1},{"hazard":"sharps","crew":null,"count":2}]`
  })
}

test "a read that overlaps a redraw shows the site as it was before or after, and never a mix" {
  path = each("/progress", "/zones", "/site", "/reports", "/inspections")
  with_server(() => {
    (owner, red, blue) =
      (add_person("owner", "landowner"), hire_crew("Red"), hire_crew("Blue", [:gas]))
    (small, large) = split_columns(lay_out(3, 1), 0, 1, 1)
    give_zone(small, red)
    give_zone(large, blue)
    _ = finish_area(blue, 1, 0, 2, 1)
    _ = pass(large)
    _ = log(red.lead, 0, 0)
    _ = log(red.lead, 0, 0, :gas)

    // The readers start a moment apart, so that the commit falls at each point of some read.
    before = owner.get(path).body
    seen = tasks.map_index(5, i => {
      if i == 0 {
        expect join([small, large]).status() == 201
        return List<Text>()
      }

      _ = tasks.sleep(3ms * i)
      List.filled_by(20, _ => owner.get(path).body)
    })

    after = owner.get(path).body
    expect before != after
    for bodies in seen[1..] {
      expect bodies.chunks_by(body => copy body).map(run => copy run[0]) == [before, after]
    }
  })
}
