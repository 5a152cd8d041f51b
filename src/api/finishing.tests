import keys
import tasks
import server/scenarios
import ../scenes {
  finish_area, give_zone, hire_crew, join, lay_out, log, manager, refusal, server_keys,
  split_columns, with_server,
}

with scenarios, Keys, keys.KeyChecks = server_keys()

fn finished_in(zone: Int) -> Int { manager().get("/zones/{zone}").int_at("finished") }

test "a lead only finishes squares of their own crew's zones" {
  with_server(() => {
    (left, right) = split_columns(lay_out(3, 2), 0, 2, 2)
    red = hire_crew("Red")
    give_zone(left, red)

    expect refusal(finish_area(red, 0, 0, 3, 1)) == "403 not_yours"
    expect refusal(finish_area(red, 0, 0, 1, 3)) == "400 square_outside"
    expect finish_area(red, 199, 0, 2, 1).status() == 400
    expect manager().post("/squares/finish", `{"x":0,"y":0}`).status() == 403
    expect finished_in(left) == 0 and finished_in(right) == 0

    expect finish_area(red, 0, 0, 2, 1).status() == 204 and finished_in(left) == 2
    expect finish_area(red, 0, 0, 2, 2).status() == 204 and finished_in(left) == 4
  })
}

test "an open report keeps its square unfinished, and a new one reopens it" {
  with_server(() => {
    (zone, red) = (lay_out(2, 1), hire_crew("Red"))
    give_zone(zone, red)
    litter = log(red.lead, 1, 0).int_at("id")
    expect refusal(finish_area(red, 0, 0, 2, 1)) == "409 report_open" and finished_in(zone) == 0

    _ = red.lead.post("/reports/{litter}/clear", "")
    expect finish_area(red, 0, 0, 2, 1).status() == 204 and finished_in(zone) == 2
    expect log(red.lead, 1, 0, :gas).status() == 201 and finished_in(zone) == 1
  })
}

test "finished work outlasts a redraw, and breaks a tie between crews" {
  with_server(() => {
    (left, right) = split_columns(lay_out(4, 1), 0, 2, 1)
    (red, blue) = (hire_crew("Red"), hire_crew("Blue"))
    give_zone(left, red)
    give_zone(right, blue)
    _ = finish_area(blue, 3, 0, 1, 1)

    reply = join([left, right])
    expect reply.int_at("zones.0.crew_id") == blue.id and reply.int_at("zones.0.finished") == 1
  })
}

test "a square that's finished just as litter is logged on it ends up unfinished" {
  with_server(() => {
    (zone, red) = (lay_out(1, 1), hire_crew("Red"))
    give_zone(zone, red)
    statuses = simulate(only: [], () => tasks.map_index(2, i => {
      if i == 0 { log(manager(), 0, 0).status() } else { finish_area(red, 0, 0, 1, 1).status() }
    }))

    expect statuses[0] == 201 and statuses[1] is 204 | 409 and finished_in(zone) == 0
  })
}
