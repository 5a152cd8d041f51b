// Plays random mornings on the server and on a plain model of the rules, and compares them after
// every request. The model calls none of the server's code.
import json
import keys
import random { Rng }
import server/scenarios
import ./handover { Hazard }
import ./scenes {
  Crew, area_json, finish_area, give_zone, hire_crew, lay_out, log, manager, pass, pick,
  server_keys, train, with_server,
}

with scenarios, Keys, keys.KeyChecks = server_keys()

const width = 3
const height = 2

data Cell {
  x: Int,
  y: Int,
  zone: Int,
  finisher: Int? = none,
  passed_by: Int? = none,
  failed_by: Int? = none,
}

data Item { id: Int, cell: Int, hazard: Hazard?, crew: Int? = none, is_picked: Bool = false }

data Model {
  crews: List<Crew>,
  cells: List<Cell>,
  zone_crews: Map<Int, Int?>,
  training: Map<Int, List<Hazard>> = Map(),
  open: List<Item> = [],
}

fn one_of<T: Copy>(edit rng: Rng, choices: [T]) -> T { copy choices[rng.below(choices.size)] }

fn Model.cells_of(self, zone: Int) -> List<Cell> { @cells.filter(cell => cell.zone == zone) }

fn Model.is_trained(self, crew: Int?, hazard: Hazard) -> Bool {
  crew is some(id) and @training.get(id) is some(hazards) and hazards.has(hazard)
}

fn Model.hand_out(edit self) {
  for i in 0..@open.size {
    var item = @open[i]
    zone_crew = @zone_crews[@cells[item.cell].zone]
    if item.hazard is some(hazard) {
      if not @is_trained(item.crew, hazard) { item = Item { ..item, crew: none, is_picked: false } }
      if not item.is_picked and @is_trained(zone_crew, hazard) { item.crew = zone_crew }
    } else {
      item.crew = zone_crew
    }

    @open[i] = item
  }
}

fn is_one_piece(cells: [Cell]) -> Bool {
  var reached = copy cells.first_items(1)
  for _ in cells {
    reached = cells.filter(a => reached.any(b => (a.x - b.x).abs() + (a.y - b.y).abs() <= 1))
  }

  reached.size == cells.size
}

fn Model.crew_for(self, cells: [Cell]) -> Int? {
  var best: Int? = none, best_score = 0
  for crew in @crews {
    covered = cells.count(cell => @zone_crews[cell.zone] == some(crew.id))
    score = covered * 100 + cells.count(cell => cell.finisher == some(crew.id))
    if covered > 0 and score > best_score {
      best = crew.id
      best_score = score
    }
  }

  best
}

// Throws the squares of up to three zones into one or two new ones, which may not be connected.
fn Model.redraw(edit self, edit rng: Rng) {
  replaced =
    Set.of(List.filled_by(1 + rng.below(3), _ => one_of(edit rng, @zone_crews.keys()))).keys()
  count = 1 + rng.below(2)
  parts = @cells.filter(cell => replaced.has(cell.zone)).group_by(_ => rng.below(count)).values()
  drawn = parts.map(part => {
    `{"name":"z","areas":[` + part.map(cell => area_json(cell.x, cell.y, 1, 1)).join(",") + "]}"
  })

  reply = manager().post(
    "/redraws",
    `{"replaces":` + json.encode(replaced) + `,"zones":[` + drawn.join(",") + "]}",
  )
  if not parts.all(part => is_one_piece(part)) {
    expect reply.status() == 400
    return
  }

  for i, part in parts {
    id = reply.int_at("zones.{i}.id")
    @zone_crews[id] = @crew_for(part)
    for cell in part { @cells[cell.y * width + cell.x].zone = id }
  }

  @zone_crews.retain((id, _) => not replaced.has(id))
}

fn Model.finish(edit self, crew: Crew, at: Int) {
  cell = @cells[at]
  status = finish_area(crew, cell.x, cell.y, 1, 1).status()
  if @zone_crews[cell.zone] != some(crew.id) {
    expect status == 403
  } else if @open.any(item => item.cell == at) {
    expect status == 409
  } else {
    expect status == 204
    if cell.finisher is none { @cells[at].finisher = crew.id }
  }
}

fn Model.approve(edit self, zone: Int) {
  reply = pass(zone)
  expect reply.status()
    == if @cells_of(zone).all(cell => cell.finisher is not none) { 201 } else { 409 }
  if reply.status() != 201 { return }
  for edit cell in @cells {
    if cell.zone == zone {
      cell = Cell { ..cell, passed_by: reply.int_at("id"), failed_by: none }
    }
  }
}

fn Model.step(edit self, edit rng: Rng) {
  (crew, at) = (one_of(edit rng, @crews), rng.below(@cells.size))
  (cell, hazard) = (@cells[at], one_of(edit rng, [Hazard.gas, :sharps]))
  match rng.below(16) {
    0..=3 => @redraw(edit rng)
    4 | 5 => {
      give_zone(cell.zone, crew)
      @zone_crews[cell.zone] = crew.id
    }
    6 => {
      hazards = [Hazard.gas, :sharps].filter(_ => rng.below(2) == 0)
      expect train(crew, hazards).status() == 200
      @training[crew.id] = hazards
    }
    7 | 8 => {
      found = if rng.below(3) == 0 { none } else { some(hazard) }
      @open.push(Item {
        id: log(crew.lead, cell.x, cell.y, found).int_at("id"),
        cell: at,
        hazard: found,
      })

      @cells[at] = Cell { ..cell, finisher: none, passed_by: none }
    }
    9 => if @open.find_where(item => item.hazard == some(hazard)) is some(i) {
      is_trained = @is_trained(crew.id, hazard)
      expect pick(@open[i].id, crew.id).status() == if is_trained { 200 } else { 409 }
      if is_trained {
        @open[i] = Item { ..@open[i], crew: crew.id, is_picked: true }
      }
    }
    10 | 11 => @open.retain(item => {
      is_theirs = item.crew == some(crew.id)
      expect crew.lead.post("/reports/{item.id}/clear", "").status()
        == if is_theirs { 200 } else { 403 }
      not is_theirs
    })
    12 | 13 => for i in 0..@cells.size { @finish(crew, i) }
    14 => for zone in @zone_crews.keys() { @approve(zone) }
    else => {
      body =
        `{"passed":false,"redo":[` + json.object().put("x", cell.x).put("y", cell.y).finish() + "]}"
      id = manager().post("/zones/{cell.zone}/inspections", body).int_at("id")
      @cells[at] = Cell { ..cell, finisher: none, passed_by: none, failed_by: id }
    }
  }

  @hand_out()
}

fn Model.compare(self) {
  rows = @cells.chunks(width).map(row => row.map(cell => cell.zone))
  expect manager().get("/site").json_at("zone_ids") == json.encode(rows)

  zones = manager().get("/zones")
  expect zones.int_at("items.size") == @zone_crews.size
  for i, zone in @zone_crews.keys() {
    cells = @cells_of(zone)
    is_approved = cells.all(cell => cell.passed_by is not none)
    standing = cells.filter_map(cell => if is_approved { cell.passed_by } else { cell.failed_by })
    expect zones.json_at("items.{i}.crew_id") == json.encode(@zone_crews[zone])
    expect (zones.text_at("items.{i}.state") == "approved") == is_approved
    expect zones.int_at("items.{i}.finished") == cells.count(cell => cell.finisher is not none)
    expect zones.json_at("items.{i}.inspections") == json.encode(Set.of(standing).keys().sorted())
  }

  reports = manager().get("/reports?status=open")
  expect reports.int_at("items.size") == @open.size
  for i, item in @open {
    expect reports.int_at("items.{i}.zone_id") == @cells[item.cell].zone
    expect reports.json_at("items.{i}.crew_id") == json.encode(item.crew)
  }
}

test "the server agrees with a plain model of the morning" (seed: u64) {
  set_time_limit(3m)
  with_server(() => {
    zone = lay_out(width, height)
    var rng = random.new(seed)
    var model = Model {
      crews: [hire_crew("Red"), hire_crew("Blue"), hire_crew("Green")],
      cells: List.filled_by(width * height, i => Cell { x: i % width, y: i / width, zone }),
      zone_crews: Map.of_pairs([(zone, none)]),
    }

    for _ in 0..80 {
      model.step(edit rng)
      model.compare()
    }
  })
}
