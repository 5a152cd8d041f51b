// Plays random mornings on the server and on a plain model of the rules, and compares them after
// every request. The model calls none of the server's code.
import json
import keys
import random { Rng }
import server/scenarios { Reply, TestClient }
import ./plain_share { Place }
import ./scenes {
  Crew, add_person, area_json, assign_hazards, crew_minutes, fail_inspection, finish_area,
  hand_over, hire_crew, ids_in, join, lay_out, log, manager, pass, pick, redraw_zones, refusal,
  server_keys, share_zone, train, with_server, zone_json,
}
import ./hazards { Hazard }

with scenarios, Keys, keys.KeyChecks = server_keys()

const width = 3
const height = 2
const crew_names: List<Text> = ["Red", "Blue", "Green"]  // In order of their ids

data Cell {
  x: Int,
  y: Int,
  zone: Int,
  finisher: Int? = none,
  passed_by: Int? = none,
  failed_by: Int? = none,
}

data Item {
  id: Int,
  cell: Int,
  hazard: Hazard?,
  minutes: Int,
  crew: Int? = none,
  is_picked: Bool = false,
}

data Model {
  crews: List<Crew>,
  landowner: TestClient,
  cells: List<Cell>,
  zone_crews: Map<Int, Int?>,
  training: Map<Int, List<Hazard>>,
  verdicts: Map<Int, Bool> = Map(),  // Whether each inspection passed
  open: List<Item> = [],
  closed: Map<Int, Int?> = Map(),  // The crew that cleared each report, or none if it was dismissed
  declined: List<Int> = [],  // Hazards that this step's handover couldn't give to the new crew
}

fn one_of<T: Copy>(edit rng: Rng, choices: [T]) -> T { copy choices[rng.below(choices.size)] }

fn Model.cells_of(self, zone: Int) -> List<Cell> { @cells.filter(cell => cell.zone == zone) }

fn Model.state(self, zone: Int) -> Str {
  cells = @cells_of(zone)
  if cells.any(cell => cell.finisher is none) { return "in_progress" }
  if cells.any(cell => cell.passed_by is none) { "finished" } else { "approved" }
}

// The inspections that stand for any of these zones.
fn Model.standing(self, zones: [Int]) -> List<Int> {
  ids = @cells
    .filter(cell => zones.has(cell.zone))
    .filter_map(cell => if @state(cell.zone) == "approved" {
      cell.passed_by
    } else {
      cell.failed_by
    })

  Set.of(ids).keys().sorted()
}

fn minutes_of(cells: [Cell], items: [Item]) -> Int {
  5 * cells.count(cell => cell.finisher is none) + items.sum(item => item.minutes)
}

fn Model.items_on(self, cells: [Cell]) -> List<Item> {
  @open.filter(item => cells.has(@cells[item.cell]))
}

// A crew's minutes on just these squares.
fn Model.crew_minutes(self, crew: Int, cells: [Cell]) -> Int {
  minutes_of(
    cells.filter(cell => @zone_crews[cell.zone] == some(crew)),
    @items_on(cells).filter(item => item.crew == some(crew)),
  )
}

fn Model.is_trained(self, crew: Int?, hazard: Hazard) -> Bool {
  crew is some(id) and @training.get(id) is some(hazards) and hazards.has(hazard)
}

fn Model.review_reports(edit self) {
  for i in 0..@open.size {
    var item = @open[i]
    zone_crew = @zone_crews[@cells[item.cell].zone]
    if item.hazard is some(hazard) {
      if not @is_trained(item.crew, hazard) { item = Item { ..item, crew: none, is_picked: false } }
      if not item.is_picked and @is_trained(zone_crew, hazard) { item.crew = zone_crew }
    } else {
      item.crew = zone_crew
    }

    @open[i] = item
  }
}

fn is_one_piece(cells: [Cell]) -> Bool {
  var reached = copy cells.first_items(1)
  for _ in cells {
    reached = cells.filter(a => reached.any(b => (a.x - b.x).abs() + (a.y - b.y).abs() <= 1))
  }

  reached.size == cells.size
}

// Squares covered count first, and then squares finished. If both tie, the older crew stays best.
fn Model.crew_for(self, cells: [Cell]) -> Int? {
  var best: Int? = none, best_score = (0, 0)
  for crew in @crews {
    covered = cells.count(cell => @zone_crews[cell.zone] == some(crew.id))
    score = (covered, cells.count(cell => cell.finisher == some(crew.id)))
    if covered > 0 and score > best_score {
      best = crew.id
      best_score = score
    }
  }

  best
}

// Whoever still has the old map is told so, whichever way they name a zone that's gone.
fn expect_gone(zone: Int) {
  path = "/zones/{zone}"
  replies = [
    manager().get(path),
    manager().get("{path}/squares"),
    manager().get("/reports?zone_id={zone}"),
    manager().put("{path}/crew", `{"crew_id":null}`),
    fail_inspection(zone),
    pass(zone),
    share_zone(zone, [1, 2]),
  ]
  for reply in replies {
    expect reply.status() == 404 and reply.text_at("code") == "no_such_zone"
  }

  expect refusal(join([zone])) == "409 no_such_zone"
}

// Throws the squares of up to three zones into one or two new ones, which may not be connected.
fn Model.redraw(edit self, edit rng: Rng) {
  replaced =
    Set.of(List.filled_by(1 + rng.below(3), _ => one_of(edit rng, @zone_crews.keys()))).keys()
  count = 1 + rng.below(2)
  parts = @cells.filter(cell => replaced.has(cell.zone)).group_by(_ => rng.below(count)).values()
  drawn = parts.map(part => zone_json("z", part.map(cell => area_json(cell.x, cell.y, 1, 1))))
  reply = redraw_zones(replaced, drawn)
  if not parts.all(part => is_one_piece(part)) {
    expect reply.status() == 400
    return
  }

  stood = @standing(replaced)
  for i, part in parts {
    id = reply.int_at("zones.{i}.id")
    @zone_crews[id] = @crew_for(part)
    for cell in part { @cells[cell.y * width + cell.x].zone = id }
  }

  @zone_crews.retain((id, _) => not replaced.has(id))
  expect_gone(one_of(edit rng, replaced))

  added = ids_in(reply, "zones")
  expect added.size == parts.size
  for i, zone in added { @compare_zone(reply, "zones.{i}", zone) }
  lapsed = stood.filter(id => not @standing(added).has(id))
  expect reply.json_at("lapsed_inspections") == json.encode(lapsed)
}

// What a reply should say about one part, apart from its id.
fn Model.compare_part(self, reply: Reply, path: Str, crew: Int, part: [Place]) {
  cells = part.map(at => @cells[at.y * width + at.x])
  columns = Set.of(part.map(at => at.x)).keys().sorted()
  rows = Set.of(part.map(at => at.y)).keys().sorted()
  expect reply.json_at("{path}.bounds") == area_json(columns[0], rows[0], columns.size, rows.size)
  expect reply.int_at("{path}.crew_id") == crew and reply.int_at("{path}.squares") == part.size
  expect reply.int_at("{path}.minutes_left") == minutes_of(cells, @items_on(cells))
}

// Previews a share among two or three crews, and usually goes on to make it.
fn Model.share(edit self, edit rng: Rng, zone: Int) {
  var crews: List<Int> = [1, 2, 3]
  rng.shuffle(edit crews)
  crews.truncate(2 + rng.below(2))

  ground = @cells_of(zone).map(cell => {
    litter = @items_on([cell]).filter(item => item.hazard is none)
    Place { x: cell.x, y: cell.y, minutes: minutes_of([cell], litter) }
  })

  outside = @cells.filter(cell => cell.zone != zone)
  parts = plain_share.parts_of(ground, crews.map(crew => @crew_minutes(crew, outside))) else {
    for preview in [true, false] {
      expect refusal(share_zone(zone, crews, preview)) == "409 cannot_cut"
    }

    return
  }

  preview = share_zone(zone, crews, preview: true)
  for i, part in parts { @compare_part(preview, "parts.{i}", crews[i], part) }
  if rng.below(3) == 0 { return }

  reply = share_zone(zone, crews)
  for i, part in parts {
    @compare_part(reply, "parts.{i}", crews[i], part)
    id = reply.int_at("parts.{i}.zone_id")
    @zone_crews[id] = crews[i]
    for at in part { @cells[at.y * width + at.x].zone = id }
  }

  @zone_crews.retain((id, _) => id != zone)
  expect_gone(zone)
}

fn Model.finish(edit self, crew: Crew, at: Int) {
  cell = @cells[at]
  status = finish_area(crew, cell.x, cell.y, 1, 1).status()
  if @zone_crews[cell.zone] != some(crew.id) {
    expect status == 403
  } else if @open.any(item => item.cell == at) {
    expect status == 409
  } else {
    expect status == 204
    if cell.finisher is none { @cells[at].finisher = crew.id }
  }
}

fn Model.approve(edit self, zone: Int) {
  reply = pass(zone)
  expect reply.status()
    == if @cells_of(zone).all(cell => cell.finisher is not none) { 201 } else { 409 }
  if reply.status() != 201 { return }
  @verdicts[reply.int_at("id")] = true
  for edit cell in @cells {
    if cell.zone == zone {
      cell = Cell { ..cell, passed_by: reply.int_at("id"), failed_by: none }
    }
  }
}

// Sends back one square of a zone, or else all of them.
fn Model.send_back(edit self, zone: Int, only: Cell?) {
  reply = if only is some(cell) {
    fail_inspection(zone, [(cell.x, cell.y)])
  } else {
    fail_inspection(zone)
  }

  id = reply.int_at("id")
  @verdicts[id] = false
  for edit cell in @cells {
    if cell.zone == zone and (only is none or only == some(cell)) {
      cell = Cell { ..cell, finisher: none, passed_by: none, failed_by: id }
    }
  }
}

fn Model.give(edit self, zone: Int, crew: Int?) {
  expect manager().put("/zones/{zone}/crew", `{"crew_id":` + json.encode(crew) + "}").status()
    == 200
  @zone_crews[zone] = crew
}

fn Model.report(edit self, by: Crew, at: Int, hazard: Hazard?, minutes: Int?) {
  cell = @cells[at]
  id = log(by.lead, cell.x, cell.y, hazard, minutes).int_at("id")
  @open.push(Item { id, cell: at, hazard, minutes: minutes else 10 })
  @cells[at] = Cell { ..cell, finisher: none, passed_by: none }
}

// With no crew, this undoes a pick, if there was one.
fn Model.hand_pick(edit self, index: Int, crew: Int?) {
  item = @open[index]
  is_allowed = item.hazard is some(hazard) and (crew is none or @is_trained(crew, hazard))
  expect pick(item.id, crew).status() == if is_allowed { 200 } else { 409 }
  if is_allowed and (crew is not none or item.is_picked) {
    @open[index] = Item { ..item, crew, is_picked: crew is not none }
  }
}

fn Model.assign(edit self) {
  var assigned = List<Text>(), waiting = List<Int>()
  for i, item in copy @open {
    hazard = item.hazard else continue
    if item.crew is not none { continue }
    trained = [1, 2, 3].filter(crew => @is_trained(crew, hazard))
    fewest = trained.map(crew => @crew_minutes(crew, @cells)).min()
    if trained.first_where(crew => fewest == @crew_minutes(crew, @cells)) is some(crew) {
      @open[i].crew = crew
      assigned.push(json.object().put("report_id", item.id).put("crew_id", crew).finish())
    } else {
      waiting.push(item.id)
    }
  }

  reply = assign_hazards(manager())
  expect reply.json_at("assigned") == "[{assigned.join(",")}]"
  expect reply.json_at("waiting") == json.encode(waiting)
}

fn open_hazards(has_crew: Bool) -> List<Int> {
  ids_in(manager().get("/reports?kind=hazard&status=open&has_crew={has_crew}"))
}

// A hazard that the new crew isn't trained for is left for `review_reports`, as if nobody had it.
fn Model.hand_over(edit self, leaving: Crew, successor: Crew) {
  had_crew = open_hazards(has_crew: true)
  reply = hand_over(leaving, successor)
  if leaving.id == successor.id {
    expect reply.status() == 400
    return
  }

  // This asks the server, and not the model's own rule. No hazard loses its crew unannounced.
  dropped = open_hazards(has_crew: false).filter(id => had_crew.has(id))
  expect reply.json_at("waiting") == json.encode(dropped)

  zones = @zone_crews.keys().filter(zone => @zone_crews[zone] == some(leaving.id))
  for zone in zones { @zone_crews[zone] = successor.id }

  var passed = List<Int>()
  for i, item in copy @open {
    if item.crew != some(leaving.id) { continue }
    if item.hazard is some(hazard) and not @is_trained(successor.id, hazard) {
      @open[i] = Item { ..item, crew: none, is_picked: false }
      @declined.push(item.id)
    } else {
      @open[i].crew = successor.id
      passed.push(item.id)
    }
  }

  expect reply.json_at("zone_ids") == json.encode(zones)
  expect reply.json_at("report_ids") == json.encode(passed)
  expect manager().get("/reports?crew_id={leaving.id}").int_at("items.size") == 0
}

// The crew tries to clear every open report.
fn Model.clear(edit self, crew: Crew) {
  for item in @open {
    is_theirs = item.crew == some(crew.id)
    expect crew.lead.post("/reports/{item.id}/clear", "").status()
      == if is_theirs { 200 } else { 403 }
    if is_theirs { @closed[item.id] = crew.id }
  }

  @open.retain(item => item.crew != some(crew.id))
}

fn Model.dismiss(edit self, index: Int) {
  id = @open.remove(index).id
  expect manager().post("/reports/{id}/dismiss", "").status() == 200
  @closed[id] = none
}

// A move's weight is how often it's played, compared with the others.
table Move      | weight: Int {
  redraw        | 5
  give_zone     | 3
  take_zone     | 1
  train         | 1
  log_litter    | 1
  log_hazard    | 2
  hand_pick     | 2
  undo_picks    | 1
  clear         | 1
  dismiss       | 1
  finish        | 1
  pass_all      | 1
  fail_square   | 1
  fail_zone     | 1
  assign        | 2
  share         | 3
  hand_over     | 3
  complete_zone | 3
}

fn random_move(edit rng: Rng) -> Move {
  one_of(edit rng, Move.all.flat_map(move => List.filled(move.weight, move)))
}

fn Model.step(edit self, edit rng: Rng) {
  (crew, at) = (one_of(edit rng, @crews), rng.below(@cells.size))
  (cell, hazard) = (@cells[at], one_of(edit rng, [Hazard.gas, :sharps]))
  minutes = one_of(edit rng, [some(1), 5, 12, 600, none])
  @declined.clear()
  match random_move(edit rng) {
    :redraw => @redraw(edit rng)
    :give_zone => @give(cell.zone, crew.id)
    :take_zone => @give(cell.zone, none)
    :train => {
      hazards = [Hazard.gas, :sharps].filter(_ => rng.below(3) > 0)
      expect train(crew, hazards).status() == 200
      @training[crew.id] = hazards
    }
    :log_litter => @report(crew, at, none, minutes)
    :log_hazard => @report(crew, at, hazard, minutes)
    :hand_pick => if not @open.is_empty() { @hand_pick(rng.below(@open.size), crew.id) }
    :undo_picks => for i in 0..@open.size { @hand_pick(i, none) }
    :clear => @clear(crew)
    :dismiss => if not @open.is_empty() { @dismiss(rng.below(@open.size)) }
    :finish => for i in 0..@cells.size { @finish(crew, i) }
    :pass_all => for zone in @zone_crews.keys() { @approve(zone) }
    :fail_square => @send_back(cell.zone, cell)
    :fail_zone => @send_back(cell.zone, none)
    :assign => @assign()
    :share => @share(edit rng, cell.zone)
    :hand_over => @hand_over(crew, one_of(edit rng, @crews))

    // By chance alone, few zones would get as far as approval.
    :complete_zone => if @crews.find_where(each => some(each.id) == @zone_crews[cell.zone])
        is some(i) {
      own_crew = @crews[i]
      @clear(own_crew)
      for other in 0..@cells.size { @finish(own_crew, other) }
      @approve(cell.zone)
    }
  }

  @review_reports()
}

// The counts that a zone and the progress have in common.
fn Model.compare_counts(self, reply: Reply, prefix: Str, cells: [Cell]) {
  expect reply.int_at("{prefix}squares") == cells.size
  expect reply.int_at("{prefix}finished") == cells.count(cell => cell.finisher is not none)
  expect reply.int_at("{prefix}approved") == cells.count(cell => cell.passed_by is not none)
  expect reply.int_at("{prefix}minutes_left") == minutes_of(cells, @items_on(cells))
}

fn Model.compare_zone(self, reply: Reply, path: Str, zone: Int) {
  expect reply.int_at("{path}.id") == zone and reply.text_at("{path}.state") == @state(zone)
  expect reply.json_at("{path}.crew_id") == json.encode(@zone_crews[zone])
  expect reply.json_at("{path}.inspections") == json.encode(@standing([zone]))
  @compare_counts(reply, "{path}.", @cells_of(zone))
}

fn Model.compare_map(self) {
  rows = @cells.chunks(width).map(row => row.map(cell => cell.zone))
  expect manager().get("/site").json_at("zone_ids") == json.encode(rows)

  zones = manager().get("/zones")
  expect zones.int_at("items.size") == @zone_crews.size
  for i, zone in @zone_crews.keys() {
    @compare_zone(zones, "items.{i}", zone)

    squares = manager().get("/zones/{zone}/squares")
    expect squares.int_at("items.size") == @cells_of(zone).size
    for j, cell in @cells_of(zone) {
      expect squares.int_at("items.{j}.x") == cell.x and squares.int_at("items.{j}.y") == cell.y
      expect squares.json_at("items.{j}.finished_by") == json.encode(cell.finisher)
      expect squares.json_at("items.{j}.is_approved") == json.encode(cell.passed_by is not none)
      expect squares.json_at("items.{j}.inspection_id")
        == json.encode(cell.passed_by else cell.failed_by)
    }
  }
}

fn Model.compare_inspections(self) {
  listed = manager().get("/inspections")
  expect listed.int_at("items.size") == @verdicts.size
  for i, id in @verdicts.keys() {
    zones = @zone_crews.keys().filter(zone => @standing([zone]).has(id))
    expect listed.int_at("items.{i}.id") == id
    expect listed.json_at("items.{i}.passed") == json.encode(@verdicts[id])
    expect listed.json_at("items.{i}.stands_for") == json.encode(zones)
  }
}

fn name_json(crew: Int?) -> Text { json.encode(crew.map(id => copy crew_names[id - 1])) }

// A line for each kind of hazard and each crew that has some, with those that wait last.
fn hazards_json(items: [Item]) -> Text {
  var lines = List<Text>()
  for hazard in [Hazard.gas, :sharps] {
    for crew in [some(1), 2, 3, none] {
      count = items.count(item => item.hazard == some(hazard) and item.crew == crew)
      if count > 0 {
        lines.push("\{\"hazard\":\"{hazard}\",\"crew\":{name_json(crew)},\"count\":{count}}")
      }
    }
  }

  "[{lines.join(",")}]"
}

fn Model.compare_progress(self) {
  shown = @landowner.get("/progress")
  @compare_counts(shown, "", @cells)
  expect shown.int_at("hazards_without_crew")
    == @open.count(item => item.hazard is not none and item.crew is none)

  expect shown.int_at("zones.size") == @zone_crews.size
  for i, zone in @zone_crews.keys() {
    items = @open.filter(item => @cells[item.cell].zone == zone)
    expect shown.int_at("zones.{i}.id") == zone and shown.text_at("zones.{i}.state") == @state(zone)
    expect shown.json_at("zones.{i}.crew") == name_json(@zone_crews[zone])
    expect shown.int_at("zones.{i}.litter_piles") == items.count(item => item.hazard is none)
    expect shown.json_at("zones.{i}.hazards") == hazards_json(items)
    @compare_counts(shown, "zones.{i}.", @cells_of(zone))

    // Whatever the model says of its state, a square with an open report isn't shown as cleared.
    dirty = Set.of(items.map(item => item.cell)).size
    expect shown.int_at("zones.{i}.finished") + dirty <= shown.int_at("zones.{i}.squares")
  }
}

fn Model.compare_reports(self) {
  reports = manager().get("/reports?status=open")
  expect reports.int_at("items.size") == @open.size
  for i, item in @open {
    expect reports.int_at("items.{i}.zone_id") == @cells[item.cell].zone
    expect reports.json_at("items.{i}.crew_id") == json.encode(item.crew)
    expect reports.int_at("items.{i}.minutes") == item.minutes
  }

  for zone in @zone_crews.keys() {
    expect ids_in(manager().get("/reports?status=open&zone_id={zone}"))
      == @open.filter(item => @cells[item.cell].zone == zone).map(item => item.id)
  }

  all = manager().get("/reports")
  expect all.int_at("items.size") == @open.size + @closed.size
  for id, cleared_by in @closed {
    expect all.text_at("items.{id - 1}.status")
      == if cleared_by is none { "dismissed" } else { "cleared" }
    expect all.json_at("items.{id - 1}.cleared_by") == json.encode(cleared_by)
  }
}

// This asks the server, and not the model's own rule. No request takes an open hazard from a crew
// that's trained for it and leaves it with nobody, unless that crew only had it by a pick, or
// handed its work to a crew without the training.
fn Model.expect_none_dropped(self, open_before: [Item]) {
  for item in open_before {
    hazard = item.hazard else continue
    if @declined.has(item.id) { continue }
    if @is_trained(item.crew, hazard) and not item.is_picked and not @closed.has(item.id) {
      expect manager().get("/reports/{item.id}").json_at("crew_id") != "null"
    }
  }
}

test "the server agrees with a plain model of the morning" (seed: u64) {
  set_time_limit(3m)
  with_server(() => {
    zone = lay_out(width, height)
    var rng = random.new(seed)
    var model = Model {
      crews: [hire_crew("Red", [:gas, :sharps]), hire_crew("Blue", [:gas]), hire_crew("Green")],
      landowner: add_person("owner", "landowner"),
      training: Map.of_pairs([(1, [Hazard.gas, :sharps]), (2, [Hazard.gas])]),
      cells: List.filled_by(width * height, i => Cell { x: i % width, y: i / width, zone }),
      zone_crews: Map.of_pairs([(zone, none)]),
    }

    for _ in 0..88 {
      open_before = model.open
      model.step(edit rng)
      model.expect_none_dropped(open_before)
      model.compare_map()
      model.compare_reports()
      model.compare_inspections()
      model.compare_progress()
      expect crew_minutes() == model.crews.map(crew => model.crew_minutes(crew.id, model.cells))
    }
  })
}
