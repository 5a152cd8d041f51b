// The routes for inspections. One is made of a zone, but its verdict is kept on each square, since
// the zone may be redrawn.
import error
import json { Json }
import sql { Row }
import server/db { Page, Tx }
import server/http { Created }
import server/row
import server/row_ids { Id }
import ../access { Inspections, Inspector, Turn, Viewer }
import ../grid { Square }
import ../inputs { Note, Paging }
import ../plots
import ../routes
import ../zones

pub fn add_routes(edit router: http.Router<Text>) {
  routes.query(edit router, "GET /inspections", list_inspections)

  // This leaves room to send back each square of the largest site.
  router.with(
    http.Options { max_body: 4 << 20 },
    large => routes.change(edit large, "POST /zones/:id/inspections", inspect),
  )
}

// `zone_id` and `zone_name` are as they were at the time, and `stands_for` has today's zones.
data Inspection is Json {
  id: Id<Inspections>,
  zone_id: Int,
  zone_name: Text,
  passed: Bool,
  note: Text,
  inspector_id: Int,
  inspected_at: Moment,
  stands_for: List<Int> = [],
}

Inspection is Row { skip stands_for }
Inspection is row_ids.Searchable

fn list_inspections(_: Viewer, edit tx: Tx, paging: Paging) -> Page<Inspection> {
  var zones_by_inspection = Map<Int, List<Int>>()
  for zone in zones.load_all(edit tx) {
    for id in zone.inspections {
      zones_by_inspection.get_or_insert(id, []).push(zone.id.value)
    }
  }

  var page = tx.page<Inspection>(access.inspections(), "id", paging.page())
  for edit inspection in page.items {
    if zones_by_inspection.get(inspection.id.value) is some(ids) { inspection.stands_for = ids }
  }

  page
}

type Redo = List<Square> where not it.is_empty(), "must name a square"

// A failure sends back the squares in `redo`, or else the whole zone.
data NewInspection is Json { passed: Bool, note: Note = "", redo: Redo? }

fn inspect(inspector: Inspector, edit tx: Tx, id: Int, new: NewInspection) -> Created<Inspection> {
  error.check(not new.passed or new.redo is none, "A zone that passes has nothing to redo.")

  turn = access.take_turn(edit tx)
  zone = zones.find(edit tx, id)
  inspector_id = inspector.caller.id.to_int() else panic("sign_in gives an account's id")
  saved = row.required(tx.execute_one<Inspection>("""
    insert into {turn.inspections()} (zone_id, zone_name, passed, note, inspector_id)
    values ({id}, {zone.name}, {new.passed}, {new.note}, {inspector_id}) returning *
    """))

  if new.passed {
    approve(edit tx, turn, id, saved.id)
  } else {
    send_back(edit tx, turn, id, saved.id, new.redo)
  }

  Created(Inspection { ..saved, stands_for: [id] })
}

fn approve(edit tx: Tx, turn: Turn, zone_id: Int, inspection: Id<Inspections>) {
  if plots.in_zones(edit tx, [zone_id]).first_where(plot => plot.finished_by is none)
      is some(plot) {
    fail error.conflict("Square {plot.x},{plot.y} isn't finished.", code: "zone_unfinished")
  }

  tx.execute(
    "update {turn.squares()} set inspection_id = {inspection}, is_approved = true where zone_id = {zone_id}"
  )
}

fn send_back(edit tx: Tx, turn: Turn, zone_id: Int, inspection: Id<Inspections>, redo: Redo?) {
  var failed = turn.squares().where("zone_id = {zone_id}")
  if redo is some(squares) {
    in_zone = Set.of(plots.in_zones(edit tx, [zone_id]).map(plot => plot.square()))
    if squares.first_where(at => not in_zone.has(at)) is some(at) {
      fail error.bad_request("Square {at.x},{at.y} isn't in this zone.", code: "square_outside")
    }

    (xs, ys) = (squares.map(at => Int(at.x)), squares.map(at => Int(at.y)))
    failed = failed.where("(x, y) in (select * from unnest({xs}::int[], {ys}::int[]))")
  }

  tx.execute(
    "update {failed} set inspection_id = {inspection}, is_approved = false, finished_by = null"
  )
}
