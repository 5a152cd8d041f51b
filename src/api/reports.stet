// The routes for litter piles and hazards.
import error
import json { Json }
import server/db { Page, Tx }
import server/http { Created }
import server/row
import ../access { Lead, Manager, Turn, Viewer, Worker }
import ../crews
import ../dispatch
import ../grid { Coordinate, Square }
import ../hazards { Hazard }
import ../inputs { Note, Paging }
import ../plots
import ../reports { Kind, Report, Status }
import ../routes
import ../zones

pub fn add_routes(edit router: http.Router<Text>) {
  routes.query(edit router, "GET /reports", list_reports)
  routes.query(edit router, "GET /reports/:id", show_report)
  routes.change(edit router, "POST /reports", log_report)
  routes.change(edit router, "PUT /reports/:id/crew", pick_crew)
  routes.change(edit router, "POST /reports/:id/clear", clear_report)
  routes.change(edit router, "POST /reports/:id/dismiss", dismiss_report)
}

fn find(edit tx: Tx, id: Int) -> Report { error.found(tx.find<Report>(reports.with_zones(), id)) }

fn show_report(_: Viewer, edit tx: Tx, id: Int) -> Report { find(edit tx, id) }

data Filter is http.Query {
  zone_id: Int?,
  crew_id: Int?,
  kind: Kind?,
  status: Status?,
  has_crew: Bool?,
}

fn list_reports(_: Viewer, edit tx: Tx, filter: Filter, paging: Paging) -> Page<Report> {
  var rows = reports.with_zones()
  if filter.zone_id is some(id) {
    _ = zones.find(edit tx, id)  // An empty list would make a zone that's gone look clean.
    rows = rows.where("zone_id = {id}")
  }

  if filter.crew_id is some(id) { rows = rows.where("crew_id = {id}") }
  if filter.kind is some(kind) { rows = rows.where("kind = {kind}") }
  if filter.status is some(status) { rows = rows.where("status = {status}") }
  if filter.has_crew is some(has_crew) { rows = rows.where("(crew_id is not null) = {has_crew}") }
  tx.page<Report>(rows, "id", paging.page())
}

type Minutes = Int where 1 <= it <= 600

data NewReport is Json {
  x: Coordinate,
  y: Coordinate,
  kind: Kind,
  hazard: Hazard?,
  note: Note = "",
  minutes: Minutes = 10,
}

// A lead may log what they see in any zone.
fn log_report(_: Worker, edit tx: Tx, new: NewReport) -> Created<Report> {
  error.check(
    (new.kind == :hazard) == (new.hazard is not none),
    "A hazard says which it is, and litter doesn't.",
  )

  turn = access.take_turn(edit tx)
  plot = plots.at(edit tx, Square { x: new.x, y: new.y })
    else fail error.bad_request("Square {new.x},{new.y} isn't on the site.", code: "square_outside")

  crew_id = dispatch.crew_for_new_report(edit tx, plot.zone_id, new.hazard)
  id = row.required(tx.execute_one<Int>("""
    insert into {turn.reports()} (x, y, kind, hazard, note, minutes, crew_id)
    values ({new.x}, {new.y}, {new.kind}, {new.hazard}, {new.note}, {new.minutes}, {crew_id})
    returning id
    """))

  // The square isn't clean after all, so an inspection that passed it no longer counts there.
  tx.execute("""
    update {turn.squares()}
    set finished_by = null, is_approved = false, inspection_id = case when not is_approved then inspection_id end
    where x = {new.x} and y = {new.y}
    """)
  Created(find(edit tx, id))
}

// A null undoes a pick. If there's none to undo, the hazard stays where it is.
fn pick_crew(_: Manager, edit tx: Tx, id: Int, choice: crews.Choice) -> Report {
  turn = access.take_turn(edit tx)
  report = find_open(edit tx, id)
  hazard = report.hazard
    else fail error.conflict("Litter always goes to its zone's crew.", code: "not_a_hazard")

  crew_id = choice.checked(edit tx)
  if crew_id is none and not report.is_hand_picked { return report }
  if not dispatch.hand_pick(edit tx, turn, report, crew_id) {
    fail error.conflict(
      "That crew lacks the training for {hazard} hazards.",
      code: "crew_untrained",
    )
  }

  find(edit tx, id)
}

fn clear_report(lead: Lead, edit tx: Tx, id: Int) -> Report {
  turn = access.take_turn(edit tx)
  if find_open(edit tx, id).crew_id != some(lead.crew_id) {
    fail error.forbidden("Your crew doesn't have this report.", code: "not_yours")
  }

  close(edit tx, turn, id, :cleared, lead.crew_id)
}

// For a report that was logged by mistake, or twice.
fn dismiss_report(_: Manager, edit tx: Tx, id: Int) -> Report {
  turn = access.take_turn(edit tx)
  _ = find_open(edit tx, id)
  close(edit tx, turn, id, :dismissed, none)
}

fn find_open(edit tx: Tx, id: Int) -> Report {
  report = find(edit tx, id)
  if report.status != :open {
    fail error.conflict("This report has been {report.status}.", code: "report_closed")
  }

  report
}

fn close(edit tx: Tx, turn: Turn, id: Int, status: Status, cleared_by: Int?) -> Report {
  tx.must_change("""
    update {turn.reports()}
    set status = {status}, cleared_by = {cleared_by}, crew_id = null, is_hand_picked = false
    where id = {id}
    """)
  find(edit tx, id)
}
