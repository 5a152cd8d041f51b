// A lead logs the squares that their crew has finished.
import error
import server/db { Tx }
import server/http
import ../access { Lead, Reports, Squares }
import ../grid { Area, Square }
import ../plots
import ../routes

pub fn add_routes(edit router: http.Router<Text>) {
  routes.change(edit router, "POST /squares/finish", finish)
}

// Finishes all of the area, or none of it. A square that's finished already keeps its first crew.
fn finish(lead: Lead, edit tx: Tx, area: Area) {
  turn = access.take_turn(edit tx)
  found = plots.in_area(edit tx, area)
  error.check(
    found.size == area.width * area.height,
    "Part of that area isn't on the site.",
    code: "square_outside",
  )

  own_zones = Set.of(tx.all<Int>("select id from {access.zones()} where crew_id = {lead.crew_id}"))
  if found.first_where(plot => not own_zones.has(plot.zone_id)) is some(plot) {
    fail error.forbidden(
      "Square {plot.x},{plot.y} isn't in a zone of your crew's.",
      code: "not_yours",
    )
  }

  blocked = tx.one<Square>("""
    select x, y from {access.reports().where(area.condition<Reports>())}
    where status = 'open' order by y, x limit 1
    """)
  if blocked is some(at) {
    fail error.conflict("Square {at.x},{at.y} still has an open report.", code: "report_open")
  }

  inside = area.condition<Squares>()
  tx.execute(
    "update {turn.squares().where(inside)} set finished_by = {lead.crew_id} where finished_by is null"
  )
}
