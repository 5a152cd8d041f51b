// The route that hands all of a crew's work to another at the end of its shift.
import error
import json { Json }
import server/db { Tx }
import server/http
import ../access { Manager }
import ../crews
import ../dispatch
import ../routes

pub fn add_routes(edit router: http.Router<Text>) {
  routes.change(edit router, "POST /crews/:id/handover", hand_over_work)
}

data Successor is Json { crew_id: Int }

// What passed from the one crew to the other, and the hazards that were left with nobody.
data Outcome is Json { zone_ids: List<Int>, report_ids: List<Int>, waiting: List<Int> }

fn hand_over_work(_: Manager, edit tx: Tx, id: Int, successor: Successor) -> Outcome {
  turn = access.take_turn(edit tx)
  crews.check_in_path(edit tx, id)
  error.check(successor.crew_id != id, "A crew can't take over from itself.")
  crews.check_in_body(edit tx, successor.crew_id)

  // The zones go first, since who gets a report depends on its zone's crew.
  zone_ids = tx.execute_all<Int>(
    "update {turn.zones()} set crew_id = {successor.crew_id} where crew_id = {id} returning id"
  )
  handed = dispatch.hand_over_reports(edit tx, turn, id, successor.crew_id)

  // This adds nothing to `waiting`, since another crew only loses a hazard to one that's trained.
  dispatch.review_zones(edit tx, turn, zone_ids)
  Outcome {
    zone_ids: zone_ids.sorted(),
    report_ids: handed.passed.sorted(),
    waiting: handed.waiting.sorted(),
  }
}
