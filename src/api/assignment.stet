// The route that assigns the hazards which are waiting for a crew.
import server/db { Tx }
import server/http
import ../access { Manager }
import ../dispatch { Assignment }
import ../routes

pub fn add_routes(edit router: http.Router<Text>) {
  routes.change(edit router, "POST /hazards/assign", assign)
}

fn assign(_: Manager, edit tx: Tx) -> Assignment {
  turn = access.take_turn(edit tx)
  dispatch.assign_waiting(edit tx, turn)
}
