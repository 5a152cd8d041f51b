// The routes that show zones, and give one to a crew.
import json { Json }
import server/db { Tx }
import server/http
import ../access { Manager, Viewer }
import ../crews
import ../dispatch
import ../plots { Plot }
import ../routes
import ../zones { Zone }

pub fn add_routes(edit router: http.Router<Text>) {
  routes.query(edit router, "GET /zones", list_zones)
  routes.query(edit router, "GET /zones/:id", show_zone)
  routes.query(edit router, "GET /zones/:id/squares", list_squares)
  routes.change(edit router, "PUT /zones/:id/crew", set_crew)
}

// These lists have no pages, since the grid limits them, and half of a map is of little use.
data All<T> { items: List<T> }
All<T: Json> is Json

fn list_zones(_: Viewer, edit tx: Tx) -> All<Zone> { All { items: zones.load_all(edit tx) } }

fn show_zone(_: Viewer, edit tx: Tx, id: Int) -> Zone { zones.load(edit tx, id) }

fn list_squares(_: Viewer, edit tx: Tx, id: Int) -> All<Plot> {
  _ = zones.find(edit tx, id)
  All { items: plots.in_zones(edit tx, [id]) }
}

fn set_crew(_: Manager, edit tx: Tx, id: Int, choice: crews.Choice) -> Zone {
  turn = access.take_turn(edit tx)
  _ = zones.find(edit tx, id)
  crew_id = choice.checked(edit tx)
  tx.must_change("update {turn.zones()} set crew_id = {crew_id} where id = {id}")
  dispatch.review_zones(edit tx, turn, [id])
  zones.load(edit tx, id)
}
