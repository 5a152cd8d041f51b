// The routes for the site as a whole.
import error
import json { Json }
import sql { Row }
import server/db { Tx }
import server/http { Created }
import ../access { Manager, Viewer }
import ../grid { Area, Side }
import ../inputs { Name }
import ../routes
import ../site
import ../zones { NewZone, Zone }

pub fn add_routes(edit router: http.Router<Text>) {
  routes.change(edit router, "POST /site", lay_out_site)
  routes.query(edit router, "GET /site", show_site)
}

data NewSite is Json, Row { name: Name, width: Side, height: Side }

// The site starts as one zone, so that no square is ever without one.
fn lay_out_site(_: Manager, edit tx: Tx, new: NewSite) -> Created<Zone> {
  turn = access.take_turn(edit tx)
  if tx.one<Text>("select name from {access.site()}") is not none {
    fail error.conflict("The site has already been laid out.", code: "site_exists")
  }

  tx.insert(turn.site(), new)
  squares = Area { x: 0, y: 0, width: new.width, height: new.height }.squares()
  patch = grid.patch_of(squares)
  ids = zones.add(edit tx, turn, [NewZone { name: new.name, crew_id: none, patch }])
  Created(zones.load(edit tx, ids[0]))
}

// `zone_ids[y][x]` is the zone that has that square.
data SiteMap is Json { name: Text, width: Int, height: Int, zone_ids: List<List<Int>> }

fn show_site(_: Viewer, edit tx: Tx) -> SiteMap {
  saved = site.load(edit tx)
  zone_ids = tx.all<List<Int>>(
    "select array_agg(zone_id order by x) from {access.squares()} group by y order by y"
  )
  SiteMap { name: saved.name, width: saved.width, height: saved.height, zone_ids }
}
