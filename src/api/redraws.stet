// A redraw replaces some zones with new ones on the same ground. That's a split, a join, or a move
// of the border between neighbors.
import error
import json { Json }
import server/db { Tx }
import server/http { Created }
import ../access { Manager }
import ../coverage
import ../dispatch
import ../division { Flaw, Outline }
import ../grid { Area }
import ../inputs { Name }
import ../plots { Plot }
import ../routes
import ../zones { NewZone, Zone }

pub fn add_routes(edit router: http.Router<Text>) {
  // This leaves room to make each square of the largest site a zone.
  router.with(
    http.Options { max_body: 16 << 20 },
    large => routes.change(edit large, "POST /redraws", redraw),
  )
}

// A zone with no `areas` takes the rest of the ground.
data DrawnZone { name: Name, areas: List<Area>? }

fn DrawnZone.outline(self) -> Outline {
  if @areas is some(areas) { :areas(areas) } else { :rest }
}

type ZoneIds = List<Int> where not it.is_empty(), "must name a zone"

data Redraw is Json { replaces: ZoneIds, zones: List<DrawnZone> }

data Redrawn is Json { zones: List<Zone>, lapsed_inspections: List<Int> }

fn redraw(_: Manager, edit tx: Tx, wanted: Redraw) -> Created<Redrawn> {
  turn = access.take_turn(edit tx)
  old_crews = zones.crews_of(edit tx, wanted.replaces)

  // A zone that's gone is a conflict here, since the redraw was drawn on a map that's out of date.
  if wanted.replaces.first_where(id => not old_crews.has(id)) is some(id) {
    fail zones.no_such_zone(409, id)
  }

  old_plots = plots.in_zones(edit tx, wanted.replaces)
  ground = Map.of(old_plots, plot => (plot.square(), plot))
  patches = division.divide(
    Set.of(ground.keys()),
    wanted.zones.map(zone => zone.outline()),
  ) catch flaw {
    fail explain(flaw)
  }

  new_zones = List.filled_by(patches.size, i => {
    squares = patches[i].squares
    crew_id = coverage.choose_crew(
      covered_by: squares.map(square => old_crews[ground[square].zone_id]),
      finished_by: squares.map(square => ground[square].finished_by),
    )
    NewZone { name: wanted.zones[i].name, crew_id, patch: patches[i] }
  })

  ids = zones.replace(edit tx, turn, wanted.replaces, new_zones)
  dispatch.review_zones(edit tx, turn, ids)
  saved = zones.load_several(edit tx, ids)
  Created(Redrawn { zones: saved, lapsed_inspections: lapsed(old_plots, saved) })
}

// The inspections that stood for one of the old zones, and stand for none of the new ones.
fn lapsed(old_plots: [Plot], new_zones: [Zone]) -> List<Int> {
  var stood = Set<Int>()
  for _, old_zone in old_plots.group_by(plot => plot.zone_id) {
    stood.add_all(plots.standing_inspections(old_zone))
  }

  stood.difference(Set.of(new_zones.flat_map(zone => zone.inspections))).keys().sorted()
}

fn explain(flaw: Flaw) -> error.Error {
  match flaw {
    :outside(at) => error.bad_request(
      "Square {at.x},{at.y} isn't in a zone that's being replaced.",
      code: "square_outside",
    )
    :drawn_twice(at) =>
      error.bad_request("Square {at.x},{at.y} is in two areas.", code: "square_drawn_twice")
    :left_out(at) =>
      error.bad_request("Square {at.x},{at.y} would have no zone.", code: "square_left_out")
    :empty(zone) => error.bad_request("zones[{zone}] would have no squares.", code: "zone_empty")
    :in_pieces(zone, at) => error.bad_request(
      "Square {at.x},{at.y} would be cut off from the rest of zones[{zone}].",
      code: "zone_in_pieces",
    )
  }
}
