// A share is a redraw of one zone, in which the manager names the crews and the service draws the
// borders.
import error
import json { Json }
import server/db { Tx }
import server/http { Created }
import server/row_ids { Id }
import ../access { Manager, Zones }
import ../crews
import ../cutting
import ../dispatch
import ../grid { Area, Patch, Square }
import ../inputs { Name }
import ../plots
import ../routes
import ../strips { Spot }
import ../workload
import ../zones { NewZone }

pub fn add_routes(edit router: http.Router<Text>) {
  routes.change(edit router, "POST /zones/:id/share", share)
}

// Postgres would refuse that character, but a preview's names never reach it.
type PartName = Name where not it.has(0), "can't have a null character"

data WantedPart { name: PartName, crew_id: Int }

type WantedParts = List<WantedPart>
  where 2 <= it.size <= 20 and Set.of(it.map(part => part.crew_id)).size == it.size,
    "must have 2 to 20 parts, all for different crews"

data Share is Json { parts: WantedParts, preview: Bool = false }

data Part {
  zone_id: Id<Zones>? = none,
  name: Text,
  crew_id: Int,
  bounds: Area,
  squares: Int,
  minutes_left: Int,
}

Part is Json { writes_null = true }
Part is row_ids.Searchable { skip name }  // It's from the request, and a preview has no row.

data Shared is Json { parts: List<Part> }

type Outcome = previewed(Shared) | saved(Shared)
Outcome is row_ids.Searchable

Outcome is http.Reply {
  fn respond(take self) -> http.Response {
    match take self {
      :previewed(shared) => http.Reply.respond(shared)
      :saved(shared) => Created(shared).respond()
    }
  }
}

// A preview takes a turn too, so that all that it reads is from one moment.
fn share(_: Manager, edit tx: Tx, id: Int, wanted: Share) -> Outcome {
  turn = access.take_turn(edit tx)
  _ = zones.find(edit tx, id)
  crew_ids = wanted.parts.map(part => part.crew_id)
  for crew_id in crew_ids { crews.check_in_body(edit tx, crew_id) }

  ground = plots.in_zones(edit tx, [id])
  work = workload.of_plots(edit tx, ground)
  elsewhere = workload.of_crews(edit tx, crew_ids, except_zone: id)
  patches = cutting.share(
    ground.map(plot => Spot { square: plot.square(), minutes: work.minutes_without_hazards(plot) }),
    crew_ids.map(crew_id => elsewhere[crew_id]),
  )
    else fail error.conflict(
      "Some of this zone has no straight cut that leaves both sides connected and large enough.",
      code: "cannot_cut",
    )

  minutes_left = Map.of(ground, plot => (plot.square(), work.minutes_left(plot)))
  var parts = List.filled_by(patches.size, i => describe(wanted.parts[i], patches[i], minutes_left))
  if wanted.preview {
    tx.rollback()  // Or it would use up its idempotency key, and a repeat could be out of date.
    return :previewed(Shared { parts })
  }

  new_zones = List.filled_by(patches.size, i => {
    NewZone { name: wanted.parts[i].name, crew_id: crew_ids[i], patch: patches[i] }
  })

  new_ids = zones.replace(edit tx, turn, [id], new_zones)
  dispatch.review_zones(edit tx, turn, new_ids)
  for i, new_id in new_ids { parts[i].zone_id = Id<Zones>(new_id) }
  :saved(Shared { parts })
}

fn describe(wanted: WantedPart, patch: Patch, minutes_left: Map<Square, Int>) -> Part {
  squares = patch.squares
  Part {
    name: wanted.name,
    crew_id: wanted.crew_id,
    bounds: grid.bounds(squares),
    squares: squares.size,
    minutes_left: squares.sum(square => minutes_left[square]),
  }
}
