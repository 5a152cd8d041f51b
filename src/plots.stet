// A plot is a square together with what's known about it. A zone's state is never stored. It's
// worked out from its plots, so no redraw can leave it out of date.
import json { Json }
import sql { Row }
import server/db { Tx }
import ./access { Squares }
import ./grid { Area, Coordinate, Square }
import ./lookups

// `inspection_id` is the last inspection that passed or failed the square.
pub data Plot {
  x: Coordinate,
  y: Coordinate,
  zone_id: Int,
  finished_by: Int?,
  inspection_id: Int?,
  is_approved: Bool,
} where not is_approved or (finished_by is not none and inspection_id is not none)

pub Plot is Json { writes_null = true }
pub Plot is Row

pub fn Plot.square(self) -> Square { Square { x: @x, y: @y } }

// ## Loading

// They come a row at a time, from the top left.
fn load(edit tx: Tx, wanted: sql.Where<Squares>) -> List<Plot> {
  tx.all<Plot>("select * from {access.squares().where(wanted)} order by y, x")
}

pub fn in_zones(edit tx: Tx, zone_ids: [Int]) -> List<Plot> {
  load(edit tx, "zone_id {lookups.among(zone_ids)}")
}

// Any part of the area that's off the site is left out.
pub fn in_area(edit tx: Tx, area: Area) -> List<Plot> { load(edit tx, area.condition<Squares>()) }

pub fn at(edit tx: Tx, square: Square) -> Plot? {
  load(edit tx, "x = {square.x} and y = {square.y}").first()
}

// ## What a zone's plots say about it

pub type State = in_progress | finished | approved

pub fn state_of(zone: [Plot]) -> State {
  claim (result == :approved) == every plot in zone { plot.is_approved }

  // A zone never looks done while there's work left in it.
  claim (result == :in_progress) == any plot in zone { plot.finished_by is none }

  if zone.all(plot => plot.is_approved) { return :approved }
  if zone.all(plot => plot.finished_by is not none) { :finished } else { :in_progress }
}

// A failed inspection stands for any zone that has a square which it failed. One that passed only
// stands for a zone that's approved all over.
pub fn standing_inspections(zone: [Plot]) -> Set<Int> {
  claim every id: Int {
    result.has(id) == any plot in zone {
      plot.inspection_id == some(id) and (not plot.is_approved or state_of(zone) == :approved)
    }
  }

  is_approved = state_of(zone) == :approved
  var standing = Set<Int>()
  for plot in zone {
    if plot.inspection_id is some(id) and (is_approved or not plot.is_approved) { standing.add(id) }
  }

  standing
}
