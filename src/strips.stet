// A strip is the part of some ground that's within a given depth of one edge of the site. Each side
// of a straight cut is one.
import ./grid { Coordinate, Square, max_side }

// A square, and the minutes of work that it counts for.
pub data Spot { square: Square, minutes: Int }

pub type Edge = left | top | right | bottom

fn Edge.distance_to(self, square: Square) -> Coordinate {
  match self {
    :left => square.x
    :top => square.y
    :right => max_side - 1 - square.x
    :bottom => max_side - 1 - square.y
  }
}

pub fn strip(ground: [Spot], edge: Edge, depth: Int) -> List<Spot> {
  ground.filter(spot => edge.distance_to(spot.square) < depth)
}

pub data Measure { squares: Int = 0, minutes: Int = 0, is_patch: Bool = false }

// Measures the strip of each depth from 0 to `max_side`. Each builds on the one before, so this
// walks the ground once. To walk each strip afresh would take seconds on a large, winding zone.
pub fn measure_all(ground: [Spot], edge: Edge) -> List<Measure> {
  lines = ground.group_by(spot => edge.distance_to(spot.square))
  var measures: List<Measure> = [Measure {}], growth = Growth {}
  for depth in 0..max_side {
    line = lines.get(depth) else []
    for spot in line { growth.add(spot.square) }
    measures.push(Measure {
      squares: measures[depth].squares + line.size,
      minutes: measures[depth].minutes + line.sum(spot => spot.minutes),
      is_patch: growth.is_patch(),
    })
  }

  measures
}

// Ground that gains a square at a time. A square is stranded until there's a walk to it from the
// first one.
type Growth { reached: Set<Square> = Set(), stranded: Set<Square> = Set() }

fn Growth.add(edit self, square: Square) {
  @stranded.add(square)
  if @reached.is_empty() or square.neighbors().any(next => @reached.has(next)) {
    for joined in grid.patch_around(square, @stranded).squares {
      @stranded.swap_remove(joined)
      @reached.add(joined)
    }
  }
}

fn Growth.is_patch(self) -> Bool { not @reached.is_empty() and @stranded.is_empty() }
