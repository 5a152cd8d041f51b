// A strip is the part of some ground that's within a given depth of one edge of the site. Each side
// of a straight cut is one.
import ./grid { Coordinate, Patch, Square, max_side }

// A square, and the minutes of work that it counts for.
pub data Spot { square: Square, minutes: Int }

pub type Edge = left | top | right | bottom

fn Edge.distance_to(self, square: Square) -> Coordinate {
  match self {
    :left => square.x
    :top => square.y
    :right => max_side - 1 - square.x
    :bottom => max_side - 1 - square.y
  }
}

pub fn strip(ground: [Spot], edge: Edge, depth: Int) -> List<Spot> {
  ground.filter(spot => edge.distance_to(spot.square) < depth)
}

pub data Measure { squares: Int = 0, minutes: Int = 0, is_patch: Bool = false }

pub spec fn squares_of(spots: [Spot]) -> [Square] { spots.map(spot => spot.square) }

pub spec fn Measure.describes(self, spots: [Spot]) -> Bool {
  @squares == spots.size
    and @minutes == spots.sum(spot => spot.minutes)
    and @is_patch == grid.is_patch(squares_of(spots))
}

// Measures the strip of each depth from 0 to `max_side`. Each builds on the one before, so this
// walks the ground once. To walk each strip afresh would take seconds on a large, winding zone.
pub fn measure_all(ground: [Spot], edge: Edge) -> List<Measure> {
  claim result.size == max_side + 1
  claim every depth, measure in result { measure.describes(strip(ground, edge, depth)) }

  lines = ground.group_by(spot => edge.distance_to(spot.square))
  var measures: List<Measure> = [Measure {}], growth = Growth {}
  for depth in 0..max_side {
    invariant measures.size == depth + 1
    invariant every earlier, measure in measures { measure.describes(strip(ground, edge, earlier)) }
    invariant every square: Square {
      growth.has(square) == squares_of(strip(ground, edge, depth)).has(square)
    }

    line = lines.get(depth) else []
    prove line == ground.filter(spot => edge.distance_to(spot.square) == depth)
    proof strip_gains_a_line(ground, edge, depth, line)
    spec before = growth
    for done, spot in line {
      invariant every square: Square {
        growth.has(square) == (before.has(square) or squares_of(line[..done]).has(square))
      }

      growth.add(spot.square)
    }

    proof growth_decides(growth, squares_of(strip(ground, edge, depth + 1)))
    measures.push(Measure {
      squares: measures[depth].squares + line.size,
      minutes: measures[depth].minutes + line.sum(spot => spot.minutes),
      is_patch: growth.is_patch(),
    })
  }

  measures
}

proof fn strip_gains_a_line(ground: [Spot], edge: Edge, depth: Coordinate, line: [Spot]) {
  require line == ground.filter(spot => edge.distance_to(spot.square) == depth)

  spec before = strip(ground, edge, depth)
  spec after = strip(ground, edge, depth + 1)
  claim after.size == before.size + line.size
  claim after.sum(spot => spot.minutes)
    == before.sum(spot => spot.minutes) + line.sum(spot => spot.minutes)
  claim every square: Square {
    squares_of(after).has(square)
      == (squares_of(before).has(square) or squares_of(line).has(square))
  }

  prove every spot: Spot { after.has(spot) == (before.has(spot) or line.has(spot)) }
  squares_of_both(after, before, line)
}

pub proof fn squares_of_both(whole: [Spot], one: [Spot], other: [Spot]) {
  require every spot: Spot { whole.has(spot) == (one.has(spot) or other.has(spot)) }

  claim every square: Square {
    squares_of(whole).has(square) == (squares_of(one).has(square) or squares_of(other).has(square))
  }
}

// Ground that gains a square at a time. A square is stranded until there's a walk to it from the
// first one.
type Growth { reached: Set<Square> = Set(), stranded: Set<Square> = Set() }
  claim grid.is_connected(@reached.keys())
  claim if @reached.is_empty() { @stranded.is_empty() }
  claim every outside in @stranded {
    every inside in @reached { inside != outside and not grid.touch(inside, outside) }
  }

spec fn Growth.has(self, square: Square) -> Bool { @reached.has(square) or @stranded.has(square) }

fn Growth.add(edit self, square: Square) {
  claim every other: Square { @has(other) == ((old self).has(other) or other == square) }

  if @reached.has(square) { return }
  @stranded.add(square)
  if @reached.is_empty() or square.neighbors().any(next => @reached.has(next)) {
    move_patch(grid.patch_around(square, @stranded), edit @stranded, edit @reached)
  }
}

fn move_patch(patch: Patch, edit from: Set<Square>, edit to: Set<Square>) {
  proved require grid.is_connected(to.keys())
  proved require to.is_empty() or any inside in to { grid.touch(inside, patch.squares[0]) }

  claim grid.is_connected(to.keys())
  claim every square: Square {
    to.has(square) == ((old to).has(square) or patch.squares.has(square))
  }

  claim every square: Square {
    from.has(square) == ((old from).has(square) and not patch.squares.has(square))
  }

  for done, square in patch.squares {
    invariant grid.is_connected(to.keys())
    invariant every other: Square {
      to.has(other) == ((old to).has(other) or patch.squares[..done].has(other))
    }

    invariant every other: Square {
      from.has(other) == ((old from).has(other) and not patch.squares[..done].has(other))
    }

    invariant if done == 0 { identical(to, old to) }

    prove every i in 0..done { to.has(patch.squares[i]) }
    prove to.is_empty() or any inside in to { grid.touch(inside, square) }
    from.swap_remove(square)
    to.add(square)
  }
}

fn Growth.is_patch(self) -> Bool { not @reached.is_empty() and @stranded.is_empty() }

proof fn growth_decides(growth: Growth, squares: [Square]) {
  require every square: Square { growth.has(square) == squares.has(square) }

  claim growth.is_patch() == grid.is_patch(squares)

  if growth.reached.is_empty() {
    prove every patch: Patch { not squares.has(patch.squares[0]) }
  } else {
    grid.walk_decides(growth.reached.keys(), squares)
  }
}
