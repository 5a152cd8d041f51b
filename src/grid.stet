// The site's squares, and the connected patches that zones are made of.
import json { Json }
import sql { Row }

pub const max_side = 200

pub type Side = Int where 1 <= it <= max_side
pub type Coordinate = Int where 0 <= it < max_side

// Squares are counted from the site's top left corner.
pub data Square { x: Coordinate, y: Coordinate }
pub Square is Json
pub Square is Row

// Two squares touch if they share a side. A corner isn't enough.
pub spec fn touch(a: Square, b: Square) -> Bool { (a.x - b.x).abs() + (a.y - b.y).abs() == 1 }

pub fn Square.neighbors(self) -> List<Square> {
  claim every other: Square { result.has(other) == touch(self, other) }

  var found = List<Square>()
  if @x > 0 { found.push(Square { x: @x - 1, y: @y }) }
  if @y > 0 { found.push(Square { x: @x, y: @y - 1 }) }
  if @x + 1 < max_side { found.push(Square { x: @x + 1, y: @y }) }
  if @y + 1 < max_side { found.push(Square { x: @x, y: @y + 1 }) }
  found
}

// Each square after the first touches an earlier one, so there's a walk from any to the first.
pub spec fn is_connected(squares: [Square]) -> Bool {
  every i in 1..squares.size {
    any j in 0..i { touch(squares[j], squares[i]) }
  }
}

pub type Patch { pub readonly squares: List<Square> }
  claim @squares.size > 0 and is_connected(@squares)

// If no step on the ground leads out of `reached`, a patch on that ground is all in it or all
// outside.
pub proof fn patch_is_on_one_side(patch: Patch, ground: [Square], reached: [Square]) {
  require every square in patch.squares { ground.has(square) }
  require every inside in reached {
    every next: Square {
      if ground.has(next) and touch(inside, next) { reached.has(next) }
    }
  }

  claim every square in patch.squares { reached.has(square) == reached.has(patch.squares[0]) }

  prove every n in 0..=patch.squares.size {
    every i in 0..n {
      reached.has(patch.squares[i]) == reached.has(patch.squares[0])
    }
  }
}

// Whether the squares make one connected patch, in whatever order they're listed.
pub spec fn is_patch(squares: [Square]) -> Bool {
  any patch: Patch { has_same_squares(patch, squares) }
}

pub spec fn has_same_squares(patch: Patch, squares: [Square]) -> Bool {
  every square: Square { patch.squares.has(square) == squares.has(square) }
}

// A walk that can go no further has reached all of the squares just if they're one patch.
pub proof fn walk_decides(walk: List<Square>, squares: [Square]) {
  require 0 < walk.size <= Size.max_items() and is_connected(walk)
  require every square in walk { squares.has(square) }
  require every inside in walk {
    every next: Square {
      if squares.has(next) and touch(inside, next) { walk.has(next) }
    }
  }

  claim is_patch(squares) == every square in squares { walk.has(square) }

  // A walk that has them all is that patch.
  prove if every square in squares { walk.has(square) } {
    has_same_squares(Patch { squares: walk }, squares)
  }

  // And a patch can't be partly outside the walk.
  prove every patch: Patch {
    if has_same_squares(patch, squares) {
      every square in squares { walk.has(square) }
    }
  } by {
    patch_is_on_one_side(patch, squares, walk)
  }
}

// Returns all that can be walked to from `start`, without stepping off `ground`.
pub fn patch_around(start: Square, ground: Set<Square>) -> Patch {
  require ground.has(start)

  claim result.squares.has(start) and result.squares[0] == start
  claim every square in result.squares { ground.has(square) }
  claim every inside in result.squares {
    every next: Square {
      if ground.has(next) and touch(inside, next) { result.squares.has(next) }
    }
  }

  var squares: List<Square> = [start], seen = Set.of([start]), done = 0
  while done < squares.size {
    decreases ground.size - done
    invariant squares.size > 0 and squares[0] == start
    invariant squares.all_distinct(square => square)
    invariant every square in squares { ground.has(square) }
    invariant 0 <= done <= squares.size and squares.has(start) and is_connected(squares)
    invariant every square: Square { seen.has(square) == squares.has(square) }
    invariant every i in 0..done {
      every next: Square {
        if ground.has(next) and touch(squares[i], next) { seen.has(next) }
      }
    }

    proof pigeonhole(squares, square => square, ground.keys())
    around = squares[done].neighbors()
    for at, next in around {
      invariant every tried in around[..at] {
        if ground.has(tried) { seen.has(tried) }
      }

      if ground.has(next) and seen.add(next) { squares.push(next) }
    }

    done += 1
  }

  Patch { squares }
}

pub fn patch_of(squares: [Square]) -> Patch {
  require not squares.is_empty()

  claim if is_patch(squares) { has_same_squares(result, squares) }

  patch = patch_around(squares[0], Set.of(squares))
  proof walk_decides(patch.squares, squares)
  patch
}

// A rectangle of squares, whose top left one is at x and y.
pub data Area { x: Coordinate, y: Coordinate, width: Side = 1, height: Side = 1 }
  where x + width <= max_side and y + height <= max_side, "goes past the edge of the site"

pub Area is Json

pub spec fn Area.covers(self, square: Square) -> Bool {
  @x <= square.x < @x + @width and @y <= square.y < @y + @height
}

pub fn Area.squares(self) -> List<Square> {
  claim every square: Square { result.has(square) == @covers(square) }
  claim result.all_distinct(square => square)

  var squares = List<Square>()
  for y in @y..@y + @height {
    invariant every square: Square { squares.has(square) == (@covers(square) and square.y < y) }
    invariant squares.all_distinct(square => square)

    for x in @x..@x + @width {
      invariant every square: Square {
        squares.has(square)
          == (@covers(square) and (square.y < y or square.y == y and square.x < x))
      }

      invariant squares.all_distinct(square => square)

      squares.push(Square { x, y })
    }
  }

  squares
}

// For the rows of a table that has an x and a y.
pub fn Area.condition<Table: sql.Named>(self) -> sql.Where<Table> {
  "x >= {@x} and x < {@x + @width} and y >= {@y} and y < {@y + @height}"
}

// Returns the smallest area that holds the squares.
pub fn bounds(squares: [Square]) -> Area {
  require not squares.is_empty()

  claim every square in squares { result.covers(square) }

  // Each of its four sides has a square.
  claim squares.any(square => square.x == result.x) and squares.any(square => square.y == result.y)
  claim squares.any(square => square.x == result.x + result.width - 1)
  claim squares.any(square => square.y == result.y + result.height - 1)

  (xs, ys) = (squares.map(square => square.x), squares.map(square => square.y))
  ((x, width), (y, height)) = (extent(xs), extent(ys))
  Area { x, y, width, height }
}

fn extent(coordinates: [Coordinate]) -> (Coordinate, Side) {
  (some(low), some(high)) = (coordinates.min(), coordinates.max()) else panic("there's a square")
  (low, high - low + 1)
}
