// Cuts some ground into a part for each of several crews, along straight lines, to even out their
// work. A crew is known here only by the minutes that it has elsewhere.
import ./grid { Coordinate, Patch, Square, max_side }
import ./strips { Edge, Spot, squares_of }

// What a cut runs between, and the edge of the site that each group's side is toward.
pub table Between | first_edge: Edge | second_edge: Edge {
  columns         | :left            | :right
  rows            | :top             | :bottom
}

// `at` is the first column or row of the second side.
pub data Cut { between: Between, at: Coordinate }

// ## The rules

pub spec fn Cut.puts_first(self, square: Square) -> Bool {
  if @between is :columns { square.x < @at } else { square.y < @at }
}

pub spec fn Cut.first_side(self, ground: [Spot]) -> [Spot] {
  ground.filter(spot => @puts_first(spot.square))
}

pub spec fn Cut.second_side(self, ground: [Spot]) -> [Spot] {
  ground.filter(spot => not @puts_first(spot.square))
}

pub spec fn suits(side: [Spot], group: [Int]) -> Bool {
  grid.is_patch(squares_of(side)) and side.size >= group.size
}

pub spec fn Cut.is_allowed(self, ground: [Spot], first: [Int], second: [Int]) -> Bool {
  suits(@first_side(ground), first) and suits(@second_side(ground), second)
}

pub spec fn total_minutes(side: [Spot], group: [Int]) -> Int {
  side.sum(spot => spot.minutes) + group.sum()
}

// The larger of the two groups' loads, times both of their sizes so that it's a whole number.
pub spec fn Cut.load(self, ground: [Spot], first: [Int], second: [Int]) -> Int {
  max(
    total_minutes(@first_side(ground), first) * second.size,
    total_minutes(@second_side(ground), second) * first.size,
  )
}

pub spec fn Cut.wins_tie(self, other: Cut) -> Bool {
  if @between == other.between { @at <= other.at } else { @between is :columns }
}

pub spec fn Cut.is_best(self, ground: [Spot], first: [Int], second: [Int]) -> Bool {
  @is_allowed(ground, first, second) and every other: Cut {
    if other.is_allowed(ground, first, second) {
      @load(ground, first, second) < other.load(ground, first, second)
        or @load(ground, first, second) == other.load(ground, first, second) and @wins_tie(other)
    }
  }
}

// Whether these parts come from taking the best cut, and then doing the same on each side.
pub spec fn follows_best_cuts(parts: [Patch], ground: [Spot], crews: [Int]) -> Bool {
  decreases crews.size

  if parts.size != crews.size or crews.size == 0 { return false }
  if crews.size == 1 { return grid.has_same_squares(parts[0], squares_of(ground)) }
  half = crews.size / 2
  any cut: Cut {
    cut.is_best(ground, crews[..half], crews[half..])
      and follows_best_cuts(parts[..half], cut.first_side(ground), crews[..half])
      and follows_best_cuts(parts[half..], cut.second_side(ground), crews[half..])
  }
}

// Whether the best cuts lead to some ground that has no allowed cut.
pub spec fn gets_stuck(ground: [Spot], crews: [Int]) -> Bool {
  decreases crews.size

  if crews.size <= 1 { return false }
  (first, second) = (crews[..crews.size / 2], crews[crews.size / 2..])
  if every cut: Cut { not cut.is_allowed(ground, first, second) } { return true }
  any cut: Cut {
    cut.is_best(ground, first, second)
      and (gets_stuck(cut.first_side(ground), first) or gets_stuck(cut.second_side(ground), second))
  }
}

// ## The search

// Returns each crew's part, or none if some ground is left that has no allowed cut.
pub fn share(ground: [Spot], crews: [Int]) -> List<Patch>? {
  require not crews.is_empty()
  decreases crews.size

  claim if result is none { gets_stuck(ground, crews) }
  claim if result is some(parts) { parts.size == crews.size }

  // A cut is only allowed if both sides are patches, so two or more crews can be given any ground.
  // A lone crew's ground isn't checked, and if it were in pieces the part would be just one of
  // them. That never happens: a request names at least two crews, and each later call gets a side.
  spec is_sharable = crews.size > 1 or grid.is_patch(squares_of(ground))
  claim if is_sharable and result is some(parts) { follows_best_cuts(parts, ground, crews) }

  // Each square of the ground is in exactly one part, and no other square is in any.
  claim if is_sharable and result is some(parts) {
    every square: Square {
      parts.count(part => part.squares.has(square))
        == if squares_of(ground).has(square) { 1 } else { 0 }
    }
  }

  if crews.size == 1 { return [grid.patch_of(ground.map(spot => spot.square))] }

  (first, second) = (crews[..crews.size / 2], crews[crews.size / 2..])
  cut = try best_cut(ground, first, second)
  proof sides_are_strips(cut, ground)
  first_parts = try share(strips.strip(ground, cut.between.first_edge, cut.at), first)
  second_parts = try share(strips.strip(ground, cut.between.second_edge, max_side - cut.at), second)

  proof sides_divide_ground(cut, ground)
  first_parts + second_parts
}

data Candidate { cut: Cut, load: Int }

fn best_cut(ground: [Spot], first: [Int], second: [Int]) -> Cut? {
  claim if result is some(cut) {
    cut.is_best(ground, first, second)
  } else {
    every cut: Cut { not cut.is_allowed(ground, first, second) }
  }

  allowed =
    allowed_cuts(ground, :columns, first, second) + allowed_cuts(ground, :rows, first, second)
  allowed.min_by(each => (each.load, Int(each.cut.between), each.cut.at))?.cut
}

fn allowed_cuts(ground: [Spot], between: Between, first: [Int], second: [Int]) -> List<Candidate> {
  claim every found in result {
    found.cut.is_allowed(ground, first, second)
      and found.load == found.cut.load(ground, first, second)
  }

  claim every cut: Cut {
    if cut.between == between and cut.is_allowed(ground, first, second) {
      any found in result { found.cut == cut }
    }
  }

  first_sides = strips.measure_all(ground, between.first_edge)
  second_sides = strips.measure_all(ground, between.second_edge)

  var allowed = List<Candidate>()
  for at in 0..max_side {
    invariant every found in allowed {
      found.cut.is_allowed(ground, first, second)
        and found.load == found.cut.load(ground, first, second)
    }

    invariant every other: Cut {
      if other.between == between and other.at < at and other.is_allowed(ground, first, second) {
        any found in allowed { found.cut == other }
      }
    }

    cut = Cut { between, at }
    (low, high) = (first_sides[at], second_sides[max_side - at])
    proof sides_are_strips(cut, ground)
    prove low.describes(cut.first_side(ground)) and high.describes(cut.second_side(ground))
    if low.is_patch
        and high.is_patch
        and low.squares >= first.size
        and high.squares >= second.size {
      load =
        max((low.minutes + first.sum()) * second.size, (high.minutes + second.sum()) * first.size)
      allowed.push(Candidate { cut, load })
    }
  }

  allowed
}

proof fn sides_are_strips(cut: Cut, ground: [Spot]) {
  claim strips.strip(ground, cut.between.first_edge, cut.at) == cut.first_side(ground)
  claim strips.strip(ground, cut.between.second_edge, max_side - cut.at) == cut.second_side(ground)
}

proof fn sides_divide_ground(cut: Cut, ground: [Spot]) {
  spec first = squares_of(cut.first_side(ground))
  spec second = squares_of(cut.second_side(ground))
  claim every square: Square {
    squares_of(ground).has(square) == (first.has(square) or second.has(square))
  }

  claim every square: Square { not (first.has(square) and second.has(square)) }

  strips.squares_of_both(ground, cut.first_side(ground), cut.second_side(ground))
}
