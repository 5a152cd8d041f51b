// Cuts some ground into a part for each of several crews, along straight lines, to even out their
// work. A crew is known here only by the minutes that it has elsewhere.
import ./grid { Coordinate, Patch, max_side }
import ./strips { Edge, Spot }

// What a cut runs between, and the edge of the site that each group's side is toward.
pub table Between | first_edge: Edge | second_edge: Edge {
  columns         | :left            | :right
  rows            | :top             | :bottom
}

// `at` is the first column or row of the second side.
pub data Cut { between: Between, at: Coordinate }

pub fn Cut.first_side(self, ground: [Spot]) -> List<Spot> {
  strips.strip(ground, @between.first_edge, @at)
}

pub fn Cut.second_side(self, ground: [Spot]) -> List<Spot> {
  strips.strip(ground, @between.second_edge, max_side - @at)
}

// Returns each crew's part, or none if some ground is left that has no allowed cut.
pub fn share(ground: [Spot], crews: [Int]) -> List<Patch>? {
  require not crews.is_empty()
  decreases crews.size

  if crews.size == 1 {
    return [grid.patch_around(ground[0].square, Set.of(ground.map(spot => spot.square)))]
  }

  (first, second) = (crews[..crews.size / 2], crews[crews.size / 2..])
  cut = try best_cut(ground, first, second)
  first_parts = try share(cut.first_side(ground), first)
  second_parts = try share(cut.second_side(ground), second)
  first_parts + second_parts
}

// `load` is the larger of the two groups' loads, times both of their sizes so that it's exact.
data Candidate { cut: Cut, load: Int }

fn best_cut(ground: [Spot], first: [Int], second: [Int]) -> Cut? {
  allowed =
    allowed_cuts(ground, :columns, first, second) + allowed_cuts(ground, :rows, first, second)
  allowed.min_by(each => (each.load, Int(each.cut.between), each.cut.at))?.cut
}

fn allowed_cuts(ground: [Spot], between: Between, first: [Int], second: [Int]) -> List<Candidate> {
  first_sides = strips.measure_all(ground, between.first_edge)
  second_sides = strips.measure_all(ground, between.second_edge)

  var allowed = List<Candidate>()
  for at in 0..max_side {
    (low, high) = (first_sides[at], second_sides[max_side - at])
    if low.is_patch
        and high.is_patch
        and low.squares >= first.size
        and high.squares >= second.size {
      load =
        max((low.minutes + first.sum()) * second.size, (high.minutes + second.sum()) * first.size)
      allowed.push(Candidate { cut: Cut { between, at }, load })
    }
  }

  allowed
}
