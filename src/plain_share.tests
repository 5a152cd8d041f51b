// The rules of a share, followed step by step. This calls none of the server's code.

pub data Place { x: Int, y: Int, minutes: Int }

fn is_one_piece(places: [Place]) -> Bool {
  var reached = copy places.first_items(1)
  for _ in places {
    reached = places.filter(a => reached.any(b => (a.x - b.x).abs() + (a.y - b.y).abs() <= 1))
  }

  reached.size == places.size
}

// These numbers are small enough that two quotients are equal just if the fractions are.
fn load(side: [Place], minutes_outside: [Int]) -> F64 {
  F64(side.sum(place => place.minutes) + minutes_outside.sum()) / F64(minutes_outside.size)
}

pub fn parts_of(ground: [Place], minutes_outside: [Int]) -> List<List<Place>>? {
  if minutes_outside.size == 1 { return [copy ground] }
  half = minutes_outside.size / 2
  (first, rest) = (minutes_outside[..half], minutes_outside[half..])

  var best: (List<Place>, List<Place>)? = none, best_load = F64.infinity()
  for is_by_columns in [true, false] {
    for line in 0..=try ground.map(place => max(place.x, place.y)).max() {
      lower = ground.filter(place => (if is_by_columns { place.x } else { place.y }) < line)
      upper = ground.filter(place => not lower.has(place))
      if lower.size < first.size or upper.size < rest.size { continue }
      larger = max(load(lower, first), load(upper, rest))
      if larger < best_load and is_one_piece(lower) and is_one_piece(upper) {
        best = (lower, upper)
        best_load = larger
      }
    }
  }

  (lower, upper) = try best
  (try parts_of(lower, first)) + (try parts_of(upper, rest))
}
