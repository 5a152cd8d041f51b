import ./pictures { ground_of }

test "the arms of a U are only one patch once the strip reaches its base" {
  expect measure_all(ground_of("1.2 1.1 111"), :top)[..4] == [
    Measure {},
    Measure { squares: 2, minutes: 3 },
    Measure { squares: 4, minutes: 5 },
    Measure { squares: 7, minutes: 8, is_patch: true },
  ]
}

fn measure_afresh(spots: [Spot]) -> Measure {
  squares = spots.map(spot => spot.square)
  start = squares.first() else return Measure {}
  Measure {
    squares: spots.size,
    minutes: spots.sum(spot => spot.minutes),
    is_patch: grid.patch_around(start, Set.of(squares)).squares.size == squares.size,
  }
}

test "the strips of every shape in a 4 by 3 field measure the same as when each is walked afresh" {
  (field, edge) = (ground_of("1234 5678 9012"), each(Edge.all))
  for mask in 0..1 << 12 {
    ground = field.filter(spot => ((mask >> (spot.square.y * 4 + spot.square.x)) & 1) == 1)
    measures = measure_all(ground, edge)
    for depth in [0, 1, 2, 3, 4, 196, 197, 198, 199, 200] {
      expect measures[depth] == measure_afresh(strip(ground, edge, depth))
    }
  }
}
