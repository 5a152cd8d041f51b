// Crews 1 and 2 are trained for gas, and crew 2 for sharps too. The newest crew is listed first.
fn takers(hazards: [(Hazard, Int)], minutes_left: [Int]) -> List<Int?> {
  choose_crews(
    hazards.map(((hazard, minutes)) => Waiting { id: 0, hazard, minutes }),
    Map.of([3, 2, 1], crew => (crew, minutes_left[crew - 1])),
    Set.of([(1, Hazard.gas), (2, Hazard.gas), (2, Hazard.sharps)]),
  )
}

test takers {
  [], [0, 0, 0]                                    => []
  [(:chemical, 10)], [0, 0, 0]                     => [none]
  [(:gas, 10)], [50, 50, 0]                        => [some(1)]
  [(:gas, 10)], [51, 50, 0]                        => [some(2)]
  [(:gas, 10), (:gas, 10), (:gas, 10)], [20, 0, 0] => [some(2), 2, 1]
  [(:sharps, 30), (:chemical, 99), (:gas, 10)], [20, 0, 0] => [some(2), none, 1]
}
