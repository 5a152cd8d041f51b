// Chooses the crew for a redrawn zone.

// Each list has an item for each square of the zone: the crew of the zone that it came from, and
// the crew that finished it. A tie goes to the crew that finished more, and then to the older one.
pub fn choose_crew(covered_by: [Int?], finished_by: [Int?]) -> Int? {
  // A zone is only left without a crew if none of it had one, and never goes to a stranger to it.
  claim (result is none) == covered_by.all(crew => crew is none)
  claim if result is some(chosen) { covered_by.has(some(chosen)) }

  // No crew covered more of it.
  claim if result is some(chosen) {
    every other: Int {
      count_squares(other, covered_by) <= count_squares(chosen, covered_by)
    }
  }

  // Of the crews that covered as much, none finished more, and none that finished as much is older.
  claim if result is some(chosen) {
    every other: Int {
      if count_squares(other, covered_by) == count_squares(chosen, covered_by) {
        (count_squares(other, finished_by), chosen) <= (count_squares(chosen, finished_by), other)
      }
    }
  }

  (covered, finished) = (tally(covered_by), tally(finished_by))
  covered.keys().min_by(crew => (-covered[crew], -(finished.get(crew) else 0), crew))
}

pub spec fn count_squares(crew: Int, squares: [Int?]) -> Int {
  squares.count(each => each == some(crew))
}

fn tally(squares: [Int?]) -> Map<Int, Int> {
  claim every crew: Int { (result.get(crew) else 0) == count_squares(crew, squares) }
  claim every crew: Int { result.has(crew) == squares.has(some(crew)) }
  claim result.is_empty() == squares.all(square => square is none)

  var counts = Map<Int, Int>()
  for square in squares {
    if square is some(crew) { counts.increment(crew) }
  }

  counts
}
