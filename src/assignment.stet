// Chooses crews for the hazards that are waiting for one.
import sql { Row }
import ./hazards { Hazard, Training }

pub data Waiting { id: Int, hazard: Hazard, minutes: Int }
pub Waiting is Row

// A crew's minutes once the first few hazards have gone to these takers.
pub spec fn minutes_after(
  takers: [Int?],
  crew: Int,
  minutes_left: Map<Int, Int>,
  waiting: [Waiting],
) -> Int {
  last = takers.last() else return minutes_left.get(crew) else 0
  before = minutes_after(takers[..takers.size - 1], crew, minutes_left, waiting)
  if last == some(crew) and waiting.get(takers.size - 1) is some(report) {
    before + report.minutes
  } else {
    before
  }
}

// Returns a crew for each hazard, or none if it has to go on waiting. `minutes_left` has every
// crew.
pub fn choose_crews(
  waiting: [Waiting],
  minutes_left: Map<Int, Int>,
  training: Training,
) -> List<Int?> {
  claim result.size == waiting.size

  // No hazard goes to an untrained crew, and none is left that some crew is trained for.
  claim every i, report in waiting {
    if result[i] is some(crew) {
      minutes_left.has(crew) and training.has((crew, report.hazard))
    } else {
      every crew, _ in minutes_left { not training.has((crew, report.hazard)) }
    }
  }

  // At its turn, no trained crew had fewer minutes, and none that had as few is older.
  claim every i, report in waiting {
    every other, _ in minutes_left {
      if result[i] is some(crew) and training.has((other, report.hazard)) {
        (minutes_after(result[..i], crew, minutes_left, waiting), crew)
          <= (minutes_after(result[..i], other, minutes_left, waiting), other)
      }
    }
  }

  crews = minutes_left.keys()
  var minutes = copy minutes_left, chosen = List<Int?>()
  for at, report in waiting {
    invariant chosen.size == at
    invariant every crew, _ in minutes_left {
      minutes.has(crew) and minutes[crew] == minutes_after(chosen, crew, minutes_left, waiting)
    }

    invariant every i in 0..at {
      if chosen[i] is some(crew) {
        minutes_left.has(crew) and training.has((crew, waiting[i].hazard))
      } else {
        every crew, _ in minutes_left { not training.has((crew, waiting[i].hazard)) }
      }
    }

    invariant every i in 0..at {
      every other, _ in minutes_left {
        if chosen[i] is some(crew) and training.has((other, waiting[i].hazard)) {
          (minutes_after(chosen[..i], crew, minutes_left, waiting), crew)
            <= (minutes_after(chosen[..i], other, minutes_left, waiting), other)
        }
      }
    }

    taker = crews
      .filter(crew => training.has((crew, report.hazard)))
      .min_by(crew => (minutes[crew], crew))
    if taker is some(crew) { minutes[crew] += report.minutes }
    spec earlier = chosen
    chosen.push(taker)
    prove every i in 0..=at { chosen[..i] == earlier[..i] }
  }

  chosen
}
