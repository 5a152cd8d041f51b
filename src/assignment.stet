// Chooses crews for the hazards that are waiting for one.
import sql { Row }
import ./handover { Hazard, Training }

pub data Waiting { id: Int, hazard: Hazard, minutes: Int }
pub Waiting is Row

// Returns a crew for each hazard, or none if it has to go on waiting. `minutes_left` has every
// crew.
pub fn choose_crews(
  waiting: [Waiting],
  minutes_left: Map<Int, Int>,
  training: Training,
) -> List<Int?> {
  crews = minutes_left.keys()
  var minutes = copy minutes_left, chosen = List<Int?>()
  for report in waiting {
    taker = crews
      .filter(crew => training.has((crew, report.hazard)))
      .min_by(crew => (minutes[crew], crew))
    if taker is some(crew) { minutes[crew] += report.minutes }
    chosen.push(taker)
  }

  chosen
}
