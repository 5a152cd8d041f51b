// The rule for who has a report. dispatch.stet applies it to those that are saved.
import sql { Row }
import ./hazards { Hazard, Training }

// Who has a report, and whether a manager chose them.
pub data Holder { crew_id: Int? = none, is_hand_picked: Bool = false }
pub Holder is Row

// Returns who should have a report that `holder` has now. Its `hazard` is none if it's litter.
pub fn choose(hazard: Hazard?, holder: Holder, zone_crew: Int?, training: Training) -> Holder {
  // A hazard never goes to a crew that lacks the training for it, or stays with one.
  claim if hazard is some(kind) and result.crew_id is some(crew) { training.has((crew, kind)) }

  // Nor is it dropped while the crew that has it, or the zone's, could deal with it.
  claim if hazard is some(kind) {
    every crew: Int {
      if training.has((crew, kind)) and (holder.crew_id == some(crew) or zone_crew == some(crew)) {
        result.crew_id is not none
      }
    }
  }

  // Among trained crews, one that was hand-picked comes first, and then the zone's.
  claim if hazard is some(kind) {
    if holder.is_hand_picked and holder.crew_id is some(picked) and training.has((picked, kind)) {
      result == holder
    } else if zone_crew is some(crew) and training.has((crew, kind)) {
      result.crew_id == zone_crew and not result.is_hand_picked
    } else {
      result.crew_id is none or result == holder
    }
  }

  claim if hazard is none { result.crew_id == zone_crew }

  kind = hazard else return Holder { crew_id: zone_crew }
  can_keep = is_trained(holder.crew_id, kind, training)
  if can_keep and holder.is_hand_picked { return holder }
  if is_trained(zone_crew, kind, training) { return Holder { crew_id: zone_crew } }
  if can_keep { holder } else { Holder {} }
}

// Returns who should have a report once the crew that has it hands over to `successor`.
// `zone_crew` is the one that has its zone afterward.
pub fn choose_in_handover(
  hazard: Hazard?,
  holder: Holder,
  successor: Int,
  zone_crew: Int?,
  training: Training,
) -> Holder {
  // No report stays with people who have left, and no hazard goes to an untrained crew.
  claim if holder.crew_id is some(leaving) and successor != leaving and zone_crew != some(leaving) {
    result.crew_id != some(leaving)
  }

  claim if hazard is some(kind) and result.crew_id is some(crew) { training.has((crew, kind)) }

  // A trained successor gets the hazard and any pick. Without a pick, a trained zone's crew still
  // comes first. The hazard only waits if neither is trained.
  claim if hazard is some(kind) {
    if holder.is_hand_picked and training.has((successor, kind)) {
      result == Holder { crew_id: successor, is_hand_picked: true }
    } else if zone_crew is some(crew) and training.has((crew, kind)) {
      result == Holder { crew_id: crew }
    } else if training.has((successor, kind)) {
      result == Holder { crew_id: successor }
    } else {
      result == Holder {}
    }
  }

  claim if hazard is none { result == Holder { crew_id: zone_crew } }

  choose(hazard, Holder { ..holder, crew_id: successor }, zone_crew, training)
}

fn is_trained(crew_id: Int?, hazard: Hazard, training: Training) -> Bool {
  crew_id is some(crew) and training.has((crew, hazard))
}

// So a report that nothing has happened to stays put when it's looked at again.
pub proof fn settles_at_once(hazard: Hazard?, holder: Holder, zone_crew: Int?, training: Training) {
  claim choose(hazard, choose(hazard, holder, zone_crew, training), zone_crew, training)
    == choose(hazard, holder, zone_crew, training)
}
