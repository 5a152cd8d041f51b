// Crews 1 and 2 are trained for gas, and crew 3 only for sharps.
fn courses() -> Training {
  Set.of([(1, Hazard.gas), (2, Hazard.gas), (3, Hazard.sharps)])
}

fn next_holder(hazard: Hazard?, holder: Holder, zone_crew: Int?) -> Holder {
  choose(hazard, holder, zone_crew, courses())
}

fn nobody() -> Holder { Holder {} }
fn with_crew(crew_id: Int) -> Holder { Holder { crew_id } }
fn picked(crew_id: Int) -> Holder { Holder { crew_id, is_hand_picked: true } }

test next_holder {
  none, with_crew(1), 3    => with_crew(3)
  none, with_crew(1), none => nobody()
  :gas, with_crew(1), 2    => with_crew(2)
  :gas, with_crew(1), 3    => with_crew(1)
  :gas, with_crew(1), none => with_crew(1)
  :gas, nobody(), 3        => nobody()
  :gas, picked(1), 2       => picked(1)
  :gas, picked(3), 2       => with_crew(2)
  :gas, picked(3), 3       => nobody()
}

fn holder_after_handover(
  hazard: Hazard?,
  holder: Holder,
  successor: Int,
  zone_crew: Int?,
) -> Holder {
  choose_in_handover(hazard, holder, successor, zone_crew, courses())
}

test holder_after_handover {
  none, with_crew(1), 3, 3    => with_crew(3)
  :gas, with_crew(1), 2, 2    => with_crew(2)
  :gas, with_crew(1), 2, 3    => with_crew(2)
  :gas, with_crew(1), 2, none => with_crew(2)
  :gas, with_crew(1), 3, 3    => nobody()
  :gas, picked(1), 2, 2       => picked(2)
  :gas, picked(1), 2, 3       => picked(2)
  :gas, picked(1), 3, 2       => with_crew(2)
  :gas, picked(1), 3, none    => nobody()
}
