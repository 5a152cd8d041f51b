// Applies handover.stet's rule to the saved reports. Call this after any change to a zone's crew,
// to the zones themselves or to a crew's training.
import sql { Row }
import server/db { Tx }
import ./access { Turn }
import ./handover { Hazard, Holder, Training }

data Course is Row { crew_id: Int, hazard: Hazard }

pub fn load_training(edit tx: Tx) -> Training {
  courses = tx.all<Course>("select * from {access.training()}")
  Set.of(courses.map(course => (course.crew_id, course.hazard)))
}

data OpenReport is Row { id: Int, hazard: Hazard?, holder: Holder, zone_id: Int, zone_crew: Int? }

fn open_reports() -> sql.Rows<OpenReport> {
  """
    select report.id, hazard, report.crew_id, is_hand_picked, zone_id, zone.crew_id as zone_crew
    from {access.reports()} join {access.squares()} using (x, y) join {access.zones()} on zone.id = zone_id
    where status = 'open'
    """
}

pub fn review_zones(edit tx: Tx, turn: Turn, zone_ids: [Int]) {
  review(edit tx, turn, open_reports().where("zone_id = any({zone_ids})"))
}

pub fn review_hazards(edit tx: Tx, turn: Turn) {
  review(edit tx, turn, open_reports().where("hazard is not null"))
}

fn review(edit tx: Tx, turn: Turn, reports: sql.Rows<OpenReport>) {
  training = load_training(edit tx)
  var moves = Map<Holder, List<Int>>()
  for report in tx.all<OpenReport>("select * from {reports} as open_report") {
    next = handover.hand_over(report.hazard, report.holder, report.zone_crew, training)
    if next != report.holder { moves.get_or_insert(next, []).push(report.id) }
  }

  for holder, ids in moves { save_holder(edit tx, turn, ids, holder) }
}

pub fn save_holder(edit tx: Tx, turn: Turn, report_ids: [Int], holder: Holder) {
  tx.execute("""
    update {turn.reports()} set crew_id = {holder.crew_id}, is_hand_picked = {holder.is_hand_picked}
    where id = any({report_ids})
    """)
}
