// Applies the rule in holders.stet to the saved reports. Call this after any change to a zone's
// crew, to the zones themselves or to a crew's training.
import sql { Row }
import server/db { Tx }
import ./access { Turn }
import ./crews
import ./hazards { Hazard }
import ./holders { Holder }
import ./lookups
import ./reports
import ./zones

data OpenReport is Row { id: Int, hazard: Hazard?, holder: Holder, zone_id: Int }

fn open_reports() -> sql.Rows<OpenReport> {
  "select * from {reports.with_zones()} as report where status = 'open'"
}

pub fn review_zones(edit tx: Tx, turn: Turn, zone_ids: [Int]) {
  _ = review(edit tx, turn, open_reports().where("zone_id {lookups.among(zone_ids)}"))
}

pub fn review_hazards(edit tx: Tx, turn: Turn) {
  _ = review(edit tx, turn, open_reports().where("hazard is not null"))
}

// The reports that the new crew got, and the hazards that nobody did. Any others went to their
// zones' crews.
pub data HandedOver { passed: List<Int> = [], waiting: List<Int> = [] }

// Takes every open report from a crew that has given up its zones.
pub fn hand_over_reports(edit tx: Tx, turn: Turn, leaving: Int, successor: Int) -> HandedOver {
  var handed = HandedOver {}
  for holder, ids in review(edit tx, turn, open_reports().where("crew_id = {leaving}"), successor) {
    if holder.crew_id == some(successor) { handed.passed.extend(ids) }
    if holder.crew_id is none { handed.waiting.extend(ids) }
  }

  handed
}

// A `successor` takes over from whoever has these reports. Returns those that moved, by new holder.
fn review(
  edit tx: Tx,
  turn: Turn,
  rows: sql.Rows<OpenReport>,
  successor: Int? = none,
) -> Map<Holder, List<Int>> {
  training = crews.load_training(edit tx)
  open = tx.all<OpenReport>("select * from {rows} as open_report")
  their_zones = zones.find_several(edit tx, Set.of(open.map(report => report.zone_id)).keys())
  zone_crews = Map.of(their_zones, zone => (zone.id.value, zone.crew_id))

  var moves = Map<Holder, List<Int>>()
  for report in open {
    zone_crew = zone_crews[report.zone_id]
    next = if successor is some(crew) {
      holders.choose_in_handover(report.hazard, report.holder, crew, zone_crew, training)
    } else {
      holders.choose(report.hazard, report.holder, zone_crew, training)
    }

    if next != report.holder { moves.get_or_insert(next, []).push(report.id) }
  }

  for holder, ids in moves { save_holder(edit tx, turn, ids, holder) }
  moves
}

pub fn save_holder(edit tx: Tx, turn: Turn, report_ids: [Int], holder: Holder) {
  tx.execute("""
    update {turn.reports()} set crew_id = {holder.crew_id}, is_hand_picked = {holder.is_hand_picked}
    where id {lookups.among(report_ids)}
    """)
}
