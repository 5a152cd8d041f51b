// Gives the saved reports to crews, by the rules in holders.stet and assignment.stet. No other file
// decides who has a report.
import json { Json }
import sql { Row }
import server/db { Tx }
import ./access { Turn }
import ./assignment { Waiting }
import ./crews
import ./hazards { Hazard, Training }
import ./holders { Holder }
import ./lookups
import ./reports { Report }
import ./workload
import ./zones

fn save_holder(edit tx: Tx, turn: Turn, report_ids: [Int], holder: Holder) {
  tx.execute("""
    update {turn.reports()} set crew_id = {holder.crew_id}, is_hand_picked = {holder.is_hand_picked}
    where id {lookups.among(report_ids)}
    """)
}

// ## One report

// This doesn't share `load_open`'s lookup, since one zone is found faster alone than in a list.
fn choose_holder(edit tx: Tx, zone_id: Int, hazard: Hazard?, holder: Holder) -> Holder {
  zone = zones.find(edit tx, zone_id)
  holders.choose(hazard, holder, zone.crew_id, crews.load_training(edit tx))
}

pub fn crew_for_new_report(edit tx: Tx, zone_id: Int, hazard: Hazard?) -> Int? {
  choose_holder(edit tx, zone_id, hazard, Holder {}).crew_id
}

// Returns false, and saves nothing, if the crew can't have the report. With no crew this undoes a
// pick, so the hazard goes where it would if it had just been logged.
pub fn hand_pick(edit tx: Tx, turn: Turn, report: Report, crew_id: Int?) -> Bool {
  wanted = Holder { crew_id, is_hand_picked: crew_id is not none }
  holder = choose_holder(edit tx, report.zone_id, report.hazard, wanted)
  if wanted.is_hand_picked and holder != wanted { return false }
  save_holder(edit tx, turn, [report.id.value], holder)
  true
}

// ## Reviews

data OpenReport is Row { id: Int, hazard: Hazard?, holder: Holder, zone_id: Int }

// Some open reports, and what the rule goes by for them.
data Open { reports: List<OpenReport>, zone_crews: Map<Int, Int?>, training: Training }

fn load_open(edit tx: Tx, wanted: sql.Where<OpenReport>) -> Open {
  rows: sql.Rows<OpenReport> =
    "select * from {reports.with_zones()} as report where status = 'open'"
  found = tx.all<OpenReport>("select * from {rows.where(wanted)} as open_report")
  zone_crews = zones.crews_of(edit tx, Set.of(found.map(report => report.zone_id)).keys())
  Open { reports: found, zone_crews, training: crews.load_training(edit tx) }
}

// Call this for zones that are new, or whose crew has changed.
pub fn review_zones(edit tx: Tx, turn: Turn, zone_ids: [Int]) {
  review(edit tx, turn, "zone_id {lookups.among(zone_ids)}")
}

// Call this when a crew's training has changed.
pub fn review_hazards(edit tx: Tx, turn: Turn) { review(edit tx, turn, "hazard is not null") }

// Moves each of these open reports that the rule now gives to someone else.
fn review(edit tx: Tx, turn: Turn, wanted: sql.Where<OpenReport>) {
  open = load_open(edit tx, wanted)
  var moves = Map<Holder, List<Int>>()
  for report in open.reports {
    next =
      holders.choose(report.hazard, report.holder, open.zone_crews[report.zone_id], open.training)
    if next != report.holder { moves.get_or_insert(next, []).push(report.id) }
  }

  for holder, ids in moves { save_holder(edit tx, turn, ids, holder) }
}

// ## Handovers

// The reports that the new crew got, and the hazards that nobody did. Any others went to their
// zones' crews.
pub data HandedOver { passed: List<Int> = [], waiting: List<Int> = [] }

// Takes every open report from a crew that has given up its zones.
pub fn hand_over_reports(edit tx: Tx, turn: Turn, leaving: Int, successor: Int) -> HandedOver {
  open = load_open(edit tx, "crew_id = {leaving}")
  by_next_holder = open.reports.group_by(report => {
    zone_crew = open.zone_crews[report.zone_id]
    holders.choose_in_handover(report.hazard, report.holder, successor, zone_crew, open.training)
  })

  var handed = HandedOver {}
  for holder, moved in by_next_holder {
    ids = moved.map(report => report.id)
    save_holder(edit tx, turn, ids, holder)
    if holder.crew_id == some(successor) { handed.passed.extend(ids) }
    if holder.crew_id is none { handed.waiting.extend(ids) }
  }

  handed
}

// ## Waiting hazards

pub data Assigned { report_id: Int, crew_id: Int }
pub data Assignment { assigned: List<Assigned> = [], waiting: List<Int> = [] }
pub Assignment is Json

pub fn assign_waiting(edit tx: Tx, turn: Turn) -> Assignment {
  waiting = tx.all<Waiting>("""
    select id, hazard, minutes from {access.reports()}
    where status = 'open' and hazard is not null and crew_id is null order by id
    """)
  crew_ids = tx.all<Int>("select id from {access.crews()}")
  minutes_left = workload.of_crews(edit tx, crew_ids)
  chosen = assignment.choose_crews(waiting, minutes_left, crews.load_training(edit tx))

  var outcome = Assignment {}
  for i, report in waiting {
    if chosen[i] is some(crew_id) {
      outcome.assigned.push(Assigned { report_id: report.id, crew_id })
    } else {
      outcome.waiting.push(report.id)
    }
  }

  for crew_id, given in outcome.assigned.group_by(each => each.crew_id) {
    save_holder(edit tx, turn, given.map(each => each.report_id), Holder { crew_id })
  }

  outcome
}
