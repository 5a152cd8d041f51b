// The route that hands out the hazards which are waiting for a crew.
import json { Json }
import server/db { Tx }
import server/http
import ../access { Manager }
import ../assignment { Waiting }
import ../crews
import ../dispatch
import ../holders { Holder }
import ../routes
import ../workload

pub fn add_routes(edit router: http.Router<Text>) {
  routes.change(edit router, "POST /hazards/assign", assign)
}

data Assigned { report_id: Int, crew_id: Int }
data Outcome is Json { assigned: List<Assigned> = [], waiting: List<Int> = [] }

fn assign(_: Manager, edit tx: Tx) -> Outcome {
  turn = access.take_turn(edit tx)
  waiting = tx.all<Waiting>("""
    select id, hazard, minutes from {access.reports()}
    where status = 'open' and hazard is not null and crew_id is null order by id
    """)
  crew_ids = tx.all<Int>("select id from {access.crews()}")
  minutes_left = workload.of_crews(edit tx, crew_ids)
  chosen = assignment.choose_crews(waiting, minutes_left, crews.load_training(edit tx))

  var outcome = Outcome {}
  for i, report in waiting {
    if chosen[i] is some(crew_id) {
      outcome.assigned.push(Assigned { report_id: report.id, crew_id })
    } else {
      outcome.waiting.push(report.id)
    }
  }

  for crew_id, given in outcome.assigned.group_by(each => each.crew_id) {
    dispatch.save_holder(edit tx, turn, given.map(each => each.report_id), Holder { crew_id })
  }

  outcome
}
