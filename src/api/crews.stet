// The routes for crews and their training.
import error
import json { Json }
import sql { Row }
import unicode
import server/db { Page, Tx }
import server/http { Created }
import server/row
import server/row_ids { Id }
import ../access { Crews, Manager, Viewer }
import ../crews
import ../dispatch
import ../hazards { Hazard }
import ../inputs { Name, Paging }
import ../routes
import ../workload

pub fn add_routes(edit router: http.Router<Text>) {
  routes.query(edit router, "GET /crews", list_crews)
  routes.change(edit router, "POST /crews", add_crew)
  routes.change(edit router, "PUT /crews/:id/training", set_training)
}

data Crew is Json { id: Id<Crews>, name: Text, training: List<Hazard>, minutes_left: Int = 0 }
Crew is Row { skip minutes_left }
Crew is row_ids.Searchable

fn crews_with_training() -> sql.Rows<Crew> {
  """
    select id, name,
      array(select hazard from {access.training()} where crew_id = crew.id order by hazard) as training
    from {access.crews()}
    """
}

fn load(edit tx: Tx, id: Int) -> Crew {
  crew = row.required(tx.find<Crew>(crews_with_training(), id))
  Crew { ..crew, minutes_left: workload.of_crews(edit tx, [id])[id] }
}

fn list_crews(_: Viewer, edit tx: Tx, paging: Paging) -> Page<Crew> {
  var page = tx.page<Crew>(crews_with_training(), "id", paging.page())
  minutes = workload.of_crews(edit tx, page.items.map(crew => crew.id.value))
  for edit crew in page.items { crew.minutes_left = minutes[crew.id.value] }
  page
}

data NewCrew is Json { name: Name, training: List<Hazard> = [] }

fn add_crew(_: Manager, edit tx: Tx, new: NewCrew) -> Created<Crew> {
  turn = access.take_turn(edit tx)
  key = unicode.name_key(new.name)
  if tx.all<Text>("select name from {access.crews()}").any(name => unicode.name_key(name) == key) {
    fail error.conflict("Another crew has that name.", code: "name_taken")
  }

  id = row.required(
    tx.execute_one<Int>("insert into {turn.crews()} (name) values ({new.name}) returning id")
  )
  crews.save_training(edit tx, turn, id, new.training)
  Created(load(edit tx, id))
}

data NewTraining is Json { training: List<Hazard> }

fn set_training(_: Manager, edit tx: Tx, id: Int, new: NewTraining) -> Crew {
  turn = access.take_turn(edit tx)
  crews.check_in_path(edit tx, id)
  crews.save_training(edit tx, turn, id, new.training)
  dispatch.review_hazards(edit tx, turn)
  load(edit tx, id)
}
