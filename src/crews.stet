// The routes for crews.
import error
import json { Json }
import sql { Row }
import server/db { Page, Tx }
import server/http { Created }
import server/row_ids { Id }
import server/verbs { Verbs }
import ./access { Crews, Manager, Viewer }
import ./inputs { Name, Paging }

pub fn add_routes(edit router: http.Router<Text>) {
  router.read("GET /crews", list_crews)
  router.change("POST /crews", add_crew)
}

data Crew is Json, Row { id: Id<Crews>, name: Text }

fn list_crews(_: Viewer, paging: Paging) -> Page<Crew> {
  db.page<Crew>(access.crews(), "id", paging.page())
}

data NewCrew is Json { name: Name }

fn add_crew(manager: Manager, edit tx: Tx, new: NewCrew) -> Created<Crew> {
  Created(
    tx.execute_one<Crew>("""
      insert into {access.crews_to_add(manager)} (name) values ({new.name})
      on conflict (name) do nothing returning *
      """)
      else fail error.conflict("Another crew has that name.", code: "name_taken")
  )
}

// For a crew that a request's body names.
pub fn check_exists(edit tx: Tx, id: Int) {
  found = tx.one<Int>("select id from {access.crews()} where id = {id}")
  error.check(found is not none, "There's no crew {id}.", code: "no_such_crew")
}

// A body that names a crew, or null for none. The field can't be left out.
pub data Choice { crew_id: Int?? }
pub Choice is Json

pub fn Choice.checked(self, edit tx: Tx) -> Int? {
  crew_id = error.check_field("crew_id", @crew_id, "is needed, and may be null")
  if crew_id is some(id) { check_exists(edit tx, id) }
  crew_id
}
