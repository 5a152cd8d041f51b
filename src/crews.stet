// Looks up crews, and loads and saves their training.
import error
import json { Json }
import sql { Row }
import server/db { Tx }
import ./access { Turn }
import ./hazards { Hazard, Training }

data Course is Row { crew_id: Int, hazard: Hazard }

pub fn load_training(edit tx: Tx) -> Training {
  courses = tx.all<Course>("select * from {access.training()}")
  Set.of(courses.map(course => (course.crew_id, course.hazard)))
}

pub fn save_training(edit tx: Tx, turn: Turn, crew_id: Int, hazards: [Hazard]) {
  tx.execute("delete from {turn.training()} where crew_id = {crew_id}")
  for hazard in Set.of(hazards) {
    tx.execute("insert into {turn.training()} (crew_id, hazard) values ({crew_id}, {hazard})")
  }
}

fn exists(edit tx: Tx, id: Int) -> Bool {
  tx.one<Int>("select id from {access.crews()} where id = {id}") is not none
}

// A missing crew gets 404 if the request's path names it, and 400 if its body does.
pub fn check_in_path(edit tx: Tx, id: Int) {
  if not exists(edit tx, id) { fail error.not_found() }
}

pub fn check_in_body(edit tx: Tx, id: Int) {
  error.check(exists(edit tx, id), "There's no crew {id}.", code: "no_such_crew")
}

// A body that names a crew, or null for none. The field can't be left out.
pub data Choice { crew_id: Int?? }
pub Choice is Json

pub fn Choice.checked(self, edit tx: Tx) -> Int? {
  crew_id = error.check_field("crew_id", @crew_id, "is needed, and may be null")
  if crew_id is some(id) { check_in_body(edit tx, id) }
  crew_id
}
