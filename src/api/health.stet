// The route that tells a monitor whether the database can be reached.
import tasks
import server/db
import server/http

pub fn add_routes(edit router: http.Router<Text>) { router.health("/healthz", is_database_up) }

// Giving up on a statement takes a second or so more, and a monitor has to know within ten.
const time_limit = 3s

// A statement outside a transaction doesn't queue for a connection behind writes that are waiting.
fn is_database_up() -> Bool {
  _ = tasks.limit_waits(time_limit, () => db.one<Int>("select 1")) catch _ { return false }
  true
}
