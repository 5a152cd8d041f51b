// A service for cleaning up a festival site, whose work zones can be redrawn as the work goes on.
// Any number of copies can share the database. NOTES.md has the rules that must always hold.

import cores
import keys
import settings
import system
import server/config
import server/db { Db, Tx }
import server/http
import ./access { Role }
import ./api/accounts
import ./api/assignment
import ./api/crews
import ./api/finishing
import ./api/handovers
import ./api/health
import ./api/inspections
import ./api/progress
import ./api/redraws
import ./api/reports
import ./api/shares
import ./api/site
import ./api/zones
import ./database

// A route that takes a turn reads nothing about the cleanup before that, so it can't save a
// decision that rests on what another request has since changed. One that takes no turn may read
// those tables, but can't write them. The first case is for a transaction that's run again.
claim before access.take_turn(_) inside db.change {
  access.take_turn called
    or (access.site never called
      and access.zones never called
      and access.squares never called
      and access.reports never called
      and access.inspections never called
      and access.crews never called
      and access.training never called)
}

fn add_routes(edit router: http.Router<Text>) {
  accounts.add_routes(edit router)
  crews.add_routes(edit router)
  handovers.add_routes(edit router)
  site.add_routes(edit router)
  zones.add_routes(edit router)
  redraws.add_routes(edit router)
  shares.add_routes(edit router)
  reports.add_routes(edit router)
  assignment.add_routes(edit router)
  finishing.add_routes(edit router)
  inspections.add_routes(edit router)
  progress.add_routes(edit router)
  health.add_routes(edit router)
}

// HOSTS lists the names that the server answers to, and DATABASE_URL names the database.
pub fn main() {
  system.private_file_modes()  // so that this machine's other users can't read what it saves
  host = settings.host("HOST") else "127.0.0.1"
  port = settings.port("PORT") else 8080
  admin_token = Keys.get("ADMIN_TOKEN") else fail config.invalid("ADMIN_TOKEN", "it isn't set")
  if not keys.has_min_size(admin_token, 16) {
    fail config.invalid("ADMIN_TOKEN", "it's under 16 bytes, so it could be guessed")
  }

  // A request may have to look at every square of the site.
  http_config = http.Config { max_body: 65_536, cpu: 5s, staff_role: Int(Role.manager) }

  // Check the settings first, since a migration can't be undone.
  http_config.validate(host)

  // Changes to the cleanup take turns, across all copies of the server (`access.take_turn`). So
  // what a handler has checked is still true when it commits.
  var opened = db.open_from_settings(db.all_read_committed())

  // The library keeps a connection from the writes if it has a second, and /healthz needs that.
  if settings.int("SQL_POOL", min: 1) == 1 { opened.set_max_connections(2) }
  opened.migrate<database.Migrations>()

  // Up to four cores serve requests. They share what's created above, and the database's
  // connections. Each has its own copy of anything that's created inside this call.
  cores.each(config.core_count(port), _ => {
    with Db = opened {
      http.serve(
        host,
        port,
        http_config,
        request => access.sign_in(request, admin_token),
        http.json_errors,
        add_routes,
      )
    }
  })
}
