// These go around the routes, to show that the database would stop one that broke a rule.
import keys
import sql
import server/scenarios
import server/test_db
import ./scenes { finish_area, give_zone, hire_crew, lay_out, log, server_keys, with_server }

with scenarios, Keys, keys.KeyChecks = server_keys()

fn is_refused(statement: Sql) -> Bool {
  with db.Pool = db.new_pool(), db.Db = test_db.of_scene() {
    db.transaction(tx => tx.execute(db.unchecked(statement))) catch _ { return true }
  }

  false
}

test "the database refuses a write that breaks a rule" {
  with_server(() => {
    (red, _) = (hire_crew("Red", [:gas]), hire_crew("Blue"))
    give_zone(lay_out(2, 1), red)
    _ = finish_area(red, 0, 0, 1, 1)
    _ = log(red.lead, 1, 0, :gas)

    expect not is_refused("update square set finished_by = 2 where x = 0")
    expect is_refused("insert into square (x, y, zone_id) values (0, 0, 1)")
    expect is_refused("update square set zone_id = null")
    expect is_refused("delete from zone")
    expect is_refused("update report set crew_id = 2")
    expect is_refused("delete from training")
    expect is_refused("update square set finished_by = 1 where x = 1")
    expect is_refused("update report set x = 0")
    expect is_refused("update square set is_approved = true")
  })
}
