// These go around the routes, to show that the database would stop one that broke a rule.
import keys
import sql
import server/scenarios
import server/test_db
import ./scenes {
  finish_area, give_zone, hire_crew, lay_out, log, manager, pass, server_keys, with_server,
}

with scenarios, Keys, keys.KeyChecks = server_keys()

// Sends the statements in one transaction. Returns "saved", or the name of the rule that refused
// them, so that one rule can't cover for the loss of another.
fn outcome(statements: [Sql]) -> Text {
  with db.Pool = db.new_pool(), db.Db = test_db.of_scene() {
    db.transaction(
      tx => for statement in statements { tx.execute(db.unchecked(statement)) }
    ) catch e {
      return "{e.detail()}".trim_suffix(")").words().last() else panic("an error has a message")
    }
  }

  "saved"
}

test "the database refuses a write that breaks a rule" {
  with_server(() => {
    (red, _) = (hire_crew("Red", [:gas]), hire_crew("Blue"))
    give_zone(lay_out(2, 1), red)
    _ = finish_area(red, 0, 0, 1, 1)
    _ = log(red.lead, 1, 0, :gas)

    expect outcome(["update square set finished_by = 2 where x = 0"]) == "saved"
    expect outcome(["insert into square (x, y, zone_id) values (0, 0, 1)"]) == "square_pkey"
    expect outcome(["update square set zone_id = null"]) == "zone_id"
    expect outcome(["delete from zone"]) == "square_zone_id_fkey"
    expect outcome(["update report set crew_id = 2"]) == "hazard_crew_is_trained"
    expect outcome(["delete from training"]) == "hazard_crew_is_trained"
    expect outcome(["update square set finished_by = 1 where x = 1"])
      == "open_report_keeps_square_unfinished"
    expect outcome(["update report set x = 0"]) == "open_report_keeps_square_unfinished"
    expect outcome(["update square set is_approved = true"]) == "approval_is_earned"
  })
}

test "a square is approved just if its inspection passed" {
  with_server(() => {
    (zone, red) = (lay_out(2, 1), hire_crew("Red"))
    give_zone(zone, red)
    _ = finish_area(red, 0, 0, 2, 1)
    _ = pass(zone)
    _ = manager().post("/zones/{zone}/inspections", `{"passed":false,"redo":[{"x":1,"y":0}]}`)
    _ = finish_area(red, 1, 0, 1, 1)

    rule = "approval_matches_verdict"
    expect outcome(["update square set is_approved = true where x = 1"]) == rule
    expect outcome(["update square set inspection_id = 2 where x = 0"]) == rule
    expect outcome(["update square set is_approved = false where x = 0"]) == rule
    expect outcome(["update square set inspection_id = 9 where x = 1"]) == rule
    expect outcome(["update inspection set passed = false where id = 1"]) == rule
    expect outcome(["update square set inspection_id = null, is_approved = false"]) == "saved"
  })
}
