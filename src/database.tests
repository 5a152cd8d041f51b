// What the constraints and the steps from server/db_rules refuse. triggers.tests has the rest.
import keys
import sql { Sql }
import server/scenarios
import ./direct_writes { add_zone, outcome }
import ./scenes {
  fail_inspection, finish_area, give_zone, hire_crew, lay_out, log, pass, server_keys, with_server,
}

with scenarios, Keys, keys.KeyChecks = server_keys()

test "the database refuses a write that breaks a rule" {
  with_server(() => {
    (red, _) = (hire_crew("Red", [:gas]), hire_crew("Blue"))
    give_zone(lay_out(2, 1), red)
    _ = finish_area(red, 0, 0, 1, 1)
    _ = log(red.lead, 1, 0, :gas)

    expect outcome(["update square set finished_by = 2 where x = 0"]) == "saved"
    expect outcome(["insert into square (x, y, zone_id) values (0, 0, 1)"]) == "square_pkey"
    expect outcome(["update square set zone_id = null"]) == "zone_id"
    expect outcome(["delete from zone"]) == "square_zone_id_fkey"
    expect outcome(["update report set crew_id = 2"]) == "hazard_crew_is_trained"
    expect outcome(["delete from training"]) == "hazard_crew_is_trained"
    expect outcome(["update square set finished_by = 1 where x = 1"])
      == "open_report_keeps_square_unfinished"
    expect outcome([
      "insert into report (x, y, kind, note, crew_id) values (0, 0, 'litter', '', 1)",
    ]) == "open_report_keeps_square_unfinished"
    expect outcome(["update report set x = 0"]) == "report_is_kept"
    expect outcome(["update square set is_approved = true"]) == "approval_is_earned"
  })
}

test "a square is approved just if its inspection passed" {
  with_server(() => {
    (zone, red) = (lay_out(2, 1), hire_crew("Red"))
    give_zone(zone, red)
    _ = finish_area(red, 0, 0, 2, 1)
    _ = pass(zone)
    _ = fail_inspection(zone, [(1, 0)])
    _ = finish_area(red, 1, 0, 1, 1)

    rule = "approval_matches_verdict"
    expect outcome(["update square set is_approved = true where x = 1"]) == rule
    expect outcome(["update square set inspection_id = 2 where x = 0"]) == rule
    expect outcome(["update square set is_approved = false where x = 0"]) == rule
    expect outcome(["update square set inspection_id = 9 where x = 1"]) == rule
    expect outcome(["update inspection set passed = false where id = 1"]) == "inspection_is_kept"
    expect outcome(["update square set inspection_id = null, is_approved = false"]) == "saved"
  })
}

test "a site is laid out with all of its squares" {
  with_server(() => {
    site: Sql = "insert into site (name, width, height) values ('Meadow', 2, 1)"
    first: Sql = "insert into square (x, y, zone_id) values (0, 0, 9)"
    below: Sql = "insert into square (x, y, zone_id) values (0, 1, 9)"
    beside: Sql = "insert into square (x, y, zone_id) values (1, 0, 9)"
    expect outcome([site, add_zone, first]) == "site_has_all_its_squares"
    expect outcome([site, add_zone, first, below]) == "site_has_all_its_squares"
    expect outcome([site, add_zone, first, beside]) == "saved"
  })
}
