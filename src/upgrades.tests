// These start today's server on a database that the first release left.
import keys
import sql { Sql }
import server/db { Schema }
import server/scenarios { run_command }
import server/test_db
import ./database
import ./main
import ./scenes { join, manager, server_keys, site_map }

with scenarios, Keys, keys.KeyChecks = server_keys()

// Zone 11 has passed an inspection, and zone 12 has litter.
const morning: Sql = """
  insert into crew (name) values ('Red');
  insert into site (name, width, height) values ('Meadow', 3, 1);
  insert into zone values (11, 'Left', 1), (12, 'Right', 1);
  insert into inspection (zone_id, zone_name, passed, note, inspector_id) values (11, 'Left', true, '', 1);
  insert into square values (0, 0, 11, 1, 1, true), (1, 0, 12, null, null, false), (2, 0, 12, null, null, false);
  insert into report (x, y, kind, note, crew_id) values (2, 0, 'litter', '', 1)
  """

// The first release had the migrations up to "create_inspection". New ones go at the end of the
// list, so this count never changes.
const steps_in_first_release = 11

fn with_first_release(inserts: [Sql], autostart: Bool, scene: fn()) {
  test_db.run(
    main.main,
    database.Migrations.steps[..steps_in_first_release],
    autostart: autostart,
    inserts: inserts,
    scene,
  )
}

test "a morning that the first release began goes on after an upgrade" {
  with_first_release([morning], true, () => {
    expect site_map() == "[[11,12,12]]"
    expect manager().get("/zones/11").text_at("state") == "approved"
    expect manager().get("/reports/1").int_at("minutes") == 10
    expect join([11, 12]).int_at("zones.0.approved") == 1
  })
}

test "the upgrade stops at saved rows that break a rule" {
  damages: List<(Sql, Text)> = [
    ("update inspection set passed = false", "approval_matches_verdict"),
    ("insert into zone values (13, 'Empty', 1)", "zone_has_squares"),
    ("update square set zone_id = 11 where x = 2", "zone_is_one_patch"),
    ("update report set crew_id = null", "report_is_with_zones_crew"),
  ]
  (damage, rule) = damages[each(0..4)]
  with_first_release([morning, damage], false, () => {
    run = run_command("")
    expect run.exit_code == 2 and run.stderr.contains(rule)
  })
}
