// What the triggers refuse. upgrades.tests adds them to a database that's in use.
import keys
import sql { Sql }
import tasks
import server/scenarios
import server/test_db
import ./direct_writes { add_zone, outcome }
import ./scenes {
  finish_area, give_zone, hire_crew, lay_out, log, manager, pass, server_keys, site_map,
  split_columns, with_server,
}

with scenarios, Keys, keys.KeyChecks = server_keys()

// Zones 2 and 3 are the halves of a strip of four squares. Crew 1 has finished both, and zone 2 has
// passed inspection 1.
fn with_halves(scene: fn()) {
  with_server(() => {
    (whole, red, _) = (lay_out(4, 1), hire_crew("Red"), hire_crew("Blue"))
    give_zone(whole, red)
    _ = finish_area(red, 0, 0, 4, 1)
    _ = pass(split_columns(whole, 0, 2, 1).0)
    scene()
  })
}

const drop_right: Sql = "delete from zone where id = 3"
const move_right: Sql = "update square set zone_id = 9 where x >= 2"

test "a zone that isn't replaced neither gains nor loses a square" {
  with_halves(() => {
    rule = "zone_keeps_its_shape"
    expect outcome(["update square set zone_id = 2 where x >= 2", drop_right]) == rule
    expect outcome(["insert into square (x, y, zone_id) values (0, 1, 2)"]) == rule
    expect outcome([add_zone, "update square set zone_id = 9 where x >= 1", drop_right]) == rule

    expect outcome([add_zone, move_right, drop_right]) == "saved"
    expect site_map() == "[[2,2,9,9]]" and test_db.rows("select * from zone_change").is_empty()
  })
}

test "a redraw can't change approval, finished work or another zone, before or after it moves squares" {
  with_halves(() => {
    rule = "redraw_only_moves_squares"
    extras: List<Sql> = [
      "update square set inspection_id = null, is_approved = false where x = 0",
      "update square set finished_by = null where x = 3",
      "update square set finished_by = 2 where x = 3",
      "update square set inspection_id = 1, is_approved = true where x >= 2",
      "update zone set crew_id = 2 where id = 2",
    ]
    for extra in extras {
      expect outcome([extra, add_zone, move_right, drop_right]) == rule
      expect outcome([add_zone, move_right, drop_right, extra]) == rule
    }

    in_one_go: Sql = "update square set zone_id = 9, finished_by = null where x >= 2"
    expect outcome([add_zone, in_one_go, drop_right]) == rule

    // Without the redraw, and in this order, each is a fair change.
    for extra in extras { expect outcome([extra]) == "saved" }
  })
}

// Replaces every zone of a site that's three squares wide. The picture has a digit for each square.
fn redraw_as(picture: Str) -> Text {
  last = manager().get("/zones").int_at("items.0.id") + 10
  zone_id: Sql = "{last} + substr({picture}, y * 4 + x + 1, 1)::int"
  outcome([
    "insert into zone (id, name) select distinct {zone_id}, 'New' from square",
    "update square set zone_id = {zone_id}",
    "delete from zone where id <= {last}",
  ])
}

test "a zone is one connected patch" {
  with_server(() => {
    _ = lay_out(3, 3)
    expect outcome([add_zone]) == "zone_has_squares"

    in_pieces = ["121 121 121", "111 222 111", "122 212 222", "112 221 331", "122 222 221"]
    for picture in in_pieces { expect redraw_as(picture) == "zone_is_one_patch" }
    for picture in ["111 121 111", "121 121 111", "112 212 222", "211 221 111", "123 456 789"] {
      expect redraw_as(picture) == "saved"
    }
  })
}

const misplaced: Str = "report_is_with_zones_crew"

test "open litter is with its zone's crew, whichever of them changes" {
  with_halves(() => {
    _ = log(manager(), 3, 0)
    expect outcome(["update report set crew_id = 2"]) == misplaced
    expect outcome(["update report set crew_id = null"]) == misplaced
    expect outcome(["update report set crew_id = 2, is_hand_picked = true"]) == misplaced
    expect outcome(["insert into report (x, y, kind, note) values (3, 0, 'litter', '')"])
      == misplaced
    expect outcome(["update zone set crew_id = 2 where id = 3"]) == misplaced
    expect outcome(["update zone set crew_id = null where id = 3"]) == misplaced
    expect outcome([add_zone, move_right, drop_right]) == misplaced

    expect outcome(["update zone set crew_id = 2 where id = 2"]) == "saved"
    expect outcome([add_zone, move_right, drop_right, "update report set crew_id = null"])
      == "saved"
  })
}

test "a hazard that isn't hand-picked is with its zone's crew, if that's trained" {
  with_halves(() => {
    _ = log(manager(), 3, 0, :gas)
    expect outcome(["insert into training values (2, 'gas'), (1, 'sharps')"]) == "saved"
    expect outcome(["update zone set crew_id = 2 where id = 3"]) == misplaced
    expect outcome(["update report set crew_id = 2"]) == "saved"

    train_red: Sql = "insert into training values (1, 'gas')"
    expect outcome([train_red]) == misplaced
    expect outcome([train_red, "update report set is_hand_picked = true"]) == "saved"
    expect outcome(["update report set is_hand_picked = false"]) == misplaced
  })
}

test "two writes that take no turn can't leave litter with the wrong crew between them" {
  with_halves(() => {
    expect outcome(["update square set finished_by = null where x = 3"]) == "saved"
    writes: List<Sql> = [
      "insert into report (x, y, kind, note, crew_id) values (3, 0, 'litter', '', 1)",
      "update zone set crew_id = 2 where id = 3",
    ]

    outcomes = tasks.map_index(2, i => outcome([writes[i]], lingers: true))
    expect outcomes.sorted() == [misplaced, "saved"]
  })
}

test "no square, report or inspection is lost" {
  with_halves(() => {
    _ = log(manager(), 3, 0, :gas)
    expect outcome(["delete from square where x = 2"]) == "square_is_kept"
    expect outcome(["update square set y = 1 where x = 0"]) == "square_is_kept"
    expect outcome(["update site set width = 5"]) == "site_is_kept"
    expect outcome(["delete from site"]) == "site_is_kept"
    expect outcome(["delete from report"]) == "report_is_kept"
    expect outcome(["truncate report"]) == "report_is_kept"
    expect outcome(["update report set kind = 'litter', hazard = null"]) == "report_is_kept"
    expect outcome(["delete from inspection"]) == "inspection_is_kept"
  })
}
