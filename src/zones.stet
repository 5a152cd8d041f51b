// Loads and saves zones. A zone never changes its shape: a redraw replaces it with new ones.
import error
import json { Json }
import sql { Row }
import server/db { Tx }
import server/row_ids { Id }
import ./access { Turn, Zones }
import ./grid { Patch, Square }
import ./lookups
import ./plots { Plot, State }
import ./workload { Workload }

pub data ZoneRow is Row { id: Id<Zones>, name: Text, crew_id: Int? }

pub fn no_such_zone(status: u16, id: Int) -> error.Error {
  error.new(status, "There's no zone {id}. It may have been redrawn.", code: "no_such_zone")
}

pub fn find(edit tx: Tx, id: Int) -> ZoneRow {
  tx.find<ZoneRow>(access.zones(), id) else fail no_such_zone(404, id)
}

fn find_several(edit tx: Tx, ids: [Int]) -> List<ZoneRow> {
  tx.all<ZoneRow>("select * from {access.zones()} where id {lookups.among(ids)} order by id")
}

// The crew of each of these zones that exists.
pub fn crews_of(edit tx: Tx, ids: [Int]) -> Map<Int, Int?> {
  Map.of(find_several(edit tx, ids), zone => (zone.id.value, zone.crew_id))
}

pub data NewZone { name: Text, crew_id: Int?, patch: Patch }
data Placement is Row { square: Square, zone_id: Int }

// Saves the zones, and returns their ids in the same order. A square that's already on the site
// only changes its zone, so it keeps all that's known about it.
pub fn add(edit tx: Tx, turn: Turn, new: [NewZone]) -> List<Int> {
  (names, crew_ids) = (new.map(zone => copy zone.name), new.map(zone => zone.crew_id))
  ids = tx.execute_all<Int>("""
    insert into {turn.zones()} (name, crew_id)
    select name, crew_id
    from unnest({names}::text[], {crew_ids}::bigint[]) with ordinality as new (name, crew_id, place)
    order by place returning id
    """)
    .sorted()

  var placements = List<Placement>()
  for i, zone in new {
    for square in zone.patch.squares { placements.push(Placement { square, zone_id: ids[i] }) }
  }

  lookups.with_indexes(edit tx, same => {
    _ = same.insert_all(
      turn.squares(),
      placements,
      on_conflict: "(x, y) do update set zone_id = excluded.zone_id",
    )
  })

  ids
}

// Like `add`, for zones that cover the ground of the old ones. Follow it with
// `dispatch.review_zones`, since their reports may belong with other crews now.
pub fn replace(edit tx: Tx, turn: Turn, old_ids: [Int], new: [NewZone]) -> List<Int> {
  ids = add(edit tx, turn, new)
  lookups.with_indexes(edit tx, same => {
    same.execute("delete from {turn.zones()} where id {lookups.among(old_ids)}")
  })

  ids
}

// `squares`, `finished` and `approved` are counts, and `inspections` are those that stand.
pub data Zone {
  id: Id<Zones>,
  name: Text,
  crew_id: Int?,
  state: State,
  squares: Int,
  finished: Int,
  approved: Int,
  minutes_left: Int,
  inspections: List<Int>,
}

pub Zone is Json { writes_null = true }

fn summarize(zone: ZoneRow, its_plots: [Plot], work: Workload) -> Zone {
  Zone {
    id: zone.id,
    name: zone.name,
    crew_id: zone.crew_id,
    state: plots.state_of(its_plots),
    squares: its_plots.size,
    finished: its_plots.count(plot => plot.finished_by is not none),
    approved: its_plots.count(plot => plot.is_approved),
    minutes_left: its_plots.sum(plot => work.minutes_left(plot)),
    inspections: plots.standing_inspections(its_plots).keys().sorted(),
  }
}

fn load_details(edit tx: Tx, rows: [ZoneRow]) -> List<Zone> {
  their_plots = plots.in_zones(edit tx, rows.map(zone => zone.id.value))
  work = workload.of_plots(edit tx, their_plots)
  by_zone = their_plots.group_by(plot => plot.zone_id)
  rows.map(zone => summarize(zone, by_zone[zone.id.value], work))
}

pub fn load(edit tx: Tx, id: Int) -> Zone {
  zone = find(edit tx, id)
  load_details(edit tx, [zone])[0]
}

pub fn load_several(edit tx: Tx, ids: [Int]) -> List<Zone> {
  rows = find_several(edit tx, ids)
  load_details(edit tx, rows)
}

pub fn load_all(edit tx: Tx) -> List<Zone> {
  rows = tx.all<ZoneRow>("select * from {access.zones()} order by id")
  load_details(edit tx, rows)
}
