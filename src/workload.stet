// Counts the minutes of work that are left. They're never stored, so they can't be out of date.
//
// No statement here joins two tables, since Postgres plans that badly for a new zone.
import sql { Row }
import server/db { Tx }
import ./access
import ./grid { Square }
import ./lookups
import ./plots { Plot }
import ./reports

const minutes_per_square = 5

// The minutes of a square's open reports.
data Reported is Row { square: Square, litter: Int, hazards: Int }

// It only knows about the plots that it was loaded for.
pub type Workload { reported: Map<Square, Reported> = Map() }

pub fn of_plots(edit tx: Tx, plots: [Plot]) -> Workload {
  if plots.is_empty() { return Workload {} }
  area = grid.bounds(plots.map(plot => plot.square()))
  found = tx.all<Reported>("""
    select x, y,
      sum(case when hazard is null then minutes else 0 end) as litter,
      sum(case when hazard is null then 0 else minutes end) as hazards
    from {access.reports().where(area.condition<access.Reports>())}
    where status = 'open' group by x, y
    """)
  Workload { reported: Map.of(found, reported => (reported.square, reported)) }
}

pub fn Workload.minutes_left(self, plot: Plot) -> Int {
  @minutes_without_hazards(plot) + (@reported.get(plot.square())?.hazards else 0)
}

pub fn Workload.minutes_without_hazards(self, plot: Plot) -> Int {
  litter = @reported.get(plot.square())?.litter else 0
  if plot.finished_by is none { minutes_per_square + litter } else { litter }
}

data CrewZone is Row { id: Int, crew_id: Int }
data Total is Row { id: Int, total: Int }

// Returns each crew's minutes: its zones' unfinished squares, and the open reports that it has.
// What lies in `except_zone` is left out.
pub fn of_crews(edit tx: Tx, crew_ids: [Int], except_zone: Int? = none) -> Map<Int, Int> {
  zones = tx.all<CrewZone>("""
    select id, crew_id from {access.zones()}
    where crew_id = any({crew_ids}) and id is distinct from {except_zone}
    """)
  zone_crews = Map.of(zones, zone => (zone.id, zone.crew_id))
  unfinished = tx.all<Total>("""
    select zone_id as id, count(*) as total from {access.squares()}
    where finished_by is null and zone_id {lookups.among(zone_crews.keys())} group by zone_id
    """)

  var counted = reports.with_zones()
  if except_zone is some(id) { counted = counted.where("zone_id <> {id}") }
  held = tx.all<Total>("""
    select crew_id as id, sum(minutes) as total from {counted} as report
    where status = 'open' and crew_id = any({crew_ids}) group by crew_id
    """)

  var minutes = Map.of(crew_ids, id => (id, 0))
  for zone in unfinished {
    minutes[zone_crews[zone.id]] += zone.total * minutes_per_square
  }

  for crew in held { minutes[crew.id] += crew.total }
  minutes
}
