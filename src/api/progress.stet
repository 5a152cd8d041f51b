// The landowner's view: what's cleared, and who is handling the rest.
import json { Json }
import sql { Row }
import server/db { Tx }
import server/http
import ../access { Viewer }
import ../hazards { Hazard }
import ../plots { State }
import ../reports
import ../routes
import ../site
import ../zones

pub fn add_routes(edit router: http.Router<Text>) {
  routes.query(edit router, "GET /progress", show_progress)
}

data Progress is Json {
  site: Text,
  squares: Int,
  finished: Int,
  approved: Int,
  minutes_left: Int,
  hazards_without_crew: Int,
  zones: List<ZoneProgress>,
}

data ZoneProgress {
  id: Int,
  name: Text,
  state: State,
  crew: Text?,
  squares: Int,
  finished: Int,
  approved: Int,
  minutes_left: Int,
  litter_piles: Int,
  hazards: List<Hazards>,
}

ZoneProgress is Json { writes_null = true }

// A zone's open hazards of one kind that one crew has, or that are waiting for a crew.
data Hazards { hazard: Hazard, crew: Text?, count: Int }
Hazards is Json { writes_null = true }

data CrewName is Row { id: Int, name: Text }
data OpenReports is Row { zone_id: Int, hazard: Hazard?, crew_id: Int?, count: Int }

fn show_progress(_: Viewer, edit tx: Tx) -> Progress {
  name = site.load(edit tx).name
  crew_names =
    Map.of(tx.all<CrewName>("select * from {access.crews()}"), crew => (crew.id, copy crew.name))
  open = tx.all<OpenReports>("""
    select zone_id, hazard, crew_id, count(*) from {reports.with_zones()} as report
    where status = 'open' group by zone_id, hazard, crew_id order by hazard, crew_id
    """)

  open_by_zone = open.group_by(group => group.zone_id)
  parts = zones.load_all(edit tx)
    .map(zone => describe(zone, open_by_zone.get(zone.id.value) else [], crew_names))

  Progress {
    site: name,
    squares: parts.sum(zone => zone.squares),
    finished: parts.sum(zone => zone.finished),
    approved: parts.sum(zone => zone.approved),
    minutes_left: parts.sum(zone => zone.minutes_left),
    hazards_without_crew: open
      .filter(group => group.hazard is not none and group.crew_id is none)
      .sum(group => group.count),
    zones: parts,
  }
}

fn describe(zone: zones.Zone, open: [OpenReports], crew_names: Map<Int, Text>) -> ZoneProgress {
  var litter_piles = 0, hazards = List<Hazards>()
  for group in open {
    if group.hazard is some(hazard) {
      crew = group.crew_id.map(id => copy crew_names[id])
      hazards.push(Hazards { hazard, crew, count: group.count })
    } else {
      litter_piles += group.count
    }
  }

  ZoneProgress {
    id: zone.id.value,
    name: zone.name,
    state: zone.state,
    crew: zone.crew_id.map(id => copy crew_names[id]),
    squares: zone.squares,
    finished: zone.finished,
    approved: zone.approved,
    minutes_left: zone.minutes_left,
    litter_piles,
    hazards,
  }
}
