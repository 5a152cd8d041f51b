// Litter piles and hazards, as they're saved. A report belongs to a square, and its zone is never
// stored, so it's in the right one after any redraw.
import json { Json }
import sql { Row }
import server/row_ids { Id }
import ./access { Reports }
import ./hazards { Hazard }

pub type Kind = litter | hazard
pub Kind is Row

pub type Status = open | cleared | dismissed
pub Status is Row

// `crew_id` is who has an open report, and `cleared_by` is the crew that dealt with it.
pub data Report is Row {
  id: Id<Reports>,
  x: Int,
  y: Int,
  zone_id: Int,
  kind: Kind,
  hazard: Hazard?,
  note: Text,
  minutes: Int,
  status: Status,
  crew_id: Int?,
  is_hand_picked: Bool = false,
  cleared_by: Int?,
  reported_at: Moment,
}

pub Report is Json {
  writes_null = true
  skip is_hand_picked
}

pub Report is row_ids.Searchable

// Use this in place of a join with the squares. Postgres takes a zone that's newer than its
// statistics to be tiny, so in a join it may search the whole zone for each report.
pub fn with_zones() -> sql.Rows<Report> {
  """
    select report.*,
      (select zone_id from {access.squares()} where square.x = report.x and square.y = report.y) as zone_id
    from {access.reports()}
    """
}
