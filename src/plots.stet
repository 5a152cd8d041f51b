// A plot is a square together with what's known about it.
import json { Json }
import sql { Row }
import ./grid { Coordinate, Square }

pub data Plot { x: Coordinate, y: Coordinate, zone_id: Int, finished_by: Int? }
pub Plot is Json { writes_null = true }
pub Plot is Row

pub fn Plot.square(self) -> Square { Square { x: @x, y: @y } }
