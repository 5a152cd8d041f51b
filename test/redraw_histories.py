#!/usr/bin/env python3
"""Checks that a redraw's work doesn't hang on the redraws that came before.

Those leave dead rows in Postgres's tables, and statistics that don't suit the next redraw. Like
stale_statistics.py, this counts the rows that Postgres reads.
"""
import itertools

from postgres import MOST_ROWS_READ, rows_read, sql, start_afresh, stop_autovacuum
from servers import lay_out_largest_site, redraw_as_tiles, serving

# The sides of the zones in the earlier redraws, and what Postgres did in the pause after them.
EARLIER_SIDES = {"few": [100], "many": [4], "many_then_few": [4, 100]}
PAUSES = {"analyzed": "analyze", "vacuumed": "vacuum analyze"}
LATER_SIDES = [4, 100]

wasteful = []
for earlier, pause in itertools.product(EARLIER_SIDES, PAUSES):
    name = f"{earlier}_{pause}"
    start_afresh(name)
    with serving(1):
        stop_autovacuum("zone", "square")
        zones = [lay_out_largest_site()]
        for side in EARLIER_SIDES[earlier]:
            zones = redraw_as_tiles(zones, side)
    sql(f"{PAUSES[pause]} zone, square, zone_change")

    before = rows_read()
    with serving(1):
        for side in LATER_SIDES:
            zones = redraw_as_tiles(zones, side)
    rows = (rows_read() - before) // len(LATER_SIDES)
    print(f"{rows:14,} rows for each redraw", flush=True)
    assert rows > 0, "Postgres isn't counting"
    if rows > MOST_ROWS_READ:
        wasteful.append(name)

assert not wasteful, wasteful
