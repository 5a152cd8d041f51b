#!/usr/bin/env python3
"""Times redraws of the largest site, with pauses in which Postgres vacuums by itself.

It takes about four minutes, and wants a quiet machine. After `stet build`, run:

    PROGRAM=tmp/main PORT=8080 DATA=$(mktemp -d) kit/bin/with-database slow/back_and_forth.py
"""
import os
import pathlib
import sys
import time

sys.path.append(str(pathlib.Path(__file__).parent.parent / "test"))
from postgres import sql, start_afresh, stop_autovacuum
from servers import call, hire, lay_out_largest_site, redraw_as_tiles, serving, timed, timings

MOST_SECONDS = 3


def there_and_back(zones, side):
    zones = timed(f"zones of {side} by {side}", redraw_as_tiles, zones, side)
    return timed("quarters", redraw_as_tiles, zones, 100)


for side in [2, 1]:
    start_afresh(f"back_and_forth_{side}")
    with serving(1):
        zones = there_and_back([lay_out_largest_site()], side)
        time.sleep(90)
        there_and_back(zones, side)

# Once a connection has sent a statement five times, Postgres may stop planning it for its values.
# That can cost time without reading more rows. Here it always does.
start_afresh("generic_plans")
with serving(1, DATABASE_URL=os.environ["DATABASE_URL"] + "&options=-c%20plan_cache_mode%3Dforce_generic_plan"):
    (red, _), (blue, _) = hire("Red", []), hire("Blue", [])
    site = lay_out_largest_site()
    call("PUT", f"/zones/{site['id']}/crew", {"crew_id": red})
    zones = there_and_back([site], 1)
    stop_autovacuum("zone", "square")
    sql("vacuum analyze zone, square")

    zones = timed("zones of 1 by 1", redraw_as_tiles, zones, 1)
    for path in ["/progress", "/zones", "/crews", "/inspections"]:
        timed(path, call, "GET", path)
    timed("handover", call, "POST", f"/crews/{red}/handover", {"crew_id": blue})
    timed("quarters", redraw_as_tiles, zones, 100)

too_slow = [what for what, seconds in timings if seconds > MOST_SECONDS]
assert not too_slow, too_slow
