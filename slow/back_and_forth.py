#!/usr/bin/env python3
"""Times redraws of the largest site, with pauses in which Postgres vacuums by itself.

It takes about four minutes, and wants a quiet machine. After `stet build`, run:

    PROGRAM=tmp/main PORT=8080 DATA=$(mktemp -d) kit/bin/with-database slow/back_and_forth.py
"""
import pathlib
import sys
import time

sys.path.append(str(pathlib.Path(__file__).parent.parent / "test"))
from postgres import start_afresh
from servers import call, redraw_as_tiles, serving

MOST_SECONDS = 3
too_slow = []


def timed(what, request, *arguments):
    start = time.monotonic()
    reply = request(*arguments)
    seconds = time.monotonic() - start
    print(f"{seconds:6.2f} s  {what}", flush=True)
    if seconds > MOST_SECONDS:
        too_slow.append(what)
    return reply


def there_and_back(zones, side):
    zones = timed(f"zones of {side} by {side}", redraw_as_tiles, zones, side)
    return timed("quarters", redraw_as_tiles, zones, 100)


for side in [2, 1]:
    start_afresh(f"back_and_forth_{side}")
    with serving(1):
        zones = there_and_back([call("POST", "/site", {"name": "Meadow", "width": 200, "height": 200})], side)
        time.sleep(90)
        there_and_back(zones, side)

assert not too_slow, too_slow
