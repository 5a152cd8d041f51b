#!/usr/bin/env python3
"""Runs a morning on the largest site, through two copies of the built server."""
import os
import time
from concurrent.futures import ThreadPoolExecutor

from servers import call, hire, serving

SIDE = 200
REPORTS = int(os.environ.get("REPORTS", 1000))


def timed(what, *request, **options):
    start = time.monotonic()
    reply = call(*request, **options)
    print(f"{time.monotonic() - start:6.2f} s  {what}", flush=True)
    return reply


def redraw(what, old, new):
    body = {"replaces": [zone["id"] for zone in old], "zones": new}
    return timed(what, "POST", "/redraws", body)["zones"]


def morning():
    (red, red_lead), (blue, _) = hire("Red", ["gas"]), hire("Blue", [])
    site = timed("lay out", "POST", "/site", {"name": "Meadow", "width": SIDE, "height": SIDE})
    call("PUT", f"/zones/{site['id']}/crew", {"crew_id": red})
    everywhere = {"x": 0, "y": 0, "width": SIDE, "height": SIDE}
    timed("finish it all", "POST", "/squares/finish", everywhere, token=red_lead)
    timed("pass it all", "POST", f"/zones/{site['id']}/inspections", {"passed": True})
    assert len(timed("list its squares", "GET", f"/zones/{site['id']}/squares")["items"]) == SIDE**2

    # Leads log reports through both servers, while the manager splits the site under them.
    def log(i):
        kind = {"kind": "hazard", "hazard": "gas"} if i % 2 else {"kind": "litter"}
        at = {"x": i % SIDE, "y": i // SIDE % SIDE}
        call("POST", "/reports", at | kind, token=red_lead, server=i % 2)

    with ThreadPoolExecutor(8) as pool:
        start = time.monotonic()
        logged = pool.map(log, range(REPORTS))
        corner = {"name": "Corner", "areas": [{"x": 0, "y": 0, "width": 10, "height": 10}]}
        zones = redraw("split while reports come in", [site], [corner, {"name": "Rest"}])
        list(logged)
        print(f"{time.monotonic() - start:6.2f} s  log {REPORTS} reports")

    timed("change crews", "PUT", f"/zones/{zones[1]['id']}/crew", {"crew_id": blue})
    singles = [{"name": "n" * 100, "areas": [{"x": x, "y": y}]} for y in range(SIDE) for x in range(SIDE)]
    zones = redraw("a zone for each square", zones, singles)
    clean = SIDE**2 - min(REPORTS, SIDE**2)
    assert sum(zone["state"] == "approved" for zone in zones) == clean
    assert len(timed("progress", "GET", "/progress", server=1)["zones"]) == SIDE**2
    assert len(timed("zones", "GET", "/zones")["items"]) == SIDE**2
    assert len(timed("inspections", "GET", "/inspections")["items"][0]["stands_for"]) == clean
    assert sum(timed("map", "GET", "/site")["zone_ids"], []) == [zone["id"] for zone in zones]

    # The landowner keeps looking, through the other server, while the join is saved.
    before = call("GET", "/progress")
    with ThreadPoolExecutor(1) as pool:
        joining = pool.submit(redraw, "join them all", zones, [{"name": "Meadow"}])
        changed = []
        while not joining.done():
            if (progress := call("GET", "/progress", server=1)) != before:
                changed.append(progress)
    [whole] = joining.result()
    after = call("GET", "/progress")
    assert all(progress == after for progress in changed)

    assert (whole["crew_id"], whole["state"], whole["approved"]) == (blue, "in_progress", clean)
    [shown] = after["zones"]
    assert shown["hazards"] == [{"hazard": "gas", "crew": "Red", "count": REPORTS // 2}]
    assert shown["litter_piles"] == REPORTS - REPORTS // 2

    timed("withdraw training", "PUT", f"/crews/{red}/training", {"training": []})
    assert call("GET", "/progress")["hazards_without_crew"] == REPORTS // 2
    redo = [{"x": x, "y": y} for y in range(SIDE) for x in range(SIDE)]
    timed("fail it all", "POST", f"/zones/{whole['id']}/inspections", {"passed": False, "redo": redo})
    assert call("GET", "/progress")["finished"] == 0

    # The longest walk that the database's check of a patch can be given: a zone that winds down the
    # whole site, with a zone in each of its bends.
    bends = [{"x": y // 2 % 2, "y": y, "width": SIDE - 1} for y in range(1, SIDE, 2)]
    drawn = [{"name": "Snake"}] + [{"name": "Bend", "areas": [bend]} for bend in bends]
    assert redraw("a winding zone", [whole], drawn)[0]["squares"] == SIDE**2 // 2 + SIDE // 2


with serving(2):
    morning()
