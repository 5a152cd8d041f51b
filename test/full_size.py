#!/usr/bin/env python3
"""Runs a morning on the largest site, through two copies of the built server."""
import os
import time
from concurrent.futures import ThreadPoolExecutor

from servers import call, hire, serving

SIDE = 200
REPORTS = int(os.environ.get("REPORTS", 1000))


def timed(what, *request, **options):
    start = time.monotonic()
    reply = call(*request, **options)
    print(f"{time.monotonic() - start:6.2f} s  {what}", flush=True)
    return reply


def redraw(what, old, new):
    body = {"replaces": [zone["id"] for zone in old], "zones": new}
    return timed(what, "POST", "/redraws", body)["zones"]


def share(what, zone, crews, preview=False):
    body = {"parts": [{"name": "Part", "crew_id": crew} for crew in crews], "preview": preview}
    parts = timed(what, "POST", f"/zones/{zone['id']}/share", body)["parts"]
    assert [part["crew_id"] for part in parts] == crews
    for count in ["squares", "minutes_left"]:
        assert sum(part[count] for part in parts) == zone[count]
    return parts


def morning():
    (red, red_lead), (blue, _) = hire("Red", ["gas"]), hire("Blue", [])
    site = timed("lay out", "POST", "/site", {"name": "Meadow", "width": SIDE, "height": SIDE})
    call("PUT", f"/zones/{site['id']}/crew", {"crew_id": red})
    everywhere = {"x": 0, "y": 0, "width": SIDE, "height": SIDE}
    timed("finish it all", "POST", "/squares/finish", everywhere, token=red_lead)
    timed("pass it all", "POST", f"/zones/{site['id']}/inspections", {"passed": True})
    assert len(timed("list its squares", "GET", f"/zones/{site['id']}/squares")["items"]) == SIDE**2

    # Leads log reports through both servers, while the manager splits the site under them.
    def log(i):
        kind = {"kind": "hazard", "hazard": "gas"} if i % 2 else {"kind": "litter"}
        at = {"x": i % SIDE, "y": i // SIDE % SIDE}
        call("POST", "/reports", at | kind, token=red_lead, server=i % 2)

    with ThreadPoolExecutor(8) as pool:
        start = time.monotonic()
        logged = pool.map(log, range(REPORTS))
        corner = {"name": "Corner", "areas": [{"x": 0, "y": 0, "width": 10, "height": 10}]}
        zones = redraw("split while reports come in", [site], [corner, {"name": "Rest"}])
        list(logged)
        print(f"{time.monotonic() - start:6.2f} s  log {REPORTS} reports")

    timed("change crews", "PUT", f"/zones/{zones[1]['id']}/crew", {"crew_id": blue})
    singles = [{"name": "n" * 100, "areas": [{"x": x, "y": y}]} for y in range(SIDE) for x in range(SIDE)]
    zones = redraw("a zone for each square", zones, singles)
    clean = SIDE**2 - min(REPORTS, SIDE**2)
    assert sum(zone["state"] == "approved" for zone in zones) == clean
    assert len(timed("progress", "GET", "/progress", server=1)["zones"]) == SIDE**2
    assert len(timed("zones", "GET", "/zones")["items"]) == SIDE**2
    assert len(timed("inspections", "GET", "/inspections")["items"][0]["stands_for"]) == clean
    assert sum(timed("map", "GET", "/site")["zone_ids"], []) == [zone["id"] for zone in zones]

    # The landowner keeps looking, through the other server, while the join is saved.
    before = call("GET", "/progress")
    with ThreadPoolExecutor(1) as pool:
        joining = pool.submit(redraw, "join them all", zones, [{"name": "Meadow"}])
        changed = []
        while not joining.done():
            if (progress := call("GET", "/progress", server=1)) != before:
                changed.append(progress)
    [whole] = joining.result()
    after = call("GET", "/progress")
    assert all(progress == after for progress in changed)

    assert (whole["crew_id"], whole["state"], whole["approved"]) == (blue, "in_progress", clean)
    [shown] = after["zones"]
    assert shown["hazards"] == [{"hazard": "gas", "crew": "Red", "count": REPORTS // 2}]
    assert shown["litter_piles"] == REPORTS - REPORTS // 2

    timed("withdraw training", "PUT", f"/crews/{red}/training", {"training": []})
    assert call("GET", "/progress")["hazards_without_crew"] == REPORTS // 2
    redo = [{"x": x, "y": y} for y in range(SIDE) for x in range(SIDE)]
    timed("fail it all", "POST", f"/zones/{whole['id']}/inspections", {"passed": False, "redo": redo})
    assert call("GET", "/progress")["finished"] == 0

    # The longest walk that the database's check of a patch can be given: a zone that winds down the
    # whole site, with a zone in each of its bends.
    bends = [{"x": y // 2 % 2, "y": y, "width": SIDE - 1} for y in range(1, SIDE, 2)]
    drawn = [{"name": "Snake"}] + [{"name": "Bend", "areas": [bend]} for bend in bends]
    assert redraw("a winding zone", [whole], drawn)[0]["squares"] == SIDE**2 // 2 + SIDE // 2


def sharing():
    def redraw_all(what, new):
        return redraw(what, call("GET", "/zones")["items"], new)[0]

    crews = [hire(f"Crew {i}", [])[0] for i in range(20)]
    snake = call("GET", "/zones")["items"][0]
    share("share the winding zone", snake, crews)

    # Nearly every cut across a spiral leaves it in pieces, so each has to be ruled out.
    ground, x, y = {(0, 0)}, 0, 0
    for turn, length in enumerate([SIDE - 1] + [n for n in range(SIDE - 1, 1, -2) for _ in "xy"]):
        dx, dy = [(1, 0), (0, 1), (-1, 0), (0, -1)][turn % 4]
        for _ in range(length):
            x, y = x + dx, y + dy
            ground.add((x, y))
    drawn = [{"name": "Spiral", "areas": [{"x": x, "y": y} for x, y in ground]}, {"name": "Between"}]
    share("share a spiral", redraw_all("a spiral zone", drawn), crews[:2])

    whole = redraw_all("join them again", [{"name": "Meadow"}])
    previewed = share("preview a share of it all", whole, crews, preview=True)
    parts = share("share it all", whole, crews)
    assert [part | {"zone_id": None} for part in parts] == previewed

    for crew in range(20):
        hire(f"Gas {crew}", ["gas"])
    outcome = timed("assign hazards", "POST", "/hazards/assign")
    assert (len(outcome["assigned"]), outcome["waiting"]) == (REPORTS // 2, [])
    minutes = [crew["minutes_left"] for crew in timed("crews", "GET", "/crews")["items"]]
    assert sum(minutes) == whole["minutes_left"]
    assert max(minutes[-20:]) - min(minutes[-20:]) <= 10


def handovers():
    def hand_over(what, leaving, successor):
        return timed(what, "POST", f"/crews/{leaving}/handover", {"crew_id": successor})

    (early, _), (late, _), (night, _) = hire("Early", ["gas"]), hire("Late", ["gas"]), hire("Night", [])
    [whole] = redraw("join the parts", call("GET", "/zones")["items"], [{"name": "Meadow"}])
    timed("give it to one crew", "PUT", f"/zones/{whole['id']}/crew", {"crew_id": early})
    all_passed = {"report_ids": list(range(1, REPORTS + 1)), "waiting": []}
    assert hand_over("hand over one zone", early, late) == {"zone_ids": [whole["id"]]} | all_passed

    singles = [{"name": "Square", "areas": [{"x": x, "y": y}]} for y in range(SIDE) for x in range(SIDE)]
    zone_ids = [zone["id"] for zone in redraw("a zone for each square again", [whole], singles)]
    assert hand_over("hand over every zone", late, early) == {"zone_ids": zone_ids} | all_passed

    passed = hand_over("hand over to an untrained crew", early, night)
    assert (passed["zone_ids"], len(passed["report_ids"])) == (zone_ids, REPORTS - REPORTS // 2)
    assert passed["waiting"] == sorted(set(all_passed["report_ids"]) - set(passed["report_ids"]))
    progress = call("GET", "/progress", server=1)
    assert (progress["hazards_without_crew"], progress["minutes_left"]) == (REPORTS // 2, whole["minutes_left"])
    assert call("GET", f"/reports?crew_id={early}")["items"] == []


with serving(2):
    morning()
    sharing()
    handovers()
