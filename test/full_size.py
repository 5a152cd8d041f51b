#!/usr/bin/env python3
"""Runs a morning on the largest site, through two copies of the built server.

Its three parts share one database, so that each meets the tables as a long morning leaves them.
What a part needs of the earlier ones is passed to it.
"""
import os
import time
from concurrent.futures import ThreadPoolExecutor
from typing import NamedTuple

from servers import SIDE, call, hire, lay_out_largest_site, serving, timed

REPORTS = int(os.environ.get("REPORTS", 1000))


class Reports(NamedTuple):
    """The ids of the reports that the morning logs, in rising order. They all stay open."""
    litter: list
    gas: list


def redraw(what, old, new):
    body = {"replaces": [zone["id"] for zone in old], "zones": new}
    return timed(what, call, "POST", "/redraws", body)["zones"]


def redraw_all(what, new):
    """Replaces whatever zones there are, and returns the first new one."""
    return redraw(what, call("GET", "/zones")["items"], new)[0]


def share(what, zone, crews, preview=False):
    body = {"parts": [{"name": "Part", "crew_id": crew} for crew in crews], "preview": preview}
    parts = timed(what, call, "POST", f"/zones/{zone['id']}/share", body)["parts"]
    assert [part["crew_id"] for part in parts] == crews
    for count in ["squares", "minutes_left"]:
        assert sum(part[count] for part in parts) == zone[count]
    return parts


def morning():
    """Starts with no site. Returns a winding zone, and the reports, whose gas has no crew."""
    (red, red_lead), (blue, _) = hire("Red", ["gas"]), hire("Blue", [])
    site = timed("lay out", lay_out_largest_site)
    call("PUT", f"/zones/{site['id']}/crew", {"crew_id": red})
    everywhere = {"x": 0, "y": 0, "width": SIDE, "height": SIDE}
    timed("finish it all", call, "POST", "/squares/finish", everywhere, token=red_lead)
    timed("pass it all", call, "POST", f"/zones/{site['id']}/inspections", {"passed": True})
    assert len(timed("list its squares", call, "GET", f"/zones/{site['id']}/squares")["items"]) == SIDE**2

    # Leads log reports through both servers, while the manager splits the site under them.
    def log(i):
        kind = {"kind": "hazard", "hazard": "gas"} if i % 2 else {"kind": "litter"}
        at = {"x": i % SIDE, "y": i // SIDE % SIDE}
        return call("POST", "/reports", at | kind, token=red_lead, server=i % 2)["id"]

    with ThreadPoolExecutor(8) as pool:
        start = time.monotonic()
        logged = pool.map(log, range(REPORTS))
        corner = {"name": "Corner", "areas": [{"x": 0, "y": 0, "width": 10, "height": 10}]}
        zones = redraw("split while reports come in", [site], [corner, {"name": "Rest"}])
        ids = list(logged)
        print(f"{time.monotonic() - start:6.2f} s  log {REPORTS} reports")
    assert sorted(ids) == list(range(1, REPORTS + 1))
    reports = Reports(litter=sorted(ids[0::2]), gas=sorted(ids[1::2]))

    timed("change crews", call, "PUT", f"/zones/{zones[1]['id']}/crew", {"crew_id": blue})
    singles = [{"name": "n" * 100, "areas": [{"x": x, "y": y}]} for y in range(SIDE) for x in range(SIDE)]
    zones = redraw("a zone for each square", zones, singles)
    clean = SIDE**2 - min(REPORTS, SIDE**2)
    assert sum(zone["state"] == "approved" for zone in zones) == clean
    assert len(timed("progress", call, "GET", "/progress", server=1)["zones"]) == SIDE**2
    assert len(timed("zones", call, "GET", "/zones")["items"]) == SIDE**2
    assert len(timed("inspections", call, "GET", "/inspections")["items"][0]["stands_for"]) == clean
    assert sum(timed("map", call, "GET", "/site")["zone_ids"], []) == [zone["id"] for zone in zones]

    # The landowner keeps looking, through the other server, while the join is saved.
    before = call("GET", "/progress")
    with ThreadPoolExecutor(1) as pool:
        joining = pool.submit(redraw, "join them all", zones, [{"name": "Meadow"}])
        changed = []
        while not joining.done():
            if (progress := call("GET", "/progress", server=1)) != before:
                changed.append(progress)
    [whole] = joining.result()
    after = call("GET", "/progress")
    assert all(progress == after for progress in changed)

    assert (whole["crew_id"], whole["state"], whole["approved"]) == (blue, "in_progress", clean)
    [shown] = after["zones"]
    assert shown["hazards"] == [{"hazard": "gas", "crew": "Red", "count": REPORTS // 2}]
    assert shown["litter_piles"] == REPORTS - REPORTS // 2

    timed("withdraw training", call, "PUT", f"/crews/{red}/training", {"training": []})
    assert call("GET", "/progress")["hazards_without_crew"] == REPORTS // 2
    redo = [{"x": x, "y": y} for y in range(SIDE) for x in range(SIDE)]
    timed("fail it all", call, "POST", f"/zones/{whole['id']}/inspections", {"passed": False, "redo": redo})
    assert call("GET", "/progress")["finished"] == 0

    # The longest walk that the database's check of a patch can be given: a zone that winds down the
    # whole site, with a zone in each of its bends.
    bends = [{"x": y // 2 % 2, "y": y, "width": SIDE - 1} for y in range(1, SIDE, 2)]
    drawn = [{"name": "Snake"}] + [{"name": "Bend", "areas": [bend]} for bend in bends]
    zones = redraw("a winding zone", [whole], drawn)
    assert zones[0]["squares"] == SIDE**2 // 2 + SIDE // 2
    return zones[0], reports


def sharing(snake, waiting):
    """Shares `snake` and two more zones, and then assigns the `waiting` gas, which no crew is trained for yet."""
    crews = [hire(f"Crew {i}", [])[0] for i in range(20)]
    share("share the winding zone", snake, crews)

    # Nearly every cut across a spiral leaves it in pieces, so each has to be ruled out.
    ground, x, y = {(0, 0)}, 0, 0
    for turn, length in enumerate([SIDE - 1] + [n for n in range(SIDE - 1, 1, -2) for _ in "xy"]):
        dx, dy = [(1, 0), (0, 1), (-1, 0), (0, -1)][turn % 4]
        for _ in range(length):
            x, y = x + dx, y + dy
            ground.add((x, y))
    drawn = [{"name": "Spiral", "areas": [{"x": x, "y": y} for x, y in ground]}, {"name": "Between"}]
    share("share a spiral", redraw_all("a spiral zone", drawn), crews[:2])

    whole = redraw_all("join them again", [{"name": "Meadow"}])
    previewed = share("preview a share of it all", whole, crews, preview=True)
    parts = share("share it all", whole, crews)
    assert [part | {"zone_id": None} for part in parts] == previewed

    for crew in range(20):
        hire(f"Gas {crew}", ["gas"])
    outcome = timed("assign hazards", call, "POST", "/hazards/assign")
    assert ([each["report_id"] for each in outcome["assigned"]], outcome["waiting"]) == (waiting, [])
    minutes = [crew["minutes_left"] for crew in timed("crews", call, "GET", "/crews")["items"]]
    assert sum(minutes) == whole["minutes_left"]
    assert max(minutes[-20:]) - min(minutes[-20:]) <= 10


def handovers(reports):
    """Gives one crew the whole site, and with it these reports, none of which is hand-picked."""
    def hand_over(what, leaving, successor):
        return timed(what, call, "POST", f"/crews/{leaving}/handover", {"crew_id": successor})

    (early, _), (late, _), (night, _) = hire("Early", ["gas"]), hire("Late", ["gas"]), hire("Night", [])
    whole = redraw_all("join the parts", [{"name": "Meadow"}])
    timed("give it to one crew", call, "PUT", f"/zones/{whole['id']}/crew", {"crew_id": early})
    all_passed = {"report_ids": sorted(reports.litter + reports.gas), "waiting": []}
    assert hand_over("hand over one zone", early, late) == {"zone_ids": [whole["id"]]} | all_passed

    singles = [{"name": "Square", "areas": [{"x": x, "y": y}]} for y in range(SIDE) for x in range(SIDE)]
    zone_ids = [zone["id"] for zone in redraw("a zone for each square again", [whole], singles)]
    assert hand_over("hand over every zone", late, early) == {"zone_ids": zone_ids} | all_passed

    passed = hand_over("hand over to an untrained crew", early, night)
    assert passed == {"zone_ids": zone_ids, "report_ids": reports.litter, "waiting": reports.gas}
    progress = call("GET", "/progress", server=1)
    assert (progress["hazards_without_crew"], progress["minutes_left"]) == (len(reports.gas), whole["minutes_left"])
    assert call("GET", f"/reports?crew_id={early}")["items"] == []


with serving(2):
    snake, reports = morning()
    sharing(snake, waiting=reports.gas)
    handovers(reports)
