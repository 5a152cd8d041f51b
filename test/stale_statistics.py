#!/usr/bin/env python3
"""Checks that a request's work doesn't hang on how fresh Postgres's statistics are.

It counts the rows that Postgres reads, which unlike the time doesn't depend on the machine.
"""
from postgres import MOST_ROWS_READ, rows_read, sql, start_afresh, stop_autovacuum
from servers import SIDE, call, hire, lay_out_largest_site, serving

REPORTS = 300
wasteful = []


def measured(method, path, *rest):
    before = rows_read()
    with serving(1):
        reply = call(method, path, *rest)
    rows = rows_read() - before
    print(f"{rows:14,} rows  {method} {path}", flush=True)
    assert rows > 0, "Postgres isn't counting"
    if rows > MOST_ROWS_READ:
        wasteful.append(f"{method} {path}")
    return reply


def add_reports(count):
    """Half are hazards. They leave the lower half of the site clear."""
    sql(f"""
        insert into report (x, y, kind, hazard, note, crew_id)
        select x, y, (array['litter', 'hazard'])[x % 2 + 1], (array[null, 'gas'])[x % 2 + 1], '', crew_id
        from (select x, y, zone_id from square where y < {SIDE // 2} order by y, x limit {count}) as dirty
        join zone on zone.id = zone_id
        """)


def morning(analyzed):
    """Postgres last looked at the `analyzed` tables when every report was closed, and before any redraw."""
    start_afresh("old_statistics_on_" + "_".join(analyzed))
    with serving(1):
        stop_autovacuum("zone", "square", "report")
        (red, _), (blue, blue_lead) = hire("Red", ["gas"]), hire("Blue", ["gas"])
        zone = lay_out_largest_site()["id"]
        call("PUT", f"/zones/{zone}/crew", {"crew_id": red})
    add_reports(60)
    sql(f"update report set status = 'dismissed', crew_id = null; analyze {', '.join(analyzed)}")
    add_reports(REPORTS)

    # Each redraw gives the squares a zone that the statistics don't know, and makes their table larger.
    for _ in range(4):
        redraw = {"replaces": [zone], "zones": [{"name": "Meadow"}]}
        zone = measured("POST", "/redraws", redraw)["zones"][0]["id"]

    for path in ["/progress", "/site", "/crews", "/zones", f"/zones/{zone}", f"/zones/{zone}/squares", "/inspections"]:
        measured("GET", path)
    for wanted in ["status=open", f"zone_id={zone}", f"zone_id={zone}&status=open&kind=hazard"]:
        assert measured("GET", f"/reports?{wanted}")["items"]
    measured("PUT", f"/zones/{zone}/crew", {"crew_id": blue})
    measured("PUT", f"/crews/{blue}/training", {"training": []})
    measured("POST", "/squares/finish", {"x": 0, "y": SIDE // 2, "width": SIDE, "height": SIDE // 2}, blue_lead)
    report = measured("POST", "/reports", {"x": 0, "y": 0, "kind": "hazard", "hazard": "gas"})["id"]
    measured("PUT", f"/reports/{report}/crew", {"crew_id": red})
    measured("POST", f"/reports/{report}/dismiss")
    measured("POST", f"/zones/{zone}/inspections", {"passed": False, "redo": [{"x": x, "y": 0} for x in range(SIDE)]})

    parts = [{"name": "Part", "crew_id": crew} for crew in [blue, red]]
    for _ in range(2):
        zone = measured("POST", f"/zones/{zone}/share", {"parts": parts})["parts"][0]["zone_id"]
    for training in [[], ["gas"]]:
        measured("PUT", f"/crews/{red}/training", {"training": training})
    assert measured("POST", "/hazards/assign")["assigned"]
    for leaving, successor in [(blue, red), (red, blue)]:
        assert measured("POST", f"/crews/{leaving}/handover", {"crew_id": successor})["report_ids"]


morning(["zone", "square", "report"])
morning(["report"])
assert not wasteful, wasteful
