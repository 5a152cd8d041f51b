#!/usr/bin/env python3
"""Checks that a request's work doesn't hang on how fresh Postgres's statistics are.

It counts the rows that Postgres reads, which unlike the time doesn't depend on the machine.
"""
import os
import subprocess
import time

from servers import call, hire, serving

SIDE = 200
URL = os.environ["DATABASE_URL"]

# A fair request goes over the site a few times. One that goes over it for each report is far above this.
MOST_ROWS_READ = 50 * SIDE**2


def sql(statement):
    return subprocess.check_output(["psql", "-XqAt", URL, "-c", statement], text=True).strip()


def rows_read():
    """A connection has only reported all of its work once it has closed."""
    others = """select count(*) from pg_stat_activity
                where datname = current_database() and usename = user and pid <> pg_backend_pid()"""
    for _ in range(300):
        if sql(others) == "0":
            return int(sql("""select (select sum(seq_tup_read) from pg_stat_user_tables)
                                   + (select sum(idx_tup_read) from pg_stat_user_indexes)"""))
        time.sleep(0.1)
    raise TimeoutError("the server's connections didn't close")


def measured(*request):
    before = rows_read()
    with serving(1):
        reply = call(*request)
    rows = rows_read() - before
    print(f"{rows:12,} rows  {request[0]} {request[1]}", flush=True)
    assert rows <= MOST_ROWS_READ
    return reply


def log_litter(count):
    return [call("POST", "/reports", {"x": i % SIDE, "y": i // SIDE, "kind": "litter"}) for i in range(count)]


# Postgres last looked when every report was closed, and before the redraw.
with serving(1):
    for table in ["zone", "square", "report"]:
        sql(f"alter table {table} set (autovacuum_enabled = off)")
    crew, _ = hire("Red", [])
    site = call("POST", "/site", {"name": "Meadow", "width": SIDE, "height": SIDE})
    for report in log_litter(60):
        call("POST", f"/reports/{report['id']}/dismiss")
    sql("analyze zone, square, report")
    log_litter(300)
    [zone] = call("POST", "/redraws", {"replaces": [site["id"]], "zones": [{"name": "Meadow"}]})["zones"]

measured("PUT", f"/zones/{zone['id']}/crew", {"crew_id": crew})
