"""Looks at the server's database through psql, for the scripts beside this file."""
import os
import subprocess
import time

from servers import SIDE

URL = os.environ["DATABASE_URL"]

# A fair request goes over the site a dozen times at most. One that goes over it for each report,
# zone or square is far above this.
MOST_ROWS_READ = 50 * SIDE**2


def sql(statement):
    return subprocess.check_output(["psql", "-XqAt", URL, "-c", statement], text=True).strip()


def stop_autovacuum(*tables):
    """Their statistics then only change when the script says so."""
    for table in tables:
        sql(f"alter table {table} set (autovacuum_enabled = off)")


def rows_read():
    """A connection has only reported all of its work once it has closed."""
    others = """select count(*) from pg_stat_activity
                where datname = current_database() and usename = user and pid <> pg_backend_pid()"""
    for _ in range(300):
        if sql(others) == "0":
            return int(sql("""select (select sum(seq_tup_read) from pg_stat_user_tables)
                                   + (select sum(idx_tup_read) from pg_stat_user_indexes)"""))
        time.sleep(0.1)
    raise TimeoutError("the server's connections didn't close")


def start_afresh(schema):
    """From here on, `sql` and any new server use this schema, which starts empty."""
    print(schema, flush=True)
    sql(f"create schema {schema}")
    os.environ["PGOPTIONS"] = f"-c search_path={schema}"
    os.environ["DATABASE_URL"] = f"{URL}{'&' if '?' in URL else '?'}schema={schema}"
