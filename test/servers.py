"""Starts the built server and calls it, for the scripts beside this file."""
import contextlib
import http.client
import json
import os
import subprocess
import time

MANAGER = "a token for the test scripts"
PORTS = [int(os.environ["PORT"]) + i for i in range(2)]
SIDE = 200  # Of the largest site

timings = []  # What `timed` was given, and the seconds that each took


def call(method, path, body=None, token=MANAGER, server=0):
    connection = http.client.HTTPConnection("127.0.0.1", PORTS[server], timeout=120)
    headers = {"authorization": f"Bearer {token}", "content-type": "application/json"}
    connection.request(method, path, None if body is None else json.dumps(body), headers)
    reply = connection.getresponse()
    text = reply.read()
    connection.close()
    assert reply.status < 300, (method, path, reply.status, text)
    return json.loads(text) if text.startswith(b"{") else None


def timed(what, request, *arguments, **options):
    start = time.monotonic()
    reply = request(*arguments, **options)
    seconds = time.monotonic() - start
    print(f"{seconds:6.2f} s  {what}", flush=True)
    timings.append((what, seconds))
    return reply


def wait_until_up(server):
    for _ in range(300):
        try:
            return call("GET", "/crews", server=server)
        except ConnectionError:
            time.sleep(0.1)
    raise TimeoutError("the server didn't start")


def hire(name, training):
    crew = call("POST", "/crews", {"name": name, "training": training})["id"]
    lead = call("POST", "/accounts", {"name": name, "role": "lead", "crew_id": crew})["id"]
    return crew, call("POST", f"/accounts/{lead}/token")["token"]


def lay_out_largest_site():
    return call("POST", "/site", {"name": "Meadow", "width": SIDE, "height": SIDE})


def redraw_as_tiles(zones, side):
    """Replaces all the zones of the largest site with square ones, and returns those."""
    starts = range(0, SIDE, side)
    tiles = [{"name": "Tile", "areas": [{"x": x, "y": y, "width": side, "height": side}]} for y in starts for x in starts]
    return call("POST", "/redraws", {"replaces": [zone["id"] for zone in zones], "zones": tiles})["zones"]


@contextlib.contextmanager
def serving(copies, **settings):
    servers = []
    try:
        for number, port in enumerate(PORTS[:copies]):
            env = os.environ | settings | {"ADMIN_TOKEN": MANAGER, "PORT": str(port)}
            with open(f"server{number}.log", "w") as log:
                servers.append(subprocess.Popen([os.environ["PROGRAM"]], env=env, stdout=log, stderr=log))
            wait_until_up(number)
        yield
    except BaseException:
        subprocess.run("grep -v audit: server*.log | tail -20", shell=True)
        raise
    finally:
        for server in servers:
            server.terminate()
            server.wait()
