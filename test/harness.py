"""What the scripts share: running the built server, timing calls to it, and sample requests."""
import json
import os
import random
import subprocess
import time
import urllib.error
import urllib.request
from concurrent.futures import ThreadPoolExecutor
from decimal import Decimal

MACHINES = 3000
ADMIN = "a token for this script alone"
rng = random.Random(1)
slowest = {}


def call(token, method, path, body=None, status=200, timeout=120):
    request = urllib.request.Request(
        os.environ["URL"] + path,
        method=method,
        data=None if body is None else json.dumps(body, default=float).encode(),
        headers={"authorization": "Bearer " + token, "content-type": "application/json"},
    )
    began = time.monotonic()
    try:
        reply = urllib.request.urlopen(request, timeout=timeout)
    except urllib.error.HTTPError as refusal:
        reply = refusal
    text = reply.read()
    route = method + " /" + path.split("/")[1].split("?")[0]
    slowest[route] = max(slowest.get(route, 0), time.monotonic() - began)
    assert reply.status == status, (method, path, reply.status, text[:300])
    return json.loads(text, parse_float=Decimal) if text else None


def at_once(items, work):
    with ThreadPoolExecutor(8) as people:
        list(people.map(work, items))


def wait_for_server():
    for _ in range(300):
        try:
            return urllib.request.urlopen(os.environ["URL"] + "/healthz", timeout=5)
        except OSError:
            time.sleep(0.1)
    raise SystemExit("the server didn't start")


def new_user(role):
    account = call(ADMIN, "POST", "/accounts", {"name": role, "role": role}, 201)
    return call(ADMIN, "POST", f"/accounts/{account['id']}/token", status=201)["token"]


def with_server(work):
    with open("server.log", "w") as log:
        settings = {**os.environ, "ADMIN_TOKEN": ADMIN}
        server = subprocess.Popen([os.environ["PROGRAM"]], env=settings, stderr=log)
        try:
            wait_for_server()
            work()
        finally:
            server.terminate()
            server.wait()

    for route, seconds in slowest.items():
        print(f"{seconds:6.2f} s  {route}")


def tower(memory_gb):
    return {"kind": "workstation", "cpu_cores": 16, "memory_gb": memory_gb, "storage_gb": 1000,
            "graphics_memory_gb": 24}


def lease(reference, lines):
    return {"reference": reference, "terms": "equal_or_better", "starts_on": "2020-01-01",
            "due_on": "2021-01-01", "lines": lines}


def serial(number):
    return f"WS-{number:061}"


# A line of one machine, with its own minimum, rent and price.
def drawn_line(number):
    return {"description": "Towers", "minimums": tower(number), "serials": [serial(number)],
            "daily_rent": rng.randrange(1, 100_000),
            "part_prices": {"memory_gb": rng.randrange(1, 100)}}


def record_ready(technician, serial_number, memory_gb):
    record = {"contents": tower(memory_gb), "is_ready": True}
    call(technician, "PUT", "/machines/" + serial_number, record, 204)
