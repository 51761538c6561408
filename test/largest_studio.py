#!/usr/bin/env python3
"""Takes the most machines that a studio may have through the built server, and times each call."""
import json
import os
import random
import subprocess
import time
import urllib.error
import urllib.request
from concurrent.futures import ThreadPoolExecutor
from decimal import Decimal

MACHINES = 3000
ADMIN = "a token for this script alone"
rng = random.Random(1)
slowest = {}


def call(token, method, path, body=None, status=200, timeout=120):
    request = urllib.request.Request(
        os.environ["URL"] + path,
        method=method,
        data=None if body is None else json.dumps(body, default=float).encode(),
        headers={"authorization": "Bearer " + token, "content-type": "application/json"},
    )
    began = time.monotonic()
    try:
        reply = urllib.request.urlopen(request, timeout=timeout)
    except urllib.error.HTTPError as refusal:
        reply = refusal
    text = reply.read()
    route = method + " /" + path.split("/")[1].split("?")[0]
    slowest[route] = max(slowest.get(route, 0), time.monotonic() - began)
    assert reply.status == status, (method, path, reply.status, text[:300])
    return json.loads(text, parse_float=Decimal) if text else None


def at_once(items, work):
    with ThreadPoolExecutor(8) as people:
        list(people.map(work, items))


def wait_for_server():
    for _ in range(300):
        try:
            return urllib.request.urlopen(os.environ["URL"] + "/healthz", timeout=5)
        except OSError:
            time.sleep(0.1)
    raise SystemExit("the server didn't start")


def new_user(role):
    account = call(ADMIN, "POST", "/accounts", {"name": role, "role": role}, 201)
    return call(ADMIN, "POST", f"/accounts/{account['id']}/token", status=201)["token"]


def tower(memory_gb):
    return {"kind": "workstation", "cpu_cores": 16, "memory_gb": memory_gb, "storage_gb": 1000,
            "graphics_memory_gb": 24}


def lease(reference, lines):
    return {"reference": reference, "terms": "equal_or_better", "starts_on": "2020-01-01",
            "due_on": "2021-01-01", "lines": lines}


def serial(number):
    return f"WS-{number:061}"


# Every unit has a line of its own, with its own rent and minimum, and the memory has been shuffled.
# That makes long chains of swaps. slow/hardest_proposal.py has a slower case.
def line(number):
    return {"description": "Towers", "minimums": tower(number), "serials": [serial(number)],
            "daily_rent": rng.randrange(1, 100_000),
            "part_prices": {"memory_gb": rng.randrange(1, 100)}}


def run():
    finance, technician, lessor = map(new_user, ["finance", "technician", "lessor"])
    call(finance, "POST", "/leases", lease("all", [line(n) for n in range(MACHINES)]), 201)
    one_more = lease("one more", [line(MACHINES)])
    assert call(finance, "POST", "/leases", one_more, 409)["code"] == "too_many_machines"
    assert len(call(finance, "GET", "/leases/1")["units"]) == MACHINES

    ready = [number for number in range(MACHINES) if number % 10 != 0]
    records = {n: {"contents": tower(rng.randrange(MACHINES)), "is_ready": True} for n in ready}
    at_once(ready, lambda n: call(technician, "PUT", "/machines/" + serial(n), records[n], 204))
    assert len(call(technician, "GET", "/machines")["items"]) == 500

    # Each machine can at least go home, so a plan that leaves one behind isn't the best.
    proposal = call(finance, "GET", "/proposal")
    assert sorted(each["serial"] for each in proposal["returns"]) == [serial(n) for n in ready]

    # One cent too little, on the last return that has a charge, stops the whole booking.
    at, last = [(at, each) for at, each in enumerate(proposal["returns"]) if each["parts_charge"]][-1]
    short = list(proposal["returns"])
    short[at] = {**last, "parts_charge": last["parts_charge"] - Decimal("0.01")}
    refusal = call(finance, "POST", "/returns", {"returns": short}, 409)
    assert (refusal["code"], refusal["field"]) == ("charge_rose", f"returns[{at}]")

    booked = call(finance, "POST", "/returns", proposal, 201)["returns"]
    assert len(call(lessor, "GET", "/returns")["items"]) == 500

    def receive(each):
        path = f"/returns/{each['id']}"
        call(lessor, "PUT", path + "/arrival", {"arrived_on": "2021-01-11"})
        inspected = call(lessor, "PUT", path + "/inspection", {"found": each["declared"]})
        assert inspected["status"] == "accepted"

    at_once(booked, receive)

    # What was proposed is what finance ends up paying.
    total = call(finance, "GET", "/statement?on=2021-01-21")["total"]
    stopped, left = proposal["overdue_daily_rent_stopped"], proposal["overdue_daily_rent_left"]
    assert total["units_out"] == MACHINES - len(ready)
    assert total["daily_rent"] == left
    assert total["overdue_rent"] == 10 * stopped + 20 * left
    assert total["inspected_parts_charge"] == proposal["parts_charge"] > 0
    assert call(finance, "GET", "/leases/1/statement?on=2021-01-21")["total"] == total

    # Finance lowers a finding as far as its verdict allows, and the lessor puts it back.
    def correct(each):
        path = f"/returns/{each['id']}/inspection"
        least = tower(0) if each["serial"] == each["original_serial"] else each["minimums"]
        for side, found in [(finance, least), (lessor, each["declared"])]:
            assert call(side, "PUT", path, {"found": found})["first_found"] == each["declared"]

    at_once(booked[::10], correct)
    assert call(finance, "GET", "/statement?on=2021-01-21")["total"] == total

    # The machines that have gone make room for more.
    call(finance, "POST", "/leases", one_more, 201)


def with_server(work):
    with open("server.log", "w") as log:
        settings = {**os.environ, "ADMIN_TOKEN": ADMIN}
        server = subprocess.Popen([os.environ["PROGRAM"]], env=settings, stderr=log)
        try:
            wait_for_server()
            work()
        finally:
            server.terminate()
            server.wait()

    for route, seconds in slowest.items():
        print(f"{seconds:6.2f} s  {route}")


if __name__ == "__main__":
    with_server(run)
