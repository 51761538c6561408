#!/usr/bin/env python3
"""Asks for the proposal that takes the planner the most steps, while a technician keeps working.

It takes a minute or two. Run it from the project's top, after `stet build`:

    PROGRAM=tmp/main URL=http://127.0.0.1:8080 DATA=$(mktemp -d) \\
        kit/bin/with-database slow/hardest_proposal.py
"""
import sys
import time
from concurrent.futures import ThreadPoolExecutor
from pathlib import Path

sys.path.insert(0, str(Path(__file__).resolve().parent.parent / "test"))
from harness import (MACHINES, at_once, call, lease, new_user, record_ready, rng, serial, tower,
                     with_server)


# Each machine lacks 1 GB of its own minimum, and would do for any cheaper unit. So every search
# goes through all of the dearer units, only to find that none can spare its machine.
def line(number):
    return {"description": "Towers", "minimums": tower(number + 1), "serials": [serial(number)],
            "daily_rent": number + 1, "part_prices": {"memory_gb": 4}}


def run():
    finance, technician = map(new_user, ["finance", "technician"])

    def record(number):
        record_ready(technician, serial(number), number)

    numbers = rng.sample(range(MACHINES), MACHINES)
    call(finance, "POST", "/leases", lease("all", [line(n) for n in numbers]), 201)
    at_once(numbers, record)

    with ThreadPoolExecutor(1) as waiting:
        asked = waiting.submit(call, finance, "GET", "/proposal", timeout=600)
        while not asked.done():
            record(rng.choice(numbers))
            time.sleep(0.01)

    # The only way to close every unit is to send each machine home.
    proposal = asked.result()
    assert [each["source"] for each in proposal["returns"]] == ["original"] * MACHINES
    assert proposal["parts_charge"] == 4 * MACHINES


with_server(run)
