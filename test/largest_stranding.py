#!/usr/bin/env python3
"""Has the largest studio borrow for half of its units, so that some returns strand and some don't."""
from harness import (MACHINES, at_once, call, lease, new_user, record_ready, rng, serial, tower,
                     with_server)

DUE = range(MACHINES // 2)
LATER = range(MACHINES // 2, MACHINES)

# No two minimums are the same, so making up for a borrowed machine takes a long chain of swaps.
minimums = [rng.randrange(MACHINES) + (0 if n in DUE else MACHINES // 3) for n in range(MACHINES)]


def line(number):
    return {"description": "Towers", "minimums": tower(minimums[number]),
            "serials": [serial(number)], "daily_rent": rng.randrange(1, 20)}


def run():
    finance, technician = map(new_user, ["finance", "technician"])

    def propose():
        return call(finance, "GET", "/proposal?on=2021-01-11")

    call(finance, "POST", "/leases", lease("due", [line(n) for n in DUE]), 201)
    later = {**lease("later", [line(n) for n in LATER]), "due_on": "2022-01-01"}
    call(finance, "POST", "/leases", later, 201)
    at_once(LATER, lambda n: record_ready(technician, serial(n), minimums[n]))

    proposal = propose()
    harmless = [each for each in proposal["returns"] if not each["strands"]]
    harmful = [each for each in proposal["returns"] if each["strands"]]
    assert harmless and harmful and proposal["stranded_daily_rent_before"] == 0

    call(finance, "POST", "/returns", {"returns": harmless}, 201)
    assert propose()["stranded_daily_rent_before"] == 0

    call(finance, "POST", "/returns", {"returns": harmful}, 201)
    assert propose()["stranded_daily_rent_before"] == proposal["stranded_daily_rent_after"] > 0

    offers = [{**each, "price": 1} for each in proposal["stranded"]]
    call(finance, "POST", "/buyouts", {"buyouts": offers}, 201)
    assert propose()["stranded"] == []


with_server(run)
