#!/usr/bin/env python3
"""Has the largest studio borrow for a third of its units, from machines that would all do."""
from harness import (MACHINES, at_once, call, lease, new_user, record_ready, rng, serial, tower,
                     with_server)

DUE = range(MACHINES // 3)
LATER = range(MACHINES // 3, MACHINES)

# Many different rents make for long searches, and a few machines share each.
rents = [rng.randrange(1, 300) for _ in range(MACHINES)]
memory = rng.sample(range(MACHINES), MACHINES)


def line(number):
    return {"description": "Towers", "minimums": tower(0), "serials": [serial(number)],
            "daily_rent": rents[number]}


def run():
    finance, technician = map(new_user, ["finance", "technician"])

    # JSON spells each of the references' characters with six bytes.
    call(finance, "POST", "/leases", lease("\1" * 200, [line(n) for n in DUE]), 201)
    later = {**lease("\2" * 200, [line(n) for n in LATER]), "due_on": "2022-01-01"}
    call(finance, "POST", "/leases", later, 201)
    at_once(LATER, lambda n: record_ready(technician, serial(n), memory[n]))

    # The cheapest units lend, and among those that cost the same, the plainest machines go.
    best = sorted(LATER, key=lambda n: (rents[n], memory[n]))[:len(DUE)]
    proposal = call(finance, "GET", "/proposal?on=2021-01-11")
    assert sorted(each["serial"] for each in proposal["returns"]) == sorted(map(serial, best))

    for each in proposal["returns"]:
        assert each["leaves_open"]["original_serial"] == each["serial"]
    call(finance, "POST", "/returns", proposal, 201)


with_server(run)
