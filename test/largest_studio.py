#!/usr/bin/env python3
"""Takes the most machines that a studio may have through the built server, and times each call."""
from decimal import Decimal

from harness import (MACHINES, at_once, call, drawn_line, lease, new_user, record_ready, rng, serial,
                     tower, with_server)


# Every unit has a line of its own, and the memory has been shuffled. That makes long chains of
# swaps. slow/hardest_proposal.py has a slower case.
def run():
    finance, technician, lessor = map(new_user, ["finance", "technician", "lessor"])
    call(finance, "POST", "/leases", lease("all", [drawn_line(n) for n in range(MACHINES)]), 201)
    one_more = lease("one more", [drawn_line(MACHINES)])
    assert call(finance, "POST", "/leases", one_more, 409)["code"] == "too_many_machines"
    assert len(call(finance, "GET", "/leases/1")["units"]) == MACHINES

    ready = [number for number in range(MACHINES) if number % 10 != 0]
    memory = {n: rng.randrange(MACHINES) for n in ready}
    at_once(ready, lambda n: record_ready(technician, serial(n), memory[n]))
    assert len(call(technician, "GET", "/machines")["items"]) == 500

    # Each machine can at least go home, so a plan that leaves one behind isn't the best.
    proposal = call(finance, "GET", "/proposal")
    assert sorted(each["serial"] for each in proposal["returns"]) == [serial(n) for n in ready]

    # One cent too little, on the last return that has a charge, stops the whole booking.
    at, last = [(at, each) for at, each in enumerate(proposal["returns"]) if each["parts_charge"]][-1]
    short = list(proposal["returns"])
    short[at] = {**last, "parts_charge": last["parts_charge"] - Decimal("0.01")}
    refusal = call(finance, "POST", "/returns", {"returns": short}, 409)
    assert (refusal["code"], refusal["field"]) == ("charge_rose", f"returns[{at}]")

    booked = call(finance, "POST", "/returns", proposal, 201)["returns"]
    assert len(call(lessor, "GET", "/returns")["items"]) == 500

    def receive(each):
        path = f"/returns/{each['id']}"
        call(lessor, "PUT", path + "/arrival", {"arrived_on": "2021-01-11"})
        inspected = call(lessor, "PUT", path + "/inspection", {"found": each["declared"]})
        assert inspected["status"] == "accepted"

    at_once(booked, receive)

    # What was proposed is what finance ends up paying.
    total = call(finance, "GET", "/statement?on=2021-01-21")["total"]
    stopped, left = proposal["overdue_daily_rent_stopped"], proposal["overdue_daily_rent_left"]
    assert total["units_out"] == MACHINES - len(ready)
    assert total["daily_rent"] == left
    assert total["overdue_rent"] == 10 * stopped + 20 * left
    assert total["inspected_parts_charge"] == proposal["parts_charge"] > 0
    assert call(finance, "GET", "/leases/1/statement?on=2021-01-21")["total"] == total

    # Finance lowers a finding as far as its verdict allows, and the lessor puts it back.
    def correct(each):
        path = f"/returns/{each['id']}/inspection"
        least = tower(0) if each["serial"] == each["original_serial"] else each["minimums"]
        for side, found in [(finance, least), (lessor, each["declared"])]:
            assert call(side, "PUT", path, {"found": found})["first_found"] == each["declared"]

    at_once(booked[::10], correct)
    assert call(finance, "GET", "/statement?on=2021-01-21")["total"] == total

    # The machines that have gone make room for more.
    call(finance, "POST", "/leases", one_more, 201)


with_server(run)
