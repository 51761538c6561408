#!/usr/bin/env python3
"""Sends the largest studio back on one truck, and then again after each machine is leased anew."""
from concurrent.futures import ThreadPoolExecutor

from harness import (MACHINES, at_once, call, lease, new_user, record_ready, rng, serial, tower,
                     with_server)


def run():
    finance, technician, lessor = map(new_user, ["finance", "technician", "lessor"])
    serials = [serial(n) for n in range(MACHINES)]

    def lease_and_book(reference):
        line = {"description": "Towers", "minimums": tower(64), "serials": serials, "daily_rent": 10}
        terms = {**lease(reference, [line]), "starts_on": "2026-01-01", "due_on": "2026-12-01"}
        added = call(finance, "POST", "/leases", terms, 201)
        at_once(serials, lambda each: record_ready(technician, each, 64))
        units = call(finance, "GET", f"/leases/{added['id']}")["units"]
        wanted = [{"serial": unit["serial"], "unit_id": unit["id"]} for unit in units]
        call(finance, "POST", "/returns", {"returns": wanted}, 201)

    def unload(day, scans, status=200):
        return call(lessor, "POST", "/arrivals", {"arrived_on": day, "serials": scans}, status)

    def expect_set_aside(day, scans, code):
        set_aside = [{"serial": each, "code": code} for each in scans]
        assert unload(day, scans) == {"recorded": [], "set_aside": set_aside}

    def inspect(each):
        call(lessor, "PUT", f"/returns/{each['id']}/inspection", {"found": tower(64)})

    def expect_total(overdue_rent):
        total = call(finance, "GET", "/statement?on=2026-12-31")["total"]
        assert total["units_out"] == 0 and total["overdue_rent"] == overdue_rent

    lease_and_book("\1" * 200)  # JSON spells each of these characters with six bytes.
    scans = rng.sample(serials, MACHINES)
    strangers = [serial(MACHINES + n) for n in range(MACHINES)]
    unload("2026-12-11", scans + strangers[:1], 400)
    expect_set_aside("2026-12-11", strangers, "unknown_machine")
    expect_set_aside("2025-12-31", scans, "before_lease_start")

    recorded = unload("2026-12-11", scans + scans)["recorded"]
    assert [each["serial"] for each in recorded] == scans
    expect_total(300_000)
    expect_set_aside("2026-12-09", scans, "already_arrived")

    at_once(recorded, inspect)
    expect_set_aside("2026-12-11", scans, "already_arrived")
    expect_set_aside("2026-12-12", scans, "not_booked")
    lease_and_book("again")
    expect_set_aside("2026-12-11", scans, "arrivals_out_of_order")

    # Two docks send the same truck, while the boxes of an earlier one are being inspected.
    earlier = unload("2026-12-21", scans[:500])["recorded"]
    with ThreadPoolExecutor(2) as docks:
        trucks = [docks.submit(unload, "2026-12-21", order) for order in [scans, scans[::-1]]]
        at_once(earlier, inspect)
    assert sorted(len(truck.result()["recorded"]) for truck in trucks) == [0, MACHINES - 500]
    expect_total(300_000 + 600_000)


with_server(run)
