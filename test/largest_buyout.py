#!/usr/bin/env python3
"""Strands nearly all of the largest studio's units, with the longest names, and buys them out."""
from harness import MACHINES, at_once, call, lease, new_user, serial, tower, with_server

ENDS = {"ends_on": "2021-01-11"}


def run():
    finance, technician, lessor = map(new_user, ["finance", "technician", "lessor"])
    entered = 0

    # JSON spells each of the reference's characters with six bytes.
    def enter(count, memory_gb):
        nonlocal entered
        serials = [serial(entered + n) for n in range(count)]
        entered += count
        line = {"description": "Towers", "minimums": tower(memory_gb), "serials": serials,
                "daily_rent": memory_gb}
        added = call(finance, "POST", "/leases", lease(f"{entered:\1>200}", [line]), 201)
        return call(finance, "GET", f"/leases/{added['id']}")["units"]

    def buy_out(offers):
        offered = call(finance, "POST", "/buyouts", {"buyouts": offers}, 201)["buyouts"]
        at_once(offered, lambda each: call(lessor, "PUT", f"/buyouts/{each['id']}/agreement", ENDS))

    # The big machines are kept in place of the small ones, which can't close the big units. Each
    # round only fits in the places that the last one's agreements have freed.
    stranded = 0
    while count := (MACHINES - stranded) // 2:
        big, small = enter(count, 256), enter(count, 64)
        buy_out([{"serial": kept["serial"], "unit_id": ended["id"], "price": 1}
                 for kept, ended in zip(big, small)])
        stranded += count

    proposal = call(finance, "GET", "/proposal")
    assert len(proposal["stranded"]) == len(proposal["left_open"]) == stranded == MACHINES - 1
    assert proposal["stranded_daily_rent_before"] == 256 * stranded
    call(finance, "POST", "/returns", proposal, 201)

    buy_out([{**each, "price": 100_000} for each in proposal["stranded"]])
    assert call(finance, "GET", "/proposal")["stranded"] == []
    assert len(call(lessor, "GET", "/buyouts?status=agreed")["items"]) == 500
    assert call(technician, "GET", "/machines")["items"] == []

    total = call(finance, "GET", "/statement")["total"]
    assert total["units_out"] == 0 and total["overdue_rent"] == 10 * (256 + 64) * stranded
    assert total["agreed_buyout_price"] == (1 + 100_000) * stranded


with_server(run)
