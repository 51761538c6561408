import keys
import tasks
import server/scenarios { Reply }
import ./scenes {
  People, TestLease, arrive, is_refused, later, own_lease, panel, send_finding, test_keys, tower,
  with_late_starter, with_people,
}

with scenarios, Keys, keys.KeyChecks = test_keys()

// Return 1 sends A home to unit 1, and return 2 sends B as a substitute for C, which is unit 3.
fn with_returns(scene: fn(People)) {
  with_people(people => {
    _ = people.enter(TestLease { serials: ["A", "B", "C"] })
    for serial in ["A", "B", "C"] { _ = people.record(serial, tower(64)) }
    expect people.book([("A", 1), ("B", 3)]).status() == 201
    scene(people)
  })
}

test "the lessor records an arrival, and the return can then no longer be canceled" {
  with_returns(people => {
    expect arrive(people.finance, 1, "2027-02-10").status() == 403
    expect arrive(people.lessor, 9, "2027-02-10").status() == 404

    arrived = arrive(people.lessor, 1, "2027-02-10")
    expect arrived.text_at("status") == "arrived" and arrived.text_at("arrived_on") == "2027-02-10"
    expect is_refused(people.finance.delete("/returns/1"), "already_arrived")
  })
}

test "an arrival is neither before the lease nor on a day that hasn't begun anywhere" {
  with_returns(people => {
    expect arrive(people.lessor, 1, "2025-12-31").status() == 400
    expect arrive(people.lessor, 1, "2027-03-02").status() == 400
    scenarios.wait(1h)  // It's now past 10:00 UTC.
    expect arrive(people.lessor, 1, "2027-03-02").status() == 200
  })
}

test "a substitute can be booked before its own lease starts, but can't arrive until then" {
  with_late_starter(people => {
    statement = "/leases/1/statement?on=2026-12-31"
    expect people.book([("NEW", 1)]).status() == 201
    for day in ["2026-12-05", "2026-12-19"] { expect arrive(people.lessor, 1, day).status() == 400 }
    expect people.finance.get(statement).json_at("total.overdue_rent") == "300.00"

    expect arrive(people.lessor, 1, "2026-12-20").status() == 200
    expect arrive(people.lessor, 1, "2026-12-19").status() == 400
    expect people.finance.get(statement).json_at("total.overdue_rent") == "190.00"
  })
}

test "each side can only correct the date at its own cost" {
  with_returns(people => {
    _ = arrive(people.lessor, 1, "2027-02-10")
    expect arrive(people.lessor, 1, "2027-02-10").status() == 200
    expect is_refused(arrive(people.lessor, 1, "2027-02-11"), "in_own_favor")
    expect is_refused(arrive(people.finance, 1, "2027-02-09"), "in_own_favor")
    expect arrive(people.lessor, 1, "2027-02-01").text_at("arrived_on") == "2027-02-01"
    expect arrive(people.finance, 1, "2027-02-20").text_at("arrived_on") == "2027-02-20"
  })
}

test "finance can withdraw an arrival that was recorded by mistake" {
  with_returns(people => {
    expect is_refused(people.finance.delete("/returns/1/arrival"), "not_awaiting_inspection")
    _ = arrive(people.lessor, 1, "2027-02-10")
    expect people.finance.delete("/returns/1/arrival").status() == 204
    expect people.finance.get("/returns/1").text_at("status") == "booked"
  })
}

test "a return whose arrival is withdrawn can be canceled, and is then proposed again" {
  with_people(people => {
    _ = people.book([("A", people.enter_ready(own_lease("A")))])
    expect arrive(people.lessor, 1, "2026-12-10").status() == 200
    expect people.finance.delete("/returns/1/arrival").status() == 204
    expect people.technician.delete("/returns/1").status() == 204

    expect people.lessor.get("/returns/1").status() == 404
    proposal = people.proposal("2026-12-11")
    expect proposal.int_at("returns.size") == 1 and proposal.text_at("returns.0.serial") == "A"
    expect proposal.text_at("returns.0.source") == "original"
  })
}

test "a return that's canceled as it arrives is one or the other" {
  with_returns(people => {
    statuses = tasks.map_index(2, i => {
      if i == 0 { return arrive(people.lessor, 1, "2027-02-10").status() }
      people.finance.delete("/returns/1").status()
    })

    expect statuses == [200, 409] or statuses == [404, 204]
  })
}

test "an inspection follows the arrival, and leaves its date alone however late it is" {
  with_returns(people => {
    expect is_refused(people.inspect(1, tower(64)), "not_arrived")
    _ = arrive(people.lessor, 1, "2027-02-10")

    scenarios.kill()
    scenarios.wait(scenarios.day * 200)
    scenarios.start([])
    expect is_refused(people.inspect(1, panel), "wrong_kind")
    inspected = people.inspect(1, tower(0, 0))
    expect inspected.text_at("status") == "accepted"
    expect inspected.text_at("arrived_on") == "2027-02-10"
    expect is_refused(people.finance.delete("/returns/1/arrival"), "not_awaiting_inspection")
  })
}

test "a substitute that's found short closes nothing, and goes back to the technicians" {
  with_returns(people => {
    _ = arrive(people.lessor, 2, "2027-02-10")
    expect people.inspect(2, tower(32)).text_at("status") == "rejected"
    expect people.technician.get("/machines/B").json_at("contents") == tower(32)
    expect is_refused(people.book([("B", 2)]), "not_ready")

    _ = people.record("B", tower(32))
    expect people.book([("B", 2), ("C", 3)]).status() == 201
  })
}

test "an inspection can be corrected, but not so as to change its verdict" {
  with_returns(people => {
    _ = arrive(people.lessor, 2, "2027-02-10")
    (first, same_verdict, other_verdict) = each((64, 128, 32), (32, 16, 64))
    _ = people.inspect(2, tower(first))
    expect people.inspect(2, tower(same_verdict)).json_at("found") == tower(same_verdict)
    expect is_refused(people.inspect(2, tower(other_verdict)), "verdict_is_final")
  })
}

test "every reply shows a return's first finding, which is null until its inspection" {
  (first, corrected) = each((64, 128), (32, 16))
  with_returns(people => {
    expect people.book([("C", 2)]).json_at("returns.0.first_found") == "null"
    expect arrive(people.lessor, 2, "2027-02-10").json_at("first_found") == "null"
    expect people.inspect(2, tower(first)).json_at("first_found") == tower(first)
    expect people.inspect(2, tower(corrected)).json_at("first_found") == tower(first)
    for client in [people.finance, people.technician, people.lessor] {
      expect client.get("/returns/2").json_at("first_found") == tower(first)
      expect client.get("/returns").json_at("items.1.first_found") == tower(first)
    }
  })
}

test "a corrected rejection doesn't overwrite a later record or a later inspection" {
  with_returns(people => {
    _ = arrive(people.lessor, 2, "2027-02-10")
    _ = people.inspect(2, tower(32))
    _ = people.record("B", tower(32), is_ready: false)  // The technician agrees.
    expect people.inspect(2, tower(16)).status() == 200
    expect people.technician.get("/machines/B").json_at("contents") == tower(32)

    _ = people.record("B", tower(64))
    _ = people.book([("B", 3)])
    _ = arrive(people.lessor, 3, "2027-02-20")
    _ = people.inspect(3, tower(16))
    expect people.inspect(2, tower(8)).status() == 200
    expect people.technician.get("/machines/B").json_at("contents") == tower(16)
  })
}

// The access test can't try this, since it only gets to record a machine once.
test "a technician's record leaves what the lessor found alone" {
  with_returns(people => {
    _ = arrive(people.lessor, 2, "2027-02-10")
    rejected = people.inspect(2, tower(32))
    expect people.record("B", tower(64)).status() == 204
    expect people.lessor.get("/returns/2").body == rejected.body
  })
}

test "a record that's made while a rejection is being corrected is kept" {
  with_returns(people => {
    _ = arrive(people.lessor, 2, "2027-02-10")
    _ = people.inspect(2, tower(32))
    statuses = tasks.map_index(2, i => {
      if i == 0 { return people.inspect(2, tower(16)).status() }
      people.record("B", tower(64)).status()
    })

    expect statuses == [200, 204]
    expect people.technician.get("/machines/B").json_at("contents") == tower(64)
  })
}

test "an accepted machine is gone, until it's delivered on a new lease" {
  with_returns(people => {
    _ = arrive(people.lessor, 2, "2027-02-10")
    _ = people.inspect(2, tower(64))
    expect is_refused(people.book([("B", 2)]), "unknown_machine")

    units = people.enter(TestLease { serials: ["B"], terms: "same_serial" })
    _ = people.record("B", tower(64))
    expect is_refused(people.book([("B", 2)]), "machine_is_demanded_back")
    expect people.book([("B", units[0])]).status() == 201
  })
}

// B closes C's unit on 10 February. It's then leased again, and return 3 sends it to its old unit.
fn with_second_lease(scene: fn(People)) {
  with_returns(people => {
    _ = arrive(people.lessor, 2, "2027-02-10")
    _ = people.inspect(2, tower(64))
    _ = people.enter(TestLease { serials: ["B"] })
    _ = people.record("B", tower(64))
    expect people.book([("B", 2)]).int_at("returns.0.id") == 3
    scene(people)
  })
}

test "a machine that's leased again can't close a second unit with its first arrival" {
  with_second_lease(people => {
    for day in ["2027-02-10", "2026-02-11"] {
      expect is_refused(arrive(people.lessor, 3, day), "arrivals_out_of_order")
    }

    expect arrive(people.lessor, 3, "2027-02-11").status() == 200
  })
}

test "nor can either of its arrivals be moved onto the other" {
  with_second_lease(people => {
    expect arrive(people.lessor, 3, "2027-02-20").status() == 200
    expect is_refused(arrive(people.lessor, 3, "2027-02-10"), "arrivals_out_of_order")
    expect is_refused(arrive(people.finance, 2, "2027-02-20"), "arrivals_out_of_order")
    expect arrive(people.finance, 2, "2027-02-14").status() == 200
    expect arrive(people.lessor, 3, "2027-02-15").status() == 200
  })
}

test "of two corrections at once that would cross its arrivals, one is saved" {
  with_second_lease(people => {
    _ = arrive(people.lessor, 3, "2027-02-20")
    statuses = tasks.map_index(2, i => {
      if i == 0 { return arrive(people.finance, 2, "2027-02-15").status() }
      arrive(people.lessor, 3, "2027-02-15").status()
    })

    expect statuses.sorted() == [200, 409]
  })
}

// ## Limits on a date

fn is_impossible(reply: Reply, reason: Str) -> Bool {
  reply.status() == 400 and reply.contains(reason)
}

// Return 1 sends A for B's unit, and is accepted. A is then leased again, and recorded with 32 GB.
fn with_a_leased_again(scene: fn(People)) {
  with_people(people => {
    for serial in ["A", "B"] { _ = people.enter_ready(own_lease(serial)) }
    _ = people.book([("A", 2)])
    _ = arrive(people.lessor, 1, "2026-12-05")
    expect people.inspect(1, tower(64)).text_at("status") == "accepted"

    again = TestLease { ..later(own_lease("A")), reference: "again", starts_on: "2026-12-03" }
    _ = people.enter_ready(again, tower(32))
    scene(people)
  })
}

test "a machine that's leased again is a substitute for its old unit" {
  with_a_leased_again(people => {
    expect is_refused(people.book([("A", 1)]), "below_minimums")
    _ = people.record("A", tower(64))
    expect people.book([("A", 1)]).text_at("returns.0.original_serial") == "A"
  })
}

test "a date that's too early or too late is refused for that, even if it's out of order too" {
  with_a_leased_again(people => {
    (lessor, finance) = (people.lessor, people.finance)
    _ = people.record("A", tower(64))
    expect people.book([("A", 1)]).int_at("returns.0.id") == 2

    expect is_impossible(arrive(lessor, 2, "2025-12-31"), "that's before the lease started")
    expect is_impossible(
      arrive(lessor, 2, "2026-12-02"),
      "that's before the machine's lease started",
    )
    expect is_refused(arrive(lessor, 2, "2026-12-04"), "arrivals_out_of_order")
    expect arrive(lessor, 2, "2026-12-10").status() == 200

    expect is_refused(arrive(finance, 1, "2026-12-10"), "arrivals_out_of_order")
    expect is_impossible(
      arrive(finance, 1, "2099-01-01"),
      "that's in the future, or after the inspection",
    )
  })
}

test "a date that's both in the future and before the lease is refused for the lease" {
  with_people(people => {
    _ = people.enter_ready(TestLease { ..later(own_lease("A")), starts_on: "2027-05-01" })
    _ = people.book([("A", 1)])
    expect is_impossible(arrive(people.lessor, 1, "2027-04-01"), "that's before the lease started")
  })
}

test "an arrival can be moved up to the day of its inspection, and no further" {
  with_accepted(people => {
    scenarios.kill()
    scenarios.wait(scenarios.day * 10)
    scenarios.start([])
    expect is_impossible(arrive(people.finance, 1, "2027-03-02"), "after the inspection")
    expect arrive(people.finance, 1, "2027-03-01").status() == 200
  })
}

// ## Correcting an accepted return

// Return 1 is accepted with nothing missing.
fn with_accepted(scene: fn(People)) {
  with_returns(people => {
    _ = arrive(people.lessor, 1, "2027-02-10")
    expect people.inspect(1, tower(64)).text_at("status") == "accepted"
    scene(people)
  })
}

test "each side can only correct an accepted return at its own cost" {
  with_accepted(people => {
    expect is_refused(people.inspect(1, tower(32, 0)), "in_own_favor")
    expect people.total("inspected_parts_charge") == "0.00"
    expect send_finding(people.finance, 1, tower(32, 0)).json_at("first_found") == tower(64)
    expect people.total("inspected_parts_charge") == "1028.00"
    expect is_refused(send_finding(people.finance, 1, tower(32)), "in_own_favor")
    expect people.inspect(1, tower(32)).json_at("first_found") == tower(64)
    expect people.total("inspected_parts_charge") == "128.00"

    // Storage is free, but prices play no part.
    expect is_refused(people.inspect(1, tower(32).replace("1000", "500")), "in_own_favor")
    for side in [people.lessor, people.finance] {
      expect is_refused(send_finding(side, 1, tower(64, 0)), "in_own_favor")
      expect send_finding(side, 1, tower(32)).status() == 200
    }

    expect send_finding(people.technician, 1, tower(32)).status() == 403
    expect people.total("inspected_parts_charge") == "128.00"
  })
}

test "every value counts by itself, and a stand is more than none" {
  (more, values) = each(
    (tower(128), [(":16", ":15"), (":128", ":127"), (":1000", ":999"), (":24", ":23")]),
    ("{panel}", [("27.0", "26.9"), ("3840", "3839"), ("2160", "2159"), ("true", "false")]),
  )
  with_people(people => {
    _ = people.enter(TestLease { serials: ["A"], minimums: more })
    _ = people.record("A", more)
    _ = people.book([("A", 1)])
    _ = arrive(people.lessor, 1, "2027-02-10")
    _ = people.inspect(1, more)
    for (high, low) in values {
      less = more.replace(high, low)
      expect is_refused(people.inspect(1, less), "in_own_favor")
      expect send_finding(people.finance, 1, less).json_at("found") == less
      expect is_refused(send_finding(people.finance, 1, more), "in_own_favor")
      expect people.inspect(1, more).json_at("found") == more
    }
  })
}

test "the kind and the verdict bind both sides, before the question of whose favor it's in" {
  with_returns(people => {
    _ = arrive(people.lessor, 2, "2027-02-10")
    expect people.inspect(2, tower(128)).text_at("status") == "accepted"
    for side in [people.lessor, people.finance] {
      expect is_refused(send_finding(side, 2, panel), "wrong_kind")
      for found in [tower(32), tower(32, 48)] {
        expect is_refused(send_finding(side, 2, found), "verdict_is_final")
      }
    }

    expect is_refused(people.inspect(2, tower(64)), "in_own_favor")
    expect send_finding(people.finance, 2, tower(64)).status() == 200
  })
}

test "finance can neither make the first inspection nor correct a rejection" {
  found = each(tower(16), tower(32), tower(64), "{panel}")
  with_returns(people => {
    expect send_finding(people.finance, 2, found).status() == 403
    _ = arrive(people.lessor, 2, "2027-02-10")
    expect send_finding(people.finance, 2, found).status() == 403
    expect people.inspect(2, tower(32)).text_at("status") == "rejected"
    expect send_finding(people.finance, 2, found).status() == 403

    expect people.inspect(2, tower(16)).json_at("first_found") == tower(32)
    expect people.technician.get("/machines/B").json_at("contents") == tower(16)
  })
}

test "a correction changes only the finding, and one that's refused changes nothing" {
  with_accepted(people => {
    (side, allowed, refused) = if each(true, false) {
      (people.lessor, 128, 32)
    } else {
      (people.finance, 32, 128)
    }

    before = side.get("/returns/1").body
    scenarios.wait(1m)
    expect is_refused(send_finding(side, 1, tower(refused)), "in_own_favor")
    expect side.get("/returns/1").body == before
    expect send_finding(side, 1, tower(allowed)).body
      == before.replace("\"found\":{tower(64)}", "\"found\":{tower(allowed)}")
  })
}

test "of several corrections at once, the one that costs its sender most stands" {
  with_accepted(people => {
    (side, amounts) = if each(true, false) {
      (people.lessor, [256, 96, 128])
    } else {
      (people.finance, [16, 48, 32])
    }

    statuses = tasks.map_index(3, i => send_finding(side, 1, tower(amounts[i])).status())
    expect statuses[0] == 200 and statuses.all(status => status is 200 | 409)

    shown = side.get("/returns/1")
    expect shown.json_at("found") == tower(amounts[0]) and shown.json_at("first_found") == tower(64)
  })
}
