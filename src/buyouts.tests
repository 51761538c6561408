import keys
import tasks
import server/scenarios
import ./scenes {
  People, TestLease, agree, arrive, is_refused, own_lease, panel, test_keys, tower, with_people,
}

with scenarios, Keys, keys.KeyChecks = test_keys()

// A, B, S and M each have a lease and a unit, numbered 1 to 4. S is demanded back, and M is a
// monitor. None has been recorded.
fn with_machines(scene: fn(People)) {
  with_people(people => {
    for serial in ["A", "B"] { _ = people.enter(own_lease(serial)) }
    _ = people.enter(TestLease { ..own_lease("S"), terms: "same_serial" })
    _ = people.enter(TestLease { ..own_lease("M"), minimums: panel })
    scene(people)
  })
}

test "an offer is shown to both sides, and only finance gets its unit's id" {
  with_machines(people => {
    offered = people.offer([("a", 2, 500), ("S", 3, 0)])
    expect offered.status() == 201 and offered.int_at("buyouts.size") == 2

    ours = people.finance.get("/buyouts/1").body
    expect ours
      == `{"id":1,"status":"offered","serial":"A","unit_id":2,"original_serial":"B",`
        + `"reference":"L-B","price":500.00,"ends_on":null}`
    expect offered.json_at("buyouts.0") == ours
    expect people.finance.get("/buyouts?status=offered").json_at("items.0") == ours
    expect people.finance.get("/buyouts?status=agreed").int_at("items.size") == 0

    theirs = ours.replace(`"unit_id":2,`, "")
    expect people.lessor.get("/buyouts/1").body == theirs
    expect people.lessor.get("/buyouts").json_at("items.0") == theirs
  })
}

test "one refused offer stops the whole list, and the reply says which and why" {
  with_machines(people => {
    for (serial, unit_id, code) in [
      ("S", 2, "machine_is_demanded_back"),
      ("B", 3, "line_demands_original"),
      ("M", 2, "wrong_kind"),
      ("X", 2, "unknown_machine"),
      ("B", 5, "unknown_unit"),
    ] {
      reply = people.offer([("A", 1, 1), (serial, unit_id, 1)])
      expect is_refused(reply, code) and reply.text_at("field") == "buyouts[1]"
    }

    expect people.offer([("A", 1, -1)]).status() == 400
    expect people.offer([("A", 1, 100_000.01)]).status() == 400
    expect people.offer([("A", 1, 1), ("a", 2, 1)]).status() == 400
    expect people.offer([("A", 1, 1), ("B", 1, 1)]).status() == 400
    expect people.finance.get("/buyouts").int_at("items.size") == 0
  })
}

test "a machine that isn't ready, or is below the minimums, can be bought out" {
  with_machines(people => {
    _ = people.record("A", tower(8, 0), is_ready: false)
    expect people.offer([("A", 2, 100_000)]).status() == 201
  })
}

test "an offer holds its machine and its unit, until either side deletes it" {
  with_machines(people => {
    _ = people.record("A", tower(32))
    _ = people.record("B", tower(64))
    expect people.offer([("A", 2, 500)]).status() == 201
    expect people.technician.get("/machines/A").int_at("buyout_id") == 1

    for reply in [
      people.record("A", tower(64)),
      people.book([("A", 1)]),
      people.offer([("A", 1, 1)]),
    ] {
      expect is_refused(reply, "machine_taken")
    }

    for reply in [people.book([("B", 2)]), people.offer([("B", 2, 1)])] {
      expect is_refused(reply, "unit_taken")
    }

    for id in [1, 2] {
      expect is_refused(people.finance.delete("/leases/{id}"), "has_buyouts")
    }

    proposal = people.proposal("2026-12-10")
    expect proposal.int_at("returns.size") == 1 and proposal.text_at("returns.0.serial") == "B"
    expect proposal.int_at("returns.0.unit_id") == 1
    expect proposal.text_at("returns.0.source") == "swapped"
    expect proposal.int_at("left_open.size") == 2  // They're the units of S and M.

    side = each(people.finance, people.lessor)
    expect side.delete("/buyouts/1").status() == 204 and side.delete("/buyouts/1").status() == 404
    expect people.technician.get("/machines/A").json_at("buyout_id") == "null"
    expect people.book([("B", 2)]).status() == 201
    expect people.finance.delete("/leases/1").status() == 204
  })
}

test "a return holds its machine and its unit against offers, and is a lease's first refusal" {
  with_machines(people => {
    _ = people.record("B", tower(64))
    expect people.book([("B", 2)]).status() == 201
    expect is_refused(people.offer([("B", 1, 1)]), "machine_taken")
    expect is_refused(people.offer([("A", 2, 1)]), "unit_taken")

    _ = people.finance.delete("/returns/1")
    expect people.book([("B", 1)]).status() == 201 and people.offer([("A", 2, 1)]).status() == 201
    expect is_refused(people.finance.delete("/leases/1"), "has_returns")
  })
}

test "of bookings and offers at once that want the same machine or unit, one is saved" {
  with_machines(people => {
    for serial in ["A", "B"] { _ = people.record(serial, tower(64)) }
    (serial, unit_id) = each(("A", 2), ("B", 1))
    statuses = tasks.map_index(3, i => match i {
      0 => people.book([("A", 1)]).status()
      1 => people.offer([("A", 1, 1)]).status()
      else => people.offer([(serial, unit_id, 1)]).status()
    })

    expect statuses.sorted() == [201, 409, 409]
  })
}

test "a retry doesn't offer twice, even if a reply is lost" {
  with_machines(people => {
    retrying = People { ..people, finance: people.finance.with_header("idempotency-key", "k") }
    _ = simulate(only: [:lost_reply], () => retrying.offer([("A", 1, 1)]))
    expect retrying.offer([("A", 1, 1)]).status() == 201
    expect people.finance.get("/buyouts").int_at("items.size") == 1
  })
}

// ## Agreements

// LOST has never been recorded, and buy-out 1 offers it for its own unit.
fn with_offer(scene: fn(People)) {
  with_people(people => {
    _ = people.enter(own_lease("LOST"))
    expect people.offer([("LOST", 1, 800)]).status() == 201
    scene(people)
  })
}

test "only the lessor agrees, and the machine is then gone and the buy-out stays" {
  with_offer(people => {
    expect agree(people.finance, 1, "2026-12-11").status() == 403
    expect agree(people.lessor, 9, "2026-12-11").status() == 404
    expect people.finance.get("/machines/LOST").status() == 200

    agreed = agree(people.lessor, 1, "2026-12-11")
    expect agreed.text_at("status") == "agreed" and agreed.text_at("ends_on") == "2026-12-11"
    expect not agreed.contains("unit_id")
    expect people.lessor.get("/buyouts?status=agreed").json_at("items.0") == agreed.body
    expect people.lessor.get("/buyouts?status=offered").int_at("items.size") == 0

    expect people.finance.get("/machines/LOST").status() == 404
    expect is_refused(people.offer([("LOST", 1, 1)]), "unknown_machine")
    for side in [people.finance, people.lessor] {
      expect is_refused(side.delete("/buyouts/1"), "already_agreed")
    }

    expect is_refused(people.finance.delete("/leases/1"), "has_buyouts")
  })
}

test "each side can only correct an agreed date at its own cost, and within an arrival's limits" {
  with_offer(people => {
    _ = agree(people.lessor, 1, "2026-12-11")
    expect is_refused(agree(people.lessor, 1, "2026-12-12"), "in_own_favor")
    expect is_refused(agree(people.finance, 1, "2026-12-10"), "in_own_favor")
    expect agree(people.lessor, 1, "2025-12-31").status() == 400
    for day in ["2027-03-02", "2099-01-01"] { expect agree(people.finance, 1, day).status() == 400 }

    expect agree(people.lessor, 1, "2026-12-09").text_at("ends_on") == "2026-12-09"
    expect agree(people.finance, 1, "2026-12-15").text_at("ends_on") == "2026-12-15"
  })
}

test "a buy-out can be offered before either lease starts, but can't end until then" {
  (serial, unit_id) = each(("NEW", 1), ("OLD", 2))
  scenes.with_late_starter(people => {
    expect people.offer([(serial, unit_id, 1)]).status() == 201
    expect agree(people.lessor, 1, "2026-12-19").status() == 400
    expect agree(people.lessor, 1, "2026-12-20").status() == 200
  })
}

test "an offer that's deleted as it's agreed is one or the other" {
  with_offer(people => {
    statuses = tasks.map_index(2, i => {
      if i == 0 { return agree(people.lessor, 1, "2026-12-11").status() }
      people.finance.delete("/buyouts/1").status()
    })

    shown = people.finance.get("/machines/LOST").status()
    expect (statuses, shown) == ([200, 409], 404) or (statuses, shown) == ([404, 204], 200)
  })
}

test "a machine that's bought out and leased again has to arrive later" {
  with_offer(people => {
    again = TestLease { serials: ["LOST"], reference: "again", starts_on: "2026-12-01" }
    expect is_refused(people.finance.post("/leases", again.body()), "serial_taken")

    _ = agree(people.lessor, 1, "2026-12-15")
    units = people.enter(again)
    _ = people.record("LOST", tower(64))
    expect people.book([("LOST", units[0])]).status() == 201
    expect is_refused(arrive(people.lessor, 1, "2026-12-15"), "arrivals_out_of_order")
    expect arrive(people.lessor, 1, "2026-12-16").status() == 200
    expect is_refused(agree(people.finance, 1, "2026-12-16"), "arrivals_out_of_order")

    // A correction is about the machine as it was first leased.
    expect agree(people.lessor, 1, "2026-12-14").status() == 200
    expect people.finance.get("/machines/LOST").status() == 200
  })
}

test "a machine that's leased again has to be bought out later than it last ended a unit" {
  with_offer(people => {
    if each(true, false) {
      _ = agree(people.lessor, 1, "2026-12-15")
    } else {
      _ = people.finance.delete("/buyouts/1")
      _ = people.record("LOST", tower(64))
      _ = people.book([("LOST", 1)])
      _ = arrive(people.lessor, 1, "2026-12-15")
      _ = people.inspect(1, tower(64))
    }

    units = people.enter(TestLease { serials: ["LOST"], reference: "again" })
    expect people.offer([("LOST", units[0], 1)]).int_at("buyouts.0.id") == 2
    expect is_refused(agree(people.lessor, 2, "2026-12-15"), "arrivals_out_of_order")
    expect agree(people.lessor, 2, "2026-12-16").status() == 200
  })
}
