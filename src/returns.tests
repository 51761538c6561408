import keys
import tasks
import server/scenarios { Reply }
import ./scenes { People, TestLease, is_refused, own_lease, test_keys, tower, with_people }

with scenarios, Keys, keys.KeyChecks = test_keys()

// Machines A and B may be swapped, and S is demanded back. They're units 1, 2 and 3.
fn with_machines(scene: fn(People)) {
  with_people(people => {
    _ = people.enter(TestLease { serials: ["A", "B"] })
    _ = people.enter(TestLease { serials: ["S"], terms: "same_serial" })
    for serial in ["A", "B", "S"] { _ = people.record(serial, tower(64)) }
    scene(people)
  })
}

test "a machine closes one unit, and a unit takes one machine" {
  with_machines(people => {
    expect people.book([("A", 1), ("a", 2)]).status() == 400
    expect people.book([("A", 1), ("B", 1)]).status() == 400

    booked = people.book([("A", 2)])
    expect booked.status() == 201 and booked.text_at("returns.0.original_serial") == "B"
    expect is_refused(people.book([("A", 1)]), "machine_taken")
    expect is_refused(people.book([("B", 2)]), "unit_taken")
    expect people.book([("B", 1)]).status() == 201
    expect people.lessor.get("/returns?serial=b&status=booked").int_at("items.size") == 1
  })
}

test "one refused return stops the whole booking, and the reply says which and why" {
  with_machines(people => {
    for (serial, unit_id, code) in [
      ("S", 2, "machine_is_demanded_back"),
      ("B", 3, "line_demands_original"),
      ("X", 2, "unknown_machine"),
      ("B", 4, "unknown_unit"),
    ] {
      reply = people.book([("A", 1), (serial, unit_id)])
      expect is_refused(reply, code) and reply.text_at("field") == "returns[1]"
    }

    expect people.finance.get("/returns").int_at("items.size") == 0
  })
}

test "a booking goes by the latest record, which then can't change until it's canceled" {
  with_machines(people => {
    id = people.book([("A", 2)]).int_at("returns.0.id")
    expect is_refused(people.record("A", tower(32)), "machine_taken")
    expect people.technician.delete("/returns/{id}").status() == 204

    _ = people.record("A", tower(32), is_ready: false)
    expect is_refused(people.book([("A", 1)]), "not_ready")
    _ = people.record("A", tower(32))
    expect is_refused(people.book([("A", 2)]), "below_minimums")
    expect people.book([("A", 1)]).json_at("returns.0.declared") == tower(32)
  })
}

test "of two bookings at once that want the same machine or unit, one is saved" {
  with_machines(people => {
    wanted = [("A", 1), each(("A", 2), ("B", 1))]
    expect tasks.map_index(2, i => people.book([wanted[i]]).status()).sorted() == [201, 409]
  })
}

test "a machine that's stripped while it's being booked doesn't go as a substitute" {
  with_machines(people => {
    statuses = tasks.map_index(2, i => {
      if i == 0 { people.book([("A", 2)]).status() } else { people.record("A", tower(8)).status() }
    })

    expect statuses == [201, 409] or statuses == [409, 204]
  })
}

test "a retry doesn't book twice, even if a reply is lost" {
  with_machines(people => {
    retrying = People { ..people, finance: people.finance.with_header("idempotency-key", "k") }
    _ = simulate(only: [:lost_reply], () => retrying.book([("A", 1)]))
    expect retrying.book([("A", 1)]).status() == 201
    expect people.finance.get("/returns").int_at("items.size") == 1
  })
}

test "a return shows our ids to the studio, and only serial numbers to the lessor" {
  with_machines(people => {
    expect people.book([("A", 2)]).int_at("returns.0.unit_id") == 2
    ours = people.technician.get("/returns/1")
    expect ours.int_at("machine_id") == 1 and ours.int_at("unit_id") == 2
    expect people.finance.get("/returns").json_at("items.0") == ours.body

    theirs = people.lessor.get("/returns/1")
    expect theirs.body == ours.body.replace(`"machine_id":1,`, "").replace(`"unit_id":2,`, "")
  })
}

// ## A proposal that's out of date

// The proposal sends B home and then A, each with no charge. A is then recorded with 16 GB of 128.
fn with_stale_proposal(scene: fn(People, Reply)) {
  with_people(people => {
    _ = people.enter(own_lease("A", 128))
    _ = people.enter(own_lease("B", rent: 30))
    _ = people.record("A", tower(128))
    _ = people.record("B", tower(64))
    proposal = people.proposal("2026-12-11")
    for at, serial in ["B", "A"] {
      expect proposal.text_at("returns.{at}.serial") == serial
      expect proposal.json_at("returns.{at}.parts_charge") == "0.00"
    }

    expect people.record("A", tower(16)).status() == 204
    scene(people, proposal)
  })
}

// Sends the proposal's returns, with other JSON for A's `parts_charge`, or with that left out.
fn People.resend(self, proposal: Reply, parts_charge: Str?) -> Reply {
  member = parts_charge.map(amount => "\"parts_charge\":{amount},") else ""
  for_a = proposal.json_at("returns.1").replace(`"parts_charge":0.00,`, member)
  @finance.post("/returns", "\{\"returns\": [{proposal.json_at("returns.0")}, {for_a}]}")
}

test "nothing is booked if a return's charge has risen above what was sent for it" {
  with_stale_proposal((people, proposal) => {
    for reply in [
      people.finance.post("/returns", proposal.body),
      people.resend(proposal, "447.99"),
    ] {
      expect is_refused(reply, "charge_rose") and reply.text_at("field") == "returns[1]"
    }

    expect people.finance.get("/returns").int_at("items.size") == 0
  })
}

test "it's booked if the charge is no higher, or none was sent" {
  parts_charge: Str? = each(some("448"), some("500"), some("null"), none)
  with_stale_proposal((people, proposal) => {
    expect people.resend(proposal, parts_charge).int_at("returns.size") == 2
    expect people.total("expected_parts_charge") == "448.00"
  })
}

test "a charge that's sent has to be an amount of 0 or more" {
  with_stale_proposal((people, proposal) => {
    for amount in ["-1", "-0.01", `"lots"`, "448.001", "true"] {
      expect people.resend(proposal, amount).status() == 400
    }
  })
}

test "a risen charge comes after that entry's other refusals, and before a later entry's" {
  with_stale_proposal((people, proposal) => {
    _ = people.record("A", tower(16), is_ready: false)
    reply = people.finance.post("/returns", proposal.body)
    expect is_refused(reply, "not_ready") and reply.text_at("field") == "returns[1]"

    _ = people.record("B", tower(32))
    earlier = people.finance.post("/returns", proposal.body)
    expect is_refused(earlier, "charge_rose") and earlier.text_at("field") == "returns[0]"
  })
}

test "a machine that's stripped while its proposal is being booked isn't charged for" {
  with_stale_proposal((people, proposal) => {
    _ = people.record("A", tower(128))
    statuses = tasks.map_index(2, i => {
      if i == 0 {
        return people.finance.post("/returns", proposal.body).status()
      }

      people.record("A", tower(16)).status()
    })

    expect statuses == [201, 409] or statuses == [409, 204]
  })
}

test "a proposal is booked as it is, even if its charge is far above any one price" {
  with_people(people => {
    _ = people.enter(TestLease { ..own_lease("A", 100_000), part_prices: `{"memory_gb": 100000}` })
    _ = people.record("A", tower(0))
    proposal = people.finance.get("/proposal")
    expect proposal.json_at("returns.0.parts_charge") == "10000000000.00"
    expect people.finance.post("/returns", proposal.body).status() == 201
  })
}
