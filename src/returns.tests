import keys
import tasks
import server/scenarios
import ./scenes { People, TestLease, is_refused, test_keys, tower, with_people }

with scenarios, Keys, keys.KeyChecks = test_keys()

// Machines A and B may be swapped, and S is demanded back. They're units 1, 2 and 3.
fn with_machines(scene: fn(People)) {
  with_people(people => {
    _ = people.enter(TestLease { serials: ["A", "B"] })
    _ = people.enter(TestLease { serials: ["S"], terms: "same_serial" })
    for serial in ["A", "B", "S"] { _ = people.record(serial, tower(64)) }
    scene(people)
  })
}

test "a machine closes one unit, and a unit takes one machine" {
  with_machines(people => {
    expect people.book([("A", 1), ("a", 2)]).status() == 400
    expect people.book([("A", 1), ("B", 1)]).status() == 400

    booked = people.book([("A", 2)])
    expect booked.status() == 201 and booked.text_at("returns.0.original_serial") == "B"
    expect is_refused(people.book([("A", 1)]), "machine_taken")
    expect is_refused(people.book([("B", 2)]), "unit_taken")
    expect people.book([("B", 1)]).status() == 201
    expect people.lessor.get("/returns?serial=b&status=booked").int_at("items.size") == 1
  })
}

test "one refused return stops the whole booking, and the reply says which and why" {
  with_machines(people => {
    for (serial, unit_id, code) in [
      ("S", 2, "machine_is_demanded_back"),
      ("B", 3, "line_demands_original"),
      ("X", 2, "unknown_machine"),
      ("B", 4, "unknown_unit"),
    ] {
      reply = people.book([("A", 1), (serial, unit_id)])
      expect is_refused(reply, code) and reply.text_at("field") == "returns[1]"
    }

    expect people.finance.get("/returns").int_at("items.size") == 0
  })
}

test "a booking goes by the latest record, which then can't change until it's canceled" {
  with_machines(people => {
    id = people.book([("A", 2)]).int_at("returns.0.id")
    expect is_refused(people.record("A", tower(32)), "machine_taken")
    expect people.technician.delete("/returns/{id}").status() == 204

    _ = people.record("A", tower(32), is_ready: false)
    expect is_refused(people.book([("A", 1)]), "not_ready")
    _ = people.record("A", tower(32))
    expect is_refused(people.book([("A", 2)]), "below_minimums")
    expect people.book([("A", 1)]).json_at("returns.0.declared") == tower(32)
  })
}

test "of two bookings at once that want the same machine or unit, one is saved" {
  with_machines(people => {
    wanted = [("A", 1), each(("A", 2), ("B", 1))]
    expect tasks.map_index(2, i => people.book([wanted[i]]).status()).sorted() == [201, 409]
  })
}

test "a machine that's stripped while it's being booked doesn't go as a substitute" {
  with_machines(people => {
    statuses = tasks.map_index(2, i => {
      if i == 0 { people.book([("A", 2)]).status() } else { people.record("A", tower(8)).status() }
    })

    expect statuses == [201, 409] or statuses == [409, 204]
  })
}

test "a retry doesn't book twice, even if a reply is lost" {
  with_machines(people => {
    retrying = People { ..people, finance: people.finance.with_header("idempotency-key", "k") }
    _ = simulate(only: [:lost_reply], () => retrying.book([("A", 1)]))
    expect retrying.book([("A", 1)]).status() == 201
    expect people.finance.get("/returns").int_at("items.size") == 1
  })
}

fn is_saved(machine_id: Int, unit_id: Int) -> Bool {
  scenes.is_saved("""
    insert into machine_return (machine_id, unit_id, declared)
    values ({machine_id}, {unit_id}, {tower(64)}::text::jsonb)
    """)
}

test "the database itself refuses a second use, or a serial number that goes astray" {
  with_machines(_ => {
    expect not is_saved(3, 1) and not is_saved(1, 3)
    expect is_saved(1, 2) and is_saved(3, 3)
    expect not is_saved(1, 1) and not is_saved(2, 2)
  })
}

test "a return shows our ids to the studio, and only serial numbers to the lessor" {
  with_machines(people => {
    expect people.book([("A", 2)]).int_at("returns.0.unit_id") == 2
    ours = people.technician.get("/returns/1")
    expect ours.int_at("machine_id") == 1 and ours.int_at("unit_id") == 2
    expect people.finance.get("/returns").json_at("items.0") == ours.body

    theirs = people.lessor.get("/returns/1")
    expect theirs.body == ours.body.replace(`"machine_id":1,`, "").replace(`"unit_id":2,`, "")
  })
}
