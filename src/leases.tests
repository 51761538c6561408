import keys
import tasks
import server/scenarios { Reply }
import ./scenes { TestLease, is_refused, lease_of_lines, own_lease, test_keys, tower, with_people }

with scenarios, Keys, keys.KeyChecks = test_keys()

test "a lease is shown as it was entered, with a unit for each serial number" {
  with_people(people => {
    _ = people.enter(TestLease { serials: ["ws-1", "WS-2"] })
    shown = people.finance.get("/leases/1")
    expect shown.text_at("terms") == "equal_or_better" and shown.text_at("due_on") == "2027-02-01"
    expect shown.json_at("lines.0.minimums") == tower(64)
    expect shown.json_at("lines.0.overdue_daily_rent") == "15.00"
    expect shown.text_at("units.0.serial") == "WS-1" and shown.int_at("units.size") == 2
    expect people.finance.get("/leases").int_at("items.size") == 1
  })
}

test "a lease that doesn't make sense is refused" {
  with_people(people => {
    for lease in [
      TestLease { serials: [] },
      TestLease { serials: ["not a serial"] },
      TestLease { serials: ["A"], due_on: "2025-12-31" },
      TestLease { serials: ["A"], overdue_daily_rent: -1 },
      TestLease { serials: ["A"], minimums: tower(-1) },
      TestLease { serials: ["A"], terms: "any" },
    ] {
      expect people.finance.post("/leases", lease.body()).status() == 400
    }
  })
}

test "a machine is on one line, however its serial number is spelled" {
  with_people(people => {
    _ = people.enter(TestLease { serials: ["A"] })
    enter_again = people.finance.post("/leases", TestLease { serials: ["A"] }.body())
    expect is_refused(enter_again, "reference_taken")
    for lease in [TestLease { serials: ["B", "a"] }, TestLease { serials: ["B", "b"] }] {
      reply = people.finance.post("/leases", lease.body())
      expect is_refused(reply, "serial_taken") and reply.text_at("field") == "lines[0].serials[1]"
    }

    expect people.finance.get("/leases").int_at("items.size") == 1
  })
}

// Lines that are drawn from so few serial numbers often share one.
type Few = Int where 0 <= it < 24
type DrawnLine = List<Few> where 1 <= it.size <= 3
type DrawnLines = List<DrawnLine> where 1 <= it.size <= 4

test "lines and units keep their order, or the first serial number that's taken is named" (
  drawn: [DrawnLines; 4],
) {
  with_people(people => {
    var held = Set<Text>()
    for number, lease in drawn {
      lines = lease.map(line => line.map(n => "M-{n}"))
      reply = people.finance.post("/leases", lease_of_lines("L-{number}", lines))
      if first_taken(lines, held) is some(field) {
        expect is_refused(reply, "serial_taken") and reply.text_at("field") == field
      } else {
        expect_in_order(people.finance.get("/leases/{reply.int_at("id")}"), lines)
        for line in lines { held.extend(line) }
      }

      expect people.finance.get("/machines").int_at("items.size") == held.size
    }
  })
}

fn first_taken(lines: [List<Text>], held: Set<Text>) -> Text? {
  var seen = copy held
  for line_at, serials in lines {
    for at, serial in serials {
      if seen.has(serial) { return "lines[{line_at}].serials[{at}]" }
      seen.add(serial)
    }
  }

  none
}

fn expect_in_order(shown: Reply, lines: [List<Text>]) {
  var unit_at = 0
  for at, serials in lines {
    expect shown.text_at("lines.{at}.description") == "Line {at}"
    expect shown.json_at("lines.{at}.overdue_daily_rent") == "{at}.00"
    for serial in serials {
      expect shown.text_at("units.{unit_at}.serial") == serial
      expect shown.int_at("units.{unit_at}.line_id") == shown.int_at("lines.{at}.id")
      unit_at += 1
    }
  }

  expect shown.int_at("lines.size") == lines.size and shown.int_at("units.size") == unit_at
}

test "a lease with two faults is refused for the one on its earlier line" {
  with_people(people => {
    body = lease_of_lines("L", [["A"], ["A"], ["B"]])
    for (line, status) in [(0, 400), (1, 400), (2, 409)] {
      expect people.finance.post("/leases", body.replace("Line {line}", `\u0000`)).status()
        == status
    }
  })
}

test "of two leases that name a machine at once, one is saved" {
  with_people(people => {
    statuses = tasks.map_index(2, i => {
      people.finance.post("/leases", TestLease { serials: ["OWN-{i}", "BOTH"] }.body()).status()
    })

    expect statuses.sorted() == [201, 409]
  })
}

test "a lease can be deleted and entered again, until a return relies on it" {
  with_people(people => {
    for serial in ["A", "B"] { _ = people.enter(TestLease { serials: [serial] }) }
    _ = people.record("A", tower(64))
    _ = people.book([("A", 2)])
    for id in [1, 2] {
      expect is_refused(people.finance.delete("/leases/{id}"), "has_returns")
    }

    _ = people.finance.delete("/returns/1")
    expect people.finance.delete("/leases/1").status() == 204
    expect people.finance.delete("/leases/1").status() == 404
    expect people.finance.get("/machines").int_at("items.size") == 1
    expect people.enter(TestLease { serials: ["A"], terms: "same_serial" }).size == 1
  })
}

test "deleting a lease drops its machines' records" {
  with_people(people => {
    _ = people.enter_ready(own_lease("A"), tower(32))
    expect people.total("expected_parts_charge", "2026-12-11") == "128.00"

    expect people.finance.delete("/leases/1").status() == 204
    unit_id = people.enter(own_lease("A"))[0]
    shown = people.finance.get("/machines/A")
    expect shown.json_at("contents") == "null" and shown.json_at("is_ready") == "false"
    expect people.total("expected_parts_charge", "2026-12-11") == "0.00"
    expect is_refused(people.book([("A", unit_id)]), "not_ready")
  })
}
