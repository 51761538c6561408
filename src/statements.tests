import keys
import server/scenarios
import ./scenes { People, TestLease, agree, arrive, own_lease, test_keys, tower, with_people }

with scenarios, Keys, keys.KeyChecks = test_keys()

test "the statement adds up the rent of each lease, today or on another day" {
  with_people(people => {
    _ = people.enter(TestLease { serials: ["A", "B"] })  // They're 28 days overdue.
    _ = people.enter(TestLease { serials: ["C"], due_on: "2027-03-11" })

    today = people.finance.get("/statement")
    expect today.text_at("on") == "2027-03-01" and today.int_at("total.units_out") == 3
    expect today.json_at("total.daily_rent") == "40.00"
    expect today.json_at("leases.0.overdue_rent") == "840.00"
    expect today.json_at("leases.1.remaining_rent") == "100.00"

    later = people.finance.get("/leases/2/statement?on=2027-03-13")
    expect later.json_at("total.remaining_rent") == "0.00"
    expect later.json_at("units.0.overdue_rent") == "30.00"
    expect later.json_at("units.0.missing") == "null"
    expect people.finance.get("/leases/3/statement").status() == 404
  })
}

test "rent stops on the arrival date, and not at the booking or the inspection" {
  with_people(people => {
    _ = people.enter(TestLease { serials: ["A"] })
    _ = people.record("A", tower(64))
    _ = people.book([("A", 1)])
    expect people.total("overdue_rent") == "420.00"

    _ = arrive(people.lessor, 1, "2027-02-11")
    expect people.total("overdue_rent") == "150.00" and people.total("daily_rent") == "0.00"

    scenarios.kill()
    scenarios.wait(scenarios.day * 90)
    scenarios.start([])
    expect people.total("overdue_rent") == "150.00"
    _ = people.inspect(1, tower(32))
    expect people.total("overdue_rent") == "150.00" and people.total("units_out") == "0"
  })
}

test "the technician's record gives an estimate, which the inspection replaces" {
  with_people(people => {
    _ = people.enter(TestLease { serials: ["A"] })
    _ = people.record("A", tower(32))
    expect people.total("expected_parts_charge") == "128.00"

    _ = people.book([("A", 1)])
    _ = arrive(people.lessor, 1, "2027-02-11")
    expect people.total("expected_parts_charge") == "128.00"

    _ = people.inspect(1, tower(48, 0))
    expect people.total("expected_parts_charge") == "0.00"
    expect people.total("inspected_parts_charge") == "964.00"
    shown = people.finance.get("/leases/1/statement")
    expect shown.int_at("units.0.missing.memory_gb") == 16
    expect shown.int_at("units.0.missing.graphics_card") == 1
  })
}

test "a substitute stops the rent of the unit that it closes, unless it's rejected" {
  with_people(people => {
    _ = people.enter(TestLease { serials: ["A"], minimums: tower(128) })
    _ = people.enter(TestLease { serials: ["B"], overdue_daily_rent: 50 })
    _ = people.record("A", tower(64))
    _ = people.book([("A", 2)])
    _ = arrive(people.lessor, 1, "2027-02-11")
    expect people.total("daily_rent") == "15.00" and people.total("overdue_rent") == "920.00"
    expect people.total("expected_parts_charge") == "0.00"
    expect people.finance.get("/leases/2/statement").text_at("units.0.returned_serial") == "A"

    _ = people.inspect(1, tower(32))
    expect people.total("daily_rent") == "65.00" and people.total("overdue_rent") == "1820.00"
    expect people.total("inspected_parts_charge") == "0.00"
  })
}

test "neither a rejected return nor a serial number's last lease gives a unit its arrival date" {
  with_people(people => {
    _ = people.enter(TestLease { serials: ["A", "B"] })
    for serial in ["A", "B"] { _ = people.record(serial, tower(64)) }
    _ = people.book([("B", 1)])
    _ = arrive(people.lessor, 1, "2027-02-05")
    _ = people.inspect(1, tower(32))
    _ = people.book([("A", 1)])
    expect people.finance.get("/leases/1/statement").json_at("units.0.arrived_on") == "null"

    _ = arrive(people.lessor, 2, "2027-02-11")
    _ = people.inspect(2, tower(64))
    _ = people.enter(TestLease { serials: ["A"], reference: "again" })
    expect people.finance.get("/leases/1/statement").json_at("units.0.overdue_rent") == "150.00"
    expect people.total("units_out") == "2" and people.total("overdue_rent") == "990.00"
  })
}

test "a corrected rejection corrects the charge that's expected for the machine's own unit" {
  with_people(people => {
    _ = people.enter(TestLease { serials: ["A", "B"] })
    _ = people.record("A", tower(64))
    _ = people.book([("A", 2)])
    _ = arrive(people.lessor, 1, "2027-02-11")
    _ = people.inspect(1, tower(3, 0))
    expect people.total("expected_parts_charge") == "1144.00"

    for (memory_gb, charge) in [(32, "128.00"), (48, "64.00")] {
      expect people.inspect(1, tower(memory_gb)).status() == 200
      expect people.total("expected_parts_charge") == charge
      expect people.technician.get("/machines/A").json_at("contents") == tower(memory_gb)
    }
  })
}

// ## Buy-outs

test "a buy-out stops no rent until it's agreed, and its price counts whatever the day" {
  with_people(people => {
    _ = people.enter(own_lease("LOST"))
    expect people.offer([("LOST", 1, 800)]).status() == 201
    for (name, amount) in [
      ("daily_rent", "10.00"),
      ("overdue_rent", "300.00"),
      ("offered_buyout_price", "800.00"),
      ("agreed_buyout_price", "0.00"),
    ] {
      expect people.total(name, "2026-12-31") == amount
    }

    proposal = people.proposal("2026-12-10")
    expect proposal.int_at("returns.size") == 0 and proposal.int_at("left_open.size") == 0

    expect agree(people.lessor, 1, "2026-12-11").status() == 200
    for (name, day, amount) in [
      ("units_out", "2026-12-31", "0"),
      ("daily_rent", "2026-12-31", "0.00"),
      ("overdue_rent", "2026-12-31", "100.00"),
      ("offered_buyout_price", "2026-12-31", "0.00"),
      ("agreed_buyout_price", "2026-12-31", "800.00"),
      ("units_out", "2026-12-05", "1"),
      ("overdue_rent", "2026-12-05", "40.00"),
      ("offered_buyout_price", "2026-12-05", "0.00"),
      ("agreed_buyout_price", "2026-12-05", "800.00"),
    ] {
      expect people.total(name, day) == amount
    }

    _ = agree(people.lessor, 1, "2026-12-09")
    expect people.total("overdue_rent", "2026-12-31") == "80.00"
    _ = agree(people.finance, 1, "2026-12-15")
    expect people.total("overdue_rent", "2026-12-31") == "140.00"
  })
}

test "no parts are charged for a unit with a buy-out, or for a machine that's on one" {
  (serial, unit_id) = each(("A", 2), ("B", 1), ("A", 1))
  with_people(people => {
    for name in ["A", "B"] { _ = people.enter(own_lease(name)) }
    _ = people.record("A", tower(32))
    _ = people.record("B", tower(64))
    expect people.total("expected_parts_charge") == "128.00"

    _ = people.offer([(serial, unit_id, 500)])
    expect people.total("expected_parts_charge") == "0.00"
    for lease_id in [1, unit_id] {
      expect people.finance.get("/leases/{lease_id}/statement").json_at("units.0.missing") == "null"
    }

    _ = people.lessor.delete("/buyouts/1")
    expect people.total("expected_parts_charge") == "128.00"
  })
}

test "a unit shows its buy-out, which isn't a return" {
  with_people(people => {
    _ = people.enter(TestLease { serials: ["A", "B"] })
    _ = people.offer([("A", 2, 500)])
    _ = agree(people.lessor, 1, "2027-02-11")
    shown = people.finance.get("/leases/1/statement")
    expect shown.int_at("units.1.buyout_id") == 1
      and shown.text_at("units.1.ends_on") == "2027-02-11"
    expect shown.json_at("units.1.agreed_buyout_price") == "500.00"
    for name in [
      "0.buyout_id", "0.ends_on", "1.returned_serial", "1.return_status", "1.arrived_on",
    ] {
      expect shown.json_at("units.{name}") == "null"
    }
  })
}
