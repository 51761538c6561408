import keys
import tasks
import server/scenarios { Reply }
import ./scenes {
  People, TestLease, agree, arrive, is_refused, own_lease, send_truck, test_keys, tower,
  with_people,
}

with scenarios, Keys, keys.KeyChecks = test_keys()

fn People.send_home(self, lease: TestLease) {
  expect @book([(lease.serials[0], @enter_ready(lease))]).status() == 201
}

// Each machine has a lease of its own, and is booked for its own unit. All three share an id.
fn with_booked(serials: [Str], scene: fn(People)) {
  with_people(people => {
    for serial in serials { people.send_home(own_lease(serial)) }
    scene(people)
  })
}

// Lists each recorded return's serial number, and then each box that was set aside, with its code.
fn summary(receipt: Reply) -> Text {
  recorded =
    List.filled_by(receipt.int_at("recorded.size"), at => receipt.text_at("recorded.{at}.serial"))
  set_aside = List.filled_by(receipt.int_at("set_aside.size"), at => {
    receipt.text_at("set_aside.{at}.serial") + ":" + receipt.text_at("set_aside.{at}.code")
  })

  expect receipt.status() == 200
  (recorded + set_aside).join(" ")
}

fn People.unload(self, on: Str, serials: [Text]) -> Text {
  summary(send_truck(@lessor, on, serials))
}

fn People.shown(self, id: Int, field: Str) -> Text { @lessor.get("/returns/{id}").text_at(field) }

test "a truck records each booked return once, in the order sent" {
  with_booked(["A", "B", "C"], people => {
    receipt = send_truck(people.lessor, "2026-12-11", ["b", "A", "B"])
    (a, b) = (people.lessor.get("/returns/1").body, people.lessor.get("/returns/2").body)
    expect receipt.status() == 200 and receipt.body == "\{\"recorded\":[{b},{a}],\"set_aside\":[]}"
    for id in 1..=2 {
      expect people.shown(id, "status") == "arrived"
        and people.shown(id, "arrived_on") == "2026-12-11"
    }

    expect people.shown(3, "status") == "booked"
    expect people.total("units_out", "2026-12-31") == "1"
      and people.total("overdue_rent", "2026-12-31") == "500.00"
  })
}

test "a wrong box doesn't hold up the rest, and a recorded date stays" {
  with_booked(["A", "B", "C"], people => {
    _ = people.unload("2026-12-11", ["b", "A", "B"])
    expect people.unload("2026-12-09", ["A", "TYPO", "C"])
      == "C A:already_arrived TYPO:unknown_machine"
    expect people.shown(1, "arrived_on") == "2026-12-11"
    expect people.total("overdue_rent", "2026-12-31") == "280.00"

    expect people.inspect(1, tower(64)).text_at("status") == "accepted"
    expect people.unload("2026-12-09", ["A", "TYPO", "C"])
      == "A:already_arrived TYPO:unknown_machine C:already_arrived"
    expect people.total("overdue_rent", "2026-12-31") == "280.00"
  })
}

test "a rejected machine isn't booked until it has a new return, which then gets the date" {
  with_people(people => {
    for serial in ["A", "B"] { _ = people.enter_ready(own_lease(serial)) }
    _ = people.book([("A", 2)])
    _ = arrive(people.lessor, 1, "2026-12-11")
    expect people.inspect(1, tower(32)).text_at("status") == "rejected"
    expect people.unload("2026-12-15", ["A"]) == "A:not_booked"

    _ = people.record("A", tower(64))
    _ = people.book([("A", 2)])
    expect send_truck(people.lessor, "2026-12-15", ["A"]).int_at("recorded.0.id") == 2
    expect people.shown(1, "arrived_on") == "2026-12-11"
    expect people.finance.get("/leases/2/statement?on=2026-12-31").json_at("total.overdue_rent")
      == "140.00"
  })
}

test "we only admit to knowing a machine that the lessor is shown on a return or a buy-out" {
  with_people(people => {
    for serial in ["A", "B", "C", "D", "KEPT"] { _ = people.enter_ready(own_lease(serial)) }
    _ = people.book([("A", 2)])
    _ = people.offer([("C", 4, 500)])
    truck: List<Text> = ["B", "C", "D", "KEPT"]
    listed = "B:not_booked C:not_booked D:not_booked KEPT:unknown_machine"
    expect people.unload("2026-12-11", truck) == listed
    expect agree(people.lessor, 1, "2026-12-11").status() == 200
    expect people.unload("2026-12-11", truck) == listed

    expect people.finance.delete("/returns/1").status() == 204
    expect people.unload("2026-12-11", ["A", "B"]) == "A:unknown_machine B:unknown_machine"
  })
}

test "a machine whose return a technician has canceled is unknown" {
  with_booked(["A"], people => {
    expect people.technician.delete("/returns/1").status() == 204
    expect people.unload("2026-12-11", ["A"]) == "A:unknown_machine"
  })
}

test "a box is set aside until both its own lease and its unit's have started" {
  (machine, unit) = each(("N", 2), ("N", 3), ("B", 2))
  with_booked(["A"], people => {
    _ = people.enter_ready(TestLease {
      ..own_lease("N"),
      starts_on: "2026-12-15",
      due_on: "2027-06-01",
    })

    _ = people.enter_ready(own_lease("B"))
    expect people.book([(machine, unit)]).status() == 201

    expect people.unload("2026-12-11", [machine, "A"]) == "A {machine}:before_lease_start"
    expect people.unload("2026-12-14", [machine]) == "{machine}:before_lease_start"
    expect people.shown(2, "status") == "booked"
    expect people.unload("2026-12-15", [machine]) == machine
  })
}

test "a machine that's leased again has to come on a later truck" {
  with_booked(["A"], people => {
    _ = arrive(people.lessor, 1, "2026-12-11")
    _ = people.inspect(1, tower(64))
    again = TestLease {
      serials: ["A"],
      reference: "again",
      starts_on: "2026-12-01",
      due_on: "2027-06-01",
    }

    unit_id = people.enter(again)[0]
    _ = people.record("A", tower(64))
    expect people.unload("2026-12-12", ["A"]) == "A:not_booked"

    expect people.book([("A", unit_id)]).status() == 201
    expect people.unload("2026-11-30", ["A"]) == "A:before_lease_start"  // It's out of order too.
    expect people.unload("2026-12-11", ["A"]) == "A:arrivals_out_of_order"
    expect send_truck(people.lessor, "2026-12-12", ["A"]).int_at("recorded.0.id") == 2
    expect people.shown(1, "arrived_on") == "2026-12-11"
    expect people.shown(2, "arrived_on") == "2026-12-12"
  })
}

test "an accepted machine on a later truck isn't booked, whether or not it's leased again" {
  with_booked(["A"], people => {
    _ = arrive(people.lessor, 1, "2026-12-11")
    expect people.unload("2027-01-05", ["A"]) == "A:already_arrived"

    expect people.inspect(1, tower(64)).text_at("status") == "accepted"
    days = ["2026-12-09", "2026-12-11", "2026-12-12"]
    receipts = days.map(day => send_truck(people.lessor, day, ["A"]))
    expect receipts.map(summary) == ["A:already_arrived", "A:already_arrived", "A:not_booked"]

    again = TestLease {
      ..own_lease("A"),
      reference: "again",
      starts_on: "2026-12-12",
      due_on: "2027-01-01",
    }

    expect people.finance.post("/leases", again.body()).int_at("id") == 2
    for at, day in days {
      expect send_truck(people.lessor, day, ["A"]).body == receipts[at].body
    }

    expect people.unload("2027-01-05", ["A"]) == "A:not_booked"

    _ = people.record("A", tower(64))
    expect people.book([("A", 2)]).status() == 201
    expect people.unload("2027-01-05", ["A"]) == "A"
    expect people.finance.get("/leases/2/statement?on=2027-01-08").json_at("total.overdue_rent")
      == "40.00"
  })
}

test "a machine that was bought out and leased again has to come after the buy-out ends" {
  with_people(people => {
    _ = people.offer([("A", people.enter_ready(own_lease("A")), 500)])
    _ = agree(people.lessor, 1, "2026-12-11")
    unit_id = people.enter(TestLease { serials: ["A"], reference: "again" })[0]
    _ = people.record("A", tower(64))
    _ = people.book([("A", unit_id)])
    expect people.unload("2026-12-11", ["A"]) == "A:arrivals_out_of_order"
    expect people.unload("2026-12-12", ["A"]) == "A"
  })
}

test "an arrival from a truck is corrected and withdrawn as one that was sent alone is" {
  is_by_truck = each(true, false)
  with_booked(["A"], people => {
    if is_by_truck {
      _ = people.unload("2026-12-11", ["A"])
    } else {
      _ = arrive(people.lessor, 1, "2026-12-11")
    }

    expect is_refused(people.finance.delete("/returns/1"), "already_arrived")
    expect is_refused(arrive(people.lessor, 1, "2026-12-12"), "in_own_favor")
    expect arrive(people.lessor, 1, "2026-12-10").status() == 200
    expect people.finance.delete("/returns/1/arrival").status() == 204
    expect people.unload("2026-12-20", ["A"]) == "A"
    expect people.total("overdue_rent", "2026-12-31") == "190.00"
  })
}

test "a truck that's retried under its key gets the first reply" {
  with_booked(["A"], people => {
    dock = people.lessor.with_header("idempotency-key", "truck-1")
    for _ in 0..2 {
      expect summary(send_truck(dock, "2026-12-11", ["A", "TYPO"])) == "A TYPO:unknown_machine"
    }
  })
}

test "of two trucks at once, only one records a box that's on both" {
  with_booked(["A", "B", "C"], people => {
    days = ["2026-12-11", "2026-12-09"]
    receipts =
      tasks.map_index(2, i => people.unload(days[i], if i == 0 { ["A", "B"] } else { ["B", "C"] }))
    winner = if receipts[0] == "A B" { 0 } else { 1 }
    expect receipts
      == if winner == 0 { ["A B", "C B:already_arrived"] } else { ["A B:already_arrived", "B C"] }
    for id, day in [days[0], days[winner], days[1]] {
      expect people.shown(id + 1, "arrived_on") == day
    }
  })
}

test "a return that's canceled as its truck is recorded is one or the other" {
  with_booked(["A", "B"], people => {
    answers = tasks.map_index(2, i => {
      if i == 0 { return people.unload("2026-12-11", ["A", "B"]) }
      "{people.finance.delete("/returns/1").status()}"
    })

    expect answers == ["A B", "409"] or answers == ["B A:unknown_machine", "204"]
  })
}

fn others(count: Size) -> List<Text> { List.filled_by(count, i => "OTHER-{i}") }

test "a truck that's refused records nothing" {
  with_booked(["A"], people => {
    for client in [people.finance, people.technician] {
      expect send_truck(client, "2026-12-11", ["A"]).status() == 403
    }

    expect send_truck(people.lessor, "2099-01-01", ["A"]).status() == 400
    expect send_truck(people.lessor, "2026-12-11", []).status() == 400
    expect send_truck(people.lessor, "2026-12-11", ["A", "CN/123"]).status() == 400
    expect send_truck(people.lessor, "2026-12-11", others(3_000) + ["A"]).status() == 400
    expect people.shown(1, "status") == "booked"
  })
}

test "a second scan doesn't put a full truck over the limit" {
  with_booked(["A"], people => {
    receipt = send_truck(people.lessor, "2026-12-11", others(2_999) + ["A", "a"])
    expect receipt.int_at("recorded.size") == 1 and receipt.int_at("set_aside.size") == 2_999
  })
}

test "a truck's date has to have begun somewhere, even if nothing on it is booked" {
  serial = each("A", "TYPO")
  with_booked(["A"], people => {
    expect send_truck(people.lessor, "2027-03-02", [serial]).status() == 400
    scenarios.wait(1h)  // It's now past 10:00 UTC.
    expect send_truck(people.lessor, "2027-03-02", [serial]).status() == 200
  })
}
