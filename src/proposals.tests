import keys
import server/scenarios
import ./scenes { People, TestLease, arrive, is_refused, panel, test_keys, tower, with_people }

with scenarios, Keys, keys.KeyChecks = test_keys()

// The dear unit's machine is still in use. Of the two that are ready, the better is demanded back.
fn with_wrapped_film(scene: fn(People)) {
  with_people(people => {
    _ = people.enter(TestLease { serials: ["CHEAP"], overdue_daily_rent: 5 })
    _ = people.enter(TestLease { serials: ["DEAR"], overdue_daily_rent: 50 })
    _ = people.enter(TestLease { serials: ["OWED"], terms: "same_serial", overdue_daily_rent: 2 })
    _ = people.record("CHEAP", tower(64))
    _ = people.record("DEAR", tower(64), is_ready: false)
    _ = people.record("OWED", tower(256, 0))
    scene(people)
  })
}

test "a proposal stops the dearest rent, and can be booked as it is" {
  with_wrapped_film(people => {
    proposal = people.finance.get("/proposal")
    expect proposal.text_at("returns.0.serial") == "CHEAP"
    expect proposal.text_at("returns.0.original_serial") == "DEAR"
    expect proposal.text_at("returns.1.source") == "original"
    expect proposal.text_at("left_open.0.original_serial") == "CHEAP"
    expect proposal.json_at("overdue_daily_rent_stopped") == "52.00"
    expect proposal.json_at("overdue_daily_rent_left") == "5.00"
    expect proposal.json_at("parts_charge") == "900.00"

    expect people.finance.post("/returns", proposal.body).int_at("returns.size") == 2
    expect people.finance.get("/proposal").int_at("returns.size") == 0

    _ = people.record("DEAR", tower(64))
    rest = people.finance.get("/proposal")
    expect rest.text_at("returns.0.original_serial") == "CHEAP"
      and rest.int_at("left_open.size") == 0
  })
}

test "a proposal that's out of date isn't booked" {
  with_wrapped_film(people => {
    proposal = people.finance.get("/proposal")
    _ = people.record("CHEAP", tower(32))
    expect is_refused(people.finance.post("/returns", proposal.body), "below_minimums")
  })
}

test "a unit is proposed again once its substitute has been rejected" {
  with_wrapped_film(people => {
    _ = people.book([("CHEAP", 2)])
    _ = arrive(people.lessor, 1, "2027-02-11")
    expect people.finance.get("/proposal").json_at("overdue_daily_rent_left") == "5.00"
    _ = people.inspect(1, tower(32))
    expect people.finance.get("/proposal").json_at("overdue_daily_rent_left") == "55.00"
  })
}

test "a proposal looks 30 days ahead, unless it's asked otherwise" {
  with_people(people => {
    _ = people.enter(TestLease { serials: ["A"], due_on: "2027-04-01" })
    _ = people.record("A", tower(64))
    for (query, count) in [
      ("", 0),
      ("within_days=31", 1),
      ("on=2027-03-02", 1),
      ("on=2025-12-31&within_days=9999", 0),  // The lease hasn't started.
    ] {
      expect people.finance.get("/proposal?{query}").int_at("returns.size") == count
    }

    for days in [-1, Int.max_value()] {
      expect people.finance.get("/proposal?within_days={days}").status() == 400
    }
  })
}

test "monitors are matched with monitors, and a missing stand is charged" {
  with_people(people => {
    monitors = TestLease { serials: ["M1", "M2"] }.body()
      .replace(tower(64), panel)
      .replace(`"graphics_card": 900`, `"stand": 35`)
    expect people.finance.post("/leases", monitors).status() == 201
    _ = people.enter(TestLease { serials: ["W"], due_on: "2028-01-01" })
    _ = people.record("W", tower(64))
    _ = people.record("M1", panel.replace("true", "false"))

    proposal = people.finance.get("/proposal")
    expect proposal.int_at("returns.size") == 1 and proposal.json_at("parts_charge") == "35.00"
    expect people.finance.post("/returns", proposal.body).status() == 201
    _ = arrive(people.lessor, 1, "2027-02-11")
    expect people.inspect(1, panel).text_at("status") == "accepted"
    expect people.finance.get("/statement").json_at("total.inspected_parts_charge") == "0.00"
  })
}
