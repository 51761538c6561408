import keys
import server/scenarios
import ./scenes { TestLease, is_refused, panel, test_keys, tower, with_people }

with scenarios, Keys, keys.KeyChecks = test_keys()

test "a machine's contents are unknown until they're recorded, and the latest record counts" {
  with_people(people => {
    _ = people.enter(TestLease { serials: ["A", "B"] })
    expect people.technician.get("/machines/A").json_at("contents") == "null"

    expect people.record("A", tower(128), is_ready: false).status() == 204
    expect people.finance.get("/machines?is_ready=true").int_at("items.size") == 0
    expect people.record("a", tower(32)).status() == 204

    ready = people.finance.get("/machines?is_ready=true")
    expect ready.int_at("items.size") == 1 and ready.json_at("items.0.contents") == tower(32)
    expect people.finance.get("/machines").int_at("items.size") == 2
  })
}

// It might turn out to be on a lease that demands it back.
test "a machine that finance hasn't entered can't be recorded" {
  with_people(people => { expect people.record("A", tower(64)).status() == 404 })
}

test "a workstation can't be recorded as a monitor" {
  with_people(people => {
    _ = people.enter(TestLease { serials: ["A"] })
    expect is_refused(people.record("A", panel), "wrong_kind")
  })
}
