import json
import keys
import server/scenarios { Reply }
import ./scenes { People, TestLease, is_refused, own_lease, test_keys, tower, with_people }

with scenarios, Keys, keys.KeyChecks = test_keys()

// A is booked for unit 1, and B is offered for unit 2.
fn with_return_and_offer(scene: fn(People)) {
  with_people(people => {
    for serial in ["A", "B"] { _ = people.enter_ready(own_lease(serial)) }
    expect people.book([("A", 1)]).status() == 201 and people.offer([("B", 2, 500)]).status() == 201
    scene(people)
  })
}

test "a proposal leaves out a unit that's booked or on an offer, though its rent still runs" {
  with_return_and_offer(people => {
    proposal = people.proposal("2026-12-11")
    expect proposal.json_at("returns") == "[]" and proposal.json_at("left_open") == "[]"
    expect proposal.json_at("overdue_daily_rent_stopped") == "0.00"
    expect proposal.json_at("overdue_daily_rent_left") == "0.00"
    expect people.total("daily_rent", "2026-12-11") == "20.00"
  })
}

test "a taken machine is refused before a taken unit, and that before a machine that isn't ready" {
  with_return_and_offer(people => {
    for (serial, unit_id) in [("A", 2), ("B", 1)] {
      expect is_refused(people.book([(serial, unit_id)]), "machine_taken")
      expect is_refused(people.offer([(serial, unit_id, 500)]), "machine_taken")
    }

    _ = people.enter(own_lease("C"))
    for unit_id in [1, 2] {
      expect is_refused(people.book([("C", unit_id)]), "unit_taken")
    }
  })
}

// Reads all of the lessor's list, two at a time. It has to end on the second page, and show none of
// our ids.
fn People.two_pages(self, path: Str) -> [Reply; 2] {
  first = @lessor.get("{path}?limit=2")
  second = @lessor.get("{path}?limit=2&after={first.text_at("next")}")
  expect json.parse(second.body).at("next").opt_text() is none
  for page in [first, second] {
    expect not page.contains("machine_id") and not page.contains("unit_id")
  }

  [first, second]
}

fn column(page: Reply, name: Str) -> List<Text> {
  List.filled_by(
    page.int_at("items.size"),
    at => page.json_at("items.{at}.{name}").replace(`"`, ""),
  )
}

test "returns and offers are listed in the order sent, and each offer has its own price" {
  with_people(people => {
    serials = List.filled_by(6, at => "P{at + 1}")
    _ = people.enter(TestLease { ..own_lease("P1"), serials })
    for serial in serials { _ = people.record(serial, tower(64)) }
    expect people.book([("P3", 3), ("P1", 1), ("P2", 2)]).status() == 201
    expect people.offer([("P6", 6, 60), ("P4", 4, 40), ("P5", 5, 50)]).status() == 201

    expect people.two_pages("/returns").map(page => column(page, "serial"))
      == [["P3", "P1"], ["P2"]]
    offers = people.two_pages("/buyouts")
    expect offers.map(page => column(page, "serial")) == [["P6", "P4"], ["P5"]]
    expect offers.map(page => column(page, "price")) == [["60.00", "40.00"], ["50.00"]]
  })
}
