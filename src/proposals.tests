import keys
import random
import server/scenarios { Reply }
import ./leases
import ./scenes {
  People, TestLease, agree, arrive, is_refused, later, own_lease, panel, test_keys, tower,
  with_late_starter, with_people,
}

with scenarios, Keys, keys.KeyChecks = test_keys()

// The dear unit's machine is still in use. Of the two that are ready, the better is demanded back.
fn with_wrapped_film(scene: fn(People)) {
  with_people(people => {
    _ = people.enter(TestLease { serials: ["CHEAP"], overdue_daily_rent: 5 })
    _ = people.enter(TestLease { serials: ["DEAR"], overdue_daily_rent: 50 })
    _ = people.enter(TestLease { serials: ["OWED"], terms: "same_serial", overdue_daily_rent: 2 })
    _ = people.record("CHEAP", tower(64))
    _ = people.record("DEAR", tower(64), is_ready: false)
    _ = people.record("OWED", tower(256, 0))
    scene(people)
  })
}

test "a proposal stops the dearest rent, and can be booked as it is" {
  with_wrapped_film(people => {
    proposal = people.finance.get("/proposal")
    expect proposal.text_at("returns.0.serial") == "CHEAP"
    expect proposal.text_at("returns.0.original_serial") == "DEAR"
    expect proposal.text_at("returns.1.source") == "original"
    expect proposal.text_at("left_open.0.original_serial") == "CHEAP"
    expect proposal.json_at("overdue_daily_rent_stopped") == "52.00"
    expect proposal.json_at("overdue_daily_rent_left") == "5.00"
    expect proposal.json_at("parts_charge") == "900.00"

    expect people.finance.post("/returns", proposal.body).int_at("returns.size") == 2
    expect people.finance.get("/proposal").int_at("returns.size") == 0

    _ = people.record("DEAR", tower(64))
    rest = people.finance.get("/proposal")
    expect rest.text_at("returns.0.original_serial") == "CHEAP"
      and rest.int_at("left_open.size") == 0
  })
}

test "a proposal that's out of date isn't booked" {
  with_wrapped_film(people => {
    proposal = people.finance.get("/proposal")
    _ = people.record("CHEAP", tower(32))
    expect is_refused(people.finance.post("/returns", proposal.body), "below_minimums")
  })
}

test "a unit is proposed again once its substitute has been rejected" {
  with_wrapped_film(people => {
    _ = people.book([("CHEAP", 2)])
    _ = arrive(people.lessor, 1, "2027-02-11")
    expect people.finance.get("/proposal").json_at("overdue_daily_rent_left") == "5.00"
    _ = people.inspect(1, tower(32))
    expect people.finance.get("/proposal").json_at("overdue_daily_rent_left") == "55.00"
  })
}

test "a proposal looks 30 days ahead, unless it's asked otherwise" {
  with_people(people => {
    _ = people.enter(TestLease { serials: ["A"], due_on: "2027-04-01" })
    _ = people.record("A", tower(64))
    for (query, count) in [
      ("", 0),
      ("within_days=31", 1),
      ("on=2027-03-02", 1),
      ("on=2025-12-31&within_days=9999", 0),  // The lease hasn't started.
    ] {
      expect people.finance.get("/proposal?{query}").int_at("returns.size") == count
    }

    for days in [-1, Int.max_value()] {
      expect people.finance.get("/proposal?within_days={days}").status() == 400
    }
  })
}

test "monitors are matched with monitors, and a missing stand is charged" {
  with_people(people => {
    part_prices = `{"memory_gb": 4, "stand": 35}`
    _ = people.enter(TestLease { serials: ["M1", "M2"], minimums: panel, part_prices })
    _ = people.enter(TestLease { serials: ["W"], due_on: "2028-01-01" })
    _ = people.record("W", tower(64))
    _ = people.record("M1", panel.replace("true", "false"))

    proposal = people.finance.get("/proposal")
    expect proposal.int_at("returns.size") == 1 and proposal.json_at("parts_charge") == "35.00"
    expect people.finance.post("/returns", proposal.body).status() == 201
    _ = arrive(people.lessor, 1, "2027-02-11")
    expect people.inspect(1, panel).text_at("status") == "accepted"
    expect people.total("inspected_parts_charge") == "0.00"
  })
}

// The nth unit's search is proved to go through the machines at most n times. Looking at one has
// been measured at 6 to 11 ns, so this leaves room for a slower server.
test "the route has time for the longest search that the largest studio could need" {
  size = leases.max_machines
  looks = size * size * (size + 1) / 2
  expect (options.time_limit else 30s) >= 20us * (looks / 1_000)
}

// ## Around a due date

fn dear_lease() -> TestLease {
  TestLease { serials: ["D"], due_on: "2026-12-01", overdue_daily_rent: 100 }
}

// Only C is ready. Its lease is cheap, and is due a month before D's.
fn with_cheap_lease_and(dear: TestLease, scene: fn(People)) {
  with_people(people => {
    cheap = TestLease { serials: ["C"], due_on: "2026-11-01", daily_rent: 1, overdue_daily_rent: 1 }
    _ = people.enter(cheap)
    _ = people.enter(dear)
    _ = people.record("C", tower(64))
    scene(people)
  })
}

// Each machine and the original of the unit that it closes, in the proposal's order.
fn moves(proposal: Reply) -> List<Text> {
  List.filled_by(proposal.int_at("returns.size"), at => {
    machine = proposal.text_at("returns.{at}.serial")
    "{machine} for {proposal.text_at("returns.{at}.original_serial")}"
  })
}

fn stopped(proposal: Reply) -> Text { proposal.json_at("overdue_daily_rent_stopped") }
fn left(proposal: Reply) -> Text { proposal.json_at("overdue_daily_rent_left") }

test "from its due date on, a dear unit takes the machine of a cheap overdue one" {
  with_cheap_lease_and(dear_lease(), people => {
    for on in ["2026-12-01", "2026-12-02"] {
      proposal = people.proposal(on)
      expect moves(proposal) == ["C for D"]
      expect proposal.text_at("returns.0.source") == "swapped"
      expect proposal.json_at("returns.0.is_overdue") == "true"
      expect proposal.text_at("left_open.0.original_serial") == "C"
      expect stopped(proposal) == "100.00" and left(proposal) == "1.00"
    }
  })
}

test "on the day before its due date, a dear unit waits" {
  with_cheap_lease_and(dear_lease(), people => {
    proposal = people.proposal("2026-11-30")
    expect moves(proposal) == ["C for C"]
    expect proposal.text_at("left_open.0.original_serial") == "D"
    expect proposal.json_at("left_open.0.is_overdue") == "false"
    expect stopped(proposal) == "1.00" and left(proposal) == "0.00"
  })
}

test "on its due date, a dear unit is listed first" {
  with_cheap_lease_and(dear_lease(), people => {
    _ = people.record("D", tower(64))
    proposal = people.finance.get("/proposal?on=2026-12-01&within_days=0")
    expect moves(proposal) == ["D for D", "C for C"]
    expect stopped(proposal) == "101.00" and left(proposal) == "0.00"
  })
}

test "on its due date, a unit with cheaper overdue rent waits, and that rent is left running" {
  with_cheap_lease_and(TestLease { ..dear_lease(), overdue_daily_rent: 0.50 }, people => {
    proposal = people.proposal("2026-12-01")
    expect moves(proposal) == ["C for C"]
    expect proposal.text_at("left_open.0.original_serial") == "D"
    expect proposal.json_at("left_open.0.is_overdue") == "true"
    expect stopped(proposal) == "1.00" and left(proposal) == "0.50"
  })
}

test "on its due date, a unit that demands its original waits, and its rent is left running" {
  with_cheap_lease_and(TestLease { ..dear_lease(), terms: "same_serial" }, people => {
    proposal = people.proposal("2026-12-01")
    expect moves(proposal) == ["C for C"]
    expect stopped(proposal) == "1.00" and left(proposal) == "100.00"
  })
}

test "a proposal that's carried out on the due date avoids all of the dear overdue rent" {
  with_cheap_lease_and(dear_lease(), people => {
    proposal = people.proposal("2026-12-01")
    expect people.finance.post("/returns", proposal.body).status() == 201
    expect arrive(people.lessor, 1, "2026-12-01").status() == 200

    statement = people.finance.get("/statement?on=2026-12-02")
    expect statement.json_at("leases.1.overdue_rent") == "0.00"
    expect statement.json_at("leases.1.daily_rent") == "0.00"
    expect statement.json_at("leases.0.overdue_rent") == "31.00"
    expect statement.json_at("leases.0.daily_rent") == "1.00"
  })
}

// ## The choice of machine

test "a machine isn't proposed until its own lease starts" {
  with_late_starter(people => {
    early = people.proposal("2026-12-19")
    expect moves(early).is_empty() and early.text_at("left_open.0.original_serial") == "OLD"

    proposal = people.proposal("2026-12-20")
    expect moves(proposal) == ["NEW for OLD"] and proposal.text_at("returns.0.source") == "borrowed"
  })
}

test "nor is it once another machine is booked for its own unit" {
  with_late_starter(people => {
    _ = people.enter(TestLease { serials: ["OTHER"], due_on: "2027-06-01" })
    _ = people.record("OTHER", tower(64))
    expect people.book([("OTHER", 2)]).status() == 201
    expect moves(people.proposal("2026-12-19")).is_empty()
    expect moves(people.proposal("2026-12-20")) == ["NEW for OLD"]
  })
}

// DUE isn't ready. The other leases are entered in either order.
fn with_due_unit_and(one: TestLease, other: TestLease, scene: fn(People)) {
  others = each([one, other], [other, one])
  with_people(people => {
    _ = people.enter(TestLease { serials: ["DUE"], due_on: "2026-12-01" })
    for lease in others { _ = people.enter(lease) }
    scene(people)
  })
}

test "a proposal borrows from the cheaper unit, even if it has the better machine" {
  // Their ordinary rents are the same.
  stripped = TestLease { ..own_lease("STRIPPED", 256), overdue_daily_rent: 45 }
  mid = TestLease { ..own_lease("MID", 128), overdue_daily_rent: 22 }
  with_due_unit_and(later(stripped), later(mid), people => {
    _ = people.record("STRIPPED", tower(64))
    _ = people.record("MID", tower(128))
    expect moves(people.proposal("2026-12-10")) == ["MID for DUE"]
  })
}

test "a proposal borrows the plainer machine, but never borrows just to keep a better one" {
  with_due_unit_and(later(own_lease("BIG", 256)), later(own_lease("SMALL")), people => {
    _ = people.record("BIG", tower(256))
    _ = people.record("SMALL", tower(64))
    proposal = people.proposal("2026-12-10")
    expect moves(proposal) == ["SMALL for DUE"]
      and proposal.text_at("returns.0.source") == "borrowed"

    _ = people.record("DUE", tower(256))
    expect moves(people.proposal("2026-12-10")) == ["DUE for DUE"]
  })
}

test "a proposal borrows the smaller monitor" {
  sizes = each([24, 27, 32], [24, 32, 27])
  with_people(people => {
    for inches in sizes {
      monitor = panel.replace("27.0", "{inches}")
      due_on = if inches == 24 { "2026-12-01" } else { "2027-06-01" }
      _ = people.enter(TestLease { serials: ["M{inches}"], due_on, minimums: monitor })
      expect people.record("M{inches}", monitor, is_ready: inches != 24).status() == 204
    }

    expect moves(people.proposal("2026-12-10")) == ["M27 for M24"]
  })
}

// ## Stranding

// Each return's `strands`, and the stranded rent before and after.
fn warnings(reply: Reply) -> (List<Bool>, Money, Money) {
  proposal = json.decode<Proposal>(reply.body)
  strands = proposal.returns.map(each => each.strands)
  (strands, proposal.stranded_daily_rent_before, proposal.stranded_daily_rent_after)
}

// Each leftover machine, and the original of the stranded unit that it's listed with.
fn stranded(reply: Reply) -> List<Text> {
  json.decode<Proposal>(reply.body).stranded
    .map(each => { "{each.serial} for {each.unit.value.original_serial}" })
}

// DUE has never been recorded.
fn with_big_to_borrow(scene: fn(People)) {
  with_people(people => {
    _ = people.enter(own_lease("DUE"))
    _ = people.enter_ready(later(own_lease("BIG", 256, 45)))
    scene(people)
  })
}

test "a return strands a unit, unless a machine that isn't ready could close that" {
  with_big_to_borrow(people => {
    proposal = people.proposal("2026-12-10")
    expect moves(proposal) == ["BIG for DUE"] and warnings(proposal) == ([true], 0, 45)
    expect proposal.json_at("stranded")
      == """
        [\{"serial":"DUE","unit_id":2,"original_serial":"BIG","reference":"L-BIG","line_id":2,
        "due_on":"2027-06-01","is_overdue":false,"overdue_daily_rent":45.00}]
        """.replace("\n", "")

    _ = people.record("DUE", tower(256), is_ready: false)
    safe = people.proposal("2026-12-10")
    expect moves(safe) == ["BIG for DUE"] and warnings(safe) == ([false], 0, 0)
    expect stranded(safe).is_empty()
  })
}

test "the stranded list can be offered with its prices, and then nothing is stranded" {
  with_big_to_borrow(people => {
    expect people.finance.post("/returns", people.proposal("2026-12-10").body).status() == 201
    next = people.proposal("2026-12-10")
    expect warnings(next) == ([], 45, 45)

    priced = next.json_at("stranded").replace(`"serial"`, `"price":2000.00,"serial"`)
    expect people.finance.post("/buyouts", "\{\"buyouts\": {priced}}").status() == 201
    expect warnings(people.proposal("2026-12-10")) == ([], 0, 0)

    statement = "/leases/2/statement?on=2026-12-10"
    expect people.finance.get(statement).json_at("total.remaining_rent") == "7785.00"
    expect agree(people.lessor, 1, "2026-12-20").status() == 200
    expect people.finance.get(statement).json_at("total.remaining_rent") == "450.00"
  })
}

test "of two borrowings, the later strands the cheaper lender" {
  with_people(people => {
    for (serial, rent, memory_gb) in [("D1", Money(30), 256), ("D2", Money(20), 64)] {
      _ = people.enter(own_lease(serial, rent: rent))
      _ = people.record(serial, tower(memory_gb), is_ready: false)
    }

    _ = people.enter_ready(later(own_lease("B1", 256, 45)))
    _ = people.enter_ready(later(own_lease("B2", 256, 40)))

    proposal = people.proposal("2026-12-10")
    expect proposal.text_at("returns.0.original_serial") == "D1"
    expect warnings(proposal) == ([false, true], 0, 40) and stranded(proposal) == ["D2 for B2"]
  })
}

test "a machine whose lease hasn't started can save a unit, unless it's demanded back" {
  terms = each("equal_or_better", "same_serial")
  with_people(people => {
    _ = people.enter_ready(later(own_lease("X", 128, 50)))
    _ = people.enter_ready(own_lease("Y", 128, 5))
    _ = people.enter(own_lease("Z"))
    _ = people.record("Z", tower(32), is_ready: false)
    expect people.book([("Y", 3)]).status() == 201
    expect moves(people.proposal("2026-12-10")) == ["X for Y"]
      and warnings(people.proposal("2026-12-10")) == ([true], 5, 50)

    _ = people.enter_ready(
      TestLease { ..later(own_lease("N", 32)), starts_on: "2027-03-01", terms },
      tower(128),
    )
    proposal = people.proposal("2026-12-10")
    expect moves(proposal) == ["X for Y"]
    expect warnings(proposal)
      == if terms == "same_serial" { ([true], 5, 50) } else { ([false], 0, 0) }
  })
}

test "one rejection in a swap can strand a unit, with no warning" {
  with_people(people => {
    _ = people.enter_ready(own_lease("A", 128, 30), tower(64))
    _ = people.enter_ready(own_lease("B"), tower(128))
    swap = people.proposal("2026-12-11")
    expect moves(swap) == ["B for A", "A for B"] and warnings(swap) == ([false, false], 0, 0)

    expect people.finance.post("/returns", swap.body).status() == 201
    for id in [1, 2] {
      expect arrive(people.lessor, id, "2026-12-11").status() == 200
    }

    expect people.inspect(2, tower(64)).text_at("status") == "accepted"
    expect people.inspect(1, tower(96)).text_at("status") == "rejected"

    next = people.proposal("2026-12-11")
    expect warnings(next) == ([], 30, 30) and stranded(next) == ["B for A"]
  })
}

// ## A machine's own unit

fn leaves_open(proposal: Reply) -> List<Text> {
  List.filled_by(
    proposal.int_at("returns.size"),
    at => proposal.json_at("returns.{at}.leaves_open"),
  )
}

test "a return warns that it leaves its machine's own unit open, which is dear from the next day" {
  with_people(people => {
    _ = people.enter(own_lease("A", rent: 1))
    _ = people.record("A", tower(64), is_ready: false)
    _ = people.enter_ready(TestLease { ..own_lease("B", rent: 1_000), due_on: "2026-12-12" })

    proposal = people.proposal("2026-12-11")
    own_unit = """
      \{"unit_id":2,"original_serial":"B","reference":"L-B","line_id":2,
      "due_on":"2026-12-12","is_overdue":false,"overdue_daily_rent":1000.00}
      """.replace("\n", "")
    expect moves(proposal) == ["B for A"] and leaves_open(proposal) == [own_unit]
    expect proposal.json_at("left_open.0") == own_unit

    _ = people.record("A", tower(64))
    both = people.proposal("2026-12-11")
    expect moves(both) == ["A for A", "B for B"] and leaves_open(both) == ["null", "null"]
  })
}

test "it warns of an own unit that isn't due, and the proposal can still be sent as it is" {
  with_people(people => {
    _ = people.enter(own_lease("LOST", rent: 1))
    _ = people.enter_ready(later(own_lease("B", rent: 100)))

    proposal = people.proposal("2026-12-11")
    expect moves(proposal) == ["B for LOST"] and proposal.text_at("returns.0.source") == "borrowed"
    expect proposal.json_at("left_open") == "[]"
    expect proposal.text_at("returns.0.leaves_open.original_serial") == "B"
    expect people.finance.post("/returns", proposal.body).int_at("returns.0.unit_id") == 1
  })
}

test "it doesn't warn of an own unit that the proposal closes, or that's no longer open" {
  with_people(people => {
    _ = people.enter_ready(own_lease("A", 128), tower(64))
    _ = people.enter_ready(own_lease("B"), tower(128))

    swap = people.proposal("2026-12-11")
    expect moves(swap) == ["B for A", "A for B"] and leaves_open(swap) == ["null", "null"]

    expect people.book([("B", 1)]).status() == 201
    rest = people.proposal("2026-12-11")
    expect moves(rest) == ["A for B"] and leaves_open(rest) == ["null"]
  })
}

// ## Against the statement

data LeaseFigures { reference: Text, daily_rent: Money, overdue_rent: Money }
data Statement is Json { leases: List<LeaseFigures> }

fn People.statement(self, day: Int) -> Statement {
  json.decode<Statement>(@finance.get("/statement?on={december(day)}").body)
}

fn december(day: Int) -> Text { "2026-12-{day.zero_pad(2)}" }

// The overdue rent that the statements charge for that day, by reference. A lease is left out if
// its rent for the day didn't go to its overdue rent.
fn People.overdue_charges(self, day: Int) -> Map<Text, Money> {
  next_day = @statement(day + 1).leases
  var charges = Map<Text, Money>()
  for at, lease in @statement(day).leases {
    if next_day[at].overdue_rent - lease.overdue_rent == lease.daily_rent {
      charges[lease.reference] = lease.daily_rent
    }
  }

  charges
}

// Enters five leases of one unit each, which are due from 2 to 5 December. Any machine may close
// any unit. Returns how many are ready.
fn People.draw_studio(self, seed: u64) -> Int {
  var rng = random.new(seed)
  ready = rng.below(6)
  for at, serial in ["A", "B", "C", "D", "E"] {
    _ = @enter(TestLease {
      serials: [serial],
      due_on: december(2 + rng.below(4)),
      overdue_daily_rent: Money([0, 5, 10, 15, 500][rng.below(5)]),
    })

    _ = @record(serial, tower(64), is_ready: at < ready)
  }

  ready
}

test "each day's proposal stops the dearest overdue rent that the statement charges" (seed: u64) {
  with_people(people => {
    ready = people.draw_studio(seed)
    for day in 1..=6 {
      charges = people.overdue_charges(day)
      dearest_first = charges.values().sorted().reversed()
      can_stop = dearest_first.first_items(ready)
      for within_days in [0, 30] {
        reply = people.finance.get("/proposal?on={december(day)}&within_days={within_days}")
        proposal = json.decode<Proposal>(reply.body)
        closed = proposal.returns.map(each => each.unit.value)
        called_overdue = (closed + proposal.left_open).filter(unit => unit.is_overdue)
        expect called_overdue.map(unit => unit.reference).sorted() == charges.keys().sorted()
        expect closed.first_items(can_stop.size).filter_map(unit => charges.get(unit.reference))
          == can_stop
        expect proposal.overdue_daily_rent_stopped == can_stop.sum()
        expect proposal.overdue_daily_rent_left == dearest_first.sum() - can_stop.sum()
      }
    }
  })
}
