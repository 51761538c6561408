import keys
import random
import sql
import server/scenarios { Reply }
import server/test_db
import ./main
import ./rules/money { Money }
import ./scenes {
  People, TestLease, arrive, is_saved, lease_of_lines, new_people, panel, send_truck, test_keys,
  tower, with_people,
}

with scenarios, Keys, keys.KeyChecks = test_keys()

// ## The database's own rules
// These tests send it statements directly, as a faulty route might.

// Machines 1 and 2 are on one line, as units 1 and 2.
fn with_line(minimums: Str, scene: fn(People)) {
  with_people(people => {
    _ = people.enter(TestLease { serials: ["A", "B"], minimums })
    scene(people)
  })
}

// A line's minimums, a machine that's better, and every way of falling short of them.
data Comparison { minimums: Text, better: Text, short: List<Text> }

fn workstations() -> Comparison {
  Comparison {
    minimums: tower(64),
    better: tower(128, 100),  // These would be less, if they were compared as text.
    short: [
      tower(64).replace(":16", ":15"),
      tower(63, 48),
      tower(64).replace(":1000", ":999"),
      tower(128, 23),
      tower(64).replace(`"memory_gb":64,`, ""),
      tower(64).replace(":64", ":true"),
      tower(64).replace("workstation", "x"),
      panel,
      "null",
    ],
  }
}

fn monitors() -> Comparison {
  Comparison {
    minimums: panel,
    better: panel.replace("27.0", "100"),
    short: [
      panel.replace("27.0", "26.9"),
      panel.replace("3840", "3839"),
      panel.replace("2160", "2159"),
      panel.replace("true", "false"),
      tower(64),
    ],
  }
}

fn is_booked(machine_id: Int, unit_id: Int, declared: Str = tower(64)) -> Bool {
  is_saved("""
    insert into machine_return (machine_id, unit_id, declared)
    values ({machine_id}, {unit_id}, {declared}::text::jsonb)
    """)
}

fn is_judged(status: Str, found: Str) -> Bool {
  is_saved("update machine_return set status = {status}, found = {found}::text::jsonb")
}

test "the database itself refuses a second use, or a serial number that goes astray" {
  with_line(tower(64), people => {
    _ = people.enter(TestLease { serials: ["S"], terms: "same_serial" })
    expect not is_booked(3, 1) and not is_booked(1, 3)
    expect is_booked(1, 2) and is_booked(3, 3)
    expect not is_booked(1, 1) and not is_booked(2, 2)
  })
}

test "the database itself refuses to book a substitute that falls short, but not an original" {
  kind = each(workstations(), monitors())
  with_line(kind.minimums, _ => {
    for contents in kind.short { expect not is_booked(2, 1, contents) }

    expect is_booked(1, 1, kind.short[0])
    expect not is_saved("update machine_return set machine_id = 2")
    expect not is_saved("update machine_return set unit_id = 2")
    expect is_saved("delete from machine_return")

    expect is_booked(2, 1, kind.better)
    expect is_saved("update machine_return set declared = {kind.minimums}::text::jsonb")
    expect not is_saved("update machine_return set declared = {kind.short[0]}::text::jsonb")
  })
}

test "the database itself refuses to accept a substitute that was found short" {
  kind = each(workstations(), monitors())
  with_line(kind.minimums, people => {
    expect is_booked(2, 1, kind.minimums)
    expect arrive(people.lessor, 1, "2027-02-10").status() == 200
    for found in kind.short { expect not is_judged("accepted", found) }

    if each(true, false) {
      expect is_judged("accepted", kind.better) and not is_judged("accepted", kind.short[0])
    } else {
      expect is_judged("rejected", kind.short[0])
      expect not is_saved("update machine_return set status = 'accepted'")
    }
  })
}

test "the database itself keeps the terms and the minimums that a return was checked against" {
  with_line(tower(64), people => {
    _ = people.enter(TestLease { serials: ["C"], terms: "same_serial" })
    expect is_booked(2, 1)
    expect not is_saved("update lease set terms = 'same_serial' where id = 1")
    expect not is_saved("update line set minimums = {tower(128)}::text::jsonb where id = 1")
    expect not is_saved("update unit set line_id = 2 where id = 1")
  })
}

test "the database itself refuses an arrival before the unit's lease starts, or the machine's" {
  (of_unit, of_machine) = each(("2026-12-20", "2026-01-01"), ("2026-01-01", "2026-12-20"))
  with_people(people => {
    _ = people.enter(TestLease { serials: ["A"], starts_on: of_unit })
    _ = people.enter(TestLease { serials: ["B"], starts_on: of_machine })
    expect is_booked(2, 1)
    expect not is_saved("update machine_return set status = 'arrived', arrived_on = '2026-12-19'")
    expect is_saved("update machine_return set status = 'arrived', arrived_on = '2026-12-20'")
    expect not is_saved("update machine_return set arrived_on = '2026-12-19'")
  })
}

test "the database itself keeps an arrival, a verdict and a first finding" {
  with_line(tower(64), people => {
    expect is_booked(1, 1)
    _ = arrive(people.lessor, 1, "2027-02-10")
    _ = people.inspect(1, tower(64))
    expect not is_saved("delete from machine_return where id = 1")
    expect not is_saved("update machine_return set status = 'rejected' where id = 1")
    expect not is_saved("update machine_return set found = '1', arrived_on = now() where id = 1")
    expect is_saved("update machine_return set found = '1' where id = 1")
    expect is_saved("update machine_return set found = declared, first_found = '1' where id = 1")
    expect people.finance.get("/returns/1").json_at("first_found") == tower(64)
  })
}

fn is_offered(machine_id: Int, unit_id: Int) -> Bool {
  is_saved("insert into buyout (machine_id, unit_id, price) values ({machine_id}, {unit_id}, 5)")
}

test "the database itself ends no unit twice, and lets no machine end two" {
  with_line(tower(64), _ => {
    expect is_booked(2, 1)
    expect not is_offered(2, 2) and not is_offered(1, 1)
    expect is_offered(1, 2)
    expect not is_saved("update machine_return set machine_id = 1")
    expect not is_saved("update machine_return set unit_id = 2")

    expect is_saved("delete from machine_return")
    expect not is_offered(1, 1) and not is_offered(2, 2) and not is_booked(1, 1)
    expect is_offered(2, 1)
    expect is_saved("delete from buyout where unit_id = 2") and not is_booked(1, 1)
  })
}

test "the database itself keeps an offer as it was made, and honors serial numbers in it" {
  with_line(tower(64), people => {
    _ = people.enter(TestLease { serials: ["S"], terms: "same_serial" })
    expect not is_offered(3, 1) and not is_offered(1, 3)
    expect is_offered(1, 1)
    expect not is_saved("update buyout set price = 6")
    expect not is_saved("update buyout set machine_id = 2")
    expect not is_saved("update buyout set unit_id = 2")
    expect is_offered(3, 3)
  })
}

test "the database itself keeps an agreement, and refuses one before either lease starts" {
  (of_unit, of_machine) = each(("2026-12-20", "2026-01-01"), ("2026-01-01", "2026-12-20"))
  with_people(people => {
    _ = people.enter(TestLease { serials: ["A"], starts_on: of_unit })
    _ = people.enter(TestLease { serials: ["B"], starts_on: of_machine })
    expect is_offered(2, 1)
    expect not is_saved("update buyout set ends_on = '2026-12-19'")
    expect is_saved("update buyout set ends_on = '2026-12-20'")
    expect not is_saved("update buyout set ends_on = null") and not is_saved("delete from buyout")
  })
}

// ## Upgrades

// A and B were each rejected with 3 GB, which was corrected to 32. B has been recorded since.
test "an upgrade brings stored records into line with their corrected inspections" {
  inserts: Sql = """
    insert into lease values (1, 'L', 'equal_or_better', '2026-01-01', '2027-01-01');
    insert into line values (1, 1, 'Towers', '64', 1, 1, '\{}');
    insert into machine (id, serial, contents, recorded_at)
      values (1, 'A', '3', '2027-02-11'), (2, 'B', '3', '2027-02-12');
    insert into unit values (1, 1, 1), (2, 1, 2);
    insert into machine_return (machine_id, unit_id, status, declared, arrived_on, found, inspected_at)
      select id, 3 - id, 'rejected', '64', '2027-02-10', '32', '2027-02-11' from machine
    """
  test_db.run(main.main, Migrations.steps[..16], inserts: [inserts], () => {
    expect test_db.rows("select contents from machine order by id") == [[some("32")], [some("3")]]
  })
}

// NEW arrived for OLD's unit on 5 December, though its own lease starts on the 20th.
test "an early arrival that's already stored is only checked when it's sent again" {
  inserts: Sql = """
    insert into lease values (1, 'L-OLD', 'equal_or_better', '2026-01-01', '2026-12-01'),
      (2, 'L-NEW', 'equal_or_better', '2026-12-20', '2027-06-01');
    insert into line select id, id, 'Towers', '\{"kind": "workstation", "cpu_cores": 16,
      "memory_gb": 64, "storage_gb": 1000, "graphics_memory_gb": 24}', 10, 10, '\{}' from lease;
    insert into machine (id, serial) values (1, 'OLD'), (2, 'NEW');
    insert into unit values (1, 1, 1), (2, 2, 2);
    insert into machine_return (machine_id, unit_id, status, declared, arrived_on)
      select 2, 1, 'arrived', minimums, '2026-12-05' from line where id = 1
    """
  test_db.run(main.main, Migrations.steps[..18], inserts: [inserts], () => {
    people = new_people()
    expect people.inspect(1, tower(64)).text_at("arrived_on") == "2026-12-05"
    expect people.total("overdue_rent") == "40.00"

    for (client, day) in [(people.lessor, "2026-12-05"), (people.finance, "2026-12-19")] {
      refused = arrive(client, 1, day)
      expect refused.status() == 400 and refused.contains("before the machine's lease started")
    }

    expect arrive(people.finance, 1, "2026-12-20").status() == 200
  })
}

test "an upgrade takes each stored finding for the first" {
  inserts: Sql = """
    insert into lease values (1, 'L', 'equal_or_better', '2026-01-01', '2027-01-01');
    insert into line values (1, 1, 'Towers', '\{}', 1, 1, '\{}');
    insert into machine (id, serial) values (1, 'A'), (2, 'B');
    insert into unit values (1, 1, 1), (2, 1, 2);
    insert into machine_return (machine_id, unit_id, status, declared, arrived_on, found) values
      (2, 1, 'rejected', '64', '2027-02-10', '32'), (1, 1, 'accepted', '64', '2027-02-11', '48'),
      (2, 2, 'arrived', '64', '2027-02-12', null)
    """
  test_db.run(main.main, Migrations.steps[..18], inserts: [inserts], () => {
    expect test_db.rows("select first_found from machine_return order by id")
      == [[some("32")], [some("48")], [none]]
  })
}

// ## A distant database

const distance = 10ms

// A statement takes none of a scene's time, so the time counts the waits for the database.
fn in_few_round_trips(request: fn() -> Reply) -> Reply {
  began = Clock.monotonic()
  reply = request()
  expect Clock.monotonic() - began <= distance * 50
  expect reply.status() is 200 | 201 | 204
  reply
}

type Seed = u64 where it < 8  // A run takes over a second.

test "no request waits for the database once for each lease, line or machine" (seed: Seed) {
  set_time_limit(2m)
  var rng = random.new(seed)
  lines =
    List.filled_by(60 + rng.below(20), at => List.filled_by(1 + rng.below(3), n => "M{at}-{n}"))
  (serials, kept) = (lines.flat_map(line => line), List.filled_by(60, n => "KEPT-{n}"))
  with_people(people => {
    (finance, lessor) = (people.finance, people.lessor)
    for serial in kept {
      _ = people.enter(TestLease { serials: [serial], terms: "same_serial" })
    }

    scenarios.set_peer("sql", :slow(distance))

    lease = lease_of_lines("L", lines)
    mistaken = in_few_round_trips(() => finance.post("/leases", lease)).int_at("id")
    _ = in_few_round_trips(() => finance.delete("/leases/{mistaken}"))
    id = in_few_round_trips(() => finance.post("/leases", lease)).int_at("id")
    expect is_saved("""
      update machine set contents = {tower(64)}::text::jsonb, is_ready = true
      where serial = any({serials})
      """)

    proposal = in_few_round_trips(() => finance.get("/proposal"))
    _ = in_few_round_trips(() => finance.post("/returns", proposal.body))
    receipt = in_few_round_trips(() => send_truck(lessor, "2026-12-11", serials))
    expect receipt.int_at("recorded.size") == serials.size

    left = finance.get("/machines?is_ready=false")
    offers =
      List.filled_by(kept.size, at => (kept[at][..], left.int_at("items.{at}.unit_id"), Money(1)))
    _ = in_few_round_trips(() => people.offer(offers))
    for path in [
      "/leases",
      "/leases/{id}",
      "/leases/{id}/statement",
      "/statement",
      "/machines",
      "/returns",
      "/buyouts",
    ] {
      _ = in_few_round_trips(() => finance.get(path))
    }
  })
}
