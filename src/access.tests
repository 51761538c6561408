import server/access_test { Customer }
import server/scenarios { anonymous }
import server/test_db
import server/two_worlds
import ./scenes {
  People, TestLease, admin, agree, arrive, new_people, new_user, panel, send_truck, test_keys,
  tower, with_people, with_server,
}

with scenarios, Keys, keys.KeyChecks = test_keys()

const routes: List<(Str, Str, List<Role>)> = [
  ("POST", "/accounts", [:admin]),
  ("GET", "/accounts", [:admin]),
  ("POST", "/accounts/9/token", [:admin]),
  ("POST", "/leases", [:finance]),
  ("GET", "/leases", [:finance]),
  ("GET", "/leases/9", [:finance]),
  ("DELETE", "/leases/9", [:finance]),
  ("GET", "/leases/9/statement", [:finance]),
  ("GET", "/statement", [:finance]),
  ("GET", "/proposal", [:finance]),
  ("GET", "/machines", [:finance, :technician]),
  ("GET", "/machines/A", [:finance, :technician]),
  ("PUT", "/machines/A", [:technician]),
  ("POST", "/returns", [:finance]),
  ("GET", "/returns", [:finance, :technician, :lessor]),
  ("GET", "/returns/9", [:finance, :technician, :lessor]),
  ("DELETE", "/returns/9", [:finance, :technician]),
  ("PUT", "/returns/9/arrival", [:finance, :lessor]),
  ("DELETE", "/returns/9/arrival", [:finance]),
  ("PUT", "/returns/9/inspection", [:finance, :lessor]),
  ("POST", "/arrivals", [:lessor]),
  ("POST", "/buyouts", [:finance]),
  ("GET", "/buyouts", [:finance, :lessor]),
  ("GET", "/buyouts/9", [:finance, :lessor]),
  ("DELETE", "/buyouts/9", [:finance, :lessor]),
  ("PUT", "/buyouts/9/agreement", [:finance, :lessor]),
]

test "each route admits just its own roles" {
  with_people(people => {
    for (method, path, allowed) in routes {
      expect anonymous().call(method, path, "").status() == 401
      for role in Role.all {
        client = match role {
          :lessor => people.lessor
          :technician => people.technician
          :finance => people.finance
          :admin => admin()
        }

        status = client.call(method, path, "").status()
        expect if allowed.has(role) { status is 200 | 400 | 404 } else { status == 403 }
      }
    }
  })
}

fn set_up_studio(name: Str) -> Customer {
  people = People {
    finance: new_user("{name}-fay", "finance"),
    technician: new_user("{name}-tom", "technician"),
    lessor: new_user("{name}-lee", "lessor"),
  }

  serials = List.filled_by(7, i => "{name}-{i}")
  unit_ids = people.enter(TestLease { serials })
  for serial in serials { _ = people.record(serial, tower(64)) }
  rejected = people.book([(serials[3], unit_ids[0])]).int_at("returns.0.id")
  _ = arrive(people.lessor, rejected, "2027-02-10")
  _ = people.inspect(rejected, tower(32))
  _ = people.record(serials[3], tower(64))

  ids = List.filled_by(3, i => people.book([(serials[i], unit_ids[i])]).int_at("returns.0.id"))
  for id in ids[..2] { _ = arrive(people.lessor, id, "2027-02-10") }
  _ = people.inspect(ids[0], tower(64))
  offered = people.offer([(serials[4], unit_ids[4], 500), (serials[5], unit_ids[5], 500)])
  agreed = offered.int_at("buyouts.0.id")
  _ = agree(people.lessor, agreed, "2027-02-10")
  deleted = people.offer([(serials[6], unit_ids[6], 500)]).int_at("buyouts.0.id")
  _ = people.finance.delete("/buyouts/{deleted}")

  Customer {
    people: [people.finance, people.technician, people.lessor],
    refused: [
      (people.lessor, "/* except /returns/* /arrivals /buyouts/* /healthz"),
      (people.technician, "/buyouts/*"),
    ],
    never_changes: [
      ([people.technician], "select id, found from machine_return where found is not null"),
      ([people.finance], "select id, found from machine_return where status = 'rejected'"),
      (
        [people.finance, people.technician],
        "select id, status, first_found, inspected_at from machine_return where found is not null",
      ),
      ([people.lessor], "select first_found, inspected_at from machine_return where id = {ids[0]}"),
      ([people.finance, people.technician], "select id from buyout where ends_on is not null"),
      ([people.finance, people.lessor], "select price from buyout where id = {agreed}"),
    ],
  }
}

// This finds the routes by itself, so it covers any that are added later.
test "the lessor only reaches returns, arrivals and buy-outs, and nobody else inspects or corrects a rejection" {
  set_time_limit(5m)
  access_test.run(
    with_server,
    set_up_studio,
    [:shared("/*"), :untested("/accounts/*")],
    read_rows: test_db.rows,
  )
}

// ## What the lessor's replies depend on
// Each scene is played in two worlds. The lessor then tries every route, and has to be sent the
// same bytes in both.

// Makes a return of each status, and offers for F and G. C goes for B's unit and is rejected, and
// B stays with us.
fn People.send_machines(self, unit_ids: [Int]) {
  for serial in ["A", "C", "D", "E"] { _ = @record(serial, tower(64)) }
  wanted = [("A", unit_ids[0]), ("C", unit_ids[1]), ("D", unit_ids[3]), ("E", unit_ids[4])]
  expect @book(wanted).status() == 201
  for id in 1..=3 { expect arrive(@lessor, id, "2027-02-10").status() == 200 }
  expect @inspect(1, tower(32)).text_at("status") == "accepted"
  expect @inspect(2, tower(32)).text_at("status") == "rejected"
  expect @offer([("F", unit_ids[5], 500), ("G", unit_ids[6], 500)]).status() == 201
}

fn returned_lease() -> TestLease { TestLease { serials: ["A", "B", "C", "D", "E", "F", "G"] } }

// Refusals could give something away too.
fn People.probe_as_lessor(self) {
  _ = send_truck(@lessor, "2025-12-31", returned_lease().serials + ["KEPT", "KEPT-2", "TYPO"])
  for id in 1..=5 {
    _ = @inspect(id, panel)
    _ = @lessor.delete("/returns/{id}")
    for day in ["2025-12-31", "2027-01-31", "2027-02-11", "2027-04-01"] {
      _ = arrive(@lessor, id, day)
    }
  }

  for day in ["2025-12-31", "2027-01-31", "2027-02-11"] { _ = agree(@lessor, 1, day) }
  for path in ["/buyouts/1", "/buyouts/2", "/leases/1"] { _ = @lessor.delete(path) }

  for serial in ["B", "C", "KEPT"] { _ = @lessor.get("/returns?serial={serial}") }
  _ = @lessor.get("/returns?limit=1")
}

test "the lessor can't tell what other machines we hold" {
  set_time_limit(5m)
  two_worlds.run(with_server, worlds => {
    people = new_people()
    _ = worlds.secretly(owner: people.finance, outsiders: [people.lessor], () => {
      _ = people.enter(TestLease { serials: ["KEPT", "KEPT-2"] })
      people.record("KEPT", tower(128))
    })

    people.send_machines(people.enter(returned_lease()))
    people.probe_as_lessor()
  })
}

// B's unit was on a return, and C has come back from one.
test "the lessor can't tell what a machine that we hold contains, or whether it's ready" {
  serial = each("B", "C")
  set_time_limit(5m)
  two_worlds.run(with_server, worlds => {
    people = new_people()
    people.send_machines(people.enter(returned_lease()))
    _ = worlds.secretly_either(
      owner: people.technician,
      outsiders: [people.lessor],
      () => people.record(serial, tower(128)),
      () => people.record(serial, tower(8, 0), is_ready: false),
    )

    people.probe_as_lessor()
  })
}

test "the lessor can't tell what rent or charges we have worked out" {
  set_time_limit(5m)
  two_worlds.run(with_server, worlds => {
    people = new_people()
    other = TestLease {
      ..returned_lease(),
      due_on: "2027-06-01",
      daily_rent: 77,
      overdue_daily_rent: 99,
      part_prices: `{"memory_gb": 7, "graphics_card": 900}`,
    }

    _ = worlds.secretly_either(
      owner: people.finance,
      outsiders: [people.lessor],
      () => people.finance.post("/leases", returned_lease().body()),
      () => people.finance.post("/leases", other.body()),
    )

    people.send_machines([1, 2, 3, 4, 5, 6, 7])
    people.probe_as_lessor()
  })
}
