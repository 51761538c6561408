import server/access_test { Customer }
import server/scenarios { anonymous }
import server/test_db
import ./scenes {
  People, TestLease, admin, arrive, new_user, test_keys, tower, with_people, with_server,
}

with scenarios, Keys, keys.KeyChecks = test_keys()

const routes: List<(Str, Str, List<Role>)> = [
  ("POST", "/accounts", [:admin]),
  ("POST", "/accounts/9/token", [:admin]),
  ("POST", "/leases", [:finance]),
  ("GET", "/leases", [:finance]),
  ("GET", "/leases/9", [:finance]),
  ("DELETE", "/leases/9", [:finance]),
  ("GET", "/leases/9/statement", [:finance]),
  ("GET", "/statement", [:finance]),
  ("GET", "/proposal", [:finance]),
  ("GET", "/machines", [:finance, :technician]),
  ("GET", "/machines/A", [:finance, :technician]),
  ("PUT", "/machines/A", [:technician]),
  ("POST", "/returns", [:finance]),
  ("GET", "/returns", [:finance, :technician, :lessor]),
  ("GET", "/returns/9", [:finance, :technician, :lessor]),
  ("DELETE", "/returns/9", [:finance, :technician]),
  ("PUT", "/returns/9/arrival", [:finance, :lessor]),
  ("DELETE", "/returns/9/arrival", [:finance]),
  ("PUT", "/returns/9/inspection", [:lessor]),
]

test "each route admits just its own roles" {
  with_people(people => {
    for (method, path, allowed) in routes {
      expect anonymous().call(method, path, "").status() == 401
      for role in Role.all {
        client = match role {
          :lessor => people.lessor
          :technician => people.technician
          :finance => people.finance
          :admin => admin()
        }

        status = client.call(method, path, "").status()
        expect if allowed.has(role) { status is 200 | 400 | 404 } else { status == 403 }
      }
    }
  })
}

fn set_up_studio(name: Str) -> Customer {
  people = People {
    finance: new_user("{name}-fay", "finance"),
    technician: new_user("{name}-tom", "technician"),
    lessor: new_user("{name}-lee", "lessor"),
  }

  serials = List.filled_by(4, i => "{name}-{i}")
  unit_ids = people.enter(TestLease { serials })
  for serial in serials { _ = people.record(serial, tower(64)) }
  ids = List.filled_by(3, i => people.book([(serials[i], unit_ids[i])]).int_at("returns.0.id"))
  for id in ids[..2] { _ = arrive(people.lessor, id, "2027-02-10") }
  _ = people.inspect(ids[0], tower(64))

  Customer {
    people: [people.finance, people.technician, people.lessor],
    refused: [(people.lessor, "/* except /returns/* /healthz")],
    never_changes: [
      (
        [people.finance, people.technician],
        "select id, found from machine_return where found is not null",
      ),
    ],
  }
}

// This finds the routes by itself, so it covers any that are added later.
test "the lessor only reaches returns, and nobody else records an inspection" {
  set_time_limit(5m)
  access_test.run(
    with_server,
    set_up_studio,
    [:shared("/*"), :untested("/accounts/*")],
    read_rows: test_db.rows,
  )
}
