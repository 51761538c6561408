// What the scenes share. A scene runs the real server beside an empty database, on a simulated
// network, with a clock that starts on 2027-03-01.
import json
import keys { FakeKeys }
import sql
import server/db { Db, Schema }
import server/scenarios { Reply, TestClient, as_user }
import server/test_db
import ./database
import ./main
import ./rules/money { Money }

const admin_token: Str = "the admin's token for tests"

// The test database accepts any client, so its password is empty.
pub fn test_keys() -> FakeKeys {
  FakeKeys.with_keys([("DATABASE_URL", "".bytes), ("ADMIN_TOKEN", admin_token.bytes)])
}

pub fn with_server(scene: fn()) { test_db.run(main.main, database.Migrations.steps, scene) }

pub fn with_token(name: Str, token: Str) -> TestClient {
  as_user(name).with_header("authorization", "Bearer {token}")
}

pub fn admin() -> TestClient { with_token("admin", admin_token) }

pub fn new_user(name: Str, role: Str) -> TestClient {
  body = json.object().text("name", name).text("role", role).finish()
  id = admin().post("/accounts", body).int_at("id")
  with_token(name, admin().post("/accounts/{id}/token", "").text_at("token"))
}

pub data People { finance: TestClient, technician: TestClient, lessor: TestClient }

pub fn new_people() -> People {
  People {
    finance: new_user("fay", "finance"),
    technician: new_user("tom", "technician"),
    lessor: new_user("lee", "lessor"),
  }
}

pub fn with_people(scene: fn(People)) { with_server(() => scene(new_people())) }

pub fn tower(memory_gb: Int, graphics_memory_gb: Int = 24) -> Text {
  json.object()
    .put("kind", "workstation")
    .put("cpu_cores", 16)
    .put("memory_gb", memory_gb)
    .put("storage_gb", 1000)
    .put("graphics_memory_gb", graphics_memory_gb)
    .finish()
}

pub const panel: Str =
  `{"kind":"monitor","screen_inches":27.0,"width_px":3840,"height_px":2160,"has_stand":true}`

// A lease of one line. Its `minimums` and `part_prices` are JSON.
pub data TestLease {
  serials: List<Text>,
  reference: Text? = none,  // If it's none, the lease is named after its first machine, as in L-A.
  terms: Text = "equal_or_better",
  starts_on: Text = "2026-01-01",
  due_on: Text = "2027-02-01",
  minimums: Text = tower(64),
  daily_rent: Money = 10,
  overdue_daily_rent: Money = 15,
  part_prices: Text = `{"memory_gb": 4, "graphics_card": 900}`,
}

// One machine's lease, which is overdue from 1 December at its ordinary rate.
pub fn own_lease(serial: Str, memory_gb: Int = 64, rent: Money = 10) -> TestLease {
  TestLease {
    serials: [serial],
    due_on: "2026-12-01",
    minimums: tower(memory_gb),
    daily_rent: rent,
    overdue_daily_rent: rent,
  }
}

// The same lease, but it isn't due until June.
pub fn later(lease: TestLease) -> TestLease { TestLease { ..lease, due_on: "2027-06-01" } }

pub fn TestLease.body(self) -> Text {
  reference = @reference else "L-{@serials.first() else "empty"}"
  """
    \{"reference": "{reference}", "terms": "{@terms}",
    "starts_on": "{@starts_on}", "due_on": "{@due_on}",
    "lines": [\{"description": "Towers", "minimums": {@minimums},
    "daily_rent": {@daily_rent}, "overdue_daily_rent": {@overdue_daily_rent},
    "part_prices": {@part_prices}, "serials": {json.encode(@serials)}}]}
    """
}

// A lease with a line for each list of serial numbers. The nth line's rent is n.
pub fn lease_of_lines(reference: Str, lines: [List<Text>]) -> Text {
  bodies = List.filled_by(lines.size, at => """
    \{"description": "Line {at}", "minimums": {tower(64)}, "daily_rent": {at},
    "serials": {json.encode(lines[at])}}
    """)

  """
    \{"reference": "{reference}", "terms": "equal_or_better", "starts_on": "2026-01-01",
    "due_on": "2026-12-01", "lines": [{bodies.join(",")}]}
    """
}

// Returns the ids of its units, in the order of their serial numbers.
pub fn People.enter(self, lease: TestLease) -> List<Int> {
  id = @finance.post("/leases", lease.body()).int_at("id")
  shown = @finance.get("/leases/{id}")
  List.filled_by(lease.serials.size, i => shown.int_at("units.{i}.id"))
}

pub fn People.record(self, serial: Str, contents: Str, is_ready: Bool = true) -> Reply {
  @technician.put("/machines/{serial}", "\{\"contents\": {contents}, \"is_ready\": {is_ready}}")
}

// Enters a lease of one machine, marks that ready, and returns its unit's id. The machine has its
// line's minimums, unless it's given other contents.
pub fn People.enter_ready(self, lease: TestLease, contents: Str? = none) -> Int {
  unit_id = @enter(lease)[0]
  expect @record(lease.serials[0], contents else lease.minimums).status() == 204
  unit_id
}

// Unit 1 is overdue from 1 December, and its machine OLD isn't ready. NEW is, but its own lease, of
// unit 2, only starts on the 20th.
pub fn with_late_starter(scene: fn(People)) {
  with_people(people => {
    _ = people.enter(TestLease { serials: ["OLD"], due_on: "2026-12-01", overdue_daily_rent: 10 })
    _ = people.enter(TestLease { serials: ["NEW"], starts_on: "2026-12-20", due_on: "2027-06-01" })
    _ = people.record("NEW", tower(64))
    scene(people)
  })
}

pub fn People.book(self, wanted: [(Str, Int)]) -> Reply {
  items =
    wanted.map(((serial, id)) => json.object().put("serial", serial).put("unit_id", id).finish())
  @finance.post("/returns", "\{\"returns\": [{items.join(",")}]}")
}

// Each offer has a serial number, a unit's id and a price.
pub fn People.offer(self, offers: [(Str, Int, Money)]) -> Reply {
  items = offers.map(((serial, id, price)) => {
    json.object().put("serial", serial).put("unit_id", id).put("price", price).finish()
  })

  @finance.post("/buyouts", "\{\"buyouts\": [{items.join(",")}]}")
}

pub fn People.proposal(self, on: Str) -> Reply { @finance.get("/proposal?on={on}") }

// One of the statement's totals, for that day or else for today.
pub fn People.total(self, name: Str, on: Str? = none) -> Text {
  query = on.map(day => "?on={day}") else ""
  @finance.get("/statement{query}").json_at("total.{name}")
}

pub fn People.inspect(self, id: Int, found: Str) -> Reply { send_finding(@lessor, id, found) }

pub fn send_finding(client: TestClient, id: Int, found: Str) -> Reply {
  client.put("/returns/{id}/inspection", "\{\"found\": {found}}")
}

pub fn arrive(client: TestClient, id: Int, on: Str) -> Reply {
  client.put("/returns/{id}/arrival", json.object().put("arrived_on", on).finish())
}

pub fn send_truck(client: TestClient, on: Str, serials: [Text]) -> Reply {
  client.post("/arrivals", "\{\"arrived_on\": \"{on}\", \"serials\": {json.encode(serials)}}")
}

pub fn agree(client: TestClient, id: Int, on: Str) -> Reply {
  client.put("/buyouts/{id}/agreement", json.object().put("ends_on", on).finish())
}

pub fn is_refused(reply: Reply, code: Str) -> Bool {
  reply.status() == 409 and reply.text_at("code") == code
}

// Sends a statement straight to the scene's database, as a faulty route might.
pub fn is_saved(statement: sql.Statement) -> Bool {
  with db.Pool = db.new_pool(), Db = test_db.of_scene() {
    _ = db.execute(statement) catch _ { return false }
    true
  }
}
