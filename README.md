# Leased Workstation Returns

An HTTP service on Postgres that matches a studio's returned workstations and monitors to its expiring lease lines, using permitted swaps to stop the most expensive overdue rent first.

Finance enters the leases, and technicians record what each machine now contains. The service proposes which machines should close which units, and finance books those returns. The lessor records each arrival, which stops the rent, and later an inspection, which settles the charge for missing parts.

## Running it
It needs Postgres 14 or later.

    stet build
    export ADMIN_TOKEN=$(openssl rand -hex 16)
    kit/bin/with-database tmp/main &

That serves http://127.0.0.1:8080 on a development database. In production, run the program itself, and set `DATABASE_URL`, `HOST`, `PORT` and `HOSTS` (the names that it answers to). It migrates the database as it starts, and several copies can share one.

## An example
Two machines have traded memory. Sent home, WS-1 would cost 256.00 in missing parts, so the proposal swaps them.

```sh
api() { token=$1 method=$2 path=$3; shift 3; curl -s -X $method 127.0.0.1:8080$path -H "Authorization: Bearer $token" "$@"; echo; }
account() {
  id=$(api $ADMIN_TOKEN POST /accounts --json '{"name": "'$1'", "role": "'$2'"}' | tr -dc 0-9)
  api $ADMIN_TOKEN POST /accounts/$id/token | cut -d'"' -f4
}
tower() { echo '{"kind": "workstation", "cpu_cores": 16, "memory_gb": '$1', "storage_gb": 1000, "graphics_memory_gb": 24}'; }
finance=$(account fay finance) technician=$(account tom technician) lessor=$(account lee lessor)

api $finance POST /leases --json '{
  "reference": "L-100", "terms": "equal_or_better", "starts_on": "2026-01-01", "due_on": "2026-12-01",
  "lines": [
    {"description": "Simulation", "minimums": '"$(tower 128)"', "serials": ["WS-1"],
     "daily_rent": 20, "overdue_daily_rent": 30, "part_prices": {"memory_gb": 4}},
    {"description": "Compositing", "minimums": '"$(tower 64)"', "serials": ["WS-2"], "daily_rent": 12.50}]}'
api $technician PUT /machines/WS-1 --json '{"contents": '"$(tower 64)"', "is_ready": true}'
api $technician PUT /machines/WS-2 --json '{"contents": '"$(tower 128)"', "is_ready": true}'

proposal=$(api $finance GET /proposal); echo "$proposal"
api $finance POST /returns --json "$proposal"
api $lessor PUT /returns/1/arrival --json '{"arrived_on": "2026-12-11"}'
api $lessor PUT /returns/1/inspection --json '{"found": '"$(tower 128)"'}'
api $finance GET /leases/1/statement
```

## The API
A lease's `terms` are `same_serial` or `equal_or_better`. Each serial number on one of its lines is a *unit*, which is open until a return is booked for it. Rents are for one unit and one day. A unit is *overdue* from its due date on, since that's the first day on which its `overdue_daily_rent` runs.

| Route | Who | What it does |
|-|-|-|
| `POST /accounts` | admin | Adds a `finance`, `technician`, `lessor` or `admin` account |
| `POST /accounts/:id/token` | admin | Gives it a new token, and ends its last one |
| `POST /leases` | finance | Enters a lease, with its lines and machines |
| `GET /leases`, `GET /leases/:id` | finance | Lists them, or shows one with its units' ids |
| `DELETE /leases/:id` | finance | Deletes one that no return relies on |
| `GET /machines?is_ready=`, `GET /machines/:serial` | technician, finance | Shows what the studio holds |
| `PUT /machines/:serial` | technician | Records its `contents`, and whether it `is_ready` to go back |
| `GET /proposal?on=&within_days=` | finance | Proposes returns for the units that are overdue, or due within 30 days by default |
| `POST /returns` | finance | Books `{"returns": [{"serial": …, "unit_id": …}]}`, all or none. A proposal can be sent as it is |
| `GET /returns?status=&serial=`, `GET /returns/:id` | finance, technician, lessor | Shows returns, which are `booked`, `arrived`, `accepted` or `rejected` |
| `DELETE /returns/:id` | finance, technician | Cancels one that hasn't arrived |
| `PUT /returns/:id/arrival` | lessor, finance | Records `arrived_on`. Only the lessor records it first, and may then move it earlier. Finance may move it later |
| `DELETE /returns/:id/arrival` | finance | Withdraws a mistaken arrival, before its inspection |
| `PUT /returns/:id/inspection` | lessor | Records what was `found` |
| `GET /statement?on=` | finance | Shows the rent and charges of each lease, and their total |
| `GET /leases/:id/statement?on=` | finance | The same for each of a lease's units, with its missing parts |

- **Equipment** is a workstation, as above, or `{"kind": "monitor", "screen_inches": 27, "width_px": 3840, "height_px": 2160, "has_stand": true}`. A `graphics_memory_gb` of 0 means no card.
- **`part_prices`** may have `processor`, `graphics_card`, `screen` and `stand`, and `memory_gb` and `storage_gb` for each GB.
- **A proposal** closes overdue units first, dearest first, and then the others by due date. Among plans that do that equally well, it borrows the fewest machines from units that aren't due, then has the lowest charges, and then makes the fewest swaps. Each return's `source` is `original`, `swapped` or `borrowed`.
- **A statement** has the `daily_rent` that's running on that day, the `remaining_rent` from then to the due date, and the `overdue_rent` that has built up before it. Its `expected_parts_charge` comes from the technicians' records, and `inspected_parts_charge` from the lessor's. `on` is today in UTC, by default.
- **Lists** take `limit`, and `after` with the last page's `next`. A 409 has a `code`, such as `below_minimums`. A write may have an `idempotency-key` header.

## What's proved, checked and tested
**Proved,** for every input. These are about the decisions in src/rules/. Loading their inputs from the database, and saving or showing their answers, is only tested.
- A machine is paired with a unit only if it's of the line's kind, and either is the unit's original, or meets every minimum where both leases accept substitutes. Every such pairing is allowed. Returns are only proposed and booked as these pairings.
- At inspection, a substitute passes exactly when it meets every minimum, and an original always passes.
- From its arrival date on, a unit has no daily or remaining rent, and its overdue rent is fixed at the days from its due date to that date, whether or not it has been inspected.
- On a day when a unit that hasn't arrived counts as overdue, it's charged its overdue rate, which is added to its overdue rent. On any other day since its lease started, it's charged its ordinary rate, and nothing is added.
- The charge for a machine is each missing part at its price. It's never negative, and is nothing if the machine meets the minimums.
- Only the lessor sets an arrival date first, and neither side can then move it in its own favor.

**Checked at run time.**
- No machine or unit is used twice. Each proposal is checked for that, and the database refuses a second return for either.
- The database also refuses a swap to or from a `same_serial` lease, an inspection that moves the arrival date, a changed verdict, and the deletion of a return that has arrived.

**Only tested.**
- That a proposal is the best one. It's compared with trying every plan, on thousands of small studios.
- That a proposal's `is_overdue`, its order of overdue units and its two rent totals agree with the statement. They're compared on drawn studios, for each day around their due dates.
- The statements' totals, the roles, and requests that race or are retried.
- The largest studio, of 3,000 machines. Its proposal takes 5 to 10 seconds, depending on the server, when every unit has its own rent and minimums.
