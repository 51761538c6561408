# Leased Workstation Returns

An HTTP service on Postgres that matches a studio's returned workstations and monitors to its expiring lease lines, using permitted swaps to stop the most expensive overdue rent first.

Finance enters the leases, and technicians record what each machine now contains. The service proposes which machines should close which units, and finance books those returns. The lessor records each arrival, alone or by the truck, which stops the rent, and later an inspection, which settles the charge for missing parts. If a machine is lost, or nothing that's left can close a unit, finance offers to buy the unit out.

## Running it
It needs Postgres 14 or later.

    stet build
    export ADMIN_TOKEN=$(openssl rand -hex 16)
    kit/bin/with-database tmp/main &

That serves http://127.0.0.1:8080 on a development database. In production, run the program itself, and set `DATABASE_URL`, `HOST`, `PORT` and `HOSTS` (the names that it answers to). It migrates the database as it starts, and several copies can share one.

## An example
Two machines have traded memory. Sent home, WS-1 would cost 256.00 in missing parts, so the proposal swaps them.

```sh
api() { token=$1 method=$2 path=$3; shift 3; curl -s -X $method 127.0.0.1:8080$path -H "Authorization: Bearer $token" "$@"; echo; }
account() {
  id=$(api $ADMIN_TOKEN POST /accounts --json '{"name": "'$1'", "role": "'$2'"}' | tr -dc 0-9)
  api $ADMIN_TOKEN POST /accounts/$id/token | cut -d'"' -f4
}
tower() { echo '{"kind": "workstation", "cpu_cores": 16, "memory_gb": '$1', "storage_gb": 1000, "graphics_memory_gb": 24}'; }
finance=$(account fay finance) technician=$(account tom technician) lessor=$(account lee lessor)

api $finance POST /leases --json '{
  "reference": "L-100", "terms": "equal_or_better", "starts_on": "2026-01-01", "due_on": "2026-12-01",
  "lines": [
    {"description": "Simulation", "minimums": '"$(tower 128)"', "serials": ["WS-1"],
     "daily_rent": 20, "overdue_daily_rent": 30, "part_prices": {"memory_gb": 4}},
    {"description": "Compositing", "minimums": '"$(tower 64)"', "serials": ["WS-2"], "daily_rent": 12.50}]}'
api $technician PUT /machines/WS-1 --json '{"contents": '"$(tower 64)"', "is_ready": true}'
api $technician PUT /machines/WS-2 --json '{"contents": '"$(tower 128)"', "is_ready": true}'

proposal=$(api $finance GET /proposal); echo "$proposal"
api $finance POST /returns --json "$proposal"
api $lessor POST /arrivals --json '{"arrived_on": "2026-12-11", "serials": ["ws-2", "W5-9"]}'
api $lessor PUT /returns/1/inspection --json '{"found": '"$(tower 128)"'}'
api $finance GET /leases/1/statement
```

The lessor's dock scanned a truck, and misread one label. The reply has WS-2's return in `recorded`, and `{"serial": "W5-9", "code": "unknown_machine"}` in `set_aside`.

WS-2 has gone for unit 1. Now say that WS-1 is lost before it's sent. Finance cancels its return and offers to buy unit 2 out, and the rent stops on the date that the lessor agrees to.

```sh
api $finance DELETE /returns/2
api $finance POST /buyouts --json '{"buyouts": [{"serial": "WS-1", "unit_id": 2, "price": 800}]}'
api $lessor PUT /buyouts/1/agreement --json '{"ends_on": "2026-12-11"}'
api $finance GET /leases/1/statement
```

## The API
A lease's `terms` are `same_serial` or `equal_or_better`. Each serial number on one of its lines is a *unit*, which is open until a return is booked or a buy-out is offered for it. Rents are for one unit and one day. A unit is *overdue* from its due date on, since that's the first day on which its `overdue_daily_rent` runs.

| Route | Who | What it does |
|-|-|-|
| `POST /accounts` | admin | Adds a `finance`, `technician`, `lessor` or `admin` account |
| `GET /accounts` | admin | Lists each account's `id`, `name` and `role`, in order of id |
| `POST /accounts/:id/token` | admin | Gives it a new token, and ends its last one. Account 1 is refused, since its only token is `ADMIN_TOKEN` |
| `POST /leases` | finance | Enters a lease, with its lines and machines |
| `GET /leases`, `GET /leases/:id` | finance | Lists them, or shows one with its units' ids |
| `DELETE /leases/:id` | finance | Deletes one that no return or buy-out relies on |
| `GET /machines?is_ready=`, `GET /machines/:serial` | technician, finance | Shows what the studio holds, with any `return_id` or `buyout_id` |
| `PUT /machines/:serial` | technician | Records its `contents`, and whether it `is_ready` to go back |
| `GET /proposal?on=&within_days=` | finance | Proposes returns for the units that are overdue, or due within 30 days by default |
| `POST /returns` | finance | Books `{"returns": [{"serial": …, "unit_id": …}]}`, all or none. An entry may have a `parts_charge`, so a proposal can be sent as it is |
| `GET /returns?status=&serial=`, `GET /returns/:id` | finance, technician, lessor | Shows returns, which are `booked`, `arrived`, `accepted` or `rejected`. The lessor isn't sent `machine_id` or `unit_id`, here or in any reply |
| `DELETE /returns/:id` | finance, technician | Cancels one that hasn't arrived |
| `POST /arrivals` | lessor | Records a truck, `{"arrived_on": …, "serials": […]}`, of 1 to 3,000 different serial numbers. It replies with the returns that were `recorded` and the boxes that were `set_aside`, both in the order sent |
| `PUT /returns/:id/arrival` | lessor, finance | Records `arrived_on`. Only the lessor records it first, and may then move it earlier. Finance may move it later |
| `DELETE /returns/:id/arrival` | finance | Withdraws a mistaken arrival, before its inspection |
| `PUT /returns/:id/inspection` | lessor, finance | Records what was `found`. Only the lessor records it first, or corrects a rejected return. On an accepted one, the lessor may only raise values, and finance may only lower them |
| `POST /buyouts` | finance | Offers `{"buyouts": [{"serial": …, "unit_id": …, "price": …}]}`, all or none. Each would end that unit, and the studio would keep that machine. A booking's refusals apply, but the machine needn't be recorded, be ready or meet the minimums |
| `GET /buyouts?status=`, `GET /buyouts/:id` | finance, lessor | Shows buy-outs, which are `offered` or `agreed`. The lessor isn't sent `unit_id` |
| `DELETE /buyouts/:id` | finance, lessor | Removes an offer that hasn't been agreed |
| `PUT /buyouts/:id/agreement` | lessor, finance | Records `ends_on`, which is limited and corrected as an arrival is. Only the lessor sends it first, which agrees to the offer. The machine is then no longer shown, and its serial number can be leased again |
| `GET /statement?on=` | finance | Shows the rent and charges of each lease, and their total |
| `GET /leases/:id/statement?on=` | finance | The same for each of a lease's units, with its missing parts |

- **To end someone's access,** find their `id` in `GET /accounts`, call `POST /accounts/:id/token`, and give the new token to nobody. Their old one stops working, and the account stays in the list. For account 1, change `ADMIN_TOKEN` and restart every copy. An admin may have added accounts or seen their tokens, so when one leaves, replace those too.
- **Equipment** is a workstation, as above, or `{"kind": "monitor", "screen_inches": 27, "width_px": 3840, "height_px": 2160, "has_stand": true}`. A `graphics_memory_gb` of 0 means no card.
- **A return** has the current `found`, which its charge follows, and the `first_found` of its first inspection. Both are null until then.
- **A booking** gets 409 `charge_rose`, and books nothing, if an entry has a `parts_charge` and that return's charge would now be higher. The refusal's `field` names the entry, whose other refusals come first. A `parts_charge` that's left out or null sets no limit, and one that isn't an amount of 0 or more gets 400. **A proposal's other figures and warnings aren't checked again,** so its rents, `strands` and `leaves_open` may be out of date. If time has passed, ask for a new one.
- **A truck** only dates `booked` returns, so arrivals are corrected and withdrawn one at a time. A second scan of a box is ignored. A date that hasn't begun in any time zone, or a malformed serial number, gets 400 and records nothing. A box that's set aside has its `serial`, and the first `code` that fits:
  1. `before_lease_start`: its return is booked, but the date is before either lease starts.
  2. `arrivals_out_of_order`: its return is booked, but it arrived or was bought out on that date or later, on an earlier lease.
  3. `already_arrived`: its latest return is `arrived`, or is `accepted` with an `arrived_on` that's the truck's date or later.
  4. `not_booked`: it's shown on a return or a buy-out, but no return is waiting for it. That includes a machine that was accepted with an earlier date, whether or not it has been leased again.
  5. `unknown_machine`: anything else. That may be a misread label, or **a machine of ours that's shown on no return or buy-out,** since the lessor mustn't learn our stock.
- **`part_prices`** may have `processor`, `graphics_card`, `screen` and `stand`, and `memory_gb` and `storage_gb` for each GB.
- **A proposal** closes overdue units first, dearest first, and then the others by due date, with the dearer first on the same day. Among plans that do that equally well, it borrows the fewest machines from units that aren't due, then has the lowest charges, and then makes the fewest swaps. After that, it borrows from the units with the lowest total `overdue_daily_rent`. Last, it keeps the better machine: it sends no substitute if a plainer one that it leaves unused could close that unit with the plan no worse. A plainer machine is of the same kind, with no value higher and at least one lower. **It doesn't plan for units that aren't due,** so it may still borrow the only machine that could close one, and only warns of that. Each return's `source` is `original`, `swapped` or `borrowed`. The server allows a proposal five minutes, so a large studio's client and proxy should too.
- **`leaves_open`,** on each return, is its machine's own unit, shown as in `left_open`, if that's open and none of the proposal's returns closes it, whether it's due or not. Otherwise it's null. **Before booking, finance should compare the two units' rents,** and when they fall due. The service can't know when another machine will be ready, so it may stop 1.00 a day with a machine whose own unit costs 1,000.00 from the next. This only warns of a machine's own unit, and not of any other that the machine could have closed.
- **Stranded units** are those that would stay open even if every machine that's on no standing return or buy-out were ready, and every lease had started. That's after closing as many units as possible, due or not, leaving the least `overdue_daily_rent`, whose total is the *stranded rent*. A machine with no record counts as having its own line's minimums. A proposal has:
  - `stranded_daily_rent_before` and `stranded_daily_rent_after`: the stranded rent now, and once all of its returns are booked.
  - `strands`, on each return: whether booking it, with the earlier ones that are false, would raise the stranded rent. Booking just those that are false leaves it as it was.
  - `stranded`: the units that are stranded once all of its returns are booked, dearest first, each with the `serial` of a leftover machine. After those bookings, add a `price` to each, and the list can be offered as `buyouts`.
- **The warning of stranding has two limits.** A lost machine counts as held until it's on a buy-out, so it can hide a stranded unit. And the returns that don't strand may stop less rent than another plan could.
- **A statement** has the `daily_rent` that's running on that day, the `remaining_rent` from then to the due date, and the `overdue_rent` that has built up before it. Its `expected_parts_charge` comes from the technicians' records, and `inspected_parts_charge` from the lessor's. A unit with a buy-out has no parts charge. Its price is the `offered_buyout_price` or the `agreed_buyout_price`, by its current status, and its `ends_on` stops the rent as an arrival does. `on` is today in UTC, by default.
- **Lists** take `limit`, and `after` with the last page's `next`. A 409 has a `code`, such as `below_minimums`. A write may have an `idempotency-key` header.

## What's proved, checked and tested
**Proved,** for every input on which the code returns. The proofs cover the decisions in src/rules/, and turning a unit's row into its figures. They all share one gap: no proof sees the SQL. So it's only tested that a route gives a rule the true machines, terms, contents and dates, obeys its answer, and saves and shows that. Which refusal or `code` it gives is only tested too, unless a line below says otherwise.

*Which machine may end which unit*
- A machine may close a unit exactly when it's of the line's kind, and is either the unit's original or a permitted substitute. A substitute has to meet every minimum, and both leases have to accept substitutes. Proposals and bookings use only these pairs.
- A buy-out follows the same rule, apart from the minimums. Offers and a proposal's `stranded` list use only those pairs.
- At inspection, an original always passes, and a substitute passes exactly when it meets every minimum.

*Proposals*
- A proposal's plan uses only ready machines whose leases have started, and only open units. It uses none twice.
- The plan stops the dearest rent that's overdue on the proposal's day. Pick any daily amount: no other permitted use of those machines closes more of the overdue units that cost that much or more. This doesn't protect a unit that falls due later, even the next day.
- A return's `leaves_open` is its machine's own unit whenever that's open and the plan doesn't close it, and is otherwise empty. Showing that unit's dates and rent is only tested.
- The planner's search for each unit's machine always ends. The rest of a proposal is only tested: its other choices, `left_open`, its totals, its warnings of stranding, and that it's done within five minutes.

*Rent*
- While a unit is out, it costs nothing before its lease starts, then its ordinary rate, and from its due date on its overdue rate. It counts as overdue on just the days when that rate runs.
- A unit is out until its arrival date. From then on it has no daily or remaining rent, and its overdue rent is fixed, even if it hasn't been inspected. **A rejected substitute doesn't count as having arrived,** so its unit's rent runs as if it had never been sent. That part is only tested.
- The remaining rent is for the days left until the due date, and the overdue rent is for the days since. Both stop at any arrival.
- Each day's rent is counted once: it either comes off the remaining rent or is added to the overdue rent.
- An earlier arrival never raises the daily, remaining or overdue rent.
- A buy-out's offer changes no rent. Once it's agreed, its `ends_on` acts as an arrival date.

*Charges*
- A machine's missing parts are just what it lacks of the minimums, and the charge is each of those at the line's price. It's never negative, and is nothing if the machine meets the minimums.
- A return is refused for its parts charge exactly when it has a limit and the charge is higher, and none is booked without that check. It's only tested that the limit is the entry's own `parts_charge`, and that the prices are its line's.
- A unit's figures show that charge in full: as inspected once its return is accepted, and as expected until then. A unit with a buy-out shows its price instead, as offered or as agreed.

*Dates and corrections*
- Only the lessor first gives an arrival date or a buy-out's `ends_on`. The lessor may then only move it earlier, and finance only later. If a machine is rejected and booked again, or its arrival is withdrawn, the lessor may give a later date than before.
- A date fits exactly when the unit's lease and the machine's have both started, and it keeps that serial number's arrivals in order from one lease to the next. Refusing a date that's in the future, or after the inspection, is only tested.
- A truck's box passes exactly when its return is booked and the date fits. It counts as having already arrived exactly when its return is `arrived`, or is `accepted` with the truck's date or a later one. Finding its latest return is only tested.
- Only the lessor makes the first inspection, or corrects a rejection.
- An accepted return can be corrected exactly when the kind and the verdict stay, and no value moves in the sender's favor. So at any prices, a correction by the lessor never raises the parts charge, and one by finance never lowers it.

**Checked at run time.**
- The planner is given no machine or unit twice, and the database refuses a second return for either, unless the first was rejected.
- The database refuses to book or accept a substitute that's below a minimum. It goes by the contents that are saved with the return, and doesn't look again at returns from before it had this rule.
- It also refuses a booking that swaps to or from a `same_serial` lease, any update of a lease, a line or a unit, a new arrival date that's before either lease starts, an inspection that moves the arrival date, a changed verdict, and the deletion of a return that has arrived.
- Each stranded unit is listed with a machine that may be offered for it, or else the proposal fails.
- The database refuses a second buy-out for a machine or a unit, and a buy-out and a standing return that share either. It also refuses a buy-out that swaps to or from a `same_serial` lease, a changed price, an `ends_on` before either lease starts, and the removal of an agreement.
- The database sets `first_found` itself, and no statement can change it.

**Only tested.**
- That a plan is the best one in every other way. It's compared with every permitted plan on thousands of studios of up to 14 machines, of both kinds and with any minimums, prices and dates. On studios of 100, only the choice of units is compared.
- That a plan keeps the better machine, and gives up nothing for it. On those same studios, each plainer, unused machine is tried in each substitute's place. It's only proved that the planner lists plainer machines first.
- Which units are stranded, both stranded rents, `strands`, and that offering `stranded` leaves nothing stranded. They're compared with every way of closing the units, on drawn studios of up to 9 machines. The search behind them is compared with the planner's, on up to 79.
- That each unit gets the arrival date and the contents of its own standing return, and that a proposal is made from the right machines and units. The server and a plain model take the same drawn steps with workstations, from records and bookings, of fresh and out-of-date proposals too, to trucks, rejections, corrections by either side, buy-outs and new leases. After each, their machines' records and their statements have to agree, and the proposal has to stop as much overdue rent as any plan could, and give the model's warnings of stranding and of own units left open.
- That a truck leaves recorded dates alone, and that each of its arrivals acts as one sent alone. Its replies have to agree with that model's, and trucks are raced with each other, with a cancellation and with inspections. One of 3,000 machines takes under a second.
- That a truck's reply doesn't show that an unbooked machine has been leased again. Each time the model leases one again, trucks for each of its days have to get the same bytes as before.
- That a correction leaves `inspected_at` alone, and that no other route moves a settled parts charge.
- That one arrival or buy-out doesn't end two units when a machine is leased again. The proofs and the database count it as a new machine on each lease.
- That a proposal's `is_overdue`, its order of overdue units and its two rent totals agree with what the statement charges for open units. They're compared on drawn studios, for each day around their due dates. The totals leave out units that are booked or on an offer, though their rent still runs.
- That the lessor's replies don't depend on our other machines, on the record of a machine that we hold, or on our rents, due dates and prices. Scenes are played with and without each, and the lessor has to be sent the same bytes. How long a reply takes isn't compared.
- The statements' totals, the roles, the list of accounts, the ending of tokens, and requests that race or are retried.
- That the routes for many leases, lines or machines don't wait for the database once for each. With the database 1 or 4 ms away and a technician at work, a lease of 2,900 lines has to be entered within 10 seconds, and takes about one.
- The largest studio, of 3,000 machines, where 2,999 stranded units are also bought out. With shuffled memory, its proposal takes 3 to 10 seconds, and borrowing 1,000 machines at different rents has taken up to about 30. The hardest that's known takes about 100, and is in slow/hardest_proposal.py, which the gate doesn't run.
