# Leased Workstation Returns

When a film wraps, its studio has hundreds of leased workstations and monitors to return, and many have traded parts. This HTTP service proposes which machine should go back for which lease, using permitted swaps to stop the most expensive overdue rent first. It also shows the rent that's left and the charges for missing parts. It keeps its data in Postgres.

Finance enters the leases, and technicians record what each machine now contains. Finance then asks for a proposal and books its returns. The lessor records each arrival, which stops the rent, and later an inspection, which settles the charge for missing parts. If a machine is lost, or nothing that's left is good enough, finance offers a buy-out instead.

## Running it
It needs Postgres 14 or later. From the project's top, this builds the server and starts it at http://127.0.0.1:8080, on a development database.

```sh
stet build
export ADMIN_TOKEN=$(openssl rand -hex 16)
kit/bin/with-database tmp/main 2> server.log &
curl -s --retry 30 --retry-delay 1 --retry-connrefused 127.0.0.1:8080/healthz; echo
```

The last line waits until it's ready. In production, run the program itself, and set `ADMIN_TOKEN`, `DATABASE_URL`, `HOST`, `PORT` and `HOSTS` (the names that it answers to). It migrates the database as it starts, and several copies can share one.

## An example
Run this in the same shell, while the database is still empty. It needs curl 7.82 or later.

Two machines have traded memory. Sent home, WS-1 would cost 256.00 in missing parts, so the proposal swaps them.

```sh
api() { token=$1 method=$2 route=$3; shift 3; curl -s -X $method "127.0.0.1:8080$route" -H "Authorization: Bearer $token" "$@"; echo; }
account() {
  id=$(api $ADMIN_TOKEN POST /accounts --json '{"name": "'$1'", "role": "'$2'"}' | tr -dc 0-9)
  api $ADMIN_TOKEN POST /accounts/$id/token | cut -d'"' -f4
}
tower() { echo '{"kind": "workstation", "cpu_cores": 16, "memory_gb": '$1', "storage_gb": 1000, "graphics_memory_gb": 24}'; }
finance=$(account fay finance) technician=$(account tom technician) lessor=$(account lee lessor)

api $finance POST /leases --json '{
  "reference": "L-100", "terms": "equal_or_better", "starts_on": "2026-01-01", "due_on": "2026-12-01",
  "lines": [
    {"description": "Simulation", "minimums": '"$(tower 128)"', "serials": ["WS-1"],
     "daily_rent": 20, "overdue_daily_rent": 30, "part_prices": {"memory_gb": 4}},
    {"description": "Compositing", "minimums": '"$(tower 64)"', "serials": ["WS-2"], "daily_rent": 12.50}]}'
api $technician PUT /machines/WS-1 --json '{"contents": '"$(tower 64)"', "is_ready": true}'
api $technician PUT /machines/WS-2 --json '{"contents": '"$(tower 128)"', "is_ready": true}'

proposal=$(api $finance GET /proposal); echo "$proposal"
api $finance POST /returns --json "$proposal"
api $lessor POST /arrivals --json '{"arrived_on": "2026-12-11", "serials": ["ws-2", "W5-9"]}'
api $lessor PUT /returns/1/inspection --json '{"found": '"$(tower 128)"'}'
api $finance GET '/leases/1/statement?on=2026-12-31'
```

The lessor's dock scanned a truck, and misread one label. So that reply has WS-2's return in `recorded`, and W5-9 in `set_aside` as an `unknown_machine`. WS-2 has closed unit 1, whose overdue rent stopped at 300.00. Unit 2's is still running, and has reached 375.00 by 31 December.

Now say that WS-1 is lost before it's sent. Finance cancels its return and offers to buy unit 2 out. The lessor agrees to end it on 11 December, so its overdue rent stops at 125.00.

```sh
api $finance DELETE /returns/2
api $finance POST /buyouts --json '{"buyouts": [{"serial": "WS-1", "unit_id": 2, "price": 800}]}'
api $lessor PUT /buyouts/1/agreement --json '{"ends_on": "2026-12-11"}'
api $finance GET '/leases/1/statement?on=2026-12-31'
```

## The API
| Route | Who | What it does |
|-|-|-|
| `POST /accounts` | admin | Adds a `finance`, `technician`, `lessor` or `admin` account |
| `GET /accounts` | admin | Lists each account's `id`, `name` and `role`, in order of id |
| `POST /accounts/:id/token` | admin | Gives an account a new token, and ends its last one |
| `POST /leases` | finance | Enters a lease, with its lines and machines |
| `GET /leases`, `GET /leases/:id` | finance | Lists the leases, or shows one with its units' ids |
| `DELETE /leases/:id` | finance | Deletes a lease that no return or buy-out relies on |
| `GET /machines?is_ready=`, `GET /machines/:serial` | technician, finance | Shows what the studio holds, with any `return_id` or `buyout_id` |
| `PUT /machines/:serial` | technician | Records a machine's `contents`, and whether it `is_ready` to go back |
| `GET /proposal?on=&within_days=` | finance | Proposes returns |
| `POST /returns` | finance | Books `{"returns": [{"serial": …, "unit_id": …}]}` |
| `GET /returns?status=&serial=`, `GET /returns/:id` | finance, technician, lessor | Shows returns, which are `booked`, `arrived`, `accepted` or `rejected` |
| `DELETE /returns/:id` | finance, technician | Cancels a return that hasn't arrived |
| `POST /arrivals` | lessor | Records a truck, `{"arrived_on": …, "serials": […]}` |
| `PUT /returns/:id/arrival` | lessor, finance | Records or corrects one return's `arrived_on` |
| `DELETE /returns/:id/arrival` | finance | Withdraws a mistaken arrival, before its inspection |
| `PUT /returns/:id/inspection` | lessor, finance | Records or corrects what was `found` |
| `POST /buyouts` | finance | Offers `{"buyouts": [{"serial": …, "unit_id": …, "price": …}]}` |
| `GET /buyouts?status=`, `GET /buyouts/:id` | finance, lessor | Shows buy-outs, which are `offered` or `agreed` |
| `DELETE /buyouts/:id` | finance, lessor | Removes an offer that hasn't been agreed |
| `PUT /buyouts/:id/agreement` | lessor, finance | Records or corrects a buy-out's `ends_on` |
| `GET /statement?on=` | finance | Shows the rent and charges of each lease, and their total |
| `GET /leases/:id/statement?on=` | finance | Shows the same for each of a lease's units, with its missing parts |

A list takes `limit`, and `after` with the last page's `next`. A 409 has a `code`, such as `below_minimums`. A write may have an `idempotency-key` header, which makes it safe to retry. The lessor is never sent a `machine_id` or a `unit_id`.

Account 1 is the first admin, whose only token is `ADMIN_TOKEN`, so it can't be given another.

**To end someone's access,** find their `id` in `GET /accounts`, call `POST /accounts/:id/token`, and give the new token to nobody. Their old one stops working, and the account stays in the list. For account 1, change `ADMIN_TOKEN` and restart every copy. An admin may have added accounts or seen their tokens, so when one leaves, replace those too.

## The work, in order
NOTES.md has the finer rules, such as the limits on dates and the order of refusals.

### 1. Finance enters a lease
A lease has lines, and each line has its `minimums`, its rents and the serial numbers that were delivered on it. Each of those serial numbers is a *unit*, which the studio owes one machine. The machine that was delivered for it is its *original*, and any other is a *substitute*.

An original closes its unit whatever it has lost, and the missing parts are charged. A substitute has to meet every minimum, and both its own lease and the unit's have to have the `terms` `equal_or_better`. A `same_serial` lease demands its own machines back.

Rents are for one unit and one day. A unit is *overdue* from its due date on, since that's the first day on which its `overdue_daily_rent` runs. A line that has none goes on at its `daily_rent`.

Minimums describe a workstation, as in the example, or a monitor, as in `{"kind": "monitor", "screen_inches": 27, "width_px": 3840, "height_px": 2160, "has_stand": true}`. A `graphics_memory_gb` of 0 means no card. A line's `part_prices` may have `processor`, `graphics_card`, `screen` and `stand`, and `memory_gb` and `storage_gb` for each GB.

### 2. Technicians record the machines
Once its lease is entered, a technician records a machine's `contents`, in the same form as the minimums. It isn't proposed or booked until it's marked ready. It can't be recorded while it's on a return or a buy-out, so cancel the return or delete the offer first.

### 3. Finance asks for a proposal
A unit is *open* until a return is booked or a buy-out is offered for it. A proposal covers the open units that are overdue, or due within 30 days by default, and lists those that it can't close in `left_open`. It saves nothing. The server allows it five minutes, so a large studio's client and proxy should too.

Each return's `source` is `original`, `swapped`, or `borrowed` from a unit that isn't due. The proposal makes these choices in order, and a later one only settles ties in the earlier ones.
1. It closes overdue units, with the highest `overdue_daily_rent` first.
2. It closes the others by due date, with the dearer first on the same day.
3. It borrows the fewest machines.
4. It runs up the lowest charges for missing parts.
5. It makes the fewest swaps.
6. It borrows from the units with the lowest total `overdue_daily_rent`.
7. It keeps the better machine. That is, it sends no substitute if a plainer one that it leaves unused could close that unit instead. A plainer machine is of the same kind, with no value higher and at least one lower.

### 4. Finance reads its warnings
**A proposal doesn't plan for units that aren't due.** It may borrow the only machine that could close one, and it only warns of that, in two ways.

The first warning is each return's `leaves_open`. That's the machine's own unit, shown as in `left_open`, if it's open and none of the proposal's returns closes it, whether it's due or not. Otherwise it's null. **Before booking, compare the two units' rents,** and when they fall due. The service can't know when another machine will be ready, so it may stop 1.00 a day with a machine whose own unit costs 1,000.00 from the next.

This only covers a machine's own unit, and not any other that it could have closed. It also supposes that the whole proposal is booked, so booking half of a swap leaves a unit open that it didn't show.

The second warning is of *stranded* units. Those would stay open even if every lease had started, and every machine were ready that's on no buy-out or return, apart from a rejected one. To find them, the service closes as many units as possible, due or not, and leaves the least `overdue_daily_rent`. The total that's left is the *stranded rent*. A machine with no record counts as having its own line's minimums.
- `stranded_daily_rent_before` is the stranded rent now, and `stranded_daily_rent_after` is what it will be once all of the returns are booked.
- A return's `strands` says whether booking it, with the earlier ones that are false, would raise the stranded rent. Booking just those that are false leaves it as it was, but may stop less rent than another plan could.
- `stranded` lists the units that are stranded once all of the returns are booked, dearest first. Each has the `serial` of a leftover machine.

A lost machine counts as held until it's on a buy-out, so it can hide a stranded unit.

### 5. Finance books the returns
A proposal can be sent to `POST /returns` as it is, or finance can list returns by hand. All of them are booked, or none. Booking doesn't stop the rent.

If an entry has a `parts_charge`, and that return's expected charge is now higher, the booking gets 409 `charge_rose`, with a `field` that names the entry. One that's left out or null sets no limit. The lessor's inspection may still find more missing.

**A proposal's other figures and warnings aren't checked again,** so its rents, `strands` and `leaves_open` may be out of date. If time has passed, ask for a new one.

### 6. The lessor records the arrivals
An arrival stops the rent, and its own day isn't charged. Only the lessor records it first, and may then move it earlier. Finance may move it later. If a machine turns up unannounced, finance has to book it before the lessor can give the true date.

The lessor can record one return, or a truck of 1 to 3,000 different serial numbers. A truck only dates `booked` returns, so arrivals are corrected and withdrawn one at a time. A second scan of a box is ignored. A date that hasn't begun in any time zone, or a malformed serial number, gets 400 and records nothing.

The reply lists the returns that were `recorded` and the boxes that were `set_aside`, both in the order sent. A box that's set aside has its `serial`, and the first `code` that fits.
1. `before_lease_start` means that its return is booked, but the date is before either lease starts.
2. `arrivals_out_of_order` means that its return is booked, but it arrived or was bought out on that date or later, on an earlier lease.
3. `already_arrived` means that its latest return, on any lease, is `arrived`, or is `accepted` with the truck's date or a later one.
4. `not_booked` means that it's the `serial` or the `original_serial` of a return or a buy-out, but no return is waiting for it. That includes a machine that was accepted with an earlier date, whether or not it has been leased again.
5. `unknown_machine` covers anything else. That may be a misread label, or **a machine of ours that's shown on no return or buy-out,** even one whose return was canceled. The lessor mustn't learn our stock.

### 7. The lessor inspects each machine
An original is always accepted, and is charged for what it's `found` to lack. A substitute that's below a minimum is rejected. It closes nothing, so the unit's rent runs as if it had never arrived.

An inspection can be corrected, but its verdict is final, even if it was a mistake. Only the lessor makes the first inspection, or corrects a rejected return. On an accepted one, the lessor may only raise values, and finance may only lower them.

A return shows the current `found`, which its charge follows, and the `first_found` of its first inspection. Both are null until then.

### 8. Finance buys out what can't be returned
A buy-out ends one unit at a price, and the studio keeps one machine. A list of offers is saved whole or not at all. A booking's refusals apply, but the machine needn't be recorded, be ready or meet the minimums. Once a proposal's returns are booked, add a `price` to each item of its `stranded`, and that list can be sent as `buyouts`.

The lessor agrees to an offer by sending its `ends_on`, which stops the rent as an arrival does. The machine is then no longer shown, and its serial number can be leased again. An agreed buy-out is final, but its date can be corrected as an arrival's can.

### 9. Finance reads the statement
A statement is for the day `on`, which is today in UTC by default.
- `daily_rent` is the rent that's running on that day.
- `remaining_rent` is for the days from then to the due date, and `overdue_rent` is what has built up before it.
- `expected_parts_charge` comes from the technicians' records, and `inspected_parts_charge` comes from the lessor's inspections.
- A unit with a buy-out has no parts charge. Its price is the `offered_buyout_price` or the `agreed_buyout_price`, by its current status.

## Limits to know of
- **Don't roll back.** An older build starts on an upgraded database, and serves it by its old rules. It may ignore an agreed buy-out, for instance.
- **Deleting a lease drops its machines' records.** A lease can't be extended or repriced, so the only way to mend one is to delete it and enter it again, and its machines then have to be recorded afresh. It can't be deleted once a return or a buy-out relies on it, as even a rejected return does.
- **One rejection in a swap can strand a unit.** If one machine is accepted and the other is rejected, nothing may be left that can close the second unit, and its rent runs until it's bought out. A proposal doesn't warn of this.
- **Finance can't overturn a rejection, or lower a charge that the lessor's inspection set.** Only the lessor can lower that charge. After a wrong rejection, record and book the machine again, and ask the lessor to give the first arrival date again.
- **A machine that's leased again is no longer its old unit's original.** It can only close that unit as a substitute, though the unit's `original_serial` still names it.

## What's proved, checked and tested
To check all of this, run `stet prove --thorough`, and then `stet test --thorough --scripts`.

### Proved
These hold for every input on which the code returns. The proofs cover the decisions in src/rules/, and turning a unit's row into its figures. They all share one gap: no proof sees the SQL. So it's only tested that a route gives a rule the true machines, terms, contents and dates, obeys its answer, and saves and shows that. Which refusal or `code` it gives is only tested too, unless a line below says otherwise.

*Which machine may end which unit*
- A machine may close a unit exactly when it's of the line's kind, and is either the unit's original or a permitted substitute. A substitute has to meet every minimum, and both leases have to accept substitutes. Proposals and bookings use only these pairs.
- A buy-out follows the same rule, apart from the minimums. Offers and a proposal's `stranded` list use only those pairs.
- At inspection, an original always passes, and a substitute passes exactly when it meets every minimum.

*Proposals*
- A proposal's plan uses only ready machines whose leases have started, and only open units. It uses none twice.
- The plan stops the dearest rent that's overdue on the proposal's day. Pick any daily amount: no other permitted use of those machines closes more of the overdue units that cost that much or more. This doesn't protect a unit that falls due later, even the next day.
- A return's `leaves_open` is its machine's own unit whenever that's open and the plan doesn't close it, and is otherwise empty. Showing that unit's dates and rent is only tested.
- The planner's search for each unit's machine always ends. The rest of a proposal is only tested: its other choices, `left_open`, its totals, its warnings of stranding, and that it's done within five minutes.

*Rent*
- While a unit is out, it costs nothing before its lease starts, then its ordinary rate, and from its due date on its overdue rate. It counts as overdue on just the days when that rate runs.
- A unit is out until its arrival date. From then on it has no daily or remaining rent, and its overdue rent is fixed, even if it hasn't been inspected. **A rejected substitute doesn't count as having arrived,** so its unit's rent runs as if it had never been sent. That part is only tested.
- The remaining rent is for the days left until the due date, and the overdue rent is for the days since. Both stop at any arrival.
- Each day's rent is counted once: it either comes off the remaining rent or is added to the overdue rent.
- An earlier arrival never raises the daily, remaining or overdue rent.
- A buy-out's offer changes no rent. Once it's agreed, its `ends_on` acts as an arrival date.

*Charges*
- A machine's missing parts are just what it lacks of the minimums, and the charge is each of those at the line's price. It's never negative, and is nothing if the machine meets the minimums.
- A return is refused for its parts charge exactly when it has a limit and the charge is higher, and none is booked without that check. It's only tested that the limit is the entry's own `parts_charge`, and that the prices are its line's.
- A unit's figures show that charge in full: as inspected once its return is accepted, and as expected until then. A unit with a buy-out shows its price instead, as offered or as agreed.

*Dates and corrections*
- Only the lessor first gives an arrival date or a buy-out's `ends_on`. The lessor may then only move it earlier, and finance only later. If a machine is rejected and booked again, or its arrival is withdrawn, the lessor may give a later date than before.
- A date fits exactly when the unit's lease and the machine's have both started, and it keeps that serial number's arrivals in order from one lease to the next. Refusing a date that's in the future, or after the inspection, is only tested.
- A truck's box passes exactly when its return is booked and the date fits. It counts as having already arrived exactly when its return is `arrived`, or is `accepted` with the truck's date or a later one. Finding its latest return is only tested.
- Only the lessor makes the first inspection, or corrects a rejection.
- An accepted return can be corrected exactly when the kind and the verdict stay, and no value moves in the sender's favor. So at any prices, a correction by the lessor never raises the parts charge, and one by finance never lowers it.

### Checked at run time
- The planner is given no machine or unit twice, and the database refuses a second return for either, unless the first was rejected.
- The database refuses to book or accept a substitute that's below a minimum. It goes by the contents that are saved with the return, and doesn't look again at returns from before it had this rule.
- It also refuses a booking that swaps to or from a `same_serial` lease, any update of a lease, a line or a unit, a new arrival date that's before either lease starts, an inspection that moves the arrival date, a changed verdict, and the deletion of a return that has arrived.
- Each stranded unit is listed with a machine that may be offered for it, or else the proposal fails.
- The database refuses a second buy-out for a machine or a unit, and a buy-out and a standing return that share either. It also refuses a buy-out that swaps to or from a `same_serial` lease, a changed price, an `ends_on` before either lease starts, and the removal of an agreement.
- The database sets `first_found` itself, and no statement can change it.

### Only tested
- A plan should be the best one in every other way. It's compared with every permitted plan on thousands of studios of up to 14 machines, of both kinds and with any minimums, prices and dates. On studios of 100, only the choice of units is compared.
- A plan should keep the better machine, and give up nothing for it. On those same studios, each plainer, unused machine is tried in each substitute's place. It's only proved that the planner lists plainer machines first.
- The stranded units, both stranded rents and `strands` are compared with every way of closing the units, on drawn studios of up to 9 machines. Offering `stranded` has to leave nothing stranded. The search behind them is compared with the planner's, on up to 79.
- Each unit should get the arrival date and the contents of its own return, and a proposal should be made from the right machines and units. The server and a plain model, in src/model/, take the same drawn steps with workstations. Those include records, bookings of fresh and out-of-date proposals, trucks, rejections, corrections by either side, buy-outs and new leases. After each round, their records and statements have to agree. The proposal has to stop as much overdue rent as any plan could, and give the model's warnings.
- A truck should leave recorded dates alone, and each of its arrivals should act as one sent alone. Its replies have to agree with that model's, and trucks are raced with each other, with a cancellation and with inspections. One of 3,000 machines takes under a second.
- A truck's reply shouldn't show that an unbooked machine has been leased again. Each time the model leases one again, trucks for each of its days have to get the same bytes as before.
- Tests show that a correction leaves `inspected_at` alone, and that no other route moves a settled parts charge.
- Tests show that one arrival or buy-out doesn't end two units when a machine is leased again. The proofs and the database count it as a new machine on each lease.
- A proposal's `is_overdue`, its order of overdue units and its two rent totals should agree with what the statement charges for open units. They're compared on drawn studios, for each day around their due dates. The totals leave out units that are booked or on an offer, though their rent still runs.
- The lessor's replies shouldn't depend on our other machines, on the record of a machine that we hold, or on our rents, due dates and prices. Scenes are played with and without each, and the lessor has to be sent the same bytes. How long a reply takes isn't compared.
- Tests cover the statements' totals, the roles, the list of accounts, the ending of tokens, and requests that race or are retried.
- The routes for many leases, lines or machines shouldn't wait for the database once for each. With the database 1 or 4 ms away, a lease of 2,900 lines has to be entered within 10 seconds while a technician's records go on succeeding. It takes about one.
- The scripts in test/ run the largest studio, of 3,000 machines, and buy out 2,999 stranded units. With shuffled memory, its proposal takes 3 to 10 seconds, and borrowing 1,000 machines at different rents has taken up to about 30. The hardest that's known takes about 100, and is in slow/hardest_proposal.py, which has to be run by hand.
