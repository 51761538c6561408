# Reviews

## 2027-01-08, at 8034287
**No bug was found.**

### What was tried
All of it was over HTTP, against the built program on Postgres.
- **A separate model,** written for this review, on 251 drawn studios of 160 steps each. They had monitors and workstations, both terms, trucks, corrections, rejections, buy-outs and machines that were leased again. Every refusal, truck reply and statement agreed. So did each proposal and its stranding warnings, against every permitted plan.
- **Odd input:** NUL, half a surrogate pair, serial numbers such as `NULL` and `-`, years 0 to 10000, fractions of a cent, repeated and unknown fields, and bad paging. Nothing got a 500.
- **Callers:** every route from each role and from a stranger, and one `idempotency-key` from three accounts. README.md's example works as it's written.
- **Races and restarts:** six overlapping trucks, and a lease and a booking of 2,600, while technicians and inspectors worked. No request failed, and each box was recorded once. The server was killed three times during a truck of 3,000. Each left nothing recorded, and the retry recorded it all.
- **Size:** 14 studios of 3,000 machines. Eleven proposals took under 9 s, two with heavy borrowing took 21 and 32 s, and the hardest known took 70 s. Six at once didn't hold up a truck. With 12,000 returns in the past, a full truck took 0.4 s. Once, after `vacuum analyze` was run by hand on a studio of two machines that then grew to 3,000, a proposal took 11 s and a truck 5 s.

### Gaps for the owner to decide
Each was seen, and follows README.md or NOTES.md, but could hurt a user. The worst is first. Unless it says otherwise, a unit is due on 2026-12-01 at 10.00 a day.

1. **A unit that's due tomorrow loses its machine to any overdue one.** A is overdue at 1.00 a day, and isn't ready. B is ready, and is due on 2026-12-12 at 1,000.00. The proposal for 2026-12-11 sends B for A's unit, with `source` `swapped`, `strands` false and an `overdue_daily_rent_left` of 0.00. The only sign is B's unit in `left_open`. If A stays in use, `overdue_rent` is 19,010.00 on 2026-12-31, where sending B home would have left 30.00. Should a proposal look ahead, or warn of this?
2. **The dock is told that a machine of ours is unknown.** A is booked, a technician cancels the return, and A goes on the truck anyway. It's set aside as `unknown_machine`, like a misread label, where the ticket says `not_booked`. Nothing tells the studio, and A's rent runs on. This is the open question in NOTES.md.
3. **The dock is told that a machine has already arrived, while its rent runs.** A is accepted, is leased again, and comes back unbooked on a later truck. It's set aside as `already_arrived`, from its earlier lease. That looks like a second scan, so nobody has cause to book it. Should that be `not_booked`?
4. **The lessor's first inspection can't be disputed.**
   - A substitute arrives on its due date, and the lessor types 6 GB for 64. That rejects it for good, and 300.00 of overdue rent appears by 2026-12-31. If it's booked again and scanned on 2027-01-08, the rent runs to that day. Finance's request for the first date gets `in_own_favor`.
   - An original that was booked complete is found with no memory or card. The charge is 1,156.00, and only the lessor can lower it.
5. **A proposal's rent totals leave out units that are booked or on an offer.** With one unit of each, `overdue_daily_rent_stopped` and `overdue_daily_rent_left` are both 0.00, while the statement charges 20.00 a day. An offer that the lessor never answers stays out of every proposal.
6. **A lost machine hides a stranded unit.** LOST is overdue at 1.00 a day. The proposal borrows B, whose own unit will cost 100.00 a day, with `strands` false and nothing stranded. Nothing can close B's unit afterward.
7. **A large truck's `set_aside` list can be lost.** A truck of 2,999 booked boxes and one misread label is retried under its key. It gets 409 `already_done`, with no list. Sent with no key, the recorded boxes come back as `already_arrived`, mixed with any that really had.
8. **A mistyped lease is hard to mend.** Deleting it and entering it again drops its machines' records without warning. After an inspection, even a rejection, it can't be deleted, so a wrong rent or minimum stays.

These were seen too, and tickets have already settled them: one malformed label refuses a whole truck, a substitute that's accepted by mistake stays accepted, and the returns that don't strand may stop less rent than another plan could.

## 2027-01-08, at 2bb0632
A second review, of what the first left out. **One bug was found.** It loses no data.

### Bug: a lease with many lines can't be entered while a technician works
- **Input:** Postgres is about 1 ms away for a round trip, as across a network. That was done with a proxy that delays its replies. The studio has one lease of 100 machines, and one technician records one of those each second. Finance sends `POST /leases` with 2,900 lines, each with one new serial number, as test/largest_studio.py lays out its lease.
- **Right answer:** 201. The lease is valid and within the 3,000, and it shares no machine with the technician's work. README.md sets no limit on lines. The same machines on 29 lines get 201 in 0.4 s.
- **What it did:** 503, `it can't be done now`, five times out of five, each after 19 to 23 s. Nothing was saved, and the reply doesn't say what would help. Once the technician stopped, the same request got 201 in 9 s.
- **How far it goes:** 1,500 and 2,000 lines also failed three times out of three, and so did 2,900 with a record every 3 s. At 2 ms, 1,000 lines failed with two records a second. At 4 ms, 2,900 lines get 503 after 30 s with nobody else working. It wasn't seen with 600 lines, or at 0.2 ms or less, which is where the tests run.

### What else was tried
All of it was over HTTP, against the built program on Postgres.
- **Two copies on one database:** 12 kinds of race, 100 to 150 times each, such as a booking against an offer or a lease's deletion, two verdicts, one `idempotency-key`, and the last of the 3,000 places. Each ended as if one request had come first.
- **Upgrades** from data written by cae5902, d3686b0 and 93fd79d, with three new copies starting at once. The only figure that changed was the one that `records_follow_corrections` is there to mend.
- **A failing database:** 300 leases went from entry to inspection and buy-out while connections were cut at random. With 2,135 replies of 503 retried, writes under their keys, nothing was lost or done twice, and the statement was exact.
- **A distant database:** at 4.5 ms, with a technician at work, 900 offers, 2,000 bookings and a truck of 2,900 each took under a second.
- **Age and size:** 42,000 returns in the past, 3,000 leases, and stale table statistics. No request took 2 s. The six slowest of 120 drawn, everyday studios were scaled to 3,000 machines, and their proposals took 2 to 9 s. A proposal stops when its client leaves.
- **Odd input:** serial numbers such as `A..B`, references with emoji and line breaks, amounts such as `1e2`, and huge ids. Nothing got a 500.

### More gaps for the owner to decide
Each was seen, and could hurt a user. The worst is first, and the defaults are the first review's.

1. **One rejection in a swap strands a unit.** A has 64 GB, from a 128 GB line at 30.00 a day. B has 128 GB, from a 64 GB line. The proposal swaps them to save 256.00, with `strands` false. The lessor accepts A, but finds 96 GB in B. Now nothing can close A's unit, and its rent runs until a buy-out. Sent home, both would have been accepted.
2. **A proposal that's out of date is booked without warning.** It shows A going home with a `parts_charge` of 0.00. A technician then records A with 16 GB of its 128, still ready. Sending the proposal gets 201, and the expected charge is 448.00. In the same way, a return whose `strands` was false stranded 45.00 a day. Should a booking check the figures that it's sent?
3. **An older build runs on an upgraded database, and answers by its old rules.** That matters in a rollback, or while copies are replaced in turn. 93fd79d ignores an agreed buy-out, and showed 300.00 of overdue rent where the new copy showed 100.00. d3686b0 let the lessor raise a settled parts charge.
4. **The studio can erase an arrival that the lessor recorded.** Before the inspection, finance withdraws it and a technician cancels the return. The lessor then gets 404 for it, and the next proposal sends the machine again, though it's at the lessor's.
5. **Nobody can list the accounts.** An admin can't see who has access, or find the id that's needed to end the token of someone who has left.
6. **A machine that's leased again isn't its old unit's original.** A is accepted for B's unit, and comes back on a new lease. With 32 GB, booking it for its first unit gets `below_minimums`, though that unit's `original_serial` is A.
7. **README.md leaves out one of a proposal's preferences.** X is ready, and Y isn't. Both are due on 2026-12-20, and Y costs 20.00 a day. By README.md they tie on due date, so the fewest swaps would send X home. The proposal for 2026-12-10 sends X for Y's unit, since it's dearer. That seems meant, and the tests expect it.
