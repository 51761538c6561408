# Reviews

## 2027-01-08, at 8034287
**No bug was found.**

### What was tried
All of it was over HTTP, against the built program on Postgres.
- **A separate model,** written for this review, on 251 drawn studios of 160 steps each. They had monitors and workstations, both terms, trucks, corrections, rejections, buy-outs and machines that were leased again. Every refusal, truck reply and statement agreed. So did each proposal and its stranding warnings, against every permitted plan.
- **Odd input:** NUL, half a surrogate pair, serial numbers such as `NULL` and `-`, years 0 to 10000, fractions of a cent, repeated and unknown fields, and bad paging. Nothing got a 500.
- **Callers:** every route from each role and from a stranger, and one `idempotency-key` from three accounts. README.md's example works as it's written.
- **Races and restarts:** six overlapping trucks, and a lease and a booking of 2,600, while technicians and inspectors worked. No request failed, and each box was recorded once. The server was killed three times during a truck of 3,000. Each left nothing recorded, and the retry recorded it all.
- **Size:** 14 studios of 3,000 machines. Eleven proposals took under 9 s, two with heavy borrowing took 21 and 32 s, and the hardest known took 70 s. Six at once didn't hold up a truck. With 12,000 returns in the past, a full truck took 0.4 s. Once, after `vacuum analyze` was run by hand on a studio of two machines that then grew to 3,000, a proposal took 11 s and a truck 5 s.

### Gaps for the owner to decide
Each was seen, and follows README.md or NOTES.md, but could hurt a user. The worst is first. Unless it says otherwise, a unit is due on 2026-12-01 at 10.00 a day.

1. **A unit that's due tomorrow loses its machine to any overdue one.** A is overdue at 1.00 a day, and isn't ready. B is ready, and is due on 2026-12-12 at 1,000.00. The proposal for 2026-12-11 sends B for A's unit, with `source` `swapped`, `strands` false and an `overdue_daily_rent_left` of 0.00. The only sign is B's unit in `left_open`. If A stays in use, `overdue_rent` is 19,010.00 on 2026-12-31, where sending B home would have left 30.00. Should a proposal look ahead, or warn of this?
2. **The dock is told that a machine of ours is unknown.** A is booked, a technician cancels the return, and A goes on the truck anyway. It's set aside as `unknown_machine`, like a misread label, where the ticket says `not_booked`. Nothing tells the studio, and A's rent runs on. This is the open question in NOTES.md.
3. **The dock is told that a machine has already arrived, while its rent runs.** A is accepted, is leased again, and comes back unbooked on a later truck. It's set aside as `already_arrived`, from its earlier lease. That looks like a second scan, so nobody has cause to book it. Should that be `not_booked`?
4. **The lessor's first inspection can't be disputed.**
   - A substitute arrives on its due date, and the lessor types 6 GB for 64. That rejects it for good, and 300.00 of overdue rent appears by 2026-12-31. If it's booked again and scanned on 2027-01-08, the rent runs to that day. Finance's request for the first date gets `in_own_favor`.
   - An original that was booked complete is found with no memory or card. The charge is 1,156.00, and only the lessor can lower it.
5. **A proposal's rent totals leave out units that are booked or on an offer.** With one unit of each, `overdue_daily_rent_stopped` and `overdue_daily_rent_left` are both 0.00, while the statement charges 20.00 a day. An offer that the lessor never answers stays out of every proposal.
6. **A lost machine hides a stranded unit.** LOST is overdue at 1.00 a day. The proposal borrows B, whose own unit will cost 100.00 a day, with `strands` false and nothing stranded. Nothing can close B's unit afterward.
7. **A large truck's `set_aside` list can be lost.** A truck of 2,999 booked boxes and one misread label is retried under its key. It gets 409 `already_done`, with no list. Sent with no key, the recorded boxes come back as `already_arrived`, mixed with any that really had.
8. **A mistyped lease is hard to mend.** Deleting it and entering it again drops its machines' records without warning. After an inspection, even a rejection, it can't be deleted, so a wrong rent or minimum stays.

These were seen too, and tickets have already settled them: one malformed label refuses a whole truck, a substitute that's accepted by mistake stays accepted, and the returns that don't strand may stop less rent than another plan could.
