# Notes

## Open questions
None.

## What must always hold
1. No unit is ended twice, and no machine ends two units, by any mix of returns and buy-outs.
2. A substitute meets every minimum on the line that it closes.
3. A machine whose lease demands it back never goes to another line, and that lease never gets another machine.
4. Rent stops on the recorded arrival date, however late the inspection happens, or on an agreed buy-out's `ends_on`.
5. A proposal never leaves dearer overdue rent running in order to stop cheaper rent, on any day.
6. We're only charged for parts that are missing, at the line's prices.
7. Only the lessor first says what arrived, and the lessor sees neither our stock nor our figures.
8. A proposal calls an open unit overdue on exactly those days for which the statement charges its overdue rate.
9. Once a return is accepted, nothing that the lessor sends raises its parts charge, and nothing that finance sends lowers it. Its first finding never changes.
10. Keeping a better machine never costs a closed unit, another borrowing, a higher charge or another swap.
11. No machine is proposed for, or newly recorded as arriving or bought out on, a day before its own lease starts.
12. A buy-out stops no rent until the lessor agrees, and its price never changes.
13. Booking just the returns whose `strands` is false leaves the stranded rent as it was.
14. Once a proposal's returns are booked, its whole `stranded` list can be offered, and that leaves nothing stranded.
15. Recording a truck never changes an arrival date that's already recorded.
16. Each arrival that a truck records has the same effect as if the lessor had sent it alone.
17. Whenever a proposal sends a machine away and leaves its own unit open, that return says so.
18. A truck's reply never shows that an unbooked machine has been leased again.
19. No return is booked at a higher parts charge than was sent for it, and a proposal can be booked as it is if nothing has changed since.

## Other rules
- "Most expensive" means the highest overdue rent per day, and not the most that has built up.
- A substitute that the lessor finds below a minimum is rejected. It closes nothing, so the unit's rent runs as if it had never arrived.
- The day of arrival isn't charged, and ending early has no fee.
- There is one lessor. Every lessor account sees every return, and a machine may be swapped between any two leases that allow it.
- A return shows the lessor its serial numbers, the lease's reference, the line's minimums and the technician's record as it was booked. Our ids are left out, since they count our machines.
- A ready machine may be borrowed from a lease that isn't due. Its own unit then needs another machine later, and there may be none that's good enough.
- A plainer machine "takes a substitute's place" only by closing the same unit. A proposal doesn't move other machines around to keep a better one.
- A unit that no leased machine can close stays open, and its rent runs, until it's bought out. The studio can't send machines of its own.
- `strands` goes by rent alone. It's false for a return that only strands a unit with no overdue rent, though that unit is listed in `stranded`.
- `leaves_open` supposes that all of the proposal's returns are booked. Booking half of a swap leaves a unit open that it didn't show.
- A buy-out's machine isn't a substitute, so it needn't meet the line's minimums. Its `reference` is that of the unit's lease.
- An agreed buy-out is final, since both sides have agreed to it. Only its date can be corrected.
- A unit or a machine whose lease hasn't started can be on an offer, but the lessor can't agree until it has.
- A lease of 2,900 lines is entered within 10 seconds with the database up to 4 ms away, while technicians' records go on succeeding.
- Leases aren't extended or repriced. One can only be deleted and entered again, until a return or a buy-out relies on it, as even a rejected return does.
- A unit's original closes it whatever it has lost, and the missing parts are charged. A substitute is never charged for parts, since it can't lack any.
- Missing parts are measured against the line's minimums. A processor, graphics card or screen that's too weak is charged as a missing one. A part that the line doesn't price is free, and extra parts earn no credit.
- A line with no `overdue_daily_rent` goes on at its `daily_rent`.
- A booking's `parts_charge` only limits the expected charge, from the technician's record. The lessor's inspection may still find more missing. It may be over 100,000, but can't have a fraction of a cent.
- A booking is refused for its first faulty entry, so one entry's `charge_rose` comes before a later one's `not_ready`.
- Booking a return doesn't stop the rent. Only its arrival does.
- A machine has to be on a lease that finance has entered before it can be recorded, and has to be marked ready before it's proposed or booked.
- A technician can't record a machine while it's on a return or a buy-out. Cancel the return or delete the offer first.
- The lessor can only record the arrival of a machine that's booked. If one turns up unannounced, finance books it, and the lessor then gives the true date.
- An arrival can't be before the start of the unit's lease or of the machine's own, after the inspection, or on a date that hasn't begun in any time zone. A buy-out's `ends_on` has the same limits, apart from the inspection.
- A machine that's leased again has to arrive on a later day than it did before, and neither date can be moved onto or past the other. A buy-out's `ends_on` counts as an arrival.
- A truck only gives `not_booked` to a serial number that the lessor is shown on a return or a buy-out, as its `serial` or its `original_serial`. Any other gets `unknown_machine`, even if we hold it, or its return was canceled.
- A truck's limit of 3,000 counts different serial numbers, so scanning one twice doesn't put it over. A body of over 1 MB, which is five times a full truck's, gets 413.
- A reply of over 1 MB isn't kept, so a truck of some 2,000 boxes or more that's retried under its `idempotency-key` may get 409 `already_done`. Sent with no key, its recorded boxes are `already_arrived`.
- A serial number's "latest return" may be from an earlier lease. So a machine that was accepted and is leased again goes by that return's date until it's booked again.
- Arrival dates that are already stored are only checked when they're sent again.
- An inspection can be corrected, but not so as to change its verdict, even for a substitute that was accepted by mistake. After a wrong rejection, record and book the machine again, and the lessor gives the first arrival date again.
- A correction of an accepted return is compared with the current `found`, value by value, whatever the prices and minimums. A stand is more than none. Either side may send the current finding again.
- Finance's inspection of a return that isn't accepted gets 403, whatever it says was found. After that, the refusals are `not_arrived`, `wrong_kind`, `verdict_is_final` and `in_own_favor`, in that order.
- No correction of an inspection moves `inspected_at` or `arrived_on`.
- If a return was inspected before first findings were kept, its `first_found` is the finding that was stored at the upgrade.
- A rejected machine takes on the contents that the lessor found, and is no longer ready. Its record follows any correction of that inspection, until a technician records it again, even if it's on a buy-out.
- Serial numbers ignore case, and have up to 64 letters, digits, dashes, dots and underscores. No two of the studio's machines share one, but a machine that the lessor has accepted, or that's on an agreed buy-out, can come back on a new lease.
- A machine that has arrived keeps its serial number, and its place among the 3,000, until it's accepted. One that's on an offer keeps them until that's agreed.
- A statement's `on` only moves the day for which rent is worked out. Returns, buy-outs and charges are always as they're recorded now.
- A proposal's `returns` and `left_open` leave out the units and the machines of leases that haven't started. Finance may still book either by hand.
- The studio can hold 3,000 machines that the lessor has neither accepted nor agreed to a buy-out of. Amounts are in one currency with two decimal places, and a rent or a part's price is at most 100,000.
