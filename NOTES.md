# Notes

## Open questions
Each says what the program does until the owner decides otherwise.

- **Should a proposal move other machines around to keep a better one?** It doesn't: a plainer machine "takes a substitute's place" only by closing the same unit. Say that a 128 GB machine is the cheapest to borrow, and a 64 GB and a 256 GB one cost the same. For a 64 GB and a 128 GB unit, it may send the two larger machines, though the two smaller would do.

## What must always hold
1. One returned machine closes at most one leased unit, and no unit takes two machines.
2. A substitute meets every minimum on the line that it closes.
3. A machine whose lease demands it back never goes to another line, and that lease never gets another machine.
4. Rent stops on the recorded arrival date, however late the inspection happens.
5. A proposal never leaves dearer overdue rent running in order to stop cheaper rent, on any day.
6. We're only charged for parts that are missing, at the line's prices.
7. Only the lessor first says what arrived, and the lessor sees neither our stock nor our figures.
8. A proposal calls an open unit overdue on exactly those days for which the statement charges its overdue rate.
9. Once a return is accepted, nothing that the lessor sends raises its parts charge, and nothing that finance sends lowers it. Its first finding never changes.
10. Keeping a better machine never costs a closed unit, another borrowing, a higher charge or another swap.
11. No machine is proposed for, or newly recorded as arriving on, a day before its own lease starts.

## Other rules
- "Most expensive" means the highest overdue rent per day, and not the most that has built up.
- A substitute that the lessor finds below a minimum is rejected. It closes nothing, so the unit's rent runs as if it had never arrived.
- The day of arrival isn't charged, and ending early has no fee.
- There is one lessor. Every lessor account sees every return, and a machine may be swapped between any two leases that allow it.
- A return shows the lessor its serial numbers, the lease's reference, the line's minimums and the technician's record as it was booked. Our ids are left out, since they count our machines.
- A ready machine may be borrowed from a lease that isn't due. Its own unit then needs another machine later, and there may be none that's good enough.
- A unit that no leased machine can close stays open, and its rent runs. There are no buy-outs, and the studio can't send machines of its own.
- Leases aren't extended or repriced. One can only be deleted and entered again, until a return relies on it, as even a rejected one does.
- A unit's original closes it whatever it has lost, and the missing parts are charged. A substitute is never charged for parts, since it can't lack any.
- Missing parts are measured against the line's minimums. A processor, graphics card or screen that's too weak is charged as a missing one. A part that the line doesn't price is free, and extra parts earn no credit.
- A line with no `overdue_daily_rent` goes on at its `daily_rent`.
- Booking a return doesn't stop the rent. Only its arrival does.
- A machine has to be on a lease that finance has entered before it can be recorded, and has to be marked ready before it's proposed or booked.
- A machine's record can't change while it's on a return. Cancel the return first.
- The lessor can only record the arrival of a machine that's booked. If one turns up unannounced, finance books it, and the lessor then gives the true date.
- An arrival can't be before the start of the unit's lease or of the machine's own, after the inspection, or on a date that hasn't begun in any time zone.
- A machine that's leased again has to arrive on a later day than it did before, and neither date can be moved onto or past the other.
- Arrival dates that are already stored are only checked when they're sent again.
- An inspection can be corrected, but not so as to change its verdict, even for a substitute that was accepted by mistake. After a wrong rejection, record and book the machine again, and the lessor gives the first arrival date again.
- A correction of an accepted return is compared with the current `found`, value by value, whatever the prices and minimums. A stand is more than none. Either side may send the current finding again.
- Finance's inspection of a return that isn't accepted gets 403, whatever it says was found. After that, the refusals are `not_arrived`, `wrong_kind`, `verdict_is_final` and `in_own_favor`, in that order.
- No correction of an inspection moves `inspected_at` or `arrived_on`.
- If a return was inspected before first findings were kept, its `first_found` is the finding that was stored at the upgrade.
- A rejected machine takes on the contents that the lessor found, and is no longer ready. Its record follows any correction of that inspection, until a technician records it again.
- Serial numbers ignore case, and have up to 64 letters, digits, dashes, dots and underscores. No two of the studio's machines share one, but a machine that the lessor has accepted can come back on a new lease.
- A machine that has arrived keeps its serial number, and its place among the 3,000, until it's accepted.
- A statement's `on` only moves the day for which rent is worked out. Returns and charges are always as they're recorded now.
- A proposal leaves out the units and the machines of leases that haven't started. Finance may still book either by hand.
- The studio can hold 3,000 machines that the lessor hasn't accepted. Amounts are in one currency with two decimal places, and a rent or a part's price is at most 100,000.
