# Notes

## Open questions
SPEC.md is silent on these. Each says what the program does until the owner decides otherwise.

- **What if the lessor finds that a substitute is below a minimum?** It's rejected, since a substitute must meet every one. It closed nothing, so the unit's rent runs as if it had never arrived. The other reading would keep the unit closed and charge for the parts.
- **Is the day of arrival charged?** No. Rent stops on that date even if the lease isn't due yet, with no fee for ending early.
- **Is there more than one lessor?** One is assumed. Every lessor account sees every return, and a machine may be swapped between any two leases that allow it.
- **May a substitute come from a lease that isn't due yet?** Yes, if a technician has marked it ready. Its own unit then needs another machine later, and there may be none that's good enough.
- **What is "most expensive"?** The highest overdue rent per day, and not the most that has built up, since a return only stops the rent that's still to come.

## What must always hold
1. One returned machine closes at most one leased unit, and no unit takes two machines.
2. A substitute meets every minimum on the line that it closes.
3. A machine whose lease demands it back never goes to another line, and that lease never gets another machine.
4. Rent stops on the recorded arrival date, however late the inspection happens.
5. A proposal never leaves dearer overdue rent running in order to stop cheaper rent.
6. We're only charged for parts that are missing, at the line's prices.
7. Only the lessor says what arrived, and the lessor sees neither our stock nor our figures.
