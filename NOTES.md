# Notes

## Open questions
None.

## What must always hold
1. No unit is ended twice, and no machine ends two units, by any mix of returns and buy-outs.
2. A substitute meets every minimum on the line that it closes.
3. A machine whose lease demands it back never goes to another line, and that lease never gets another machine.
4. Rent stops on the recorded arrival date, however late the inspection happens, or on an agreed buy-out's `ends_on`.
5. A proposal never leaves dearer overdue rent running in order to stop cheaper rent, on any day.
6. We're only charged for parts that are missing, at the line's prices.
7. Only the lessor first says what arrived, and the lessor sees neither our stock nor our figures.
8. A proposal calls an open unit overdue on exactly those days for which the statement charges its overdue rate.
9. Once a return is accepted, nothing that the lessor sends raises its parts charge, and nothing that finance sends lowers it. Its first finding never changes.
10. Keeping a better machine never costs a closed unit, another borrowing, a higher charge or another swap.
11. No machine is proposed for, or newly recorded as arriving or bought out on, a day before its own lease starts.
12. A buy-out stops no rent until the lessor agrees, and its price never changes.
13. Booking just the returns whose `strands` is false leaves the stranded rent as it was.
14. Once a proposal's returns are booked, its whole `stranded` list can be offered, and that leaves nothing stranded.
15. Recording a truck never changes an arrival date that's already recorded.
16. Each arrival that a truck records has the same effect as if the lessor had sent it alone.
17. Whenever a proposal sends a machine away and leaves its own unit open, that return says so.
18. A truck's reply never shows that an unbooked machine has been leased again.
19. No return is booked at a higher parts charge than was sent for it, and a proposal can be booked as it is if nothing has changed since.

## Other rules
These are the ones that neither SPEC.md nor README.md gives.

### Leases and machines
- Serial numbers ignore case, and have up to 64 letters, digits, dashes, dots and underscores. No two of the studio's machines share one, and the studio can hold 3,000. A machine keeps its serial number and its place until the lessor accepts it or agrees to its buy-out, even if it has arrived or is on an offer.
- Amounts are in one currency, with two decimal places. A rent or a price is 0 to 100,000. A booking's `parts_charge` is 0 or more, with no upper limit.
- There is one lessor. Every lessor account sees every return and buy-out, and a machine may be swapped between any two leases that allow it.
- The studio can't send machines of its own.

### Proposals and bookings
- A proposal's `returns` and `left_open` leave out the units and the machines of leases that haven't started. Finance may still book or offer either by hand.
- A proposal doesn't move other machines around to keep a better one.
- `strands` goes by rent alone. It's false for a return that only strands a unit with no overdue rent, though that unit is listed in `stranded`.
- A booking or a list of offers is refused for its first faulty entry. Within an entry, `machine_taken` comes before `unit_taken`, which comes before `not_ready`, and `charge_rose` is last.
- A return shows the lessor its serial numbers, the line's minimums and the technician's record as it was booked. The `reference` of a return or a buy-out is that of the unit's lease.

### Arrivals
- An arrival or a buy-out's `ends_on` has these limits, and is refused for the first that it breaks. A date that's already stored is only checked when it's sent again.
  1. It can't be before the unit's lease starts, or the machine's own (400).
  2. It can't be on a date that hasn't begun in any time zone, or that hadn't when the return was first inspected (400).
  3. A machine that's leased again has to arrive or be bought out on a later day each time, and neither date can be moved onto or past the other (409 `arrivals_out_of_order`).
- A truck's body of over 1 MB, which is five times a full truck's, gets 413. A reply of over 1 MB isn't kept, so a truck of some 2,000 boxes or more that's retried under its `idempotency-key` may get 409 `already_done`. Sent with no key, its recorded boxes are `already_arrived`.

### Inspections
- Finance's inspection of a return that isn't accepted gets 403, whatever it says was found. After that, the refusals are `not_arrived`, `wrong_kind`, `verdict_is_final` and `in_own_favor`, in that order.
- A correction of an accepted return is compared with the current `found`, value by value, whatever the prices and minimums. A stand is more than none. Either side may send the current finding again.
- A rejected machine takes on the contents that the lessor found, and is no longer ready. Its record follows any correction of that inspection, until a technician records it again, even if it's on a buy-out.
- If a return was inspected before first findings were kept, its `first_found` is the finding that was stored at the upgrade.

### Statements
- A processor, graphics card or screen that's too weak is charged as a missing one. A part that the line doesn't price is free, and extra parts earn no credit.
- Ending a unit early has no fee.
- A statement's `on` only moves the day for which rent is worked out. Returns, buy-outs and charges are always as they're recorded now.
