// Checks the date on which a unit's rent stops, which is a return's arrival or a buy-out's end.
import error
import time { Date }
import server/db { Tx }
import server/row
import ./access
import ./rules/ending_dates { Limits }
import ./rules/swaps { MachineId, UnitId }
import ./serials { Serial }
import ./units
import ./rules/sides { Side }

// A return or a buy-out, with the date that it has so far.
pub data Ending {
  machine_id: MachineId,
  serial: Serial,
  unit_id: UnitId,
  recorded: Date?,
  inspected_at: Moment?,
}

// Fails unless that side may give it that date.
pub fn Ending.check_date(self, edit tx: Tx, side: Side, day: Date) {
  claim if succeeds { ending_dates.refusal(side, @recorded, day) is none }

  match ending_dates.refusal(side, @recorded, day) {
    some(:only_lessor_records) => fail error.forbidden("only the lessor records an arrival")
    some(:in_own_favor) =>
      fail error.conflict("only the other side may move the date that way", code: "in_own_favor")
    none => {}
  }

  limits = limits_of(edit tx, [self])[0]
  now = row.required(tx.one<Moment>("select now()"))

  // A date that's too early or too late can't be true, whatever other endings are recorded. So it's
  // refused for that first, and nobody is sent to correct another ending to make room for it.
  match limits.unstarted_lease(day) {
    some(:of_unit) => fail error.bad_request("that's before the lease started")
    some(:of_machine) => fail error.bad_request("that's before the machine's lease started")
    none => {}
  }

  latest = ending_dates.latest_date_at(@inspected_at else now)
  error.check(day <= latest, "that's in the future, or after the inspection")

  if not limits.is_in_order(day) {
    fail error.conflict(
      "a machine that's leased again has to arrive later than it did before",
      code: "arrivals_out_of_order",
    )
  }
}

// Returns each one's limits, in order. A machine gets a higher id on each new lease, so only its
// serial number shows that it's the same one.
pub fn limits_of(edit tx: Tx, endings: [Ending]) -> List<Limits> {
  // Each list is in a subquery, which hides its size, or Postgres would plan this on every call.
  tx.all<Limits>("""
    select
      (select starts_on from {units.all()} units where units.id = ending.unit_id) as unit_starts_on,
      (select starts_on from {units.all()} units where units.original_id = ending.machine_id)
        as machine_starts_on,
      others.previous_ending, others.next_ending
    from unnest(
      (select {endings.map(ending => ending.machine_id)}::bigint[]),
      (select {endings.map(ending => ending.serial)}::text[]),
      (select {endings.map(ending => ending.unit_id)}::bigint[])
    ) with ordinality ending (machine_id, serial, unit_id, place)
    cross join lateral (
      select max(ended_on) filter (where machine.id < ending.machine_id) as previous_ending,
        min(ended_on) filter (where machine.id > ending.machine_id) as next_ending
      from {access.machines()}
      cross join lateral (
        select arrived_on as ended_on from {access.returns()} where machine_id = machine.id
        union all select ends_on from {access.buyouts()} where machine_id = machine.id
      ) other
      where machine.serial = ending.serial
    ) others
    order by ending.place
    """)
}
