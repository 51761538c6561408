// What finance is shown about a unit, and the totals of those.
import json { Json }
import time { Date }
import ./money { Money }
import ./rent { Schedule }

// A charge for missing parts is only an estimate until the lessor has inspected the machine.
pub type PartsCharge = unknown | expected(Money) | inspected(Money)

pub data Figures is Json {
  units_out: Int = 0,  // Those that haven't arrived.
  daily_rent: Money = 0,
  remaining_rent: Money = 0,
  overdue_rent: Money = 0,
  expected_parts_charge: Money = 0,
  inspected_parts_charge: Money = 0,
}

pub fn of_unit(rent: Schedule, on: Date, arrived_on: Date?, parts: PartsCharge) -> Figures {
  // From its arrival on, a unit's rent is settled, whether or not it has been inspected.
  claim if arrived_on is some(day) and day <= on {
    result.units_out == 0
      and result.daily_rent == 0
      and result.remaining_rent == 0
      and result.overdue_rent
        == rent.overdue_daily_rent * max(day.day_number() - rent.due_on.day_number(), 0)
  }

  // A part is never charged both as expected and as inspected.
  claim result.expected_parts_charge == 0 or result.inspected_parts_charge == 0

  Figures {
    units_out: if arrived_on is some(day) and day <= on { 0 } else { 1 },
    daily_rent: rent.rent_for_day(on, arrived_on),
    remaining_rent: rent.remaining_rent(on, arrived_on),
    overdue_rent: rent.overdue_rent(on, arrived_on),
    expected_parts_charge: if parts is :expected(charge) { charge } else { 0 },
    inspected_parts_charge: if parts is :inspected(charge) { charge } else { 0 },
  }
}

// Proposals go by `is_overdue`. For a unit that's still out, it holds on just those days for which
// finance is charged the overdue rate.
pub proof fn overdue_agrees_with_the_charges(rent: Schedule, on: Date, parts: PartsCharge) {
  spec shown = of_unit(rent, on, none, parts)
  claim if rent.starts_on <= on {
    shown.daily_rent == if rent.is_overdue(on) { rent.overdue_daily_rent } else { rent.daily_rent }
  }

  claim if on.plus_days(1) is some(next_day) {
    of_unit(rent, next_day, none, parts).overdue_rent - shown.overdue_rent
      == if rent.is_overdue(on) { rent.overdue_daily_rent } else { 0 }
  }
}

pub fn Figures.add(edit self, other: Figures) {
  @units_out += other.units_out
  @daily_rent += other.daily_rent
  @remaining_rent += other.remaining_rent
  @overdue_rent += other.overdue_rent
  @expected_parts_charge += other.expected_parts_charge
  @inspected_parts_charge += other.inspected_parts_charge
}
