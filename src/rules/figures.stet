// What finance is shown about a unit, and the totals of those.
import json { Json }
import time { Date }
import ./money { Money }
import ./rent { Schedule }

// A charge for missing parts is only an estimate until the lessor has inspected the machine. A
// unit with a buy-out has that one's price instead.
pub type Charge = unknown | expected(Money) | inspected(Money) | offered(Money) | agreed(Money)

pub data Figures is Json {
  units_out: Int = 0,  // Those that haven't ended.
  daily_rent: Money = 0,
  remaining_rent: Money = 0,
  overdue_rent: Money = 0,
  expected_parts_charge: Money = 0,
  inspected_parts_charge: Money = 0,
  offered_buyout_price: Money = 0,
  agreed_buyout_price: Money = 0,
}

pub fn of_unit(rent: Schedule, on: Date, ended_on: Date?, charge: Charge) -> Figures {
  // From its ending on, a unit's rent is settled, whether or not it has been inspected.
  claim if ended_on is some(day) and day <= on {
    result.units_out == 0
      and result.daily_rent == 0
      and result.remaining_rent == 0
      and result.overdue_rent
        == rent.overdue_daily_rent * max(day.day_number() - rent.due_on.day_number(), 0)
  }

  // Until then it's out, and is charged that day's rate if its lease has started.
  claim if not (ended_on is some(day) and day <= on) {
    spec rate = if on < rent.due_on { rent.daily_rent } else { rent.overdue_daily_rent }
    result.units_out == 1 and result.daily_rent == if on < rent.starts_on { 0 } else { rate }
  }

  // The remaining rent is for the days of the term that are still to come, before any ending.
  claim {
    spec first = max(rent.starts_on.day_number(), on.day_number())
    spec end = min(rent.due_on.day_number(), (ended_on else rent.due_on).day_number())
    result.remaining_rent == rent.daily_rent * max(end - first, 0)
  }

  // The overdue rent is for the days since the due date that are over, before any ending.
  claim {
    spec end = min(on.day_number(), (ended_on else on).day_number())
    result.overdue_rent == rent.overdue_daily_rent * max(end - rent.due_on.day_number(), 0)
  }

  // The charge is shown in full, under its own heading alone, whatever the day. So a part is never
  // charged both as expected and as inspected.
  claim result.charges() == match charge {
    :unknown => (0, 0, 0, 0)
    :expected(amount) => (amount, 0, 0, 0)
    :inspected(amount) => (0, amount, 0, 0)
    :offered(amount) => (0, 0, amount, 0)
    :agreed(amount) => (0, 0, 0, amount)
  }

  Figures {
    units_out: if ended_on is some(day) and day <= on { 0 } else { 1 },
    daily_rent: rent.rent_for_day(on, ended_on),
    remaining_rent: rent.remaining_rent(on, ended_on),
    overdue_rent: rent.overdue_rent(on, ended_on),
    expected_parts_charge: if charge is :expected(amount) { amount } else { 0 },
    inspected_parts_charge: if charge is :inspected(amount) { amount } else { 0 },
    offered_buyout_price: if charge is :offered(amount) { amount } else { 0 },
    agreed_buyout_price: if charge is :agreed(amount) { amount } else { 0 },
  }
}

pub spec fn Figures.charges(self) -> (Money, Money, Money, Money) {
  (@expected_parts_charge, @inspected_parts_charge, @offered_buyout_price, @agreed_buyout_price)
}

// Proposals go by `is_overdue`. For a unit that's still out, it holds on just those days for which
// finance is charged the overdue rate.
pub proof fn overdue_agrees_with_the_charges(rent: Schedule, on: Date, charge: Charge) {
  spec shown = of_unit(rent, on, none, charge)
  claim if rent.starts_on <= on {
    shown.daily_rent == if rent.is_overdue(on) { rent.overdue_daily_rent } else { rent.daily_rent }
  }

  claim if on.plus_days(1) is some(next_day) {
    of_unit(rent, next_day, none, charge).overdue_rent - shown.overdue_rent
      == if rent.is_overdue(on) { rent.overdue_daily_rent } else { 0 }
  }
}

// A day's rent is counted once: overnight, it either leaves the remaining rent or joins the overdue
// rent. So no amount grows or shrinks on a day that isn't charged.
pub proof fn each_day_is_charged_once(rent: Schedule, on: Date, next_day: Date, ended_on: Date?) {
  require rent.starts_on <= rent.due_on, next_day.day_number() == on.day_number() + 1

  spec today = of_unit(rent, on, ended_on, :unknown)
  spec tomorrow = of_unit(rent, next_day, ended_on, :unknown)
  spec used_up = today.remaining_rent - tomorrow.remaining_rent
  spec built_up = tomorrow.overdue_rent - today.overdue_rent
  claim if rent.is_overdue(on) {
    built_up == today.daily_rent and used_up == 0
  } else {
    used_up == today.daily_rent and built_up == 0
  }
}

// Ending a unit, or ending it sooner, never costs more in rent.
pub proof fn an_earlier_ending_never_costs_more(
  rent: Schedule,
  on: Date,
  early: Date,
  late: Date?,
) {
  require not (late is some(day) and day < early)

  spec sooner = of_unit(rent, on, early, :unknown)
  spec later = of_unit(rent, on, late, :unknown)
  claim 0 <= sooner.daily_rent <= later.daily_rent
  claim 0 <= sooner.remaining_rent <= later.remaining_rent
  claim 0 <= sooner.overdue_rent <= later.overdue_rent
}

pub fn Figures.add(edit self, other: Figures) {
  claim @units_out == old @units_out + other.units_out
    and @daily_rent == old @daily_rent + other.daily_rent
    and @remaining_rent == old @remaining_rent + other.remaining_rent
    and @overdue_rent == old @overdue_rent + other.overdue_rent
    and @expected_parts_charge == old @expected_parts_charge + other.expected_parts_charge
    and @inspected_parts_charge == old @inspected_parts_charge + other.inspected_parts_charge
    and @offered_buyout_price == old @offered_buyout_price + other.offered_buyout_price
    and @agreed_buyout_price == old @agreed_buyout_price + other.agreed_buyout_price

  @units_out += other.units_out
  @daily_rent += other.daily_rent
  @remaining_rent += other.remaining_rent
  @overdue_rent += other.overdue_rent
  @expected_parts_charge += other.expected_parts_charge
  @inspected_parts_charge += other.inspected_parts_charge
  @offered_buyout_price += other.offered_buyout_price
  @agreed_buyout_price += other.agreed_buyout_price
}
