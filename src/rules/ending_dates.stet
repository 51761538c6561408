// Who may date a unit's ending, and which dates fit. An ending is what stops the rent: a return's
// arrival, or a buy-out's agreed end.
import sql { Row }
import time { Date }
import ./sides { Side }

pub type Refusal = only_lessor_records | in_own_favor

// The lessor records the date. To mend a slip, either side may then move it, at its own cost.
pub fn refusal(side: Side, recorded: Date?, new: Date) -> Refusal? {
  claim if recorded is none { (result is none) == (side is :lessor) }
  claim if recorded is some(day) {
    (result is none) == (if side is :lessor { new <= day } else { new >= day })
  }

  day = recorded else return if side is :lessor { none } else { :only_lessor_records }
  is_in_own_favor = match side {
    :lessor => new > day
    :studio => new < day
  }

  if is_in_own_favor { :in_own_favor } else { none }
}

// The dates that limit when one machine may end one unit.
pub data Limits {
  unit_starts_on: Date,
  machine_starts_on: Date,
  previous_ending: Date?,  // The last on its serial number's earlier leases.
  next_ending: Date?,      // The first on its later ones.
}

pub Limits is Row

pub type Misfit = before_units_lease | before_machines_lease | out_of_order

// A machine that's leased again has to end a unit later each time, or one ending would count for
// two units.
pub fn Limits.misfit(self, day: Date) -> Misfit? {
  spec have_started = day >= @unit_starts_on and day >= @machine_starts_on
  spec follows_previous = if @previous_ending is some(previous) { previous < day } else { true }
  spec precedes_next = if @next_ending is some(next) { day < next } else { true }
  claim (result is none) == (have_started and follows_previous and precedes_next)
  claim (result is some(:before_units_lease | :before_machines_lease)) == not have_started

  if day < @unit_starts_on { return :before_units_lease }
  if day < @machine_starts_on { return :before_machines_lease }
  if @previous_ending is some(previous) and day <= previous { return :out_of_order }
  if @next_ending is some(next) and day >= next { return :out_of_order }
  none
}

// The lessor's time zone isn't known, and the first to begin a day is 14 hours ahead of UTC.
pub fn latest_date_at(moment: Moment) -> Date { time.date(moment + 14h) }
