// Who may date a unit's ending, and which dates fit. An ending is what stops the rent: a return's
// arrival, or a buy-out's agreed end.
import sql { Row }
import time { Date }
import ./sides { Side }

pub type Refusal = only_lessor_records | in_own_favor

// The lessor records the date. To mend a slip, either side may then move it, at its own cost.
pub fn refusal(side: Side, recorded: Date?, new: Date) -> Refusal? {
  claim if recorded is none { (result is none) == (side is :lessor) }
  claim if recorded is some(day) {
    (result is none) == (if side is :lessor { new <= day } else { new >= day })
  }

  day = recorded else return if side is :lessor { none } else { :only_lessor_records }
  is_in_own_favor = match side {
    :lessor => new > day
    :studio => new < day
  }

  if is_in_own_favor { :in_own_favor } else { none }
}

// The dates that limit when one machine may end one unit.
pub data Limits {
  unit_starts_on: Date,
  machine_starts_on: Date,
  previous_ending: Date?,  // The last on its serial number's earlier leases.
  next_ending: Date?,      // The first on its later ones.
}

pub Limits is Row

pub type WhichLease = of_unit | of_machine

// Returns a lease that hasn't started by that day, which is the unit's if neither has.
pub fn Limits.unstarted_lease(self, day: Date) -> WhichLease? {
  claim (result is none) == (day >= @unit_starts_on and day >= @machine_starts_on)

  if day < @unit_starts_on { return :of_unit }
  if day < @machine_starts_on { return :of_machine }
  none
}

// A machine that's leased again has to end a unit later each time, or one ending would count for
// two units.
pub fn Limits.is_in_order(self, day: Date) -> Bool {
  spec follows_previous = if @previous_ending is some(previous) { previous < day } else { true }
  spec precedes_next = if @next_ending is some(next) { day < next } else { true }
  claim result == (follows_previous and precedes_next)

  if @previous_ending is some(previous) and day <= previous { return false }
  if @next_ending is some(next) and day >= next { return false }
  true
}

// The lessor's time zone isn't known, and the first to begin a day is 14 hours ahead of UTC.
pub fn latest_date_at(moment: Moment) -> Date { time.date(moment + 14h) }
