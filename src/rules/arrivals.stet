// Who may set the date on which a unit's rent stops.
import time { Date }

pub type Side = lessor | studio
pub type Refusal = only_lessor_records | in_own_favor

// The lessor records the date. To mend a slip, either side may then move it, at its own cost.
pub fn refusal(side: Side, recorded: Date?, new: Date) -> Refusal? {
  claim if recorded is none { (result is none) == (side is :lessor) }
  claim if recorded is some(day) {
    (result is none) == (if side is :lessor { new <= day } else { new >= day })
  }

  day = recorded else return if side is :lessor { none } else { :only_lessor_records }
  is_in_own_favor = match side {
    :lessor => new > day
    :studio => new < day
  }

  if is_in_own_favor { :in_own_favor } else { none }
}

// The lessor's time zone isn't known, and the first to begin a day is 14 hours ahead of UTC.
pub fn latest_date_at(moment: Moment) -> Date { time.date(moment + 14h) }
