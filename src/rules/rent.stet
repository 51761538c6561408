// What a leased unit costs by the day. The inspection isn't an input here, so it can't move a date.
import time { Date }
import ./money { Money, Price }

// `daily_rent` runs from `starts_on`, and `overdue_daily_rent` takes over on `due_on`. Below,
// `ended_on` is the date of the unit's ending, whether that's a return's arrival or a buy-out's
// agreed end. It's the first day that isn't charged.
pub data Schedule { starts_on: Date, due_on: Date, daily_rent: Price, overdue_daily_rent: Price }

pub fn Schedule.is_overdue(self, on: Date) -> Bool { on >= @due_on }

// The overdue rent for the days before `on`.
pub fn Schedule.overdue_rent(self, on: Date, ended_on: Date?) -> Money {
  claim result == @overdue_daily_rent * days_charged(@due_on, on, ended_on)

  // Once it has ended, the amount no longer depends on when it's asked for.
  claim if ended_on is some(day) and day.day_number() <= on.day_number() {
    result == @overdue_daily_rent * max(day.day_number() - @due_on.day_number(), 0)
  }

  @overdue_daily_rent * days_running(@due_on, on, ended_on)
}

// The rent that's still to come, from `on` until the due date.
pub fn Schedule.remaining_rent(self, on: Date, ended_on: Date?) -> Money {
  claim result
    == @daily_rent
      * min(days_charged(@starts_on, @due_on, ended_on), days_charged(on, @due_on, ended_on))
  claim if ended_on is some(day) and day.day_number() <= on.day_number() { result == 0 }

  @daily_rent * days_running(max(@starts_on, on), @due_on, ended_on)
}

// The rent for the day `on` itself.
pub fn Schedule.rent_for_day(self, on: Date, ended_on: Date?) -> Price {
  claim if ended_on is some(day) and day <= on { result == 0 }

  // It's that day's rate if the day adds to those that are charged, and otherwise nothing.
  claim if on.plus_days(1) is some(next_day) {
    spec rate = if on < @due_on { @daily_rent } else { @overdue_daily_rent }
    result
      == rate
        * (days_charged(@starts_on, next_day, ended_on) - days_charged(@starts_on, on, ended_on))
  }

  if on < @starts_on or (ended_on is some(day) and day <= on) { return 0 }
  if on < @due_on { @daily_rent } else { @overdue_daily_rent }
}

// Counts the days from `from` up to, but not including, `until` or the ending.
fn days_running(from: Date, until: Date, ended_on: Date?) -> Int {
  stop = min(until, ended_on else until)
  max(time.days_between(from, stop), 0)
}

spec fn days_charged(from: Date, until: Date, ended_on: Date?) -> Int {
  days = until.day_number() - from.day_number()
  ending = ended_on else return max(days, 0)
  max(min(days, ending.day_number() - from.day_number()), 0)
}
