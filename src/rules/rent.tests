type Day = Int where 0 <= it <= 40

// Day 0 is in February of a leap year, so these cross its end.
fn date(day: Int) -> Date {
  Date.of(2028, 2, 10)?.plus_days(day) else panic("that's a date")
}

fn ten_days() -> Schedule {
  Schedule { starts_on: date(5), due_on: date(15), daily_rent: 10, overdue_daily_rent: 15 }
}

test "a machine that arrives on its due date owes no overdue rent, and a day later owes a day's" {
  expect ten_days().overdue_rent(date(40), date(15)) == 0
  expect ten_days().overdue_rent(date(40), date(16)) == 15
  expect ten_days().overdue_rent(date(40), none) == 375
}

test "a unit is overdue from its due date on" {
  expect not ten_days().is_overdue(date(14)) and ten_days().is_overdue(date(each(15, 16)))
}

test "an early return stops the rest of the term's rent" {
  expect ten_days().remaining_rent(date(0), none) == 100
  expect ten_days().remaining_rent(date(8), none) == 70
  expect ten_days().remaining_rent(date(8), date(8)) == 0
}

test "the amounts agree with walking through the calendar" (on: Day, ending: Day?) {
  var overdue: Money = 0, remaining: Money = 0, that_day: Money = 0
  for day in 5..(ending else 41) {
    if day >= 15 and day < on { overdue += 15 }
    if day < 15 and day >= on { remaining += 10 }
    if day == on {
      that_day = if day < 15 { 10 } else { 15 }
    }
  }

  ended_on = ending.map(day => date(day))
  expect ten_days().overdue_rent(date(on), ended_on) == overdue
  expect ten_days().remaining_rent(date(on), ended_on) == remaining
  expect ten_days().rent_for_day(date(on), ended_on) == that_day
}
