// Amounts of money. Every lease is in the same currency.

pub type Money = Decimal(2)

// A day's rent for one unit, or the price of one part.
pub type Price = Money where 0 <= it <= 100_000
