// Amounts of money. Every lease is in the same currency.

pub type Money = Decimal(2)

// A day's rent for one unit, the price of one part, or the price of one unit's buy-out.
pub type Price = Money where 0 <= it <= 100_000
