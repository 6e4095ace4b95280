// Amounts of money, exact to the cent.

pub type Money = Decimal(2)

// What one charge, daily cost or cargo may come to. A credit is negative.
pub type Amount = Money where -1_000_000_000 <= it <= 1_000_000_000
