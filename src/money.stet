// Amounts of money, which are exact to the cent.

pub type Money = Decimal(2)

// The price of one piece.
pub type Price = Money where 0.01 <= it <= 100_000

pub type Percent = Int where 0 <= it <= 100

// An amount on one pledge. The largest is for 1,000 each of 20 parts at the highest price.
pub type Amount = Money where 0 <= it <= 2_000_000_000

// A pledge's payments and corrections only grow, so these go by what a column holds, which is just
// under a trillion.
pub type Payments = Money where 0 <= it <= 999_000_000_000

// Corrections stop short of that by the largest Amount, so that a balance can always still be paid.
pub const max_corrected: Money = 997_000_000_000
pub type Corrections = Money where 0 <= it <= max_corrected
