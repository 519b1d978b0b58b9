// Time is charged in weighted minutes. A moonlit minute is one of those, and a moonless one more.

// What a moonless minute costs.
pub type Weight = Decimal(2) where 1 < it <= 10
