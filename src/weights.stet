// Time is charged in weighted minutes. A moonlit minute is one of those, and a moonless one more.

pub type WeightedMinutes = Decimal(2)

// What a moonless minute costs.
pub type Weight = WeightedMinutes where 1 < it <= 10
