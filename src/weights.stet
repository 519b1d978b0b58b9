// Time is charged in weighted minutes. A moonlit minute is one of those, and a moonless one more.

pub type WeightedMinutes = Decimal(2)

// What a moonless minute costs.
pub type Weight = WeightedMinutes where 1 < it <= 10

// Divides an amount in proportion to `parts`. Hundredths that are left over go to those that lost
// the most by rounding, and then to the earliest.
pub fn divide(amount: WeightedMinutes, parts: [Int]) -> List<WeightedMinutes> {
  require not parts.is_empty() and parts.all(part => part > 0)
  claim result.size == parts.size and result.sum() == amount

  // Each is less than a hundredth from its exact fraction.
  claim every at in 0..parts.size {
    (result[at].units * parts.sum() - amount.units * parts[at]).abs() < parts.sum()
  }

  amount.split_by_weights(parts) else panic("the parts are positive")
}

expect divide(1, [1, 1, 1]) == [0.34, 0.33, 0.33]
expect divide(0.1, [1, 2]) == [0.03, 0.07]
