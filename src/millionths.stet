// Numbers as whole counts of millionths, of a degree or of a unit of length. Unlike floats, counts
// can be compared, subtracted and rounded exactly.

import ./animation { Number }

// This is a billion, the largest number that a take can hold.
pub const max_millionths = 1_000_000_000_000_000

pub type Millionths = Int where -max_millionths <= it <= max_millionths

// Returns the nearest count.
pub fn to_millionths(number: Number) -> Int {
  claim result.abs() <= max_millionths

  (number * 1e6).round().to_int() else never
}

// The count may be beyond a billion, as the difference between two can be.
pub fn from_millionths(count: Int) -> F64 {
  claim if count.abs() <= max_millionths {
    result.abs() <= 1e9 and exact_millionths(result) == count
  }

  proof if count.abs() <= max_millionths { survives_as_a_float(count) }
  F64(count) / 1e6
}

// Up to a billion, a float has enough digits to tell any two counts apart.
proof fn survives_as_a_float(count: Millionths) {
  claim (F64(count) / 1e6 * 1e6).round().to_int() == count
}

// The terms of the claims, which share nothing with the code above.

// The whole number of millionths that a number is, if it is one.
pub spec fn exact_millionths(number: F64) -> Int? {
  count = try (number * 1e6).round().to_int()
  if F64(count) / 1e6 == number { count } else { none }
}
