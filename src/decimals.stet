// What it means for a number to have some number of decimals. src/rounding.stet makes it so.

import ./animation { Node }
import ./millionths { exact_millionths }

pub type Decimals = Int where 0 <= it <= 6

// The decimals of a count of millionths, which is what angles have until they're rounded.
pub const full_decimals: Decimals = 6

claim every count: Int { fits(count, full_decimals) }

// The smallest change in a number that has this many decimals, in millionths.
pub table last_place(decimals: Decimals) -> Int {
  0    => 1_000_000
  1    => 100_000
  2    => 10_000
  3    => 1_000
  4    => 100
  5    => 10
  else => 1
}

// The terms of the claims, which share nothing with the code above.

// Whether a count of millionths can be written with this many decimals.
pub spec fn fits(count: Int, decimals: Decimals) -> Bool {
  match decimals {
    0 => count % 1_000_000 == 0
    1 => count % 100_000 == 0
    2 => count % 10_000 == 0
    3 => count % 1_000 == 0
    4 => count % 100 == 0
    5 => count % 10 == 0
    else => true
  }
}

pub spec fn has_decimals(number: F64, decimals: Decimals) -> Bool {
  opaque

  exact_millionths(number) is some(count) and fits(count, decimals)
}

// Whether a node's offset and its positions have no more than this many decimals.
pub spec fn has_rounded_lengths(node: Node, decimals: Decimals) -> Bool {
  (every length in node.offset { has_decimals(length, decimals) })
    and every channel in node.channels {
      channel.motion is :rotation or every value in channel.values { has_decimals(value, decimals) }
    }
}

// The same, for all of its numbers.
pub spec fn is_rounded(node: Node, decimals: Decimals) -> Bool {
  (every length in node.offset { has_decimals(length, decimals) })
    and every channel in node.channels {
      every value in channel.values { has_decimals(value, decimals) }
    }
}
