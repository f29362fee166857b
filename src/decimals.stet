// Rounds numbers to the decimals that a client asks for.

import ./animation { Node, Number }
import ./millionths { Millionths, exact_millionths, from_millionths }
import ./writer { decimal }

pub type Decimals = Int where 0 <= it <= 6

// One more decimal than can be asked for. Any after it have no bearing on the rounding.
type Digits = Decimal(7)

// Rounds a length from the digits that it's written with, since the float for 1.005 is a little
// less than that. Like `Number.of`, it returns none if the length is over a billion.
pub fn round_length(length: F64, decimals: Decimals) -> Number? {
  claim if result is some(number) { has_decimals(number, decimals) }

  written = decimal(try Number.of(length))
  digits = try Digits.read(written.first_bytes(written.find_or_end('.') + 1 + Digits.places))
  rounded = try digits.round(decimals, :half_up)
  count = try Millionths.of(rounded.units / 10)
  prove fits(count, decimals)
  Number(from_millionths(count))
}

// The terms of the claims, which share nothing with the code above.

// Whether a count of millionths can be written with this many decimals.
pub spec fn fits(count: Int, decimals: Decimals) -> Bool {
  match decimals {
    0 => count % 1_000_000 == 0
    1 => count % 100_000 == 0
    2 => count % 10_000 == 0
    3 => count % 1_000 == 0
    4 => count % 100 == 0
    5 => count % 10 == 0
    else => true
  }
}

pub spec fn has_decimals(number: F64, decimals: Decimals) -> Bool {
  opaque

  exact_millionths(number) is some(count) and fits(count, decimals)
}

// Whether a node's offset and its positions have no more than this many decimals.
pub spec fn has_rounded_lengths(node: Node, decimals: Decimals) -> Bool {
  (every length in node.offset { has_decimals(length, decimals) })
    and every channel in node.channels {
      channel.motion is :rotation or every value in channel.values { has_decimals(value, decimals) }
    }
}

// The same, for all of its numbers.
pub spec fn is_rounded(node: Node, decimals: Decimals) -> Bool {
  (every length in node.offset { has_decimals(length, decimals) })
    and every channel in node.channels {
      every value in channel.values { has_decimals(value, decimals) }
    }
}
