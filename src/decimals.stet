// Rounds numbers to the decimals that a client asks for.

import ./animation { Number }

pub type Decimals = Int where 0 <= it <= 6

// One more decimal than can be asked for. Any after it have no bearing on the rounding.
type Digits = Decimal(7)

// Rounds a length from the digits that it's written with, since the float for 1.005 is a little
// less than that. Like `Number.of`, it returns none if the length is over a billion.
pub fn round_length(length: F64, decimals: Decimals) -> Number? {
  digits = try Digits.from_float(try Number.of(length), :down)
  rounded = try digits.round(decimals, :half_up)
  Number.of(F64(rounded.units / 10) / 1e6)
}
