import ./samples { rounded_text }

fn written(length: F64, decimals: Decimals) -> Text? {
  round_length(length, decimals)?.without_exponent()
}

test written {
  1.005, 2        => "1.01"
  -1.005, 2       => "-1.01"
  1.004999999, 2  => "1"
  -15.7480315, 6  => "-15.748032"
  0.000000499, 6  => "0"
  9.996, 2        => "10"
  -0.004, 2       => "0"
  -0.5, 0         => "-1"
  100.0, 0        => "100"
  999999999.5, 0  => "1000000000"
  -1e9, 6         => "-1000000000"
  1000000000.1, 0 => none
}

fn expect_rounded(length: F64, decimals: Decimals) {
  expect written(length, decimals) == rounded_text(length.without_exponent(), decimals)
}

test "a length is rounded as its digits would be by hand" (length: Number, decimals: Decimals) {
  expect_rounded(length, decimals)
}

type Whole = Int where 0 <= it < 1_000_000_000

test "so is an exact half, and the floats next to it" (whole: Whole, digits: Whole) {
  for decimals in 0..=6 {
    half = "{whole}.{digits.zero_pad(9).last_bytes(decimals)}5".to_float() else panic("a number")
    for bits in [half.bits() - 1, half.bits(), half.bits() + 1] {
      expect_rounded(F64.from_bits(bits), decimals)
      expect_rounded(-F64.from_bits(bits), decimals)
    }
  }
}
