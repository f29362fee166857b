// Rounds lengths and angles to the decimals that a client asks for. A length is rounded alone. A
// joint's three angles are rounded by `round_together`, which keeps their pose if it can, and then
// pass through `steadied`, which keeps them from spinning.

part proofs/rounding

import ./angles {
  Angles, Lock, Solutions, all_fit, equivalent_is_a_solution, equivalents, is_as_near, is_complete,
  is_equivalent, is_in_lock, is_shortest_move, is_solution, nearest, nearest_is_shortest_move,
}
import ./animation { Number }
import ./decimals { Decimals, fits, full_decimals, has_decimals, last_place }
import ./millionths { Millionths, from_millionths, max_millionths }
import ./rotations { LockMargin, RotationOrder, is_cyclic_order }
import ./writer { decimal }

// How finely a take is written. As in `Options`, `decimals` is none unless the client asked.
//
// For angles, not asking is the same as asking for `full_decimals`. For lengths it isn't, since
// they then keep their unit's `places`, of which there are up to nine.
pub data Precision { margin: LockMargin, decimals: Decimals? = none }

pub fn Precision.angle_decimals(self) -> Decimals {
  claim if @decimals is some(asked) { result == asked } else { result == full_decimals }

  @decimals else full_decimals
}

// One more decimal than can be asked for. Any after it have no bearing on the rounding.
type Digits = Decimal(7)

// Rounds a length from the digits that it's written with, since the float for 1.005 is a little
// less than that. Like `Number.of`, it returns none if the length is over a billion.
pub fn round_length(length: F64, decimals: Decimals) -> Number? {
  claim if result is some(number) { has_decimals(number, decimals) }

  written = decimal(try Number.of(length))
  digits = try Digits.read(written.first_bytes(written.find_or_end('.') + 1 + Digits.places))
  rounded = try digits.round(decimals, :half_up)
  count = try Millionths.of(rounded.units / 10)
  prove fits(count, decimals)
  Number(from_millionths(count))
}

// Rounds each angle alone, unless that would lose a rotation that these decimals can hold. In
// gimbal lock, the first and the last angles may each be half a place out, and only their total
// fit.
pub fn round_together(exact: Angles, is_cyclic: Bool, decimals: Decimals) -> Angles {
  spec alone = round_each(exact, decimals)

  proved require exact.is_in_range()
  claim result.is_in_range() and all_fit(result, decimals)
  claim keeps_rotation(result, exact, is_cyclic, decimals)
  claim result == alone
    or (is_equivalent(result, exact, is_cyclic) and not is_equivalent(alone, exact, is_cyclic))

  rounded = round_each(exact, decimals)
  solutions = equivalents(exact, is_cyclic)

  // If these don't fit, there's no rotation to keep.
  prove if not solutions.fit(decimals) {
    every other: Angles {
      not (all_fit(other, decimals) and is_equivalent(other, exact, is_cyclic))
    }
  } by {
    none_fits(exact, solutions, is_cyclic, decimals)
  }

  :locked(lock) = solutions else return rounded
  if lock.total % last_place(decimals) != 0 { return rounded }

  // The last angle makes up for what the first one gained.
  gain = rounded.first - exact.first
  last = if lock.is_opposed { exact.last + gain } else { exact.last - gain }
  proof making_up(exact, rounded, last, lock, decimals)
  prove is_in_lock(Angles { ..rounded, last }, lock)
  Angles { ..rounded, last }
}

// Rounds each angle to the nearest with this many decimals. An exact half goes away from zero.
fn round_each(angles: Angles, decimals: Decimals) -> Angles {
  proved require angles.is_in_range()
  claim result.is_in_range() and all_fit(result, decimals)
  claim rounds_to(angles.first, result.first, decimals)
    and rounds_to(angles.middle, result.middle, decimals)
    and rounds_to(angles.last, result.last, decimals)

  Angles {
    first: round_angle(angles.first, decimals),
    middle: round_angle(angles.middle, decimals),
    last: round_angle(angles.last, decimals),
  }
}

fn round_angle(angle: Int, decimals: Decimals) -> Int {
  proved require angle.abs() <= max_millionths
  claim result.abs() <= max_millionths and rounds_to(angle, result, decimals)
  claim 2 * (result - angle).abs() <= last_place(decimals)

  place = last_place(decimals)
  size = (angle.abs() + place / 2) / place * place
  if angle < 0 { -size } else { size }
}

// Returns the rounded angles, unless others that give their rotation are nearer `previous`. A
// middle angle that's rounded to a right angle would otherwise leave the other two to spin.
pub fn steadied(rounded: Angles, previous: Angles, is_cyclic: Bool, decimals: Decimals) -> Angles {
  proved require rounded.is_in_range(), previous.is_in_range()
  proved require all_fit(rounded, decimals), all_fit(previous, decimals)
  claim all_fit(result, decimals) and is_equivalent(result, rounded, is_cyclic)
  claim is_shortest_move(previous, result, is_cyclic, decimals)
  claim if is_shortest_move(previous, rounded, is_cyclic, decimals) { result == rounded }

  solutions = equivalents(rounded, is_cyclic)
  best = nearest(solutions, previous, decimals)
  chosen = if is_as_near(rounded, best, previous) { rounded } else { best }
  proof nearest_is_shortest_move(previous, chosen, solutions, is_cyclic, decimals)
  chosen
}

// The terms of the claims. They share `round_each` with the code above, and it has its own claims.

// Whether no angle with this many decimals is nearer, and none that's as near is further from zero.
spec fn rounds_to(angle: Int, rounded: Int, decimals: Decimals) -> Bool {
  fits(rounded, decimals) and every other: Int {
    if fits(other, decimals) and other != rounded {
      (error, other_error) = ((rounded - angle).abs(), (other - angle).abs())
      error < other_error or (error == other_error and rounded.abs() > other.abs())
    }
  }
}

// Whether `written` gives just the rotation of `exact`, if any angles with this many decimals do.
pub spec fn keeps_rotation(
  written: Angles,
  exact: Angles,
  is_cyclic: Bool,
  decimals: Decimals,
) -> Bool {
  is_equivalent(written, exact, is_cyclic) or every other: Angles {
    not (all_fit(other, decimals) and is_equivalent(other, exact, is_cyclic))
  }
}

// Whether these are the exact angles once they're rounded. If those would spin, they may be others
// that give the same rotation. If those would change the rotation, they may be others that don't.
pub spec fn is_rounded_from(
  angles: Angles,
  exact: Angles,
  previous: Angles?,
  order: RotationOrder,
  decimals: Decimals,
) -> Bool {
  opaque

  if not exact.is_in_range() { return false }

  (rounded, is_cyclic) = (round_each(exact, decimals), is_cyclic_order(order))
  angles == rounded
    or (previous is some(was)
      and not is_shortest_move(was, rounded, is_cyclic, decimals)
      and is_equivalent(angles, rounded, is_cyclic))
    or (is_equivalent(angles, exact, is_cyclic) and not is_equivalent(rounded, exact, is_cyclic))
}
