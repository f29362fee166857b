// Why the angles that are chosen are the nearest.

part of angles

proof fn smaller_has_smaller_square(a: Int, b: Int) {
  require a.abs() <= b.abs()

  claim square(a) <= square(b)
}

// A change of at most half a turn is the smallest that reaches its angle.
proof fn short_way_is_shortest(short: Int, change: Int) {
  require short.abs() <= 180_000_000, is_same_angle(change, short)

  claim short.abs() <= change.abs()
  claim square(short) <= square(change)
}

// Three such changes are the smallest that reach those three angles.
proof fn short_step_is_shortest(previous: Angles, step: Angles, other: Angles) {
  claim if is_short_step(previous, step, other) {
    sum_of_squares(step) <= squared_distance(other, previous)
  }

  if is_short_step(previous, step, other) {
    short_way_is_shortest(step.first, other.first - previous.first)
    short_way_is_shortest(step.middle, other.middle - previous.middle)
    short_way_is_shortest(step.last, other.last - previous.last)
  }
}

spec fn is_short_step(previous: Angles, step: Angles, other: Angles) -> Bool {
  step.first.abs() <= 180_000_000
    and step.middle.abs() <= 180_000_000
    and step.last.abs() <= 180_000_000
    and is_same_angle(other.first - previous.first, step.first)
    and is_same_angle(other.middle - previous.middle, step.middle)
    and is_same_angle(other.last - previous.last, step.last)
}

spec fn sum_of_squares(step: Angles) -> Int {
  square(step.first) + square(step.middle) + square(step.last)
}

// Two changes that have to add up to a gap are smallest when they're as equal as can be.
proof fn even_split_is_shortest(a: Int, b: Int, x: Int, y: Int, decimals: Decimals) {
  require (a - b).abs() <= last_place(decimals), (a + b).abs() <= 180_000_000
  require is_same_angle(x + y, a + b), fits(x - a, decimals)

  claim square(a) + square(b) <= square(x) + square(y)

  short_way_is_shortest(a + b, x + y)

  // The sum's part is no larger for a and b.
  prove 2 * (square(x) + square(y)) == square(x + y) + square(x - y)

  // Nor is the difference's, since it can only change by twice the last place.
  prove (a - b).abs() <= (x - y).abs() by { cases decimals }
  smaller_has_smaller_square(a - b, x - y)
}

proof fn locked_step_is_shortest(
  lock: Lock,
  previous: Angles,
  chosen: Angles,
  other: Angles,
  decimals: Decimals,
) {
  require is_in_lock(chosen, lock), is_within_half_a_turn(chosen, previous)
  require is_even_split(lock, previous, chosen, decimals), all_fit(chosen, decimals)

  claim if is_in_lock(other, lock) and all_fit(other, decimals) {
    squared_distance(chosen, previous) <= squared_distance(other, previous)
  }

  if is_in_lock(other, lock) and all_fit(other, decimals) {
    short_way_is_shortest(chosen.middle - previous.middle, other.middle - previous.middle)
    (a, x) = (chosen.first - previous.first, other.first - previous.first)
    (b, y) = (chosen.last - previous.last, other.last - previous.last)
    if lock.is_opposed {
      even_split_is_shortest(a, -b, x, -y, decimals)
    } else {
      even_split_is_shortest(a, b, x, y, decimals)
    }
  }
}

spec fn is_even_split(lock: Lock, previous: Angles, chosen: Angles, decimals: Decimals) -> Bool {
  a = chosen.first - previous.first
  b = if lock.is_opposed { previous.last - chosen.last } else { chosen.last - previous.last }
  (a - b).abs() <= last_place(decimals) and (a + b).abs() <= 180_000_000
}

// The nearest of a rotation's solutions is also the nearest of its own equivalents.
pub proof fn nearest_is_shortest_move(
  previous: Angles,
  now: Angles,
  solutions: Solutions,
  is_cyclic: Bool,
  decimals: Decimals,
) {
  require is_complete(solutions, is_cyclic), is_solution(now, solutions)
  require none_is_nearer(now, solutions, previous, decimals), is_within_half_a_turn(now, previous)

  claim is_shortest_move(previous, now, is_cyclic, decimals)

  prove every other: Angles {
    if is_equivalent(other, now, is_cyclic) { is_solution(other, solutions) }
  }
}

pub proof fn equivalent_is_a_solution(a: Angles, b: Angles, solutions: Solutions, is_cyclic: Bool) {
  require is_complete(solutions, is_cyclic), is_solution(b, solutions)

  claim if is_equivalent(a, b, is_cyclic) { is_solution(a, solutions) }
}

pub proof fn equivalence_is_transitive(a: Angles, b: Angles, c: Angles, is_cyclic: Bool) {
  require is_equivalent(a, b, is_cyclic)

  claim if is_equivalent(b, c, is_cyclic) { is_equivalent(a, c, is_cyclic) }
}
