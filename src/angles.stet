// Chooses among the angles that give one rotation. They're whole millionths of a degree, so the
// choice is exact and no error builds up from frame to frame.

part proofs/angles

import ./decimals { Decimals, fits, full_decimals, last_place }
import ./millionths { max_millionths }

pub const per_degree = 1_000_000
const quarter_turn = 90 * per_degree
const half_turn = 180 * per_degree
pub const full_turn = 360 * per_degree

// Three angles about different axes, in the order of their channels.
pub data Angles { first: Int, middle: Int, last: Int }

pub fn Angles.is_in_range(self) -> Bool {
  -max_millionths <= @first <= max_millionths
    and -max_millionths <= @middle <= max_millionths
    and -max_millionths <= @last <= max_millionths
}

// All the angles that give one rotation. Whole turns may be added to any angle.
pub type Solutions =
  // These angles, or their `flipped` twin.
  | regular(Angles)
  // The first and the last axes line up, so only the two angles' total matters.
  | locked(Lock)

pub spec fn Solutions.is_in_range(self) -> Bool {
  match self {
    :regular(angles) => angles.is_in_range()
    :locked(lock) => lock.total.abs() <= max_millionths
  }
}

pub spec fn Solutions.fit(self, decimals: Decimals) -> Bool {
  match self {
    :regular(angles) => all_fit(angles, decimals)
    :locked(lock) => fits(lock.total, decimals)
  }
}

// The middle angle is a quarter turn, up or down. The total is first + last, or first - last if
// the two axes point opposite ways.
pub data Lock { is_up: Bool, is_opposed: Bool, total: Int }

// Whether the first and the last axes point opposite ways in gimbal lock. In a cyclic order, such
// as XYZ, a quarter turn up about the middle axis carries the last axis onto the first, as Y's
// takes Z to X. A turn down carries it the opposite way. In the other three orders, it's the
// reverse.
pub fn axes_are_opposed(is_up: Bool, is_cyclic: Bool) -> Bool { is_up != is_cyclic }

// Returns the solution that's nearest `previous`, by the sum of the squares of the three changes.
// If what it's given has fewer decimals, it's the nearest that has no more.
pub inline fn nearest(
  solutions: Solutions,
  previous: Angles,
  decimals: Decimals = full_decimals,
) -> Angles {
  proved require solutions.is_in_range(), previous.is_in_range()
  proved require solutions.fit(decimals), all_fit(previous, decimals)
  claim is_solution(result, solutions) and none_is_nearer(result, solutions, previous, decimals)
  claim all_fit(result, decimals)

  // No angle goes the long way round, and a joint that holds its pose holds its angles.
  claim is_within_half_a_turn(result, previous)
  claim if is_solution(previous, solutions) { result == previous }

  match solutions {
    :regular(angles) => nearest_regular(angles, previous)
    :locked(lock) => nearest_locked(lock, previous, decimals)
  }
}

inline fn nearest_regular(angles: Angles, previous: Angles) -> Angles {
  proved require angles.is_in_range(), previous.is_in_range()
  claim none_is_nearer(result, :regular(angles), previous, full_decimals)

  direct = shortest_step(previous, angles)
  over = shortest_step(previous, flipped(angles))
  chosen = after(previous, if squared_size(over) < squared_size(direct) { over } else { direct })

  prove every other: Angles {
    if is_same(other, angles) { sum_of_squares(direct) <= squared_distance(other, previous) }
  } by {
    short_step_is_shortest(previous, direct, other)
  }

  prove every other: Angles {
    if is_twin(other, angles) { sum_of_squares(over) <= squared_distance(other, previous) }
  } by {
    short_step_is_shortest(previous, over, other)
  }

  chosen
}

// The first and the last angles share the change in their total as equally as the decimals allow.
fn nearest_locked(lock: Lock, previous: Angles, decimals: Decimals) -> Angles {
  proved require lock.total.abs() <= max_millionths, previous.is_in_range()
  proved require fits(lock.total, decimals), all_fit(previous, decimals)
  claim none_is_nearer(result, :locked(lock), previous, decimals)

  sign = if lock.is_opposed { -1 } else { 1 }
  gap = short_way(lock.total - (previous.first + sign * previous.last))
  middle = if lock.is_up { quarter_turn } else { -quarter_turn }

  prove fits(gap, decimals)
  share = half_of(gap, decimals)
  step = Angles {
    first: share,
    middle: short_way(middle - previous.middle),
    last: sign * (gap - share),
  }

  chosen = after(previous, step)
  prove all_fit(chosen, decimals)
  prove every other: Angles {
    if is_in_lock(other, lock) and all_fit(other, decimals) {
      squared_distance(chosen, previous) <= squared_distance(other, previous)
    }
  } by {
    locked_step_is_shortest(lock, previous, chosen, other, decimals)
  }

  chosen
}

// Returns half of a change, or the next angle toward zero that has this many decimals.
fn half_of(change: Int, decimals: Decimals) -> Int {
  proved require change.abs() <= half_turn, fits(change, decimals)
  claim fits(result, decimals)
  claim min(change, 0) <= result <= max(change, 0)
  claim (change - 2 * result).abs() <= last_place(decimals)

  change / (2 * last_place(decimals)) * last_place(decimals)
}

// Returns all the angles that give the same rotation as these.
pub fn equivalents(angles: Angles, is_cyclic: Bool) -> Solutions {
  proved require angles.is_in_range()
  claim is_solution(angles, result) and is_complete(result, is_cyclic) and result.is_in_range()

  middle = short_way(angles.middle)
  if middle.abs() != quarter_turn { return :regular(angles) }

  is_up = middle > 0
  is_opposed = axes_are_opposed(is_up, is_cyclic)
  total = if is_opposed { angles.first - angles.last } else { angles.first + angles.last }
  :locked(Lock { is_up, is_opposed, total: short_way(total) })
}

// Whether these angles are as near `previous` as the best ones are.
pub fn is_as_near(angles: Angles, best: Angles, previous: Angles) -> Bool {
  proved require angles.is_in_range(), previous.is_in_range(), is_within_half_a_turn(best, previous)
  claim result
    == (is_within_half_a_turn(angles, previous)
      and squared_distance(angles, previous) <= squared_distance(best, previous))

  step = change_between(previous, angles)
  step.first.abs() <= half_turn
    and step.middle.abs() <= half_turn
    and step.last.abs() <= half_turn
    and squared_size(step) <= squared_size(change_between(previous, best))
}

fn change_between(start: Angles, end: Angles) -> Angles {
  proved require start.is_in_range(), is_at_most(end, 2 * max_millionths)

  Angles {
    first: end.first - start.first,
    middle: end.middle - start.middle,
    last: end.last - start.last,
  }
}

// Returns the other three angles that give the same rotation, by going over the top.
fn flipped(angles: Angles) -> Angles {
  proved require angles.is_in_range()

  Angles {
    first: angles.first + half_turn,
    middle: half_turn - angles.middle,
    last: angles.last + half_turn,
  }
}

fn shortest_step(start: Angles, end: Angles) -> Angles {
  proved require start.is_in_range(), is_at_most(end, 2 * max_millionths)

  Angles {
    first: short_way(end.first - start.first),
    middle: short_way(end.middle - start.middle),
    last: short_way(end.last - start.last),
  }
}

// Takes whole turns off a change, until it's at most half a turn either way.
fn short_way(change: Int) -> Int {
  proved require change.abs() <= 3 * max_millionths

  (change + half_turn).floor_mod(full_turn) - half_turn
}

fn squared_size(step: Angles) -> Int {
  proved require is_at_most(step, half_turn)
  claim result == sum_of_squares(step)

  // No square can overflow.
  prove 0 <= step.first * step.first <= half_turn * half_turn
  prove 0 <= step.middle * step.middle <= half_turn * half_turn
  prove 0 <= step.last * step.last <= half_turn * half_turn
  step.first * step.first + step.middle * step.middle + step.last * step.last
}

fn after(start: Angles, step: Angles) -> Angles {
  proved require start.is_in_range(), is_at_most(step, half_turn)

  Angles {
    first: start.first + step.first,
    middle: start.middle + step.middle,
    last: start.last + step.last,
  }
}

// The terms of the claims, which share nothing with the code above.

spec fn is_same_angle(a: Int, b: Int) -> Bool { (a - b) % 360_000_000 == 0 }

pub spec fn all_fit(angles: Angles, decimals: Decimals) -> Bool {
  fits(angles.first, decimals) and fits(angles.middle, decimals) and fits(angles.last, decimals)
}

pub spec fn is_solution(angles: Angles, solutions: Solutions) -> Bool {
  match solutions {
    :regular(given) => is_same(angles, given) or is_twin(angles, given)
    :locked(lock) => is_in_lock(angles, lock)
  }
}

pub spec fn none_is_nearer(
  chosen: Angles,
  solutions: Solutions,
  previous: Angles,
  decimals: Decimals,
) -> Bool {
  every other: Angles {
    if is_solution(other, solutions) and all_fit(other, decimals) {
      squared_distance(chosen, previous) <= squared_distance(other, previous)
    }
  }
}

spec fn is_same(a: Angles, b: Angles) -> Bool {
  is_same_angle(a.first, b.first)
    and is_same_angle(a.middle, b.middle)
    and is_same_angle(a.last, b.last)
}

spec fn is_twin(a: Angles, b: Angles) -> Bool {
  is_same_angle(a.first - b.first, 180_000_000)
    and is_same_angle(a.middle + b.middle, 180_000_000)
    and is_same_angle(a.last - b.last, 180_000_000)
}

pub spec fn is_in_lock(angles: Angles, lock: Lock) -> Bool {
  total = if lock.is_opposed { angles.first - angles.last } else { angles.first + angles.last }
  is_same_angle(total, lock.total)
    and is_same_angle(angles.middle, if lock.is_up { 90_000_000 } else { -90_000_000 })
}

// Whether two sets of angles give the same rotation, in an order that's cyclic (XYZ, YZX or ZXY) or
// isn't. They may differ by whole turns, by going over the top, or by a trade in gimbal lock.
pub spec fn is_equivalent(a: Angles, b: Angles, is_cyclic: Bool) -> Bool {
  has_same_sum = is_same_angle(a.first + a.last, b.first + b.last)
  has_same_difference = is_same_angle(a.first - a.last, b.first - b.last)
  is_up = is_same_angle(a.middle, 90_000_000) and is_same_angle(b.middle, 90_000_000)
  is_down = is_same_angle(a.middle, -90_000_000) and is_same_angle(b.middle, -90_000_000)

  is_same(a, b)
    or is_twin(a, b)
    or (is_up and if is_cyclic { has_same_sum } else { has_same_difference })
    or (is_down and if is_cyclic { has_same_difference } else { has_same_sum })
}

// Whether a joint doesn't spin from one frame to the next: no angle changes by more than half a
// turn, and no equivalent angles with this many decimals would have been nearer.
pub spec fn is_shortest_move(
  previous: Angles,
  now: Angles,
  is_cyclic: Bool,
  decimals: Decimals,
) -> Bool {
  is_within_half_a_turn(now, previous) and every other: Angles {
    if is_equivalent(other, now, is_cyclic) and all_fit(other, decimals) {
      squared_distance(now, previous) <= squared_distance(other, previous)
    }
  }
}

// Whether these are all the angles that are equivalent to any one of them.
pub spec fn is_complete(solutions: Solutions, is_cyclic: Bool) -> Bool {
  match solutions {
    :regular(given) => not is_same_angle(2 * given.middle, 180_000_000)
    :locked(lock) => lock.is_opposed == (lock.is_up != is_cyclic)
  }
}

spec fn is_at_most(angles: Angles, limit: Int) -> Bool {
  angles.first.abs() <= limit and angles.middle.abs() <= limit and angles.last.abs() <= limit
}

spec fn square(n: Int) -> Int { n * n }

pub spec fn squared_distance(a: Angles, b: Angles) -> Int {
  square(a.first - b.first) + square(a.middle - b.middle) + square(a.last - b.last)
}

pub spec fn is_within_half_a_turn(a: Angles, b: Angles) -> Bool {
  (a.first - b.first).abs() <= 180_000_000
    and (a.middle - b.middle).abs() <= 180_000_000
    and (a.last - b.last).abs() <= 180_000_000
}
