// Chooses among the angles that give one rotation. They're whole millionths of a degree, which is
// what's written, so the choice is exact and rounding can't build up from frame to frame.

pub const per_degree = 1_000_000
const quarter_turn = 90 * per_degree
const half_turn = 180 * per_degree
const full_turn = 360 * per_degree

// Three angles about different axes, in the order of their channels.
pub data Angles { first: Int, middle: Int, last: Int }

// All the angles that give one rotation. Whole turns may be added to any angle.
pub type Solutions =
  // These angles, or their `flipped` twin.
  | regular(Angles)
  // The first and the last axes line up, so only the two angles' total matters.
  | locked(Lock)

// The middle angle is a quarter turn, up or down. The total is first + last, or first - last if
// the two axes point opposite ways.
pub data Lock { is_up: Bool, is_opposed: Bool, total: Int }

// Returns the solution that's nearest `previous`, by the sum of the squares of the three changes.
pub fn nearest(solutions: Solutions, previous: Angles) -> Angles {
  match solutions {
    :regular(angles) => nearest_regular(angles, previous)
    :locked(lock) => nearest_locked(lock, previous)
  }
}

fn nearest_regular(angles: Angles, previous: Angles) -> Angles {
  direct = shortest_step(previous, angles)
  other = shortest_step(previous, flipped(angles))
  after(previous, if squared_size(other) < squared_size(direct) { other } else { direct })
}

// The first and the last angles share the change in their total equally.
fn nearest_locked(lock: Lock, previous: Angles) -> Angles {
  sign = if lock.is_opposed { -1 } else { 1 }
  gap = short_way(lock.total - (previous.first + sign * previous.last))
  middle = if lock.is_up { quarter_turn } else { -quarter_turn }

  step = Angles {
    first: gap / 2,
    middle: short_way(middle - previous.middle),
    last: sign * (gap - gap / 2),
  }

  after(previous, step)
}

// Returns the other three angles that give the same rotation, by going over the top.
fn flipped(angles: Angles) -> Angles {
  Angles {
    first: angles.first + half_turn,
    middle: half_turn - angles.middle,
    last: angles.last + half_turn,
  }
}

fn shortest_step(start: Angles, end: Angles) -> Angles {
  Angles {
    first: short_way(end.first - start.first),
    middle: short_way(end.middle - start.middle),
    last: short_way(end.last - start.last),
  }
}

// Takes whole turns off a change, until it's at most half a turn either way.
fn short_way(change: Int) -> Int { (change + half_turn).floor_mod(full_turn) - half_turn }

fn squared_size(step: Angles) -> Int {
  step.first * step.first + step.middle * step.middle + step.last * step.last
}

fn after(start: Angles, step: Angles) -> Angles {
  Angles {
    first: start.first + step.first,
    middle: start.middle + step.middle,
    last: start.last + step.last,
  }
}
