// Why rounding keeps any rotation that the decimals can hold.

part of rounding

// If a rotation's angles, or their total in gimbal lock, need more decimals, so do all its others.
proof fn none_fits(exact: Angles, solutions: Solutions, is_cyclic: Bool, decimals: Decimals) {
  require is_complete(solutions, is_cyclic), is_solution(exact, solutions)
  require not solutions.fit(decimals)

  claim every other: Angles {
    not (all_fit(other, decimals) and is_equivalent(other, exact, is_cyclic))
  }

  prove every other: Angles {
    if is_equivalent(other, exact, is_cyclic) { not all_fit(other, decimals) }
  } by {
    equivalent_is_a_solution(other, exact, solutions, is_cyclic)
    solution_fits(other, solutions, decimals)
  }
}

proof fn solution_fits(angles: Angles, solutions: Solutions, decimals: Decimals) {
  claim if is_solution(angles, solutions) and all_fit(angles, decimals) { solutions.fit(decimals) }
}

// A last angle that keeps a total that fits is as near its own as the first one is, and fits too.
proof fn making_up(exact: Angles, rounded: Angles, last: Int, lock: Lock, decimals: Decimals) {
  spec gain = rounded.first - exact.first

  require exact.is_in_range(), is_in_lock(exact, lock), fits(lock.total, decimals)
  require fits(rounded.first, decimals), 2 * gain.abs() <= last_place(decimals)
  require last == if lock.is_opposed { exact.last + gain } else { exact.last - gain }

  claim fits(last, decimals) and last.abs() <= max_millionths and fits(exact.middle, decimals)
}
