// Facts about a sequence that the package's proofs need.
part of cycle

// Once a state comes back after `gap` steps, so does every later one.
proof fn keeps_coming_back<T>(
  start: T,
  at: Int,
  gap: Int,
  later: Int,
  step: fn(take T) -> T,
  same: fn(T, T) -> Bool,
) {
  require is_lawful(step, same), 0 <= at <= later, gap >= 0
  require comes_back(start, at, gap, step, same)
  decreases later - at
  claim comes_back(start, later, gap, step, same)

  if at < later { keeps_coming_back(start, at, gap, later - 1, step, same) }
}

// All the states in the loop come back after the same gaps.
proof fn shares_gaps<T>(
  start: T,
  at: Int,
  gap: Int,
  other_at: Int,
  other_gap: Int,
  step: fn(take T) -> T,
  same: fn(T, T) -> Bool,
) {
  require is_lawful(step, same), at >= 0, gap >= 1, other_at >= 0, other_gap >= 0
  require comes_back(start, at, gap, step, same), comes_back(start, other_at, other_gap, step, same)
  decreases max(other_at - at, 0)
  claim comes_back(start, at, other_gap, step, same)

  if other_at <= at {
    keeps_coming_back(start, other_at, other_gap, at, step, same)
  } else {
    keeps_coming_back(start, at, gap, at + gap, step, same)
    keeps_coming_back(start, at, gap, at + other_gap, step, same)
    shares_gaps(start, at + gap, gap, other_at, other_gap, step, same)
  }
}
