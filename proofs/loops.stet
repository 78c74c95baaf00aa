// Facts about a sequence and its loops.
part of cycle

// Walking on from one step is the same as walking further from the start.
proof fn steps_add_up<T>(start: T, at: Int, more: Int, step: fn(take T) -> T) {
  require at >= 0, more >= 0
  claim identical(state_at(state_at(start, at, step), more, step), state_at(start, at + more, step))

  if more > 0 { steps_add_up(start, at, more - 1, step) }
}

// Once a state comes back after `gap` steps, so does every later one.
proof fn keeps_coming_back<T>(
  start: T,
  at: Int,
  gap: Int,
  later: Int,
  step: fn(take T) -> T,
  same: fn(T, T) -> Bool,
) {
  require is_lawful(step, same), 0 <= at <= later, gap >= 0
  require comes_back(start, at, gap, step, same)
  decreases later - at
  claim comes_back(start, later, gap, step, same)

  if at < later { keeps_coming_back(start, at, gap, later - 1, step, same) }
}

// All the states in the loop come back after the same gaps.
proof fn shares_gaps<T>(
  start: T,
  at: Int,
  gap: Int,
  other_at: Int,
  other_gap: Int,
  step: fn(take T) -> T,
  same: fn(T, T) -> Bool,
) {
  require is_lawful(step, same), at >= 0, gap >= 1, other_at >= 0, other_gap >= 0
  require comes_back(start, at, gap, step, same), comes_back(start, other_at, other_gap, step, same)
  decreases max(other_at - at, 0)
  claim comes_back(start, at, other_gap, step, same)

  if other_at <= at {
    // The other gap carries forward to this state.
    keeps_coming_back(start, other_at, other_gap, at, step, same)
  } else {
    // This state is the same as the one a lap later, which is nearer to the other.
    keeps_coming_back(start, at, gap, at + gap, step, same)
    keeps_coming_back(start, at, gap, at + other_gap, step, same)
    shares_gaps(start, at + gap, gap, other_at, other_gap, step, same)
  }
}

// Leaving out whole laps of the loop doesn't change where a walk ends.
proof fn laps_change_nothing<T>(
  start: T,
  at: Int,
  lap: Int,
  distance: Int,
  step: fn(take T) -> T,
  same: fn(T, T) -> Bool,
) {
  require is_lawful(step, same), at >= 0, lap >= 1, distance >= 0
  require comes_back(start, at, lap, step, same)
  decreases distance
  claim same(state_at(start, at + distance % lap, step), state_at(start, at + distance, step))

  if distance >= lap {
    laps_change_nothing(start, at, lap, distance - lap, step, same)
    keeps_coming_back(start, at, lap, at + distance - lap, step, same)
  }
}

// The first gap after which some state comes back is the period, and every state in the loop has
// it.
proof fn first_gap_is_least<T>(
  start: T,
  at: Int,
  gap: Int,
  step: fn(take T) -> T,
  same: fn(T, T) -> Bool,
) {
  require is_lawful(step, same), at >= 0, gap >= 1, comes_back(start, at, gap, step, same)
  require every sooner in 1..gap { not comes_back(start, at, sooner, step, same) }
  claim every shape: Cycle {
    if has_loop(start, shape, step, same) {
      gap <= shape.period and comes_back(start, shape.lead_in, gap, step, same)
    }
  } by {
    shares_gaps(start, shape.lead_in, shape.period, at, gap, step, same)

    // The state at `at` also comes back after `shape.period`, so that can't be less than `gap`.
    shares_gaps(start, at, gap, shape.lead_in, shape.period, step, same)
  }
}

// A sequence that begins further on has every loop that the whole one has.
proof fn loops_from_any_step<T>(
  start: T,
  from: Int,
  step: fn(take T) -> T,
  same: fn(T, T) -> Bool,
) {
  require from >= 0
  claim every shape: Cycle {
    if is_lawful(step, same) and has_loop(start, shape, step, same) {
      has_loop(state_at(start, from, step), shape, step, same)
    }
  } by {
    keeps_coming_back(start, shape.lead_in, shape.period, from + shape.lead_in, step, same)
    steps_add_up(start, from, shape.lead_in, step)
    steps_add_up(start, from, length(shape), step)
  }
}
