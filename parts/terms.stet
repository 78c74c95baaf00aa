// The terms that the five calls' claims are written in. A caller's own claims can use them too.
part of cycle

// The state that stepping one at a time gets to.
pub spec fn state_at<T>(start: T, at: Int, step: fn(take T) -> T) -> T {
  if at <= 0 { start } else { step(state_at(start, at - 1, step)) }
}

// The state at step `at` is seen again `gap` steps later.
pub spec fn comes_back<T>(
  start: T,
  at: Int,
  gap: Int,
  step: fn(take T) -> T,
  same: fn(T, T) -> Bool,
) -> Bool {
  same(state_at(start, at, step), state_at(start, at + gap, step))
}

// The sequence has this loop, which needn't be its smallest. In the claims and proofs, a `shape` is
// any loop that the sequence might have, and a `known_loop` is the one that a caller gave.
pub spec fn has_loop<T>(
  start: T,
  shape: Cycle,
  step: fn(take T) -> T,
  same: fn(T, T) -> Bool,
) -> Bool {
  comes_back(start, shape.lead_in, shape.period, step, same)
}

// The steps from the start to the end of a loop's first lap.
pub spec fn length(shape: Cycle) -> Int { shape.lead_in + shape.period }

// What the package asks of `same`: it's an equivalence, and stepping preserves it.
pub spec fn is_lawful<T>(step: fn(take T) -> T, same: fn(T, T) -> Bool) -> Bool {
  (every a: T { same(a, a) })
    and (every a: T {
      every b: T {
        if same(a, b) { same(b, a) and same(step(a), step(b)) }
      }
    })
    and (every a: T {
      every b: T {
        every c: T {
          if same(a, b) and same(b, c) { same(a, c) }
        }
      }
    })
}

// The sequence loops, and `steps` is at least 4 * (lead_in + period).
pub spec fn is_enough<T>(
  steps: Int,
  start: T,
  step: fn(take T) -> T,
  same: fn(T, T) -> Bool,
) -> Bool {
  any shape: Cycle {
    has_loop(start, shape, step, same) and steps >= 4 * length(shape)
  }
}

// `steps` is enough for a jump that's given `known_loop`. If the sequence has that loop, its
// lead_in + period is enough. If not, the jump may waste that many before it searches, but never
// more than 18 times the real lead_in + period. proofs/bounds.stet shows where the numbers come
// from.
pub spec fn is_enough_with<T>(
  known_loop: Cycle?,
  steps: Int,
  start: T,
  step: fn(take T) -> T,
  same: fn(T, T) -> Bool,
) -> Bool {
  known = known_loop else return is_enough(steps, start, step, same)
  spare = steps - length(known)
  (spare >= 0 and has_loop(start, known, step, same)) or any shape: Cycle {
    has_loop(start, shape, step, same)
      and (spare >= 4 * length(shape) or steps >= 22 * length(shape))
  }
}

// What a counter gains in the step that follows step `at`.
pub spec fn gain_at<T>(start: T, at: Int, step: fn(take T) -> T, counter: Counter<T>) -> Int {
  counter(state_at(start, at + 1, step)) - counter(state_at(start, at, step))
}

// What the package asks of a counter, for the first `steps` steps. It can't be asked for all of
// them, since an Int that gains in every lap has to overflow in the end.
pub spec fn gains_alike<T>(
  start: T,
  steps: Int,
  step: fn(take T) -> T,
  same: fn(T, T) -> Bool,
  counter: Counter<T>,
) -> Bool {
  every a in 0..steps {
    every b in 0..steps {
      if same(state_at(start, a, step), state_at(start, b, step)) {
        gain_at(start, a, step, counter) == gain_at(start, b, step, counter)
      }
    }
  }
}

// The first step, from `from` on, whose state is the same as the one at step `at`.
pub spec fn first_seen<T>(
  start: T,
  from: Int,
  at: Int,
  step: fn(take T) -> T,
  same: fn(T, T) -> Bool,
) -> Int {
  decreases at - from

  if from >= at or same(state_at(start, from, step), state_at(start, at, step)) { return from }
  first_seen(start, from + 1, at, step, same)
}

// What a counter would read at step `at` if it had room to grow. This adds up every step, each of
// which gains what it did when its state was first seen.
pub spec fn reading_at<T>(
  start: T,
  at: Int,
  step: fn(take T) -> T,
  same: fn(T, T) -> Bool,
  counter: Counter<T>,
) -> Int {
  if at <= 0 { return counter(start) }
  gain = gain_at(start, first_seen(start, 0, at - 1, step, same), step, counter)
  reading_at(start, at - 1, step, same, counter) + gain
}
