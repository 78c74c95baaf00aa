// Finds where a repeatedly applied function starts to loop, by Brent's variant of the
// tortoise-and-hare method, and jumps ahead to any step. There are five calls:
//
// - `find` returns the lead-in and the period.
// - `jump` returns the state at any step, and `jump_big` takes a step number of any size.
// - `find_with_counters` and `jump_with_counters` also follow counters. A counter reads a number
//   that keeps growing while the rest of the state loops, such as a score.
//
// Each jump may be given a known loop, such as one that `find` returned, to save it the search.
//
// The sequence is `start`, `step(start)`, `step(step(start))` and so on, and `start` is at step 0.
// `same` has to be an equivalence, and states that it calls the same have to step to states that it
// calls the same. `==` on the whole state usually does both. `step` takes its state, so it may
// reuse that state's memory for the next one.

pub module

part parts/search    // Finding a loop.
part parts/route     // The way that a jump takes to its target.
part parts/laps      // The arithmetic of skipping laps.
part parts/stepping  // The calls of `step` and `same`.
part parts/terms     // The terms that the claims below use.
part proofs/loops, proofs/counters, proofs/bounds, proofs/stops

import big { Integer, Nat }

// A number of steps.
pub type Count = Int where it >= 0
pub type Period = Int where it >= 1

// The sequence passes through `lead_in` states that never come back, and then goes round a loop of
// `period` states forever.
pub data Cycle { lead_in: Count, period: Period }

// Reads a number from a state. States that `same` calls the same have to gain the same amount in
// their next step. A list can't hold a closure, so this is a named function, or a call such as
// `score(_, player)`.
pub type Counter<T> = fn(T) -> Int

// `gains` has what each counter gains in one lap of the loop. That's the difference between two
// Ints, which always fits in an i128.
pub data CycleWithGains { lead_in: Count, period: Period, gains: List<i128> }

// Where a jump with counters ends. A count that's kept inside `state` misses the laps that were
// skipped, but `readings` don't.
pub data Landing<T> { state: T, readings: List<Integer> }

// The answer needed more than `max_steps` calls of `step`. The sequence may still have a loop.
pub data GaveUp { max_steps: Count }

GaveUp is Shown {
  fn text(self) -> Text {
    "gave up at max_steps = {@max_steps}, though there may still be a loop"
  }
}

// No run could take this many steps, which at one a nanosecond would last 292 years.
const no_limit = Int.max_value()

// Returns the smallest lead-in and period that describe the sequence. It calls `step` at most
// 4 * (lead_in + period) times, and fails if it would need more calls than `max_steps`.
pub fn find<T: Copy>(
  start: T,
  step: pure fn(take T) -> T,
  same: pure fn(T, T) -> Bool,
  max_steps: Count = no_limit,
) -> Cycle fails GaveUp {
  // From the lead-in on, every state comes back after one period.
  claim if succeeds and is_lawful(step, same) {
    every at: Count {
      if at >= result.lead_in { comes_back(start, at, result.period, step, same) }
    }
  }

  // No state comes back sooner than that, and none before the lead-in ever does.
  claim if succeeds and is_lawful(step, same) {
    every other: Cycle {
      if has_loop(start, other, step, same) {
        result.lead_in <= other.lead_in and result.period <= other.period
      }
    }
  }

  claim if is_lawful(step, same) and is_enough(max_steps, start, step, same) { succeeds }
  claim shape_found(start, max_steps, step, same)
    == if succeeds { (result.lead_in, result.period) } else { none }

  find_and_measure(start, step, same, max_steps, measure_nothing).shape
}

// The same as `find`, with the same calls of `step`, but it also returns each counter's gain.
pub fn find_with_counters<T: Copy>(
  start: T,
  step: pure fn(take T) -> T,
  same: pure fn(T, T) -> Bool,
  counters: [Counter<T>],
  max_steps: Count = no_limit,
) -> CycleWithGains fails GaveUp {
  claim if succeeds { result.gains.size == counters.size }

  // From the lead-in on, every lap changes each counter by its gain.
  claim if succeeds and is_lawful(step, same) {
    every index, counter in counters {
      every at: Count {
        if at >= result.lead_in and gains_alike(start, at + result.period, step, same, counter) {
          counter(state_at(start, at + result.period, step))
            == counter(state_at(start, at, step)) + result.gains[index]
        }
      }
    }
  }

  // `find` claims this too, so the two give up at the same limits, and otherwise agree.
  claim shape_found(start, max_steps, step, same)
    == if succeeds { (result.lead_in, result.period) } else { none }

  Loop { shape, measured: gains } = find_and_measure(
    start,
    step,
    same,
    max_steps,
    (before, after) => { gains_between(before, after, counters) },
  )

  prove every counter in counters {
    every at: Count {
      if is_lawful(step, same)
          and at >= shape.lead_in
          and gains_alike(start, at + shape.period, step, same, counter) {
        counter(state_at(start, at + shape.period, step)) - counter(state_at(start, at, step))
          == counter(state_at(start, length(shape), step))
            - counter(state_at(start, shape.lead_in, step))
      }
    }
  } by {
    laps_read_alike(start, shape.lead_in, shape.period, at, step, same, counter)
  }

  CycleWithGains { lead_in: shape.lead_in, period: shape.period, gains }
}

// Returns the state at step number `target`. It calls `step` at most 4 * (lead_in + period) times,
// and fails if it would need more calls than `max_steps`. It never goes past `target`, so the
// sequence doesn't have to loop.
//
// If the sequence has `known_loop`, its lead_in + period calls are enough. If it doesn't, the jump
// notices, and searches for the real loop.
pub fn jump<T: Copy>(
  start: T,
  target: Count,
  step: pure fn(take T) -> T,
  same: pure fn(T, T) -> Bool,
  max_steps: Count = no_limit,
  known_loop: Cycle? = none,
) -> T fails GaveUp {
  claim if succeeds and is_lawful(step, same) { same(result, state_at(start, target, step)) }
  claim if target <= max_steps { succeeds }
  claim if is_lawful(step, same) and is_enough_with(known_loop, max_steps, start, step, same) {
    succeeds
  }

  claim if landing_step(start, target, max_steps, known_loop, step, same) is some(at) {
    succeeds and identical(result, state_at(start, at, step))
  } else {
    fails
  }

  var state = copy start
  _ = travel(edit state, target, step, same, max_steps, known_loop, measure_nothing)
  state
}

// The same as `jump`, for a step number of any size, such as 10^100.
pub fn jump_big<T: Copy>(
  start: T,
  target: Nat,
  step: pure fn(take T) -> T,
  same: pure fn(T, T) -> Bool,
  max_steps: Count = no_limit,
  known_loop: Cycle? = none,
) -> T fails GaveUp {
  claim if succeeds and is_lawful(step, same) {
    same(result, state_at(start, target.value(), step))
  }

  claim if target.value() <= max_steps { succeeds }
  claim if is_lawful(step, same) and is_enough_with(known_loop, max_steps, start, step, same) {
    succeeds
  }

  claim if landing_step(start, target.value(), max_steps, known_loop, step, same) is some(at) {
    succeeds and identical(result, state_at(start, at, step))
  } else {
    fails
  }

  // An Int's arithmetic is much faster than a Nat's, and allocates nothing.
  if to_count(target) is some(near) { return jump(start, near, step, same, max_steps, known_loop) }

  // These lines repeat `jump`'s. If both kinds of target shared this state, an optimized build
  // would take more stack for a far one.
  var state = copy start
  _ = travel(edit state, target, step, same, max_steps, known_loop, measure_nothing)
  state
}

// The same as `jump_big`, with the same calls of `step`, but it also returns what each counter
// would read after stepping all the way.
pub fn jump_with_counters<T: Copy>(
  start: T,
  target: Nat,
  step: pure fn(take T) -> T,
  same: pure fn(T, T) -> Bool,
  counters: [Counter<T>],
  max_steps: Count = no_limit,
  known_loop: Cycle? = none,
) -> Landing<T> fails GaveUp {
  spec stop = stop_of_jump(start, target.value(), max_steps, known_loop, step, same)

  claim if succeeds { result.readings.size == counters.size }

  // Each reading is the one that stepping gets to.
  claim if succeeds and is_lawful(step, same) {
    every index, counter in counters {
      if gains_alike(start, target.value(), step, same, counter) {
        result.readings[index].value() == counter(state_at(start, target.value(), step))
      }
    }
  }

  // If the counter would overflow on the way, it only has to last for the steps that a jump takes.
  claim if succeeds and is_lawful(step, same) {
    every index, counter in counters {
      every steps: Count {
        if is_enough_with(known_loop, steps, start, step, same)
            and gains_alike(start, steps, step, same, counter) {
          result.readings[index].value() == reading_at(start, target.value(), step, same, counter)
        }
      }
    }
  }

  // The other jumps claim this too, so they all give up at the same limits, and otherwise agree.
  claim if landing_step(start, target.value(), max_steps, known_loop, step, same) is some(at) {
    succeeds and identical(result.state, state_at(start, at, step))
  } else {
    fails
  }

  var state = copy start
  skipped = travel(edit state, target, step, same, max_steps, known_loop, (before, after) => {
    gains_between(before, after, counters)
  })

  readings = if skipped is some(Skipped { laps, measured: gains }) {
    readings_after_laps(state, counters, laps, gains)
  } else {
    counters.map(counter => Integer.from_int(counter(state)))
  }

  prove identical(state, state_at(start, landed_at(stop, target.value()), step))
  prove if skipped is some(Skipped { laps, measured: gains }) {
    laps.value() == (target.value() - stop.hare_at) / stop.period
      and every index, counter in counters {
        gains[index] == closed_lap_gain(start, stop, step, counter)
      }
  }

  prove every index, counter in counters {
    readings[index].value() == reading_by_laps(start, target.value(), stop, step, counter)
  }

  prove every counter in counters {
    steps = steps_in_all(stop, target.value())
    if is_lawful(step, same) and gains_alike(start, steps, step, same, counter) {
      reading_by_laps(start, target.value(), stop, step, counter)
        == reading_at(start, target.value(), step, same, counter)
    }
  } by {
    skipped_laps_add_up(start, target.value(), stop, step, same, counter)
  }

  prove every counter in counters {
    if is_lawful(step, same) and gains_alike(start, target.value(), step, same, counter) {
      reading_at(start, target.value(), step, same, counter)
        == counter(state_at(start, target.value(), step))
    }
  } by {
    reads_as_stepped(start, target.value(), step, same, counter)
  }

  Landing { state, readings }
}
