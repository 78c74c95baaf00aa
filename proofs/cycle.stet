// Facts about a sequence that the package's proofs need.
part of cycle

// Walking on from one step is the same as walking further from the start.
proof fn steps_add_up<T>(start: T, at: Int, more: Int, step: fn(take T) -> T) {
  require at >= 0, more >= 0
  claim identical(state_at(state_at(start, at, step), more, step), state_at(start, at + more, step))

  if more > 0 { steps_add_up(start, at, more - 1, step) }
}

// Once a state comes back after `gap` steps, so does every later one.
proof fn keeps_coming_back<T>(
  start: T,
  at: Int,
  gap: Int,
  later: Int,
  step: fn(take T) -> T,
  same: fn(T, T) -> Bool,
) {
  require is_lawful(step, same), 0 <= at <= later, gap >= 0
  require comes_back(start, at, gap, step, same)
  decreases later - at
  claim comes_back(start, later, gap, step, same)

  if at < later { keeps_coming_back(start, at, gap, later - 1, step, same) }
}

// All the states in the loop come back after the same gaps.
proof fn shares_gaps<T>(
  start: T,
  at: Int,
  gap: Int,
  other_at: Int,
  other_gap: Int,
  step: fn(take T) -> T,
  same: fn(T, T) -> Bool,
) {
  require is_lawful(step, same), at >= 0, gap >= 1, other_at >= 0, other_gap >= 0
  require comes_back(start, at, gap, step, same), comes_back(start, other_at, other_gap, step, same)
  decreases max(other_at - at, 0)
  claim comes_back(start, at, other_gap, step, same)

  if other_at <= at {
    // The other gap carries forward to this state.
    keeps_coming_back(start, other_at, other_gap, at, step, same)
  } else {
    // This state is the same as the one a lap later, which is nearer to the other.
    keeps_coming_back(start, at, gap, at + gap, step, same)
    keeps_coming_back(start, at, gap, at + other_gap, step, same)
    shares_gaps(start, at + gap, gap, other_at, other_gap, step, same)
  }
}

// Leaving out whole laps of the loop doesn't change where a walk ends.
proof fn laps_change_nothing<T>(
  start: T,
  at: Int,
  lap: Int,
  distance: Int,
  step: fn(take T) -> T,
  same: fn(T, T) -> Bool,
) {
  require is_lawful(step, same), at >= 0, lap >= 1, distance >= 0
  require comes_back(start, at, lap, step, same)
  decreases distance
  claim same(state_at(start, at + distance % lap, step), state_at(start, at + distance, step))

  if distance >= lap {
    laps_change_nothing(start, at, lap, distance - lap, step, same)
    keeps_coming_back(start, at, lap, at + distance - lap, step, same)
  }
}

// The first gap after which some state comes back is the period, and every state in the loop has
// it.
proof fn first_gap_is_least<T>(
  start: T,
  at: Int,
  gap: Int,
  step: fn(take T) -> T,
  same: fn(T, T) -> Bool,
) {
  require is_lawful(step, same), at >= 0, gap >= 1, comes_back(start, at, gap, step, same)
  require every sooner in 1..gap { not comes_back(start, at, sooner, step, same) }
  claim every shape: Cycle {
    if comes_back(start, shape.lead_in, shape.period, step, same) {
      gap <= shape.period and comes_back(start, shape.lead_in, gap, step, same)
    }
  } by {
    shares_gaps(start, shape.lead_in, shape.period, at, gap, step, same)

    // The state at `at` also comes back after `shape.period`, so that can't be less than `gap`.
    shares_gaps(start, at, gap, shape.lead_in, shape.period, step, same)
  }
}

// The last step at which the hare can meet the tortoise. The tortoise only moves on from a step t
// that's before the loop, or whose wait of t + 1 steps is shorter than a period, and it moves to
// 2t + 1.
spec fn latest_meeting(shape: Cycle) -> Int {
  2 * max(shape.lead_in, shape.period - 1) + shape.period
}

// States that are the same were first seen at the same step.
proof fn shares_first_sight<T>(
  start: T,
  from: Int,
  at: Int,
  later: Int,
  step: fn(take T) -> T,
  same: fn(T, T) -> Bool,
) {
  require is_lawful(step, same), 0 <= from <= at <= later
  require same(state_at(start, at, step), state_at(start, later, step))
  decreases at - from
  claim first_seen(start, from, at, step, same) == first_seen(start, from, later, step, same)
  claim from <= first_seen(start, from, at, step, same) <= at
  claim same(
    state_at(start, first_seen(start, from, at, step, same), step),
    state_at(start, at, step),
  )

  if from < at { shares_first_sight(start, from + 1, at, later, step, same) }
}

// For as long as a counter keeps to its rule, `reading_at` is what it really reads.
proof fn reads_as_stepped<T>(
  start: T,
  at: Int,
  step: fn(take T) -> T,
  same: fn(T, T) -> Bool,
  counter: Counter<T>,
) {
  require is_lawful(step, same), at >= 0, gains_alike(start, at, step, same, counter)
  claim reading_at(start, at, step, same, counter) == counter(state_at(start, at, step))

  if at > 0 {
    reads_as_stepped(start, at - 1, step, same, counter)
    shares_first_sight(start, 0, at - 1, at - 1, step, same)
  }
}

spec fn lap_gain<T>(
  start: T,
  at: Int,
  lap: Int,
  step: fn(take T) -> T,
  same: fn(T, T) -> Bool,
  counter: Counter<T>,
) -> Int {
  reading_at(start, at + lap, step, same, counter) - reading_at(start, at, step, same, counter)
}

// A lap gains the same wherever it begins. Moving it on by a step drops one gain and adds its like.
proof fn laps_gain_alike<T>(
  start: T,
  at: Int,
  lap: Int,
  later: Int,
  step: fn(take T) -> T,
  same: fn(T, T) -> Bool,
  counter: Counter<T>,
) {
  require is_lawful(step, same), 0 <= at <= later, lap >= 1
  require comes_back(start, at, lap, step, same)
  decreases later - at
  claim lap_gain(start, later, lap, step, same, counter)
    == lap_gain(start, at, lap, step, same, counter)

  if at < later {
    laps_gain_alike(start, at, lap, later - 1, step, same, counter)
    keeps_coming_back(start, at, lap, later - 1, step, same)
    shares_first_sight(start, 0, later - 1, later - 1 + lap, step, same)
  }
}

// The same, of the counter's own readings.
proof fn laps_read_alike<T>(
  start: T,
  at: Int,
  lap: Int,
  later: Int,
  step: fn(take T) -> T,
  same: fn(T, T) -> Bool,
  counter: Counter<T>,
) {
  require is_lawful(step, same), 0 <= at <= later, lap >= 1
  require comes_back(start, at, lap, step, same),
    gains_alike(start, later + lap, step, same, counter)
  decreases later - at
  claim counter(state_at(start, later + lap, step)) - counter(state_at(start, later, step))
    == counter(state_at(start, at + lap, step)) - counter(state_at(start, at, step))

  if at < later {
    laps_read_alike(start, at, lap, later - 1, step, same, counter)
    keeps_coming_back(start, at, lap, later - 1, step, same)
  }
}

// Whole laps add that many times the gain of one.
proof fn laps_add_up<T>(
  start: T,
  at: Int,
  lap: Int,
  later: Int,
  laps: Int,
  step: fn(take T) -> T,
  same: fn(T, T) -> Bool,
  counter: Counter<T>,
) {
  require is_lawful(step, same), 0 <= at <= later, lap >= 1, laps >= 0
  require comes_back(start, at, lap, step, same)
  decreases laps
  claim reading_at(start, later + laps * lap, step, same, counter)
    == reading_at(start, later, step, same, counter)
      + laps * lap_gain(start, at, lap, step, same, counter)

  if laps > 0 {
    laps_add_up(start, at, lap, later, laps - 1, step, same, counter)
    laps_gain_alike(start, at, lap, later + (laps - 1) * lap, step, same, counter)
  }
}

// A jump ran one lap from the step `began`, and stopped at the step `landed`. Every lap that it
// skipped would have changed a counter as much as the one that it ran.
proof fn skipped_laps_add_up<T>(
  start: T,
  began: Int,
  period: Int,
  landed: Int,
  laps: Int,
  step: fn(take T) -> T,
  same: fn(T, T) -> Bool,
  counter: Counter<T>,
) {
  require is_lawful(step, same), 0 <= began <= landed, period >= 1, laps >= 0
  require comes_back(start, began, period, step, same)
  require gains_alike(start, max(began + period, landed), step, same, counter)

  spec gain = counter(state_at(start, began + period, step)) - counter(state_at(start, began, step))

  claim reading_at(start, landed + laps * period, step, same, counter)
    == counter(state_at(start, landed, step)) + laps * gain

  reads_as_stepped(start, began, step, same, counter)
  reads_as_stepped(start, began + period, step, same, counter)
  reads_as_stepped(start, landed, step, same, counter)
  laps_add_up(start, began, period, landed, laps, step, same, counter)
}

// Where a hare stopped: the step of its state, the period or else 0, and the steps that it took.
// Those only go past `hare_at` if it took a shortcut.
spec data Stop { hare_at: Int, period: Int, steps_taken: Int }

spec fn no_lap(at: Int) -> Stop { Stop { hare_at: at, period: 0, steps_taken: at } }

spec fn has_loop<T>(start: T, shape: Cycle, step: fn(take T) -> T, same: fn(T, T) -> Bool) -> Bool {
  comes_back(start, shape.lead_in, shape.period, step, same)
}

// A sequence that begins further on has every loop that the whole one has.
proof fn loops_from_any_step<T>(
  start: T,
  from: Int,
  step: fn(take T) -> T,
  same: fn(T, T) -> Bool,
) {
  require from >= 0
  claim every shape: Cycle {
    if is_lawful(step, same) and has_loop(start, shape, step, same) {
      has_loop(state_at(start, from, step), shape, step, same)
    }
  } by {
    keeps_coming_back(start, shape.lead_in, shape.period, from + shape.lead_in, step, same)
    steps_add_up(start, from, shape.lead_in, step)
    steps_add_up(start, from, shape.lead_in + shape.period, step)
  }
}

// The hare has the state at that step. If it has a lap, that was closed by the last step it took.
spec fn stops_at<T, Measure>(
  hare: T,
  progress: Progress<Measure>,
  stop: Stop,
  start: T,
  step: fn(take T) -> T,
  same: fn(T, T) -> Bool,
  measure: fn(T, T) -> Measure,
) -> Bool {
  began = stop.steps_taken - stop.period
  progress.hare_at == stop.hare_at
    and progress.steps_taken == stop.steps_taken
    and (progress.lap?.period else 0) == stop.period
    and 0 <= began <= stop.hare_at <= stop.steps_taken
    and identical(hare, state_at(start, stop.hare_at, step))
    and if progress.lap is some(lap) {
      comes_back(start, began, stop.period, step, same)
        and identical(
          lap.measured,
          measure(state_at(start, began, step), state_at(start, stop.steps_taken, step)),
        )
    }
}

spec fn made_calls(steps: Int, most_comparisons: Int) -> Bool {
  call_step.calls.size == steps and call_same.calls.size <= most_comparisons
}

spec fn lap_end(shortcut: Shortcut) -> Int { shortcut.shape.lead_in + shortcut.shape.period }

spec fn shortcut_end(shortcut: Shortcut) -> Stop {
  Stop {
    hare_at: shortcut.shape.lead_in + shortcut.offset,
    period: shortcut.shape.period,
    steps_taken: lap_end(shortcut),
  }
}

// The hare took the shortcut, or came across a loop with a lap to spare.
spec fn ends_in_time(stop: Stop, shortcut: Shortcut) -> Bool {
  stop == shortcut_end(shortcut)
    or (stop.period > 0
      and stop.steps_taken == stop.hare_at
      and stop.hare_at + stop.period <= lap_end(shortcut))
}

// The hare got no further than a search that began `delay` steps late.
spec fn is_prompt(stop: Stop, shape: Cycle, delay: Int) -> Bool {
  if stop.period == 0 { return stop.steps_taken < delay + latest_meeting(shape) }
  stop.steps_taken <= delay + latest_meeting(shape)
    and (stop.steps_taken > stop.hare_at or stop.period <= shape.period)
}

// A shortcut has three legs, and each is at most twice as long as a search.
spec fn most_delay(shortcut: Shortcut?, shape: Cycle) -> Int {
  if shortcut is some(route) { min(lap_end(route), 6 * latest_meeting(shape)) } else { 0 }
}

// The rest of this file works out just how each call ends, with no counters. It follows the code,
// and is only here to show that a call with counters ends as the one without them does.

// The step where a search stops, and the period or else 0.
spec fn stop_of_search<T>(
  start: T,
  tortoise_at: Int,
  hare_at: Int,
  last: Int,
  step: fn(take T) -> T,
  same: fn(T, T) -> Bool,
) -> (Int, Int) {
  decreases last - hare_at

  if hare_at >= last { return (hare_at, 0) }
  gap = hare_at + 1 - tortoise_at
  if comes_back(start, tortoise_at, gap, step, same) { return (hare_at + 1, gap) }
  waits_at = if gap > tortoise_at { hare_at + 1 } else { tortoise_at }
  stop_of_search(start, waits_at, hare_at + 1, last, step, same)
}

// Where the walk that measures the lead-in stops, if it may go as far as `last`.
spec fn lead_in_end<T>(
  start: T,
  at: Int,
  period: Int,
  last: Int,
  step: fn(take T) -> T,
  same: fn(T, T) -> Bool,
) -> Int {
  decreases last - at

  if at >= last or comes_back(start, at, period, step, same) { return at }
  lead_in_end(start, at + 1, period, last, step, same)
}

// The lead-in and the period, or none if the limit is too low.
spec fn shape_found<T>(
  start: T,
  max_steps: Int,
  step: fn(take T) -> T,
  same: fn(T, T) -> Bool,
) -> (Int, Int)? {
  (at, period) = stop_of_search(start, 0, 0, max_steps, step, same)
  if period == 0 or at + period > max_steps { return none }
  lead_in = lead_in_end(start, 0, period, (max_steps - at - period) / 2, step, same)
  if comes_back(start, lead_in, period, step, same) { (lead_in, period) } else { none }
}

spec fn stop_of_search_from<T>(
  start: T,
  from: Int,
  last: Int,
  step: fn(take T) -> T,
  same: fn(T, T) -> Bool,
) -> Stop {
  (at, period) = stop_of_search(state_at(start, from, step), 0, 0, last - from, step, same)
  Stop { hare_at: from + at, period, steps_taken: from + at }
}

spec fn stop_of_leg<T>(
  start: T,
  from: Int,
  to: Int,
  last: Int,
  step: fn(take T) -> T,
  same: fn(T, T) -> Bool,
) -> Stop {
  stop = stop_of_search_from(start, from, min(from + (to - from) / 2, last), step, same)
  if stop.period > 0 { stop } else { no_lap(min(to, last)) }
}

spec fn stop_of_known_loop<T>(
  start: T,
  last: Int,
  shortcut: Shortcut,
  step: fn(take T) -> T,
  same: fn(T, T) -> Bool,
) -> Stop {
  entry = stop_of_leg(start, 0, shortcut.shape.lead_in, last, step, same)
  if entry.hare_at < shortcut.shape.lead_in { return entry }
  landing = stop_of_leg(start, entry.hare_at, entry.hare_at + shortcut.offset, last, step, same)
  if landing.hare_at < entry.hare_at + shortcut.offset { return landing }
  end = stop_of_leg(start, landing.hare_at, lap_end(shortcut), last, step, same)
  if end.hare_at < lap_end(shortcut) or not has_loop(start, shortcut.shape, step, same) {
    return end
  }

  shortcut_end(shortcut)
}

spec fn stop_of_reach_loop<T>(
  start: T,
  last: Int,
  shortcut: Shortcut?,
  step: fn(take T) -> T,
  same: fn(T, T) -> Bool,
) -> Stop {
  route = shortcut else return stop_of_search_from(start, 0, last, step, same)
  tried = stop_of_known_loop(start, last, route, step, same)
  if tried.period > 0 { tried } else { stop_of_search_from(start, tried.hare_at, last, step, same) }
}

spec fn shortcut_for(target: Int, known_loop: Cycle?) -> Shortcut? {
  shape = try known_loop
  if shape.lead_in + shape.period > min(target, no_limit) { return none }
  Shortcut { shape, offset: (target - shape.lead_in) % shape.period }
}

// The step whose state a jump returns, or none if the limit is too low.
spec fn landing_step<T>(
  start: T,
  target: Int,
  max_steps: Int,
  known_loop: Cycle?,
  step: fn(take T) -> T,
  same: fn(T, T) -> Bool,
) -> Int? {
  last = min(target, max_steps)
  shortcut = shortcut_for(target, known_loop)
  Stop { hare_at, period, steps_taken } = stop_of_reach_loop(start, last, shortcut, step, same)
  steps_left = if period > 0 { (target - hare_at) % period } else { target - hare_at }
  if steps_taken + steps_left <= max_steps { hare_at + steps_left } else { none }
}
