// Facts about a sequence that the package's proofs need.
part of cycle

// Walking on from one step is the same as walking further from the start.
proof fn steps_add_up<T>(start: T, at: Int, more: Int, step: fn(take T) -> T) {
  require at >= 0, more >= 0
  claim identical(state_at(state_at(start, at, step), more, step), state_at(start, at + more, step))

  if more > 0 { steps_add_up(start, at, more - 1, step) }
}

// Once a state comes back after `gap` steps, so does every later one.
proof fn keeps_coming_back<T>(
  start: T,
  at: Int,
  gap: Int,
  later: Int,
  step: fn(take T) -> T,
  same: fn(T, T) -> Bool,
) {
  require is_lawful(step, same), 0 <= at <= later, gap >= 0
  require comes_back(start, at, gap, step, same)
  decreases later - at
  claim comes_back(start, later, gap, step, same)

  if at < later { keeps_coming_back(start, at, gap, later - 1, step, same) }
}

// All the states in the loop come back after the same gaps.
proof fn shares_gaps<T>(
  start: T,
  at: Int,
  gap: Int,
  other_at: Int,
  other_gap: Int,
  step: fn(take T) -> T,
  same: fn(T, T) -> Bool,
) {
  require is_lawful(step, same), at >= 0, gap >= 1, other_at >= 0, other_gap >= 0
  require comes_back(start, at, gap, step, same), comes_back(start, other_at, other_gap, step, same)
  decreases max(other_at - at, 0)
  claim comes_back(start, at, other_gap, step, same)

  if other_at <= at {
    // The other gap carries forward to this state.
    keeps_coming_back(start, other_at, other_gap, at, step, same)
  } else {
    // This state is the same as the one a lap later, which is nearer to the other.
    keeps_coming_back(start, at, gap, at + gap, step, same)
    keeps_coming_back(start, at, gap, at + other_gap, step, same)
    shares_gaps(start, at + gap, gap, other_at, other_gap, step, same)
  }
}

// Leaving out whole laps of the loop doesn't change where a walk ends.
proof fn laps_change_nothing<T>(
  start: T,
  at: Int,
  lap: Int,
  distance: Int,
  step: fn(take T) -> T,
  same: fn(T, T) -> Bool,
) {
  require is_lawful(step, same), at >= 0, lap >= 1, distance >= 0
  require comes_back(start, at, lap, step, same)
  decreases distance
  claim same(state_at(start, at + distance % lap, step), state_at(start, at + distance, step))

  if distance >= lap {
    laps_change_nothing(start, at, lap, distance - lap, step, same)
    keeps_coming_back(start, at, lap, at + distance - lap, step, same)
  }
}

// The first gap after which some state comes back is the period, and every state in the loop has
// it.
proof fn first_gap_is_least<T>(
  start: T,
  at: Int,
  gap: Int,
  step: fn(take T) -> T,
  same: fn(T, T) -> Bool,
) {
  require is_lawful(step, same), at >= 0, gap >= 1, comes_back(start, at, gap, step, same)
  require every sooner in 1..gap { not comes_back(start, at, sooner, step, same) }
  claim every shape: Cycle {
    if comes_back(start, shape.lead_in, shape.period, step, same) {
      gap <= shape.period and comes_back(start, shape.lead_in, gap, step, same)
    }
  } by {
    shares_gaps(start, shape.lead_in, shape.period, at, gap, step, same)

    // The state at `at` also comes back after `shape.period`, so that can't be less than `gap`.
    shares_gaps(start, at, gap, shape.lead_in, shape.period, step, same)
  }
}

// The last step at which the hare can meet the tortoise. The tortoise only moves on from a step t
// that's before the loop, or whose wait of t + 1 steps is shorter than a period, and it moves to
// 2t + 1.
spec fn latest_meeting(shape: Cycle) -> Int {
  2 * max(shape.lead_in, shape.period - 1) + shape.period
}

// States that are the same were first seen at the same step.
proof fn shares_first_sight<T>(
  start: T,
  from: Int,
  at: Int,
  later: Int,
  step: fn(take T) -> T,
  same: fn(T, T) -> Bool,
) {
  require is_lawful(step, same), 0 <= from <= at <= later
  require same(state_at(start, at, step), state_at(start, later, step))
  decreases at - from
  claim first_seen(start, from, at, step, same) == first_seen(start, from, later, step, same)
  claim from <= first_seen(start, from, at, step, same) <= at
  claim same(
    state_at(start, first_seen(start, from, at, step, same), step),
    state_at(start, at, step),
  )

  if from < at { shares_first_sight(start, from + 1, at, later, step, same) }
}

// For as long as a counter keeps to its rule, `reading_at` is what it really reads.
proof fn reads_as_stepped<T>(
  start: T,
  at: Int,
  step: fn(take T) -> T,
  same: fn(T, T) -> Bool,
  counter: Counter<T>,
) {
  require is_lawful(step, same), at >= 0, gains_alike(start, at, step, same, counter)
  claim reading_at(start, at, step, same, counter) == counter(state_at(start, at, step))

  if at > 0 {
    reads_as_stepped(start, at - 1, step, same, counter)
    shares_first_sight(start, 0, at - 1, at - 1, step, same)
  }
}

spec fn lap_gain<T>(
  start: T,
  at: Int,
  lap: Int,
  step: fn(take T) -> T,
  same: fn(T, T) -> Bool,
  counter: Counter<T>,
) -> Int {
  reading_at(start, at + lap, step, same, counter) - reading_at(start, at, step, same, counter)
}

// A lap gains the same wherever it begins. Moving it on by a step drops one gain and adds its like.
proof fn laps_gain_alike<T>(
  start: T,
  at: Int,
  lap: Int,
  later: Int,
  step: fn(take T) -> T,
  same: fn(T, T) -> Bool,
  counter: Counter<T>,
) {
  require is_lawful(step, same), 0 <= at <= later, lap >= 1
  require comes_back(start, at, lap, step, same)
  decreases later - at
  claim lap_gain(start, later, lap, step, same, counter)
    == lap_gain(start, at, lap, step, same, counter)

  if at < later {
    laps_gain_alike(start, at, lap, later - 1, step, same, counter)
    keeps_coming_back(start, at, lap, later - 1, step, same)
    shares_first_sight(start, 0, later - 1, later - 1 + lap, step, same)
  }
}

// The same, of the counter's own readings.
proof fn laps_read_alike<T>(
  start: T,
  at: Int,
  lap: Int,
  later: Int,
  step: fn(take T) -> T,
  same: fn(T, T) -> Bool,
  counter: Counter<T>,
) {
  require is_lawful(step, same), 0 <= at <= later, lap >= 1
  require comes_back(start, at, lap, step, same),
    gains_alike(start, later + lap, step, same, counter)
  decreases later - at
  claim counter(state_at(start, later + lap, step)) - counter(state_at(start, later, step))
    == counter(state_at(start, at + lap, step)) - counter(state_at(start, at, step))

  if at < later {
    laps_read_alike(start, at, lap, later - 1, step, same, counter)
    keeps_coming_back(start, at, lap, later - 1, step, same)
  }
}

// Whole laps add that many times the gain of one.
proof fn laps_add_up<T>(
  start: T,
  at: Int,
  lap: Int,
  later: Int,
  laps: Int,
  step: fn(take T) -> T,
  same: fn(T, T) -> Bool,
  counter: Counter<T>,
) {
  require is_lawful(step, same), 0 <= at <= later, lap >= 1, laps >= 0
  require comes_back(start, at, lap, step, same)
  decreases laps
  claim reading_at(start, later + laps * lap, step, same, counter)
    == reading_at(start, later, step, same, counter)
      + laps * lap_gain(start, at, lap, step, same, counter)

  if laps > 0 {
    laps_add_up(start, at, lap, later, laps - 1, step, same, counter)
    laps_gain_alike(start, at, lap, later + (laps - 1) * lap, step, same, counter)
  }
}

// What a counter gained in the lap that closed at `stop`.
spec fn closed_lap_gain<T>(
  start: T,
  stop: Stop,
  step: fn(take T) -> T,
  counter: Counter<T>,
) -> Int {
  counter(state_at(start, stop.steps_taken, step))
    - counter(state_at(start, stop.steps_taken - stop.period, step))
}

// The reading that a jump works out once its hare is at `stop`. That's what the counter reads where
// the jump lands, and the gain of the lap that closed for each lap that's skipped.
spec fn reading_by_laps<T>(
  start: T,
  target: Int,
  stop: Stop,
  step: fn(take T) -> T,
  counter: Counter<T>,
) -> Int {
  landed = counter(state_at(start, landed_at(stop, target), step))
  if stop.period <= 0 { return landed }
  landed + (target - stop.hare_at) / stop.period * closed_lap_gain(start, stop, step, counter)
}

// Every lap that a jump skips would have changed a counter as much as the one that it ran.
proof fn skipped_laps_add_up<T>(
  start: T,
  target: Int,
  stop: Stop,
  step: fn(take T) -> T,
  same: fn(T, T) -> Bool,
  counter: Counter<T>,
) {
  spec began = stop.steps_taken - stop.period
  spec landed = landed_at(stop, target)

  require is_lawful(step, same), 0 <= began <= stop.hare_at <= stop.steps_taken <= target
  require if stop.period > 0 { comes_back(start, began, stop.period, step, same) }
  require gains_alike(start, steps_in_all(stop, target), step, same, counter)

  claim reading_by_laps(start, target, stop, step, counter)
    == reading_at(start, target, step, same, counter)

  reads_as_stepped(start, began, step, same, counter)
  reads_as_stepped(start, stop.steps_taken, step, same, counter)
  reads_as_stepped(start, landed, step, same, counter)
  if stop.period > 0 {
    laps = (target - stop.hare_at) / stop.period
    prove target == landed + laps * stop.period
    laps_add_up(start, began, stop.period, landed, laps, step, same, counter)
  }
}

// Where a hare stopped: the step of its state, the period or else 0, and the steps that it took.
// Those only go past `hare_at` if a known loop closed.
spec data Stop { hare_at: Int, period: Int, steps_taken: Int }

spec fn no_lap(at: Int) -> Stop { Stop { hare_at: at, period: 0, steps_taken: at } }

spec fn has_loop<T>(start: T, shape: Cycle, step: fn(take T) -> T, same: fn(T, T) -> Bool) -> Bool {
  comes_back(start, shape.lead_in, shape.period, step, same)
}

// A sequence that begins further on has every loop that the whole one has.
proof fn loops_from_any_step<T>(
  start: T,
  from: Int,
  step: fn(take T) -> T,
  same: fn(T, T) -> Bool,
) {
  require from >= 0
  claim every shape: Cycle {
    if is_lawful(step, same) and has_loop(start, shape, step, same) {
      has_loop(state_at(start, from, step), shape, step, same)
    }
  } by {
    keeps_coming_back(start, shape.lead_in, shape.period, from + shape.lead_in, step, same)
    steps_add_up(start, from, shape.lead_in, step)
    steps_add_up(start, from, shape.lead_in + shape.period, step)
  }
}

// The hare has the state at that step. If it has a lap, that was closed by the last step it took.
spec fn stops_at<T, Measure>(
  hare: T,
  progress: Progress<Measure>,
  stop: Stop,
  start: T,
  step: fn(take T) -> T,
  same: fn(T, T) -> Bool,
  measure: fn(T, T) -> Measure,
) -> Bool {
  began = stop.steps_taken - stop.period
  progress.hare_at == stop.hare_at
    and progress.steps_taken == stop.steps_taken
    and (progress.lap?.period else 0) == stop.period
    and 0 <= began <= stop.hare_at <= stop.steps_taken
    and identical(hare, state_at(start, stop.hare_at, step))
    and if progress.lap is some(lap) {
      comes_back(start, began, stop.period, step, same)
        and identical(
          lap.measured,
          measure(state_at(start, began, step), state_at(start, stop.steps_taken, step)),
        )
    }
}

spec fn made_calls(steps: Int, most_comparisons: Int) -> Bool {
  call_step.calls.size == steps and call_same.calls.size <= most_comparisons
}

spec fn length(shape: Cycle) -> Int { shape.lead_in + shape.period }

// The step in a known loop's first lap that's a whole number of laps short of the target.
spec fn landing_in(known_loop: Cycle, target: Int) -> Int {
  known_loop.lead_in + (target - known_loop.lead_in) % known_loop.period
}

// Where the hare stops if a known loop's lap closes.
spec fn lap_closed(known_loop: Cycle, landing_at: Int) -> Stop {
  Stop { hare_at: landing_at, period: known_loop.period, steps_taken: length(known_loop) }
}

// The known loop's lap closed, or the hare came across a loop with a lap to spare.
spec fn ends_in_time(stop: Stop, known_loop: Cycle, landing_at: Int) -> Bool {
  stop == lap_closed(known_loop, landing_at)
    or (stop.period > 0
      and stop.steps_taken == stop.hare_at
      and stop.hare_at + stop.period <= length(known_loop))
}

// The hare got no further than a search that began `delay` steps late.
spec fn is_prompt(stop: Stop, shape: Cycle, delay: Int) -> Bool {
  if stop.period == 0 { return stop.steps_taken < delay + latest_meeting(shape) }
  stop.steps_taken <= delay + latest_meeting(shape)
    and (stop.steps_taken > stop.hare_at or stop.period <= shape.period)
}

// A known loop has three legs, and each is at most twice as long as a search.
spec fn most_delay(known_loop: Cycle?, shape: Cycle) -> Int {
  if known_loop is some(known) { min(length(known), 6 * latest_meeting(shape)) } else { 0 }
}

// The rest of this file works out just how each call ends, with no counters. It follows the code,
// and is only here to show that a call with counters ends as the one without them does.

// The step where a search stops, and the period or else 0.
spec fn stop_of_search<T>(
  start: T,
  tortoise_at: Int,
  hare_at: Int,
  last: Int,
  step: fn(take T) -> T,
  same: fn(T, T) -> Bool,
) -> (Int, Int) {
  decreases last - hare_at

  if hare_at >= last { return (hare_at, 0) }
  gap = hare_at + 1 - tortoise_at
  if comes_back(start, tortoise_at, gap, step, same) { return (hare_at + 1, gap) }
  waits_at = if gap > tortoise_at { hare_at + 1 } else { tortoise_at }
  stop_of_search(start, waits_at, hare_at + 1, last, step, same)
}

// Where the walk that measures the lead-in stops, if it may go as far as `last`.
spec fn lead_in_end<T>(
  start: T,
  at: Int,
  period: Int,
  last: Int,
  step: fn(take T) -> T,
  same: fn(T, T) -> Bool,
) -> Int {
  decreases last - at

  if at >= last or comes_back(start, at, period, step, same) { return at }
  lead_in_end(start, at + 1, period, last, step, same)
}

// The lead-in and the period, or none if the limit is too low.
spec fn shape_found<T>(
  start: T,
  max_steps: Int,
  step: fn(take T) -> T,
  same: fn(T, T) -> Bool,
) -> (Int, Int)? {
  (at, period) = stop_of_search(start, 0, 0, max_steps, step, same)
  if period == 0 or at + period > max_steps { return none }
  lead_in = lead_in_end(start, 0, period, (max_steps - at - period) / 2, step, same)
  if comes_back(start, lead_in, period, step, same) { (lead_in, period) } else { none }
}

spec fn stop_of_search_from<T>(
  start: T,
  from: Int,
  last: Int,
  step: fn(take T) -> T,
  same: fn(T, T) -> Bool,
) -> Stop {
  (at, period) = stop_of_search(state_at(start, from, step), 0, 0, last - from, step, same)
  Stop { hare_at: from + at, period, steps_taken: from + at }
}

spec fn stop_of_leg<T>(
  start: T,
  from: Int,
  to: Int,
  last: Int,
  step: fn(take T) -> T,
  same: fn(T, T) -> Bool,
) -> Stop {
  stop = stop_of_search_from(start, from, min(from + (to - from) / 2, last), step, same)
  if stop.period > 0 { stop } else { no_lap(min(to, last)) }
}

spec fn stop_of_known_loop<T>(
  start: T,
  known_loop: Cycle,
  landing_at: Int,
  last: Int,
  step: fn(take T) -> T,
  same: fn(T, T) -> Bool,
) -> Stop {
  entry = stop_of_leg(start, 0, known_loop.lead_in, last, step, same)
  if entry.hare_at < known_loop.lead_in { return entry }
  landing = stop_of_leg(start, entry.hare_at, landing_at, last, step, same)
  if landing.hare_at < landing_at { return landing }
  end = stop_of_leg(start, landing.hare_at, length(known_loop), last, step, same)
  if end.hare_at < length(known_loop) or not has_loop(start, known_loop, step, same) { return end }
  lap_closed(known_loop, landing_at)
}

spec fn usable_loop(known_loop: Cycle?, target: Int) -> Cycle? {
  if length(try known_loop) <= min(target, no_limit) { known_loop } else { none }
}

spec fn stop_of_reach_loop<T>(
  start: T,
  target: Int,
  last: Int,
  known_loop: Cycle?,
  step: fn(take T) -> T,
  same: fn(T, T) -> Bool,
) -> Stop {
  known = known_loop else return stop_of_search_from(start, 0, last, step, same)
  tried = stop_of_known_loop(start, known, landing_in(known, target), last, step, same)
  if tried.period > 0 { tried } else { stop_of_search_from(start, tried.hare_at, last, step, same) }
}

// Where a jump's hare stops, before any lap is skipped.
spec fn stop_of_jump<T>(
  start: T,
  target: Int,
  max_steps: Int,
  known_loop: Cycle?,
  step: fn(take T) -> T,
  same: fn(T, T) -> Bool,
) -> Stop {
  usable = usable_loop(known_loop, target)
  stop_of_reach_loop(start, target, min(target, max_steps), usable, step, same)
}

spec fn steps_left_from(stop: Stop, target: Int) -> Int {
  if stop.period > 0 { (target - stop.hare_at) % stop.period } else { target - stop.hare_at }
}

spec fn landed_at(stop: Stop, target: Int) -> Int { stop.hare_at + steps_left_from(stop, target) }

spec fn steps_in_all(stop: Stop, target: Int) -> Int {
  stop.steps_taken + steps_left_from(stop, target)
}

// The step whose state a jump returns, or none if the limit is too low.
spec fn landing_step<T>(
  start: T,
  target: Int,
  max_steps: Int,
  known_loop: Cycle?,
  step: fn(take T) -> T,
  same: fn(T, T) -> Bool,
) -> Int? {
  stop = stop_of_jump(start, target, max_steps, known_loop, step, same)
  if steps_in_all(stop, target) > max_steps { return none }
  landed_at(stop, target)
}
