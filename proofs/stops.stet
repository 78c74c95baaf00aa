// Works out just where each stage of a call stops, with no counters. It follows the code, and is
// here to show that a call with counters ends as the one without them does.
part of cycle

// Where a hare stopped: the step of its state, the period or else 0, and the steps that it took.
// Those only go past `hare_at` if a known loop closed.
spec data Stop { hare_at: Int, period: Int, steps_taken: Int }

spec fn as_stop<Measure>(progress: Progress<Measure>) -> Stop {
  Stop {
    hare_at: progress.hare_at,
    period: progress.lap?.period else 0,
    steps_taken: progress.steps_taken,
  }
}

spec fn no_lap(at: Int) -> Stop { Stop { hare_at: at, period: 0, steps_taken: at } }

// The hare has the state at that step. If it has a lap, that was closed by the last step it took.
spec fn stops_at<T, Measure>(
  hare: T,
  progress: Progress<Measure>,
  stop: Stop,
  start: T,
  step: fn(take T) -> T,
  same: fn(T, T) -> Bool,
  measure: fn(T, T) -> Measure,
) -> Bool {
  began = stop.steps_taken - stop.period
  as_stop(progress) == stop
    and 0 <= began <= stop.hare_at <= stop.steps_taken
    and identical(hare, state_at(start, stop.hare_at, step))
    and if progress.lap is some(lap) {
      comes_back(start, began, stop.period, step, same)
        and identical(
          lap.measured,
          measure(state_at(start, began, step), state_at(start, stop.steps_taken, step)),
        )
    }
}

spec fn stop_of_search<T>(
  start: T,
  tortoise_at: Int,
  hare_at: Int,
  last: Int,
  step: fn(take T) -> T,
  same: fn(T, T) -> Bool,
) -> Stop {
  decreases last - hare_at

  if hare_at >= last { return no_lap(hare_at) }
  gap = hare_at + 1 - tortoise_at
  if comes_back(start, tortoise_at, gap, step, same) {
    return Stop { hare_at: hare_at + 1, period: gap, steps_taken: hare_at + 1 }
  }

  waits_at = if gap > tortoise_at { hare_at + 1 } else { tortoise_at }
  stop_of_search(start, waits_at, hare_at + 1, last, step, same)
}

// Where the walk that measures the lead-in stops, if it may go as far as `last`.
spec fn lead_in_end<T>(
  start: T,
  at: Int,
  period: Int,
  last: Int,
  step: fn(take T) -> T,
  same: fn(T, T) -> Bool,
) -> Int {
  decreases last - at

  if at >= last or comes_back(start, at, period, step, same) { return at }
  lead_in_end(start, at + 1, period, last, step, same)
}

// The lead-in and the period, or none if the limit is too low.
spec fn shape_found<T>(
  start: T,
  max_steps: Int,
  step: fn(take T) -> T,
  same: fn(T, T) -> Bool,
) -> (Int, Int)? {
  Stop { period, steps_taken, .. } = stop_of_search(start, 0, 0, max_steps, step, same)
  if period == 0 or steps_taken + period > max_steps { return none }
  lead_in = lead_in_end(start, 0, period, (max_steps - steps_taken - period) / 2, step, same)
  if comes_back(start, lead_in, period, step, same) { (lead_in, period) } else { none }
}

spec fn stop_of_search_from<T>(
  start: T,
  from: Int,
  last: Int,
  step: fn(take T) -> T,
  same: fn(T, T) -> Bool,
) -> Stop {
  stop = stop_of_search(state_at(start, from, step), 0, 0, last - from, step, same)
  Stop { ..stop, hare_at: from + stop.hare_at, steps_taken: from + stop.hare_at }
}

spec fn stop_of_leg<T>(
  start: T,
  from: Int,
  to: Int,
  last: Int,
  step: fn(take T) -> T,
  same: fn(T, T) -> Bool,
) -> Stop {
  stop = stop_of_search_from(start, from, min(from + (to - from) / 2, last), step, same)
  if stop.period > 0 { stop } else { no_lap(min(to, last)) }
}

// The step in a known loop's first lap that's a whole number of laps short of the target.
spec fn landing_in(known_loop: Cycle, target: Int) -> Int {
  known_loop.lead_in + (target - known_loop.lead_in) % known_loop.period
}

// Where the hare stops if a known loop's lap closes.
spec fn lap_closed(known_loop: Cycle, landing_at: Int) -> Stop {
  Stop { hare_at: landing_at, period: known_loop.period, steps_taken: length(known_loop) }
}

spec fn stop_of_known_loop<T>(
  start: T,
  known_loop: Cycle,
  landing_at: Int,
  last: Int,
  step: fn(take T) -> T,
  same: fn(T, T) -> Bool,
) -> Stop {
  entry = stop_of_leg(start, 0, known_loop.lead_in, last, step, same)
  if entry.hare_at < known_loop.lead_in { return entry }
  landing = stop_of_leg(start, entry.hare_at, landing_at, last, step, same)
  if landing.hare_at < landing_at { return landing }
  end = stop_of_leg(start, landing.hare_at, length(known_loop), last, step, same)
  if end.hare_at < length(known_loop) or not has_loop(start, known_loop, step, same) { return end }
  lap_closed(known_loop, landing_at)
}

spec fn usable_loop(known_loop: Cycle?, target: Int) -> Cycle? {
  if length(try known_loop) <= min(target, no_limit) { known_loop } else { none }
}

spec fn stop_of_reach_loop<T>(
  start: T,
  target: Int,
  last: Int,
  known_loop: Cycle?,
  step: fn(take T) -> T,
  same: fn(T, T) -> Bool,
) -> Stop {
  known = known_loop else return stop_of_search_from(start, 0, last, step, same)
  tried = stop_of_known_loop(start, known, landing_in(known, target), last, step, same)
  if tried.period > 0 { tried } else { stop_of_search_from(start, tried.hare_at, last, step, same) }
}

// Where a jump's hare stops, before any lap is skipped.
spec fn stop_of_jump<T>(
  start: T,
  target: Int,
  max_steps: Int,
  known_loop: Cycle?,
  step: fn(take T) -> T,
  same: fn(T, T) -> Bool,
) -> Stop {
  usable = usable_loop(known_loop, target)
  stop_of_reach_loop(start, target, min(target, max_steps), usable, step, same)
}

spec fn steps_left_from(stop: Stop, target: Int) -> Int {
  if stop.period > 0 { (target - stop.hare_at) % stop.period } else { target - stop.hare_at }
}

spec fn landed_at(stop: Stop, target: Int) -> Int { stop.hare_at + steps_left_from(stop, target) }

spec fn steps_in_all(stop: Stop, target: Int) -> Int {
  stop.steps_taken + steps_left_from(stop, target)
}

// The step whose state a jump returns, or none if the limit is too low.
spec fn landing_step<T>(
  start: T,
  target: Int,
  max_steps: Int,
  known_loop: Cycle?,
  step: fn(take T) -> T,
  same: fn(T, T) -> Bool,
) -> Int? {
  stop = stop_of_jump(start, target, max_steps, known_loop, step, same)
  if steps_in_all(stop, target) > max_steps { return none }
  landed_at(stop, target)
}
