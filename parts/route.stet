// The way that a jump takes to its target. Each function calls the ones that are indented below it.
//
//   travel                  Reaches the loop, skips whole laps, and takes the steps that are left.
//     reach_loop            Gets the hare into a loop that's been seen to close.
//       try_known_loop      Runs a known lead-in and lap in three legs, to see if the lap closes.
//         run_leg           Runs one leg, and searches its first half in case the loop is shorter.
//       search_from_step    Searches on from there, or from the start if no loop is known.
//         search_for_loop   Brent's method itself, which is in search.stet.
//
// No step is taken beyond `last`, which is the target or the limit, whichever comes first. The
// functions that are `inline` would otherwise cost an unoptimized build time and stack.
part of cycle

// The laps that a jump left out, and what was measured of the one that it ran.
type Skipped<Laps, Measure> { laps: Laps, measured: Measure }

// Moves the hare from the start to a state that's the same as the target's. It returns none if it
// got there without seeing a loop.
inline fn travel<T: Copy, To: Target, Measure: Owned>(
  edit hare: T,
  target: To,
  step: pure fn(take T) -> T,
  same: pure fn(T, T) -> Bool,
  max_steps: Count,
  known_loop: Cycle?,
  measure: pure fn(T, T) -> Measure,
) -> Skipped<To.Laps, Measure>? fails GaveUp {
  spec start = old hare

  claim if succeeds and is_lawful(step, same) {
    same(hare, state_at(start, target.step_number(), step))
  }

  claim if is_lawful(step, same) and is_enough_with(known_loop, max_steps, start, step, same) {
    succeeds
  }

  near = target.near()
  farthest = near else no_limit
  (last, usable) = (min(farthest, max_steps), within_reach(known_loop, farthest))
  Progress { hare_at, steps_taken, lap } =
    reach_loop(edit hare, target, last, usable, step, same, measure)
  Lap { period, measured } = take lap else {
    if near != hare_at { fail GaveUp { max_steps } }
    return none
  }

  // Whole laps of the loop change nothing.
  Distance { laps, steps_left } = target.distance_from(hare_at, period)
  proof {
    steps_add_up(start, hare_at, steps_left, step)
    if is_lawful(step, same) {
      keeps_coming_back(start, steps_taken - period, period, hare_at, step, same)
      laps_change_nothing(start, hare_at, period, target.step_number() - hare_at, step, same)
    }
  }

  prove steps_taken == hare_at or steps_left == 0

  // This is where the bounds on a jump's steps come together.
  prove every shape: Cycle {
    if is_lawful(step, same) and has_loop(start, shape, step, same) {
      steps_taken + steps_left <= most_delay(usable, shape) + 4 * length(shape)
    }
  } by {
    bounds_add_up(shape)
  }

  if steps_left > max_steps - steps_taken { fail GaveUp { max_steps } }
  call_step_times(edit hare, steps_left, step)
  Skipped { laps, measured }
}

// A known loop is only of use if its first lap ends by the step `target`. The limit has no say in
// that, or else raising it could make a jump take a longer way and give up.
inline fn within_reach(known_loop: Cycle?, target: Count) -> Cycle? {
  Cycle { lead_in, period } = try known_loop
  if period <= target - lead_in { known_loop } else { none }
}

// Runs the hare until it's in a loop that has been seen to close, or has reached the step `last`.
inline fn reach_loop<T: Copy, To: Target, Measure: Owned>(
  edit hare: T,
  target: To,
  last: Count,
  known_loop: Cycle?,
  step: pure fn(take T) -> T,
  same: pure fn(T, T) -> Bool,
  measure: pure fn(T, T) -> Measure,
) -> Progress<Measure> {
  spec start = old hare
  spec target_at = target.step_number()
  spec stop = stop_of_reach_loop(start, target_at, last, known_loop, step, same)

  proved require if known_loop is some(known) { length(known) <= min(target_at, no_limit) }
  claim stops_at(hare, result, stop, start, step, same, measure)
  claim if succeeds { made_calls(stop.steps_taken, stop.steps_taken) } except [step, same, measure]
  claim stop.steps_taken <= last and (stop.period > 0 or stop.hare_at == last)
  claim stop.steps_taken == stop.hare_at
    or (known_loop is some(known) and stop == lap_closed(known, landing_in(known, target_at)))

  // A loop that the sequence has leads to the target by the end of its first lap.
  claim if known_loop is some(known) and has_loop(start, known, step, same) {
    ends_in_time(stop, known, landing_in(known, target_at))
      or (stop.period == 0 and last < length(known))
  }

  // No known loop, right or wrong, delays a search for long.
  claim every shape: Cycle {
    if is_lawful(step, same) and has_loop(start, shape, step, same) {
      is_prompt(stop, shape, most_delay(known_loop, shape))
    }
  }

  var from = 0
  if known_loop is some(known) {
    landing_at = known.lead_in + target.distance_from(known.lead_in, known.period).steps_left
    tried = try_known_loop(edit hare, known, landing_at, last, step, same, measure)
    if tried.lap is not none { return tried }

    // The known loop was wrong, or there are no steps left. Searching on from here takes no step
    // twice, so a limit of `target` is still enough.
    from = tried.hare_at
  }

  proof loops_from_any_step(start, from, step, same)

  // Both ways share this call. With one for each, `jump_big` is too large for an optimized build to
  // inline, and then takes stack for more states.
  search_from_step(edit hare, from, last, step, same, measure)
}

// Runs the hare through a known lead-in and lap. If the lap closes, the hare is put back at
// `landing_at`, the step in it whose state is the same as the target's. The whole lap is run even
// so, because only its end can show that the loop is real, and what a lap gains.
fn try_known_loop<T: Copy, Measure: Owned>(
  edit hare: T,
  known_loop: Cycle,
  landing_at: Count,
  last: Count,
  step: pure fn(take T) -> T,
  same: pure fn(T, T) -> Bool,
  measure: pure fn(T, T) -> Measure,
) -> Progress<Measure> {
  proved require known_loop.lead_in <= landing_at < length(known_loop) <= no_limit
  spec start = old hare
  spec stop = stop_of_known_loop(start, known_loop, landing_at, last, step, same)

  claim stops_at(hare, result, stop, start, step, same, measure)
  claim if succeeds { made_calls(stop.steps_taken, stop.steps_taken) } except [step, same, measure]
  claim stop.steps_taken <= last
  claim ends_in_time(stop, known_loop, landing_at)
    or (stop == no_lap(last) and last < length(known_loop))
    or (stop == no_lap(length(known_loop)) and not has_loop(start, known_loop, step, same))
  claim every shape: Cycle {
    if is_lawful(step, same) and has_loop(start, shape, step, same) {
      stop.steps_taken <= longest_trial(shape)
        and (stop.steps_taken > stop.hare_at or stop.period <= shape.period)
    }
  }

  // The legs end where the loop begins, where the jump will land, and where the lap should close.
  Cycle { lead_in, period } = known_loop
  end_at = lead_in + period
  proof {
    loops_from_any_step(start, lead_in, step, same)
    loops_from_any_step(start, landing_at, step, same)
  }

  // A leg only ends short if it has found the real loop, or has no steps left.
  entry = run_leg(edit hare, 0, lead_in, last, step, same, measure)
  if entry.hare_at < lead_in { return entry }

  // The hare waits here while copies of it run on. If it ran on itself, and left a copy that's only
  // read, an optimized build could move that copy's Box to the stack, however large it is.
  var landing_state = copy hare
  landing = run_leg(edit landing_state, lead_in, landing_at, last, step, same, measure)
  if landing.hare_at < landing_at {
    hare = landing_state
    return landing
  }

  var end_state = copy landing_state
  end = run_leg(edit end_state, landing_at, end_at, last, step, same, measure)
  if end.hare_at < end_at or not call_same(hare, end_state, same) {
    hare = end_state
    return end
  }

  lap = Lap { period, measured: measure(hare, end_state) }
  hare = landing_state
  Progress { hare_at: landing_at, steps_taken: end_at, lap }
}

// Runs the hare from the step `from` to the step `to`, but not past `last`. A known loop may be far
// longer than the real one, so this stops early if it comes across that. It only looks in the first
// half of the way, which leaves room to go round to the target without passing `to`.
fn run_leg<T: Copy, Measure: Owned>(
  edit hare: T,
  from: Count,
  to: Count,
  last: Count,
  step: pure fn(take T) -> T,
  same: pure fn(T, T) -> Bool,
  measure: pure fn(T, T) -> Measure,
) -> Progress<Measure> {
  proved require from <= min(to, last)
  claim if succeeds {
    made_calls(result.steps_taken - from, min(result.steps_taken - from, (to - from) / 2))
  } except [step, same, measure]

  claim from <= result.hare_at <= last
  claim if result.lap is some(lap) {
    result.hare_at + lap.period <= to
  } else {
    result.hare_at == min(to, last)
  }

  claim every start: T {
    if identical(old hare, state_at(start, from, step)) {
      stop = stop_of_leg(start, from, to, last, step, same)
      stops_at(hare, result, stop, start, step, same, measure)
    }
  }

  claim every shape: Cycle {
    if is_lawful(step, same) and has_loop(old hare, shape, step, same) {
      result.hare_at - from <= longest_leg(shape) and (result.lap?.period else 0) <= shape.period
    }
  }

  searched =
    search_from_step(edit hare, from, min(from + (to - from) / 2, last), step, same, measure)
  if searched.lap is not none { return searched }

  at = min(to, last)
  prove every start: T {
    identical(
      state_at(state_at(start, searched.hare_at, step), at - searched.hare_at, step),
      state_at(start, at, step),
    )
  } by {
    steps_add_up(start, searched.hare_at, at - searched.hare_at, step)
  }

  call_step_times(edit hare, at - searched.hare_at, step)
  Progress { hare_at: at, steps_taken: at, lap: none }
}

// The same as `search_for_loop`, but the hare begins at step `from`. The two are apart because
// carrying `from` through that loop slows it down.
inline fn search_from_step<T: Copy, Measure: Owned>(
  edit hare: T,
  from: Count,
  last: Count,
  step: pure fn(take T) -> T,
  same: pure fn(T, T) -> Bool,
  measure: pure fn(T, T) -> Measure,
) -> Progress<Measure> {
  proved require from <= last
  spec period = result.lap?.period else 0

  claim if succeeds {
    made_calls(result.steps_taken - from, result.steps_taken - from)
  } except [step, same, measure]

  claim result.steps_taken == result.hare_at
  claim from + period <= result.hare_at <= last and (period > 0 or result.hare_at == last)
  claim every start: T {
    if identical(old hare, state_at(start, from, step)) {
      stop = stop_of_search_from(start, from, last, step, same)
      stops_at(hare, result, stop, start, step, same, measure)
    }
  }

  claim every shape: Cycle {
    if is_lawful(step, same) and has_loop(old hare, shape, step, same) {
      is_prompt(as_stop(result), shape, from)
    }
  }

  Progress { hare_at: at, lap, .. } = search_for_loop(edit hare, last - from, step, same, measure)
  prove every start: T {
    every more in 0..=at {
      identical(
        state_at(state_at(start, from, step), more, step),
        state_at(start, from + more, step),
      )
    }
  } by {
    steps_add_up(start, from, more, step)
  }

  Progress { hare_at: from + at, steps_taken: from + at, lap }
}
