// The way that a jump takes to its target. Each function here calls the ones indented below it.
//
//   reach_loop              Gets the hare into a loop that's been seen to close.
//     try_known_loop        Runs a known lead-in and lap, in three legs, to see if the lap closes.
//       run_leg             Runs one leg, and watches for a shorter loop on the way.
//         search_from_step
//     search_for_loop       Brent's method, for a jump with no known loop. It's in search.stet.
//     search_from_step      Brent's method from a later step, if the known loop was wrong.
//
// None of them takes a step beyond `last`, which is the target or the limit, whichever is first.
part of cycle

// A known loop, and how far round it the target is.
type Shortcut { shape: Cycle, offset: Count } where offset < shape.period

// A known loop is only of use if its first lap ends by the step `target`. The limit has no say in
// that, or else raising it could make a jump take a longer way and give up.
fn within_reach(known_loop: Cycle?, target: Count) -> Cycle? {
  shape = try known_loop
  if shape.period <= target - shape.lead_in { shape } else { none }
}

fn shortcut_to(target: Count, known_loop: Cycle?) -> Shortcut? {
  claim result == shortcut_for(target, known_loop)

  shape = try within_reach(known_loop, target)
  Shortcut { shape, offset: (target - shape.lead_in) % shape.period }
}

fn shortcut_to_big(target: Nat, known_loop: Cycle?) -> Shortcut? {
  claim result == shortcut_for(target.value(), known_loop)

  shape = try within_reach(known_loop, to_count(target) else no_limit)
  Shortcut { shape, offset: distance_in_laps(shape.lead_in, target, shape.period).steps_left }
}

// Runs the hare as `search_for_loop` does, but tries the known loop first.
fn reach_loop<T: Copy, Measure: Owned>(
  edit hare: T,
  last: Count,
  shortcut: Shortcut?,
  step: pure fn(take T) -> T,
  same: pure fn(T, T) -> Bool,
  measure: pure fn(T, T) -> Measure,
) -> Progress<Measure> {
  proved require if shortcut is some(route) { lap_end(route) <= no_limit }
  spec start = old hare
  spec stop = stop_of_reach_loop(start, last, shortcut, step, same)

  claim stops_at(hare, result, stop, start, step, same, measure)
  claim if succeeds { made_calls(result.steps_taken, result.steps_taken) } except [
    step,
    same,
    measure,
  ]
  claim stop.steps_taken <= last and (stop.period > 0 or stop.hare_at == last)
  claim stop.steps_taken == stop.hare_at
    or (shortcut is some(route) and stop == shortcut_end(route))

  // A loop that the sequence has leads to the target by the end of its first lap.
  claim if shortcut is some(route) and has_loop(start, route.shape, step, same) {
    ends_in_time(stop, route) or (stop.period == 0 and last < lap_end(route))
  }

  // No known loop, right or wrong, delays a search for long.
  claim every shape: Cycle {
    if is_lawful(step, same) and has_loop(start, shape, step, same) {
      is_prompt(stop, shape, most_delay(shortcut, shape))
    }
  }

  route = shortcut else return search_for_loop(edit hare, last, step, same, measure)
  tried = try_known_loop(edit hare, last, route, step, same, measure)
  if tried.lap is not none { return tried }

  proof loops_from_any_step(start, tried.hare_at, step, same)

  // The known loop was wrong, or there are no steps left. Searching on from here takes no step
  // twice, so a limit of `target` is still enough.
  search_from_step(edit hare, tried.hare_at, last, step, same, measure)
}

// Runs the hare through a known lead-in and lap. If the lap closes, the hare is left with the state
// in it that's the same as the target's. The whole lap is run even so, because only its end can
// show that the loop is real, and what a lap gains.
fn try_known_loop<T: Copy, Measure: Owned>(
  edit hare: T,
  last: Count,
  shortcut: Shortcut,
  step: pure fn(take T) -> T,
  same: pure fn(T, T) -> Bool,
  measure: pure fn(T, T) -> Measure,
) -> Progress<Measure> {
  proved require lap_end(shortcut) <= no_limit
  spec start = old hare
  spec stop = stop_of_known_loop(start, last, shortcut, step, same)

  claim stops_at(hare, result, stop, start, step, same, measure)
  claim if succeeds { made_calls(result.steps_taken, result.steps_taken) } except [
    step,
    same,
    measure,
  ]
  claim stop.steps_taken <= last
  claim ends_in_time(stop, shortcut)
    or (stop == no_lap(last) and last < lap_end(shortcut))
    or (stop == no_lap(lap_end(shortcut)) and not has_loop(start, shortcut.shape, step, same))
  claim every shape: Cycle {
    if is_lawful(step, same) and has_loop(start, shape, step, same) {
      stop.steps_taken <= 6 * latest_meeting(shape)
        and (stop.steps_taken > stop.hare_at or stop.period <= shape.period)
    }
  }

  Cycle { lead_in, period } = shortcut.shape
  (landing_at, end_at) = (lead_in + shortcut.offset, lead_in + period)
  proof {
    loops_from_any_step(start, lead_in, step, same)
    loops_from_any_step(start, landing_at, step, same)
  }

  // A leg only ends short if it has found the real loop, or has no steps left.
  entry = run_leg(edit hare, 0, lead_in, last, step, same, measure)
  if entry.hare_at < lead_in { return entry }

  // The hare waits here while copies of it run on. If it ran on itself, and left a copy that's only
  // read, an optimized build could move that copy's Box to the stack, however large it is.
  var landing_state = copy hare
  landing = run_leg(edit landing_state, lead_in, landing_at, last, step, same, measure)
  if landing.hare_at < landing_at {
    hare = landing_state
    return landing
  }

  var end_state = copy landing_state
  end = run_leg(edit end_state, landing_at, end_at, last, step, same, measure)
  if end.hare_at < end_at or not call_same(hare, end_state, same) {
    hare = end_state
    return end
  }

  lap = Lap { period, measured: measure(hare, end_state) }
  hare = landing_state
  Progress { hare_at: landing_at, steps_taken: end_at, lap }
}

// Runs the hare from the step `from` to the step `to`, but not past `last`. A known loop may be far
// longer than the real one, so this stops early if it comes across that. It only looks in the first
// half of the way, which leaves room to go round to the target without passing `to`.
fn run_leg<T: Copy, Measure: Owned>(
  edit hare: T,
  from: Count,
  to: Count,
  last: Count,
  step: pure fn(take T) -> T,
  same: pure fn(T, T) -> Bool,
  measure: pure fn(T, T) -> Measure,
) -> Progress<Measure> {
  proved require from <= min(to, last)
  claim if succeeds {
    made_calls(result.steps_taken - from, min(result.steps_taken - from, (to - from) / 2))
  } except [step, same, measure]

  claim from <= result.hare_at <= last
  claim if result.lap is some(lap) {
    result.hare_at + lap.period <= to
  } else {
    result.hare_at == min(to, last)
  }

  claim every start: T {
    if identical(old hare, state_at(start, from, step)) {
      stops_at(
        hare,
        result,
        stop_of_leg(start, from, to, last, step, same),
        start,
        step,
        same,
        measure,
      )
    }
  }

  claim every shape: Cycle {
    if is_lawful(step, same) and has_loop(old hare, shape, step, same) {
      result.hare_at - from <= 2 * latest_meeting(shape)
        and (result.lap?.period else 0) <= shape.period
    }
  }

  searched =
    search_from_step(edit hare, from, min(from + (to - from) / 2, last), step, same, measure)
  if searched.lap is not none { return searched }

  at = min(to, last)
  prove every start: T {
    identical(
      state_at(state_at(start, searched.hare_at, step), at - searched.hare_at, step),
      state_at(start, at, step),
    )
  } by {
    steps_add_up(start, searched.hare_at, at - searched.hare_at, step)
  }

  call_step_times(edit hare, at - searched.hare_at, step)
  Progress { hare_at: at, steps_taken: at, lap: none }
}

// The same as `search_for_loop`, but the hare begins at step `from`.
fn search_from_step<T: Copy, Measure: Owned>(
  edit hare: T,
  from: Count,
  last: Count,
  step: pure fn(take T) -> T,
  same: pure fn(T, T) -> Bool,
  measure: pure fn(T, T) -> Measure,
) -> Progress<Measure> {
  proved require from <= last
  spec period = result.lap?.period else 0

  claim if succeeds {
    made_calls(result.steps_taken - from, result.steps_taken - from)
  } except [step, same, measure]

  claim from + period <= result.hare_at <= last and (period > 0 or result.hare_at == last)
  claim every start: T {
    if identical(old hare, state_at(start, from, step)) {
      stop = stop_of_search_from(start, from, last, step, same)
      stops_at(hare, result, stop, start, step, same, measure)
    }
  }

  claim every shape: Cycle {
    if is_lawful(step, same) and has_loop(old hare, shape, step, same) {
      is_prompt(Stop { hare_at: result.hare_at, period, steps_taken: result.hare_at }, shape, from)
    }
  }

  Progress { hare_at: at, lap, .. } = search_for_loop(edit hare, last - from, step, same, measure)
  prove every start: T {
    every more in 0..=at {
      identical(
        state_at(state_at(start, from, step), more, step),
        state_at(start, from + more, step),
      )
    }
  } by {
    steps_add_up(start, from, more, step)
  }

  Progress { hare_at: from + at, steps_taken: from + at, lap }
}
