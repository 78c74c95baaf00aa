// Finds a sequence's loop, by Brent's method.
part of cycle

type Loop<Measure> { shape: Cycle, measured: Measure }

// Finds the loop, and calls `measure` with the states before and after its first lap.
fn find_and_measure<T: Copy, Measure: Owned>(
  start: T,
  step: pure fn(take T) -> T,
  same: pure fn(T, T) -> Bool,
  max_steps: Count,
  measure: pure fn(T, T) -> Measure,
) -> Loop<Measure> fails GaveUp {
  claim if succeeds {
    before = state_at(start, result.shape.lead_in, step)
    after = state_at(start, length(result.shape), step)
    same(before, after) and identical(result.measured, measure(before, after))
  }

  claim shape_found(start, max_steps, step, same)
    == if succeeds { (result.shape.lead_in, result.shape.period) } else { none }

  var ahead = copy start
  Progress { steps_taken: searched, lap, .. } =
    search_for_loop(edit ahead, max_steps, step, same, measure_nothing)
  period = lap?.period else fail GaveUp { max_steps }
  if period > max_steps - searched { fail GaveUp { max_steps } }

  // Two states that are a period apart are first the same where the loop begins.
  ahead = start
  call_step_times(edit ahead, period, step)
  var behind = copy start, lead_in = 0, steps_taken = searched + period
  spec most_lead_in = (max_steps - steps_taken) / 2
  while not same(behind, ahead) {
    invariant identical(behind, state_at(start, lead_in, step))
    invariant identical(ahead, state_at(start, lead_in + period, step))

    // Each pass takes two steps, and never goes over the limit.
    invariant steps_taken == searched + period + 2 * lead_in and steps_taken <= max_steps
    invariant lead_in_end(start, lead_in, period, most_lead_in, step, same)
      == lead_in_end(start, 0, period, most_lead_in, step, same)
    invariant every earlier in 0..lead_in { not comes_back(start, earlier, period, step, same) }

    if max_steps - steps_taken < 2 { fail GaveUp { max_steps } }
    call_step_in_own_frame(edit behind, step)
    call_step_in_own_frame(edit ahead, step)
    lead_in += 1
    steps_taken += 2
  }

  prove every later: Count {
    if is_lawful(step, same) and later >= lead_in { comes_back(start, later, period, step, same) }
  } by {
    keeps_coming_back(start, lead_in, period, later, step, same)
  }

  Loop { shape: Cycle { lead_in, period }, measured: measure(behind, ahead) }
}

// How far a hare has got. It has the state at step `hare_at`, and `step` has been called
// `steps_taken` times. There's a `lap` if that state is in a loop that has been seen to close.
//
// The two numbers only differ after a known loop has closed, since the hare is then put back inside
// the lap. With a lead-in of 2 and a period of 20, a jump to step 107 takes 22 steps to see the lap
// close, and leaves the hare at step 7, whose state is the same as the target's.
//
// Functions move the hare with `edit`, and don't take or return it. A state may be a large array,
// and an unoptimized build gives it new stack in each place that it's passed by value.
type Progress<Measure> { hare_at: Count, steps_taken: Count, lap: Lap<Measure>? }

// `measured` is what the caller's `measure` made of the states at the lap's two ends.
type Lap<Measure> { period: Period, measured: Measure }

fn measure_nothing<T>(_before: T, _after: T) {}

// Runs the hare until it has been round the loop, or has reached the step `last`.
//
// The tortoise waits at steps 0, 1, 3, 7 and so on, while the hare runs on to the next of those.
// Once the tortoise is in the loop and waits long enough, the hare comes round to it in one period.
// `measure` is then called with both, so that the tortoise's state needn't outlive the search.
fn search_for_loop<T: Copy, Measure: Owned>(
  edit hare: T,
  last: Count,
  step: pure fn(take T) -> T,
  same: pure fn(T, T) -> Bool,
  measure: pure fn(T, T) -> Measure,
) -> Progress<Measure> {
  spec start = old hare
  spec stop = as_stop(result)

  claim identical(hare, state_at(start, result.hare_at, step))
    and result.steps_taken == result.hare_at
  claim stop == stop_of_search(start, 0, 0, last, step, same)
  claim if succeeds { made_calls(stop.steps_taken, stop.steps_taken) } except [step, same, measure]
  claim result.hare_at <= last and (result.lap is not none or result.hare_at == last)
  claim if result.lap?.period is some(period) {
    period <= result.hare_at and comes_back(start, result.hare_at - period, period, step, same)
  }

  claim if result.lap is some(lap) {
    identical(lap.measured, measure(state_at(start, result.hare_at - lap.period, step), hare))
  }

  claim every shape: Cycle {
    if is_lawful(step, same) and has_loop(start, shape, step, same) {
      if result.lap?.period is some(period) {
        result.hare_at <= latest_meeting(shape)
          and period <= shape.period
          and comes_back(start, shape.lead_in, period, step, same)
      } else {
        result.hare_at < latest_meeting(shape)
      }
    }
  }

  var tortoise = copy hare, tortoise_at = 0, hare_at = 0
  while hare_at < last {
    invariant 0 <= tortoise_at <= hare_at <= min(last, 2 * tortoise_at)
    invariant identical(tortoise, state_at(start, tortoise_at, step))
    invariant identical(hare, state_at(start, hare_at, step))
    invariant stop_of_search(start, tortoise_at, hare_at, last, step, same)
      == stop_of_search(start, 0, 0, last, step, same)
    invariant every tried in 1..=hare_at - tortoise_at {
      not comes_back(start, tortoise_at, tried, step, same)
    }

    invariant every shape: Cycle {
      if is_lawful(step, same) and has_loop(start, shape, step, same) {
        tortoise_at + shape.period <= latest_meeting(shape) and hare_at < latest_meeting(shape)
      }
    }

    prove every shape: Cycle {
      if is_lawful(step, same)
          and has_loop(start, shape, step, same)
          and shape.lead_in <= tortoise_at {
        comes_back(start, tortoise_at, shape.period, step, same)
          and hare_at - tortoise_at < shape.period
      }
    } by {
      keeps_coming_back(start, shape.lead_in, shape.period, tortoise_at, step, same)
    }

    call_step(edit hare, step)
    hare_at += 1
    gap = hare_at - tortoise_at
    if call_same(tortoise, hare, same) {
      proof if is_lawful(step, same) { first_gap_is_least(start, tortoise_at, gap, step, same) }
      lap = Lap { period: gap, measured: measure(tortoise, hare) }
      return Progress { hare_at, steps_taken: hare_at, lap }
    }

    if gap > tortoise_at {
      tortoise = hare
      tortoise_at = hare_at
    }
  }

  Progress { hare_at, steps_taken: hare_at, lap: none }
}
