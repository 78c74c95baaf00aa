// Finds where a repeatedly applied function starts to loop, by Brent's variant of the
// tortoise-and-hare method, and jumps ahead to any step.
//
// The sequence is `start`, `step(start)`, `step(step(start))` and so on, and `start` is at step 0.
// `same` has to be an equivalence, and states that it calls the same have to step to states that it
// calls the same. `==` on the whole state usually does both. `step` takes its state, so it may
// reuse that state's memory for the next one.

pub module

// A number of steps.
pub type Count = Int where it >= 0
pub type Period = Int where it >= 1

// The sequence passes through `lead_in` states that never come back, and then goes round a loop of
// `period` states forever.
pub data Cycle { lead_in: Count, period: Period }

// Returns the smallest lead-in and period that describe the sequence.
pub fn find<T: Copy>(start: T, step: pure fn(take T) -> T, same: pure fn(T, T) -> Bool) -> Cycle {
  period = search(start, Int.max_value(), step, same).period else panic("ran out of step numbers")

  // Two states that are a period apart are first the same where the loop begins.
  var behind = copy start, ahead = advance(start, period, step), lead_in = 0
  while not same(behind, ahead) {
    behind = step(behind)
    ahead = step(ahead)
    lead_in += 1
  }

  Cycle { lead_in, period }
}

// Returns the state after `steps` steps. It never takes more steps than that, so the sequence
// doesn't have to loop.
pub fn jump<T: Copy>(
  start: T,
  steps: Count,
  step: pure fn(take T) -> T,
  same: pure fn(T, T) -> Bool,
) -> T {
  Hare { state, at, period } = search(start, steps, step, same)

  // Whole laps of the loop change nothing.
  steps_left = if period is some(lap) { (steps - at) % lap } else { steps - at }
  advance(state, steps_left, step)
}

// Where a search stopped. It has a period if it had come round to an earlier state.
type Hare<T> { state: T, at: Count, period: Period? }

// Runs the hare until it has been round the loop, or has reached the step `last`.
//
// The tortoise waits at steps 0, 1, 3, 7 and so on, while the hare runs on to the next of those.
// Once the tortoise is in the loop and waits long enough, the hare comes round to it in one period.
fn search<T: Copy>(
  start: T,
  last: Count,
  step: pure fn(take T) -> T,
  same: pure fn(T, T) -> Bool,
) -> Hare<T> {
  var tortoise = copy start, tortoise_at = 0
  var hare = copy start, hare_at = 0
  while hare_at < last {
    hare = step(hare)
    hare_at += 1
    gap = hare_at - tortoise_at
    if same(tortoise, hare) { return Hare { state: hare, at: hare_at, period: gap } }
    if gap > tortoise_at { (tortoise, tortoise_at) = (hare, hare_at) }
  }

  Hare { state: hare, at: hare_at, period: none }
}

fn advance<T: Copy>(take start: T, steps: Count, step: pure fn(take T) -> T) -> T {
  var state = start
  for _ in 0..steps { state = step(state) }
  state
}
