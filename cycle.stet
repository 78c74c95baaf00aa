// Finds where a repeatedly applied function starts to loop, by Brent's variant of the
// tortoise-and-hare method.
//
// The sequence is `start`, `step(start)`, `step(step(start))` and so on, and `start` is at step 0.
// `same` has to be an equivalence, and states that it calls the same have to step to states that it
// calls the same. `==` on the whole state usually does both. `step` takes its state, so it may
// reuse that state's memory for the next one.

pub module

// The sequence passes through `lead_in` states that never come back, and then goes round a loop of
// `period` states forever.
pub data Cycle { lead_in: Int, period: Int } where lead_in >= 0 and period >= 1

// Returns the smallest lead-in and period that describe the sequence.
pub fn find<T: Copy>(start: T, step: pure fn(take T) -> T, same: pure fn(T, T) -> Bool) -> Cycle {
  period = find_period(start, step, same)

  // Two states that are a period apart are first the same where the loop begins.
  var behind = copy start, ahead = advance(start, period, step), lead_in = 0
  while not same(behind, ahead) {
    behind = step(behind)
    ahead = step(ahead)
    lead_in += 1
  }

  Cycle { lead_in, period }
}

// The tortoise waits at steps 0, 1, 3, 7 and so on, while the hare runs on to the next of those.
// Once the tortoise is in the loop and waits long enough, the hare comes round to it in one period.
fn find_period<T: Copy>(start: T, step: pure fn(take T) -> T, same: pure fn(T, T) -> Bool) -> Int {
  var tortoise = copy start, tortoise_at = 0
  var hare = copy start, hare_at = 0
  loop {
    hare = step(hare)
    hare_at += 1
    gap = hare_at - tortoise_at
    if same(tortoise, hare) { return gap }
    if gap > tortoise_at { (tortoise, tortoise_at) = (hare, hare_at) }
  }
}

fn advance<T: Copy>(take start: T, steps: Int, step: pure fn(take T) -> T) -> T {
  var state = start
  for _ in 0..steps { state = step(state) }
  state
}
