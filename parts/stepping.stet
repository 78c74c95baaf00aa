// The calls of `step` and `same`. To step a state:
//
// - Use `call_step` for one step. Every call of `step` goes through it.
// - Use `call_step_times` for a number of steps.
// - Use `call_step_in_own_frame` for one step, in a function that also calls a search.
part of cycle

// A claim can't count the calls of a parameter, so a jump calls `step` and `same` through these.
// They're inline so that they don't slow an unoptimized build.
inline fn call_step<T: Copy>(edit state: T, step: pure fn(take T) -> T) { state = step(state) }
inline fn call_same<T>(a: T, b: T, same: pure fn(T, T) -> Bool) -> Bool { same(a, b) }

fn call_step_times<T: Copy>(edit state: T, steps: Count, step: pure fn(take T) -> T) {
  claim identical(state, state_at(old state, steps, step))
  claim if succeeds { call_step.calls.size == steps and call_same.calls.size == 0 } except [step]

  for done in 0..steps {
    invariant identical(state, state_at(old state, done, step))

    call_step(edit state, step)
  }
}

// In an unoptimized build, each inline `call_step` takes stack for several states. Its function
// holds that until it returns, on top of what any search that it calls needs.
fn call_step_in_own_frame<T: Copy>(edit state: T, step: pure fn(take T) -> T) {
  call_step(edit state, step)
}
