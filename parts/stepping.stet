// The calls of `step` and `same`.
part of cycle

// A claim can't count the calls of a parameter, so a jump calls `step` and `same` through these.
// They're inline so that they don't slow an unoptimized build.
inline fn call_step<T: Copy>(edit state: T, step: pure fn(take T) -> T) { state = step(state) }
inline fn call_same<T>(a: T, b: T, same: pure fn(T, T) -> Bool) -> Bool { same(a, b) }

fn advance<T: Copy>(edit state: T, steps: Count, step: pure fn(take T) -> T) {
  claim identical(state, state_at(old state, steps, step))
  claim if succeeds { call_step.calls.size == steps and call_same.calls.size == 0 } except [step]

  for done in 0..steps {
    invariant identical(state, state_at(old state, done, step))

    call_step(edit state, step)
  }
}

// Each call of `step` takes stack for several states, which `find_loop` would otherwise hold all
// through its search.
fn step_once<T: Copy>(edit state: T, step: pure fn(take T) -> T) { call_step(edit state, step) }
