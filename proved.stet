// This file is only here for its proofs, and the package's users can't import it.
//
// A function that takes closures is only proved for the closures that it's given. These ones call a
// port that nothing provides, so cycle.stet's claims are proved without knowing what they do. Going
// through a port also lets the claims here count their calls.
//
// Where a function here takes a `shape`, it doesn't pass it on. It only takes one so that its
// claims are about every loop that the sequence might have.
import big { Nat }
import ./cycle {
  Count, Counter, Cycle, CycleWithGains, GaveUp, Landing, comes_back, gains_alike, has_loop,
  is_enough, is_enough_with, is_lawful, length, state_at,
}

pub port Unknown {
  step(state: Int) pure -> Int
  same(a: Int, b: Int) pure -> Bool
}

spec fn loops_lawfully(start: Int, shape: Cycle) -> Bool {
  is_lawful<Int>(Unknown.step, Unknown.same) and has_loop(start, shape, Unknown.step, Unknown.same)
}

spec fn calls_at_most(limit: Int) -> Bool {
  Unknown.step.calls.size <= limit and Unknown.same.calls.size <= limit
}

pub fn find(start: Int, max_steps: Count, shape: Cycle) -> Cycle {
  claim never panics
  claim terminates
  claim calls_at_most(max_steps)
  claim if loops_lawfully(start, shape) { calls_at_most(4 * length(shape)) }

  cycle.find(start, Unknown.step, Unknown.same, max_steps)
}

pub fn jump(start: Int, target: Count, max_steps: Count, shape: Cycle) -> Int {
  claim never panics
  claim terminates
  claim calls_at_most(min(target, max_steps))
  claim if loops_lawfully(start, shape) { calls_at_most(4 * length(shape)) }

  cycle.jump(start, target, Unknown.step, Unknown.same, max_steps)
}

pub fn jump_big(start: Int, target: Nat, max_steps: Count, shape: Cycle) -> Int {
  claim never panics
  claim terminates
  claim calls_at_most(min(target.value(), max_steps))
  claim if loops_lawfully(start, shape) { calls_at_most(4 * length(shape)) } by {
    // Without this split into near and far targets, only the longer search finds a proof.
    cases target.value() <= Int.max_value()
  }

  cycle.jump_big(start, target, Unknown.step, Unknown.same, max_steps)
}

pub fn find_with_counters(
  start: Int,
  counters: [Counter<Int>],
  max_steps: Count,
  shape: Cycle,
) -> CycleWithGains {
  claim never panics
  claim terminates
  claim calls_at_most(max_steps)
  claim if loops_lawfully(start, shape) { calls_at_most(4 * length(shape)) }

  cycle.find_with_counters(start, Unknown.step, Unknown.same, counters, max_steps)
}

pub fn jump_with_counters(
  start: Int,
  target: Nat,
  counters: [Counter<Int>],
  max_steps: Count,
  shape: Cycle,
) -> Landing<Int> {
  claim never panics
  claim terminates
  claim calls_at_most(min(target.value(), max_steps))
  claim if loops_lawfully(start, shape) { calls_at_most(4 * length(shape)) }

  cycle.jump_with_counters(start, target, Unknown.step, Unknown.same, counters, max_steps)
}

// What a jump may cost if it's given `known_loop`, and the sequence has `shape`.
spec fn most_calls(known_loop: Cycle, shape: Cycle) -> Int {
  min(length(known_loop) + 4 * length(shape), 22 * length(shape))
}

// A jump with a known loop has too many loops for the prover to follow the port's calls through. So
// its proofs count the calls of two helpers, and tests check that no call goes round those.
spec fn helper_calls_at_most(limit: Int) -> Bool {
  cycle.call_step.calls.size <= limit and cycle.call_same.calls.size <= limit
}

spec fn keeps_to_bounds(start: Int, limit: Int, known_loop: Cycle, shape: Cycle) -> Bool {
  helper_calls_at_most(limit)
    and (if loops_lawfully(start, known_loop) { helper_calls_at_most(length(known_loop)) })
    and (if loops_lawfully(start, shape) { helper_calls_at_most(most_calls(known_loop, shape)) })
}

pub fn jump_with_known_loop(
  start: Int,
  target: Count,
  max_steps: Count,
  known_loop: Cycle,
  shape: Cycle,
) -> Int {
  claim never panics
  claim terminates
  claim if succeeds or fails {
    keeps_to_bounds(start, min(target, max_steps), known_loop, shape)
  }

  cycle.jump(start, target, Unknown.step, Unknown.same, max_steps, known_loop)
}

pub fn jump_big_with_known_loop(
  start: Int,
  target: Nat,
  max_steps: Count,
  known_loop: Cycle,
  shape: Cycle,
) -> Int {
  claim never panics
  claim terminates
  claim if succeeds or fails {
    keeps_to_bounds(start, min(target.value(), max_steps), known_loop, shape)
  }

  cycle.jump_big(start, target, Unknown.step, Unknown.same, max_steps, known_loop)
}

pub fn jump_with_counters_and_known_loop(
  start: Int,
  target: Nat,
  counters: [Counter<Int>],
  max_steps: Count,
  known_loop: Cycle,
  shape: Cycle,
) -> Landing<Int> {
  claim never panics
  claim terminates
  claim if succeeds or fails {
    keeps_to_bounds(start, min(target.value(), max_steps), known_loop, shape)
  }

  cycle.jump_with_counters(
    start, target, Unknown.step, Unknown.same, counters, max_steps, known_loop,
  )
}

// The numbers are small, so that every generated call ends soon.
pub fn jump_only_by_helpers(
  start: Int,
  target: Nat,
  counters: [Counter<Int>],
  max_steps: u8,
  lead_in: u8,
  period: u8,
) {
  tested claim if succeeds or fails {
    Unknown.step.calls.size == cycle.call_step.calls.size
      and Unknown.same.calls.size == cycle.call_same.calls.size
  }

  known_loop = Cycle { lead_in, period: Int(period) + 1 }

  // This calls `jump`, if the target fits in an Int.
  _ = cycle.jump_big(start, target, Unknown.step, Unknown.same, max_steps, known_loop) catch _ {}
  _ = cycle.jump_with_counters(
    start, target, Unknown.step, Unknown.same, counters, max_steps, known_loop,
  )
}

// With states that own no memory, nothing is allocated, so no list of them can be growing.
pub fn without_allocating(
  start: u8,
  target: Count,
  next: [u8; 256],
  known_loop: Cycle?,
) -> (Cycle, u8) {
  claim never allocates

  shape = cycle.find(start, n => next[n], (a, b) => a == b)
  (shape, cycle.jump(start, target, n => next[n], (a, b) => a == b, known_loop: known_loop))
}

// cycle.stet's claims all depend on its spec functions, so a slip in one of those could leave them
// true and empty. The claims from here on hold those functions to what the README says.

spec fn state(start: Int, at: Int) -> Int { state_at(start, at, Unknown.step) }

pub proof fn states_are_one_step_apart(start: Int, at: Count) {
  claim state(start, 0) == start
  claim state(start, at + 1) == Unknown.step(state(start, at))
}

pub proof fn length_is_lead_in_plus_period(shape: Cycle) {
  claim length(shape) == shape.lead_in + shape.period
}

// `is_lawful` asks no more of `same` than the README does.
pub proof fn any_equivalence_that_stepping_preserves_is_lawful() {
  require every a: Int { Unknown.same(a, a) }
  require every a: Int, b: Int { Unknown.same(a, b) == Unknown.same(b, a) }
  require every a: Int, b: Int, c: Int {
    if Unknown.same(a, b) and Unknown.same(b, c) { Unknown.same(a, c) }
  }

  require every a: Int, b: Int {
    if Unknown.same(a, b) { Unknown.same(Unknown.step(a), Unknown.step(b)) }
  }

  claim is_lawful<Int>(Unknown.step, Unknown.same)
}

// Nor does `is_enough` ask more of the limit.
pub proof fn four_times_the_shape_is_enough(start: Int, max_steps: Count, shape: Cycle) {
  require Unknown.same(state(start, shape.lead_in), state(start, length(shape)))
  require max_steps >= 4 * length(shape)
  claim comes_back(start, shape.lead_in, shape.period, Unknown.step, Unknown.same)
  claim has_loop(start, shape, Unknown.step, Unknown.same)
  claim is_enough(max_steps, start, Unknown.step, Unknown.same)
}

// Nor does `is_enough_with`, for a right loop or a wrong one.
pub proof fn a_right_loop_needs_only_its_length(start: Int, max_steps: Count, known_loop: Cycle) {
  require Unknown.same(state(start, known_loop.lead_in), state(start, length(known_loop)))
  require max_steps >= length(known_loop)
  claim is_enough_with(known_loop, max_steps, start, Unknown.step, Unknown.same)
}

pub proof fn any_loop_needs_only_the_most_calls(
  start: Int,
  max_steps: Count,
  known_loop: Cycle,
  shape: Cycle,
) {
  require loops_lawfully(start, shape), max_steps >= most_calls(known_loop, shape)
  claim is_enough_with(known_loop, max_steps, start, Unknown.step, Unknown.same)
}

// Nor does `gains_alike` ask more of a counter.
pub proof fn equal_states_need_only_gain_the_same(start: Int, steps: Count, counter: Counter<Int>) {
  require every a in 0..steps {
    every b in 0..steps {
      if Unknown.same(state(start, a), state(start, b)) {
        counter(Unknown.step(state(start, a))) - counter(state(start, a))
          == counter(Unknown.step(state(start, b))) - counter(state(start, b))
      }
    }
  }

  claim gains_alike(start, steps, Unknown.step, Unknown.same, counter)
}

fn equal(a: Int, b: Int) -> Bool { a == b }

spec fn repeats(start: Int, shape: Cycle) -> Bool {
  state(start, shape.lead_in) == state(start, length(shape))
}

// With `==`, nothing at all is asked of the step.
pub fn find_by_equality(start: Int, max_steps: Count, shape: Cycle) -> Cycle {
  claim if succeeds {
    every at: Count {
      if at >= result.lead_in { state(start, at) == state(start, at + result.period) }
    }
  }

  claim if succeeds and repeats(start, shape) {
    result.lead_in <= shape.lead_in and result.period <= shape.period
  }

  claim if repeats(start, shape) and max_steps >= 4 * length(shape) { succeeds }
  claim if repeats(start, shape) { Unknown.step.calls.size <= 4 * length(shape) }

  cycle.find(start, Unknown.step, equal, max_steps)
}

pub fn jump_by_equality(start: Int, target: Count, max_steps: Count, shape: Cycle) -> Int {
  claim if succeeds { result == state(start, target) }
  claim if repeats(start, shape) and max_steps >= 4 * length(shape) { succeeds }
  claim if repeats(start, shape) { Unknown.step.calls.size <= 4 * length(shape) }

  cycle.jump(start, target, Unknown.step, equal, max_steps)
}

pub fn jump_big_by_equality(start: Int, target: Nat, max_steps: Count, shape: Cycle) -> Int {
  claim if succeeds { result == state(start, target.value()) }
  claim if repeats(start, shape) and max_steps >= 4 * length(shape) { succeeds }
  claim if repeats(start, shape) { Unknown.step.calls.size <= 4 * length(shape) }

  cycle.jump_big(start, target, Unknown.step, equal, max_steps)
}

// No known loop, however wrong, leads to a wrong state.
pub fn jump_big_by_equality_with_known_loop(
  start: Int,
  target: Nat,
  max_steps: Count,
  known_loop: Cycle,
) -> Int {
  claim if succeeds { result == state(start, target.value()) }
  claim if repeats(start, known_loop) and max_steps >= length(known_loop) { succeeds }

  cycle.jump_big(start, target, Unknown.step, equal, max_steps, known_loop)
}

// With no `max_steps`, the limit is the largest Int. Each call has its own default.
pub fn find_with_no_limit(start: Int, shape: Cycle) -> Cycle {
  claim succeeds or fails GaveUp { max_steps: Int.max_value() }
  claim if repeats(start, shape) and 4 * length(shape) <= Int.max_value() { succeeds }

  cycle.find(start, Unknown.step, equal)
}

pub fn jump_with_no_limit(start: Int, target: Count) -> Int {
  claim succeeds and result == state(start, target)

  cycle.jump(start, target, Unknown.step, equal)
}

pub fn jump_big_with_no_limit(start: Int, target: Nat, shape: Cycle) -> Int {
  claim succeeds or fails GaveUp { max_steps: Int.max_value() }
  claim if repeats(start, shape) and 4 * length(shape) <= Int.max_value() { succeeds }

  cycle.jump_big(start, target, Unknown.step, equal)
}

pub fn find_with_counters_and_no_limit(start: Int, counters: [Counter<Int>]) -> CycleWithGains {
  claim succeeds or fails GaveUp { max_steps: Int.max_value() }

  cycle.find_with_counters(start, Unknown.step, equal, counters)
}

pub fn jump_with_counters_and_no_limit(
  start: Int,
  target: Nat,
  counters: [Counter<Int>],
) -> Landing<Int> {
  claim succeeds or fails GaveUp { max_steps: Int.max_value() }

  cycle.jump_with_counters(start, target, Unknown.step, equal, counters)
}
