// This file is only here for its proofs, and the package's users can't import it.
//
// A function that takes closures is only proved for the closures that it's given. These ones call a
// port that nothing provides, so cycle.stet's claims are proved without knowing what they do. Going
// through a port also lets the claims here count their calls.
import big { Nat }
import ./cycle { Count, Cycle, comes_back, is_lawful }

pub port Unknown {
  step(state: Int) pure -> Int
  same(a: Int, b: Int) pure -> Bool
}

// Each function below takes a `shape` only so that its claims are about every one.
spec fn has_loop(start: Int, shape: Cycle) -> Bool {
  is_lawful<Int>(Unknown.step, Unknown.same)
    and comes_back(start, shape.lead_in, shape.period, Unknown.step, Unknown.same)
}

spec fn calls_at_most(limit: Int) -> Bool {
  Unknown.step.calls.size <= limit and Unknown.same.calls.size <= limit
}

pub fn find(start: Int, max_steps: Count, shape: Cycle) -> Cycle {
  claim never panics
  claim terminates
  claim calls_at_most(max_steps)
  claim if has_loop(start, shape) { calls_at_most(4 * (shape.lead_in + shape.period)) }

  cycle.find(start, Unknown.step, Unknown.same, max_steps)
}

pub fn jump(start: Int, target: Count, max_steps: Count, shape: Cycle) -> Int {
  claim never panics
  claim terminates
  claim calls_at_most(min(target, max_steps))
  claim if has_loop(start, shape) { calls_at_most(4 * (shape.lead_in + shape.period)) }

  cycle.jump(start, target, Unknown.step, Unknown.same, max_steps)
}

pub fn jump_big(start: Int, target: Nat, max_steps: Count, shape: Cycle) -> Int {
  // big's division can recurse, and no proof rules out running out of stack.
  claim never panics except ["deep recursion"]
  claim terminates
  claim calls_at_most(min(target.value(), max_steps))
  claim if has_loop(start, shape) { calls_at_most(4 * (shape.lead_in + shape.period)) }

  cycle.jump_big(start, target, Unknown.step, Unknown.same, max_steps)
}

// With states that own no memory, nothing is allocated, so no list of them can be growing.
pub fn without_allocating(start: u8, target: Count, next: [u8; 256]) -> (Cycle, u8) {
  claim never allocates

  shape = cycle.find(start, n => next[n], (a, b) => a == b)
  (shape, cycle.jump(start, target, n => next[n], (a, b) => a == b))
}
