// This file is only here for its proofs, and the package's users can't import it.
//
// A function that takes closures is only proved for the closures that it's given. These ones call a
// port that nothing provides, so the proofs know nothing about them, and hold for any.
import big { Nat }
import ./cycle { Count, Cycle }

pub port Unknown {
  step(state: Int) pure -> Int
  same(a: Int, b: Int) pure -> Bool
}

pub fn find(start: Int, max_steps: Count) -> Cycle {
  cycle.find(start, Unknown.step, Unknown.same, max_steps)
}

pub fn jump(start: Int, target: Count, max_steps: Count) -> Int {
  cycle.jump(start, target, Unknown.step, Unknown.same, max_steps)
}

pub fn jump_big(start: Int, target: Nat, max_steps: Count) -> Int {
  cycle.jump_big(start, target, Unknown.step, Unknown.same, max_steps)
}
