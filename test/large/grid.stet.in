// Known answers on a large grid, whose first cell doubles modulo 100. The argument picks the calls.
//
// Each call has a function of its own, since every answer that a function keeps takes stack too.
import big { Nat }
import cycle { Count, Cycle, CycleWithGains }

type Large = [Int; 1_000_000]
type Medium = [Int; 640_000]

const far = 1_000_000_000_007
const no_limit = Int.max_value()
const real_loop = Cycle { lead_in: 2, period: 20 }

fn googol() -> Nat { Nat.from_u64(10).pow(100) }

fn next<n>(take grid: [Int; n]) -> [Int; n] {
  grid[0] = grid[0] * 2 % 100
  grid
}

fn equal<n>(a: [Int; n], b: [Int; n]) -> Bool { a == b }
fn first_cell<n>(grid: [Int; n]) -> Int { grid[0] }

fn check(is_right: Bool) { require is_right }

fn checked_cell(grid: [Int]) -> Int {
  check(grid[1..].all(cell => cell == 1))
  grid[0]
}

// These three return the first cell, or none for giving up.
fn jump<n>(start: [Int; n], target: Count, limit: Count, known_loop: Cycle?) -> Int? {
  landed = cycle.jump(start, target, next, equal, limit, known_loop) catch _ { return none }
  checked_cell(landed)
}

fn jump_to_googol<n>(start: [Int; n], limit: Count, known_loop: Cycle?) -> Int? {
  landed = cycle.jump_big(start, googol(), next, equal, limit, known_loop) catch _ { return none }
  checked_cell(landed)
}

fn count_to_googol<n>(start: [Int; n], limit: Count, known_loop: Cycle?) -> Int? {
  landing = cycle.jump_with_counters(
    start,
    googol(),
    next,
    equal,
    [first_cell],
    limit,
    known_loop,
  ) catch _ {
    return none
  }

  check(landing.readings[0].decimal() == "{landing.state[0]}")
  checked_cell(landing.state)
}

fn jumps() {
  start: Large = [1; 1_000_000]
  check(jump(start, 10, no_limit, none) == 24)
  check(jump(start, far, no_limit, none) == 28)
  check(jump_to_googol(start, no_limit, none) == 76)
  check(count_to_googol(start, no_limit, none) == 76)

  check(jump(start, far, 66, none) is none)
  check(jump(start, far, 67, none) == 28)
  check(checked_cell(start) == 1)
}

fn known_loops() {
  start: Medium = [1; 640_000]
  check(jump(start, far, 22, real_loop) == 28)
  check(jump_to_googol(start, 22, real_loop) == 76)
  check(count_to_googol(start, 22, real_loop) == 76)

  check(jump(start, far, 21, real_loop) is none)
  check(jump_to_googol(start, 21, real_loop) is none)
  check(count_to_googol(start, 21, real_loop) is none)

  // Two of these are wrong, and the last is far too long.
  for (lead_in, period) in [(0, 20), (0, 1), (2, 20_000_000)] {
    check(jump(start, far, no_limit, Cycle { lead_in, period }) == 28)
  }

  check(checked_cell(start) == 1)
}

fn finds() {
  start: Large = [1; 1_000_000]
  check(cycle.find(start, next, equal) == real_loop)
  check(
    cycle.find_with_counters(start, next, equal, [first_cell])
      == CycleWithGains { lead_in: 2, period: 20, gains: [0] }
  )

  check(checked_cell(start) == 1)
}

fn main() {
  [calls] = Env.args() else panic("name the calls to make")
  match calls {
    "jumps" => jumps()
    "known_loops" => known_loops()
    "finds" => finds()
    else => panic("those calls aren't here")
  }
}
