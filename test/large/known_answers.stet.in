// Known answers, and the limits that they need, on arrays of the sizes that README.md gives.
import big { Nat }
import cycle { Cycle, CycleWithGains }
import ./helpers {
  Answer, Call, Trip, answer, check, doubled_in_place, equal, most_cells,
  most_cells_with_known_loop, number_in_array, power_of_ten, real_loop,
}

fn on_array<n>(call: Call, start: [Int; n], trip: Trip) -> Answer? {
  answer(call, start, trip, doubled_in_place, equal, number_in_array)
}

fn far() -> Nat { Nat.from_u64(1_000_000_000_007) }
fn googol() -> Nat { power_of_ten(100) }

fn jumps() {
  start = [1; most_cells]
  check(on_array(:jump, start, Trip { target: Nat.from_u64(10) }) == Answer { number: 24 })
  check(on_array(:jump, start, Trip { target: far() }) == Answer { number: 28 })
  check(on_array(:jump_big, start, Trip { target: googol() }) == Answer { number: 76 })

  counted = on_array(:jump_with_counters, start, Trip { target: googol() })
  check(counted == Answer { number: 76, readings: ["76"] })

  check(on_array(:jump, start, Trip { target: far(), limit: 66 }) is none)
  check(on_array(:jump, start, Trip { target: far(), limit: 67 }) == Answer { number: 28 })
  check(number_in_array(start) == 1)
}

fn known_loops() {
  start = [1; most_cells_with_known_loop]
  for (call, target, expected) in [
    (Call.jump, far(), Answer { number: 28 }),
    (Call.jump_big, googol(), Answer { number: 76 }),
    (Call.jump_with_counters, googol(), Answer { number: 76, readings: ["76"] }),
  ] {
    check(on_array(call, start, Trip { target, limit: 22, known_loop: real_loop }) == expected)
    check(on_array(call, start, Trip { target, limit: 21, known_loop: real_loop }) is none)
  }

  // Two of these are wrong, and the last is far too long.
  for (lead_in, period) in [(0, 20), (0, 1), (2, 20_000_000)] {
    trip = Trip { target: far(), known_loop: Cycle { lead_in, period } }
    check(on_array(:jump, start, trip) == Answer { number: 28 })
  }

  check(number_in_array(start) == 1)
}

fn finds() {
  start = [1; most_cells]
  check(cycle.find(start, doubled_in_place, equal) == real_loop)
  check(
    cycle.find_with_counters(start, doubled_in_place, equal, [number_in_array])
      == CycleWithGains { lead_in: 2, period: 20, gains: [0] }
  )

  check(number_in_array(start) == 1)
}

fn main() {
  jumps()
  known_loops()
  finds()
}
