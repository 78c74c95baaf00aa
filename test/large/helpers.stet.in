// What the programs in this folder share. Apart from the Game of Life's, each of their states holds
// a number that doubles modulo 100, and is otherwise all ones.
import big { Nat }
import cycle { Count, Counter, Cycle }

// README.md's sizes, in Ints.
pub const most_cells = 1_000_000
pub const most_cells_with_known_loop = 640_000

pub const real_loop = Cycle { lead_in: 2, period: 20 }

pub fn check(is_right: Bool) { require is_right }
pub fn equal<T: Equal>(a: T, b: T) -> Bool { a == b }
pub fn power_of_ten(exponent: Size) -> Nat { Nat.from_u64(10).pow(exponent) }

pub fn double(number: Int) -> Int { number * 2 % 100 }

pub fn doubled_in_place<n>(take cells: [Int; n]) -> [Int; n] {
  cells[0] = double(cells[0])
  cells
}

pub fn first_cell(cells: [Int]) -> Int {
  check(cells[1..].all(cell => cell == 1))
  cells[0]
}

pub fn number_in_array<n>(cells: [Int; n]) -> Int { first_cell(cells) }

pub data Trip { target: Nat, limit: Count = Int.max_value(), known_loop: Cycle? = none }
pub type Call = jump | jump_big | jump_with_counters

// The number in the state that a jump gave, and what any counter read.
pub data Answer { number: Int, readings: List<Text> = [] }

// `jump` can't take the farthest target, so it goes as far as it can.
fn near(target: Nat) -> Count {
  Count.of(target.to_u64() else u64.max_value()) else Int.max_value()
}

// Each kind of jump has a function of its own, so that only one answer is on the stack.
fn by_jump<T: Copy>(
  start: T,
  trip: Trip,
  step: pure fn(take T) -> T,
  same: pure fn(T, T) -> Bool,
  number: Counter<T>,
) -> Answer {
  landed = cycle.jump(start, near(trip.target), step, same, trip.limit, trip.known_loop)
  Answer { number: number(landed) }
}

fn by_jump_big<T: Copy>(
  start: T,
  trip: Trip,
  step: pure fn(take T) -> T,
  same: pure fn(T, T) -> Bool,
  number: Counter<T>,
) -> Answer {
  landed = cycle.jump_big(start, trip.target, step, same, trip.limit, trip.known_loop)
  Answer { number: number(landed) }
}

fn by_jump_with_counters<T: Copy>(
  start: T,
  trip: Trip,
  step: pure fn(take T) -> T,
  same: pure fn(T, T) -> Bool,
  take number: Counter<T>,
) -> Answer {
  landing =
    cycle.jump_with_counters(start, trip.target, step, same, [number], trip.limit, trip.known_loop)
  Answer {
    number: number(landing.state),
    readings: landing.readings.map(reading => reading.decimal()),
  }
}

// Returns none for giving up.
pub fn answer<T: Copy>(
  call: Call,
  start: T,
  trip: Trip,
  step: pure fn(take T) -> T,
  same: pure fn(T, T) -> Bool,
  take number: Counter<T>,
) -> Answer? {
  match call {
    :jump => by_jump(start, trip, step, same, number)
    :jump_big => by_jump_big(start, trip, step, same, number)
    :jump_with_counters => by_jump_with_counters(start, trip, step, same, number)
  } catch _ {
    return none
  }
}
