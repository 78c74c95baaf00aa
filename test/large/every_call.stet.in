// Makes every call, by every route through it, on arrays of the sizes that README.md says will
// work. Each has to end just as it does on an Int, and leave the rest of the state alone.
//
// Every state here holds a number that doubles modulo 100, and is otherwise all ones.
import big { Nat }
import cycle { Count, Counter, Cycle, CycleWithGains }

// README.md's sizes, in Ints.
const most_cells = 1_000_000
const most_cells_with_known_loop = 640_000

type Trip { target: Nat, limit: Count, known_loop: Cycle? }
type Call = jump | jump_big | jump_with_counters

// The number in the state that a jump gave, and what any counter read.
type Answer { number: Int, readings: List<Text> = [] }

// The targets are at the start, short of the loop's end, far away, and too far for an Int.
fn trips(known_loop: Cycle?) -> List<Trip> {
  var all = List<Trip>()
  for target in [Nat.from_u64(0), Nat.from_u64(10), power_of_ten(12), power_of_ten(100)] {
    for limit in [5, Int.max_value()] { all.push(Trip { target, limit, known_loop }) }
  }

  all
}

fn power_of_ten(exponent: Size) -> Nat { Nat.from_u64(10).pow(exponent) }

// The real loop, two that are wrong, and one that's too long in each of its numbers.
fn trips_with_known_loops() -> List<Trip> {
  loops = [(2, 20), (0, 20), (0, 1), (2, 20_000_000), (20_000_000, 20)]
  loops.flat_map(((lead_in, period)) => trips(Cycle { lead_in, period }))
}

// `jump` can't take the farthest target, so it goes as far as it can.
fn near(target: Nat) -> Count {
  Count.of(target.to_u64() else u64.max_value()) else Int.max_value()
}

// Each kind of jump has a function of its own, so that only one answer is on the stack.
fn by_jump<T: Copy>(
  start: T,
  trip: Trip,
  step: pure fn(take T) -> T,
  same: pure fn(T, T) -> Bool,
  number: Counter<T>,
) -> Answer {
  landed = cycle.jump(start, near(trip.target), step, same, trip.limit, trip.known_loop)
  Answer { number: number(landed) }
}

fn by_jump_big<T: Copy>(
  start: T,
  trip: Trip,
  step: pure fn(take T) -> T,
  same: pure fn(T, T) -> Bool,
  number: Counter<T>,
) -> Answer {
  landed = cycle.jump_big(start, trip.target, step, same, trip.limit, trip.known_loop)
  Answer { number: number(landed) }
}

fn by_jump_with_counters<T: Copy>(
  start: T,
  trip: Trip,
  step: pure fn(take T) -> T,
  same: pure fn(T, T) -> Bool,
  take number: Counter<T>,
) -> Answer {
  landing =
    cycle.jump_with_counters(start, trip.target, step, same, [number], trip.limit, trip.known_loop)
  Answer {
    number: number(landing.state),
    readings: landing.readings.map(reading => reading.decimal()),
  }
}

// Returns none for giving up.
fn answer<T: Copy>(
  call: Call,
  start: T,
  trip: Trip,
  step: pure fn(take T) -> T,
  same: pure fn(T, T) -> Bool,
  take number: Counter<T>,
) -> Answer? {
  match call {
    :jump => by_jump(start, trip, step, same, number)
    :jump_big => by_jump_big(start, trip, step, same, number)
    :jump_with_counters => by_jump_with_counters(start, trip, step, same, number)
  } catch _ {
    return none
  }
}

fn check_every_call<T: Copy + Equal>(
  start: T,
  trips: [Trip],
  step: pure fn(take T) -> T,
  take number: Counter<T>,
) {
  // README.md says that there's room for the caller to keep this too.
  kept = copy start

  check(cycle.find(start, step, equal) == Cycle { lead_in: 2, period: 20 })
  check(
    cycle.find_with_counters(start, step, equal, [number])
      == CycleWithGains { lead_in: 2, period: 20, gains: [0] }
  )

  for trip in trips {
    for call in Call.all {
      check(
        answer(call, start, trip, step, equal, number)
          == answer(call, 1, trip, double, equal, itself)
      )
    }
  }

  check(start == kept)
}

fn check(is_right: Bool) { require is_right }

fn equal<T: Equal>(a: T, b: T) -> Bool { a == b }
fn double(number: Int) -> Int { number * 2 % 100 }
fn itself(number: Int) -> Int { number }

fn doubled_in_place<n>(take cells: [Int; n]) -> [Int; n] {
  cells[0] = double(cells[0])
  cells
}

fn first_cell(cells: [Int]) -> Int {
  check(cells[1..].all(cell => cell == 1))
  cells[0]
}

fn number_in_array<n>(cells: [Int; n]) -> Int { first_cell(cells) }

// An array of rows in a record, with a step that builds a new one.
type Board<rows> { cells: [[Int; 1000]; rows] }

fn next_board<rows>(board: Board<rows>) -> Board<rows> {
  var next = copy board
  next.cells[0][0] = double(board.cells[0][0])
  next
}

fn number_on_board<rows>(board: Board<rows>) -> Int {
  check(board.cells[1..].all(row => first_cell(row) == 1))
  first_cell(board.cells[0])
}

fn arrays() {
  check_every_call([1; most_cells], trips(none), doubled_in_place, number_in_array)
}

fn arrays_with_known_loops() {
  check_every_call(
    [1; most_cells_with_known_loop],
    trips_with_known_loops(),
    doubled_in_place,
    number_in_array,
  )
}

fn boards() {
  start = Board { cells: [[1; 1000]; 1000] }
  check_every_call(start, trips(none), board => next_board(board), number_on_board)
}

fn boards_with_known_loops() {
  start = Board { cells: [[1; 1000]; 640] }
  check_every_call(start, trips_with_known_loops(), board => next_board(board), number_on_board)
}

fn main() {
  arrays()
  arrays_with_known_loops()
  boards()
  boards_with_known_loops()
}
