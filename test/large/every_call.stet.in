// Makes every call, by every route through it, on arrays of the sizes that README.md says will
// work. Each has to end just as it does on an Int, and leave the rest of the state alone.
import big { Nat }
import cycle { Counter, Cycle, CycleWithGains }
import ./helpers {
  Call, Trip, answer, check, double, doubled_in_place, equal, first_cell, most_cells,
  most_cells_with_known_loop, number_in_array, power_of_ten, real_loop,
}

// The targets are at the start, short of the loop's end, far away, and too far for an Int.
fn trips(known_loop: Cycle?) -> List<Trip> {
  var all = List<Trip>()
  for target in [Nat.from_u64(0), Nat.from_u64(10), power_of_ten(12), power_of_ten(100)] {
    for limit in [5, Int.max_value()] { all.push(Trip { target, limit, known_loop }) }
  }

  all
}

// The real loop, two that are wrong, and one that's too long in each of its numbers.
fn trips_with_known_loops() -> List<Trip> {
  loops = [(2, 20), (0, 20), (0, 1), (2, 20_000_000), (20_000_000, 20)]
  loops.flat_map(((lead_in, period)) => trips(Cycle { lead_in, period }))
}

fn check_every_call<T: Copy + Equal>(
  start: T,
  trips: [Trip],
  step: pure fn(take T) -> T,
  take number: Counter<T>,
) {
  // README.md says that there's room for the caller to keep this too.
  kept = copy start

  check(cycle.find(start, step, equal) == real_loop)
  check(
    cycle.find_with_counters(start, step, equal, [number])
      == CycleWithGains { lead_in: 2, period: 20, gains: [0] }
  )

  for trip in trips {
    for call in Call.all {
      check(
        answer(call, start, trip, step, equal, number)
          == answer(call, 1, trip, double, equal, itself)
      )
    }
  }

  check(start == kept)
}

fn itself(number: Int) -> Int { number }

// An array of rows in a record, with a step that builds a new one.
type Board<rows> { cells: [[Int; 1000]; rows] }

fn next_board<rows>(board: Board<rows>) -> Board<rows> {
  var next = copy board
  next.cells[0][0] = double(board.cells[0][0])
  next
}

fn number_on_board<rows>(board: Board<rows>) -> Int {
  check(board.cells[1..].all(row => first_cell(row) == 1))
  first_cell(board.cells[0])
}

fn arrays() {
  check_every_call([1; most_cells], trips(none), doubled_in_place, number_in_array)
}

fn arrays_with_known_loops() {
  check_every_call(
    [1; most_cells_with_known_loop],
    trips_with_known_loops(),
    doubled_in_place,
    number_in_array,
  )
}

fn boards() {
  start = Board { cells: [[1; 1000]; 1000] }
  check_every_call(start, trips(none), board => next_board(board), number_on_board)
}

fn boards_with_known_loops() {
  start = Board { cells: [[1; 1000]; 640] }
  check_every_call(start, trips_with_known_loops(), board => next_board(board), number_on_board)
}

fn main() {
  arrays()
  arrays_with_known_loops()
  boards()
  boards_with_known_loops()
}
