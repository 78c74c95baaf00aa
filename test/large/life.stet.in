// A Game of Life in one array of README.md's largest size, with a step that fills in a new array.
import cycle { Cycle }
import ./helpers { check, equal }

const side = 1000

type Grid = [Int; 1_000_000]

// The border stays dead.
fn next_generation(grid: Grid) -> Grid {
  var next: Grid = [0; 1_000_000]
  for row in 1..side - 1 {
    for column in 1..side - 1 {
      at = row * side + column
      neighbors =
        row_of_three(grid, at - side) + row_of_three(grid, at + side) + grid[at - 1] + grid[at + 1]
      if neighbors == 3 or (neighbors == 2 and grid[at] == 1) { next[at] = 1 }
    }
  }

  next
}

fn row_of_three(grid: Grid, middle: Int) -> Int {
  grid[middle - 1] + grid[middle] + grid[middle + 1]
}

fn live_cells(grid: Grid) -> List<Int> {
  var live = List<Int>()
  for at, cell in grid {
    if cell == 1 { live.push(at) }
  }

  live
}

// A lone cell, which dies at once, and a row of three, which turns upright and back.
fn main() {
  var start: Grid = [0; 1_000_000]
  for at in [10_010, 500_499, 500_500, 500_501] { start[at] = 1 }

  check(cycle.find(start, next_generation, equal) == Cycle { lead_in: 1, period: 2 })

  landed = cycle.jump(start, 1_000_000_000_007, next_generation, equal)
  check(live_cells(landed) == [499_500, 500_500, 501_500])
}
