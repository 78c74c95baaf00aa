// Measures two small random number generators, and fast-forwards Conway's Game of Life.
import big { Nat }
import cycle

// Von Neumann's generator: square a four-digit number, and keep the middle four digits.
fn middle_square(seed: u16) -> u16 { u16(Int(seed) * seed / 100 % 10_000) }

fn xorshift(seed: u16) -> u16 {
  var bits = seed
  bits ^= bits <<% 7
  bits ^= bits >> 9
  bits ^ (bits <<% 8)
}

const side = 7

// The edges wrap around.
data Board { rows: [[Bool; side]; side] = [[false; side]; side] }

fn Board.glider() -> Board {
  var board = Board {}
  for (x, y) in [(1, 0), (2, 1), (0, 2), (1, 2), (2, 2)] { board.rows[y][x] = true }
  board
}

fn Board.live_neighbors(self, x: Int, y: Int) -> Int {
  var count = 0
  for dy in -1..=1 {
    for dx in -1..=1 {
      is_neighbor = dx != 0 or dy != 0
      if is_neighbor and @rows[(y + dy).floor_mod(side)][(x + dx).floor_mod(side)] { count += 1 }
    }
  }

  count
}

fn next_generation(board: Board) -> Board {
  var next = Board {}
  for y in 0..side {
    for x in 0..side {
      neighbors = board.live_neighbors(x, y)
      next.rows[y][x] = neighbors == 3 or (neighbors == 2 and board.rows[y][x])
    }
  }

  next
}

fn print_board(board: Board) {
  for row in board.rows {
    Console.print(row.map(is_live => if is_live { "#" } else { "." }).join(" "))
  }
}

fn print_cycle(name: Str, found: cycle.Cycle) {
  Console.print("{name}: lead-in {found.lead_in}, period {found.period}")
}

fn main() {
  print_cycle("Middle square from 6239", cycle.find(u16(6239), middle_square, (a, b) => a == b))
  print_cycle("16-bit xorshift", cycle.find(u16(1), xorshift, (a, b) => a == b))

  // This generator does loop, but only after 65,535 steps.
  _ = cycle.find(u16(1), xorshift, (a, b) => a == b, max_steps: 1000) catch gave_up {
    Console.print("16-bit xorshift, in a hurry: {gave_up}")
  }

  print_cycle("Glider", cycle.find(Board.glider(), next_generation, (a, b) => a == b))

  Console.print("\nGeneration 10^18:")
  print_board(cycle.jump(Board.glider(), 10.pow(18), next_generation, (a, b) => a == b))

  Console.print("\nGeneration 10^100:")
  googol = Nat.from_u64(10).pow(100)
  print_board(cycle.jump_big(Board.glider(), googol, next_generation, (a, b) => a == b))
}
