// README.md says to keep a larger state in a List or a Box. Each of these is twice the whole stack.
import cycle { Counter }
import ./helpers { check, double, equal, power_of_ten, real_loop }

const size = 16_000_000

fn check_every_call<T: Copy + Equal>(
  start: T,
  step: pure fn(take T) -> T,
  take number: Counter<T>,
) {
  check(cycle.find(start, step, equal) == real_loop)
  check(cycle.find_with_counters(start, step, equal, [number]).gains == [0])

  googol = power_of_ten(100)
  for known_loop in [none, some(real_loop)] {
    check(number(cycle.jump(start, 1_000_000_000_007, step, equal, known_loop: known_loop)) == 28)
    check(number(cycle.jump_big(start, googol, step, equal, known_loop: known_loop)) == 76)

    landing = cycle.jump_with_counters(start, googol, step, equal, [number], known_loop: known_loop)
    check(landing.readings[0].decimal() == "76")
  }
}

fn next_list(take cells: List<Int>) -> List<Int> {
  cells[0] = double(cells[0])
  cells
}

fn first_in_list(cells: List<Int>) -> Int { cells[0] }

type Boxed = Box<[Int; size]>

fn next_box(take cells: Boxed) -> Boxed {
  cells[0] = double(cells[0])
  cells
}

fn first_in_box(cells: Boxed) -> Int { cells[0] }

fn main() {
  check_every_call(List.filled(size, 1), next_list, first_in_list)
  check_every_call(Box.of([1; size]), next_box, first_in_box)
}
