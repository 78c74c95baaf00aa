fn equal<T: Equal>(a: T, b: T) -> Bool { a == b }

// Counts up from 0, and drops back to the loop's first state after its last.
fn next_in(shape: Cycle, state: Int) -> Int {
  if state + 1 == shape.lead_in + shape.period { shape.lead_in } else { state + 1 }
}

// The plain way to find a loop, which remembers every state.
fn find_by_remembering<T: Key + Copy + Owned>(start: T, step: fn(T) -> T) -> Cycle {
  var seen_at = Map<T, Int>(), state = copy start
  loop {
    if seen_at.get(state) is some(at) { return Cycle { lead_in: at, period: seen_at.size - at } }
    seen_at[state] = seen_at.size
    state = step(state)
  }
}

// Any function from 32 states to themselves.
type State = Int where 0 <= it < 32
type Successors = [State; 32]

expect find(7, n => n, equal) == Cycle { lead_in: 0, period: 1 }
expect find(1, n => n * 2 % 100, equal) == Cycle { lead_in: 2, period: 20 }

test "every small lead-in and period is found" {
  for lead_in in 0..=70 {
    for period in 1..=70 {
      shape = Cycle { lead_in, period }
      expect find(0, n => next_in(shape, n), equal) == shape
    }
  }
}

test "it finds the loop that remembering every state does" (start: State, next: Successors) {
  expect find(start, n => next[n], equal) == find_by_remembering(start, n => next[n])
}

test "a state can own memory" {
  found = find(Text("abcabc"), word => "{word[1..]}{word[..1]}", equal)
  expect found == Cycle { lead_in: 0, period: 3 }
}

test "a state can be a borrow" {
  expect find("abc", word => word[min(1, word.size)..], equal) == Cycle { lead_in: 3, period: 1 }
}

// Its age never repeats.
type Dial { angle: Int, age: Int }

fn Dial.turned(self) -> Dial { Dial { angle: (@angle + 90) % 360, age: @age + 1 } }

test "the caller's test decides which states are the same" {
  found = find(Dial { angle: 720, age: 0 }, dial => dial.turned(), (a, b) => a.angle == b.angle)
  expect found == Cycle { lead_in: 1, period: 4 }
}
