import big { Nat }
import sim
import tasks

fn equal<T: Equal>(a: T, b: T) -> Bool { a == b }

// Counts up from 0, and drops back to the loop's first state after its last.
fn next_in(shape: Cycle, state: Int) -> Int {
  if state + 1 == shape.lead_in + shape.period { shape.lead_in } else { state + 1 }
}

// The plain way to find a loop, which remembers every state.
fn find_by_remembering<T: Key + Copy + Owned>(start: T, step: fn(T) -> T) -> Cycle {
  var seen_at = Map<T, Int>(), state = copy start
  loop {
    if seen_at.get(state) is some(at) { return Cycle { lead_in: at, period: seen_at.size - at } }
    seen_at[state] = seen_at.size
    state = step(state)
  }
}

// The plain way to jump.
fn walk<T: Copy + Owned>(start: T, steps: Int, step: fn(T) -> T) -> T {
  var state = copy start
  for _ in 0..steps { state = step(state) }
  state
}

// Any function from 32 states to themselves.
type State = Int where 0 <= it < 32
type Successors = [State; 32]

expect find(7, n => n, equal) == Cycle { lead_in: 0, period: 1 }
expect find(1, n => n * 2 % 100, equal) == Cycle { lead_in: 2, period: 20 }

test "every small lead-in and period is found" {
  for lead_in in 0..=70 {
    for period in 1..=70 {
      shape = Cycle { lead_in, period }
      expect find(0, n => next_in(shape, n), equal) == shape
    }
  }
}

test "it finds the loop that remembering every state does" (start: State, next: Successors) {
  expect find(start, n => next[n], equal) == find_by_remembering(start, n => next[n])
}

test "a state can own memory" {
  found = find(Text("abcabc"), word => "{word[1..]}{word[..1]}", equal)
  expect found == Cycle { lead_in: 0, period: 3 }
}

test "a state can be a borrow" {
  expect find("abc", word => word[min(1, word.size)..], equal) == Cycle { lead_in: 3, period: 1 }
}

// Its age never repeats.
type Dial { angle: Int, age: Int }

fn Dial.turned(self) -> Dial { Dial { angle: (@angle + 90) % 360, age: @age + 1 } }

test "the caller's test decides which states are the same" {
  found = find(Dial { angle: 720, age: 0 }, dial => dial.turned(), (a, b) => a.angle == b.angle)
  expect found == Cycle { lead_in: 1, period: 4 }
}

test "every short jump lands where stepping does" {
  for lead_in in 0..=17 {
    for period in 1..=17 {
      shape = Cycle { lead_in, period }
      var state = 0
      for target in 0..100 {
        expect jump(0, target, n => next_in(shape, n), equal) == state
        state = next_in(shape, state)
      }
    }
  }
}

test "a jump lands where stepping does" (start: State, next: Successors, target: u8) {
  expect jump(start, target, n => next[n], equal) == walk(start, target, n => next[n])
}

test "a jump can go as far as an Int counts" {
  shape = Cycle { lead_in: each(0, 1, 1000), period: each(1, 7, 1024) }
  target = Int.max_value() - each(0, 1)
  landing = jump(0, target, n => next_in(shape, n), equal)
  expect landing == shape.lead_in + (target - shape.lead_in) % shape.period
}

test "a jump doesn't need a loop" { expect jump(0, 1000, n => n + 1, equal) == 1000 }

test "a jump takes no step beyond its last, which here would overflow" {
  expect jump(1, 62, n => n * 2, equal) == 1 << 62
}

test "a jump is right in what the caller's test looks at" {
  start = Dial { angle: 720, age: 0 }
  dial = jump(start, 1_000_000_000_003, dial => dial.turned(), (a, b) => a.angle == b.angle)
  expect dial.angle == 270
}

// A pure function can't count its own calls, but a test can count a port's.
port Counted {
  next(shape: Cycle, state: Int) pure -> Int
}

type Shaped {}

Shaped is Counted {
  fn next(self, shape: Cycle, state: Int) -> Int { next_in(shape, state) }
}

with Counted = Shaped {}

// Checks that `answer` succeeds under just those limits that cover the steps it needs, and that it
// keeps to every limit. Returns the steps that it needs.
fn try_every_limit<T: Equal + Owned>(expected: T, answer: fn(Count) -> T fails GaveUp) -> Int {
  expect answer(Int.max_value()) == expected
  needed = Counted.next.calls.size

  for max_steps in 0..=needed + 1 {
    calls_before = Counted.next.calls.size
    if max_steps < needed {
      expect answer(max_steps) fails GaveUp { max_steps }
    } else {
      expect answer(max_steps) == expected
    }

    expect Counted.next.calls.size - calls_before <= max_steps
  }

  needed
}

test "finding keeps to its limit, and gives up only when it has to" {
  shape = Cycle { lead_in: each(0..10), period: each(1..10) }
  needed = try_every_limit(shape, limit => find(0, n => Counted.next(shape, n), equal, limit))
  expect needed <= 4 * (shape.lead_in + shape.period)
}

test "a jump keeps to its limit, and gives up only when it has to" {
  shape = Cycle { lead_in: each(0, 1, 4, 7), period: each(1, 2, 5, 9) }
  target = each(0, 1, 6, 20, 1001, 1002)
  expected = walk(0, target, n => next_in(shape, n))
  needed =
    try_every_limit(expected, limit => jump(0, target, n => Counted.next(shape, n), equal, limit))
  expect needed <= min(target, 4 * (shape.lead_in + shape.period))
}

test "a limit ends the search of a sequence that never loops" {
  expect find(0, n => n + 1, equal, max_steps: 1000) fails GaveUp { max_steps: 1000 }
  expect jump(0, 1001, n => n + 1, equal, max_steps: 1000) fails GaveUp { max_steps: 1000 }
}

test "a limit ends the search of a state that isn't equal to itself" {
  expect find(0.0 / 0.0, x => x, (a, b) => a == b, max_steps: 100) fails GaveUp { .. }
}

expect "{GaveUp { max_steps: 50 }}" == "gave up at max_steps = 50, though there may still be a loop"

fn power(base: u64, exponent: Size) -> Nat { Nat.from_u64(base).pow(exponent) }

test "a big jump to a near step lands where stepping does" (
  start: State,
  next: Successors,
  target: u8,
) {
  landing = jump_big(start, Nat.from_u64(target), n => next[n], equal)
  expect landing == walk(start, target, n => next[n])
}

test "a big jump is right on both sides of the largest Int and the largest u64" {
  shape = Cycle { lead_in: each(0, 5), period: each(1, 7, 12) }
  offset = each(0..4)
  bits = each(63, 64)
  target = power(2, bits - 1).add(Nat.from_u64((u64(1) << (bits - 1)) - 2 + u64(offset)))
  place_in_loop = ((i128(1) << bits) - 2 + offset - shape.lead_in) % shape.period
  expect jump_big(0, target, n => next_in(shape, n), equal) == shape.lead_in + place_in_loop
}

// Python's pow(2, 10**100, 1000) gives this.
expect jump_big(1, power(10, 100), n => n * 2 % 1000, equal) == 376

// The proofs only count calls of `step` and `same`. These two tests would run out of time if the
// work between those grew with the square of a size.
test "finding and jumping cope with a long lead-in and a long loop" {
  shape = Cycle { lead_in: 1_000_000, period: 1_500_000 }
  expect find(0, n => next_in(shape, n), equal) == shape
  expect jump(0, 2_000_000 + 1_000_000_000 * shape.period, n => next_in(shape, n), equal)
    == 2_000_000
}

test "a big jump copes with a long loop, and a step number of 64 million bits" {
  shape = Cycle { lead_in: 500_000, period: (1 << 20) - 1 }

  // Every power of 2^20 leaves 1 when it's divided by that period.
  target = Nat.from_u64(1).shl(20 * 3_200_000)
  expect jump_big(0, target, n => next_in(shape, n), equal) == 1 << 20
}

test "a big jump keeps to its limit, and gives up only when it has to" {
  shape = Cycle { lead_in: each(0, 1, 4, 7), period: each(1, 2, 5, 10) }
  offset = each(0, 1, 8)

  // Each of those periods divides both 10^30 and 10.
  target = power(10, 30).add(Nat.from_u64(u64(offset)))
  expected = walk(0, 10 + offset, n => next_in(shape, n))
  needed = try_every_limit(expected, limit => {
    jump_big(0, target, n => Counted.next(shape, n), equal, limit)
  })

  expect needed <= 4 * (shape.lead_in + shape.period)
}

// Checks all three calls on any type that can be copied, so this won't compile if they ask for
// more. `number` gives the Int that a state stands for.
fn expect_same_as_ints<T: Copy>(
  start: T,
  next: Successors,
  target: u8,
  step: pure fn(take T) -> T,
  number: pure fn(T) -> State,
) {
  shape = find_by_remembering(number(start), n => next[n])
  expect find(start, step, (a, b) => number(a) == number(b)) == shape

  near = walk(number(start), target, n => next[n])
  expect number(jump(start, target, step, (a, b) => number(a) == number(b))) == near
  expect number(jump_big(start, Nat.from_u64(target), step, (a, b) => number(a) == number(b)))
    == near

  // Whole laps are added to a step that's in the loop.
  in_loop = shape.lead_in + target
  far = power(10, 30).mul(Nat.from_u64(u64(shape.period))).add(Nat.from_u64(u64(in_loop)))
  landing = jump_big(start, far, step, (a, b) => number(a) == number(b))
  expect number(landing) == walk(number(start), in_loop, n => next[n])
}

test "states that own memory work as Ints do" (start: State, next: Successors, target: u8) {
  expect_same_as_ints(
    "x".repeat(start),
    next,
    target,
    text => "x".repeat(next[text.size]),
    text => text.size,
  )
}

type Reader { table: [State], at: State }

test "states that borrow memory work as Ints do" (start: State, next: Successors, target: u8) {
  expect_same_as_ints(
    Reader { table: next, at: start },
    next,
    target,
    reader => Reader { ..reader, at: reader.table[reader.at] },
    reader => reader.at,
  )
}

fn without_first(word: Str) -> Str { word[min(1, word.size)..] }

test "a jump can return a borrow of its start" {
  word = Text("abcde")
  expect jump(word[..], 2, without_first, equal) == "cde"
  expect jump(word[..], 1000, without_first, equal) == ""
  expect jump_big(word[..], Nat.from_u64(2), without_first, equal) == "cde"
  expect jump_big(word[..], power(10, 100), without_first, equal) == ""
}

const state_size = 100_000

// Builds a new large state each time, with its position in the first two bytes.
fn next_large(shape: Cycle, state: [u8]) -> List<u8> {
  position = state.be16(0) else panic("a state is longer than two bytes")
  var next = List.filled(state_size, u8(0))
  [high, low] = u16(next_in(shape, position)).be_bytes()
  (next[0], next[1]) = (high, low)
  next
}

test "a sequence of 500 large states needs room for only three besides the start" {
  shape = Cycle { lead_in: 200, period: 300 }
  start = List.filled(state_size, u8(0))
  tasks.isolated(limits: tasks.Limits { memory: 4 * state_size - 1 }, () => {
    expect find(start, state => next_large(shape, state), equal) == shape
    near = jump(start, 1_000_000, state => next_large(shape, state), equal).be16(0)
    far = jump_big(start, power(10, 100), state => next_large(shape, state), equal).be16(0)
    expect near == 400 and far == 400
  })
}

// The same step as `next_large`, but it changes the state that it's handed.
fn next_in_place(shape: Cycle, take state: List<u8>) -> List<u8> {
  position = state.be16(0) else panic("a state is longer than two bytes")
  [high, low] = u16(next_in(shape, position)).be_bytes()
  (state[0], state[1]) = (high, low)
  state
}

// How many large states `work` allocates. Those are all copies if its step works in place.
fn copies_made_by(work: fn() fails GaveUp) -> Int { sim.bytes_allocated(work) / state_size }

test "a step that works in place isn't given a new copy of the state for each call" {
  shape = Cycle { lead_in: each(0, 1024, 2000), period: each(1, 300, 1025) }
  start = List.filled(state_size, u8(0))

  // Each of at most two passes copies the start twice, and the tortoise copies the hare each time
  // that its wait doubles.
  most_copies = 4 + Nat.from_u64(u64(shape.lead_in + shape.period)).bit_length()

  expect copies_made_by(() => {
    expect find(start, state => next_in_place(shape, state), equal) == shape
  }) <= most_copies

  // The first is reached before the loop is seen, unless that's very short.
  for target in [1000, 10_000] {
    expected = walk(0, target, n => next_in(shape, n))
    expect copies_made_by(() => {
      landing = jump(start, target, state => next_in_place(shape, state), equal)
      expect landing.be16(0) == expected
    }) <= most_copies
  }

  // That's a whole number of laps beyond step 10,000.
  far = power(10, 100).mul(Nat.from_u64(u64(shape.period))).add(Nat.from_u64(10_000))
  for target in [Nat.from_u64(10_000), far] {
    expected = walk(0, 10_000, n => next_in(shape, n))
    expect copies_made_by(() => {
      landing = jump_big(start, target, state => next_in_place(shape, state), equal)
      expect landing.be16(0) == expected
    }) <= most_copies
  }
}
