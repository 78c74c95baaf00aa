// The helpers that several sections use come first, and each section begins with its own.
//
//   1. Finding a loop    4. Known loops         7. Memory and copies
//   2. Jumping           5. Limits and steps    8. Long loops and far targets
//   3. Counters          6. Kinds of state      9. Counters that break their rule
import big { Integer, Nat }
import sim
import tasks

// ---- Helpers: small tools, and the plain ways that the calls are checked against ----

fn equal<T: Equal>(a: T, b: T) -> Bool { a == b }

fn nat(number: Count) -> Nat { Nat.from_u64(u64(number)) }
fn power(base: u64, exponent: Size) -> Nat { Nat.from_u64(base).pow(exponent) }

fn Landing.decimals(self) -> List<Text> { @readings.map(reading => reading.decimal()) }

// The plain way to find a loop, which remembers every state.
fn find_by_remembering<T: Key + Copy + Owned>(start: T, step: fn(T) -> T) -> Cycle {
  var seen_at = Map<T, Int>(), state = copy start
  loop {
    if seen_at.get(state) is some(at) { return Cycle { lead_in: at, period: seen_at.size - at } }
    seen_at[state] = seen_at.size
    state = step(state)
  }
}

// The plain way to jump.
fn walk<T: Copy + Owned>(start: T, steps: Int, step: fn(T) -> T) -> T {
  var state = copy start
  for _ in 0..steps { state = step(state) }
  state
}

// ---- Helpers: sequences ----

// Counts up from 0, and drops back to the loop's first state after its last.
fn next_in(shape: Cycle, state: Int) -> Int {
  if state + 1 == shape.lead_in + shape.period { shape.lead_in } else { state + 1 }
}

// Every loop of a small size, most of which are wrong for any one sequence.
fn small_loops(most: Int) -> List<Cycle> {
  var loops = List<Cycle>()
  for lead_in in 0..=most {
    for period in 1..=most { loops.push(Cycle { lead_in, period }) }
  }

  loops
}

// Any function from 32 states to themselves.
type State = Int where 0 <= it < 32
type Successors = [State; 32]

fn double(number: Int) -> Int { number * 2 % 100 }

const doubling_loop = Cycle { lead_in: 2, period: 20 }

fn tripled(number: Int) -> Int { 3 * number }

// Its age never repeats.
type Dial { angle: Int, age: Int }

fn Dial.turned(self) -> Dial { Dial { angle: (@angle + 90) % 360, age: @age + 1 } }
fn same_angle(a: Dial, b: Dial) -> Bool { a.angle == b.angle }
fn age(dial: Dial) -> Int { dial.age }

const new_dial = Dial { angle: 0, age: 0 }

// Steps 0 and 1 are as far apart as Ints can be. No later step is needed to see the loop.
fn rising(dial: Dial) -> Int { [Int.min_value(), Int.max_value()][dial.age] }
fn falling(dial: Dial) -> Int { [Int.max_value(), Int.min_value()][dial.age] }

const widest_gain: i128 = (i128(1) << 64) - 1

// A number that loops, and a total that doesn't.
type Tally { number: Int, total: Int }

fn same_number(a: Tally, b: Tally) -> Bool { a.number == b.number }
fn total(tally: Tally) -> Int { tally.total }

// Adds the number to the total, and moves on to the next number.
fn Tally.then(self, next: Int) -> Tally { Tally { number: next, total: @total + @number } }

// These step a Tally as `next_in` and `double` step an Int.
fn tally_in(shape: Cycle, tally: Tally) -> Tally { tally.then(next_in(shape, tally.number)) }
fn tally_doubled(tally: Tally) -> Tally { tally.then(double(tally.number)) }

const from_zero = Tally { number: 0, total: 0 }
const from_one = Tally { number: 1, total: 0 }

// A token on a board, which is paid or charged as it leaves each square.
type Token { square: Int, balance: Int }

fn moved(token: Token) -> Token {
  (square, change) = [(1, 50), (2, -7), (3, 5), (4, -9), (2, 1)][token.square]
  Token { square, balance: token.balance + change }
}

fn same_square(a: Token, b: Token) -> Bool { a.square == b.square }
fn balance(token: Token) -> Int { token.balance }

const new_token = Token { square: 0, balance: 100 }

// Any number of scores, each of which gains what it likes at each of the 32 states.
type Score { start: i32, gains: [i32; 32] }
type Game { at: State, scores: List<Int> }

fn Game.new(at: State, scores: [Score]) -> Game {
  Game { at, scores: scores.map(score => Int(score.start)) }
}

fn played(take game: Game, next: Successors, scores: [Score]) -> Game {
  for index, score in scores { game.scores[index] += score.gains[game.at] }
  game.at = next[game.at]
  game
}

fn same_place(a: Game, b: Game) -> Bool { a.at == b.at }
fn place(game: Game) -> Int { game.at }
fn score(game: Game, index: Int) -> Int { game.scores[index] }

// The last one reads the part that `same_place` compares.
fn counters_for(scores: [Score]) -> List<Counter<Game>> {
  var counters = List<Counter<Game>>()
  for index in 0..scores.size { counters.push(score(_, index)) }
  counters.push(place)
  counters
}

// ---- 1. Finding a loop ----

expect find(7, n => n, equal) == Cycle { lead_in: 0, period: 1 }
expect find(1, double, equal) == Cycle { lead_in: 2, period: 20 }

test "every small lead-in and period is found" {
  for lead_in in 0..=70 {
    for period in 1..=70 {
      shape = Cycle { lead_in, period }
      expect find(0, n => next_in(shape, n), equal) == shape
    }
  }
}

test "it finds the loop that remembering every state does" (start: State, next: Successors) {
  expect find(start, n => next[n], equal) == find_by_remembering(start, n => next[n])
}

test "the caller's test decides which states are the same" {
  found = find(Dial { angle: 720, age: 0 }, dial => dial.turned(), (a, b) => a.angle == b.angle)
  expect found == Cycle { lead_in: 1, period: 4 }
}

// ---- 2. Jumping ----

test "every short jump lands where stepping does" {
  for lead_in in 0..=17 {
    for period in 1..=17 {
      shape = Cycle { lead_in, period }
      var state = 0
      for target in 0..100 {
        expect jump(0, target, n => next_in(shape, n), equal) == state
        state = next_in(shape, state)
      }
    }
  }
}

test "a jump lands where stepping does" (start: State, next: Successors, target: u8) {
  expect jump(start, target, n => next[n], equal) == walk(start, target, n => next[n])
}

test "a jump can go as far as an Int counts" {
  shape = Cycle { lead_in: each(0, 1, 1000), period: each(1, 7, 1024) }
  target = Int.max_value() - each(0, 1)
  landing = jump(0, target, n => next_in(shape, n), equal)
  expect landing == shape.lead_in + (target - shape.lead_in) % shape.period
}

test "a jump doesn't need a loop" { expect jump(0, 1000, n => n + 1, equal) == 1000 }

test "a jump takes no step beyond its last, which here would overflow" {
  expect jump(1, 62, n => n * 2, equal) == 1 << 62
}

test "a jump is right in what the caller's test looks at" {
  start = Dial { angle: 720, age: 0 }
  dial = jump(start, 1_000_000_000_003, dial => dial.turned(), (a, b) => a.angle == b.angle)
  expect dial.angle == 270
}

test "a big jump to a near step lands where stepping does" (
  start: State,
  next: Successors,
  target: u8,
) {
  landing = jump_big(start, nat(target), n => next[n], equal)
  expect landing == walk(start, target, n => next[n])
}

test "a big jump is right on both sides of the largest Int and the largest u64" {
  shape = Cycle { lead_in: each(0, 5), period: each(1, 7, 12) }
  offset = each(0..4)
  bits = each(63, 64)
  target = power(2, bits - 1).add(Nat.from_u64((u64(1) << (bits - 1)) - 2 + u64(offset)))
  place_in_loop = ((i128(1) << bits) - 2 + offset - shape.lead_in) % shape.period
  expect jump_big(0, target, n => next_in(shape, n), equal) == shape.lead_in + place_in_loop
}

// Python's pow(2, 10**100, 1000) gives this.
expect jump_big(1, power(10, 100), n => n * 2 % 1000, equal) == 376

// ---- 3. Counters ----

// The live cells of a Game of Life on a board with no edges.
type Cells = Set<(Int, Int)>

fn glider() -> Cells { Set.of([(1, 0), (2, 1), (0, 2), (1, 2), (2, 2)]) }

fn next_generation(cells: Cells) -> Cells {
  var neighbors = Map<(Int, Int), Int>()
  for (x, y) in cells {
    for dx in -1..=1 {
      for dy in -1..=1 {
        if dx != 0 or dy != 0 { neighbors.increment((x + dx, y + dy)) }
      }
    }
  }

  var next = Cells()
  for cell, count in neighbors {
    if count == 3 or (count == 2 and cells.has(cell)) { next.add(cell) }
  }

  next
}

fn least_x(cells: Cells) -> Int {
  cells.map(cell => cell.0).min() else panic("a glider lives on")
}

fn least_y(cells: Cells) -> Int {
  cells.map(cell => cell.1).min() else panic("a glider lives on")
}

fn population(cells: Cells) -> Int { cells.size }

fn is_shift(a: Cells, b: Cells) -> Bool {
  (dx, dy) = (least_x(b) - least_x(a), least_y(b) - least_y(a))
  Set.of(a.map(((x, y)) => (x + dx, y + dy))) == b
}

// A switch that wears by 2^40 each time that it's flipped.
type Switch { is_on: Bool, wear: Int }

fn flipped(switch: Switch) -> Switch {
  Switch { is_on: not switch.is_on, wear: switch.wear + (1 << 40) }
}

fn same_setting(a: Switch, b: Switch) -> Bool { a.is_on == b.is_on }
fn wear(switch: Switch) -> Int { switch.wear }

fn extreme(switch: Switch) -> Int {
  if switch.is_on { Int.max_value() } else { Int.min_value() }
}

const new_switch = Switch { is_on: false, wear: 0 }

fn scaled_age(dial: Dial, scale: Int) -> Int { scale * dial.age }

test "a dial that counts its turns gains four in a lap" {
  expect find_with_counters(new_dial, dial => dial.turned(), same_angle, [age])
    == CycleWithGains { lead_in: 0, period: 4, gains: [4] }
}

test "what's gained in the lead-in is no part of a lap's gain" {
  expect find_with_counters(from_one, tally_doubled, same_number, [total])
    == CycleWithGains { lead_in: 2, period: 20, gains: [1000] }
}

test "a gain can be negative" {
  expect find_with_counters(new_token, moved, same_square, [balance])
    == CycleWithGains { lead_in: 2, period: 3, gains: [-3] }
}

test "a glider gains one cell each way in a lap, and doesn't grow" {
  expect find_with_counters(glider(), next_generation, is_shift, [least_x, least_y, population])
    == CycleWithGains { lead_in: 0, period: 4, gains: [1, 1, 0] }
}

test "a step can take a counter from the smallest Int to the largest" {
  expect find_with_counters(new_switch, flipped, same_setting, [extreme, wear])
    == CycleWithGains { lead_in: 0, period: 2, gains: [0, 1 << 41] }
}

test "a gain needn't fit in an Int" {
  expect find_with_counters(new_dial, dial => dial.turned(), (_, _) => true, [rising, falling])
    == CycleWithGains { lead_in: 0, period: 1, gains: [widest_gain, -widest_gain] }
}

test "every lap from the lead-in on changes each counter by its gain" (
  at: State,
  next: Successors,
  scores: List<Score>,
  later: u8,
) {
  (start, counters) = (Game.new(at, scores), counters_for(scores))
  found = find_with_counters(start, game => played(game, next, scores), same_place, counters)
  expect Cycle { lead_in: found.lead_in, period: found.period }
    == find_by_remembering(at, n => next[n])

  before = walk(start, found.lead_in + later, game => played(game, next, scores))
  after = walk(before, found.period, game => played(game, next, scores))
  expect found.gains == counters.map(counter => i128(counter(after) - counter(before)))
}

test "a call needn't have any counters" {
  expect find_with_counters(from_one, tally_doubled, same_number, [])
    == CycleWithGains { lead_in: 2, period: 20, gains: [] }
}

test "a jump brings a dial's count up to date, though not the one inside the state" {
  landing = jump_with_counters(new_dial, nat(1_000_003), dial => dial.turned(), same_angle, [age])
  expect landing.state == Dial { angle: 270, age: 7 }
  expect landing.decimals() == ["1000003"]
}

test "a jump adds up the lead-in, the whole laps and the steps that are left" {
  near = jump_with_counters(from_one, nat(1_000_000_000_007), tally_doubled, same_number, [total])
  expect near.state.number == 28 and near.decimals() == ["50000000000127"]

  far = jump_with_counters(from_one, power(10, 30), tally_doubled, same_number, [total])
  expect far.state.number == 76
  expect far.readings == [power(10, 31).to_integer().mul_int(5).sub_int(125)]
}

test "a jump to step 0 gives the start's own readings, and takes no step" {
  landing = jump_with_counters(new_token, nat(0), moved, same_square, [balance], max_steps: 0)
  expect landing.state == new_token and landing.decimals() == ["100"]
}

test "a reading can fall below 0" {
  for (target, reading) in [(1, 150), (2, 143), (5, 140), (1000, -857)] {
    landing = jump_with_counters(new_token, nat(target), moved, same_square, [balance])
    expect landing.readings == [Integer.from_int(reading)]
  }

  far = jump_with_counters(new_token, power(10, 30), moved, same_square, [balance])
  expect far.state.square == 4
  expect far.readings == [Integer.from_int(143).sub(power(10, 30).to_integer())]
}

test "a jump follows a glider across a board with no edges" {
  counters: List<Counter<Cells>> = [least_x, least_y, population]
  landing = jump_with_counters(glider(), nat(10.pow(18) + 1), next_generation, is_shift, counters)
  expect landing.decimals() == ["250000000000000000", "250000000000000001", "5"]
}

test "readings are exact on both sides of the largest Int" {
  on = jump_with_counters(new_switch, nat(Int.max_value()), flipped, same_setting, [extreme, wear])
  expect on.readings
    == [Integer.from_int(Int.max_value()), Integer.from_i128((i128(1) << 103) - (1 << 40))]

  off = jump_with_counters(new_switch, power(2, 63), flipped, same_setting, [extreme, wear])
  expect off.readings == [Integer.from_int(Int.min_value()), Integer.from_i128(i128(1) << 103)]
}

test "a jump can skip laps whose gain doesn't fit in an Int" {
  target = power(10, 30)
  landing =
    jump_with_counters(new_dial, target, dial => dial.turned(), (_, _) => true, [rising, falling])
  gained = target.to_integer().mul(Integer.from_i128(widest_gain))
  expect landing.readings
    == [gained.add_int(Int.min_value()), gained.neg().add_int(Int.max_value())]
}

test "a jump with counters takes no step beyond its last, which here would overflow" {
  expect jump_with_counters(1, nat(62), n => n * 2, equal, []).state == 1 << 62
}

test "a jump's readings are the ones that stepping gets to" (
  at: State,
  next: Successors,
  scores: List<Score>,
  target: u8,
) {
  (start, counters) = (Game.new(at, scores), counters_for(scores))
  landing =
    jump_with_counters(start, nat(target), game => played(game, next, scores), same_place, counters)
  walked = walk(start, target, game => played(game, next, scores))
  expect landing.state.at == walked.at
  expect landing.readings == counters.map(counter => Integer.from_int(counter(walked)))
}

test "every short jump reads what stepping does" {
  for lead_in in 0..=9 {
    for period in 1..=9 {
      shape = Cycle { lead_in, period }
      var walked = from_zero
      for target in 0..60 {
        landing = jump_with_counters(
          from_zero,
          nat(target),
          tally => tally_in(shape, tally),
          same_number,
          [total],
        )
        expect landing.readings == [Integer.from_int(walked.total)]
        walked = tally_in(shape, walked)
      }
    }
  }
}

test "a call can have very many counters, and keeps their order" {
  scales = List.filled_by(50_000, index => 25_000 - index)
  counters = scales.map(scale => scaled_age(_, scale))
  found = find_with_counters(new_dial, dial => dial.turned(), same_angle, counters)
  expect found.gains == scales.map(scale => i128(4 * scale))

  landing =
    jump_with_counters(new_dial, nat(1_000_003), dial => dial.turned(), same_angle, counters)
  expect landing.readings == scales.map(scale => Integer.from_int(1_000_003 * scale))
}

// ---- 4. Known loops ----

fn next_random(seed: Int) -> Int { (25_173 * seed + 13_849) % 65_536 }

fn collatz(number: Int) -> Int {
  if number % 2 == 0 { number / 2 } else { 3 * number + 1 }
}

test "a loop that was found lets a jump do with its lead-in plus its period" {
  found = find(1, double, equal)
  expect found == doubling_loop
  expect jump(1, 1_000_000_000_007, double, equal, max_steps: 22, known_loop: found) == 28
  expect jump_big(1, power(10, 100), double, equal, max_steps: 22, known_loop: found) == 76

  expect jump(1, 1_000_000_000_007, double, equal, max_steps: 22) fails GaveUp { max_steps: 22 }
  expect jump_big(1, power(10, 100), double, equal, max_steps: 22) fails GaveUp { max_steps: 22 }
}

test "a jump with a known loop can end in the lead-in, in the first lap or just after it" {
  (target, limit, number) =
    each((0, 0, 1), (1, 1, 2), (10, 10, 24), (21, 22, 52), (22, 22, 4), (23, 22, 8))
  expect jump(1, target, double, equal, limit, doubling_loop) == number
  expect jump_big(1, nat(target), double, equal, limit, doubling_loop) == number
}

test "a generator's loop can be written out" {
  known_loop = Cycle { lead_in: 0, period: 65_536 }
  expect jump(0, 10.pow(18) + 12_345, next_random, equal, 65_536, known_loop) == 23_809
  expect jump_big(0, Nat.from_u64(u64.max_value()), next_random, equal, 65_536, known_loop) == 3915
}

test "a known loop can be one state long" {
  known_loop = Cycle { lead_in: 10, period: 1 }
  expect jump(1000, 9, n => n / 2, equal, 11, known_loop) == 1
  expect jump_big(1000, power(10, 30), n => n / 2, equal, 11, known_loop) == 0
}

test "Collatz's sequence from 27 has a long lead-in and a short loop" {
  found = find(27, collatz, equal)
  expect found == Cycle { lead_in: 109, period: 3 }
  expect jump(27, 77, collatz, equal) == 9232
  expect jump_big(27, power(10, 100), collatz, equal, max_steps: 112, known_loop: found) == 4
}

test "a loop that was found from one start also serves from a later one" {
  expect find(4, double, equal) == Cycle { lead_in: 0, period: 20 }
  expect jump(4, 1_000_000_000_007, double, equal, 22, doubling_loop) == 12
  expect jump(4, 1_000_000_000_007, double, equal, 21, doubling_loop) fails GaveUp { max_steps: 21 }
}

test "a jump lands where stepping does, whatever loop it's given" {
  for shape in small_loops(6) {
    for known_loop in small_loops(12) {
      is_right = known_loop.lead_in >= shape.lead_in and known_loop.period % shape.period == 0
      var state = 0
      for target in 0..40 {
        limit = if is_right { min(target, known_loop.lead_in + known_loop.period) } else { target }
        expect jump(0, target, n => next_in(shape, n), equal, limit, known_loop) == state
        state = next_in(shape, state)
      }
    }
  }
}

test "a known loop doesn't make a sequence loop" {
  expect jump(0, 1000, n => n + 1, equal, known_loop: doubling_loop) == 1000
  expect jump_big(0, power(10, 30), n => n + 1, equal, 1000, doubling_loop) fails GaveUp {
    max_steps: 1000,
  }
}

test "a jump with a known loop brings a balance up to date" {
  known_loop = Cycle { lead_in: 2, period: 3 }
  for (target, square, reading) in [(1, 1, 150), (1000, 4, -857), (1001, 2, -856)] {
    landing =
      jump_with_counters(new_token, nat(target), moved, same_square, [balance], 5, known_loop)
    expect landing.state.square == square and landing.readings == [Integer.from_int(reading)]
  }

  far = jump_with_counters(new_token, power(10, 30), moved, same_square, [balance], 5, known_loop)
  expect far.state.square == 4
  expect far.readings == [Integer.from_int(143).sub(power(10, 30).to_integer())]
}

test "a loop that was found with counters serves a jump with them, or with none" {
  found = find_with_counters(from_one, tally_doubled, same_number, [total])
  known_loop = Cycle { lead_in: found.lead_in, period: found.period }
  target = power(10, 100)

  landing =
    jump_with_counters(from_one, target, tally_doubled, same_number, [total], 22, known_loop)
  expect landing.state.number == 76
  expect landing.readings == [power(10, 101).to_integer().mul_int(5).sub_int(125)]

  uncounted = jump_with_counters(from_one, target, tally_doubled, same_number, [], 22, known_loop)
  expect uncounted.state.number == 76 and uncounted.readings.is_empty()
}

test "a jump reads what stepping does, with the loop that was found or with any other" (
  at: State,
  next: Successors,
  scores: List<Score>,
  target: u8,
  other: (State, State),
) {
  (start, counters) = (Game.new(at, scores), counters_for(scores))
  walked = walk(start, target, game => played(game, next, scores))
  found = find_by_remembering(at, n => next[n])
  guessed = Cycle { lead_in: other.0, period: other.1 + 1 }
  for (known_loop, limit) in [(found, found.lead_in + found.period), (guessed, Int(target))] {
    landing = jump_with_counters(
      start,
      nat(target),
      game => played(game, next, scores),
      same_place,
      counters,
      limit,
      known_loop,
    )
    expect landing.state.at == walked.at
    expect landing.readings == counters.map(counter => Integer.from_int(counter(walked)))
  }
}

test "no known loop, right or wrong, changes a reading" {
  target = each(nat(13), nat(1000), power(10, 30))
  for shape in small_loops(4) {
    searched =
      jump_with_counters(from_zero, target, tally => tally_in(shape, tally), same_number, [total])
    for known_loop in small_loops(12) {
      landing = jump_with_counters(
        from_zero,
        target,
        tally => tally_in(shape, tally),
        same_number,
        [total],
        known_loop: known_loop,
      )
      expect landing.state.number == searched.state.number and landing.readings == searched.readings
    }
  }
}

test "a known lap's gain needn't fit in an Int" {
  target = power(10, 30)
  landing = jump_with_counters(
    new_dial,
    target,
    dial => dial.turned(),
    (_, _) => true,
    [rising],
    known_loop: Cycle { lead_in: 0, period: 1 },
  )
  gained = target.to_integer().mul(Integer.from_i128(widest_gain))
  expect landing.readings == [gained.add_int(Int.min_value())]
}

// A generator's documentation gives its longest loop, though some seeds have a very short one.
test "a known loop that's far too long doesn't slow a jump down" {
  huge = Int.max_value()
  (lead_in, period) =
    each((2, 10.pow(18)), (10.pow(18), 20), (0, huge), (huge - 1, 1), (huge, huge), (1, huge / 3))
  known_loop = Cycle { lead_in, period }
  for target in [nat(1_000_000_000_007), nat(huge), power(10, 30)] {
    searched = jump_with_counters(from_one, target, tally_doubled, same_number, [total])
    landing = jump_with_counters(
      from_one,
      target,
      tally_doubled,
      same_number,
      [total],
      known_loop: known_loop,
    )
    expect landing.state.number == searched.state.number and landing.readings == searched.readings
    expect jump_big(1, target, double, equal, known_loop: known_loop) == searched.state.number
  }
}

// ---- 5. Limits and steps ----

// A pure function can't count its own calls, but a test can count a port's.
port Counted {
  next(shape: Cycle, state: Int) pure -> Int
}

type Shaped {}

Shaped is Counted {
  fn next(self, shape: Cycle, state: Int) -> Int { next_in(shape, state) }
}

with Counted = Shaped {}

fn tally_counted(shape: Cycle, tally: Tally) -> Tally {
  tally.then(Counted.next(shape, tally.number))
}

// Checks that `answer` succeeds under just those limits that cover the steps it needs, and that it
// keeps to every limit. Returns the steps that it needs.
fn try_every_limit<T: Equal + Owned>(expected: T, answer: fn(Count) -> T fails GaveUp) -> Int {
  expect answer(Int.max_value()) == expected
  needed = Counted.next.calls.size

  for max_steps in 0..=needed + 1 {
    calls_before = Counted.next.calls.size
    if max_steps < needed {
      expect answer(max_steps) fails GaveUp { max_steps }
    } else {
      expect answer(max_steps) == expected
    }

    expect Counted.next.calls.size - calls_before <= max_steps
  }

  needed
}

// The answer, or none for giving up, and how often `Counted.next` was called for it.
fn outcome<T: Owned>(answer: fn() -> T fails GaveUp) -> (T?, Int) {
  calls_before = Counted.next.calls.size
  answered: T? = answer() catch _ { none }
  (answered, Counted.next.calls.size - calls_before)
}

expect "{GaveUp { max_steps: 50 }}" == "gave up at max_steps = 50, though there may still be a loop"

test "finding keeps to its limit, and gives up only when it has to" {
  shape = Cycle { lead_in: each(0..10), period: each(1..10) }
  needed = try_every_limit(shape, limit => find(0, n => Counted.next(shape, n), equal, limit))
  expect needed <= 4 * (shape.lead_in + shape.period)
}

test "finding the loop of the doubled numbers takes 75 steps" {
  expect find(1, double, equal, max_steps: 74) fails GaveUp { max_steps: 74 }
  expect find(1, double, equal, max_steps: 75) == Cycle { lead_in: 2, period: 20 }
}

test "a jump keeps to its limit, and gives up only when it has to" {
  shape = Cycle { lead_in: each(0, 1, 4, 7), period: each(1, 2, 5, 9) }
  target = each(0, 1, 6, 20, 1001, 1002)
  expected = walk(0, target, n => next_in(shape, n))
  needed =
    try_every_limit(expected, limit => jump(0, target, n => Counted.next(shape, n), equal, limit))
  expect needed <= min(target, 4 * (shape.lead_in + shape.period))
}

test "a big jump keeps to its limit, and gives up only when it has to" {
  shape = Cycle { lead_in: each(0, 1, 4, 7), period: each(1, 2, 5, 10) }
  offset = each(0, 1, 8)

  // Each of those periods divides both 10^30 and 10.
  target = power(10, 30).add(nat(offset))
  expected = walk(0, 10 + offset, n => next_in(shape, n))
  needed = try_every_limit(expected, limit => {
    jump_big(0, target, n => Counted.next(shape, n), equal, limit)
  })

  expect needed <= 4 * (shape.lead_in + shape.period)
}

test "a limit ends the search of a sequence that never loops" {
  expect find(0, n => n + 1, equal, max_steps: 1000) fails GaveUp { max_steps: 1000 }
  expect jump(0, 1001, n => n + 1, equal, max_steps: 1000) fails GaveUp { max_steps: 1000 }
}

test "a limit ends the search of a state that isn't equal to itself" {
  expect find(0.0 / 0.0, x => x, (a, b) => a == b, max_steps: 100) fails GaveUp { .. }
}

test "a limit ends a search with counters that never loops" {
  expect find_with_counters(0, n => n + 1, equal, [tripled], max_steps: 1000) fails GaveUp {
    max_steps: 1000,
  }
}

test "a jump with counters doesn't need a loop, but then it needs every step" {
  landing = jump_with_counters(0, nat(1000), n => n + 1, equal, [tripled], max_steps: 1000)
  expect landing.state == 1000 and landing.decimals() == ["3000"]

  for target in [nat(1000), power(10, 30)] {
    expect jump_with_counters(
      0,
      target,
      n => n + 1,
      equal,
      [tripled],
      max_steps: 999,
    ) fails GaveUp { max_steps: 999 }
  }
}

test "counters change neither the loop that's found, nor the steps that it takes" {
  shape = Cycle { lead_in: each(0, 1, 4, 7), period: each(1, 2, 5, 9) }
  for limit in 0..=4 * (shape.lead_in + shape.period) {
    plain = outcome(() => find(from_zero, tally => tally_counted(shape, tally), same_number, limit))
    expect plain == outcome(() => {
      found = find_with_counters(
        from_zero,
        tally => tally_counted(shape, tally),
        same_number,
        [total],
        limit,
      )
      Cycle { lead_in: found.lead_in, period: found.period }
    })
  }
}

test "finding the loop of the doubled numbers gives up at the same limits with a counter" {
  limit = each(0..=100)
  if outcome(() => find(from_one, tally_doubled, same_number, limit)).0 is none {
    expect find_with_counters(from_one, tally_doubled, same_number, [total], limit) fails GaveUp {
      max_steps: limit,
    }
  } else {
    expect find_with_counters(from_one, tally_doubled, same_number, [total], limit).gains == [1000]
  }
}

// The whole state is compared, with its stale total.
test "counters change neither the state that a jump gives, nor the steps that it takes" {
  shape = Cycle { lead_in: each(0, 1, 4, 7), period: each(1, 2, 5, 9) }
  near = [0, 1, 6, 7, 8, 20, 1001, Int.max_value()].map(target => nat(target))
  for target in near + [power(2, 63), power(10, 30)] {
    for limit in 0..=4 * (shape.lead_in + shape.period) {
      plain = outcome(
        () => jump_big(from_zero, target, tally => tally_counted(shape, tally), same_number, limit)
      )
      expect plain == outcome(() => {
        jump_with_counters(
          from_zero,
          target,
          tally => tally_counted(shape, tally),
          same_number,
          [total],
          limit,
        ).state
      })
    }
  }
}

test "a jump over the doubled numbers gives up at the same limits with a counter" {
  limit = each(0..=100)
  for target in [nat(0), nat(1), nat(21), nat(22), nat(60), power(10, 30)] {
    if outcome(() => jump_big(from_one, target, tally_doubled, same_number, limit)).0 is none {
      expect jump_with_counters(
        from_one,
        target,
        tally_doubled,
        same_number,
        [total],
        limit,
      ) fails GaveUp { max_steps: limit }
    } else {
      expect jump_with_counters(from_one, target, tally_doubled, same_number, [total], limit)
        == jump_with_counters(from_one, target, tally_doubled, same_number, [total])
    }
  }
}

test "a jump with a known loop gives up if its limit is too low" {
  (target, max_steps) = each((10, 9), (1_000_000_000_007, 6))
  expect jump(1, target, double, equal, max_steps, doubling_loop) fails GaveUp { max_steps }
  expect jump_big(1, nat(target), double, equal, max_steps, doubling_loop) fails GaveUp {
    max_steps,
  }
}

test "a jump with a known loop stops at its target or at the first lap's end" {
  shape = Cycle { lead_in: each(0, 1, 4, 7), period: each(1, 2, 5, 9) }
  target = each(0, 1, 5, 6, 7, 15, 16, 17, 1001, 1002)
  expected = walk(0, target, n => next_in(shape, n))
  needed = try_every_limit(expected, limit => {
    jump(0, target, n => Counted.next(shape, n), equal, limit, shape)
  })

  expect needed == min(target, shape.lead_in + shape.period)
}

test "a big jump with a known loop stops at the first lap's end" {
  shape = Cycle { lead_in: each(0, 1, 4, 7), period: each(1, 2, 5, 10) }
  offset = each(0, 1, 8)

  // Each of those periods divides both 10^30 and 10.
  target = power(10, 30).add(nat(offset))
  expected = walk(0, 10 + offset, n => next_in(shape, n))
  needed = try_every_limit(expected, limit => {
    jump_big(0, target, n => Counted.next(shape, n), equal, limit, shape)
  })

  expect needed == shape.lead_in + shape.period
}

// The whole state is compared, with its stale total.
test "with a known loop too, counters change neither the state nor the steps that are taken" {
  shape = Cycle { lead_in: 2, period: 3 }
  (lead_in, period) = each((2, 3), (4, 6), (20, 3), (2, 30), (1, 3), (2, 4))
  known_loop = Cycle { lead_in, period }
  near = [0, 1, 4, 5, 6, 7, 20, 1001, Int.max_value()].map(target => nat(target))
  for target in near + [power(2, 63), power(10, 30)] {
    for limit in 0..=40 {
      plain = outcome(() => {
        jump_big(
          from_zero,
          target,
          tally => tally_counted(shape, tally),
          same_number,
          limit,
          known_loop,
        )
      })

      expect plain == outcome(() => {
        jump_with_counters(
          from_zero,
          target,
          tally => tally_counted(shape, tally),
          same_number,
          [total],
          limit,
          known_loop,
        ).state
      })
    }
  }
}

test "a jump with a wrong loop keeps to its limit, and gives up only when it has to" {
  shape = Cycle { lead_in: 4, period: 5 }
  known_loop = Cycle { lead_in: each(0, 3, 4), period: each(1, 4, 6) }
  needed = try_every_limit(5, limit => {
    jump_big(0, power(10, 30), n => Counted.next(shape, n), equal, limit, known_loop)
  })

  expect needed <= known_loop.lead_in + known_loop.period + 4 * (shape.lead_in + shape.period)
}

test "a jump over the doubled numbers takes 87 steps if its known loop leaves out the lead-in" {
  known_loop = Cycle { lead_in: 0, period: 20 }
  expect jump(1, 1_000_000_000_007, double, equal, 86, known_loop) fails GaveUp { max_steps: 86 }
  expect jump(1, 1_000_000_000_007, double, equal, 87, known_loop) == 28
}

test "whatever loop a jump is given, its limit only decides where it gives up" {
  target = each(9, 1001)
  for shape in small_loops(3) {
    for known_loop in small_loops(14) {
      (landed, needed) =
        outcome(() => jump(0, target, n => Counted.next(shape, n), equal, known_loop: known_loop))
      for limit in 0..=needed + 30 {
        limited = outcome(() => jump(0, target, n => next_in(shape, n), equal, limit, known_loop)).0
        expect limited == if limit < needed { none } else { landed }
      }
    }
  }
}

test "whatever loop a jump is given, its steps are in proportion to the real one" {
  shape = Cycle { lead_in: each(0, 1, 4), period: each(1, 2, 5) }
  known_loop = Cycle { lead_in: each(0, 3, 25, 1000), period: each(1, 10, 51, 1000) }

  // Each of the real periods divides 10.
  for target in [10_000, 10_020] {
    (landed, steps) =
      outcome(() => jump(0, target, n => Counted.next(shape, n), equal, known_loop: known_loop))
    expect landed == walk(0, 10, n => next_in(shape, n))
    expect steps <= 22 * (shape.lead_in + shape.period)
  }
}

// ---- 6. Kinds of state ----

// Checks all five calls on any type that can be copied, so this won't compile if they ask for
// more. `number` gives the Int that a state stands for.
fn expect_same_as_ints<T: Copy>(
  start: T,
  next: Successors,
  target: u8,
  step: pure fn(take T) -> T,
  take number: Counter<T>,
) {
  shape = find_by_remembering(number(start), n => next[n])
  expect find(start, step, (a, b) => number(a) == number(b)) == shape
  expect find_with_counters(start, step, (a, b) => number(a) == number(b), [number])
    == CycleWithGains { lead_in: shape.lead_in, period: shape.period, gains: [0] }

  near = walk(number(start), target, n => next[n])
  expect number(jump(start, target, step, (a, b) => number(a) == number(b))) == near
  expect number(jump_big(start, nat(target), step, (a, b) => number(a) == number(b))) == near

  // Whole laps are added to a step that's in the loop.
  in_loop = shape.lead_in + target
  far = power(10, 30).mul(nat(shape.period)).add(nat(in_loop))
  landing = jump_big(start, far, step, (a, b) => number(a) == number(b))
  expect number(landing) == walk(number(start), in_loop, n => next[n])

  counted = jump_with_counters(start, far, step, (a, b) => number(a) == number(b), [number])
  expect number(counted.state) == number(landing) and counted.decimals() == ["{number(landing)}"]

  // The second loop is usually wrong, and the third is too long.
  for known_loop in [shape, Cycle { lead_in: 1, period: 2 }, Cycle { lead_in: 999, period: 999 }] {
    told = jump_big(start, far, step, (a, b) => number(a) == number(b), known_loop: known_loop)
    expect number(told) == number(landing)
  }
}

fn text_size(text: Text) -> Int { text.size }

type Reader { table: [State], at: State }

fn reader_at(reader: Reader) -> Int { reader.at }

fn without_first(word: Str) -> Str { word[min(1, word.size)..] }
fn word_size(word: Str) -> Int { word.size }

fn same_bits(a: F64, b: F64) -> Bool { a.bits() == b.bits() }

fn past_zeros(number: F64) -> F64 {
  if same_bits(number, 0.0) { -0.0 } else { 1.0 }
}

test "a state can own memory" {
  found = find(Text("abcabc"), word => "{word[1..]}{word[..1]}", equal)
  expect found == Cycle { lead_in: 0, period: 3 }
}

test "a state can be a borrow" {
  expect find("abc", word => word[min(1, word.size)..], equal) == Cycle { lead_in: 3, period: 1 }
}

test "states that own memory work as Ints do" (start: State, next: Successors, target: u8) {
  expect_same_as_ints(
    "x".repeat(start),
    next,
    target,
    text => "x".repeat(next[text.size]),
    text_size,
  )
}

test "states that borrow memory work as Ints do" (start: State, next: Successors, target: u8) {
  expect_same_as_ints(
    Reader { table: next, at: start },
    next,
    target,
    reader => Reader { ..reader, at: reader.table[reader.at] },
    reader_at,
  )
}

test "a jump can return a borrow of its start" {
  word = Text("abcde")
  expect jump(word[..], 2, without_first, equal) == "cde"
  expect jump(word[..], 1000, without_first, equal) == ""
  expect jump_big(word[..], nat(2), without_first, equal) == "cde"
  expect jump_big(word[..], power(10, 100), without_first, equal) == ""
}

test "a counter can read a state that's a borrow" {
  word = Text("abcde")
  expect find_with_counters(word[..], without_first, equal, [word_size]).gains == [0]

  near = jump_with_counters(word[..], nat(2), without_first, equal, [word_size])
  expect near.state == "cde" and near.decimals() == ["3"]

  far = jump_with_counters(word[..], power(10, 100), without_first, equal, [word_size])
  expect far.state == "" and far.decimals() == ["0"]
}

test "comparing a float's bits tells 0.0 from -0.0" {
  expect find(0.0, past_zeros, same_bits) == Cycle { lead_in: 2, period: 1 }
  expect jump(0.0, 2, past_zeros, same_bits) == 1.0
}

// ---- 7. Memory and copies ----

const state_size = 100_000

// A large state has its position in its first two bytes.
fn position(state: List<u8>) -> Int { state.be16(0) else panic("a state is longer than two bytes") }

fn with_position(take state: List<u8>, at: Int) -> List<u8> {
  [high, low] = u16(at).be_bytes()
  (state[0], state[1]) = (high, low)
  state
}

// Builds a new large state each time.
fn next_large(shape: Cycle, state: List<u8>) -> List<u8> {
  with_position(List.filled(state_size, u8(0)), next_in(shape, position(state)))
}

// The same step as `next_large`, but it changes the state that it's handed.
fn next_in_place(shape: Cycle, take state: List<u8>) -> List<u8> {
  at = next_in(shape, position(state))
  with_position(state, at)
}

// How many large states `work` allocates. Those are all copies if its step works in place.
fn copies_made_by(work: fn() fails GaveUp) -> Int { sim.bytes_allocated(work) / state_size }

test "a sequence of 500 large states needs room for only three besides the start" {
  shape = Cycle { lead_in: 200, period: 300 }
  start = List.filled(state_size, u8(0))
  tasks.isolated(limits: tasks.Limits { memory: 4 * state_size - 1 }, () => {
    expect find(start, state => next_large(shape, state), equal) == shape
    near = position(jump(start, 1_000_000, state => next_large(shape, state), equal))
    far = position(jump_big(start, power(10, 100), state => next_large(shape, state), equal))
    expect near == 400 and far == 400
  })
}

test "counters need no room for a fourth large state" {
  shape = Cycle { lead_in: 200, period: 300 }
  start = List.filled(state_size, u8(0))
  tasks.isolated(limits: tasks.Limits { memory: 4 * state_size - 1 }, () => {
    expect find_with_counters(start, state => next_large(shape, state), equal, [position]).gains
      == [0]

    // The first is reached before the loop is seen.
    for target in [nat(400), nat(1_000_000), power(10, 100)] {
      landing =
        jump_with_counters(start, target, state => next_large(shape, state), equal, [position])
      expect landing.decimals() == ["400"]
    }
  })
}

test "a jump with a known loop needs room for only five large states besides the start" {
  shape = Cycle { lead_in: 200, period: 300 }
  known_loop = each(shape, Cycle { lead_in: 100, period: 250 }, Cycle { lead_in: 0, period: 9000 })
  start = List.filled(state_size, u8(0))
  tasks.isolated(limits: tasks.Limits { memory: 6 * state_size - 1 }, () => {
    near = position(
      jump(start, 1_000_000, state => next_large(shape, state), equal, known_loop: known_loop)
    )
    landing = jump_with_counters(
      start,
      power(10, 100),
      state => next_large(shape, state),
      equal,
      [position],
      known_loop: known_loop,
    )
    expect near == 400 and landing.decimals() == ["400"]
  })
}

test "a step that works in place isn't given a new copy of the state for each call" {
  shape = Cycle { lead_in: each(0, 1024, 2000), period: each(1, 300, 1025) }
  start = List.filled(state_size, u8(0))

  // Each of at most two passes copies the start twice, and the tortoise copies the hare each time
  // that its wait doubles.
  most_copies = 4 + nat(shape.lead_in + shape.period).bit_length()

  expect copies_made_by(() => {
    expect find(start, state => next_in_place(shape, state), equal) == shape
  }) <= most_copies

  // The first is reached before the loop is seen, unless that's very short.
  for target in [1000, 10_000] {
    expected = walk(0, target, n => next_in(shape, n))
    expect copies_made_by(() => {
      landing = jump(start, target, state => next_in_place(shape, state), equal)
      expect position(landing) == expected
    }) <= most_copies
  }

  // That's a whole number of laps beyond step 10,000.
  far = power(10, 100).mul(nat(shape.period)).add(nat(10_000))
  for target in [nat(10_000), far] {
    expected = walk(0, 10_000, n => next_in(shape, n))
    expect copies_made_by(() => {
      landing = jump_big(start, target, state => next_in_place(shape, state), equal)
      expect position(landing) == expected
    }) <= most_copies
  }
}

test "counters cost no copy of the state" {
  shape = Cycle { lead_in: each(0, 1024, 2000), period: each(1, 300, 1025) }
  start = List.filled(state_size, u8(0))
  counters: List<Counter<List<u8>>> = [position, position]

  plain_find =
    copies_made_by(() => { _ = find(start, state => next_in_place(shape, state), equal) })
  expect plain_find == copies_made_by(() => {
    _ = find_with_counters(start, state => next_in_place(shape, state), equal, counters)
  })

  for target in [nat(0), nat(1000), nat(10_000), power(10, 100)] {
    plain_jump = copies_made_by(() => {
      _ = jump_big(start, target, state => next_in_place(shape, state), equal)
    })

    expect plain_jump == copies_made_by(() => {
      _ = jump_with_counters(start, target, state => next_in_place(shape, state), equal, counters)
    })
  }
}

test "a known loop costs no copy for each step, and its counters cost none at all" {
  shape = Cycle { lead_in: each(0, 1024, 2000), period: each(1, 300, 1025) }
  known_loop = each(shape, Cycle { lead_in: 700, period: 1400 })
  (start, target) = (List.filled(state_size, u8(0)), power(10, 100))

  plain = copies_made_by(() => {
    _ = jump_big(start, target, state => next_in_place(shape, state), equal, known_loop: known_loop)
  })

  // There are at most four passes: to the loop, to the target's like, to the lap's end, and on.
  expect plain <= 4 * (4 + nat(shape.lead_in + shape.period).bit_length())
  expect plain == copies_made_by(() => {
    _ = jump_with_counters(
      start,
      target,
      state => next_in_place(shape, state),
      equal,
      [position],
      known_loop: known_loop,
    )
  })
}

// ---- 8. Long loops and far targets ----

// The proofs only count calls of `step` and `same`. These tests would run out of time if the work
// between those grew with the square of a size.

test "finding and jumping cope with a long lead-in and a long loop" {
  shape = Cycle { lead_in: 1_000_000, period: 1_500_000 }
  expect find(0, n => next_in(shape, n), equal) == shape
  expect jump(0, 2_000_000 + 1_000_000_000 * shape.period, n => next_in(shape, n), equal)
    == 2_000_000
}

test "counters cope with a long lead-in and a long loop" {
  shape = Cycle { lead_in: 1_000_000, period: 1_000_000 }
  expect find_with_counters(from_zero, tally => tally_in(shape, tally), same_number, [total])
    == CycleWithGains { lead_in: 1_000_000, period: 1_000_000, gains: [1_499_999_500_000] }

  target = nat(10.pow(18) + 5)
  landing =
    jump_with_counters(from_zero, target, tally => tally_in(shape, tally), same_number, [total])
  expect landing.state.number == 1_000_005
  expect landing.decimals() == ["1499999499999000005000010"]
}

test "a known loop can have a long lead-in and a long lap" {
  shape = Cycle { lead_in: 1_000_000, period: 1_000_000 }
  landing = jump_with_counters(
    from_zero,
    nat(10.pow(18) + 5),
    tally => tally_in(shape, tally),
    same_number,
    [total],
    max_steps: 2_000_000,
    known_loop: shape,
  )
  expect landing.state.number == 1_000_005
  expect landing.decimals() == ["1499999499999000005000010"]
}

test "a big jump copes with a long loop, and a step number of 64 million bits" {
  shape = Cycle { lead_in: 500_000, period: (1 << 20) - 1 }

  // Every power of 2^20 leaves 1 when it's divided by that period.
  target = nat(1).shl(20 * 3_200_000)
  expect jump_big(0, target, n => next_in(shape, n), equal) == 1 << 20
}

test "a jump with counters copes with a step number of 64 million bits" {
  target = nat(1).shl(64_000_000).add(nat(3))
  landing = jump_with_counters(new_dial, target, dial => dial.turned(), same_angle, [age])
  is_exact = landing.readings == [target.to_integer()]
  expect landing.state.angle == 270 and is_exact
}

test "a jump with a known loop copes with a step number of 64 million bits" {
  target = nat(1).shl(64_000_000).add(nat(3))
  known_loop = Cycle { lead_in: 0, period: 4 }
  landing =
    jump_with_counters(new_dial, target, dial => dial.turned(), same_angle, [age], 4, known_loop)
  is_exact = landing.readings == [target.to_integer()]
  expect landing.state.angle == 270 and is_exact
}

// ---- 9. Counters that break their rule ----

fn squared_age(dial: Dial) -> Int { dial.age * dial.age }

// README.md's token, which goes round squares of heights 0 to 3, and remembers the highest so far.
type Climber { height: Int, highest: Int }

const new_climber = Climber { height: 0, highest: 0 }

fn climbed(climber: Climber) -> Climber {
  height = (climber.height + 1) % 4
  Climber { height, highest: max(climber.highest, height) }
}

fn same_height(a: Climber, b: Climber) -> Bool { a.height == b.height }
fn highest(climber: Climber) -> Int { climber.highest }

test "the README's counter that breaks the rule gets the wrong reading that it shows" {
  landing =
    jump_with_counters(new_dial, nat(1_000_003), dial => dial.turned(), same_angle, [squared_age])
  expect landing.decimals() == ["10000009"]
}

test "a highest value that the test ignores gets the readings that the README warns of" {
  found = find(new_climber, climbed, same_height)
  (known_loop, reading) = each((none, "3"), (some(found), "750"))
  landing = jump_with_counters(
    new_climber,
    nat(1000),
    climbed,
    same_height,
    [highest],
    known_loop: known_loop,
  )
  expect landing.decimals() == [reading]
}

test "a highest value is read rightly if the test compares it too" {
  expect find_with_counters(new_climber, climbed, equal, [highest])
    == CycleWithGains { lead_in: 3, period: 4, gains: [0] }

  known_loop = each(none, some(Cycle { lead_in: 3, period: 4 }))
  landing =
    jump_with_counters(new_climber, nat(1000), climbed, equal, [highest], known_loop: known_loop)
  expect landing.state.height == 0 and landing.decimals() == ["3"]
}
