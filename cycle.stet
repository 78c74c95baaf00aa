// Finds where a repeatedly applied function starts to loop, by Brent's variant of the
// tortoise-and-hare method, and jumps ahead to any step.
//
// The sequence is `start`, `step(start)`, `step(step(start))` and so on, and `start` is at step 0.
// `same` has to be an equivalence, and states that it calls the same have to step to states that it
// calls the same. `==` on the whole state usually does both. `step` takes its state, so it may
// reuse that state's memory for the next one.

pub module

part proofs/cycle

import big { Integer, Nat }

// A number of steps.
pub type Count = Int where it >= 0
pub type Period = Int where it >= 1

// The sequence passes through `lead_in` states that never come back, and then goes round a loop of
// `period` states forever.
pub data Cycle { lead_in: Count, period: Period }

// Reads a number from a state. States that `same` calls the same have to gain the same amount in
// their next step. A list can't hold a closure, so this is a named function, or a call such as
// `score(_, player)`.
pub type Counter<T> = fn(T) -> Int

// `gains` has what each counter gains in one lap of the loop. That's the difference between two
// Ints, which always fits in an i128.
pub data CycleWithGains { lead_in: Count, period: Period, gains: List<i128> }

// Where a jump with counters ends. A count that's kept inside `state` misses the laps that were
// skipped, but `readings` don't.
pub data Landing<T> { state: T, readings: List<Integer> }

// The answer needed more than `max_steps` calls of `step`. The sequence may still have a loop.
pub data GaveUp { max_steps: Count }

GaveUp is Shown {
  fn text(self) -> Text {
    "gave up at max_steps = {@max_steps}, though there may still be a loop"
  }
}

// No run could take this many steps, which at one a nanosecond would last 292 years.
const no_limit = Int.max_value()

// The state that stepping one at a time gets to.
pub spec fn state_at<T>(start: T, at: Int, step: fn(take T) -> T) -> T {
  if at <= 0 { start } else { step(state_at(start, at - 1, step)) }
}

// The state at step `at` is seen again `gap` steps later.
pub spec fn comes_back<T>(
  start: T,
  at: Int,
  gap: Int,
  step: fn(take T) -> T,
  same: fn(T, T) -> Bool,
) -> Bool {
  same(state_at(start, at, step), state_at(start, at + gap, step))
}

// What the package asks of `same`: it's an equivalence, and stepping preserves it.
pub spec fn is_lawful<T>(step: fn(take T) -> T, same: fn(T, T) -> Bool) -> Bool {
  (every a: T { same(a, a) })
    and (every a: T {
      every b: T {
        if same(a, b) { same(b, a) and same(step(a), step(b)) }
      }
    })
    and (every a: T {
      every b: T {
        every c: T {
          if same(a, b) and same(b, c) { same(a, c) }
        }
      }
    })
}

// The sequence loops, and `steps` is at least 4 * (lead_in + period).
pub spec fn is_enough<T>(
  steps: Int,
  start: T,
  step: fn(take T) -> T,
  same: fn(T, T) -> Bool,
) -> Bool {
  any shape: Cycle {
    comes_back(start, shape.lead_in, shape.period, step, same)
      and steps >= 4 * (shape.lead_in + shape.period)
  }
}

// `steps` is enough for a jump that's given `known_loop`. If the sequence has that loop, its
// lead_in + period is enough. If not, the jump may waste that many before it searches, but never
// more than 18 times the real lead_in + period.
pub spec fn is_enough_with<T>(
  known_loop: Cycle?,
  steps: Int,
  start: T,
  step: fn(take T) -> T,
  same: fn(T, T) -> Bool,
) -> Bool {
  known = known_loop else return is_enough(steps, start, step, same)
  spare = steps - (known.lead_in + known.period)
  (spare >= 0 and comes_back(start, known.lead_in, known.period, step, same)) or any shape: Cycle {
    comes_back(start, shape.lead_in, shape.period, step, same)
      and (spare >= 4 * (shape.lead_in + shape.period)
        or steps >= 22 * (shape.lead_in + shape.period))
  }
}

// What a counter gains in the step that follows step `at`.
pub spec fn gain_at<T>(start: T, at: Int, step: fn(take T) -> T, counter: Counter<T>) -> Int {
  counter(state_at(start, at + 1, step)) - counter(state_at(start, at, step))
}

// What the package asks of a counter, for the first `steps` steps. It can't be asked for all of
// them, since an Int that gains in every lap has to overflow in the end.
pub spec fn gains_alike<T>(
  start: T,
  steps: Int,
  step: fn(take T) -> T,
  same: fn(T, T) -> Bool,
  counter: Counter<T>,
) -> Bool {
  every a in 0..steps {
    every b in 0..steps {
      if same(state_at(start, a, step), state_at(start, b, step)) {
        gain_at(start, a, step, counter) == gain_at(start, b, step, counter)
      }
    }
  }
}

// The first step, from `from` on, whose state is the same as the one at step `at`.
pub spec fn first_seen<T>(
  start: T,
  from: Int,
  at: Int,
  step: fn(take T) -> T,
  same: fn(T, T) -> Bool,
) -> Int {
  decreases at - from

  if from >= at or same(state_at(start, from, step), state_at(start, at, step)) { return from }
  first_seen(start, from + 1, at, step, same)
}

// What a counter would read at step `at` if it had room to grow. This adds up every step, each of
// which gains what it did when its state was first seen.
pub spec fn reading_at<T>(
  start: T,
  at: Int,
  step: fn(take T) -> T,
  same: fn(T, T) -> Bool,
  counter: Counter<T>,
) -> Int {
  if at <= 0 { return counter(start) }
  gain = gain_at(start, first_seen(start, 0, at - 1, step, same), step, counter)
  reading_at(start, at - 1, step, same, counter) + gain
}

// Returns the smallest lead-in and period that describe the sequence. It calls `step` at most
// 4 * (lead_in + period) times, and fails if it would need more calls than `max_steps`.
pub fn find<T: Copy>(
  start: T,
  step: pure fn(take T) -> T,
  same: pure fn(T, T) -> Bool,
  max_steps: Count = no_limit,
) -> Cycle fails GaveUp {
  // From the lead-in on, every state comes back after one period.
  claim if succeeds and is_lawful(step, same) {
    every at: Count {
      if at >= result.lead_in { comes_back(start, at, result.period, step, same) }
    }
  }

  // No state comes back sooner than that, and none before the lead-in ever does.
  claim if succeeds and is_lawful(step, same) {
    every other: Cycle {
      if comes_back(start, other.lead_in, other.period, step, same) {
        result.lead_in <= other.lead_in and result.period <= other.period
      }
    }
  }

  claim if is_lawful(step, same) and is_enough(max_steps, start, step, same) { succeeds }
  claim shape_found(start, max_steps, step, same)
    == if succeeds { (result.lead_in, result.period) } else { none }

  find_loop(start, step, same, max_steps, measure_nothing).shape
}

// The same as `find`, with the same calls of `step`, but it also returns each counter's gain.
pub fn find_with_counters<T: Copy>(
  start: T,
  step: pure fn(take T) -> T,
  same: pure fn(T, T) -> Bool,
  counters: [Counter<T>],
  max_steps: Count = no_limit,
) -> CycleWithGains fails GaveUp {
  claim if succeeds { result.gains.size == counters.size }

  // From the lead-in on, every lap changes each counter by its gain.
  claim if succeeds and is_lawful(step, same) {
    every index, counter in counters {
      every at: Count {
        if at >= result.lead_in and gains_alike(start, at + result.period, step, same, counter) {
          counter(state_at(start, at + result.period, step))
            == counter(state_at(start, at, step)) + result.gains[index]
        }
      }
    }
  }

  // `find` claims this too, so the two give up at the same limits, and otherwise agree.
  claim shape_found(start, max_steps, step, same)
    == if succeeds { (result.lead_in, result.period) } else { none }

  Loop { shape, measured: gains } = find_loop(start, step, same, max_steps, (before, after) => {
    counters.map(counter => i128(counter(after)) - counter(before))
  })

  prove every counter in counters {
    every at: Count {
      if is_lawful(step, same)
          and at >= shape.lead_in
          and gains_alike(start, at + shape.period, step, same, counter) {
        counter(state_at(start, at + shape.period, step)) - counter(state_at(start, at, step))
          == counter(state_at(start, shape.lead_in + shape.period, step))
            - counter(state_at(start, shape.lead_in, step))
      }
    }
  } by {
    laps_read_alike(start, shape.lead_in, shape.period, at, step, same, counter)
  }

  CycleWithGains { lead_in: shape.lead_in, period: shape.period, gains }
}

type Loop<Measure> { shape: Cycle, measured: Measure }

// Finds the loop, and calls `measure` with the states before and after its first lap.
fn find_loop<T: Copy, Measure: Owned>(
  start: T,
  step: pure fn(take T) -> T,
  same: pure fn(T, T) -> Bool,
  max_steps: Count,
  measure: pure fn(T, T) -> Measure,
) -> Loop<Measure> fails GaveUp {
  claim if succeeds {
    before = state_at(start, result.shape.lead_in, step)
    after = state_at(start, result.shape.lead_in + result.shape.period, step)
    same(before, after) and identical(result.measured, measure(before, after))
  }

  claim shape_found(start, max_steps, step, same)
    == if succeeds { (result.shape.lead_in, result.shape.period) } else { none }

  var ahead = copy start
  Progress { at, lap, .. } = search(edit ahead, max_steps, step, same, measure_nothing)
  period = lap?.period else fail GaveUp { max_steps }
  if period > max_steps - at { fail GaveUp { max_steps } }

  // Two states that are a period apart are first the same where the loop begins.
  ahead = start
  advance(edit ahead, period, step)
  var behind = copy start, lead_in = 0, steps_taken = at + period
  spec most_lead_in = (max_steps - steps_taken) / 2
  while not same(behind, ahead) {
    invariant identical(behind, state_at(start, lead_in, step))
    invariant identical(ahead, state_at(start, lead_in + period, step))

    // Each pass takes two steps, and never goes over the limit.
    invariant steps_taken == at + period + 2 * lead_in and steps_taken <= max_steps
    invariant lead_in_end(start, lead_in, period, most_lead_in, step, same)
      == lead_in_end(start, 0, period, most_lead_in, step, same)
    invariant every earlier in 0..lead_in { not comes_back(start, earlier, period, step, same) }

    if max_steps - steps_taken < 2 { fail GaveUp { max_steps } }
    step_once(edit behind, step)
    step_once(edit ahead, step)
    lead_in += 1
    steps_taken += 2
  }

  prove every later: Count {
    if is_lawful(step, same) and later >= lead_in { comes_back(start, later, period, step, same) }
  } by {
    keeps_coming_back(start, lead_in, period, later, step, same)
  }

  Loop { shape: Cycle { lead_in, period }, measured: measure(behind, ahead) }
}

// Each call of `step` takes stack for several states, which `find_loop` would otherwise hold all
// through its search.
fn step_once<T: Copy>(edit state: T, step: pure fn(take T) -> T) { call_step(edit state, step) }

// Returns the state at step number `target`. It calls `step` at most 4 * (lead_in + period) times,
// and fails if it would need more calls than `max_steps`. It never goes past `target`, so the
// sequence doesn't have to loop.
//
// If the sequence has `known_loop`, its lead_in + period calls are enough. If it doesn't, the jump
// notices, and searches for the real loop.
pub fn jump<T: Copy>(
  start: T,
  target: Count,
  step: pure fn(take T) -> T,
  same: pure fn(T, T) -> Bool,
  max_steps: Count = no_limit,
  known_loop: Cycle? = none,
) -> T fails GaveUp {
  claim if succeeds and is_lawful(step, same) { same(result, state_at(start, target, step)) }
  claim if target <= max_steps { succeeds }
  claim if is_lawful(step, same) and is_enough_with(known_loop, max_steps, start, step, same) {
    succeeds
  }

  claim if landing_step(start, target, max_steps, known_loop, step, same) is some(at) {
    succeeds and identical(result, state_at(start, at, step))
  } else {
    fails
  }

  last = min(target, max_steps)
  shortcut = shortcut_to(target, known_loop)
  var state = copy start
  Progress { at, taken, lap } = approach(edit state, last, shortcut, step, same, measure_nothing)

  // Whole laps of the loop change nothing.
  steps_left = if lap?.period is some(period) { (target - at) % period } else { target - at }
  proof {
    steps_add_up(start, at, steps_left, step)
    if is_lawful(step, same) and lap?.period is some(period) {
      keeps_coming_back(start, taken - period, period, at, step, same)
      laps_change_nothing(start, at, period, target - at, step, same)
    }
  }

  prove taken == at or steps_left == 0
  if steps_left > max_steps - taken { fail GaveUp { max_steps } }
  advance(edit state, steps_left, step)
  state
}

// The same as `jump`, for a step number of any size, such as 10^100.
pub fn jump_big<T: Copy>(
  start: T,
  target: Nat,
  step: pure fn(take T) -> T,
  same: pure fn(T, T) -> Bool,
  max_steps: Count = no_limit,
  known_loop: Cycle? = none,
) -> T fails GaveUp {
  claim if succeeds and is_lawful(step, same) {
    same(result, state_at(start, target.value(), step))
  }

  claim if target.value() <= max_steps { succeeds }
  claim if is_lawful(step, same) and is_enough_with(known_loop, max_steps, start, step, same) {
    succeeds
  }

  claim if landing_step(start, target.value(), max_steps, known_loop, step, same) is some(at) {
    succeeds and identical(result, state_at(start, at, step))
  } else {
    fails
  }

  if to_count(target) is some(near) { return jump(start, near, step, same, max_steps, known_loop) }

  // The target is beyond any limit, so only a loop can lead to it.
  shortcut = shortcut_to_big(target, known_loop)
  var state = copy start
  Progress { at, taken, lap } =
    approach(edit state, max_steps, shortcut, step, same, measure_nothing)
  period = lap?.period else fail GaveUp { max_steps }
  Distance { steps_left, .. } = distance_in_laps(at, target, period)
  proof {
    steps_add_up(start, at, steps_left, step)
    if is_lawful(step, same) {
      keeps_coming_back(start, taken - period, period, at, step, same)
      laps_change_nothing(start, at, period, target.value() - at, step, same)
    }
  }

  prove taken == at or steps_left == 0
  if steps_left > max_steps - taken { fail GaveUp { max_steps } }
  advance(edit state, steps_left, step)
  state
}

// The same as `jump_big`, with the same calls of `step`, but it also returns what each counter
// would read after stepping all the way.
pub fn jump_with_counters<T: Copy>(
  start: T,
  target: Nat,
  step: pure fn(take T) -> T,
  same: pure fn(T, T) -> Bool,
  counters: [Counter<T>],
  max_steps: Count = no_limit,
  known_loop: Cycle? = none,
) -> Landing<T> fails GaveUp {
  claim if succeeds { result.readings.size == counters.size }

  // Each reading is the one that stepping gets to.
  claim if succeeds and is_lawful(step, same) {
    every index, counter in counters {
      if gains_alike(start, target.value(), step, same, counter) {
        result.readings[index].value() == counter(state_at(start, target.value(), step))
      }
    }
  }

  // If the counter would overflow on the way, it only has to last for the steps that a jump takes.
  claim if succeeds and is_lawful(step, same) {
    every index, counter in counters {
      every steps: Count {
        if is_enough_with(known_loop, steps, start, step, same)
            and gains_alike(start, steps, step, same, counter) {
          result.readings[index].value() == reading_at(start, target.value(), step, same, counter)
        }
      }
    }
  }

  // The other jumps claim this too, so they all give up at the same limits, and otherwise agree.
  claim if landing_step(start, target.value(), max_steps, known_loop, step, same) is some(at) {
    succeeds and identical(result.state, state_at(start, at, step))
  } else {
    fails
  }

  near = to_count(target)
  last = min(near else max_steps, max_steps)
  shortcut = shortcut_to_big(target, known_loop)
  var state = copy start
  Progress { at, taken, lap } = approach(edit state, last, shortcut, step, same, (from, to) => {
    counters.map(counter => Change { before: counter(from), after: counter(to) })
  })

  Lap { period, measured: changes } = lap else {
    if near != at { fail GaveUp { max_steps } }
    prove every counter in counters {
      if is_lawful(step, same) and gains_alike(start, at, step, same, counter) {
        reading_at(start, at, step, same, counter) == counter(state)
      }
    } by {
      reads_as_stepped(start, at, step, same, counter)
    }

    readings = counters.map(counter => Integer.from_int(counter(state)))
    return Landing { state, readings }
  }

  Distance { laps, steps_left } = distance_in_laps(at, target, period)
  prove taken == at or steps_left == 0
  if steps_left > max_steps - taken { fail GaveUp { max_steps } }
  advance(edit state, steps_left, step)

  proof steps_add_up(start, at, steps_left, step)
  prove target.value() == at + steps_left + laps.value() * period
  prove changes.size == counters.size
  prove every index, counter in counters {
    changes[index].before == counter(state_at(start, taken - period, step))
      and changes[index].after == counter(state_at(start, taken, step))
  }

  // Every lap that was skipped would have changed a counter as much as the one that was run.
  var readings = List<Integer>()
  for index, counter in counters {
    invariant readings.size == index
    invariant every done in 0..index {
      readings[done].value()
        == laps.value() * (changes[done].after - changes[done].before) + counters[done](state)
    }

    readings.push(changes[index].times(laps).add_int(counter(state)))
  }

  prove every index, counter in counters {
    if is_lawful(step, same) and gains_alike(start, taken + steps_left, step, same, counter) {
      readings[index].value() == reading_at(start, target.value(), step, same, counter)
    }
  } by {
    reads_as_stepped(start, taken - period, step, same, counter)
    reads_as_stepped(start, taken, step, same, counter)
    reads_as_stepped(start, at + steps_left, step, same, counter)
    laps_add_up(start, taken - period, period, at + steps_left, laps.value(), step, same, counter)
  }

  prove every counter in counters {
    if is_lawful(step, same) and gains_alike(start, target.value(), step, same, counter) {
      reading_at(start, target.value(), step, same, counter)
        == counter(state_at(start, target.value(), step))
    }
  } by {
    reads_as_stepped(start, target.value(), step, same, counter)
  }

  Landing { state, readings }
}

// A counter's readings at the two ends of a lap.
type Change { before: Int, after: Int }

// The difference may not fit in an Int, and `Integer.mul`'s recursion can't be proved not to panic.
fn Change.times(self, laps: Integer) -> Integer { laps.mul_int(@after).sub(laps.mul_int(@before)) }

fn to_count(number: Nat) -> Count? { Count.of(try number.to_u64()) }

type Distance { laps: Integer, steps_left: Count }

fn distance_in_laps(at: Count, target: Nat, period: Period) -> Distance {
  proved require at <= target.value()
  claim result.laps.value() == (target.value() - at) / period
  claim result.steps_left == (target.value() - at) % period

  distance = target.checked_sub(Nat.from_u64(u64(at))) else panic("the target is still ahead")

  // `div_rem` is no faster for so small a divisor, and its recursion can't be proved not to panic.
  division = distance.long_div_rem(Nat.from_u64(u64(period))) else panic("a period isn't 0")
  steps_left = to_count(division.remainder) else panic("a remainder is less than the period")
  Distance { laps: division.quotient.to_integer(), steps_left }
}

// A known loop, and how far round it the target is.
type Shortcut { shape: Cycle, offset: Count } where offset < shape.period

// A known loop is only of use if its first lap ends by the step `target`. The limit has no say in
// that, or else raising it could make a jump take a longer way and give up.
fn within_reach(known_loop: Cycle?, target: Count) -> Cycle? {
  shape = try known_loop
  if shape.period <= target - shape.lead_in { shape } else { none }
}

fn shortcut_to(target: Count, known_loop: Cycle?) -> Shortcut? {
  claim result == shortcut_for(target, known_loop)

  shape = try within_reach(known_loop, target)
  Shortcut { shape, offset: (target - shape.lead_in) % shape.period }
}

fn shortcut_to_big(target: Nat, known_loop: Cycle?) -> Shortcut? {
  claim result == shortcut_for(target.value(), known_loop)

  shape = try within_reach(known_loop, to_count(target) else no_limit)
  Shortcut { shape, offset: distance_in_laps(shape.lead_in, target, shape.period).steps_left }
}

// The hare has the state at step `at`, from which a jump goes on. There's a lap if that state is in
// the loop, and the loop has been seen to close. `taken` counts the steps so far, which only a
// shortcut takes past `at`.
//
// The functions below move the hare with `edit`, and don't take or return it. A state may be a
// large array, and an unoptimized build gives it new stack in each place that it's passed by value.
type Progress<Measure> { at: Count, taken: Count, lap: Lap<Measure>? }
type Lap<Measure> { period: Period, measured: Measure }

fn measure_nothing<T>(_before: T, _after: T) {}

// Runs the hare as `search` does, but tries the shortcut first.
fn approach<T: Copy, Measure: Owned>(
  edit hare: T,
  last: Count,
  shortcut: Shortcut?,
  step: pure fn(take T) -> T,
  same: pure fn(T, T) -> Bool,
  measure: pure fn(T, T) -> Measure,
) -> Progress<Measure> {
  proved require if shortcut is some(route) { lap_end(route) <= no_limit }
  spec start = old hare
  spec stop = approach_end(start, last, shortcut, step, same)

  claim stops_at(hare, result, stop, start, step, same, measure)
  claim if succeeds { made_calls(result.taken, result.taken) } except [step, same, measure]
  claim stop.taken <= last and (stop.period > 0 or stop.at == last)
  claim stop.taken == stop.at or (shortcut is some(route) and stop == shortcut_end(route))

  // A loop that the sequence has leads to the target by the end of its first lap.
  claim if shortcut is some(route) and has_loop(start, route.shape, step, same) {
    ends_in_time(stop, route) or (stop.period == 0 and last < lap_end(route))
  }

  // No known loop, right or wrong, delays a search for long.
  claim every shape: Cycle {
    if is_lawful(step, same) and has_loop(start, shape, step, same) {
      is_prompt(stop, shape, most_delay(shortcut, shape))
    }
  }

  route = shortcut else return search(edit hare, last, step, same, measure)
  tried = follow(edit hare, last, route, step, same, measure)
  if tried.lap is not none { return tried }

  proof loops_from_any_step(start, tried.at, step, same)

  // The known loop was wrong, or there are no steps left. Searching on from here takes no step
  // twice, so a limit of `target` is still enough.
  search_on(edit hare, tried.at, last, step, same, measure)
}

// Runs the hare through a known lead-in and lap. If the lap closes, the hare is left with the state
// in it that's the same as the target's. The whole lap is run even so, because only its end can
// show that the loop is real, and what a lap gains.
fn follow<T: Copy, Measure: Owned>(
  edit hare: T,
  last: Count,
  shortcut: Shortcut,
  step: pure fn(take T) -> T,
  same: pure fn(T, T) -> Bool,
  measure: pure fn(T, T) -> Measure,
) -> Progress<Measure> {
  proved require lap_end(shortcut) <= no_limit
  spec start = old hare
  spec stop = follow_end(start, last, shortcut, step, same)

  claim stops_at(hare, result, stop, start, step, same, measure)
  claim if succeeds { made_calls(result.taken, result.taken) } except [step, same, measure]
  claim stop.taken <= last
  claim ends_in_time(stop, shortcut)
    or (stop == no_lap(last) and last < lap_end(shortcut))
    or (stop == no_lap(lap_end(shortcut)) and not has_loop(start, shortcut.shape, step, same))
  claim every shape: Cycle {
    if is_lawful(step, same) and has_loop(start, shape, step, same) {
      stop.taken <= 6 * latest_meeting(shape)
        and (stop.taken > stop.at or stop.period <= shape.period)
    }
  }

  Cycle { lead_in, period } = shortcut.shape
  (landing_at, end_at) = (lead_in + shortcut.offset, lead_in + period)
  proof {
    loops_from_any_step(start, lead_in, step, same)
    loops_from_any_step(start, landing_at, step, same)
  }

  // A leg only ends short if it has found the real loop, or has no steps left.
  entry = run_to(edit hare, 0, lead_in, last, step, same, measure)
  if entry.at < lead_in { return entry }

  // The hare waits here while copies of it run on. If it ran on itself, and left a copy that's only
  // read, an optimized build could move that copy's Box to the stack, however large it is.
  var landing_state = copy hare
  landing = run_to(edit landing_state, lead_in, landing_at, last, step, same, measure)
  if landing.at < landing_at {
    hare = landing_state
    return landing
  }

  var end_state = copy landing_state
  end = run_to(edit end_state, landing_at, end_at, last, step, same, measure)
  if end.at < end_at or not call_same(hare, end_state, same) {
    hare = end_state
    return end
  }

  lap = Lap { period, measured: measure(hare, end_state) }
  hare = landing_state
  Progress { at: landing_at, taken: end_at, lap }
}

// Runs the hare from the step `from` to the step `to`, but not past `last`. A known loop may be far
// longer than the real one, so this stops early if it comes across that. It only looks in the first
// half of the way, which leaves room to go round to the target without passing `to`.
fn run_to<T: Copy, Measure: Owned>(
  edit hare: T,
  from: Count,
  to: Count,
  last: Count,
  step: pure fn(take T) -> T,
  same: pure fn(T, T) -> Bool,
  measure: pure fn(T, T) -> Measure,
) -> Progress<Measure> {
  proved require from <= min(to, last)
  claim if succeeds {
    made_calls(result.taken - from, min(result.taken - from, (to - from) / 2))
  } except [step, same, measure]

  claim from <= result.at <= last
  claim if result.lap is some(lap) {
    result.at + lap.period <= to
  } else {
    result.at == min(to, last)
  }

  claim every start: T {
    if identical(old hare, state_at(start, from, step)) {
      stops_at(hare, result, run_end(start, from, to, last, step, same), start, step, same, measure)
    }
  }

  claim every shape: Cycle {
    if is_lawful(step, same) and has_loop(old hare, shape, step, same) {
      result.at - from <= 2 * latest_meeting(shape) and (result.lap?.period else 0) <= shape.period
    }
  }

  searched = search_on(edit hare, from, min(from + (to - from) / 2, last), step, same, measure)
  if searched.lap is not none { return searched }

  at = min(to, last)
  prove every start: T {
    identical(
      state_at(state_at(start, searched.at, step), at - searched.at, step),
      state_at(start, at, step),
    )
  } by {
    steps_add_up(start, searched.at, at - searched.at, step)
  }

  advance(edit hare, at - searched.at, step)
  Progress { at, taken: at, lap: none }
}

// The same as `search`, but the hare begins at step `from`.
fn search_on<T: Copy, Measure: Owned>(
  edit hare: T,
  from: Count,
  last: Count,
  step: pure fn(take T) -> T,
  same: pure fn(T, T) -> Bool,
  measure: pure fn(T, T) -> Measure,
) -> Progress<Measure> {
  proved require from <= last
  spec period = result.lap?.period else 0

  claim if succeeds { made_calls(result.taken - from, result.taken - from) } except [
    step,
    same,
    measure,
  ]
  claim from + period <= result.at <= last and (period > 0 or result.at == last)
  claim every start: T {
    if identical(old hare, state_at(start, from, step)) {
      stop = search_on_end(start, from, last, step, same)
      stops_at(hare, result, stop, start, step, same, measure)
    }
  }

  claim every shape: Cycle {
    if is_lawful(step, same) and has_loop(old hare, shape, step, same) {
      is_prompt(Stop { at: result.at, period, taken: result.at }, shape, from)
    }
  }

  Progress { at, lap, .. } = search(edit hare, last - from, step, same, measure)
  prove every start: T {
    every more in 0..=at {
      identical(
        state_at(state_at(start, from, step), more, step),
        state_at(start, from + more, step),
      )
    }
  } by {
    steps_add_up(start, from, more, step)
  }

  Progress { at: from + at, taken: from + at, lap }
}

// Runs the hare until it has been round the loop, or has reached the step `last`.
//
// The tortoise waits at steps 0, 1, 3, 7 and so on, while the hare runs on to the next of those.
// Once the tortoise is in the loop and waits long enough, the hare comes round to it in one period.
// `measure` is then called with both, so that the tortoise's state needn't outlive the search.
fn search<T: Copy, Measure: Owned>(
  edit hare: T,
  last: Count,
  step: pure fn(take T) -> T,
  same: pure fn(T, T) -> Bool,
  measure: pure fn(T, T) -> Measure,
) -> Progress<Measure> {
  spec start = old hare

  claim identical(hare, state_at(start, result.at, step)) and result.taken == result.at
  claim (result.at, result.lap?.period else 0) == search_end(start, 0, 0, last, step, same)
  claim if succeeds { made_calls(result.taken, result.taken) } except [step, same, measure]
  claim result.at <= last and (result.lap is not none or result.at == last)
  claim if result.lap?.period is some(period) {
    period <= result.at and comes_back(start, result.at - period, period, step, same)
  }

  claim if result.lap is some(lap) {
    identical(lap.measured, measure(state_at(start, result.at - lap.period, step), hare))
  }

  claim every shape: Cycle {
    if is_lawful(step, same) and comes_back(start, shape.lead_in, shape.period, step, same) {
      if result.lap?.period is some(period) {
        result.at <= latest_meeting(shape)
          and period <= shape.period
          and comes_back(start, shape.lead_in, period, step, same)
      } else {
        result.at < latest_meeting(shape)
      }
    }
  }

  var tortoise = copy hare, tortoise_at = 0, hare_at = 0
  while hare_at < last {
    invariant 0 <= tortoise_at <= hare_at <= min(last, 2 * tortoise_at)
    invariant identical(tortoise, state_at(start, tortoise_at, step))
    invariant identical(hare, state_at(start, hare_at, step))
    invariant search_end(start, tortoise_at, hare_at, last, step, same)
      == search_end(start, 0, 0, last, step, same)
    invariant every tried in 1..=hare_at - tortoise_at {
      not comes_back(start, tortoise_at, tried, step, same)
    }

    invariant every shape: Cycle {
      if is_lawful(step, same) and comes_back(start, shape.lead_in, shape.period, step, same) {
        tortoise_at + shape.period <= latest_meeting(shape) and hare_at < latest_meeting(shape)
      }
    }

    prove every shape: Cycle {
      if is_lawful(step, same)
          and comes_back(start, shape.lead_in, shape.period, step, same)
          and shape.lead_in <= tortoise_at {
        comes_back(start, tortoise_at, shape.period, step, same)
          and hare_at - tortoise_at < shape.period
      }
    } by {
      keeps_coming_back(start, shape.lead_in, shape.period, tortoise_at, step, same)
    }

    call_step(edit hare, step)
    hare_at += 1
    gap = hare_at - tortoise_at
    if call_same(tortoise, hare, same) {
      proof if is_lawful(step, same) { first_gap_is_least(start, tortoise_at, gap, step, same) }
      lap = Lap { period: gap, measured: measure(tortoise, hare) }
      return Progress { at: hare_at, taken: hare_at, lap }
    }

    if gap > tortoise_at {
      tortoise = hare
      tortoise_at = hare_at
    }
  }

  Progress { at: hare_at, taken: hare_at, lap: none }
}

fn advance<T: Copy>(edit state: T, steps: Count, step: pure fn(take T) -> T) {
  claim identical(state, state_at(old state, steps, step))
  claim if succeeds { call_step.calls.size == steps and call_same.calls.size == 0 } except [step]

  for done in 0..steps {
    invariant identical(state, state_at(old state, done, step))

    call_step(edit state, step)
  }
}

// A claim can't count the calls of a parameter, so a jump calls `step` and `same` through these.
// They're inline so that they don't slow an unoptimized build.
inline fn call_step<T: Copy>(edit state: T, step: pure fn(take T) -> T) { state = step(state) }
inline fn call_same<T>(a: T, b: T, same: pure fn(T, T) -> Bool) -> Bool { same(a, b) }
