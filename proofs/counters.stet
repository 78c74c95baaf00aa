// Facts about what a counter gains and reads.
part of cycle

// States that are the same were first seen at the same step.
proof fn shares_first_sight<T>(
  start: T,
  from: Int,
  at: Int,
  later: Int,
  step: fn(take T) -> T,
  same: fn(T, T) -> Bool,
) {
  require is_lawful(step, same), 0 <= from <= at <= later
  require same(state_at(start, at, step), state_at(start, later, step))
  decreases at - from
  claim first_seen(start, from, at, step, same) == first_seen(start, from, later, step, same)
  claim from <= first_seen(start, from, at, step, same) <= at
  claim same(
    state_at(start, first_seen(start, from, at, step, same), step),
    state_at(start, at, step),
  )

  if from < at { shares_first_sight(start, from + 1, at, later, step, same) }
}

// For as long as a counter keeps to its rule, `reading_at` is what it really reads.
proof fn reads_as_stepped<T>(
  start: T,
  at: Int,
  step: fn(take T) -> T,
  same: fn(T, T) -> Bool,
  counter: Counter<T>,
) {
  require is_lawful(step, same), at >= 0, gains_alike(start, at, step, same, counter)
  claim reading_at(start, at, step, same, counter) == counter(state_at(start, at, step))

  if at > 0 {
    reads_as_stepped(start, at - 1, step, same, counter)
    shares_first_sight(start, 0, at - 1, at - 1, step, same)
  }
}

spec fn lap_gain<T>(
  start: T,
  at: Int,
  lap: Int,
  step: fn(take T) -> T,
  same: fn(T, T) -> Bool,
  counter: Counter<T>,
) -> Int {
  reading_at(start, at + lap, step, same, counter) - reading_at(start, at, step, same, counter)
}

// A lap gains the same wherever it begins. Moving it on by a step drops one gain and adds its like.
proof fn laps_gain_alike<T>(
  start: T,
  at: Int,
  lap: Int,
  later: Int,
  step: fn(take T) -> T,
  same: fn(T, T) -> Bool,
  counter: Counter<T>,
) {
  require is_lawful(step, same), 0 <= at <= later, lap >= 1
  require comes_back(start, at, lap, step, same)
  decreases later - at
  claim lap_gain(start, later, lap, step, same, counter)
    == lap_gain(start, at, lap, step, same, counter)

  if at < later {
    laps_gain_alike(start, at, lap, later - 1, step, same, counter)
    keeps_coming_back(start, at, lap, later - 1, step, same)
    shares_first_sight(start, 0, later - 1, later - 1 + lap, step, same)
  }
}

// The same, of the counter's own readings.
proof fn laps_read_alike<T>(
  start: T,
  at: Int,
  lap: Int,
  later: Int,
  step: fn(take T) -> T,
  same: fn(T, T) -> Bool,
  counter: Counter<T>,
) {
  require is_lawful(step, same), 0 <= at <= later, lap >= 1
  require comes_back(start, at, lap, step, same),
    gains_alike(start, later + lap, step, same, counter)
  decreases later - at
  claim counter(state_at(start, later + lap, step)) - counter(state_at(start, later, step))
    == counter(state_at(start, at + lap, step)) - counter(state_at(start, at, step))

  if at < later {
    laps_read_alike(start, at, lap, later - 1, step, same, counter)
    keeps_coming_back(start, at, lap, later - 1, step, same)
  }
}

// Whole laps add that many times the gain of one.
proof fn laps_add_up<T>(
  start: T,
  at: Int,
  lap: Int,
  later: Int,
  laps: Int,
  step: fn(take T) -> T,
  same: fn(T, T) -> Bool,
  counter: Counter<T>,
) {
  require is_lawful(step, same), 0 <= at <= later, lap >= 1, laps >= 0
  require comes_back(start, at, lap, step, same)
  decreases laps
  claim reading_at(start, later + laps * lap, step, same, counter)
    == reading_at(start, later, step, same, counter)
      + laps * lap_gain(start, at, lap, step, same, counter)

  if laps > 0 {
    laps_add_up(start, at, lap, later, laps - 1, step, same, counter)
    laps_gain_alike(start, at, lap, later + (laps - 1) * lap, step, same, counter)
  }
}

// What a counter gained in the lap that closed at `stop`.
spec fn closed_lap_gain<T>(
  start: T,
  stop: Stop,
  step: fn(take T) -> T,
  counter: Counter<T>,
) -> Int {
  counter(state_at(start, stop.steps_taken, step))
    - counter(state_at(start, stop.steps_taken - stop.period, step))
}

// The reading that a jump works out once its hare is at `stop`. That's what the counter reads where
// the jump lands, and the gain of the lap that closed for each lap that's skipped.
spec fn reading_by_laps<T>(
  start: T,
  target: Int,
  stop: Stop,
  step: fn(take T) -> T,
  counter: Counter<T>,
) -> Int {
  landed = counter(state_at(start, landed_at(stop, target), step))
  if stop.period <= 0 { return landed }
  landed + (target - stop.hare_at) / stop.period * closed_lap_gain(start, stop, step, counter)
}

// Every lap that a jump skips would have changed a counter as much as the one that it ran.
proof fn skipped_laps_add_up<T>(
  start: T,
  target: Int,
  stop: Stop,
  step: fn(take T) -> T,
  same: fn(T, T) -> Bool,
  counter: Counter<T>,
) {
  spec began = stop.steps_taken - stop.period
  spec landed = landed_at(stop, target)

  require is_lawful(step, same), 0 <= began <= stop.hare_at <= stop.steps_taken <= target
  require if stop.period > 0 { comes_back(start, began, stop.period, step, same) }
  require gains_alike(start, steps_in_all(stop, target), step, same, counter)

  claim reading_by_laps(start, target, stop, step, counter)
    == reading_at(start, target, step, same, counter)

  reads_as_stepped(start, began, step, same, counter)
  reads_as_stepped(start, stop.steps_taken, step, same, counter)
  reads_as_stepped(start, landed, step, same, counter)
  if stop.period > 0 {
    laps = (target - stop.hare_at) / stop.period
    laps_add_up(start, began, stop.period, landed, laps, step, same, counter)
  }
}
