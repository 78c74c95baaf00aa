// The arithmetic of skipping laps.
part of cycle

// The step that a jump goes to, which is an Int or a Nat. Each has its own arithmetic, so that
// `jump` never builds a big number.
trait Target {
  // A count of laps. Only a jump with counters uses it, so an Int target has none.
  type Laps: Owned

  spec step_number(self) -> Int

  // Returns none if it doesn't fit in an Int.
  near(self) -> Count?
    claim result == if @step_number() <= no_limit { @step_number() } else { none }

  // Splits the way from the step `at` into whole laps, and the steps that are left over.
  distance_from(self, at: Count, period: Period) -> Distance<Self.Laps>
    proved require at <= @step_number()
    claim result.steps_left == (@step_number() - at) % period
}

type Distance<Laps> { laps: Laps, steps_left: Count }

Count is Target {
  Laps = ()

  spec fn step_number(self) -> Int { self }
  inline fn near(self) -> Count? { self }

  inline fn distance_from(self, at: Count, period: Period) -> Distance<()> {
    Distance { laps: (), steps_left: (self - at) % period }
  }
}

Nat is Target {
  Laps = Integer

  spec fn step_number(self) -> Int { @value() }
  inline fn near(self) -> Count? { to_count(self) }

  fn distance_from(self, at: Count, period: Period) -> Distance<Integer> {
    claim result.laps.value() == (@value() - at) / period

    distance = @checked_sub(Nat.from_u64(u64(at))) else panic("the target is still ahead")

    // `div_rem` is no faster for so small a divisor, and its recursion can't be proved not to
    // panic.
    division = distance.long_div_rem(Nat.from_u64(u64(period))) else panic("a period isn't 0")
    steps_left = to_count(division.remainder) else panic("a remainder is less than the period")
    Distance { laps: division.quotient.to_integer(), steps_left }
  }
}

fn to_count(number: Nat) -> Count? { Count.of(try number.to_u64()) }

inline fn gains_between<T>(before: T, after: T, counters: [Counter<T>]) -> List<i128> {
  counters.map(counter => i128(counter(after)) - counter(before))
}

// What the counters would read if `state` went on for `laps` more laps, each with these `gains`.
fn readings_after_laps<T>(
  state: T,
  counters: [Counter<T>],
  laps: Integer,
  gains: [i128],
) -> List<Integer> {
  proved require gains.size == counters.size and every gain in gains { is_difference_of_ints(gain) }
  claim result.size == counters.size
  claim every index, counter in counters {
    result[index].value() == counter(state) + laps.value() * gains[index]
  }

  List.filled_by(counters.size, index => {
    gain_over(laps, gains[index]).add_int(counters[index](state))
  })
}

// This only multiplies by Ints, since `Integer.mul`'s recursion can't be proved not to panic.
fn gain_over(laps: Integer, gain: i128) -> Integer {
  proved require is_difference_of_ints(gain)
  claim result.value() == laps.value() * gain

  if Int.of(gain) is some(small) { return laps.mul_int(small) }
  most = if gain > 0 { Int.max_value() } else { Int.min_value() }
  laps.mul_int(most).sub(laps.mul_int(Int(most - gain)))
}

spec fn is_difference_of_ints(gain: Int) -> Bool { gain.abs() <= Int.max_value() - Int.min_value() }
