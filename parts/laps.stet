// The arithmetic of skipping laps.
part of cycle

// A counter's readings at the two ends of a lap.
type Change { before: Int, after: Int }

// The difference may not fit in an Int, and `Integer.mul`'s recursion can't be proved not to panic.
fn Change.times(self, laps: Integer) -> Integer { laps.mul_int(@after).sub(laps.mul_int(@before)) }

fn to_count(number: Nat) -> Count? { Count.of(try number.to_u64()) }

type Distance { laps: Integer, steps_left: Count }

fn distance_in_laps(at: Count, target: Nat, period: Period) -> Distance {
  proved require at <= target.value()
  claim result.laps.value() == (target.value() - at) / period
  claim result.steps_left == (target.value() - at) % period

  distance = target.checked_sub(Nat.from_u64(u64(at))) else panic("the target is still ahead")

  // `div_rem` is no faster for so small a divisor, and its recursion can't be proved not to panic.
  division = distance.long_div_rem(Nat.from_u64(u64(period))) else panic("a period isn't 0")
  steps_left = to_count(division.remainder) else panic("a remainder is less than the period")
  Distance { laps: division.quotient.to_integer(), steps_left }
}
