// Measures a 32-bit generator with no `max_steps`, which takes more steps than 32 bits can count.
import cycle

// This goes through every u32, since the increment is odd and the multiplier is 1 modulo 4.
fn next(seed: u32) -> u32 { seed *% 1_664_525 +% 1_013_904_223 }

fn main() {
  found = cycle.find(u32(0), next, (a, b) => a == b)
  Console.print("lead-in {found.lead_in}, period {found.period}")
}
