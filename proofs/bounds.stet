// The bounds on how many steps a call takes, in lengths of the real loop. A length is the lead-in
// plus the period.
//
//    3   A search ends by `latest_meeting`.
//    4   After it, a jump takes less than a period more, or `find` measures the lead-in.
//   18   Trying a known loop takes three legs, each of at most two searches' steps. That's 6 times 3.
//   22   A wrong loop may use up those 18, and then the jump needs its usual 4.
part of cycle

// The last step at which the hare can meet the tortoise. The tortoise only moves on from a step t
// that's before the loop, or whose wait of t + 1 steps is shorter than a period, and it moves to
// 2t + 1.
spec fn latest_meeting(shape: Cycle) -> Int {
  2 * max(shape.lead_in, shape.period - 1) + shape.period
}

// A leg searches its first half, so it would have found the real loop if it were any longer.
spec fn longest_leg(shape: Cycle) -> Int { 2 * latest_meeting(shape) }

// The most steps that `try_known_loop` takes, however long the known loop is.
spec fn longest_trial(shape: Cycle) -> Int { 3 * longest_leg(shape) }

// The table at the top of this file.
proof fn bounds_add_up(shape: Cycle) {
  spec most_for_jump = latest_meeting(shape) + shape.period
  spec most_for_find = latest_meeting(shape) + shape.period + 2 * shape.lead_in

  claim latest_meeting(shape) <= 3 * length(shape)
  claim most_for_jump <= most_for_find <= 4 * length(shape)
  claim longest_trial(shape) <= 18 * length(shape)
  claim longest_trial(shape) + most_for_jump <= 22 * length(shape)
}

// How many steps a known loop can take up before the search begins.
spec fn most_delay(known_loop: Cycle?, shape: Cycle) -> Int {
  if known_loop is some(known) { min(length(known), longest_trial(shape)) } else { 0 }
}

// The hare got no further than a search that began `delay` steps late.
spec fn is_prompt(stop: Stop, shape: Cycle, delay: Int) -> Bool {
  if stop.period == 0 { return stop.steps_taken < delay + latest_meeting(shape) }
  stop.steps_taken <= delay + latest_meeting(shape)
    and (stop.steps_taken > stop.hare_at or stop.period <= shape.period)
}

// The known loop's lap closed, or the hare came across a loop with a lap to spare.
spec fn ends_in_time(stop: Stop, known_loop: Cycle, landing_at: Int) -> Bool {
  stop == lap_closed(known_loop, landing_at)
    or (stop.period > 0
      and stop.steps_taken == stop.hare_at
      and stop.hare_at + stop.period <= length(known_loop))
}

spec fn made_calls(steps: Int, most_comparisons: Int) -> Bool {
  call_step.calls.size == steps and call_same.calls.size <= most_comparisons
}
