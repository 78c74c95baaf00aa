// The bounds on how many steps a call takes.
part of cycle

// The last step at which the hare can meet the tortoise. The tortoise only moves on from a step t
// that's before the loop, or whose wait of t + 1 steps is shorter than a period, and it moves to
// 2t + 1.
spec fn latest_meeting(shape: Cycle) -> Int {
  2 * max(shape.lead_in, shape.period - 1) + shape.period
}

// A known loop has three legs, and each is at most twice as long as a search.
spec fn most_delay(known_loop: Cycle?, shape: Cycle) -> Int {
  if known_loop is some(known) { min(length(known), 6 * latest_meeting(shape)) } else { 0 }
}

// The hare got no further than a search that began `delay` steps late.
spec fn is_prompt(stop: Stop, shape: Cycle, delay: Int) -> Bool {
  if stop.period == 0 { return stop.steps_taken < delay + latest_meeting(shape) }
  stop.steps_taken <= delay + latest_meeting(shape)
    and (stop.steps_taken > stop.hare_at or stop.period <= shape.period)
}

// The known loop's lap closed, or the hare came across a loop with a lap to spare.
spec fn ends_in_time(stop: Stop, known_loop: Cycle, landing_at: Int) -> Bool {
  stop == lap_closed(known_loop, landing_at)
    or (stop.period > 0
      and stop.steps_taken == stop.hare_at
      and stop.hare_at + stop.period <= length(known_loop))
}

spec fn made_calls(steps: Int, most_comparisons: Int) -> Bool {
  call_step.calls.size == steps and call_same.calls.size <= most_comparisons
}
