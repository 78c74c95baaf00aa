# cycle
Finds the lead-in and period of a repeatedly applied pure function while holding only a few states, and jumps ahead to any distant step. It uses Brent's variant of the tortoise-and-hare method.

Add it to a program with `stet add PATH/TO/THIS/FOLDER me/cycle`.

    import big { Nat }
    import me/cycle

    // From 1, this gives 1, 2, 4, 8, 16, 32, 64, 28, ... 76, 52, and then 4 again.
    fn double(n: Int) -> Int { n * 2 % 100 }
    fn equal(a: Int, b: Int) -> Bool { a == b }

    fn main() {
      found = cycle.find(1, double, equal)
      Console.print("lead-in {found.lead_in}, period {found.period}")  // lead-in 2, period 20

      Console.print("{cycle.jump(1, 1_000_000_000_007, double, equal)}")  // 28
      Console.print("{cycle.jump_big(1, Nat.from_u64(10).pow(100), double, equal)}")  // 76

      // Set a limit if the sequence may never loop, or may take too long to.
      _ = cycle.find(0, n => n + 1, equal, max_steps: 1000) catch gave_up {
        Console.print("{gave_up}")  // gave up at max_steps = 1000, though there may still be a loop
      }
    }

demo/main.stet measures two small random number generators, and fast-forwards the Game of Life. demo/full_period.stet measures a 32-bit generator.

| Call | What it returns |
|-|-|
| `find(start, step, same)` | A `Cycle`. Its `lead_in` is the number of steps before the loop, and its `period` is the loop's length. |
| `jump(start, target, step, same)` | The state after `target` steps, where `target` is an Int that's 0 or more. It never steps past `target`, so the sequence needn't loop. |
| `jump_big(start, target, step, same)` | The same, for a `big.Nat` of any size. |

- **A state** can be of any type that can be copied, and `start` is at step 0.
- **`step`** and **`same`** have to be pure. `step` is handed its own state, so it can change a large one in place and return it.
- **`same`** has to be an equivalence, and states that it calls the same have to step to states that it calls the same. Nothing checks that. `==` is usually right, but it fails for a NaN, and for a step that depends on a Map's order or tells 0.0 from -0.0. For floats, compare their `bits()`. `same` may ignore a part that doesn't affect the rest, such as a generation counter, but a jump then doesn't bring that part up to date.
- **`max_steps`** is an optional last argument of each call, and limits how often `step` is called. Allow 4 × (lead-in + period). If the limit isn't enough, the call fails with `GaveUp`, which says nothing about whether there's a loop. With no limit and no loop, `find` keeps going, and a jump has to take every step to its `target`.

## What's proved
The proofs are for Int states, and for any `step` and `same` that always return.

If `same` keeps to the rule above, as `==` on Ints does for every `step`:
- From the lead-in on, every state comes back after one period. No state comes back sooner, and none before the lead-in ever does.
- A jump lands where stepping does, in every part of the state that `same` compares.
- If there's a loop, each call makes at most 4 × (lead-in + period) calls of `step`, and at most that many of `same`. It doesn't give up if `max_steps` is at least that.

Whatever `same` does:
- Neither `step` nor `same` is called more than `max_steps` times. A jump calls neither more than `target` times, and doesn't give up if `max_steps` is at least `target`.
- With no `max_steps`, the limit is the largest Int, so `jump` never gives up.
- No call panics, unless `target` or `max_steps` is negative.
- Every call ends, but perhaps only at its limit. The largest Int takes centuries to reach, so set `max_steps` if there may be no loop.

Other types of state go through the same generic code, but whether your `same` keeps to the rule is up to you, and a larger state costs more to copy. `jump_big`'s proofs rely on `big`'s own claims about its arithmetic. Running out of memory isn't covered.

## What's only tested
- A call holds at most three states besides `start`, counting the one that `step` is building. That's tested with large states under a memory limit. The compiler also checks that `find` and `jump` allocate nothing when the states are bytes.
- A `step` that works in place doesn't cost a copy for each call. The state is copied at most 4 times, plus once for each binary digit of lead-in + period.
- The work between the calls of `step` and `same` is linear in lead-in + period, and for `jump_big` in the number of `target`'s digits. That's tested with loops of a million states and a `target` of 64 million bits, where quadratic work would run out of time.
- A call gives up only if its limit is less than the steps that it takes with no limit.
- In all three calls, states that own or borrow memory work as Ints do.
- An optimized build finds a period of 2^32, with no `max_steps`.
