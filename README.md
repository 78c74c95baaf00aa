# cycle
This package finds where a sequence starts to repeat, and jumps ahead to any step of it, however distant. You could use it to measure a small random number generator, or to fast-forward a cellular automaton. It holds only a few states at once, by using Brent's variant of the tortoise-and-hare method.

You give it a starting state, a function that steps from one state to the next, and a test of whether two states are the same. If there are finitely many states, the sequence has to fall into a loop, which two numbers describe:

- The **lead-in** is the number of steps before the loop begins.
- The **period** is the number of steps in one **lap** of the loop.

For example, start at 1, and keep doubling modulo 100. That gives 1, 2, 4, 8, 16, 32, 64, 28, and so on to 76, 52, and then 4 again. The 1 and the 2 never come back, so the lead-in is 2. It takes 20 steps to get from 4 back to 4, so the period is 20.

## Getting started
In your project's folder, add the package with `stet add PATH/TO/THIS/FOLDER me/cycle`. Save this program there as doubling.stet, and run it with `stet run doubling.stet`. It prints what its comments say.

    import big { Nat }
    import me/cycle

    fn double(n: Int) -> Int { n * 2 % 100 }
    fn equal(a: Int, b: Int) -> Bool { a == b }

    fn main() {
      found = cycle.find(1, double, equal)
      Console.print("lead-in {found.lead_in}, period {found.period}")  // lead-in 2, period 20

      Console.print("{cycle.jump(1, 1_000_000_000_007, double, equal)}")  // 28
      Console.print("{cycle.jump_big(1, Nat.from_u64(10).pow(100), double, equal)}")  // 76

      // Set a limit if the sequence may never loop, or may take too long to.
      _ = cycle.find(0, n => n + 1, equal, max_steps: 1000) catch gave_up {
        Console.print("{gave_up}")  // gave up at max_steps = 1000, though there may still be a loop
      }
    }

There are two longer examples in this folder. `stet run demo/main.stet` measures two small random number generators, and fast-forwards the Game of Life. demo/full_period.stet measures a 32-bit generator, which needs the speed of `stet build`.

## The five calls
The last two take counters, which follow a number that keeps growing while the rest of the state loops. They have a section of their own below.

| Call | What it returns |
|-|-|
| `find(start, step, same)` | A `Cycle`, which has the `lead_in` and the `period`. |
| `jump(start, target, step, same)` | The state after `target` steps, where `target` is an Int that's 0 or more. It never steps past `target`, so the sequence needn't loop. |
| `jump_big(start, target, step, same)` | The same, for a `big.Nat` of any size. |
| `find_with_counters(start, step, same, counters)` | The `lead_in` and the `period`, and `gains`, which has each counter's gain over one lap of the loop, as an i128. |
| `jump_with_counters(start, target, step, same, counters)` | The `state` that `jump_big` returns, and `readings`, which has what each counter would read after `target` steps, as a `big.Integer`. |

- **A state** can be of any type that can be copied, and `start` is at step 0.
- **`step`** and **`same`** have to be pure. `step` is handed its own state, so it can change a large one in place and return it.
- **`same`** has to be an equivalence, and states that it calls the same have to step to states that it calls the same. Nothing checks that. `==` is usually right, but it fails for a NaN, and for a step that depends on a Map's order or tells 0.0 from -0.0. For floats, compare their `bits()`. `same` may ignore a part that doesn't affect the rest, such as a generation counter, but a jump then doesn't bring that part up to date. To know its value, use a counter.
- **`max_steps`** is an optional argument of each call, and limits how often `step` is called. Allow 4 × (lead-in + period), or just lead-in + period for a jump with a known loop. If the limit isn't enough, the call fails with `GaveUp`, which says nothing about whether there's a loop. With no limit and no loop, `find` keeps going, and a jump has to take every step to its `target`.

## A loop that you already know
Most of a jump's work is finding the loop. If you have the loop already, give it to any of the three jumps as `known_loop`, which is an optional argument after `max_steps`.

    import big { Nat }
    import me/cycle

    fn double(n: Int) -> Int { n * 2 % 100 }
    fn equal(a: Int, b: Int) -> Bool { a == b }

    fn main() {
      found = cycle.find(1, double, equal)
      limit = found.lead_in + found.period
      Console.print("{limit} steps are enough")  // 22 steps are enough

      near = cycle.jump(1, 1_000_000_000_007, double, equal, max_steps: limit, known_loop: found)
      Console.print("{near}")  // 28

      googol = Nat.from_u64(10).pow(100)
      far = cycle.jump_big(1, googol, double, equal, max_steps: limit, known_loop: found)
      Console.print("{far}")  // 76
    }

- **A limit of lead-in + period is enough,** however far the target is. For a nearer target, so is `target`.
- **You can write a loop out,** as in `cycle.Cycle { lead_in: 0, period: 65_536 }`, or build one from the two numbers that `find_with_counters` returns. The lead-in counts from this jump's `start`. A longer lead-in than the real one will do, and so will a multiple of the period.
- **A wrong loop costs steps, but never gives a wrong answer.** Before a jump skips any lap, it runs one and checks that it closes. If it doesn't, the jump searches for the real loop without telling you, and gives up if that takes it past `max_steps`. To leave room for that, allow the lead-in + period that you gave plus 4 × the real (lead-in + period). It never needs more than 22 × the real one.
- **A known loop saves steps, but a jump still compares states all along the way,** in case the loop that you gave is far too long. So a slow `same` makes a slow jump. Take a List of a million zeros, and a step that adds 1 to the middle cell, modulo 100,000. With the right loop and `==`, a jump to step 1,000,000,000,007 takes about 15 seconds. Have `same` look first at the part that's likeliest to differ, as in `a[middle] == b[middle] and a == b`, and it takes under 0.1 seconds.

## Counters
Many sequences loop in shape while a number keeps growing, such as a score or a position. Leave that number out of `same`, and pass a counter that reads it.

    import big { Nat }
    import me/cycle

    type Dial { angle: Int, turns: Int }

    fn turn(dial: Dial) -> Dial { Dial { angle: (dial.angle + 90) % 360, turns: dial.turns + 1 } }
    fn same_angle(a: Dial, b: Dial) -> Bool { a.angle == b.angle }
    fn turns(dial: Dial) -> Int { dial.turns }

    fn main() {
      start = Dial { angle: 0, turns: 0 }

      landing = cycle.jump_with_counters(start, Nat.from_u64(1_000_003), turn, same_angle, [turns])
      Console.print("{landing.state.angle} degrees")  // 270 degrees
      Console.print("{landing.readings[0]} turns")  // 1000003 turns
      Console.print("out of date: {landing.state.turns}")  // out of date: 7

      found = cycle.find_with_counters(start, turn, same_angle, [turns])
      Console.print("period {found.period}, gain {found.gains[0]}")  // period 4, gain 4
    }

- **A count inside the returned `state` is still out of date,** since it misses the laps that were skipped. Use `readings`.
- **Two states that `same` calls the same have to gain the same amount in their next step.** Nothing checks that, and a counter that breaks it gets a wrong answer with no warning. For example, `dial.turns * dial.turns` gains 1 at angle 0 the first time round, and 9 the second time. At step 1,000,003 the jump says that it reads 10,000,009, and not 1,000,006,000,009.
- **A highest or lowest value so far breaks that rule if `same` ignores it,** and may still pass small trials. Say that a token goes round squares 0 to 3, `same` compares the square, and a counter reads the highest square so far. At step 1,000 that's 3. A jump says so with no known loop, but says 750 with the right one. Such a counter is safe if `same` compares that value too. As always, `same` also has to compare whatever that value depends on, such as the score behind a high score.
- **A counter** is a function from a state to an Int. It may start anywhere, go up or down, and read any part of the state. Pass a list of any length, and `gains` and `readings` keep its order. A list can't hold closures, so each is a named function, or a call such as `score(_, player)`.
- **Gains and readings are exact,** however large. The count in your own state only has to fit for the steps that are really taken, which are at most 4 × (lead-in + period), or as many as the section above gives for a known loop.
- **Counters cost no steps.** A call gives up at just the limits where it would without them, and then returns no readings or gains.

## Large states
A fixed-size array is kept on the stack, even inside a record, and a call needs room there for several copies. These sizes are tested to work, both under `stet run` and in an optimized build, as native programs with the default stack.

| Call | Ints in the state | Bytes |
|-|-|-|
| Any call with no known loop | 1,000,000 | 8,000,000 |
| Any jump with a known loop, right or wrong | 640,000 | 5,120,000 |

- **Your own variables share that stack.** Those sizes leave room for your `start`, the answer and one more state. Under `stet run`, a function keeps room for the answer of every jump that's written in it, so give each large jump a function of its own.
- **Keep a larger state in a List,** or put its array in a Box. Both are on the heap, and are tested with 16,000,000 Ints. An array that's too large stops the program with "The recursion is too deep, or a memory limit left too little stack", or fails to build with `frame-too-large`.

## What's proved
The proofs are for Int states, and for any `step`, `same` and counters that always return. Other types of state go through the same generic code, but whether your `same` keeps to its rule is up to you, and a larger state costs more to copy.

The proofs of `jump_big` and `jump_with_counters` rely on `big`'s own claims about its arithmetic. No proof covers running out of memory or stack.

### The answers are right
These hold if `same` keeps to its rule, as `==` on Ints does for every `step`.

- From the lead-in on, every state comes back after one period.
- No state comes back sooner than that, and none before the lead-in ever does.
- A jump lands where stepping does, in every part of the state that `same` compares. That's so even if its known loop is wrong.

### The work is bounded
If `same` keeps to its rule and the sequence loops, neither `step` nor `same` is called more often than this table says. A `max_steps` of that many is enough.

| Known loop | Most calls |
|-|-|
| None | 4 × the real (lead-in + period) |
| Right | The lead-in + period that you gave |
| Wrong | Those two added together, or 22 × the real (lead-in + period) if that's less |

With a known loop, these counts of calls are only partly proved, and so are the ones under "Limits are kept". A jump calls `step` from one place in its code, and `same` from another, and the proofs count the calls made there. That it calls them from nowhere else is only tested.

### Limits are kept
These hold whatever `same` and the counters do.

- Neither `step` nor `same` is called more than `max_steps` times.
- A jump calls neither more than `target` times, and doesn't give up if `max_steps` is at least `target`.
- With no `max_steps`, the limit is the largest Int, so `jump` never gives up.
- Every call ends, but perhaps only at its limit. The largest Int takes centuries to reach, so set `max_steps` if there may be no loop.
- No call panics, unless `target` or `max_steps` is negative.

### Counters are exact
These hold if `same` and the counter both keep to their rules.

- A jump's reading is the one that stepping gets to, with any known loop or none.
- From the lead-in on, every lap changes the counter by its gain, for as long as it keeps to its rule.
- If the count would outgrow an Int on the way, the reading is what it would be with room to grow, where each state gains what it did the first time round. The counter only has to keep to its rule for as many steps as the table above says.

### Counters change nothing else
These compare a call with counters to the call without them, given the same known loop or none. They hold whatever `same` and the counters do.

- The two give up at just the same limits.
- Otherwise they return the same state, or the same lead-in and period.
- There's one reading or gain for each counter.

## What's only tested
### Steps and time
- A call gives up only if its limit is less than the steps that it takes with no limit.
- A call with counters calls `step` exactly as often as the call without them. That's tested at every limit, on small loops.
- The work between the calls of `step` and `same` is linear in lead-in + period. That's tested with loops of a million states, where quadratic work would run out of time.
- For `jump_big` and `jump_with_counters`, that work is also linear in the number of `target`'s digits. That's tested in the same way, with a `target` of 64 million bits.
- An optimized build finds a period of 2^32, with no `max_steps`.

### Memory and copies
- A call holds at most three states besides `start`, counting the one that `step` is building. With a known loop, it holds at most five. That's tested with large Lists under a memory limit.
- The compiler also checks that `find` and `jump` allocate nothing when the states are bytes.
- A `step` that works in place doesn't cost a copy for each call. The state is copied at most 4 times, plus once for each binary digit of lead-in + period. With a known loop, it may be copied four times as often.
- Counters add no copy.

### Other states, and the examples
- In every call, states that own or borrow memory work as Ints do.
- Every call answers on the sizes that are given under "Large states".
- The examples above print what their comments say.

## Working on the package
To check a change, run `stet prove --thorough`, and then `stet test --thorough --scripts`.

| Where | What's there |
|-|-|
| cycle.stet | The five calls and their claims. Start here. |
| parts/ | The code behind them. The top of route.stet shows the way that a jump takes. |
| proofs/ | The lemmas. The top of bounds.stet shows where the 4 and the 22 come from. |
| proved.stet | The claims about any `step` and `same`, such as how often they're called. |
| cycle.tests | The tests, in sections by topic. |
| test/ | Scripts for the large states, the period of 2^32 and the examples above. |
| NOTES.md | The rules that a change has to keep. |
