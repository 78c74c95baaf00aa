# Reviews

## 2027-01-06: independent review
No bug was found. The package was tried from a separate program that imports it, mostly in an optimized build.

### What was tried
- All 823,543 functions on seven states, against remembering every state: `find`, `jump` to steps 0 to 29, and `jump_big` to 10^100, each with only the limit that the README says is enough.
- Lead-ins and periods on both sides of each power of two up to 2^17, with targets around 2^63 and 2^64, and 2^126.
- States that are an empty record, an optional, a float, a Text, a Set, a Map, a Nat, a Frozen, and an array or a List of 16 MB that's changed in place.
- Memory: with states of 100 MB, each of the three calls peaks at 400 MB, counting the start.
- A negative `target` or `max_steps`, which stops the program at the caller's line.
- The README's example, a caller with `must not panic` and a claim of its own about `jump`, and the tests as JavaScript, as Wasm and optimized.
- Four planted slips in giving up. The tests caught them all, and the proofs caught three. The fourth made `find` give up one step early, which the README rightly lists as only tested.

### Put to the owner, and since decided
Each of these was a gap that README.md or NOTES.md named. They're listed worst first, as the review worded them, and the decisions follow.

1. **A jump is wrong, with no warning, in any part of the state that `same` ignores.** Take a dial that turns 90 degrees and counts its turns, and compare only the angle. A jump to step 1,000,003 gives the right angle, but a count of 7. Jumps to steps 7 and 8 give the right count, so a user's small tests can miss it. SPEC.md says that a jump "gives the same state as stepping there", and no method could do that here in the time that it allows. Should a loose `same` stay allowed for jumps? The alternative is to tell users that a jump's `same` has to compare the whole state, though the package couldn't check that either.
2. **`==` can give a wrong answer, with no warning, on floats and Maps.** With a step that goes 0.0, -0.0, 1.0, 1.0, `find` gives a lead-in of 0 and not 2, and a jump to step 2 gives 0 and not 1. Comparing `bits()` gets both right. With a step that rotates a Map's three keys, `find` gives a period of 1, and a jump to step 2 returns the order of step 1. The package only sees states through `same`, so it can't notice. Is the README's warning enough, or should the package supply a test for floats?
3. **With no `max_steps`, a call may never return.** `jump_big` to 10^30 on a counter was still running when it was stopped, and would take centuries to give up. A float that turns into NaN never loops under `==` either: `x * x - x` from 3.0 used up a limit of 10^8, though by `bits()` it has a lead-in of 11 and a period of 1. The alternative is to make `find` and `jump_big` require a limit, which would change every call that has none.
4. **`max_steps` has to be a few times the length of the sequence.** It counts calls of `step`, so a 16-bit generator with a period of 65,536 needs 196,607. With 131,071 to 196,606, `find` has already seen the period, and still returns only `GaveUp`. The alternatives are a limit on lead-in + period, which wouldn't be an exact limit on the work, or a `GaveUp` that holds the period when it's known.
5. **`jump_big` takes longer as its target gets more digits,** though SPEC.md bounds a jump "however far it goes". A target of a million bits took 0.2 ms, and one of a billion took 0.2 s. Any method has to read the digits, so it's the spec's wording that would have to change.

### The owner's decisions
NOTES.md has these as rules.

1. `same` may ignore parts of a state, and a jump's state is right in the parts that it compares. A number that keeps growing is carried through a jump as a counter.
2. The warning about floats and Maps is enough.
3. The limit stays optional.
4. The limit counts every call of `step`, and giving up returns no partial answer.
5. A jump may take time in proportion to its target's digits.

## 2027-01-06: independent review, after known loops were added
One bug was found, a crash with large arrays. No call gave a wrong answer. The package was tried from a separate program that imports both it and its version from before the ticket (dfe748f), mostly in an optimized build.

### Bug: under `stet run`, a jump over an 8 MB array now crashes, even with no known loop
The state is a grid of a million Ints, which the step changes in place.

    import me/cycle

    type Grid = [Int; 1_000_000]

    fn next(take grid: Grid) -> Grid {
      grid[0] = grid[0] * 2 % 100
      grid
    }

    fn equal(a: Grid, b: Grid) -> Bool { a == b }

    fn main() {
      start: Grid = [1; 1_000_000]
      landed = cycle.jump(start, 1_000_000_000_007, next, equal)
      Console.print("{landed[0]}")
    }

- **The right answer** is 28, which the same program prints under `stet run` with the version from before the ticket. The ticket says that calls with no known loop keep their answers. SPEC.md allows a state of any type, and README.md says that this call holds only three besides the start.
- **What it did:** it stopped inside the package with `stopped: Depth`, "The recursion is too deep, or a memory limit left too little stack."
- **A known loop makes it crash on smaller grids.** With 640,000 Ints the program prints 28. Add `known_loop: cycle.Cycle { lead_in: 2, period: 20 }`, which is the right loop, and it stops in the same way.
- **How far it reaches:** both programs print 28 after `stet build`, and the first jump passes under `stet test`. A List of a million Ints works in all three, with the known loop. With an array of 3,000,000 Ints, `stet build` refuses the jump as `frame-too-large` if it has the known loop, and builds it if it doesn't.

### What else was tried
- Every lead-in up to 8 and period up to 9, with every known lead-in up to 29 and period up to 30, to steps 0 to 74 and beyond 10^100. That's 5.8 million cases, against stepping, for each jump that takes the target, with two counters and only the limit that the README says is enough.
- 224,000 cases with lead-ins and periods around 128 and 1,024, and targets around 2^63 and 2^64 and beyond. The known loops were right, off by one, multiples, and up to the largest Int in either number or both.
- 1.8 million cases with no known loop, against the version from before the ticket. The states, the readings and the limits at which they give up are the same. On a period of 2^28, the times are within about 5%.
- On that period, a jump takes 0.75 s with the right loop, 1.75 s with none, 1.8 s with a million times the period, and 2.5 s with a period that's one short.
- Known loops with states that are an optional, a float, a Text, a borrowed Str, a Set and a Nat.
- Memory: with Lists of 100 MB, a jump peaks at 400 MB with no known loop, and at most 600 MB with a right or a wrong one, counting the start.
- A loop saved as JSON and read back. A period of 0 or a negative lead-in is refused as it's read.
- The README's examples.

### For the owner to decide
1. **Should a jump say that its known loop was wrong?** This is NOTES.md's open question. A caller who doubles modulo 100, forgets the lead-in, and gives (0, 20) with a limit of 20 gets only `GaveUp`. Step 1,000,000,000,007 then needs a limit of 87, where it needs 67 with no known loop. With no limit, every such jump is just slower, and nothing says why.
2. **May a wrong loop add more steps than its own lead-in + period?** The 16-bit generator of the ticket's case 4 reaches step 2^64 − 1 in 131,071 steps with no known loop. Given the wrong loop (0, 1), it gives up at a limit of 196,606, and needs 196,607. That's within the proved bounds, and the ticket doesn't cover wrong loops, so it isn't listed as a bug. But README.md said that a jump "wastes no more than the lead-in + period that you gave", which here is 1. This review changes it to the bound that's proved.

## 2027-01-06: second review after known loops, of counters, other targets and the cost of `same`
No new bug was found. The crash with an 8 MB array, above, still happens. The package was tried from a separate program that imports it.

### What was tried
- 200,000 random sequences against a model in Python, through a Python library that calls `find_with_counters` and `jump_with_counters`. Counters swung between the smallest and the largest Int, and targets had up to 700 bits. The known loops were right, wrong or absent, and each jump had only the limit that the README says is enough. 10,000 more, with inputs of up to 53 bits besides the target, ran as JavaScript and as Wasm.
- Counters on a period of 2^32 + 15, to step 10^40, with the right loop, a wrong one and none.
- A million counters, one for each cell of the state. The jump takes 0.15 s, and a quarter of that with a quarter as many cells.
- Counters and known loops, against stepping, with states that are a Frozen edited in place, a Deque, a Map, a recursive variant, and a record that both owns and borrows memory. The start was never changed.
- A state that grows to millions of links deep, a step that's itself a jump, and 16 tasks that jump from one Frozen start.
- A ranged type, a Bool, an i128 and a tuple as states, and methods as the step and the counter.
- Known answers: Life's diehard and pentadecathlon, Fibonacci numbers modulo 10^6, and Collatz from 27.
- The time of a step that works in place on 64 KB, in an array and in a List. In an optimized build, both are about as fast as a plain loop. Under `stet run` the array is over 1,000 times slower, but so is the plain loop.
- `stet release` of the package, and `stet prove deps` in the program that added it. Both pass.

### For the owner to decide
1. **Should a jump notice a counter that breaks its rule?** README.md and NOTES.md name this gap, but a high score falls into it easily, and a known loop can then turn a right reading into a wrong one.
   - A token starts on square 0 and goes round squares 0 to 3. `same` compares the square, and a counter reads the highest square so far. At step 1,000 that's 3, and a jump with no known loop says so. Given the loop that `find` returns, (0, 4), it says 750, with no warning.
   - With a best score of 100, and a score that starts at 0 and gains 1 in each step, a jump with no known loop says that the best at step 1,000 is 100, and not 1,000.

   Running a second lap would catch the first case, but would break the ticket's limit of lead-in + period, and would still miss the second. The alternative is for README.md to warn against a highest or lowest value so far.
2. **May a jump with the right loop still spend minutes in `same`?** The state is a List of a million zeros, the step adds 1 to its middle cell modulo 1,000,000, in place, and `same` is `==`. Given the right loop, (0, 1,000,000), a jump to step 1,000,000,000,007 rightly gives 7, but takes 150 s in an optimized build. Stepping round the whole lap by hand, and comparing once, takes 16 ms.

   With a right loop of (0, 100,000), a jump to that step calls `same` 50,000 times, and a jump to step 99,999 calls it 99,999 times. The ticket's aim was to save the search, so a user may not expect that. It isn't listed as a bug, since the ticket only limits calls of `step`, README.md's table allows that many of `same`, and NOTES.md's rule 4 needs a jump to keep looking in case the loop that it was given is far too long. Is that protection worth this cost?

## 2027-01-07: the owner's decisions on the two reviews of known loops
The crash with large arrays is fixed, and README.md gives the sizes that work.

1. A jump that's given a wrong loop goes on searching within its limit, and says nothing.
2. A wrong loop may add more steps than its own lead-in + period, within README.md's bounds.
3. A jump doesn't try to notice a counter that breaks its rule. README.md warns against a highest or lowest value so far.
4. The comparisons stay, and README.md gives their cost and the remedy.
