# Reviews

## 2027-01-06: independent review
No bug was found. The package was tried from a separate program that imports it, mostly in an optimized build.

### What was tried
- All 823,543 functions on seven states, against remembering every state: `find`, `jump` to steps 0 to 29, and `jump_big` to 10^100, each with only the limit that the README says is enough.
- Lead-ins and periods on both sides of each power of two up to 2^17, with targets around 2^63 and 2^64, and 2^126.
- States that are an empty record, an optional, a float, a Text, a Set, a Map, a Nat, a Frozen, and an array or a List of 16 MB that's changed in place.
- Memory: with states of 100 MB, each of the three calls peaks at 400 MB, counting the start.
- A negative `target` or `max_steps`, which stops the program at the caller's line.
- The README's example, a caller with `must not panic` and a claim of its own about `jump`, and the tests as JavaScript, as Wasm and optimized.
- Four planted slips in giving up. The tests caught them all, and the proofs caught three. The fourth made `find` give up one step early, which the README rightly lists as only tested.

### Put to the owner, and since decided
Each of these was a gap that README.md or NOTES.md named. They're listed worst first, as the review worded them, and the decisions follow.

1. **A jump is wrong, with no warning, in any part of the state that `same` ignores.** Take a dial that turns 90 degrees and counts its turns, and compare only the angle. A jump to step 1,000,003 gives the right angle, but a count of 7. Jumps to steps 7 and 8 give the right count, so a user's small tests can miss it. SPEC.md says that a jump "gives the same state as stepping there", and no method could do that here in the time that it allows. Should a loose `same` stay allowed for jumps? The alternative is to tell users that a jump's `same` has to compare the whole state, though the package couldn't check that either.
2. **`==` can give a wrong answer, with no warning, on floats and Maps.** With a step that goes 0.0, -0.0, 1.0, 1.0, `find` gives a lead-in of 0 and not 2, and a jump to step 2 gives 0 and not 1. Comparing `bits()` gets both right. With a step that rotates a Map's three keys, `find` gives a period of 1, and a jump to step 2 returns the order of step 1. The package only sees states through `same`, so it can't notice. Is the README's warning enough, or should the package supply a test for floats?
3. **With no `max_steps`, a call may never return.** `jump_big` to 10^30 on a counter was still running when it was stopped, and would take centuries to give up. A float that turns into NaN never loops under `==` either: `x * x - x` from 3.0 used up a limit of 10^8, though by `bits()` it has a lead-in of 11 and a period of 1. The alternative is to make `find` and `jump_big` require a limit, which would change every call that has none.
4. **`max_steps` has to be a few times the length of the sequence.** It counts calls of `step`, so a 16-bit generator with a period of 65,536 needs 196,607. With 131,071 to 196,606, `find` has already seen the period, and still returns only `GaveUp`. The alternatives are a limit on lead-in + period, which wouldn't be an exact limit on the work, or a `GaveUp` that holds the period when it's known.
5. **`jump_big` takes longer as its target gets more digits,** though SPEC.md bounds a jump "however far it goes". A target of a million bits took 0.2 ms, and one of a billion took 0.2 s. Any method has to read the digits, so it's the spec's wording that would have to change.

### The owner's decisions
NOTES.md has these as rules.

1. `same` may ignore parts of a state, and a jump's state is right in the parts that it compares. A number that keeps growing is carried through a jump as a counter.
2. The warning about floats and Maps is enough.
3. The limit stays optional.
4. The limit counts every call of `step`, and giving up returns no partial answer.
5. A jump may take time in proportion to its target's digits.
