# Notes

## Open questions
None. The two about a wrong known loop are settled, as the last two rules below.

## Rules that must always hold
1. The lead-in and the period that I'm given describe my sequence, and no smaller ones do.
2. A jump gives me the same state as stepping there one at a time, in every part that my equality test compares. The test may ignore other parts.
3. Only a few states are held at once, however long the sequence is. Counters don't make a call hold more, or copy a state for each step.
4. Finding a loop takes time proportional to the lead-in plus the period, and so does a jump, which may also take time in proportion to its target's digits. Time and memory may grow with the number of counters, but a jump never takes time for each lap that it skips.
5. My step limit is never exceeded, and running into it is never passed off as an answer.
6. Each reading that a jump gives me is exactly what I'd read after stepping there one at a time, however large it is.
7. From the lead-in on, every lap changes each counter by exactly the gain that I'm given.
8. Counters change neither the state, the lead-in and the period that I get, nor how many steps are taken.
9. When I give a jump my sequence's loop, it takes no more steps than the lead-in plus the period.
10. Giving it that loop changes no reading, and no part of the state that my equality test compares.
11. Every call answers on an array of any size that README.md says will work, optimized or not.

Rules 6 and 7 rest on my promise that two states that test as equal gain the same amount in their next step. Nothing checks it.

A known loop is no such promise. The rules hold even if it's wrong, and rule 4 is about the sequence's real lead-in and period.

## Other rules
- The limit counts every call of the step function, and is optional. With no `max_steps`, it's the largest Int.
- Giving up returns no partial answer: no readings, and no period, even if the loop had been seen by then.
- The package has no equality test of its own for floats or Maps. README.md's warning about `==` on those is enough.
- Given my sequence's loop, a jump past the first lap takes all of the lead-in plus the period, with or without counters, and gives up under a lower limit. It has to see the loop close (rule 2), and to measure a lap's gains (rules 6 and 8).
- A known loop needn't be the smallest. A longer lead-in, or a multiple of the period, also describes my sequence, and the sum of the two that I gave is still enough.
- A jump that's given a wrong loop goes on searching within my limit, and says nothing.
- A wrong loop may add more steps than its own lead-in plus period, within the bounds that README.md gives.
