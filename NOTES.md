# Notes

## Rules that must always hold
1. The lead-in and the period that I'm given describe my sequence, and no smaller ones do.
2. A jump gives me what stepping there one at a time would, with a known loop or without. That's the same state, in every part that my equality test compares, and exactly the same readings, however large they are. The test may ignore other parts.
3. From the lead-in on, every lap changes each counter by exactly the gain that I'm given.
4. Only a few states are held at once, however long the sequence is.
5. Finding a loop takes time proportional to the lead-in plus the period, and so does a jump, which may also take time in proportion to its target's digits. Time and memory may grow with the number of counters, but a jump never takes time for each lap that it skips.
6. When I give a jump a loop that my sequence has, it takes no more steps than that loop's lead-in plus its period.
7. My step limit is never exceeded, and running into it is never passed off as an answer.
8. Counters change neither the state, the lead-in and the period that I get, nor how many steps are taken. They don't make a call hold more states, or copy one for each step.
9. Every call answers on an array of any size that README.md says will work, optimized or not.

Readings and gains rest on my promise that two states that test as equal gain the same amount in their next step. Nothing checks it.

A known loop is no such promise. The rules hold even if it's wrong, and rule 5 is about the sequence's real lead-in and period.

## Other rules
- A call that gives up returns no period, even if it had seen the loop by then.
- Given my sequence's smallest loop, a jump past the first lap takes all of the lead-in plus the period, and gives up under a lower limit. It has to see the loop close, and to measure a lap's gains (rules 2 and 8).
