# Notes

## Open questions
- SPEC.md doesn't say what the step limit counts. Here it counts every call of the step function, and not how far along the sequence the search has looked, so that it's a firm limit on the work.
- SPEC.md doesn't say how loose the equality test may be. Here it may ignore part of a state, as long as it's an equivalence and equal states step to equal states. A jump is then only right in the parts that the test looks at.
- SPEC.md says that the lead-in plus the period bounds a jump, however far it goes. That's true of the steps, but `jump_big` also has to divide its target by the period, which takes time and memory in proportion to the target's digits.

## Rules that must always hold
1. The lead-in and the period that I'm given describe my sequence, and no smaller ones do.
2. A jump gives me the same state as stepping there one at a time.
3. Only a few states are held at once, however long the sequence is.
4. Finding a loop takes time proportional to the lead-in plus the period, and so does a jump, however far it goes.
5. My step limit is never exceeded, and running into it is never passed off as an answer.

## Other rules
- `find` gives up if it runs out of steps while it's measuring the lead-in, even though it has seen the loop by then. It returns no partial answer.
- With no `max_steps`, the limit is the largest Int.
