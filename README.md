# cycle
Finds the lead-in and period of a repeatedly applied pure function while holding only a few states, and jumps ahead to any distant step.
