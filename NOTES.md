# Notes

## Open questions
- **Should trouble be remembered between sittings?** The spec doesn't ask for saving, and a classroom's computers are likely to be shared, so nothing is saved. Each run starts afresh.
- **What does a route's length count?** Here it counts splits. Panning and zooming out are free.
- **Are negative numbers wanted?** Here the line starts at 0, and runs to the right without end.

## Rules that must always hold
1. A find counts when a tick is exactly on my target, and never when it's only close, however far I zoom in.
2. Equal numbers land on the same tick, however they're written: 6/8, 3/4 and 0.75.
3. I'm never sent after a target that the splits on offer can't reach, unless the round asks me to spot that.
4. When I say that a target can't be reached, I'm told that I'm right exactly when I am.
5. The shortest route that I'm shown works, and nobody can do it in fewer splits.
6. A denominator that gave me trouble comes back until I can do it.
