# Notes

## Open questions
- **Should trouble be remembered between sittings?** The spec doesn't ask for saving, and a classroom's computers are likely to be shared, so nothing is saved. Each run starts afresh.
- **What does a route's length count?** Here it counts splits. Panning and zooming out are free.
- **Are negative numbers wanted?** Here the line starts at 0, and runs to the right without end.
- **Should quitting ask first?** Here q quits at once, though it's next to the 2 key and nothing is saved. The round in progress isn't counted, and Ctrl-C prints no summary.
- **May the same number come twice running in another form?** Here it may, so 21/28 can be followed by 6/8. Equal forms are part of what's practiced, but the last verdict has just shown where the number is.
- **Is a call enough to show that I can spot a target that's out of reach?** Here x wins with no split made. It's always right in lessons 5 and 9, and a topic that comes back always has the same answer, so guessing can pass them.
- **What should a terminal smaller than 80 by 24 show?** Here the game shows what fits, with no warning. At 80 by 16 the line itself is gone.

## Rules that must always hold
1. A find counts when a tick is exactly on my target, and never when it's only close, however far I zoom in.
2. Equal numbers land on the same tick, however they're written: 6/8, 3/4 and 0.75.
3. I'm never sent after a target that the splits on offer can't reach, unless the round asks me to spot that.
4. When I say that a target can't be reached, I'm told that I'm right exactly when I am.
5. The shortest route that I'm shown works, and nobody can do it in fewer splits.
6. A denominator that gave me trouble comes back until I can do it.

## Other rules
- A split that's taken back by zooming out still counts.
- Panning stays inside the segment that was split last. To go elsewhere, zoom out.
- A tick has to be in view to find the target, so the right splits in the wrong segment find nothing.
- The target isn't marked on the line until the round is over or the player has had help, except in a view that was made by a split that did no good. It's marked again on zooming out to that view.
- Splits that go round in a circle are explained by the target's repeating decimal only if they're splits into 10, and the ticks are tenths, hundredths and so on.
- A round is perfect if it's won with no hint, no wrong call in a round that asks, and no spare split. Exploring a target that's out of reach costs nothing.
- A wrong "can't be reached" leaves the round going. In a round that doesn't ask, it costs nothing.
- A round that asks whether a fraction ends as a decimal offers only splits into 10. All others offer all four.
- Any finished round that isn't perfect is trouble. Trouble is kept for a topic, which is a kind of round and a denominator in lowest terms, so 6/8 counts as fourths.
- While there's trouble, every other round goes back to the topic that has waited longest. Two perfect rounds in a row on a topic settle it.
- Each perfect round on new material moves on to the next of 15 lessons. After the last, they come at random, without end.
- The same target, written with the same numerator and denominator, doesn't come twice running, unless its topic has no other.
- A number that's too long for its place has its middle digits replaced by "…". That's so of a tick's stacked fraction, and of tenths, hundredths and so on while their point still shows. Any other label that doesn't fit is left out, so a wider view's ticks may have none.
