# Notes

## Open questions
None.

## Rules that must always hold
1. A find counts when a tick is exactly on my target, and never when it's only close, however far I zoom in.
2. Equal numbers land on the same tick, however they're written: 6/8, 3/4 and 0.75.
3. I'm never sent after a target that the splits on offer can't reach, unless the round asks me to spot that.
4. When I say that a target can't be reached, I'm told that I'm right exactly when I am.
5. The shortest route that I'm shown works, and nobody can do it in fewer splits.
6. A denominator that gave me trouble comes back until I can do it.
7. No single key but Ctrl-C ends my sitting.
8. Backing out of quitting, or resizing the window, never changes my round, my score or the targets to come.

## Other rules
- A route's length counts splits only. Panning and zooming out are free.
- A split that's taken back by zooming out still counts.
- There are no negative numbers. The line starts at 0, and runs to the right without end.
- Panning stays inside the segment that was split last. To go elsewhere, zoom out.
- A tick has to be in view to find the target, so the right splits in the wrong segment find nothing.
- The target isn't marked on the line until the round is over or the player has had help, except in a view that was made by a split that did no good. It's marked again on zooming out to that view.
- Splits that go round in a circle are explained by the target's repeating decimal only if they're splits into 10, and the ticks are tenths, hundredths and so on.
- A round is perfect if it's won with no hint, no wrong call in a round that asks, and no spare split. Exploring a target that's out of reach costs nothing.
- A right call needs no split first, since seeing it from the denominator is the skill. Lessons 5 and 9 introduce the idea, and lessons 7, 12 and 14 mix both answers.
- A wrong "can't be reached" leaves the round going. In a round that doesn't ask, it costs nothing.
- A round that asks whether a fraction ends as a decimal offers only splits into 10. All others offer all four.
- Any finished round that isn't perfect is trouble. Trouble is kept for a topic, which is a kind of round and a denominator in lowest terms, so 6/8 counts as fourths.
- While there's trouble, every other round goes back to the topic that has waited longest. Two perfect rounds in a row on a topic settle it.
- Each perfect round on new material moves on to the next of 15 lessons. After the last, they come at random, without end.
- The same target, written with the same numerator and denominator, doesn't come twice running, unless its topic has no other. A number may come twice running in another form, so 21/28 can be followed by 6/8.
- A number that's too long for its place has its middle digits replaced by "…". That's so of a tick's stacked fraction, and of tenths, hundredths and so on while their point still shows. Any other label that doesn't fit is left out, so a wider view's ticks may have none.
- Nothing is saved between sittings, for now.
- On every screen, q asks "Quit? Press y to quit, or any other key to keep playing." The question covers the bottom of the screen, stays up through a resize, and can be read in full down to 40 by 10.
- At the question, y or Y quits with status 0. Any other key but Ctrl-C, even Ctrl-Z, only takes the question away, and so does a paste. Elsewhere y does nothing.
- Ctrl-C stops at once with status 130, also at the question.
- Both ways of stopping print the summary after the terminal is put back, and it doesn't count a round in progress. A signal, such as a hangup, prints none.
- With fewer than 80 columns or fewer than 24 rows, "Enlarge the window to 80 by 24." replaces the top row of every screen, and comes and goes as the window is resized. It stands out, and is cut only if the window is too narrow for it. Below it the game shows what fits, and every key works.
