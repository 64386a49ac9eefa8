# Notes

## Open questions
None.

## Rules that must always hold
1. A find counts when a tick is exactly on my target, and never when it's only close, however far I zoom in.
2. Equal numbers land on the same tick, however they're written: 6/8, 3/4 and 0.75.
3. I'm never sent after a target that the splits on offer can't reach, unless the round asks me to spot that.
4. When I say that a target can't be reached, I'm told that I'm right exactly when I am.
5. The shortest route that I'm shown works, and nobody can do it in fewer splits.
6. A denominator that gave me trouble comes back until I can do it.
7. No single key but Ctrl-C ends my sitting, and neither backing out of quitting nor resizing the window changes my round, my score or the targets to come.
8. Stopping and coming back never changes my lesson, my practice list or whether practice is next.
9. If progress can't be saved, or the records can't be read, I'm told. Once I've seen a round's verdict with no warning, that round is counted exactly once, however the game stops.
10. Nobody else's sitting changes my record, and mine never saves over a record that someone else has changed. README.md gives the limits.
11. With `--first`, the first target is the fraction that I gave, whatever the seed.
12. A verdict begins "Right!" or ends "Perfect!" just when the round was perfect.

## Other rules
### A round
- A route's length counts splits only, including any that are taken back. Panning and zooming out are free.
- There are no negative numbers. The line starts at 0, and runs to the right without end.
- Panning stays inside the segment that was split last. To go elsewhere, zoom out.
- The target isn't marked on the line until the round is over or the player has had help, except in a view that was made by a split that did no good. It's marked again on zooming out to that view.
- Splits that go round in a circle are explained by the target's repeating decimal only if they're splits into 10, and the ticks are tenths, hundredths and so on.
- A wrong "can't be reached" leaves the round going. In a round that doesn't ask, it costs nothing, and nor does exploring a target that's out of reach.
- A right call after a hint is headed "Right, with some help." in place of "Right!"

### The targets
- After the last lesson, the lessons come at random, without end.
- The same target, written with the same numerator and denominator, doesn't come twice running in a sitting, unless its topic has no other. A number may come twice running in another form, so 21/28 can be followed by 6/8.
- A first target may have any number of leading zeros, which are dropped. Its practice is the same kind of round, on fractions in lowest terms, even if no lesson has that topic. So trouble with 6/8 brings 1/4 or 3/4, and trouble with 2/14 asks about sevenths.
- A returning learner's sitting goes on as if Enter had been pressed after the last finished round, with targets drawn afresh.

### The screen
- A number that's too long for its place has its middle digits replaced by "…". That's so of a tick's stacked fraction, and of tenths, hundredths and so on while their point still shows. Any other label that doesn't fit is left out, so a wider view's ticks may have none.
- A decimal that repeats a block of more than 22 digits has no room to be written out. The first 22 are shown, and the verdict gives the block's length, as in "(a block of 96 digits repeats forever)". No target in the lessons has so long a block.
- The instructions greet a learner in the same words for the whole sitting. In play, "ana, lesson 2 of 15" or "ana, lessons done" replaces the title, and moves on with the verdict that passes a lesson. A name is always shown in lowercase.
- With fewer than 80 columns or fewer than 24 rows, "Enlarge the window to 80 by 24." replaces the top row of every screen, and comes and goes as the window is resized. It stands out, and is cut only if the window is too narrow for it. Below it the game shows what fits, and every key works.
- Down to 40 by 10, that request, the question about quitting and the warning about unsaved rounds all show in full, on every screen, alone or together.

### Stopping
- On every screen, q asks "Quit? Press y to quit, or any other key to keep playing." The question covers the bottom of the screen, and stays up through a resize. There y or Y quits with status 0, and any other key but Ctrl-C, even Ctrl-Z, only takes the question away, as does a paste. Elsewhere y does nothing. Ctrl-C stops with status 130, also at the question.
- Both ways of stopping print the summary after the terminal is put back. A signal, such as a hangup, prints none.
- The round number, "Perfect rounds" and the summary's counts are for this sitting alone, and the summary doesn't count a round in progress. Its denominators to practice are from the whole list.
- The learner's line, as in the report, follows the summary. It includes rounds that couldn't be saved, and has no "To practice" if the list is empty.

### Records
- A round is saved before its verdict shows, and a new learner has no record until then.
- After a failed save, play goes on under the warning. The save is tried again after each round and on stopping, even by Ctrl-C or a signal, and success clears the warning. If the last try fails, the reason goes to standard error, and status 0 becomes 1. Other statuses stay.
- A save replaces only the record that this sitting last read or wrote, compared byte for byte, or makes one if there's none. Other contents, good or bad, make it a failed save. What a save wrote before it failed counts as the sitting's own.
- A bad record is one that's unreadable, cut short or impossible, or isn't a plain file. Impossible means that it has no rounds, has a topic that's listed twice or isn't from the lessons so far, or fails some simple checks of its counts against each other and the practice list.
- A learner's lock is the empty file `records/.NAME.lock`, which stays after the sitting. Signing in is refused if it can't be written, and a full disk keeps a learner out only if it isn't there and can't be made.
- Refusals go to standard error, before the screen opens. A bad name, a bad first target and options that can't go together have status 2, and `--report` can't go with any of `--learner`, `--seed` and `--first`. A refused sign-in has status 1, and names the file or folder at fault and the reason, or the learner who is already playing.

### The report
- Learners are sorted by name, with digits first. In "Class needs", a learner counts once for each denominator. Most learners come first, and then the smaller denominator. If nobody has trouble, it's "Class needs: nothing."
- With no `records`, or no record in it, the report is only "No learners yet." Files that aren't named as records, such as `Ana.record`, are ignored.
- A bad record gives "bo: the record can't be read.", counts for nothing and makes the status 1. If `records` itself can't be read, or is a link that leads nowhere, that's said on standard error, with status 1 and nothing else printed.
- The report needs no terminal, and changes nothing.
