# Notes

## Open questions
None.

## Rules that must always hold
1. A find counts when a tick is exactly on my target, and never when it's only close, however far I zoom in.
2. Equal numbers land on the same tick, however they're written: 6/8, 3/4 and 0.75.
3. I'm never sent after a target that the splits on offer can't reach, unless the round asks me to spot that.
4. When I say that a target can't be reached, I'm told that I'm right exactly when I am.
5. The shortest route that I'm shown works, and nobody can do it in fewer splits.
6. A denominator that gave me trouble comes back until I can do it.
7. No single key but Ctrl-C ends my sitting.
8. Backing out of quitting, or resizing the window, never changes my round, my score or the targets to come.
9. Stopping and coming back never changes my lesson, my practice list or whether practice is next.
10. Once I've seen a round's verdict with no warning, that round is counted exactly once, however the game stops.
11. Nobody else's sitting changes my record.
12. With `--first`, the first target is the fraction that I gave, whatever the seed.
13. Without `--first`, each seed gives the targets that it gave before there was such an option, and the same contents are accepted and refused as a record.
14. A sitting never saves over a record that someone else has changed. README.md gives the limits.
15. If progress can't be saved, or the records can't be read, I'm told.
16. A verdict begins "Right!" or ends "Perfect!" just when the round was perfect.

## Other rules
- A route's length counts splits only. Panning and zooming out are free.
- A split that's taken back by zooming out still counts.
- There are no negative numbers. The line starts at 0, and runs to the right without end.
- Panning stays inside the segment that was split last. To go elsewhere, zoom out.
- A tick has to be in view to find the target, so the right splits in the wrong segment find nothing.
- The target isn't marked on the line until the round is over or the player has had help, except in a view that was made by a split that did no good. It's marked again on zooming out to that view.
- Splits that go round in a circle are explained by the target's repeating decimal only if they're splits into 10, and the ticks are tenths, hundredths and so on.
- A round is perfect if it's won with no hint, no wrong call in a round that asks, and no spare split. Exploring a target that's out of reach costs nothing.
- A right call needs no split first, since seeing it from the denominator is the skill. Lessons 5 and 9 introduce the idea, and lessons 7, 12 and 14 mix both answers.
- A right call after a hint is headed "Right, with some help." in place of "Right!"
- A wrong "can't be reached" leaves the round going. In a round that doesn't ask, it costs nothing.
- A round that asks whether a fraction ends as a decimal offers only splits into 10. All others offer all four.
- Any finished round that isn't perfect is trouble. Trouble is kept for a topic, which is a kind of round and a denominator in lowest terms, so 6/8 counts as fourths.
- While there's trouble, every other round goes back to the topic that has waited longest. Two perfect rounds in a row on a topic settle it.
- Each perfect round on new material moves on to the next of 15 lessons. After the last, they come at random, without end.
- The same target, written with the same numerator and denominator, doesn't come twice running in a sitting, unless its topic has no other. A number may come twice running in another form, so 21/28 can be followed by 6/8.
- A number that's too long for its place has its middle digits replaced by "…". That's so of a tick's stacked fraction, and of tenths, hundredths and so on while their point still shows. Any other label that doesn't fit is left out, so a wider view's ticks may have none.
- A decimal that repeats a block of more than 22 digits has no room to be written out. The first 22 are shown, and the verdict gives the block's length, as in "(a block of 96 digits repeats forever)". No target in the lessons has so long a block.
- On every screen, q asks "Quit? Press y to quit, or any other key to keep playing." The question covers the bottom of the screen, stays up through a resize, and can be read in full down to 40 by 10.
- At the question, y or Y quits with status 0. Any other key but Ctrl-C, even Ctrl-Z, only takes the question away, and so does a paste. Elsewhere y does nothing.
- Ctrl-C stops at once with status 130, also at the question.
- Both ways of stopping print the summary after the terminal is put back, and it doesn't count a round in progress. A signal, such as a hangup, prints none.
- With fewer than 80 columns or fewer than 24 rows, "Enlarge the window to 80 by 24." replaces the top row of every screen, and comes and goes as the window is resized. It stands out, and is cut only if the window is too narrow for it. Below it the game shows what fits, and every key works.

## A first target that the teacher sets
- `--first 7/12` sets the target of round 1. It's digits, a slash and digits, with 1 ≤ numerator < denominator ≤ 100, and any number of leading zeros, which are dropped. Anything else is refused with status 2, and so is `--first` with `--learner` or `--report`.
- It's shown as it was written, so 6/8 stays 6/8.
- If the splits can't reach it, as with 1/7, the round asks "Can you reach 1/7 (one seventh)?", and x wins. That keeps both rule 3 and rule 12. Any other is a plain "Find" round, even 7/14.
- It stands in for the round from lesson 1, so a perfect one leads to lesson 2. Otherwise its topic goes on the practice list, even if no lesson has it, and lesson 1 is still to be passed.
- Its practice is the same kind of round, on fractions in lowest terms. So trouble with 6/8 brings 1/4 or 3/4, and trouble with 2/14 asks about sevenths.

## Learners and their records
- `--learner NAME` plays with that learner's record. A name is 1 to 12 letters (a to z) or digits, and is shown in lowercase, however it was typed. Any other is refused with status 2. Without `--learner`, play uses no files.
- The record is `records/NAME.record`, in the folder where the game is started. The game touches nothing outside `records`.
- The instructions say "New learner: ana." or "Welcome back, ana." for the whole sitting. In play, "ana, lesson 2 of 15" or "ana, lessons done" replaces the title, and moves on with the verdict that passes a lesson.
- A sitting goes on as if Enter had been pressed after the last finished round, with targets drawn afresh. The round number, "Perfect rounds" and the summary's counts are for this sitting alone, and the denominators to practice are from the whole list.
- The learner's line follows the summary: "ana, lesson 2 of 15. Rounds in all: 3. Perfect: 2. To practice: 4, 12." It has no last sentence if the list is empty, and it includes rounds that couldn't be saved.
- A round is saved before its verdict shows. An unfinished round leaves no trace, even after a hint, and a new learner has no record until a round is finished.
- After a failed save, play goes on, and every screen says "Progress isn't being saved." That shows in full down to 40 by 10, together with the request to enlarge the window and any question about quitting. The save is tried again after each round and on stopping, even by Ctrl-C or a signal, and success clears the warning. If the last try fails, that's said on standard error, and status 0 becomes 1. Other statuses stay.
- A bad record is one that's unreadable, cut short or impossible, or isn't a plain file. Impossible means that it has no rounds, has a topic that's listed twice or isn't from the lessons so far, or fails some simple checks of its counts against each other and the practice list. Those don't catch everything, so a record that's edited by hand may be accepted though no play could give it.
- A bad record is never overwritten, and signing in is refused with status 1, naming the file.
- A save replaces only the record that this sitting last read or wrote, compared byte for byte, or makes one if there's none. Other contents, good or bad, make it a failed save, whose reason is "records/ana.record changed during the sitting". What a save wrote before it failed counts as the sitting's own.
- A second sitting for one learner is refused with status 1 and "ana is already playing". That goes by a lock on the empty, hidden file `records/.NAME.lock`, which stays afterward and keeps nobody out once its game has ended or been killed.
- When `records`, the learner's record or their lock can't be written, signing in is refused with status 1, naming the folder or file and the reason. A full disk keeps a learner out only if their lock isn't there and can't be made.
- Refusals go to standard error, before the screen opens.
- `--report` prints each learner's line, sorted by name with digits first, and then "Class needs: 5 (2 learners), 4 (1 learner)." or "Class needs: nothing." A learner counts once for each denominator. Most learners come first, and then the smaller denominator. With no `records`, or no record in it, it prints only "No learners yet."
- In the report, a bad record gives "bo: the record can't be read.", counts for nothing and makes the status 1. Files that aren't named as records, such as `Ana.record`, are ignored. If `records` itself can't be read, or is a link that leads nowhere, that's said on standard error, with status 1 and nothing else printed.
- The report needs no terminal, changes nothing, and works on read-only records and while learners play. With `--learner` or `--seed` it's refused with status 2.
