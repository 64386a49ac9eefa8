# Number Line Expedition

This is a terminal game in which adults practice fractions and decimals. Each round gives you a number, such as seven twelfths. You select the segment of the number line that holds it, and split that into 2, 3, 5 or 10 parts, again and again, until a tick lands on it. The game then compares your route with the shortest. Some rounds ask whether the target can be reached at all, and show why some decimals repeat.

## Playing a round
In a UTF-8 terminal of at least 80 columns by 24 rows, run:

    stet build
    tmp/main --first 7/12

Press Enter to leave the instructions, and the game says "Find 7/12 (seven twelfths)." Press `2` to split 0 to 1 into halves, `→` to select the upper half, `2` to split that into fourths, and `3` to split the selected fourth into twelfths. The game says:

    Found it by a shortest route. Perfect!
    Your route: 3 splits (2, 2, 3).
    Shortest:   3 splits (2, 2, 3), because 2 × 2 × 3 = 12.
    Same point: 7/12 = 0.58333... (the 3 repeats forever)

Press `q` and then `y`, and it prints "Rounds played: 1. Perfect rounds: 1."

| Key | What it does |
|-|-|
| ← → | Select a segment |
| 2, 3, 5, 0 | Split it into 2, 3, 5 or 10 parts, and zoom in |
| ↑ or Backspace | Zoom out |
| x | Say that the target can't be reached |
| h | Get a hint |
| s | Give up, and be shown the answer |
| Enter or Space | Go on to the next round |
| ? | See the instructions |
| q, then y | Quit, and print a summary |
| Ctrl-C | Stop at once, and print the same summary |

## For teachers
With no options, the game starts on the first of 15 lessons and saves nothing. Terminals that are given the same number, as in `--seed 3`, start on the same targets.

A round is **perfect** if it's won with no hint, no spare split in a find, and no wrong x in a round that asks. Any other round puts its topic, which is its kind and its denominator in lowest terms, on the practice list. Every other round then practices the topic that has waited longest, and two perfect rounds in a row on a topic take it off the list. A perfect round that isn't practice passes a lesson.

Pressing x needs no split first, since seeing it from the denominator is the skill, so a lucky x is perfect too. In lessons 5 and 9, x is always right. Lessons 7, 12 and 14 mix both answers.

### First targets
`--first 7/12` makes the fraction on your board the target of round 1. Write digits, a slash and digits. The fraction has to be above 0 and below 1, with a denominator of at most 100, and 6/8 is shown as 6/8. The round stands in for lesson 1, so only a perfect one leads to lesson 2. If the splits can't reach the fraction, the round asks "Can you reach 1/7 (one seventh)?", and otherwise it says "Find". Nothing is saved, so you can't add `--learner` or `--report`.

### Records
`tmp/main --learner ana` lets ana go on from where she stopped. A name is 1 to 12 letters (a to z) or digits, capitals make no difference, and there are no passwords. The instructions say "New learner" or "Welcome back", so a mistyped name shows at once. Each round is saved as it ends, in `records/ana.record`, and an unfinished round leaves no trace. The game uses no network and no files outside `records`.

**Start every terminal, and the report, in the same folder,** and use one account for all of them if you can. With several accounts, each has to be able to write `records` and every file in it. `records` may be a link to a shared drive, but while the drive is away, nobody can sign in and the report fails.

- **To start ana afresh,** wait until she isn't playing, and delete her record or rename it to `ana.old`.
- **If her record can't be read,** the game leaves it alone and won't sign her in. Put back a copy, or start her afresh. A record that's edited by hand may be accepted though no play could give it.
- **If `records` or her record is read-only,** she can't sign in until you make it writable.
- **"ana is already playing"** means that her game is still open somewhere, perhaps suspended by Ctrl-Z. A killed game keeps nobody out. Leave `records` and its hidden `.lock` files in place while anyone plays, or a learner can get in twice.
- **"Progress isn't being saved."** usually means a full disk or a changed record. If the disk is full, make room before she quits, and nothing is lost.
- **If her record changes while she plays,** her sitting leaves it alone, and you have to choose between them. To keep the file, have her quit, which says that it "changed during the sitting" and drops her unsaved rounds. To keep the sitting, close any other of hers and rename the record to `ana.old`. Her next round, or quitting, then saves it all.

Move or restore records only while nobody is playing, because a change is only noticed at the next save. A copy that you put back after her last round replaces her rounds with no warning, and one that you put back in the instant of a save can be lost. So can one of two saves that two computers make in the same instant.

### The report
`tmp/main --report` shows what's in the records. It works while learners play, and on read-only records.

    ana, lesson 2 of 15. Rounds in all: 3. Perfect: 2. To practice: 4.
    bo, lesson 1 of 15. Rounds in all: 1. Perfect: 0. To practice: 5.
    Class needs: 4 (1 learner), 5 (1 learner).

## What's proved
`stet prove --thorough` proves these for any moves, at any depth. The proofs don't rule out a panic.

- Unless you give up, the target is found just when a tick in view is exactly on it, and equal fractions fall on the same tick.
- A round that asks whether a fraction ends as a decimal takes only splits into 10, and any other takes all four.
- No target is out of reach unless the round asks about that, which is checked as each is made. Pressing x wins just when no route reaches the target.
- The shortest route makes steps that fit the target exactly, and no route on offer is shorter.
- Perfect rounds, the practice list and the lessons follow the rules above. With n topics on the list, each comes up within 2n rounds.
- A verdict begins "Right!" or ends "Perfect!" just when the round was perfect.
- `--first` takes just the fractions in its range, and play starts on that one, with nobody signed in.
- The game quits only from its question, and no answer to that changes the game. Ctrl-C and signals aren't covered.
- A record reads back unchanged, and a sitting that starts from it has the same lesson, practice list and turn for practice. Signing in takes the learner's lock before it reads their record.
- A finished round is counted once. If a learner is signed in, it's then either saved under their name or marked as unsaved.
- A save asks to replace a record only if it's missing, or holds what the sitting counts as its own.

## What's only tested
`stet test --thorough --scripts` tests the rest.

- Reading the keys and the command line, drawing the screen, and the words of the advice, the summary and the rest of the verdict are only tested. On every target that can come up, a test reads the screen, follows the shortest route by panning, and checks the verdict's arithmetic.
- The handling of files is only tested: that signing in starts from the right record, that a bad one is refused, that the lock keeps out a second sitting, that a sitting's own record is the one that it last read or saved, and that the report matches the records. These tests run on a simulated machine, with kills, power cuts, failing disks and sittings that race. They also check that a failed save brings the warning.
- Tests keep three seeds' targets and the bytes of old records from changing.
- A script plays the built program on a real terminal, zooms 3,000 splits deep, and reports on 5,000 learners. No test uses a second account or a real network drive.
