# Number Line Expedition

A terminal game for practicing fractions and decimals. Each round gives you a number, such as seven twelfths. Select the segment of the number line that holds it, and split that into 2, 3, 5 or 10 parts, again and again, until a tick lands on it. The line zooms without end.

     0                                 1/2                                 1
     ┼──────────────────────────────────╞═════♦════════════════════════════╡
     ┌──────────────────────────────────┘                                  │
     3                      4                      5                       6
     ─                      ─                      ─                       ─
     6                      6                      6                       6
     ╞═══════════♦══════════╡──────────────────────┼───────────────────────┼
    1/2                    2/3                                             1

Each find is compared with the shortest route. Splits that go round in a circle show why some decimals repeat, and some rounds ask whether the target can be reached at all. Denominators that cause trouble come back for more practice. A learner who signs in goes on from where they stopped. The game uses no network, and no files outside its folder of records.

**For teachers:** a lucky x counts as perfect, but not one after a hint. Saying that a target can't be reached needs no split first, since seeing it from the denominator is the skill. In lessons 5 and 9, which introduce the idea, x is always right. Lessons 7, 12 and 14 mix both answers.

## Running it
    stet build
    tmp/main
    tmp/main --seed 3         # a class that uses one seed starts on the same targets
    tmp/main --first 7/12     # make 7/12 the target of round 1
    tmp/main --learner ana    # play with ana's record
    tmp/main --report         # print each learner's progress, and what the class needs

It's laid out for a UTF-8 terminal of at least 80 columns by 24 rows. In a smaller window, the top row asks you to enlarge it.

| Key | What it does |
|-|-|
| ← → | Select a segment |
| 2, 3, 5, 0 | Split it into 2, 3, 5 or 10 parts, and zoom in |
| ↑ or Backspace | Zoom out |
| x | Say that the target can't be reached |
| h | Get a hint |
| s | Give up, and be shown the answer |
| Enter or Space | Go on to the next round |
| ? | See the instructions |
| q, then y | Quit, and print the denominators to practice. Any other key after q keeps playing |
| Ctrl-C | Stop at once, and print the same summary |

## Setting the first target
To have the class hunt for the fraction that you've just worked on the board, start each terminal with it:

    tmp/main --first 7/12             # Find 7/12 (seven twelfths).
    tmp/main --first 6/8 --seed 3     # Find 6/8 (six eighths). The seed chooses the later targets.

Write digits, a slash and digits, with no spaces. The fraction has to be above 0 and below 1, with a denominator of at most 100. It needn't be in lowest terms, and it's shown as you wrote it.

- **Only round 1 is set.** It stands in for lesson 1, so a perfect round leads to lesson 2. Otherwise its denominator comes back for practice, and lesson 1 is still to be passed.
- **If the splits can't reach it,** as with 1/7, the round asks "Can you reach 1/7 (one seventh)?", and x is the right answer. A first target that can be reached always says "Find".
- **Nothing is saved.** It's for work with the whole class, so it's refused with `--learner` or `--report`.

## Learners and their records
A name is 1 to 12 letters (a to z) or digits, and capitals make no difference. There are no passwords. The instructions say "New learner" or "Welcome back", so a mistyped name shows at once, and quitting before a round is finished makes no record for it. Without `--learner`, nothing is saved.

Each round is saved as it ends, in a folder `records` inside the one where the game is started. So **start every terminal, and the report, in the same folder.** It's best to use **one account for all terminals.** With several, each has to be able to write `records` and the files in it, including those that the others make. Different learners can play at once, but each only on one terminal. The report can be run at any time:

    ana, lesson 2 of 15. Rounds in all: 3. Perfect: 2. To practice: 4.
    bo, lesson 1 of 15. Rounds in all: 1. Perfect: 0. To practice: 5.
    cy, lesson 1 of 15. Rounds in all: 1. Perfect: 0. To practice: 5.
    Class needs: 5 (2 learners), 4 (1 learner).

- **To start ana afresh,** wait until she isn't playing, and then delete `records/ana.record`, or rename it to `ana.old` to keep it.
- **If a record can't be read,** the game leaves it alone and won't sign that learner in. Put back a copy, or start them afresh.
- **If `records` or a learner's record is read-only,** as a copy that's put back may be, signing in is refused, and the message names which. Make it writable. The report works either way, and a full disk doesn't keep a returning learner out.
- **`records` may be a link to a shared drive.** While the drive is away, nobody can sign in, and the report says that `records` can't be read and exits with 1.
- **"Progress isn't being saved."** usually means a full disk, or a record that changed during the sitting. If the disk is full, make room before the learner quits, and nothing is lost. If it still can't save when they quit, it says why and exits with 1.
- **If ana's record changes while she's playing,** because you put back a copy or she got in on a second terminal, her sitting leaves it alone and shows that warning. The two aren't merged, so choose one before she quits. The report shows what's in the file.
  - To keep the file, have her quit and sign in again. The game says that the record "changed during the sitting", and the rounds that it couldn't save are dropped.
  - To keep the sitting that shows the warning, close any other of hers, and rename `records/ana.record` to `ana.old`. Her next round, or quitting, then saves all of that sitting's progress.
- **That check has limits.** It comes just before the file is replaced, so a copy that you put back in that same instant can be lost. Two saves on one computer take turns, but from two computers in the same instant, one may be lost. A change is only noticed at the next save, so a copy that you put back after her last round replaces her rounds with no warning. It's safest to move or restore records while nobody is playing.
- **"ana is already playing"** means that her game is still open somewhere, perhaps suspended by Ctrl-Z. One that was killed keeps nobody out. Leave `records` and its empty, hidden `.lock` files in place while anyone is playing, or a learner can get in twice.

## What's proved
These hold for any moves, in any order and at any depth. They're about the state of the game, and the words of the verdict that are quoted below. Reading the keys and the command line, and drawing the screen, are only tested. The proofs don't rule out a panic.

- **Finds.** Unless you give up, the target is found just when a tick in view is exactly on it. Only a split can find it, and every split that's made counts, even if it's taken back.
- **Splits on offer.** A round that asks whether a fraction ends as a decimal takes only splits into 10. Any other round takes all four.
- **Equal numbers.** Equivalent fractions fall on the same tick, or between the same two ticks.
- **Fair targets.** No target is a whole number, and none is out of reach unless the round asks about that. Each is checked as it's made, by the proved route finder.
- **Calls.** In any round, saying that the target can't be reached (a call) wins just when no route reaches it. Otherwise the hunt goes on.
- **The shortest route** uses only the splits on offer, it makes steps that fit the target exactly, and no such route is shorter. No find takes fewer splits. That you can follow it by panning is only tested.
- **Perfect rounds.** A round is perfect just when it's won with no hint, no wrong call in a round that asks and, for a find, no spare split. The headline begins "Right!" or ends "Perfect!" just for such a round. It says "Found it" just for a find, "by a shortest route" just for one with no spare split, and "Right" just for a right call. The rest of the verdict, such as "with some help" and the number of spare splits, is only tested.
- **Trouble.** A topic is a kind of round and a denominator in lowest terms. A round that isn't perfect puts its topic on the practice list, and the topic leaves it just when two rounds in a row on it are perfect. While the list isn't empty, every other round is on the topic that has waited longest, so with n topics on the list, each comes up within 2n rounds.
- **The first target.** `--first` takes just the fractions above 0 and below 1 with a denominator of at most 100. Play starts on that fraction, unsimplified, whatever the seed, and with nobody signed in. The round asks whether it can be reached only if it can't.
- **Lessons.** A new game starts on the first lesson, with nothing on the practice list. Until the last lesson is passed, each round that isn't practice or set by `--first` comes from the current lesson. You pass a lesson just when a round that isn't practice is perfect.
- **Quitting.** The game doesn't quit unless it's already asking whether to, and while it asks, no key or resize changes the round, the score or the targets to come. Ctrl-C and signals stop it from outside, so they aren't covered.
- **Coming back.** Any record that the game writes reads back unchanged. A sitting that starts from it has the same lesson and practice list, and starts with practice just when pressing Enter would have. A round is counted once, as it ends, and an unfinished one changes nothing in the record.
- **Saving.** When a signed-in learner finishes a round, either their progress is safely on disk before the next key is handled, or the game notes that it's unsaved. During play, it saves under no other learner's name.
- **Changed records.** A save asks for the file to be replaced only if it's missing, or holds what the sitting counts as its own. A save never makes anything the sitting's own but the progress that it was saving.

The rest of keeping records is only tested:
- Each name has a file of its own, and signing in starts from what's in it.
- A bad record is noticed, and never overwritten.
- What a sitting counts as its own is the record that it signed in with or last saved. A save stops if the file changes while it's under way.
- Signing in is refused if nothing could be saved.
- Saving succeeds on a working disk. The verdict waits for it, and a failure brings the warning and a last try on stopping.
- The lock keeps out a second sitting, and the report matches the records.

## What's only tested
For every puzzle in the lessons and all 4,950 first targets, which between them include all that can be dealt:
- The figures and the words on the screen both name the target, and so does each form that the verdict calls the same point. The reason that it gives for the route, or for there being none, is true.
- The verdict after giving up, or after a hint and a right call, fits in 80 by 24. A repeating block of more than 22 digits, as in 1/97, is cut short and has its length given.
- A player who reads only the screen wins by the route that it shows, and the ♦ ends on a tick that's labeled with the target. Giving up shows the same tick.
- Following the hints takes a shortest route, and splits into 10 come full circle just when the decimal repeats.

And otherwise:
- Every topic in the lessons has puzzles, and so does that of any first target. Dealing would panic on one that had none.
- Each key makes the move that's listed above, and no other printable key or control code changes the game.
- On each kind of screen, for every ASCII key and some others: just q asks about quitting, just Ctrl-C ends a sitting by itself, and any answer but y or Ctrl-C puts the screen back as it was.
- Resizing leaves the round, the score and the next targets alone, on generated sittings.
- The warning about a small window, the exit statuses and the summary after Ctrl-C, by examples.
- Three seeds give the same 24 targets as they did before `--first` was added.
- The refusals of `--first`, and that a seed repeats the targets after it, by examples.
- Thirty sittings with no seed don't all start on the same target.
- A pan or a zoom out reaches the line. Where it then leaves the selection is proved.
- The labels on the ticks, on generated routes of up to eight splits, and by examples beyond that.
- What the advice says about earlier splits and about decimal places, on generated moves.
- The questions, the rest of the advice, the rest of the drawing and the summary, by examples.
- A verdict that's seen with no warning is counted exactly once, on a simulated machine with kills, power cuts and a full or failing disk. The warning shows wherever the verdict does, in windows of many sizes.
- Down to 40 by 10, that warning, the one about the window and the question about quitting all show in full, on each kind of screen and after generated keys.
- A sitting saves just when it finds its own record or none, on generated turns of two sittings and a teacher who edits, deletes and puts back the record. Wherever a save fails, the next one can go on from it.
- A learner is either refused or has their round saved, for many mixes of modes on the folder, the record and the lock.
- Whenever a shared drive goes away, the report is either whole or says that it can't be read.
- Sittings and reports that race each other lose no round and add none, in simulated orders.
- A record that's cut short at any byte is refused, by one example, and so are two dozen damaged or impossible ones. A record that's edited by hand may be accepted though no play could give it.
- Names, the greeting, the learner's line, the refusals and the report, by examples.
- The built program plays a round on a real terminal, and zooms 3,000 splits deep. It also refuses a second sitting, comes back after a real kill, and reports on 5,000 learners.
