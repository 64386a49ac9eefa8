# Reviews

## 2027-01-07, of ba338f6
Two small bugs, and none in the arithmetic, the routes, the scoring or `--first`.

### What I tried
All of it was on the built program, in a real terminal.
- Six learners played 110 rounds each, through all 15 lessons, with wrong splits, hints, calls and giving up. An independent model checked the selection, each find, the length of the shortest route, the practice list, the record and the report. About one round in five was followed by a quit, Ctrl-C, a signal, a kill or a closed terminal, and a new sign-in.
- `--first` with 7/12, 1/2, 1/3, 1/81, 1/97 and 2/98, with signs, wide digits and huge numbers, and with the options that it excludes.
- Thirty terminals starting at once in an empty folder, under 20 names. Just the ten repeats were refused, and no round was lost.
- Records that were empty, doubled, deeply nested, links, pipes or folders, locks that were links or pipes, a file name that isn't UTF-8, and a record or the folder changed during play.
- Windows from 1 by 1 to 500 by 200, Ctrl-Z, function and Alt keys, a paste at the question, and 5,000 splits deep, where a key still took about 10 ms.

### Bugs, worst first
**1. The report says that there are no learners when `records` is a link that leads nowhere,** as when the class's shared drive isn't connected.
- Input: in an empty folder, `mkdir share; ln -s share records`. Play `--learner ana --seed 3` with Enter, s, q, y, after which `--report` lists ana. Then `mv share away`, and run `--report` again.
- Right answer: a message on standard error, and status 1. NOTES.md: "If `records` itself can't be read, that's said on standard error, with status 1." Signing in through such a link is refused with status 1.
- What it did: printed "No learners yet.", with status 0. That tells a teacher that the class has no records.

**2. In a small window, the instructions don't warn that progress isn't being saved.**
- Input: in a window of 80 by 23, start `--learner ana --seed 3` in an empty folder and press Enter. From another terminal, make saving fail with `printf x > records/ana.record`. Press s, and then ?.
- Right answer: both "Enlarge the window to 80 by 24." and "Progress isn't being saved." NOTES.md says that after a failed save, "every screen" has the second, and this window has blank rows to spare.
- What it did: showed only the first. It's the same at 79 by 24, and with the question about quitting up, so a learner can quit from there with no warning in sight. The warning is back on leaving the instructions, or at 80 by 24.

### For the owner to decide
README.md or NOTES.md names or allows each of these, but each could hurt someone.
- **Should the game work under several accounts with no setup?** README.md asks only for "accounts that may all write there". With the usual umask of 022, the game makes `records` with mode 755, and each lock and record with mode 644, even in a folder that everyone may write. By those modes, a second account would be refused at sign-in. I saw the modes, but couldn't try a second account here.
- **Should a save replace a good record that changed during the sitting?** It does, with no warning. I put back a copy with 6 rounds while ana was playing, and after her next round she had 2. README.md says to wait before deleting a record, but not before putting back a copy.
- **Should a sitting notice that its lock has gone?** If the lock is deleted, or `records` is replaced by a copy of itself, ana can sign in a second time. I played three rounds in the second sitting and then one in the first. Her rounds in all fell from 4 to 2, with no warning. README.md warns against touching the locks, but not the folder.
- **Should quitting wipe out a round that's going badly?** Take a hint, make spare splits, quit and sign in again, and there's no trouble on the record. With `--seed 3`, the same target then came back, and counted as perfect. So the report can understate what a learner needs.
- **Is a name enough to sign in?** Anyone can play as ana while she's away, and pass her lessons or add to her practice list. Anyone who can start the game can also read the class's report.
- **Should a first target's wording give away its answer?** With `--first`, "Can you reach" appears only when the answer is no, so x always wins that round and its practice.

### What's called proved
README.md said more than the claims about records do. In a scratch copy I made four slips at once, and `stet prove` still passed: a damaged record is taken for a missing one, names with the same first letter share a file, signing in ignores the record, and every save after the first round fails. The program has none of these faults. README.md now says that those jobs are only tested.

## 2027-01-07, a second review, of f12340f
One small bug, which takes a record edited by hand. The code hasn't changed since the first review, so its two bugs and six questions still stand.

### What I tried
All of it was on the built program, in a real terminal, and where the first review didn't look.
- **The drawing and the advice,** against an independent model, on 21,100 screens from 800 rounds, in three window sizes. It checked each tick's label and each ♦ in every view, when the ♦ shows, the hints, the way back, the circles and the verdict's equal forms. Nothing was wrong, and no message was cut.
- **A failing disk.** I injected errors into syncing, renaming, locking and listing, killed the game just before a save's rename, and stopped it during a slow save. I also tried limits on file size and open files, nine settings of file modes, and removing `records` during play. No round was lost without a warning.
- **Job control.** Ctrl-Z from a launcher script and with no shell, a resize while suspended, and starting in the background. An unsaved round was still saved when the suspended game was killed by `kill`, or its shell or terminal was closed.
- **Input.** Other terminals' key codes and replies, 50 rounds typed ahead, a 5 MB paste, repeated options, redirected input and output, and the report piped into the game.
- **Records** with a byte order mark, line ends, repeated fields, 2 GB of zeros, and counts that no play gives.

I saw four oddities that I don't count, since a class is unlikely to meet them:
- A key code that arrives in two parts, 80 ms apart, is read as letters, so F4 gives up the round. At 30 ms it's read properly.
- If a terminal starts a paste and never ends it, no key works, even Ctrl-C.
- After 0 was held down for six minutes, Ctrl-C took 11 seconds at 200 by 50. At 80 by 24 it was at once.
- With a record edited to have 2^56 rounds, ending a round gives "A bug stopped the last change."

### Bug
**A record whose counts contradict its empty practice list is accepted.**
- Input: in an empty folder, play `--learner ana --seed 3` with Enter, 5, Enter, 2, →, 2, Enter, s, q, y. Delete what's between the square brackets in `records/ana.record`, which leaves `{"rounds":3,"clean_rounds":2,"lessons_passed":2,"troubles":[],"was_reviewing":false}`. Run `--report`, and sign in.
- Right answer: "ana: the record can't be read." with status 1, and sign-in refused. NOTES.md calls a record impossible if its counts contradict the practice list. Here one round went badly, and both of the others passed lessons. So there was no practice, and that round's topic must still be listed.
- What it did: printed "ana, lesson 3 of 15. Rounds in all: 3. Perfect: 2." and "Class needs: nothing.", with status 0, and signed her in. Her trouble with ninths was gone. It also accepts 16 rounds with 15 perfect, 15 lessons passed and an empty list.
- Rule 13 of NOTES.md says that the same records go on being accepted. So the owner has to choose between that and NOTES.md's meaning of "impossible".

### For the owner to decide
- **Should a returning learner be let in when nothing can be saved?** The ticket says that signing in is refused "when `records` can't be written at all", and NOTES.md adds "so that the lock can't be made". After `chmod 555 records`, a new learner was refused, but ana, whose lock was already there, got "Welcome back, ana." The warning came only after her first round, and that round was lost when she quit, with a message and status 1. It's the same if just her record is read-only, as a copy that's put back may be. README.md points only to a full disk.
- **Should a right call say when it wasn't perfect?** With `--first 1/7`, x and h, x get the same verdict, word for word. But the second isn't perfect, and puts sevenths on the practice list. A find after a hint says "with some help".
