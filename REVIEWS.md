# Reviews

## 2027-01-07, of ba338f6
Two small bugs, and none in the arithmetic, the routes, the scoring or `--first`.

### What I tried
All of it was on the built program, in a real terminal.
- Six learners played 110 rounds each, through all 15 lessons, with wrong splits, hints, calls and giving up. An independent model checked the selection, each find, the length of the shortest route, the practice list, the record and the report. About one round in five was followed by a quit, Ctrl-C, a signal, a kill or a closed terminal, and a new sign-in.
- `--first` with 7/12, 1/2, 1/3, 1/81, 1/97 and 2/98, with signs, wide digits and huge numbers, and with the options that it excludes.
- Thirty terminals starting at once in an empty folder, under 20 names. Just the ten repeats were refused, and no round was lost.
- Records that were empty, doubled, deeply nested, links, pipes or folders, locks that were links or pipes, a file name that isn't UTF-8, and a record or the folder changed during play.
- Windows from 1 by 1 to 500 by 200, Ctrl-Z, function and Alt keys, a paste at the question, and 5,000 splits deep, where a key still took about 10 ms.

### Bugs, worst first
**1. The report says that there are no learners when `records` is a link that leads nowhere,** as when the class's shared drive isn't connected.
- Input: in an empty folder, `mkdir share; ln -s share records`. Play `--learner ana --seed 3` with Enter, s, q, y, after which `--report` lists ana. Then `mv share away`, and run `--report` again.
- Right answer: a message on standard error, and status 1. NOTES.md: "If `records` itself can't be read, that's said on standard error, with status 1." Signing in through such a link is refused with status 1.
- What it did: printed "No learners yet.", with status 0. That tells a teacher that the class has no records.

**2. In a small window, the instructions don't warn that progress isn't being saved.**
- Input: in a window of 80 by 23, start `--learner ana --seed 3` in an empty folder and press Enter. From another terminal, make saving fail with `printf x > records/ana.record`. Press s, and then ?.
- Right answer: both "Enlarge the window to 80 by 24." and "Progress isn't being saved." NOTES.md says that after a failed save, "every screen" has the second, and this window has blank rows to spare.
- What it did: showed only the first. It's the same at 79 by 24, and with the question about quitting up, so a learner can quit from there with no warning in sight. The warning is back on leaving the instructions, or at 80 by 24.

### For the owner to decide
README.md or NOTES.md names or allows each of these, but each could hurt someone.
- **Should the game work under several accounts with no setup?** README.md asks only for "accounts that may all write there". With the usual umask of 022, the game makes `records` with mode 755, and each lock and record with mode 644, even in a folder that everyone may write. By those modes, a second account would be refused at sign-in. I saw the modes, but couldn't try a second account here.
- **Should a save replace a good record that changed during the sitting?** It does, with no warning. I put back a copy with 6 rounds while ana was playing, and after her next round she had 2. README.md says to wait before deleting a record, but not before putting back a copy.
- **Should a sitting notice that its lock has gone?** If the lock is deleted, or `records` is replaced by a copy of itself, ana can sign in a second time. I played three rounds in the second sitting and then one in the first. Her rounds in all fell from 4 to 2, with no warning. README.md warns against touching the locks, but not the folder.
- **Should quitting wipe out a round that's going badly?** Take a hint, make spare splits, quit and sign in again, and there's no trouble on the record. With `--seed 3`, the same target then came back, and counted as perfect. So the report can understate what a learner needs.
- **Is a name enough to sign in?** Anyone can play as ana while she's away, and pass her lessons or add to her practice list. Anyone who can start the game can also read the class's report.
- **Should a first target's wording give away its answer?** With `--first`, "Can you reach" appears only when the answer is no, so x always wins that round and its practice.

### What's called proved
README.md said more than the claims about records do. In a scratch copy I made four slips at once, and `stet prove` still passed: a damaged record is taken for a missing one, names with the same first letter share a file, signing in ignores the record, and every save after the first round fails. The program has none of these faults. README.md now says that those jobs are only tested.
