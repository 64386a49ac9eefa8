# Number Line Expedition

A terminal game for practicing fractions and decimals. Each round gives you a number, such as seven twelfths. Select the segment of the number line that holds it, and split that into 2, 3, 5 or 10 parts, again and again, until a tick lands on it. The line zooms without end.

     0                                 1/2                                 1
     ┼──────────────────────────────────╞═════♦════════════════════════════╡
     ┌──────────────────────────────────┘                                  │
     3                      4                      5                       6
     ─                      ─                      ─                       ─
     6                      6                      6                       6
     ╞═══════════♦══════════╡──────────────────────┼───────────────────────┼
    1/2                    2/3                                             1

Each find is compared with the shortest route. Splits that go round in a circle show why some decimals repeat, and some rounds ask whether the target can be reached at all. Denominators that cause trouble come back for more practice. The game uses no files and no network.

**For teachers:** a lucky x counts as perfect. Saying that a target can't be reached needs no split first, since seeing it from the denominator is the skill. In lessons 5 and 9, which introduce the idea, x is always right. Lessons 7, 12 and 14 mix both answers.

## Running it
    stet build
    tmp/main
    tmp/main --seed 3    # a class that uses one seed starts on the same targets

It's laid out for a UTF-8 terminal of at least 80 columns by 24 rows. In a smaller window, the top row asks you to enlarge it.

| Key | What it does |
|-|-|
| ← → | Select a segment |
| 2, 3, 5, 0 | Split it into 2, 3, 5 or 10 parts, and zoom in |
| ↑ or Backspace | Zoom out |
| x | Say that the target can't be reached |
| h | Get a hint |
| s | Give up, and be shown the answer |
| Enter or Space | Go on to the next round |
| ? | See the instructions |
| q, then y | Quit, and print the denominators to practice. Any other key after q keeps playing |
| Ctrl-C | Stop at once, and print the same summary |

## What's proved
These hold for any moves, in any order and at any depth. The proofs start at the move that a key stands for, and end at the state of the game and the words of the verdict that are quoted below. They don't cover reading the keys or drawing the screen, and they're about calls that return: they don't rule out a panic.

- **Finds.** Unless you give up, the target is found just when a tick in view is exactly on it. Only a split can find it, and every split that's made counts, even if it's taken back.
- **Splits on offer.** A round that asks whether a fraction ends as a decimal takes only splits into 10. Any other round takes all four.
- **Equal numbers.** Equivalent fractions fall on the same tick, or between the same two ticks. How a target is written on the screen is only tested.
- **Fair targets.** No target is a whole number, and none is out of reach unless the round asks about that. Each is checked as it's made, by the proved route finder.
- **Calls.** In any round, saying that the target can't be reached wins just when no route reaches it. Otherwise the hunt goes on, and the game has the reply that it can be reached. Showing that reply is only tested.
- **The shortest route** uses only the splits on offer, it makes steps that fit the target exactly, and no such route is shorter. No find takes fewer splits. That you can follow it by panning is only tested.
- **Perfect rounds.** A round is perfect just when it's won with no hint, no wrong call in a round that asks and, for a find, no spare split. The headline says "Perfect!" just for such a find, "Found it" just for a find, "by a shortest route" just for one with no spare split, and "Right!" just for a right call. The rest of the verdict, such as the number of spare splits, is only tested.
- **Trouble.** A round that isn't perfect puts its topic on the practice list, and the topic leaves it just when two rounds in a row on it are perfect. While the list isn't empty, every other round is on the topic that has waited longest, so with n topics on the list, each comes up within 2n rounds.
- **Lessons.** A sitting starts on the first lesson, with nothing on the practice list. Until the last is passed, new material comes from the current lesson, and just a perfect round on new material moves on to the next.
- **Quitting.** The game doesn't quit unless it's already asking whether to, and while it asks, no key or resize changes the round, the score or the targets to come. Ctrl-C and signals stop it from outside, so they aren't covered. Showing the question, and which keys ask and answer it, are only tested.

## What's only tested
For every puzzle in the lessons, which are all that can be dealt:
- The figures and the words on the screen both name the target, and so does each form that the verdict calls the same point. The reason that it gives for the route, or for there being none, is true.
- A player who reads only the screen wins by the route that it shows, and the ♦ ends on a tick that's labeled with the target. Giving up shows the same tick.
- Following the hints takes a shortest route, and splits into 10 come full circle just when the decimal repeats.

And otherwise:
- Every topic in the lessons has puzzles. Dealing would panic on one that had none.
- Each key makes the move that's listed above, and no other printable key or control code changes the game.
- On each kind of screen, for every ASCII key and some others: just q asks about quitting, just Ctrl-C ends a sitting by itself, and any answer but y or Ctrl-C puts the screen back as it was.
- Resizing leaves the round, the score and the next targets alone, on generated sittings.
- The warning about a small window, the exit statuses and the summary after Ctrl-C, by examples.
- Thirty sittings with no seed don't all start on the same target.
- A pan or a zoom out reaches the line. Where it then leaves the selection is proved.
- The labels on the ticks, on generated routes of up to eight splits, and by examples beyond that.
- What the advice says about earlier splits and about decimal places, on generated moves.
- The questions, the rest of the advice, the rest of the drawing and the summary, by examples.
- The built program plays a round on a real terminal, and zooms 3,000 splits deep.
