# Number Line Expedition

A terminal game for practicing fractions and decimals. Each round gives you a number, such as seven twelfths. Select the segment of the number line that holds it, and split that into 2, 3, 5 or 10 parts, again and again, until a tick lands on it. The line zooms without end.

     0                                 1/2                                 1
     ┼──────────────────────────────────╞═════♦════════════════════════════╡
     ┌──────────────────────────────────┘                                  │
     3                      4                      5                       6
     ─                      ─                      ─                       ─
     6                      6                      6                       6
     ╞═══════════♦══════════╡──────────────────────┼───────────────────────┼
    1/2                    2/3                                             1

Each find is compared with the shortest route. Splits that go round in a circle show why some decimals repeat, and some rounds ask whether the target can be reached at all. Denominators that cause trouble come back for more practice. The game uses no files and no network.

## Running it
    stet build
    tmp/main
    tmp/main --seed 3    # a class that uses one seed starts on the same targets

It's laid out for a UTF-8 terminal of at least 80 columns by 24 rows.

| Key | What it does |
|-|-|
| ← → | Select a segment |
| 2, 3, 5, 0 | Split it into 2, 3, 5 or 10 parts, and zoom in |
| ↑ or Backspace | Zoom out |
| x | Say that the target can't be reached |
| h | Get a hint |
| s | Give up, and be shown the answer |
| Enter or Space | Go on to the next round |
| ? | See the instructions |
| q | Quit, and print the denominators to practice |

## What's proved
- A split finds the target just when one of the new ticks is exactly on it, at any depth.
- Equivalent fractions fall on the same tick, or between the same two ticks.
- The shortest route uses only the splits on offer, it makes steps that fit the target exactly, and no such route is shorter. No find takes fewer splits.
- A target is held to be out of reach just when no route reaches it, and in a round that asks, saying so wins just then. No other round has such a target: each is checked as it's made, by the proved route finder.
- A round that goes badly puts its denominator on the practice list, and no round on another topic takes it off. While the list isn't empty, every other round is on its first topic.

## What's only tested
- Every puzzle that can be dealt is played to the end by its stated route, and each lesson has puzzles.
- Panning, and which segment is selected after zooming out, are compared with a simple model.
- What counts as a perfect round, when a topic leaves the practice list, and that each gets its turn.
- The keys, and all that's on the screen: the drawing, its labels, numbers in figures and in words, hints and explanations.
