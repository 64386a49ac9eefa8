import ./coach { all_puzzles }
import ./round { played }

test "a split brings the target closer, or doesn't, or loses it" {
  expect progress(played(:simple, 7, 12, ">")) == :not_started
  expect progress(played(:simple, 7, 12, "2")) == :closer
  expect progress(played(:simple, 7, 12, "5")) == :no_closer(:five, Fraction(11, 12))
  expect progress(played(:simple, 7, 12, "22")) == :lost(:right)
  expect progress(played(:simple, 7, 12, ">2")) == :lost(:left)
}

test "splitting into tens shows why a decimal repeats" {
  expect progress(played(:simple, 7, 12, "0>>>>>0")) == :closer
  round = played(:simple, 7, 12, "0>>>>>0>>>>>>>>0")
  expect progress(round) == :circling([:ten], Fraction(1, 3))
  expect on_progress(round).contains("That's why 7/12 = 0.58333... never ends.")
}

test "a circle of other splits isn't blamed on a decimal that ends" {
  round = played(:simple, 1, 2, "3")
  expect progress(round) == :circling([:three], Fraction(1, 2))
  expect not on_progress(round).contains("never ends")
}

fn Round.select_target(edit self) {
  while @place() is :off_right { @pan(:right) }
  :inside(part) = @place() else panic("the target is in view")
  for _ in @line.stretch().selected..part { @pan(:right) }
}

test "tens come full circle just when the decimal does" {
  for puzzle in all_puzzles() {
    expansion = decimal.expand(puzzle.target)
    var round = Round(puzzle)
    for _ in 0..expansion.fixed.size + expansion.repeating.size {
      expect progress(round) is not :circling(_, _)
      round.select_target()
      round.zoom_in(:ten)
    }

    if expansion.repeating.is_empty() {
      expect round.outcome == :found
    } else {
      expect progress(round) is :circling(cycle, _) and cycle.size == expansion.repeating.size
    }
  }
}

test "following the hints takes a shortest route" {
  for puzzle in all_puzzles() {
    best = puzzle.shortest else {
      expect hint(Round(puzzle)).ends_with("goes into?")
      continue
    }

    var round = Round(puzzle)
    for _ in best {
      round.select_target()
      said = hint(round)
      round.zoom_in(
        Split.all.first_where(split => said.ends_with("into {split.parts}."))
          else panic("it names none")
      )
    }

    expect round.outcome == :found
  }
}
