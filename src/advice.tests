import ./coach { all_puzzles }
import ./puzzle { Puzzle }
import ./reading { between, read_digits }
import ./round { played }

test "a split brings the target closer, or doesn't, or loses it" {
  expect situation(played(:simple, 7, 12, ">")) == :not_started
  expect situation(played(:simple, 7, 12, "2")) == :closer
  expect situation(played(:simple, 7, 12, "5")) == :no_closer(:five, Fraction(11, 12))
  expect situation(played(:simple, 7, 12, "22")) == :lost(:right)
  expect situation(played(:simple, 7, 12, ">2")) == :lost(:left)
}

test "splitting into tens shows why a decimal repeats" {
  expect situation(played(:simple, 7, 12, "0>>>>>0")) == :closer
  round = played(:simple, 7, 12, "0>>>>>0>>>>>>>>0")
  expect situation(round) == :circling([:ten], Fraction(1, 3))
  expect on_situation(round).contains("That's why 7/12 = 0.58333... never ends.")
}

test "a circle of other splits isn't blamed on a decimal that ends" {
  round = played(:simple, 1, 2, "3")
  expect situation(round) == :circling([:three], Fraction(1, 2))
  expect not on_situation(round).contains("never ends")
}

test "thirtieths aren't called decimal places" {
  // Each further split into 10 finds the target in part 3, but its decimal is 0.111...
  said = on_situation(played(:simple, 1, 9, "30"))
  expect said.starts_with("You've been here before") and not said.contains("decimal place")
}

fn Round.select_target(edit self) {
  while @place() is :off_right { @pan(:right) }
  :inside(part) = @place() else panic("the target is in view")
  for _ in @line.stretch().selected..part { @pan(:right) }
}

test "tens come full circle just when the decimal does" {
  for puzzle in all_puzzles() {
    expansion = decimal.expand(puzzle.target)
    var round = Round(puzzle)
    for _ in 0..expansion.fixed.size + expansion.repeating.size {
      expect situation(round) is not :circling(_, _)
      round.select_target()
      round.zoom_in(:ten)
    }

    if expansion.repeating.is_empty() {
      expect round.outcome == :found
    } else {
      expect situation(round) is :circling(cycle, _) and cycle.size == expansion.repeating.size
    }
  }
}

type Denominator = Int where 2 <= it <= 60

test "the advice speaks of decimal places just when tens go round among them" (
  denominator: Denominator,
  start: [Split; 2],
) {
  puzzle = Puzzle.of(:spot_any, Fraction(1, denominator)) else panic("it isn't whole")
  var round = Round(puzzle), scale = 1
  for split in copy start[..] + List.filled(8, Split.ten) {
    round.select_target()
    round.zoom_in(split)
    if round.is_over() { return }
    scale *= split.parts

    are_ticks_decimal = scale == 10.pow("{scale}".size - 1)
    is_circle_of_tens = situation(round) is :circling(cycle, _) and cycle.all(made => made is :ten)
    expect on_situation(round).contains("decimal place")
      == (are_ticks_decimal and is_circle_of_tens)
  }
}

test "following the hints takes a shortest route" {
  for puzzle in all_puzzles() {
    best = puzzle.shortest else {
      expect hint(Round(puzzle)).ends_with("goes into?")
      continue
    }

    var round = Round(puzzle)
    for _ in best {
      round.select_target()
      said = hint(round)
      round.zoom_in(
        Split.all.first_where(split => said.ends_with("into {split.parts}."))
          else panic("it names none")
      )
    }

    expect round.outcome == :found
  }
}

test "a player who has lost the target is told the way back, by a hint too" {
  past = played(:simple, 7, 12, ">2")
  expect on_situation(past)
    == "7/12 isn't in view. It's further to the left. Press ↑ to zoom out, and pan that way."
  expect hint(past) == on_situation(past)
  expect on_situation(played(:simple, 7, 12, "22")).contains("further to the right.")
  expect hint(played(:simple, 7, 12, ">>>>>"))
    == "7/12 isn't in view. It's further to the left. Pan that way."
}

test "a split that does no good is explained, and marks the target" {
  useless = played(:simple, 7, 12, "5")
  expect on_situation(useless)
    == "The split into 5 didn't help: the ♦ at 7/12 is 11/12 of the way along its segment, and 5 shares no factor with 12. Try a split that does."

  circle = played(:simple, 1, 3, "22")
  expect on_situation(circle)
    .contains("is 1/3 of the way along its segment, just as it is if you zoom out by 2 splits.")
  expect on_situation(circle).ends_with("Try a different split.")
  expect is_target_marked(useless) and is_target_marked(circle)
}

test "a good split that's taken back isn't blamed" {
  said = on_situation(played(:simple, 7, 12, "5>>2^"))
  expect said.starts_with("The split into 5 didn't help")
}

test "a circle isn't miscounted after a split is taken back" {
  // The target was last 1/3 of the way along at the start, which is three splits ago but two out.
  said = on_situation(played(:simple, 1, 3, "25^2"))
  expect said.starts_with("You've been here before") and said.contains("zoom out by 2 splits.")
}

// How far the target is along its segment, in units of 1 / its denominator.
fn Round.remainder(self) -> Int {
  var left = @puzzle.target.numerator
  for split in @line.splits { left *= split.parts }
  left % @puzzle.target.denominator
}

test "the advice is true of the splits that it points back to, whichever were taken back" (
  denominator: Denominator,
  moves: [Split?; 10],  // None zooms out.
) {
  puzzle = Puzzle.of(:spot_any, Fraction(1, denominator)) else panic("it isn't whole")
  var round = Round(puzzle)
  for move in moves {
    if move is some(split) {
      round.select_target()
      round.zoom_in(split)
      if round.is_over() { return }
    } else {
      round.zoom_out()
    }

    said = on_situation(round)
    if said.contains("didn't help") {
      blamed = read_digits(between(said, "The split into ", " "))
      expect round.line.splits.last()?.parts == blamed
      expect blamed.gcd(denominator / round.remainder().gcd(denominator)) == 1
    }

    if said.contains("here before") {
      var wider = copy round
      for _ in 0..read_digits(between(said, "zoom out by ", " ")) { wider.zoom_out() }
      expect wider.line.splits.size < round.line.splits.size
      expect wider.remainder() == round.remainder()
    }
  }
}

test "a round that asks doesn't promise that another split will help" {
  expect on_situation(played(:spot_any, 2, 7, "2")).ends_with("watch for a pattern.")
  expect on_situation(played(:spot_decimal, 1, 3, "0")).ends_with("never ends.")
  expect hint(played(:spot_any, 3, 14, "2")).ends_with("a number that 7 goes into?")
}
