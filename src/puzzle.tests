fn targets(kind: Kind, denominator: Int) -> Text {
  Topic { kind, denominator }.puzzles().map(puzzle => puzzle.in_figures()).join(", ")
}

test "each kind writes its targets in its own way" {
  expect targets(:simple, 12) == "1/12, 5/12, 7/12, 11/12"
  expect targets(:unreduced, 2) == "2/4, 3/6, 4/8"
  expect targets(:improper, 3) == "4/3, 5/3, 7/3, 8/3"
  expect targets(:mixed, 2) == "1 1/2, 2 1/2, 3 1/2, 4 1/2"
  expect targets(:decimal, 4) == "0.25, 0.75, 1.25, 1.75"
  expect targets(:spot_any, 4) == "7/28, 21/28"
  expect targets(:spot_decimal, 2) == "1/2, 3/6"
}

test "only a round that asks about it can have a target that's out of reach" {
  expect Puzzle.of(:simple, Fraction(1, 7)) is none
  expect Puzzle.of(:spot_any, Fraction(1, 7)) is some(puzzle) and puzzle.shortest is none
}

test "a whole number is never a target" {
  expect Puzzle.of(each(Kind.all), Fraction(each(0, 4, 8), 4)) is none
}
