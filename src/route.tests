expect shortest(Fraction(7, 12), :every_split) == [:two, :two, :three]
expect shortest(Fraction(35, 100), :every_split) == [:two, :ten]
expect shortest(Fraction(3, 8), :tens_only) == [:ten, :ten, :ten]
expect shortest(Fraction(1, 7), :every_split) is none
expect shortest(Fraction(1, 3), :tens_only) is none

test "a factor that cancels is no obstacle" {
  expect shortest(Fraction(21, 28), :every_split) == [:two, :two]
  expect shortest(Fraction(3, 6), :tens_only) == [:ten]
}

// Tries every route, the shorter ones first. No denominator below 128 needs more than six splits.
fn fewest_by_search(numerator: Int, denominator: Int, choices: [Int]) -> Int? {
  var scales = Set.of([1])
  for size in 0..=7 {
    if scales.any(scale => numerator * scale % denominator == 0) { return size }
    scales = Set.of(scales.keys().flat_map(scale => choices.map(parts => scale * parts)))
  }

  none
}

test "the shortest route is as short as a search finds" {
  for denominator in 1..=100 {
    for numerator in 0..=denominator + 1 {
      target = Fraction(numerator, denominator)
      expect shortest(target, :every_split)?.size
        == fewest_by_search(numerator, denominator, [2, 3, 5, 10])
      expect shortest(target, :tens_only)?.size == fewest_by_search(numerator, denominator, [10])
    }
  }
}
