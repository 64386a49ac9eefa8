fn both(numerator: Int, denominator: Int, notation: Notation) -> Text {
  number = Fraction(numerator, denominator)
  "{in_figures(number, notation)}: {in_words(number, notation)}"
}

test "fractions are written as they're given" {
  expect both(7, 12, :fraction) == "7/12: seven twelfths"
  expect both(6, 8, :fraction) == "6/8: six eighths"
  expect both(1, 2, :fraction) == "1/2: one half"
  expect both(5, 2, :fraction) == "5/2: five halves"
  expect both(1, 3, :fraction) == "1/3: one third"
  expect both(13, 20, :fraction) == "13/20: thirteen twentieths"
  expect both(20, 21, :fraction) == "20/21: twenty twenty-firsts"
  expect both(44, 45, :fraction) == "44/45: forty-four forty-fifths"
}

test "a mixed number has a whole part" {
  expect both(11, 4, :mixed) == "2 3/4: two and three fourths"
}

test "decimals are read by their place value" {
  expect both(1, 10, :decimal) == "0.1: one tenth"
  expect both(105, 100, :decimal) == "1.05: one and five hundredths"
  expect both(375, 1000, :decimal) == "0.375: three hundred seventy-five thousandths"
}
