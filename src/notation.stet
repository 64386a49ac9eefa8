// Writes a target in figures and in words.
import ./decimal
import ./fraction { Fraction }

// A mixed number has to be above 1. A decimal's denominator has to be the power of ten that its
// last digit stands for.
pub type Notation = fraction | mixed | decimal

pub fn in_figures(number: Fraction, notation: Notation) -> Text {
  match notation {
    :fraction => "{number}"
    :mixed => "{number.whole_part()} {number.fractional_part()}"
    :decimal => "{decimal.expand(number)}"
  }
}

pub fn in_words(number: Fraction, notation: Notation) -> Text {
  if notation is :fraction or number.whole_part() == 0 { return fraction_words(number) }
  "{count_words(number.whole_part())} and {fraction_words(number.fractional_part())}"
}

fn fraction_words(number: Fraction) -> Text {
  is_one = number.numerator == 1
  part = if number.denominator == 2 {
    if is_one { "half" } else { "halves" }
  } else {
    ordinal(number.denominator) + if is_one { "" } else { "s" }
  }

  "{count_words(number.numerator)} {part}"
}

const below_twenty: List<Text> = [
  "zero", "one", "two", "three", "four", "five", "six", "seven", "eight", "nine", "ten", "eleven",
  "twelve", "thirteen", "fourteen", "fifteen", "sixteen", "seventeen", "eighteen", "nineteen",
]

const tens_from_twenty: List<Text> = [
  "twenty", "thirty", "forty", "fifty", "sixty", "seventy", "eighty", "ninety",
]

fn count_words(n: Int) -> Text {
  require 0 <= n <= 1000

  if n == 1000 { return "one thousand" }
  if n < 20 { return below_twenty[n] }
  if n < 100 {
    tens = tens_from_twenty[n / 10 - 2]
    return if n % 10 == 0 { tens } else { "{tens}-{below_twenty[n % 10]}" }
  }

  hundreds = "{below_twenty[n / 100]} hundred"
  if n % 100 == 0 { hundreds } else { "{hundreds} {count_words(n % 100)}" }
}

const irregular_endings: List<(Text, Text)> = [
  ("one", "first"),
  ("two", "second"),
  ("three", "third"),
  ("five", "fifth"),
  ("eight", "eighth"),
  ("nine", "ninth"),
  ("twelve", "twelfth"),
  ("ty", "tieth"),
]

fn ordinal(n: Int) -> Text {
  count = count_words(n)
  name = count.trim_prefix("one ")  // People say "three hundredths".
  for (ending, replacement) in irregular_endings {
    if name.strip_suffix(ending) is some(start) { return "{start}{replacement}" }
  }

  "{name}th"
}
