import ./puzzle { Kind }

pub fn set_as(typed: Str) -> FirstTarget {
  FirstTarget.read(typed) else panic("{typed} is refused")
}

pub fn all_first_puzzles() -> List<Puzzle> {
  var puzzles = List<Puzzle>()
  for denominator in 2..=100 {
    for numerator in 1..denominator { puzzles.push(set_as("{numerator}/{denominator}").puzzle) }
  }

  puzzles
}

test "a first target is kept as it's written, but for leading zeros" {
  zeros = "0".repeat(each(0, 1, 2, 50))
  for (numerator, denominator) in [(1, 2), (6, 8), (7, 12), (99, 100)] {
    expect set_as("{zeros}{numerator}/{zeros}{denominator}").puzzle.target
      == Fraction(numerator, denominator)
  }
}

test "anything but digits, a slash and digits is refused" {
  for typed in [
    "",
    "/",
    "3",
    "1/",
    "/2",
    "0.75",
    "1.0/2",
    "+1/2",
    "1/+2",
    "-1/2",
    "-1/-2",
    "1 / 2",
    " 1/2",
    "1/2\n",
    "1/2/3",
    "1//2",
    "1/1_0",
    "1/0x10",
    "1/1e1",
    "½",
    "1\u{2044}2",
    "١/٢",
  ] {
    expect FirstTarget.read(typed) is none
  }
}

test "just the fractions between 0 and 1 with a denominator up to 100 are taken" {
  for denominator in 0..=120 {
    taken =
      List.filled_by(130, n => n).filter(n => FirstTarget.read("{n}/{denominator}") is not none)
    expect taken
      == if 2 <= denominator <= 100 { List.filled_by(denominator - 1, n => n + 1) } else { [] }
  }

  // The last of these would be 1/2 if it wrapped round at 64 bits.
  for huge in ["9223372036854775807", "100000000000000000000000", "18446744073709551618"] {
    expect FirstTarget.read("1/{huge}") is none and FirstTarget.read("{huge}/3") is none
  }
}

test "a round asks about reaching a first target just when that can't be done" {
  (typed, kind) = each(
    ("7/12", Kind.simple),
    ("7/14", Kind.simple),
    ("1/7", Kind.spot_any),
    ("2/14", Kind.spot_any),
    ("96/97", Kind.spot_any),
  )

  expect set_as(typed).puzzle.kind == kind
}
