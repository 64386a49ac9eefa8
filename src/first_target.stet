// A fraction that a teacher sets as the target of round 1.
import ./fraction { Fraction }
import ./puzzle { Puzzle }
import ./route { can_be_reached }

const max_denominator = 100

pub type FirstTarget { pub readonly puzzle: Puzzle }

pub FirstTarget is Shown {
  fn text(self) -> Text { "{@puzzle.target}" }
}

pub FirstTarget is FromText {
  misfit = "must be a fraction such as 7/12, above 0 and below 1, with a denominator of at most 100"

  fn read(text: Str) -> FirstTarget? {
    (numerator, some(denominator)) = text.cut('/') else return none
    FirstTarget.of(try numerator.parse_digits(10), try denominator.parse_digits(10))
  }
}

pub fn FirstTarget.of(numerator: Int, denominator: Int) -> FirstTarget? {
  // Every fraction in range is taken as it's written, even one that's out of reach.
  claim (result is not none) == (1 <= numerator < denominator <= 100)
  claim if result is some(first) {
    first.puzzle.target == Fraction(numerator, denominator)
      and first.puzzle.kind
        == if can_be_reached(first.puzzle.target, :every_split) { :simple } else { :spot_any }
  }

  if not 1 <= numerator < denominator <= max_denominator { return none }
  target = Fraction(numerator, denominator)

  // A target that's out of reach is fair only in a round that asks about that.
  FirstTarget { puzzle: try (Puzzle.of(:simple, target) else Puzzle.of(:spot_any, target)) }
}
