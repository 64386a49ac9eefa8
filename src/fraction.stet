// Exact fractions that are small enough for a person to read, such as targets.
part proofs/fraction

// A fraction as it's written, so 6/8 and 3/4 are different values that `are_equivalent`.
pub data Fraction { numerator: Int, denominator: Int } where numerator >= 0 and denominator >= 1

pub Fraction is Shown {
  fn text(self) -> Text { "{@numerator}/{@denominator}" }
}

pub fn Fraction.new(numerator: Int, denominator: Int) -> Fraction {
  require numerator >= 0, denominator >= 1

  Fraction { numerator, denominator }
}

pub fn Fraction.whole_part(self) -> Int { @numerator / @denominator }

pub fn Fraction.fractional_part(self) -> Fraction {
  Fraction(@numerator % @denominator, @denominator)
}

pub spec fn Fraction.is_whole(self) -> Bool { @numerator % @denominator == 0 }

pub spec fn are_equivalent(a: Fraction, b: Fraction) -> Bool {
  a.numerator * b.denominator == b.numerator * a.denominator
}

pub fn Fraction.lowest_terms(self) -> Fraction {
  claim are_equivalent(self, result)
  claim result.numerator.gcd(result.denominator) == 1
  claim (result.denominator == 1) == @is_whole()

  common = @numerator.gcd(@denominator)
  proof dividing_leaves_no_common_factor(@numerator, @denominator, common)
  Fraction(@numerator / common, @denominator / common)
}

expect Fraction(6, 8).lowest_terms() == Fraction(3, 4)
expect Fraction(7, 12).lowest_terms() == Fraction(7, 12)
expect Fraction(0, 5).lowest_terms() == Fraction(0, 1)
