part of fraction

proof fn dividing_leaves_no_common_factor(a: Int, b: Int, common: Int) {
  require 0 <= a <= Int.max_value(), 1 <= b <= Int.max_value(), common == a.gcd(b)
  claim (a / common).gcd(b / common) == 1

  spec x = a / common
  spec y = b / common
  spec rest = x.gcd(y)
  division_is_unique(a, rest * common, x / rest, 0)
  division_is_unique(b, rest * common, y / rest, 0)
  prove common % (rest * common) == 0
}

pub proof fn common_factor_cancels(n: Int, divisor: Int, factor: Int) {
  require n >= 0, divisor >= 1, factor >= 1
  claim (n * factor % (divisor * factor) == 0) == (n % divisor == 0)
}

pub proof fn equivalent_forms_need_one_scale(a: Fraction, b: Fraction, scale: Int) {
  require are_equivalent(a, b), scale >= 1
  claim (a.numerator * scale % a.denominator == 0) == (b.numerator * scale % b.denominator == 0)

  common_factor_cancels(a.numerator * scale, a.denominator, b.denominator)
}

// This is Euclid's lemma.
pub proof fn coprime_factor_cancels(factor: Int, divisor: Int, n: Int) {
  require 0 <= factor <= Int.max_value(), 1 <= divisor <= Int.max_value(), n >= 0
  require factor.gcd(divisor) == 1
  claim (factor * n % divisor == 0) == (n % divisor == 0)

  if factor * n % divisor == 0 { divides_by_euclid(factor, divisor, n, divisor) }
}

// The greatest common divisor, by repeated subtraction.
spec fn euclid(a: Int, b: Int) -> Int {
  decreases a + b

  if a <= 0 { b } else if b <= 0 { a } else if a >= b { euclid(a - b, b) } else { euclid(a, b - a) }
}

proof fn divides_by_euclid(a: Int, b: Int, n: Int, divisor: Int) {
  require a >= 0, b >= 1, n >= 0, divisor >= 1, a * n % divisor == 0, b * n % divisor == 0
  claim 1 <= euclid(a, b) <= b and a % euclid(a, b) == 0 and b % euclid(a, b) == 0
  claim euclid(a, b) * n % divisor == 0
  decreases a + b

  if a >= b {
    divides_by_euclid(a - b, b, n, divisor)
  } else if a > 0 {
    divides_by_euclid(a, b - a, n, divisor)
  }
}
