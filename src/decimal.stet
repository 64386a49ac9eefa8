// Fractions as decimals, by long division.
import ./fraction { Fraction }

// The longest repeating block that the verdict has room to write out.
const max_block_digits = 22

// The digits after the point are `fixed`, and then `repeating` forever. Either may be empty.
pub data Expansion { whole: Int, fixed: Text, repeating: Text }

// This takes a step for each digit, and there can be nearly as many as the denominator.
pub fn expand(number: Fraction) -> Expansion {
  whole = number.whole_part()
  var remainder = number.numerator % number.denominator, digits = "", seen = List<Int>()
  while remainder != 0 {
    if seen.find(remainder) is some(start) {
      return Expansion { whole, fixed: digits[..start], repeating: digits[start..] }
    }

    seen.push(remainder)
    digits.add_int(remainder * 10 / number.denominator)
    remainder = remainder * 10 % number.denominator
  }

  Expansion { whole, fixed: digits, repeating: "" }
}

pub fn Expansion.has_long_block(self) -> Bool { @repeating.size > max_block_digits }

// Repeating digits are written often enough to show the pattern, or else just the start of a long
// block is.
pub Expansion is Shown {
  fn text(self) -> Text {
    if @repeating.is_empty() {
      return if @fixed.is_empty() { "{@whole}" } else { "{@whole}.{@fixed}" }
    }

    if @has_long_block() {
      return "{@whole}.{@fixed}{@repeating[..max_block_digits]}..."
    }

    "{@whole}.{@fixed}{@repeating.repeat(if @repeating.size == 1 { 3 } else { 2 })}..."
  }
}

expect "{expand(Fraction(6, 3))}" == "2"
expect "{expand(Fraction(105, 100))}" == "1.05"
expect "{expand(Fraction(1, 3))}" == "0.333..."
expect "{expand(Fraction(7, 12))}" == "0.58333..."
expect "{expand(Fraction(1, 11))}" == "0.0909..."
expect "{expand(Fraction(1, 7))}" == "0.142857142857..."
expect "{expand(Fraction(1, 58))}" == "0.01724137931034482758620..."

// 0.58333... is (583 - 58) / (1000 - 100).
test "an expansion has the fraction's value" {
  for denominator in 1..=16 {
    for numerator in 0..=2 * denominator {
      expansion = expand(Fraction(numerator, denominator))
      short = "{expansion.whole}{expansion.fixed}".to_int() else panic("it's digits")
      long = "{short}{expansion.repeating}".to_int() else panic("it's digits")
      places = 10.pow(expansion.fixed.size)
      if expansion.repeating.is_empty() {
        expect short * denominator == numerator * places
      } else {
        expect (long - short) * denominator
          == numerator * places * (10.pow(expansion.repeating.size) - 1)
      }
    }
  }
}
