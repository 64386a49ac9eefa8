// Where a number falls among the ticks that are in view.
import ./fraction { Fraction, are_equivalent }
import ./line { Stretch, divide }

// `inside(n)` is strictly between ticks n and n + 1.
pub type Place = off_left | on_tick(Size) | inside(Size) | off_right

// Is positive, 0 or negative as the number is to the right of tick n, on it or to its left.
pub spec fn gap(stretch: Stretch, n: Int, number: Fraction) -> Int {
  number.numerator * stretch.scale.value() - (stretch.first.value() + n) * number.denominator
}

pub fn locate(stretch: Stretch, number: Fraction) -> Place {
  claim match result {
    :off_left => gap(stretch, 0, number) < 0
    :on_tick(n) => n <= stretch.parts and gap(stretch, n, number) == 0
    :inside(n) => n < stretch.parts and gap(stretch, n + 1, number) < 0 < gap(stretch, n, number)
    :off_right => gap(stretch, stretch.parts, number) > 0
  }

  // A tick that's on the number is never missed.
  claim every n in 0..=stretch.parts {
    if gap(stretch, n, number) == 0 { result == :on_tick(n) }
  }

  (index, remainder) = divide(stretch.scale.mul_int(number.numerator), number.denominator)
  distance = index.sub(stretch.first)
  n = distance.to_int() else return if distance.negative { :off_left } else { :off_right }
  if n < 0 { return :off_left }
  if n <= stretch.parts and remainder == 0 { return :on_tick(n) }
  if n < stretch.parts { :inside(n) } else { :off_right }
}

// How far the number is along the segment that holds it, from 0 up to but not including 1.
pub fn offset(stretch: Stretch, number: Fraction) -> Fraction {
  Fraction(
    divide(stretch.scale.mul_int(number.numerator), number.denominator).1,
    number.denominator,
  )
}

pub proof fn equivalent_forms_share_a_place(stretch: Stretch, a: Fraction, b: Fraction) {
  require are_equivalent(a, b)
  claim locate(stretch, a) == locate(stretch, b)

  prove every n in 0..=stretch.parts {
    (gap(stretch, n, a) < 0) == (gap(stretch, n, b) < 0)
      and (gap(stretch, n, a) > 0) == (gap(stretch, n, b) > 0)
  } by {
    gaps_have_one_sign(stretch, n, a, b)
  }
}

proof fn gaps_have_one_sign(stretch: Stretch, n: Int, a: Fraction, b: Fraction) {
  require are_equivalent(a, b)
  claim (gap(stretch, n, a) < 0) == (gap(stretch, n, b) < 0)
  claim (gap(stretch, n, a) > 0) == (gap(stretch, n, b) > 0)

  prove gap(stretch, n, a) * b.denominator == gap(stretch, n, b) * a.denominator
}
