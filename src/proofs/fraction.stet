part of fraction

proof fn dividing_leaves_no_common_factor(a: Int, b: Int, common: Int) {
  require 0 <= a <= Int.max_value(), 1 <= b <= Int.max_value(), common == a.gcd(b)
  claim (a / common).gcd(b / common) == 1

  spec x = a / common
  spec y = b / common
  spec rest = x.gcd(y)
  prove a == x * common and b == y * common
  prove x == x / rest * rest and y == y / rest * rest
  division_is_unique(a, rest * common, x / rest, 0)
  division_is_unique(b, rest * common, y / rest, 0)
  prove common % (rest * common) == 0
}
