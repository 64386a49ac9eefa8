import ./line { Line }
import ./split { Split }

// Makes each split, and then selects that one of its parts.
fn stretch_after(path: [(Split, Int)]) -> Stretch {
  var line = Line.new()
  for (split, part) in path {
    line.zoom_in(split)
    for _ in 0..part { line.pan(:right) }
  }

  line.stretch()
}

test "a number is on a tick, between two, or out of view" {
  twelfths = stretch_after([(:two, 1), (:two, 0), (:three, 0)])  // From 6/12 to 9/12.
  expect locate(twelfths, Fraction(1, 2)) == :on_tick(0)
  expect locate(twelfths, Fraction(7, 12)) == :on_tick(1)
  expect locate(twelfths, Fraction(7, 10)) == :inside(2)
  expect locate(twelfths, Fraction(5, 12)) == :off_left
  expect locate(twelfths, Fraction(76, 100)) == :off_right
}

test "equivalent forms land on the same tick" {
  quarters = stretch_after([(:two, 1), (:two, 0)])
  expect locate(quarters, each(Fraction(3, 4), Fraction(6, 8), Fraction(75, 100))) == :on_tick(1)
}

test "close isn't on, however deep the zoom" {
  deep = stretch_after(List.filled(100, (Split.ten, 3)))
  expect locate(deep, Fraction(1, 3)) == :inside(3)
  expect locate(deep, Fraction(333, 1000)) == :off_left
  expect locate(deep, Fraction(334, 1000)) == :off_right
}
