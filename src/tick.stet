// What a tick is called.
import ./decimal
import ./fraction { Fraction }
import ./line { Stretch }
import ./route

// A longer number couldn't fit under a tick, so it isn't worth simplifying.
const max_simplified_digits = 15

// The digits of a tick's position, counted in the steps that the player's splits have made.
pub data Tick { numerator: Text, denominator: Text }

pub fn Tick.new(stretch: Stretch, n: Int) -> Tick {
  Tick { numerator: "{stretch.first.add_int(n)}", denominator: "{stretch.scale}" }
}

// Writes the position without simplifying it, in at most `width` columns for each of its numbers.
pub fn Tick.as_counted(self, width: Int) -> Text {
  top = shorten(@numerator, width)
  if @denominator == "1" { top } else { "{top}/{shorten(@denominator, width)}" }
}

// Returns none unless the steps are tenths, hundredths and so on.
pub fn Tick.in_decimal_places(self) -> Text? {
  places = @denominator.size - 1
  if places < 1 or @denominator != "1" + "0".repeat(places) { return none }
  digits = @numerator.pad_start(places + 1, '0')
  "{digits[..digits.size - places]}.{digits[digits.size - places..]}"
}

// Returns a whole number, a decimal if that's preferred and it ends, or else the lowest terms.
// Returns none for a tick whose numbers are too long.
pub fn Tick.simplified(self, prefers_decimal: Bool) -> Text? {
  if max(@numerator.size, @denominator.size) > max_simplified_digits { return none }
  number = Fraction(try @numerator.to_int(), try @denominator.to_int()).lowest_terms()
  is_decimal = prefers_decimal and route.shortest(number, :tens_only) is not none
  if is_decimal or number.denominator == 1 { "{decimal.expand(number)}" } else { "{number}" }
}

// Leaves out the middle of a number that's too wide, since neighbors differ in their last digits.
pub fn shorten(digits: Str, width: Int) -> Text {
  require width >= 1

  if digits.size <= width { return digits }
  "{digits.first_bytes(width / 2)}…{digits.last_bytes((width - 1) / 2)}"
}

test "a tick has several names" {
  tick = Tick { numerator: "9", denominator: "12" }
  expect tick.as_counted(5) == "9/12" and tick.in_decimal_places() is none
  expect tick.simplified(false) == "3/4" and tick.simplified(true) == "0.75"
  expect Tick { numerator: "4", denominator: "12" }.simplified(true) == "1/3"
  expect Tick { numerator: "24", denominator: "12" }.simplified(false) == "2"
  expect Tick { numerator: "5", denominator: "100" }.in_decimal_places() == "0.05"
  expect Tick { numerator: "130", denominator: "100" }.in_decimal_places() == "1.30"
}

expect shorten("0.3333", 6) == "0.3333"
expect shorten("0.33334", 6) == "0.3…34"
