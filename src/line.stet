// The number line, and the segment of it that the player has selected. Its numbers have no limit,
// so zooming never loses precision or runs out.
import big { Integer }
import ./split { Parts, Split, scale_of }

// Before any split, the line is shown this many whole numbers at a time.
const wholes_in_view = 5

pub type Direction = left | right

// The selected segment runs from index / scale to (index + 1) / scale.
pub type Line {
  pub readonly splits: List<Split>,
  pub readonly index: Integer,
  pub readonly scale: Integer,
}
  claim @scale.value() == scale_of(@splits)
  claim @index.value() >= 0

// The part of the line that's in view. Its tick n is at (first + n) / scale, for n from 0 to
// `parts`, and the selected segment lies between ticks `selected` and `selected + 1`.
pub data Stretch { first: Integer, scale: Integer, parts: Parts, selected: Size }
  where selected < parts

// Returns the line of whole numbers, with 0 to 1 selected.
pub fn Line.new() -> Line {
  Line { splits: [], index: Integer.from_int(0), scale: Integer.from_int(1) }
}

// Divides, rounding down, and returns the quotient and the remainder.
pub fn divide(dividend: Integer, divisor: Int) -> (Integer, Int) {
  require divisor >= 1
  claim dividend.value() == result.0.value() * divisor + result.1 and 0 <= result.1 < divisor

  division = dividend.div_rem_floor(Integer.from_int(divisor)) else panic("the divisor isn't 0")
  (division.quotient, division.remainder.to_int() else panic("a remainder is below its divisor"))
}

// Returns the segment that was split last, or else some whole numbers around the selected segment.
pub fn Line.stretch(self) -> Stretch {
  claim result.scale.value() == scale_of(@splits)
  claim result.first.value() + result.selected == @index.value()
  claim if @splits.last() is some(last) { result.parts == last.parts }
  claim result.first.value() == @index.value() / result.parts * result.parts

  parts = @splits.last()?.parts else wholes_in_view
  (_, selected) = divide(@index, parts)
  Stretch { first: @index.add_int(-selected), scale: @scale, parts, selected }
}

// Selects the next segment, if there is one. Panning stops at the ends of a segment that was split,
// since its neighbors haven't been, and at 0.
pub fn Line.pan(edit self, direction: Direction) {
  claim @splits == old @splits
  claim {
    from = (old @index).value()
    to = if direction is :left { from - 1 } else { from + 1 }
    is_open = to >= 0 and (@splits.last() is not some(last) or to / last.parts == from / last.parts)
    @index.value() == if is_open { to } else { from }
  }

  stretch = @stretch()
  is_at_end = match direction {
    :left => if @splits.is_empty() { @index.is_zero() } else { stretch.selected == 0 }
    :right => not @splits.is_empty() and stretch.selected == stretch.parts - 1
  }

  if not is_at_end {
    @index = @index.add_int(if direction is :left { -1 } else { 1 })
  }
}

// Splits the selected segment, and selects the first of its parts.
pub fn Line.zoom_in(edit self, split: Split) {
  // The new segment starts exactly where the old one did.
  claim @index.value() == (old @index).value() * split.parts
  claim @splits == old @splits + [split]

  @splits.push(split)
  @index = @index.mul_int(split.parts)
  @scale = @scale.mul_int(split.parts)
}

// Takes back the last split, if any, and selects the segment that it divided.
pub fn Line.zoom_out(edit self) {
  claim if (old @splits).last() is some(last) {
    @splits + [last] == old @splits and @index.value() == (old @index).value() / last.parts
  } else {
    self == old self
  }

  split = @splits.pop() else return
  @index = divide(@index, split.parts).0
  @scale = divide(@scale, split.parts).0
}
