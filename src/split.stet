// The ways to divide a segment.

pub type Parts = Int where 2 <= it <= 10

pub table Split | parts: Parts {
  two           | 2
  three         | 3
  five          | 5
  ten           | 10
}

// How many segments there are to a whole number after these splits. The ticks are then the
// multiples of 1 / scale_of(splits).
pub spec fn scale_of(splits: [Split]) -> Int {
  claim result >= 1

  last = splits.last() else return 1
  scale_of(splits[..splits.size - 1]) * last.parts
}

// Writes splits as in "2, 2, 3".
pub fn list(splits: [Split]) -> Text { splits.map(split => "{split.parts}").join(", ") }

// The splits that a round allows.
pub type Offer = every_split | tens_only

pub fn Offer.has(self, split: Split) -> Bool { self is :every_split or split is :ten }
