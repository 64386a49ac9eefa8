// What a round asks for.
import ./fraction { Fraction }
import ./notation { Notation }
import ./route { can_be_reached }
import ./split { Offer, Split }

// In a kind that `asks_to_spot`, the player is told that the target may be out of reach.
pub table Kind | notation: Notation | offer: Offer | asks_to_spot: Bool {
  simple       | :fraction          | :every_split | false
  unreduced    | :fraction          | :every_split | false
  improper     | :fraction          | :every_split | false
  mixed        | :mixed             | :every_split | false
  decimal      | :decimal           | :every_split | false
  spot_any     | :fraction          | :every_split | true
  spot_decimal | :fraction          | :tens_only   | true
}

// A thing to practice. The denominator is in lowest terms, so it's 4 for 6/8 and for 0.75.
pub data Topic { kind: Kind, denominator: Int } where denominator >= 2

pub type Puzzle {
  pub readonly kind: Kind,
  pub readonly target: Fraction,
  pub readonly shortest: List<Split>?,
}
  claim route.is_shortest(@shortest, @target, @kind.offer)
  // A target can be reached, unless the player is asked whether it can.
  claim @kind.asks_to_spot or @shortest is not none
  claim not @target.is_whole()

// Returns none if the puzzle would be unfair, or if the target is a whole number, which needs no
// finding.
pub fn Puzzle.of(kind: Kind, target: Fraction) -> Puzzle? {
  claim (result is not none)
    == (not target.is_whole() and (kind.asks_to_spot or can_be_reached(target, kind.offer)))
  claim if result is some(made) { made.kind == kind and made.target == target }

  shortest = route.shortest(target, kind.offer)
  if shortest is none and not kind.asks_to_spot { return none }
  if target.fractional_part().numerator == 0 { return none }
  Puzzle { kind, target, shortest }
}

pub fn Puzzle.topic(self) -> Topic {
  claim never panics
  claim result.kind == @kind and result.denominator == @target.lowest_terms().denominator

  Topic { kind: @kind, denominator: @target.lowest_terms().denominator }
}

pub fn Puzzle.in_figures(self) -> Text { notation.in_figures(@target, @kind.notation) }

pub fn Puzzle.in_words(self) -> Text { notation.in_words(@target, @kind.notation) }

// The whole numbers that a kind's targets lie between.
table range_of(kind: Kind) -> (Int, Int) {
  :simple or :unreduced or :spot_any or :spot_decimal => (0, 1)
  :decimal  => (0, 2)
  :improper => (1, 3)
  :mixed    => (1, 5)
}

// The denominators that a topic's targets are written with.
fn Topic.written_denominators(self) -> List<Int> {
  match @kind {
    :simple | :improper | :mixed => [@denominator]
    :unreduced => [2, 3, 4].map(factor => factor * @denominator)
    :decimal => copy [10, 100, 1000].filter(power => power % @denominator == 0).first_items(1)

    // Some of these look impossible until they're simplified, as 21/28 does.
    :spot_any => if @denominator <= 5 { [7 * @denominator] } else { [@denominator] }
    :spot_decimal => if @denominator <= 5 {
      [@denominator, 3 * @denominator]
    } else {
      [@denominator]
    }
  }
}

// Returns every puzzle on this topic.
pub fn Topic.puzzles(self) -> List<Puzzle> {
  claim every puzzle in result { puzzle.topic() == self }

  (low, high) = range_of(@kind)
  var found = List<Puzzle>()
  for denominator in @written_denominators() {
    for numerator in low * denominator..high * denominator {
      puzzle = Puzzle.of(@kind, Fraction(numerator, denominator)) else continue
      if puzzle.topic() == self { found.push(puzzle) }
    }
  }

  found
}
