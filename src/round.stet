// One hunt for one target. Once it has an outcome, no move changes it.
part proofs/round

import ./fraction { Fraction }
import ./line { Direction, Line, Stretch }
import ./place { Place, gap, locate }
import ./puzzle { Puzzle }
import ./route { is_offered, reaches }
import ./split { Split, scale_of }

// `spotted` means that the player rightly said that the target can't be reached, and `shown` that
// they asked for the answer.
pub type Outcome = found | spotted | shown

pub type Round {
  pub readonly puzzle: Puzzle,
  pub readonly line: Line,
  pub readonly splits_made: Size = 0,  // This includes those that were taken back.
  // The player took a hint, or was told that a call was wrong.
  pub readonly had_help: Bool = false,
  pub readonly outcome: Outcome? = none,
}
  claim @outcome == :shown
    or is_offered(@line.splits, @puzzle.kind.offer) and @line.splits.size <= @splits_made
  // The target is found just when a tick in view is exactly on it, whichever move came last.
  claim @outcome == :shown
    or (@outcome == :found) == has_tick_on(@puzzle.target, @line.splits, @line.index.value())
  claim @outcome is not none or every_view_misses(@puzzle.target, @line.splits, @line.index.value())
  // Nobody beats the shortest route, or finds a target that's said to be out of reach.
  claim if @outcome == :found { @puzzle.shortest is some(best) and best.size <= @splits_made }
  // Nobody is told that a target is out of reach if some route leads to it.
  claim if @outcome == :spotted {
    every other: List<Split> {
      not (is_offered(other, @puzzle.kind.offer) and reaches(other, @puzzle.target))
    }
  }

// Whether a tick is exactly on the target, in the view that these splits give of segment `index`.
pub spec fn has_tick_on(target: Fraction, splits: [Split], index: Int) -> Bool {
  last = splits.last() else return target.is_whole()
  first = index / last.parts * last.parts
  reaches(splits, target) and first <= steps_to(target, splits) <= first + last.parts
}

// How many whole steps the target is from 0, after these splits.
pub spec fn steps_to(target: Fraction, splits: [Split]) -> Int {
  target.numerator * scale_of(splits) / target.denominator
}

pub fn Round.new(take puzzle: Puzzle) -> Round {
  claim not result.is_over() and not result.had_help and result.splits_made == 0
  claim result.line.splits.is_empty() and result.line.index.value() == 0

  Round { puzzle, line: Line.new() }
}

pub fn Round.is_over(self) -> Bool { @outcome is not none }

pub fn Round.place(self) -> Place {
  claim (result is :on_tick(_)) == has_tick_on(@puzzle.target, @line.splits, @line.index.value())

  proof locate_finds_the_ticks(@line.stretch(), @line.splits, @line.index.value(), @puzzle.target)
  locate(@line.stretch(), @puzzle.target)
}

pub fn Round.pan(edit self, direction: Direction) {
  if not @is_over() { @line.pan(direction) }
}

pub fn Round.zoom_out(edit self) {
  if not @is_over() { @line.zoom_out() }
}

// Does nothing if the split isn't on offer.
pub fn Round.zoom_in(edit self, split: Split) {
  // The split finds the target just when one of the new ticks is exactly on it.
  claim if not (old self).is_over() and @puzzle.kind.offer.has(split) {
    (@outcome == :found)
      == any n in 0..=split.parts { gap(@line.stretch(), n, @puzzle.target) == 0 }
  }

  if @is_over() or not @puzzle.kind.offer.has(split) { return }
  @splits_made += 1
  @line.zoom_in(split)

  // The wider views are the ones that there were before.
  prove @line.splits[..@line.splits.size - 1] == (old @line).splits
  prove @line.index.value() / split.parts == (old @line).index.value()

  proof locate_finds_the_ticks(@line.stretch(), @line.splits, @line.index.value(), @puzzle.target)
  if locate(@line.stretch(), @puzzle.target) is :on_tick(_) { @outcome = :found }
}

// The player says that no tick can land on the target. If they're wrong, the hunt goes on.
pub fn Round.call_unreachable(edit self) {
  claim if not (old self).is_over() { (@outcome == :spotted) == (@puzzle.shortest is none) }

  if @is_over() { return }
  if @puzzle.shortest is none { @outcome = :spotted } else { @had_help = true }
}

pub fn Round.take_hint(edit self) {
  if not @is_over() { @had_help = true }
}

// Ends the round, and follows the shortest route. If there's none, it follows the target's first
// few decimal places.
pub fn Round.give_up(edit self) {
  if @is_over() { return }
  @outcome = :shown
  @line = follow(@puzzle.shortest else List.filled(3, Split.ten), @puzzle.target)
}

fn follow(splits: [Split], target: Fraction) -> Line {
  var walked = Line.new()
  for _ in 0..target.whole_part() { walked.pan(:right) }
  for split in splits {
    walked.zoom_in(split)
    if locate(walked.stretch(), target) is :inside(part) {
      for _ in 0..part { walked.pan(:right) }
    }
  }

  walked
}

// Whether the round was won without help, and without a split to spare. Splits that were made to
// explore a target that's out of reach don't count against it.
pub fn Round.is_perfect(self) -> Bool {
  claim if @had_help or @outcome is none or @outcome == :shown { not result }
  claim if not @had_help and @outcome == :spotted { result }

  // A find without help is perfect just when no route would have been shorter.
  claim if not @had_help and @outcome == :found {
    result != any other: List<Split> {
      is_offered(other, @puzzle.kind.offer)
        and reaches(other, @puzzle.target)
        and other.size < @splits_made
    }
  }

  not @had_help
    and (@outcome == :spotted or @outcome == :found and @puzzle.shortest?.size == @splits_made)
}
