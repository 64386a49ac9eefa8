// What the player is told during a round: how the split that made this view went, and hints.
//
// A split multiplies the target's offset along its segment by the number of parts, and keeps the
// remainder, as a step of long division does. So once an offset comes back, the splits in between
// go round in a circle, which is why a decimal repeats.
import ./decimal
import ./fraction { Fraction }
import ./line { Direction }
import ./place
import ./round { Round }
import ./route
import ./split { Split }
import ./tick { Tick }

// Where the splits that made this view have led. The offsets are in lowest terms.
pub type Situation =
  | not_started
  | lost(Direction)  // The target is out of view, in this direction.
  | closer
  | no_closer(Split, Fraction)  // The split shares no factor with the new offset's denominator.
  | circling(List<Split>, Fraction)  // These last splits have led back to the same offset.

// The round mustn't be over.
pub fn situation(round: Round) -> Situation {
  splits = round.line.splits
  last = splits.last() else return :not_started
  if direction_out_of_view(round) is some(direction) { return :lost(direction) }

  var offset = round.puzzle.target.fractional_part().lowest_terms(), earlier = List<Fraction>()
  for each_split in splits {
    earlier.push(offset)
    offset = Fraction(offset.numerator * each_split.parts, offset.denominator)
      .fractional_part()
      .lowest_terms()
  }

  if earlier.find_last_where(seen => seen == offset) is some(at) {
    return :circling(copy splits[at..], offset)
  }

  if earlier.last()?.denominator == offset.denominator { :no_closer(last, offset) } else { :closer }
}

fn direction_out_of_view(round: Round) -> Direction? {
  match round.place() {
    :off_left => :left
    :off_right => :right
    :on_tick(_) | :inside(_) => none
  }
}

// Working out where the target lies is the exercise. So it's marked only for a player who has had
// help, or to show why the split that made this view did no good.
pub fn is_target_marked(round: Round) -> Bool {
  round.is_over() or round.had_help or situation(round) is :no_closer(_, _) | :circling(_, _)
}

// The player may have come to this view by zooming out, so this never speaks of the last move.
pub fn on_situation(round: Round) -> Text {
  target = round.puzzle.in_figures()
  match situation(round) {
    :not_started => "Which two whole numbers is {target} between? Select that segment with ← and →, and then split it."
    :lost(direction) => way_back(round, direction)
    :closer => "{target} is in view, but not on a tick yet. Select the segment that holds it, and split again."
    :no_closer(last, offset) => {
      next = if round.puzzle.kind.asks_to_spot {
        "Split the segment with the ♦, and watch for a pattern."
      } else {
        "Try a split that does."
      }

      "The split into {last.parts} didn't help: {describe(round, offset)}, and {last.parts} shares no factor with {offset.denominator}. {next}"
    }
    :circling(cycle, offset) => on_circling(round, cycle, offset)
  }
}

fn on_circling(round: Round, cycle: [Split], offset: Fraction) -> Text {
  back = cycle.size.with_noun("split", "splits")
  seen =
    "You've been here before: {describe(round, offset)}, just as it is if you zoom out by {back}."
  way_out = if round.puzzle.kind.asks_to_spot { "" } else { " Try a different split." }

  // Among other ticks, such as thirtieths, the parts that come round aren't the decimal's digits.
  are_ticks_decimal = Tick(round.line.stretch(), 0).in_decimal_places() is not none
  if not are_ticks_decimal or not cycle.all(each_split => each_split is :ten) {
    return "{seen} Go on in the same way and it comes round again forever, as the digits of a repeating decimal do.{way_out}"
  }

  expansion = decimal.expand(round.puzzle.target)
  "{seen} Each split into 10 is one more decimal place, so the same digits come round again forever. That's why {round.puzzle.in_figures()} = {expansion} never ends.{way_out}"
}

// Says which split to make next, if any can help.
pub fn hint(round: Round) -> Text {
  if direction_out_of_view(round) is some(direction) { return way_back(round, direction) }
  offset = place.offset(round.line.stretch(), round.puzzle.target).lowest_terms()
  next = if route.shortest(offset, round.puzzle.kind.offer)?.first() is some(best) {
    "Select that segment, and split it into {best.parts}."
  } else {
    "Could the splits on offer ever multiply to a number that {offset.denominator} goes into?"
  }

  "Hint: {describe(round, offset)}. {next}"
}

fn way_back(round: Round, direction: Direction) -> Text {
  how = if round.line.splits.is_empty() {
    "Pan that way."
  } else {
    "Press ↑ to zoom out, and pan that way."
  }

  "{round.puzzle.in_figures()} isn't in view. It's further to the {direction.name}. {how}"
}

fn describe(round: Round, offset: Fraction) -> Text {
  "the ♦ at {round.puzzle.in_figures()} is {offset} of the way along its segment"
}
