// What the player is told when a round is over.
import ./decimal
import ./puzzle { Puzzle }
import ./round { Outcome, Round }
import ./split { Offer, Split }
import ./tick { Tick }

// A longer route is cut short, so that the verdict fits on the screen.
const max_splits_listed = 6

// A longer denominator isn't worth reading.
const max_step_digits = 6

pub data Verdict { headline: Text, details: List<Text> }

// Returns none while the round is still going.
pub fn Verdict.of(round: Round) -> Verdict? {
  claim (result is not none) == round.is_over()

  // It reads as perfect just when it's scored as perfect.
  claim if result is some(verdict) {
    (verdict.headline.starts_with("Right!") or verdict.headline.ends_with("Perfect!"))
      == round.is_perfect()
  }

  // The headline says "Right" just for a right call, and "Perfect!" just for a perfect find.
  claim if result is some(verdict) {
    verdict.headline.starts_with("Right") == (round.outcome == :spotted)
      and verdict.headline.starts_with("Found it") == (round.outcome == :found)
      and verdict.headline.ends_with("Perfect!") == (round.outcome == :found and round.is_perfect())
  }

  // A find is said to be by a shortest route just when it had no split to spare, help or no help.
  claim if result is some(verdict) {
    verdict.headline.starts_with("Found it by a shortest route")
      == (round.outcome == :found and round.puzzle.shortest?.size == round.splits_made)
  }

  outcome = try round.outcome
  puzzle = round.puzzle
  best = puzzle.shortest else {
    start = match outcome {
      :spotted if round.had_help => "Right, with some help. No"
      :spotted => "Right! No"
      else => "No"
    }

    return Verdict {
      headline: "{start} tick can ever land on {puzzle.in_figures()} with these splits.",
      details: [why_unreachable(puzzle), names(round)],
    }
  }

  var details = List<Text>()
  if outcome is :found { details.push("Your route: {own_route(round)}.") }
  details.push(
    "Shortest:   {best.size.with_noun("split", "splits")} ({split.list(best)}){why(puzzle, best)}."
  )
  details.push(names(round))
  Verdict { headline: headline(round, outcome, best), details }
}

fn headline(round: Round, outcome: Outcome, best: [Split]) -> Text {
  claim not result.starts_with("Right!")

  if outcome is :shown { return "Here it is." }
  extra = round.splits_made - best.size
  if extra > 0 {
    return "Found it, in {extra.with_noun("split", "splits")} more than it needs."
  }

  if round.had_help {
    "Found it by a shortest route, with some help."
  } else {
    "Found it by a shortest route. Perfect!"
  }
}

fn own_route(round: Round) -> Text {
  kept = round.line.splits
  var listed = split.list(kept.first_items(max_splits_listed))
  if kept.size > max_splits_listed { listed.add(", ...") }
  if round.splits_made > kept.size {
    listed.add(", and {round.splits_made - kept.size} taken back")
  }

  "{round.splits_made.with_noun("split", "splits")} ({listed})"
}

fn why(puzzle: Puzzle, best: [Split]) -> Text {
  denominator = puzzle.topic().denominator
  var scale = 1
  for each_split in best { scale *= each_split.parts }
  product = best.map(each_split => "{each_split.parts}").join(" × ")
  if scale != denominator { return ", because {denominator} goes into {scale}" }
  if best.size > 1 { ", because {product} = {denominator}" } else { "" }
}

fn why_unreachable(puzzle: Puzzle) -> Text {
  lowest = puzzle.target.lowest_terms()
  factor = missing_factor(lowest.denominator, puzzle.kind.offer)
  made_of = match puzzle.kind.offer {
    :every_split => "2s, 3s and 5s"
    :tens_only => "2s and 5s (10 = 2 × 5)"
  }

  "{lowest} needs a number of steps that {factor} goes into. These splits only multiply the steps by {made_of}, and that never gives a multiple of {factor}."
}

// Returns the smallest prime in the denominator that no split on offer has.
fn missing_factor(denominator: Int, offer: Offer) -> Int {
  for factor in 2..=denominator {
    is_new =
      Split.all.all(each_split => not offer.has(each_split) or factor.gcd(each_split.parts) == 1)
    if is_new and denominator % factor == 0 { return factor }
  }

  panic("a target that's out of reach has such a factor")
}

// Lists the target's equivalent forms, including the one that the player's own splits gave it.
fn names(round: Round) -> Text {
  target = round.puzzle.target
  var forms: List<Text> = [round.puzzle.in_figures()]
  forms.push_unique("{target}")
  if round.place() is :on_tick(n) {
    tick = Tick(round.line.stretch(), n)
    if tick.denominator.size <= max_step_digits {
      forms.push_unique("{tick.numerator}/{tick.denominator}")
    }
  }

  expansion = decimal.expand(target)
  forms.push_unique("{target.lowest_terms()}")
  forms.push_unique("{expansion}")
  repeats = if expansion.repeating.is_empty() {
    ""
  } else if expansion.has_long_block() {
    " (a block of {expansion.repeating.size} digits repeats forever)"
  } else {
    " (the {expansion.repeating} repeats forever)"
  }

  "Same point: {forms.join(" = ")}{repeats}"
}
