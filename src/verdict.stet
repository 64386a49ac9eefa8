// What the player is told when a round is over.
import ./decimal
import ./puzzle { Puzzle }
import ./round { Outcome, Round }
import ./split { Offer, Split }
import ./tick { Tick }

// A longer route is cut short, so that the verdict fits on the screen.
const max_splits_listed = 6

// A longer denominator isn't worth reading.
const max_step_digits = 6

pub data Verdict { headline: Text, details: List<Text> }

// Returns none while the round is still going.
pub fn Verdict.of(round: Round) -> Verdict? {
  claim (result is not none) == round.is_over()

  // Each phrase that judges the round is said just when it's true. So the headline begins "Right!"
  // or ends "Perfect!" just when the round is scored as perfect.
  claim if result is some(verdict) {
    said = verdict.headline
    is_right_call = round.outcome == :spotted
    is_find = round.outcome == :found
    said.starts_with("Right") == is_right_call
      and said.starts_with("Right!") == (is_right_call and round.is_perfect())
      and said.starts_with("Found it") == is_find
      and said.starts_with("Found it by a shortest route")
        == (is_find and round.puzzle.shortest?.size == round.splits_made)
      and said.ends_with("Perfect!") == (is_find and round.is_perfect())
  }

  outcome = try round.outcome
  Verdict { headline: headline(round, outcome), details: details(round) }
}

fn headline(round: Round, outcome: Outcome) -> Text {
  best = round.puzzle.shortest else {
    out_of_reach = "No tick can ever land on {round.puzzle.in_figures()} with these splits."
    return match outcome {
      :spotted if round.had_help => "Right, with some help. {out_of_reach}"
      :spotted => "Right! {out_of_reach}"
      else => out_of_reach
    }
  }

  spare = round.splits_made - best.size
  match outcome {
    :shown => "Here it is."
    _ if spare > 0 => "Found it, in {spare.with_noun("split", "splits")} more than it needs."
    _ if round.had_help => "Found it by a shortest route, with some help."
    else => "Found it by a shortest route. Perfect!"
  }
}

fn details(round: Round) -> List<Text> {
  puzzle = round.puzzle
  best = puzzle.shortest else return [why_unreachable(puzzle), names(round)]
  var lines = List<Text>()
  if round.outcome == :found { lines.push("Your route: {own_route(round)}.") }
  lines.push(
    "Shortest:   {best.size.with_noun("split", "splits")} ({split.list(best)}){why(puzzle, best)}."
  )
  lines.push(names(round))
  lines
}

fn own_route(round: Round) -> Text {
  kept = round.line.splits
  var listed = split.list(kept.first_items(max_splits_listed))
  if kept.size > max_splits_listed { listed.add(", ...") }
  if round.splits_made > kept.size {
    listed.add(", and {round.splits_made - kept.size} taken back")
  }

  "{round.splits_made.with_noun("split", "splits")} ({listed})"
}

fn why(puzzle: Puzzle, best: [Split]) -> Text {
  denominator = puzzle.topic().denominator
  var scale = 1
  for each_split in best { scale *= each_split.parts }
  product = best.map(each_split => "{each_split.parts}").join(" × ")
  if scale != denominator { return ", because {denominator} goes into {scale}" }
  if best.size > 1 { ", because {product} = {denominator}" } else { "" }
}

fn why_unreachable(puzzle: Puzzle) -> Text {
  lowest = puzzle.target.lowest_terms()
  factor = missing_factor(lowest.denominator, puzzle.kind.offer)
  made_of = match puzzle.kind.offer {
    :every_split => "2s, 3s and 5s"
    :tens_only => "2s and 5s (10 = 2 × 5)"
  }

  "{lowest} needs a number of steps that {factor} goes into. These splits only multiply the steps by {made_of}, and that never gives a multiple of {factor}."
}

// Returns the smallest prime in the denominator that no split on offer has.
fn missing_factor(denominator: Int, offer: Offer) -> Int {
  for factor in 2..=denominator {
    is_new =
      Split.all.all(each_split => not offer.has(each_split) or factor.gcd(each_split.parts) == 1)
    if is_new and denominator % factor == 0 { return factor }
  }

  panic("a target that's out of reach has such a factor")
}

// Lists the target's equivalent forms, including the one that the player's own splits gave it.
fn names(round: Round) -> Text {
  target = round.puzzle.target
  var forms: List<Text> = [round.puzzle.in_figures()]
  forms.push_unique("{target}")
  if round.place() is :on_tick(n) {
    tick = Tick(round.line.stretch(), n)
    if tick.denominator.size <= max_step_digits {
      forms.push_unique("{tick.numerator}/{tick.denominator}")
    }
  }

  expansion = decimal.expand(target)
  forms.push_unique("{target.lowest_terms()}")
  forms.push_unique("{expansion}")
  repeats = if expansion.repeating.is_empty() {
    ""
  } else if expansion.has_long_block() {
    " (a block of {expansion.repeating.size} digits repeats forever)"
  } else {
    " (the {expansion.repeating} repeats forever)"
  }

  "Same point: {forms.join(" = ")}{repeats}"
}
