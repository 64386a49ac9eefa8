import ./coach { all_puzzles }
import ./first_target { all_first_puzzles, set_as }
import ./round { played }

pub fn game_with(take round: Round) -> Game { Game { ..Game(1), round } }

// Plays as a perfect player would, using only the actions that the keys give.
fn Game.solve(edit self) {
  best = copy @round.puzzle.shortest else return @act(:call_unreachable)
  target = @round.puzzle.target
  for _ in 0..target.numerator / target.denominator { @act(:pan(:right)) }
  var remainder = target.numerator % target.denominator
  for split in best {
    expect not @round.is_over()
    @act(:zoom_in(split))
    for _ in 0..remainder * split.parts / target.denominator { @act(:pan(:right)) }
    remainder = remainder * split.parts % target.denominator
  }
}

test "every puzzle can be won by its stated route, and giving up shows that route" {
  for puzzle in all_puzzles() {
    var game = game_with(Round(puzzle)), quitter = game_with(Round(puzzle))
    game.solve()
    quitter.act(:give_up)
    expect game.round.is_perfect() and game.perfect_rounds == 1
    expect puzzle.shortest is none or quitter.round.place() == game.round.place()
  }
}

test "a round can't be skipped, and counts only once" {
  var game = Game(1)
  game.act(:next_round)
  expect game.round == Game(1).round
  game.act(:give_up)
  game.act(:give_up)
  expect game.rounds_played == 1 and game.perfect_rounds == 0 and game.round_number() == 1
  game.act(:next_round)
  expect game.round_number() == 2 and game.is_practice()
}

test "a wasted split brings its denominator back" (seed: Int) {
  var game = Game(seed)
  denominator = game.round.puzzle.topic().denominator
  game.act(:pan(:right))
  game.act(:zoom_in(:two))
  game.act(:zoom_out)
  game.act(:pan(:left))
  game.solve()
  game.act(:next_round)
  expect game.is_practice() and game.round.puzzle.topic().denominator == denominator
}

test "calling a target unreachable costs nothing in a round that doesn't ask" {
  var game = Game(1)
  game.act(:call_unreachable)
  expect game.reply == :can_be_reached
  game.solve()
  expect game.round.is_perfect() and game.reply is none
}

test "a call is judged rightly on every puzzle, and a wrong one costs only if the round asks" {
  for puzzle in all_puzzles() {
    // No denominator has more than six of any factor.
    finest_scale = if puzzle.kind == :spot_decimal { 10.pow(8) } else { 30.pow(8) }
    is_reachable = puzzle.target.numerator * finest_scale % puzzle.target.denominator == 0
    var game = game_with(Round(puzzle))
    game.act(:call_unreachable)
    if is_reachable {
      expect game.reply == :can_be_reached and not game.round.is_over()
      game.solve()
      expect game.round.outcome == :found
      expect game.round.is_perfect() == (puzzle.kind is not :spot_any | :spot_decimal)
    } else {
      expect game.reply is none and game.round.outcome == :spotted and game.round.is_perfect()
    }
  }
}

test "the summary lists each troubled denominator once, in lowest terms and in order" {
  var game = Game(1)
  game.solve()
  expect game.summary() == "Rounds played: 1. Perfect rounds: 1."
  for round in [
    played(:simple, 1, 12, ""),
    played(:unreduced, 6, 8, ""),
    played(:simple, 1, 4, ""),
  ] {
    game = Game { ..game, round }
    game.act(:give_up)
  }

  expect game.summary() == "Rounds played: 4. Perfect rounds: 1. Denominators to practice: 4, 12."
}

// Finishes the round, perfectly or by giving up.
fn Game.finish(edit self, is_perfect: Bool) {
  if is_perfect { @solve() } else { @act(:give_up) }
}

// Returns a game that has gone on from each of these rounds.
pub fn game_after(seed: Int, results: [Bool]) -> Game {
  var game = Game(seed)
  for is_perfect in results {
    game.finish(is_perfect)
    game.act(:next_round)
  }

  game
}

test "coming back is like pressing Enter, wherever the sitting stopped" (
  seeds: (Int, Int),
  results: [Bool; 30],
) {
  var game = Game(seeds.0)
  for at, is_perfect in results {
    game.finish(is_perfect)
    at_verdict = copy game.progress
    expect at_verdict.rounds == at + 1
    expect at_verdict.perfect_rounds == results[..at + 1].count(was_perfect => was_perfect)

    game.act(:next_round)
    var unfinished = copy game
    unfinished.act(:take_hint)
    expect unfinished.progress == at_verdict

    back = Game.resume(seeds.1, at_verdict)
    expect back.progress == at_verdict and back.round_number() == 1 and back.perfect_rounds == 0
    expect back.progress == game.progress and back.is_practice() == game.is_practice()
  }
}

test "the summary counts this sitting alone, and lists all of the trouble" {
  var game = Game.resume(1, game_after(3, [true, false]).progress)
  game.finish(true)
  expect game.summary() == "Rounds played: 1. Perfect rounds: 1. Denominators to practice: 4."
  expect game.progress.rounds == 3 and game.progress.perfect_rounds == 2
}

// Returns the targets of these rounds, each finished perfectly or by giving up.
fn targets_met(take game: Game, results: [Bool]) -> List<Text> {
  var targets = List<Text>()
  for is_perfect in results {
    targets.push(game.round.puzzle.in_figures())
    game.finish(is_perfect)
    game.act(:next_round)
  }

  targets
}

// A teacher may have noted a seed down, so later versions have to go on dealing these.
test "each seed gives the targets that it always has" {
  results = List.filled_by(24, at => at % 7 != 2)
  (seed, targets) = each(
    (
      3,
      "3/5, 3/4, 4/9, 2/9, 11/12, 2/9, 1.3, 5/6, 2/12, 1/2, 3/6, 5/8, 3/6, 1 1/5, 13/14, 15/16, 5/3, 4/3, 19/8, 4/3, 19/22, 1.175, 5/12, 12/25",
    ),
    (
      0,
      "2/3, 1/4, 11/12, 5/12, 8/9, 11/12, 0.5, 3/9, 6/8, 1/8, 5/8, 1/2, 3/8, 3 3/4, 3/14, 17/18, 29/10, 11/10, 11/4, 13/10, 21/22, 0.345, 5/11, 41/45",
    ),
    (
      -2027,
      "1/2, 1/6, 7/12, 1/12, 7/8, 5/12, 0.75, 1/3, 4/24, 1/12, 7/12, 1/2, 1/12, 1 7/8, 5/14, 1/20, 19/10, 11/10, 3/2, 27/10, 1/22, 0.73, 5/12, 11/24",
    ),
  )

  expect targets_met(Game(seed), results).join(", ") == targets
}

test "any first target is practiced until it's settled, beside the first lessons" {
  for first in all_first_puzzles() {
    // One target for each denominator, and one that isn't in lowest terms.
    if first.target.numerator > 2 { continue }
    var game = Game.starting_on(1, set_as("{first.target}"))
    game.finish(false)
    for lessons_passed in 0..2 {
      game.act(:next_round)
      expect game.is_practice() and game.round.puzzle.topic() == first.topic()
      game.finish(true)
      game.act(:next_round)
      expect not game.is_practice() and game.progress.lessons_passed == lessons_passed
      game.finish(true)
      if game.progress.troubles.is_empty() { break }
    }

    expect game.progress.troubles.is_empty()
  }
}

test "the teacher's fraction comes first whatever the seed, and not twice running" (
  seed: Int,
  is_perfect: Bool,
) {
  targets = targets_met(Game.starting_on(seed, set_as("3/4")), [is_perfect, true])
  expect targets[0] == "3/4" and targets[1] != "3/4"
}
