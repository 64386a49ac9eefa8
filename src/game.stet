// A sitting: one round after another.
import ./coach { Coach }
import ./line { Direction }
import ./round { Round, has_tick_on }
import ./route { can_be_reached }
import ./split { Split }

pub type Action =
  | pan(Direction)
  | zoom_in(Split)
  | zoom_out
  | call_unreachable
  | take_hint
  | give_up
  | next_round

// A reply to the last action, which the next one clears.
pub type Notice = hint | split_not_offered | can_be_reached

pub type Game {
  pub readonly coach: Coach,
  pub readonly round: Round,
  pub readonly notice: Notice? = none,
  pub readonly rounds_played: Size = 0,
  pub readonly clean_rounds: Size = 0,
}

pub fn Game.new(seed: Int) -> Game {
  var coach = Coach(seed)
  round = Round(coach.deal())
  Game { coach, round }
}

pub fn Game.round_number(self) -> Int {
  @rounds_played + if @round.is_over() { 0 } else { 1 }
}

pub fn Game.act(edit self, action: Action) {
  spec before = old @round
  spec puzzle = before.puzzle
  spec is_reachable = can_be_reached(puzzle.target, puzzle.kind.offer)

  // A split that's on offer divides the selected segment, and counts. It's the only way to a find.
  claim if not before.is_over() {
    if action is :zoom_in(split) and puzzle.kind.offer.has(split) {
      @round.line.splits == before.line.splits + [split]
        and @round.line.index.value() == before.line.index.value() * split.parts
        and @round.splits_made == before.splits_made + 1
        and (@round.outcome == :found)
          == has_tick_on(puzzle.target, @round.line.splits, @round.line.index.value())
    } else {
      @round.splits_made == before.splits_made and @round.outcome != :found
    }
  }

  // In any kind of round, a right call wins, and a wrong one is answered.
  claim if not before.is_over() {
    (@round.outcome == :spotted) == (action is :call_unreachable and not is_reachable)
      and (@notice == :can_be_reached) == (action is :call_unreachable and is_reachable)
      and (@round.outcome == :shown) == (action is :give_up)
  }

  // Help is a hint, or a wrong call in a round that asks. It's never forgotten.
  claim if not before.is_over() {
    is_wrong_call = action is :call_unreachable and is_reachable and puzzle.kind.asks_to_spot
    @round.had_help == (before.had_help or action is :take_hint or is_wrong_call)
  }

  // A round keeps its puzzle, and stays as it ended until the player goes on to a fresh one.
  claim if not before.is_over() {
    @round.puzzle == puzzle
  } else if action is :next_round {
    @round == Round(@round.puzzle)
  } else {
    @round == before
  }

  // The coach hears of every round that went badly.
  claim if not (old @round).is_over() and @round.is_over() and not @round.is_clean() {
    @coach.is_troubled_by(@round.puzzle.topic())
  }

  @notice = none
  if @round.is_over() {
    if action is :next_round { @round = Round(@coach.deal()) }
    return
  }

  match action {
    :pan(direction) => @round.pan(direction)
    :zoom_in(split) if @round.puzzle.kind.offer.has(split) => @round.zoom_in(split)
    :zoom_in(_) => @notice = :split_not_offered
    :zoom_out => @round.zoom_out()
    :call_unreachable if @round.puzzle.kind.asks_to_spot => {
      @round.call_unreachable()
      if not @round.is_over() { @notice = :can_be_reached }
    }
    :call_unreachable => @notice = :can_be_reached  // It wasn't asked, so it costs nothing.
    :take_hint => {
      @round.take_hint()
      @notice = :hint
    }
    :give_up => @round.give_up()
    :next_round => {}
  }

  if @round.is_over() {
    @rounds_played += 1
    if @round.is_clean() { @clean_rounds += 1 }
    @coach.record(@round.puzzle.topic(), @round.is_clean())
  }
}

// A line for the player to take away, or to show a teacher.
pub fn Game.summary(self) -> Text {
  played = "Rounds played: {@rounds_played}. Perfect rounds: {@clean_rounds}."
  troubled = @coach.troubled_denominators().map(denominator => "{denominator}")
  if troubled.is_empty() {
    played
  } else {
    "{played} Denominators to practice: {troubled.join(", ")}."
  }
}
