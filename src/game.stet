// A sitting: one round after another.
part proofs/game

import ./coach { Coach }
import ./first_target { FirstTarget }
import ./lessons { is_taught_by }
import ./line { Direction }
import ./progress { Progress }
import ./puzzle { Topic }
import ./round { Round, has_tick_on }
import ./route { can_be_reached }
import ./split { Split }

pub type Action =
  | pan(Direction)
  | zoom_in(Split)
  | zoom_out
  | call_unreachable
  | take_hint
  | give_up
  | next_round

// What the game says to the last action, which the next one clears.
pub type Reply = hint | split_not_offered | can_be_reached

pub type Game {
  coach: Coach,
  pub readonly round: Round,
  pub readonly reply: Reply? = none,
  pub readonly rounds_played: Size = 0,
  pub readonly perfect_rounds: Size = 0,
  pub readonly progress: Progress,  // Unlike the counts above, this includes earlier sittings.
}
  claim @progress.lists_each_trouble_once()
  claim @round.is_over()
    or not @progress.is_practice_next()
    or @progress.place_in_line(@round.puzzle.topic()) == 0

// Whether a record may hold this sitting's progress, now and after this round. That needn't be so
// if a teacher set the first target, since its topic needn't be in the lessons.
pub spec fn Game.can_be_saved(self) -> Bool {
  @progress.is_possible()
    and (@round.is_over() or is_taught_by(@round.puzzle.topic(), @progress.lessons_passed))
}

pub fn Game.new(seed: Int) -> Game {
  // A sitting starts with nothing played, and a fresh round from the first lesson.
  claim result.rounds_played == 0 and result.perfect_rounds == 0
  claim result.progress.lessons_passed == 0 and result.progress.troubles.is_empty()
  claim not result.is_practice() and result.progress.is_in_lesson(result.round.puzzle.topic())
  claim result.round == Round(result.round.puzzle) and result.can_be_saved()

  Game.resume(seed, Progress())
}

// Starts a sitting whose first round stands in for the one from the first lesson.
pub fn Game.starting_on(seed: Int, first: FirstTarget) -> Game {
  claim result.round == Round(first.puzzle)
  claim result.rounds_played == 0 and result.perfect_rounds == 0 and not result.is_practice()
  claim result.progress.lessons_passed == 0 and result.progress.troubles.is_empty()

  Game {
    coach: Coach(seed, last_target: first.puzzle.target),
    round: Round(first.puzzle),
    progress: Progress(),
  }
}

// Starts a sitting as if the player had just gone on from their last finished round.
pub fn Game.resume(seed: Int, take progress: Progress) -> Game {
  proved require progress.is_possible()
  claim result.progress == progress and result.rounds_played == 0 and result.perfect_rounds == 0
  claim result.is_practice() == (not progress.was_practice and progress.troubles.size > 0)
  claim if result.is_practice() {
    result.round.puzzle.topic() == progress.troubles[0].topic
  } else {
    result.progress.is_in_lesson(result.round.puzzle.topic())
  }

  claim result.round == Round(result.round.puzzle) and result.can_be_saved()

  var coach = Coach(seed)
  round = Round(coach.deal(progress))
  Game { coach, round, progress }
}

pub fn Game.round_number(self) -> Int {
  @rounds_played + if @round.is_over() { 0 } else { 1 }
}

// Whether this round, finished or not, was chosen from the practice list.
pub fn Game.is_practice(self) -> Bool {
  if @round.is_over() { @progress.was_practice } else { @progress.is_practice_next() }
}

// The most rounds that can start until one is on this topic, counting that one. It's 0 during such
// a round, and none if the topic isn't a trouble.
pub spec fn Game.longest_wait(self, topic: Topic) -> Int? {
  ahead = try @progress.place_in_line(topic)
  if not @round.is_over() and @round.puzzle.topic() == topic { return 0 }
  if not @is_practice() { return 2 * ahead + 1 }
  if @round.is_over() { 2 * ahead + 2 } else { 2 * ahead }
}

spec fn ends_round(before: Round, after: Round) -> Bool { not before.is_over() and after.is_over() }

pub fn Game.act(edit self, action: Action) {
  spec before = old @round
  spec puzzle = before.puzzle
  spec is_reachable = can_be_reached(puzzle.target, puzzle.kind.offer)
  spec starts_round = before.is_over() and action is :next_round

  // A split that's on offer divides the selected segment, and counts. It's the only way to a find.
  claim if not before.is_over() {
    if action is :zoom_in(split) and puzzle.kind.offer.has(split) {
      @round.line.splits == before.line.splits + [split]
        and @round.line.index.value() == before.line.index.value() * split.parts
        and @round.splits_made == before.splits_made + 1
        and (@round.outcome == :found)
          == has_tick_on(puzzle.target, @round.line.splits, @round.line.index.value())
    } else {
      @round.splits_made == before.splits_made and @round.outcome != :found
    }
  }

  // Only a round on whether a decimal ends refuses a split, and it takes just tens. This is spelled
  // out because the other claims trust `Offer.has`.
  claim if not before.is_over() and action is :zoom_in(split) {
    (@round.splits_made > before.splits_made)
      == (puzzle.kind is not :spot_decimal or split.parts == 10)
  }

  // In any kind of round, a right call wins, and a wrong one is answered.
  claim if not before.is_over() {
    (@round.outcome == :spotted) == (action is :call_unreachable and not is_reachable)
      and (@reply == :can_be_reached) == (action is :call_unreachable and is_reachable)
      and (@round.outcome == :shown) == (action is :give_up)
  }

  // Help is a hint, or a wrong call in a round that asks. It's never forgotten.
  claim if not before.is_over() {
    is_wrong_call = action is :call_unreachable and is_reachable and puzzle.kind.asks_to_spot
    @round.had_help == (before.had_help or action is :take_hint or is_wrong_call)
  }

  // A round keeps its puzzle, and stays as it ended until the player goes on to a fresh one.
  claim if not before.is_over() {
    @round.puzzle == puzzle
  } else if action is :next_round {
    @round == Round(@round.puzzle)
  } else {
    @round == before
  }

  // Every round that went badly puts its topic on the practice list.
  claim if ends_round(before, @round) and not @round.is_perfect() {
    @progress.is_troubled_by(puzzle.topic())
  }

  // What a topic owes changes only when a round on it ends: to two after a slip, or down by one.
  claim every topic: Topic {
    owed = (old @progress).rounds_owed(topic)
    @progress.rounds_owed(topic)
      == if not ends_round(before, @round) or topic != puzzle.topic() {
        owed
      } else if @round.is_perfect() {
        max(owed - 1, 0)
      } else {
        2
      }
  }

  // Only a perfect round counts as one, and only one on new material passes a lesson.
  claim {
    ends_perfect = ends_round(before, @round) and @round.is_perfect()
    is_pass = ends_perfect and not @is_practice()
    @perfect_rounds == old @perfect_rounds + (if ends_perfect { 1 } else { 0 })
      and @progress.lessons_passed == (old @progress).lessons_passed + if is_pass { 1 } else { 0 }
  }

  // A round is counted once, as it ends. Until then it leaves no trace in the progress.
  claim if ends_round(before, @round) {
    @rounds_played == old @rounds_played + 1
      and @progress.rounds == (old @progress).rounds + 1
      and @progress.perfect_rounds
        == (old @progress).perfect_rounds + if @round.is_perfect() { 1 } else { 0 }
  } else {
    @rounds_played == old @rounds_played and @progress == old @progress
  }

  // While there's trouble, every other round goes back to the topic that has waited longest.
  claim if starts_round {
    @is_practice() == (not (old self).is_practice() and @progress.troubles.size > 0)
      and (not @is_practice() or @round.puzzle.topic() == (old @progress).troubles[0].topic)
  } else {
    @is_practice() == (old self).is_practice()
  }

  claim if starts_round and not @is_practice() { @progress.is_in_lesson(@round.puzzle.topic()) }

  // No trouble waits forever. Each new round brings its turn closer, and nothing puts it off.
  claim every topic: Topic {
    if (old self).longest_wait(topic) is some(wait) and wait > 0 {
      @longest_wait(topic) is some(left) and left <= if starts_round { wait - 1 } else { wait }
    }
  }

  // No play leads to a record that would be refused as impossible.
  claim if (old self).can_be_saved() { @can_be_saved() }

  @reply = none
  if @round.is_over() {
    if action is :next_round { @round = Round(@coach.deal(@progress)) }
    return
  }

  match action {
    :pan(direction) => @round.pan(direction)
    :zoom_in(split) if @round.puzzle.kind.offer.has(split) => @round.zoom_in(split)
    :zoom_in(_) => @reply = :split_not_offered
    :zoom_out => @round.zoom_out()
    :call_unreachable if @round.puzzle.kind.asks_to_spot => {
      @round.call_unreachable()
      if not @round.is_over() { @reply = :can_be_reached }
    }
    :call_unreachable => @reply = :can_be_reached  // It wasn't asked, so it costs nothing.
    :take_hint => {
      @round.take_hint()
      @reply = :hint
    }
    :give_up => @round.give_up()
    :next_round => {}
  }

  if @round.is_over() {
    @rounds_played += 1
    if @round.is_perfect() { @perfect_rounds += 1 }
    @progress.count_round(@round.puzzle.topic(), @round.is_perfect())
  }
}

// A line for the player to take away, or to show a teacher.
pub fn Game.summary(self) -> Text {
  played = "Rounds played: {@rounds_played}. Perfect rounds: {@perfect_rounds}."
  listed = @progress.practice_list_text() else return played
  "{played} Denominators to practice: {listed}."
}
