// All of a sitting's state, and the saving of each round as it ends.
import ./game { Action, Game }
import ./learner { Learner }

pub data App {
  game: Game,
  learner: Learner? = none,
  shows_help: Bool = true,
  asks_to_quit: Bool = false,
}

pub fn App.has_unsaved_rounds(self) -> Bool { @learner?.has_unsaved_rounds else false }

// A round is saved by the action that ends it, so that's done before its verdict can be shown.
pub fn App.act(edit self, action: Action) {
  rounds_before = @game.rounds_played
  @game.act(action)
  if @game.rounds_played > rounds_before and edit @learner is some(learner) {
    learner.save(@game.progress) catch _ {}  // Play goes on, under a warning.
  }
}
