// Rules 6 and 8 of NOTES.md, over whole sittings. The game never calls these, since they're here
// for their claims.
part of game

// Returns true unless the actions start twice as many rounds as there are troubles, and still leave
// this trouble without one.
pub fn every_trouble_comes_back(take game: Game, topic: Topic, actions: [Action]) -> Bool {
  require game.progress.troubles.any(trouble => trouble.topic == topic)
  claim result

  limit = 2 * game.progress.troubles.size
  var rounds_started = 0
  for action in actions {
    invariant game.longest_wait(topic) is some(wait) and rounds_started + wait <= limit

    if not game.round.is_over() and game.round.puzzle.topic() == topic { return true }
    if game.round.is_over() and action is :next_round { rounds_started += 1 }
    game.act(action)
  }

  rounds_started < limit or not game.round.is_over() and game.round.puzzle.topic() == topic
}

// Returns true if stopping now, and coming back by way of the record, is like pressing Enter.
pub fn coming_back_changes_nothing(take game: Game, seed: Int) -> Bool {
  require game.progress.rounds > 0
  proved require game.can_be_saved()
  claim result

  saved = Progress.from_record(game.progress.to_record()) else return false
  back = Game.resume(seed, saved)
  game.act(:next_round)
  back.progress == game.progress and back.is_practice() == game.is_practice()
}
