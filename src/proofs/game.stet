// Rule 6 over a whole sitting. The game never calls this, since it's here for its claim.
part of game

// Returns true unless the actions start twice as many rounds as there are troubles, and still leave
// this trouble without one.
pub fn every_trouble_comes_back(take game: Game, topic: Topic, actions: [Action]) -> Bool {
  require game.coach.troubles.any(trouble => trouble.topic == topic)
  claim result

  limit = 2 * game.coach.troubles.size
  var rounds_started = 0
  for action in actions {
    invariant game.longest_wait(topic) is some(wait) and rounds_started + wait <= limit

    if not game.round.is_over() and game.round.puzzle.topic() == topic { return true }
    if game.round.is_over() and action is :next_round { rounds_started += 1 }
    game.act(action)
  }

  rounds_started < limit or not game.round.is_over() and game.round.puzzle.topic() == topic
}
