// Returns every puzzle that can ever be dealt.
pub fn all_puzzles() -> List<Puzzle> { all_topics().flat_map(topic => topic.puzzles()) }

fn all_topics() -> List<Topic> {
  lessons.flat_map(lesson => lesson.denominators.map(denominator => Topic {
    kind: lesson.kind,
    denominator,
  }))
}

fn Coach.play(edit self, is_clean: Bool) -> Topic {
  topic = @deal().topic()
  @record(topic, is_clean)
  topic
}

test "every topic in the lessons has puzzles" {
  for topic in all_topics() { expect not topic.puzzles().is_empty() }
}

test "rounds that ask whether a target can be reached have both answers" {
  kind = each(Kind.spot_any, Kind.spot_decimal)
  is_reachable = each(true, false)
  expect all_puzzles()
    .any(puzzle => puzzle.kind == kind and (puzzle.shortest is not none) == is_reachable)
}

test "clean rounds go through the lessons, and then on without end" (seed: Int) {
  var coach = Coach(seed)
  for lesson in lessons {
    topic = coach.play(true)
    expect topic.kind == lesson.kind and lesson.denominators.has(topic.denominator)
  }

  for _ in 0..5 { expect all_topics().has(coach.play(true)) }
}

test "trouble comes back until it's been done cleanly twice in a row" (seed: Int) {
  var coach = Coach(seed)
  _ = coach.play(true)
  hard = coach.play(false)
  var clean_in_a_row = 0, slips_left = 1
  for _ in 0..12 {
    topic = coach.deal().topic()
    slips = topic == hard and clean_in_a_row == 1 and slips_left > 0
    coach.record(topic, not slips)
    if slips { slips_left -= 1 }
    if topic == hard {
      clean_in_a_row = if slips { 0 } else { clean_in_a_row + 1 }
    }

    expect coach.troubled_denominators()
      == if clean_in_a_row >= 2 { [] } else { [hard.denominator] }
  }

  expect clean_in_a_row >= 2
}

test "every trouble gets its turn, even if none is ever settled" (seed: Int, history: [Bool; 20]) {
  var coach = Coach(seed)
  for is_clean in history { _ = coach.play(is_clean) }
  var waiting = coach.troubles.map(trouble => trouble.topic)
  for _ in 0..2 * waiting.size {
    topic = coach.play(false)
    waiting.retain(other => other != topic)
  }

  expect waiting.is_empty()
}
