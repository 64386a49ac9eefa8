import ./first_target { all_first_puzzles }
import ./puzzle { Kind }

// Returns every puzzle that can ever be played.
pub fn all_puzzles() -> List<Puzzle> { lesson_puzzles() + all_first_puzzles() }

pub fn lesson_puzzles() -> List<Puzzle> { all_topics().flat_map(topic => topic.puzzles()) }

fn all_topics() -> List<Topic> {
  lessons.flat_map(lesson => lesson.denominators.map(denominator => Topic {
    kind: lesson.kind,
    denominator,
  }))
}

// A player's progress and the coach who deals for it, with no rounds to play in between.
type Player { coach: Coach, progress: Progress }

fn Player.new(seed: Int) -> Player { Player { coach: Coach(seed), progress: Progress() } }

fn Player.deal(edit self) -> Puzzle { @coach.deal(@progress) }

fn Player.play(edit self, is_perfect: Bool) -> Topic {
  topic = @deal().topic()
  @progress.count_round(topic, is_perfect)
  topic
}

test "every topic in the lessons has puzzles" {
  for topic in all_topics() { expect not topic.puzzles().is_empty() }
}

test "rounds that ask whether a target can be reached have both answers" {
  kind = each(Kind.spot_any, Kind.spot_decimal)
  is_reachable = each(true, false)
  expect lesson_puzzles()
    .any(puzzle => puzzle.kind == kind and (puzzle.shortest is not none) == is_reachable)
}

test "perfect rounds go through the lessons, and then on without end" (seed: Int) {
  var player = Player(seed)
  for lesson in lessons {
    topic = player.play(true)
    expect topic.kind == lesson.kind and lesson.denominators.has(topic.denominator)
  }

  for _ in 0..5 { expect all_topics().has(player.play(true)) }
}

test "trouble comes back until it's been done perfectly twice in a row" (seed: Int) {
  var player = Player(seed)
  _ = player.play(true)
  hard = player.play(false)
  var perfect_in_a_row = 0, slips_left = 1
  for _ in 0..12 {
    topic = player.deal().topic()
    slips = topic == hard and perfect_in_a_row == 1 and slips_left > 0
    player.progress.count_round(topic, not slips)
    if slips { slips_left -= 1 }
    if topic == hard {
      perfect_in_a_row = if slips { 0 } else { perfect_in_a_row + 1 }
    }

    expect player.progress.denominators_to_practice()
      == if perfect_in_a_row >= 2 { [] } else { [hard.denominator] }
  }

  expect perfect_in_a_row >= 2
}

test "every trouble gets its turn, even if none is ever settled" (seed: Int, history: [Bool; 20]) {
  var player = Player(seed)
  for is_perfect in history { _ = player.play(is_perfect) }
  var waiting = player.progress.troubles.map(trouble => trouble.topic)
  for _ in 0..2 * waiting.size {
    topic = player.play(false)
    waiting.retain(other => other != topic)
  }

  expect waiting.is_empty()
}

test "only a perfect round on new material moves on to the next lesson" {
  var player = Player(1)
  _ = player.play(false)
  expect player.progress.lessons_passed == 0
  _ = player.play(true)
  expect player.progress.was_practice and player.progress.lessons_passed == 0
  expect lessons[0].denominators.has(player.play(true).denominator)
    and player.progress.lessons_passed == 1
}

// The model keeps only the rounds that were played, and reads README.md's rules off them.
data Played { topic: Topic, was_perfect: Bool, was_practice: Bool }

// Returns the topics with a slip in their last two rounds, the one that has waited longest first.
fn troubles_after(history: [Played]) -> List<Topic> {
  var waiting = List<Topic>()
  for at, played in history {
    on_topic = history.filter(other => other.topic == played.topic)
    is_latest = history[at + 1..].all(later => later.topic != played.topic)
    if is_latest and on_topic.last_items(2).any(other => not other.was_perfect) {
      waiting.push(played.topic)
    }
  }

  waiting
}

test "the topics agree with a model that goes by the history" (seed: Int, results: [Bool; 60]) {
  var player = Player(seed), history = List<Played>()
  for was_perfect in results {
    waiting = troubles_after(history)
    expect player.progress.troubles.map(trouble => trouble.topic) == waiting

    was_practice = not waiting.is_empty() and history.last()?.was_practice != true
    passed = history.count(played => played.was_perfect and not played.was_practice)
    topic = player.play(was_perfect)
    if was_practice {
      expect topic == waiting[0]
    } else if lessons.get(passed) is some(lesson) {
      expect topic.kind == lesson.kind and lesson.denominators.has(topic.denominator)
    } else {
      expect all_topics().has(topic)
    }

    history.push(Played { topic, was_perfect, was_practice })
  }
}

test "after the last of the 15 lessons, every topic still comes up" {
  var player = Player(1), unseen = all_topics()
  expect lessons.size == 15
  for _ in lessons { _ = player.play(true) }
  for _ in 0..1500 {
    topic = player.play(true)
    unseen.retain(other => other != topic)
  }

  expect unseen.is_empty()
}

test "a target doesn't come twice running, unless its topic has no other" (seed: Int) {
  var player = Player(seed), last: Fraction? = none
  for _ in 0..20 {
    puzzle = player.deal()
    expect puzzle.target != last or puzzle.topic().puzzles().size == 1
    player.progress.count_round(puzzle.topic(), false)
    last = puzzle.target
  }
}
