// Chooses each target. New material follows the lessons, and while any topic has caused trouble,
// every other round goes back to one.
import random
import ./fraction { Fraction }
import ./lessons { is_taught_by, lessons }
import ./progress { Progress }
import ./puzzle { Puzzle, Topic }

// How many perfect rounds in a row it takes to settle a topic.
pub const rounds_to_settle = 2

pub data Trouble { topic: Topic, rounds_owed: Int }

pub spec fn total_owed(troubles: [Trouble]) -> Int { troubles.sum(trouble => trouble.rounds_owed) }

pub type Coach {
  rng: random.Rng,
  last_target: Fraction? = none,
  pub readonly lessons_passed: Size = 0,
  pub readonly troubles: List<Trouble> = [],  // The one that has waited longest is first.
  pub readonly is_practice: Bool = false,     // The last puzzle was chosen from the troubles.
}
  claim every trouble in @troubles { trouble.rounds_owed >= 1 }
  claim every i in 0..@troubles.size {
    every j in 0..i { @troubles[i].topic != @troubles[j].topic }
  }

// Returns the coach as it was when the last round finished, but with targets drawn afresh.
pub fn Coach.resume(seed: Int, progress: Progress) -> Coach {
  proved require progress.is_possible()

  Coach {
    rng: random.new(seed),
    lessons_passed: progress.lessons_passed,
    troubles: progress.troubles,
    is_practice: progress.was_practice,
  }
}

// Returns the coach as if it had just dealt this target from the first lesson.
pub fn Coach.starting_on(seed: Int, target: Fraction) -> Coach {
  Coach { rng: random.new(seed), last_target: target }
}

pub spec fn Coach.is_troubled_by(self, topic: Topic) -> Bool {
  any trouble in @troubles { trouble.topic == topic }
}

// How many more perfect rounds in a row the topic needs.
pub spec fn Coach.rounds_owed(self, topic: Topic) -> Int {
  claim (result > 0) == @is_troubled_by(topic)

  at = @place_in_line(topic) else return 0
  @troubles[at].rounds_owed
}

// How many troubles are ahead of this one.
pub spec fn Coach.place_in_line(self, topic: Topic) -> Int? {
  @troubles.find_where(trouble => trouble.topic == topic)
}

// Whether the current lesson has this topic. After the last lesson, any topic will do.
pub spec fn Coach.is_in_lesson(self, topic: Topic) -> Bool {
  lesson = lessons.get(@lessons_passed) else return true
  topic.kind == lesson.kind and lesson.denominators.has(topic.denominator)
}

pub fn Coach.deal(edit self) -> Puzzle {
  claim @is_practice == (not old @is_practice and @troubles.size > 0)
  claim if @is_practice { result.topic() == @troubles[0].topic }
  claim if not @is_practice { @is_in_lesson(result.topic()) }
  claim if not @is_practice { is_taught_by(result.topic(), @lessons_passed) }
  claim @troubles == old @troubles and @lessons_passed == old @lessons_passed

  @is_practice = not @is_practice and @troubles.size > 0
  topic = if @is_practice { @troubles[0].topic } else { lesson_topic(edit @rng, @lessons_passed) }

  // The same target doesn't come twice running, unless its topic has no other.
  var choices = topic.puzzles()
  if choices.size > 1 { choices.retain(choice => choice.target != @last_target) }
  chosen = @rng.choice(choices) else panic("every topic that comes up has puzzles")
  @last_target = chosen.target
  chosen
}

fn lesson_topic(edit rng: random.Rng, lessons_passed: Size) -> Topic {
  lesson =
    lessons[if lessons_passed < lessons.size { lessons_passed } else { rng.below(lessons.size) }]
  Topic { kind: lesson.kind, denominator: lesson.denominators[rng.below(lesson.denominators.size)] }
}

// Takes note of how the last puzzle went.
pub fn Coach.record(edit self, topic: Topic, was_perfect: Bool) {
  claim if not was_perfect { @is_troubled_by(topic) }

  // It takes two perfect rounds to settle a topic, and a slip between them starts the count again.
  claim @rounds_owed(topic)
    == if was_perfect { max((old self).rounds_owed(topic) - 1, 0) } else { 2 }

  // A trouble is never forgotten because of a round on something else.
  claim every trouble in old @troubles { trouble.topic == topic or @troubles.has(trouble) }
  claim every other: Topic {
    other == topic or @rounds_owed(other) == (old self).rounds_owed(other)
  }

  // The list changes by this topic alone.
  claim every trouble in @troubles { trouble.topic == topic or (old @troubles).has(trouble) }
  claim total_owed(@troubles) - @rounds_owed(topic)
    == total_owed(old @troubles) - (old self).rounds_owed(topic)
  claim @troubles.size <= (old @troubles).size + if was_perfect { 0 } else { 1 }

  // The topic goes to the back of the line, and those that were behind it move up.
  claim @place_in_line(topic) is not some(at) or at == @troubles.size - 1
  claim every other: Topic {
    if other != topic and (old self).place_in_line(other) is some(before) {
      was_behind = (old self).place_in_line(topic) is some(ahead) and ahead < before
      @place_in_line(other) is some(after) and after == if was_behind { before - 1 } else { before }
    }
  }

  claim @lessons_passed
    == old @lessons_passed + if was_perfect and not @is_practice { 1 } else { 0 }
  claim @is_practice == old @is_practice

  if was_perfect and not @is_practice { @lessons_passed += 1 }
  listed = @troubles.find_where(trouble => trouble.topic == topic)
  owed = if listed is some(at) { @troubles.remove(at).rounds_owed } else { 0 }
  rounds_owed = if was_perfect { owed - 1 } else { rounds_to_settle }
  if rounds_owed > 0 { @troubles.push(Trouble { topic, rounds_owed }) }
}

// Returns the denominators that still need practice, the smallest first.
pub fn denominators_of(troubles: [Trouble]) -> List<Int> {
  Set.of(troubles.map(trouble => trouble.topic.denominator)).keys().sorted()
}
