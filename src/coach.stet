// Chooses each target. New material follows the lessons, and while any topic has caused trouble,
// every other round goes back to one.
import random
import ./fraction { Fraction }
import ./lessons { is_taught_by, lessons }
import ./progress { Progress }
import ./puzzle { Puzzle, Topic }

pub type Coach { rng: random.Rng, last_target: Fraction? }

// Given a `last_target`, it goes on as if it had just dealt that.
pub fn Coach.new(seed: Int, last_target: Fraction? = none) -> Coach {
  Coach { rng: random.new(seed), last_target }
}

// Returns the puzzle for the round that comes after this progress.
pub fn Coach.deal(edit self, progress: Progress) -> Puzzle {
  claim if progress.is_practice_next() {
    result.topic() == progress.troubles[0].topic
  } else {
    progress.is_in_lesson(result.topic()) and is_taught_by(result.topic(), progress.lessons_passed)
  }

  topic = if progress.is_practice_next() {
    progress.troubles[0].topic
  } else {
    lesson_topic(edit @rng, progress.lessons_passed)
  }

  // The same target doesn't come twice running, unless its topic has no other.
  var choices = topic.puzzles()
  if choices.size > 1 { choices.retain(choice => choice.target != @last_target) }
  chosen = @rng.choice(choices) else panic("every topic that comes up has puzzles")
  @last_target = chosen.target
  chosen
}

fn lesson_topic(edit rng: random.Rng, lessons_passed: Size) -> Topic {
  lesson =
    lessons[if lessons_passed < lessons.size { lessons_passed } else { rng.below(lessons.size) }]
  Topic { kind: lesson.kind, denominator: lesson.denominators[rng.below(lesson.denominators.size)] }
}
