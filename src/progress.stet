// How far a player has come, and what they have to practice. A learner's record holds this.
import json { Json }
import ./lessons { is_taught_by, lesson_count, lessons }
import ./name { Name }
import ./puzzle { Topic }

// How many perfect rounds in a row it takes to settle a topic.
const rounds_to_settle = 2

pub data Trouble { topic: Topic, rounds_owed: Int }

// Where things stood when the last round finished. An unfinished round has no part in it.
pub data Progress {
  rounds: Size,
  perfect_rounds: Size,
  lessons_passed: Size,
  troubles: List<Trouble>,  // The practice list. The one that has waited longest is first.
  was_practice: Bool,       // That round was practice, so the next is new material.
}

// Records that are already on disk have these older names, so they mustn't change.
pub Progress is Json {
  is_saved = true
  perfect_rounds as "clean_rounds"
  was_practice as "was_reviewing"
}

pub fn Progress.new() -> Progress {
  claim result.is_possible()

  Progress { rounds: 0, perfect_rounds: 0, lessons_passed: 0, troubles: [], was_practice: false }
}

pub fn Progress.is_practice_next(self) -> Bool { not @was_practice and @troubles.size > 0 }

// Whether each topic on the list is there once, and still owes a round.
pub spec fn Progress.lists_each_trouble_once(self) -> Bool {
  (every trouble in @troubles { trouble.rounds_owed >= 1 }) and every i in 0..@troubles.size {
    every j in 0..i { @troubles[i].topic != @troubles[j].topic }
  }
}

spec fn total_owed(troubles: [Trouble]) -> Int { troubles.sum(trouble => trouble.rounds_owed) }

pub spec fn Progress.is_troubled_by(self, topic: Topic) -> Bool {
  any trouble in @troubles { trouble.topic == topic }
}

// How many more perfect rounds in a row the topic needs.
pub spec fn Progress.rounds_owed(self, topic: Topic) -> Int {
  claim if @lists_each_trouble_once() { (result > 0) == @is_troubled_by(topic) }

  at = @place_in_line(topic) else return 0
  @troubles[at].rounds_owed
}

// How many troubles are ahead of this one.
pub spec fn Progress.place_in_line(self, topic: Topic) -> Int? {
  @troubles.find_where(trouble => trouble.topic == topic)
}

// Whether the current lesson has this topic. After the last lesson, any topic will do.
pub spec fn Progress.is_in_lesson(self, topic: Topic) -> Bool {
  lesson = lessons.get(@lessons_passed) else return true
  topic.kind == lesson.kind and lesson.denominators.has(topic.denominator)
}

// Counts the round that came next, now that it's over.
pub fn Progress.count_round(edit self, topic: Topic, was_perfect: Bool) {
  proved require @lists_each_trouble_once()
  proved require not @is_practice_next() or @is_troubled_by(topic)
  claim @lists_each_trouble_once()
  claim if (old self).is_possible() and is_taught_by(topic, old @lessons_passed) { @is_possible() }

  claim if not was_perfect { @is_troubled_by(topic) }

  // It takes two perfect rounds to settle a topic, and a slip between them starts the count again.
  claim @rounds_owed(topic)
    == if was_perfect { max((old self).rounds_owed(topic) - 1, 0) } else { 2 }

  // A trouble is never forgotten because of a round on something else.
  claim every trouble in old @troubles { trouble.topic == topic or @troubles.has(trouble) }
  claim every other: Topic {
    other == topic or @rounds_owed(other) == (old self).rounds_owed(other)
  }

  // The list changes by this topic alone.
  claim every trouble in @troubles { trouble.topic == topic or (old @troubles).has(trouble) }
  claim total_owed(@troubles) - @rounds_owed(topic)
    == total_owed(old @troubles) - (old self).rounds_owed(topic)
  claim @troubles.size <= (old @troubles).size + if was_perfect { 0 } else { 1 }

  // The topic goes to the back of the line, and those that were behind it move up.
  claim @place_in_line(topic) is not some(at) or at == @troubles.size - 1
  claim every other: Topic {
    if other != topic and (old self).place_in_line(other) is some(before) {
      was_behind = (old self).place_in_line(topic) is some(ahead) and ahead < before
      @place_in_line(other) is some(after) and after == if was_behind { before - 1 } else { before }
    }
  }

  claim @lessons_passed
    == old @lessons_passed + if was_perfect and not @was_practice { 1 } else { 0 }
  claim @was_practice == (old self).is_practice_next()

  @was_practice = @is_practice_next()
  @rounds += 1
  if was_perfect { @perfect_rounds += 1 }
  if was_perfect and not @was_practice { @lessons_passed += 1 }

  listed = @troubles.find_where(trouble => trouble.topic == topic)
  owed = if listed is some(at) { @troubles.remove(at).rounds_owed } else { 0 }
  rounds_owed = if was_perfect { owed - 1 } else { rounds_to_settle }
  if rounds_owed > 0 { @troubles.push(Trouble { topic, rounds_owed }) }
}

// Whether the counts and the practice list agree with each other and with the lessons.
pub spec fn Progress.is_possible(self) -> Bool {
  opaque
  slips = @rounds - @perfect_rounds
  perfect_practice = @perfect_rounds - @lessons_passed
  perfect_practice >= 0
    and @troubles.size <= slips
    and perfect_practice + total_owed(@troubles) <= 2 * slips
    and (not @was_practice or slips > 0 and @rounds >= 2)
    and (slips == 0 or @troubles.size > 0 or @perfect_rounds >= 2)
    and (every trouble in @troubles {
      (trouble.rounds_owed == 2 or trouble.rounds_owed == 1 and @perfect_rounds > 0)
        and is_taught_by(trouble.topic, @lessons_passed)
    })
    and every i in 0..@troubles.size {
      every j in 0..i { @troubles[i].topic != @troubles[j].topic }
    }
}

fn Progress.adds_up(self) -> Bool {
  claim result == @is_possible()

  slips = @rounds - @perfect_rounds
  perfect_practice = @perfect_rounds - @lessons_passed
  if slips < 0 or perfect_practice < 0 or @troubles.size > slips { return false }

  // Practice comes after a slip, and a slip stays on the list until perfect rounds have settled it.
  if @was_practice and (slips == 0 or @rounds < 2) { return false }
  if slips > 0 and @troubles.is_empty() and @perfect_rounds < rounds_to_settle { return false }

  for at, trouble in @troubles {
    if not 1 <= trouble.rounds_owed <= rounds_to_settle { return false }
    if trouble.rounds_owed + @perfect_rounds < rounds_to_settle { return false }
    if not is_taught_by(trouble.topic, @lessons_passed) { return false }
    if @troubles[..at].any(earlier => earlier.topic == trouble.topic) { return false }
  }

  // No more practice is done or owed than the slips called for.
  perfect_practice + @troubles.sum(trouble => trouble.rounds_owed) <= rounds_to_settle * slips
}

// No newline follows the closing brace, so a record can't lose even one byte and still be read.
pub fn Progress.to_record(self) -> Text { json.encode(self) }

// Returns none if the record is damaged, cut short or impossible.
pub fn Progress.from_record(record: [u8]) -> Progress? {
  claim if result is some(progress) { progress.rounds > 0 and progress.is_possible() }

  saved = json.decode_saved<Progress>(record) catch _ { return none }
  if saved.rounds > 0 and saved.adds_up() { saved } else { none }
}

pub proof fn a_record_reads_back(progress: Progress) {
  require progress.rounds > 0, progress.is_possible()
  claim Progress.from_record(progress.to_record()) == progress
}

pub fn Progress.standing(self, name: Name) -> Text {
  if @lessons_passed < lesson_count {
    "{name}, lesson {@lessons_passed + 1} of {lesson_count}"
  } else {
    "{name}, lessons done"
  }
}

// The learner's line, for the summary and the report.
pub fn Progress.line(self, name: Name) -> Text {
  played = "{@standing(name)}. Rounds in all: {@rounds}. Perfect: {@perfect_rounds}."
  if @practice_list_text() is some(listed) { "{played} To practice: {listed}." } else { played }
}

// Returns the denominators on the practice list, each once and the smallest first.
pub fn Progress.denominators_to_practice(self) -> List<Int> {
  Set.of(@troubles.map(trouble => trouble.topic.denominator)).keys().sorted()
}

// Returns those denominators as "4, 12", or none if there's nothing to practice.
pub fn Progress.practice_list_text(self) -> Text? {
  if @troubles.is_empty() { return none }
  @denominators_to_practice().map(denominator => "{denominator}").join(", ")
}
