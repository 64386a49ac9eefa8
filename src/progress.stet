// What a learner carries from one sitting to the next.
import json { Json }
import ./coach { Trouble, denominators_of, rounds_to_settle, total_owed }
import ./lessons { is_taught_by, lesson_count }
import ./name { Name }

// Where things stood when the last round finished. A round in progress has no part in it.
pub data Progress {
  rounds: Size,
  perfect_rounds: Size,
  lessons_passed: Size,
  troubles: List<Trouble>,  // The one that has waited longest is first.
  was_practice: Bool,       // That round was practice, so the next is new material.
}

// Records that are already on disk have these older names, so they mustn't change.
pub Progress is Json {
  is_saved = true
  perfect_rounds as "clean_rounds"
  was_practice as "was_reviewing"
}

pub fn Progress.new() -> Progress {
  claim result.is_possible()

  Progress { rounds: 0, perfect_rounds: 0, lessons_passed: 0, troubles: [], was_practice: false }
}

pub spec fn Progress.is_practice_next(self) -> Bool { not @was_practice and @troubles.size > 0 }

// Whether the counts and the practice list agree with each other and with the lessons.
pub spec fn Progress.is_possible(self) -> Bool {
  opaque
  slips = @rounds - @perfect_rounds
  perfect_practice = @perfect_rounds - @lessons_passed
  perfect_practice >= 0
    and @troubles.size <= slips
    and perfect_practice + total_owed(@troubles) <= 2 * slips
    and (not @was_practice or slips > 0 and @rounds >= 2)
    and (slips == 0 or @troubles.size > 0 or @perfect_rounds >= 2)
    and (every trouble in @troubles {
      (trouble.rounds_owed == 2 or trouble.rounds_owed == 1 and @perfect_rounds > 0)
        and is_taught_by(trouble.topic, @lessons_passed)
    })
    and every i in 0..@troubles.size {
      every j in 0..i { @troubles[i].topic != @troubles[j].topic }
    }
}

fn Progress.adds_up(self) -> Bool {
  claim result == @is_possible()

  slips = @rounds - @perfect_rounds
  perfect_practice = @perfect_rounds - @lessons_passed
  if slips < 0 or perfect_practice < 0 or @troubles.size > slips { return false }

  // Practice comes after a slip, and a slip stays on the list until perfect rounds have settled it.
  if @was_practice and (slips == 0 or @rounds < 2) { return false }
  if slips > 0 and @troubles.is_empty() and @perfect_rounds < rounds_to_settle { return false }

  for at, trouble in @troubles {
    if not 1 <= trouble.rounds_owed <= rounds_to_settle { return false }
    if trouble.rounds_owed + @perfect_rounds < rounds_to_settle { return false }
    if not is_taught_by(trouble.topic, @lessons_passed) { return false }
    if @troubles[..at].any(earlier => earlier.topic == trouble.topic) { return false }
  }

  // No more practice is done or owed than the slips called for.
  perfect_practice + @troubles.sum(trouble => trouble.rounds_owed) <= rounds_to_settle * slips
}

// No newline follows the closing brace, so a record can't lose even one byte and still be read.
pub fn Progress.to_record(self) -> Text { json.encode(self) }

// Returns none if the record is damaged, cut short or impossible.
pub fn Progress.from_record(record: [u8]) -> Progress? {
  claim if result is some(progress) { progress.rounds > 0 and progress.is_possible() }

  saved = json.decode_saved<Progress>(record) catch _ { return none }
  if saved.rounds > 0 and saved.adds_up() { saved } else { none }
}

pub proof fn a_record_reads_back(progress: Progress) {
  require progress.rounds > 0, progress.is_possible()
  claim Progress.from_record(progress.to_record()) == progress
}

pub fn Progress.standing(self, name: Name) -> Text {
  if @lessons_passed < lesson_count {
    "{name}, lesson {@lessons_passed + 1} of {lesson_count}"
  } else {
    "{name}, lessons done"
  }
}

// The learner's line, for the summary and the report.
pub fn Progress.line(self, name: Name) -> Text {
  played = "{@standing(name)}. Rounds in all: {@rounds}. Perfect: {@perfect_rounds}."
  troubled = denominators_of(@troubles).map(denominator => "{denominator}")
  if troubled.is_empty() { played } else { "{played} To practice: {troubled.join(", ")}." }
}
