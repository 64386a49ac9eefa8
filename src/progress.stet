// What a learner carries from one sitting to the next.
import json { Json }
import ./coach { Trouble, denominators_of, is_taught_by, lesson_count, rounds_to_settle }
import ./name { Name }

// Where things stood when the last round finished. A round in progress has no part in it.
pub data Progress {
  rounds: Size,
  clean_rounds: Size,
  lessons_passed: Size,
  troubles: List<Trouble>,  // The one that has waited longest is first.
  was_reviewing: Bool,      // That round was practice, so the next is new material.
}

pub Progress is Json { is_saved = true }

pub fn Progress.new() -> Progress {
  Progress { rounds: 0, clean_rounds: 0, lessons_passed: 0, troubles: [], was_reviewing: false }
}

// Whether the counts and the practice list agree with each other and with the lessons.
pub fn Progress.is_possible(self) -> Bool {
  slips = @rounds - @clean_rounds
  clean_reviews = @clean_rounds - @lessons_passed
  if slips < 0 or clean_reviews < 0 or @troubles.size > slips { return false }

  // Practice comes after a slip, and a slip stays on the list until clean rounds have settled it.
  if @was_reviewing and (slips == 0 or @rounds < 2) { return false }
  if slips > 0 and @troubles.is_empty() and @clean_rounds < rounds_to_settle { return false }

  for at, trouble in @troubles {
    if not 1 <= trouble.rounds_owed <= rounds_to_settle { return false }
    if trouble.rounds_owed + @clean_rounds < rounds_to_settle { return false }
    if not is_taught_by(trouble.topic, @lessons_passed) { return false }
    if @troubles[..at].any(earlier => earlier.topic == trouble.topic) { return false }
  }

  // No more practice is done or owed than the slips called for.
  clean_reviews + @troubles.sum(trouble => trouble.rounds_owed) <= rounds_to_settle * slips
}

// No newline follows the closing brace, so a record can't lose even one byte and still be read.
pub fn Progress.to_record(self) -> Text { json.encode(self) }

// Returns none if the record is damaged, cut short or impossible.
pub fn Progress.from_record(record: [u8]) -> Progress? {
  saved = json.decode_saved<Progress>(record) catch _ { return none }
  if saved.rounds > 0 and saved.is_possible() { saved } else { none }
}

pub fn Progress.standing(self, name: Name) -> Text {
  if @lessons_passed < lesson_count {
    "{name}, lesson {@lessons_passed + 1} of {lesson_count}"
  } else {
    "{name}, lessons done"
  }
}

// The learner's line, for the summary and the report.
pub fn Progress.line(self, name: Name) -> Text {
  played = "{@standing(name)}. Rounds in all: {@rounds}. Perfect: {@clean_rounds}."
  troubled = denominators_of(@troubles).map(denominator => "{denominator}")
  if troubled.is_empty() { played } else { "{played} To practice: {troubled.join(", ")}." }
}
