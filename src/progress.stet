// What a learner carries from one sitting to the next.
import ./coach { Trouble }

// Where things stood when the last round finished. A round in progress has no part in it.
pub data Progress {
  rounds: Size,
  clean_rounds: Size,
  lessons_passed: Size,
  troubles: List<Trouble>,  // The one that has waited longest is first.
  was_reviewing: Bool,      // That round was practice, so the next is new material.
}

pub fn Progress.new() -> Progress {
  Progress { rounds: 0, clean_rounds: 0, lessons_passed: 0, troubles: [], was_reviewing: false }
}
