// The learner who is signed in to this sitting.
import ./name { Name }
import ./progress { Progress }
import ./records

pub data Learner {
  name: Name,
  is_new: Bool,
  own_versions: records.OwnVersions = records.OwnVersions(),
  has_unsaved_rounds: Bool = false,
}

pub fn Learner.greeting(self) -> Text {
  if @is_new { "New learner: {@name}." } else { "Welcome back, {@name}." }
}

// Saves the whole of the progress, so one success makes up for any failures before it, and saving
// twice counts nothing twice.
pub fn Learner.save(edit self, progress: Progress) {
  @has_unsaved_rounds = true
  records.save(@name, progress, edit @own_versions)
  @has_unsaved_rounds = false
}
