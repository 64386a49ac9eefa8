// What a teacher is told about the class.
import ./name { Name }
import ./progress { Progress }

// `progress` is none if the learner's record is bad.
pub data Entry { name: Name, progress: Progress? }

// The entries may come in any order.
pub fn lines(class: [Entry]) -> List<Text> {
  if class.is_empty() { return ["No learners yet."] }
  class.sorted_by(entry => entry.name.lowercase[..]).map(entry => entry.line()) + [needs(class)]
}

fn Entry.line(self) -> Text {
  @progress?.line(@name) else "{@name}: the record can't be read."
}

fn needs(class: [Entry]) -> Text {
  var learners = Map<Int, Int>()
  for entry in class {
    progress = entry.progress else continue
    for denominator in progress.denominators_to_practice() { learners.increment(denominator) }
  }

  if learners.is_empty() { return "Class needs: nothing." }
  listed = learners.entry_list()
    .sorted_by(need => (-need.value, need.key))
    .map(need => "{need.key} ({need.value} {if need.value == 1 { "learner" } else { "learners" }})")
  "Class needs: {listed.join(", ")}."
}
