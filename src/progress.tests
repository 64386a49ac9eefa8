import ./game { game_after }
import ./name { named }
import ./puzzle { Kind }

// Classes have records like this one on disk, so later versions have to go on reading and writing
// it.
const ana = `{"rounds":2,"clean_rounds":1,"lessons_passed":1,"troubles":[{"topic":{"kind":"simple","denominator":4},"rounds_owed":2}],"was_reviewing":false}`

test "a record says what was played" {
  played = game_after(3, [true, false]).progress
  expect played.to_record() == ana and Progress.from_record(ana) == played
}

test "whatever is played reads back" (seed: Int, first: Bool, later: List<Bool>) {
  played = game_after(seed, [first] + later.first_items(60)).progress
  expect Progress.from_record(played.to_record()) == played
}

test "a record reads back long after the last lesson, with much to practice" {
  played = game_after(1, List.filled(15, true) + List.filled(600, false)).progress
  expect played.troubles.size > 60 and Progress.from_record(played.to_record()) == played
}

test "a record that's cut short anywhere is refused" {
  record = game_after(3, [true, false]).progress.to_record()
  for size in 0..record.size { expect Progress.from_record(record.bytes[..size]) is none }
}

test "a record that's damaged or impossible is refused" {
  fourths = `{"topic":{"kind":"simple","denominator":4},"rounds_owed":2}`
  halves = fourths.replace("4", "2")
  counts = `"rounds":2,"clean_rounds":1,"lessons_passed":1`
  for record in [
    "\{}",
    ana + ana,
    Progress().to_record(),
    ana.replace(`,"was_reviewing":false`, ""),
    ana.replace(`"was_reviewing"`, `"stars":3,"was_reviewing"`),
    ana.replace(`"rounds":2`, `"rounds":-2`),
    ana.replace(`"rounds":2`, `"rounds":9223372036854775807`),
    ana.replace(`"clean_rounds":1`, `"clean_rounds":3`),
    ana.replace(`"clean_rounds":1`, `"clean_rounds":2`),
    ana.replace(`"lessons_passed":1`, `"lessons_passed":2`),
    ana.replace(counts, `"rounds":3,"clean_rounds":2,"lessons_passed":1`),
    ana.replace(`"rounds_owed":2`, `"rounds_owed":0`),
    ana.replace(`"rounds_owed":2`, `"rounds_owed":3`).replace(`"rounds":2`, `"rounds":9`),
    ana.replace("simple", "hard"),
    ana.replace("simple", "decimal"),
    ana.replace(`"denominator":4`, `"denominator":0`),
    ana.replace(`"denominator":4`, `"denominator":7`),
    ana.replace(`"denominator":4`, `"denominator":8`),
    ana.replace(fourths, ""),
    ana.replace(fourths, "{fourths},{halves}"),
    ana.replace(fourths, "{fourths},{fourths}").replace(`"rounds":2`, `"rounds":9`),
    game_after(3, [false]).progress.to_record().replace(`"rounds_owed":2`, `"rounds_owed":1`),
    game_after(3, [false]).progress.to_record().replace("false", "true"),
    game_after(3, [true, true]).progress.to_record().replace("false", "true"),
  ] {
    expect Progress.from_record(record) is none
  }
}

test "the learner's line gives the lesson until the last is passed" {
  for (rounds, line) in [
    (0, "ana, lesson 1 of 15. Rounds in all: 0. Perfect: 0."),
    (14, "ana, lesson 15 of 15. Rounds in all: 14. Perfect: 14."),
    (15, "ana, lessons done. Rounds in all: 15. Perfect: 15."),
    (17, "ana, lessons done. Rounds in all: 17. Perfect: 17."),
  ] {
    expect game_after(1, List.filled(rounds, true)).progress.line(named("Ana")) == line
  }
}

pub fn troubled_by(topics: [(Kind, Int)]) -> Progress {
  troubles = topics.map(((kind, denominator)) => Trouble {
    topic: Topic { kind, denominator },
    rounds_owed: 2,
  })

  Progress { rounds: 40, perfect_rounds: 12, lessons_passed: 11, troubles, was_practice: false }
}

test "the learner's line lists each denominator once, in order" {
  expect troubled_by([(:simple, 12), (:decimal, 4), (:simple, 4)]).line(named("bo"))
    == "bo, lesson 12 of 15. Rounds in all: 40. Perfect: 12. To practice: 4, 12."
}
