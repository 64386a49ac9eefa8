// What `--report` tells a teacher.
import sim
import server/scenarios { CommandResult, remove_file, run_command, write_file }
import /src/main
import ./helpers {
  Sitting, ana_after_three, changes_to_disk, cut_record, expect_report, keys_for_fourths,
  link_to_shared_drive, move, play, refusal, rounds_reported, sign_in,
}

const class_report: List<Text> = [
  "40712, lesson 1 of 15. Rounds in all: 1. Perfect: 0. To practice: 5.",
  ana_after_three,
  "bo, lesson 1 of 15. Rounds in all: 1. Perfect: 0. To practice: 5.",
  "Class needs: 5 (2 learners), 4 (1 learner).",
]

fn hold_class() {
  _ = play("--learner Ana --seed 3", "\r5\rs")
  var ana = Sitting("--learner ANA")
  _ = ana.quit(keys_for_fourths(ana.press("\r")))
  _ = play("--learner bo --seed 3", "\rs")
  _ = play("--learner 40712 --seed 3", "\rs")
  _ = play("--learner typo", "\r")
}

test "the report covers the class, also while learners play" with scenarios {
  scenarios.run(main.main, autostart: false, () => {
    hold_class()
    expect_report(0, class_report)

    var ana = Sitting("--learner ana"), bo = Sitting("--learner bo")
    expect refusal("--learner Ana", 1).contains("ana is already playing")
    expect bo.screen().contains("Welcome back, bo.")
    expect_report(0, class_report)
    _ = (ana.quit(""), bo.quit(""))
    expect_report(0, class_report)
  })
}

test "a bad record keeps its place in the report, and counts for nothing" with scenarios {
  percent_kept = each(50, 0)
  scenarios.run(main.main, autostart: false, () => {
    hold_class()
    _ = cut_record("records/bo.record", percent_kept)
    expect_report(
      1,
      class_report[..2]
        + ["bo: the record can't be read.", "Class needs: 4 (1 learner), 5 (1 learner)."],
    )

    // This is how README.md has a teacher start a learner afresh.
    remove_file("records/bo.record")
    var bo = Sitting("--learner bo")
    expect bo.screen().contains("New learner: bo.")
  })
}

test "the report finds no learners without the folder, or among other files" with scenarios {
  scenarios.run(main.main, autostart: false, () => {
    expect_report(0, ["No learners yet."])
    for file in [
      "notes.txt", "bo", "Bo.record", "bo.record.bak", ".record", ".bo.lock", "a b.record",
      "abcdefghijklm.record", "old/bo.record",
    ] {
      write_file("records/{file}", "")
    }

    expect_report(0, ["No learners yet."])
  })
}

test "the report is refused with a learner or a seed, or if the folder can't be read"
    with scenarios {
  scenarios.run(main.main, autostart: false, () => {
    before = changes_to_disk()
    for option in ["--learner ana", "--seed 3"] {
      expect refusal("--report {option}", 2).contains("--report takes no --learner or --seed")
    }

    expect changes_to_disk() == before
    write_file("records", "a file")
    expect refusal("--report", 1).contains("records")
  })
}

const drive_is_away = CommandResult {
  exit_code: 1,
  stderr: "expedition: records can't be read: it's a link that leads nowhere\n",
}

test "the report says so while the shared drive is away" with scenarios {
  scenarios.run(main.main, autostart: false, () => {
    link_to_shared_drive()
    expect_report(0, ["No learners yet."])
    _ = play(sign_in, "\rs")
    expect rounds_reported("ana") == 1
    move("share", "away")
    expect run_command("--report") == drive_is_away
    move("away", "share")
    expect rounds_reported("ana") == 1
  })
}

test "whenever the shared drive goes away, the report is whole or says that it can't be read"
    with scenarios {
  set_time_limit(120s)
  operation = each(1..=20)
  scenarios.run(main.main, autostart: false, () => {
    link_to_shared_drive()
    for name in ["ana", "bo"] { _ = play("--learner {name}", "\rs") }
    whole = run_command("--report")
    (printed, moved) = sim.pause_at_file_operation(
      operation,
      1m,
      () => run_command("--report"),
      _ => move("share", "away"),
    )

    if operation == 20 { expect moved is none }  // So no operation was left out.
    expect printed == whole or printed == drive_is_away
  })
}
