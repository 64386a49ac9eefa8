// Signing in: what a learner comes back to, and who is refused.
import file_details
import sim
import server/scenarios { main_host, read_file, remove_file, start_command, write_file }
import /src/game { game_after }
import /src/main
import /src/reading { between }
import /src/screen { goal, top_row, unsaved_warning, unwrapped }
import ./helpers {
  Sitting, ana_after_three, ana_record, changes_to_disk, cut_record, expect_report,
  keys_for_fourths, play, refusal, rounds_reported, sign_in,
}

test "a learner comes back to the same lesson, practice list and turn" with scenarios {
  scenarios.run(main.main, autostart: false, () => {
    var first = Sitting("--learner Ana --seed 3")
    expect first.screen().contains("New learner: ana.")
    for (keys, standing, target) in [("\r", "lesson 1", "3/5"), ("5\r", "lesson 2", "3/4")] {
      screen = first.press(keys)
      expect top_row(screen).starts_with("ana, {standing} of 15")
        and screen.contains("Find {target}")
    }

    expect first.quit("s") == [
      "Rounds played: 2. Perfect rounds: 1. Denominators to practice: 4.",
      "ana, lesson 2 of 15. Rounds in all: 2. Perfect: 1. To practice: 4.",
    ]

    // Starting the practice round doesn't use up its turn.
    _ = play("--learner ana", "\rh")
    var second = Sitting("--learner ANA")
    expect second.screen().contains("Welcome back, ana.")
    practice = second.press("\r")
    expect top_row(practice).ends_with("Round 1 (practice again)   Perfect rounds: 0")
    expect second.quit("{keys_for_fourths(practice)}\r")
      == ["Rounds played: 1. Perfect rounds: 1. Denominators to practice: 4.", ana_after_three]

    record = read_file("records/ana.record")
    var third = Sitting("--learner ana")
    fresh = third.press("\r")
    expect top_row(fresh).ends_with("Round 1   Perfect rounds: 0")
    expect between(fresh, "/", " (") is "4" | "6" | "10"
    expect third.press("h\x03").trim().ends_with(ana_after_three)
    expect third.process.exit_code() == 130 and read_file("records/ana.record") == record
  })
}

const after_practice =
  `{"rounds":4,"clean_rounds":3,"lessons_passed":1,"troubles":[],"was_reviewing":true}`

test "a round is called practice until its verdict is gone, and the record says so" with scenarios {
  scenarios.run(main.main, autostart: false, () => {
    var sitting = Sitting(sign_in)
    expect top_row(sitting.press("\rs")).ends_with("Round 1   Perfect rounds: 0")

    // The last of these rounds empties the practice list.
    expect unwrapped(top_row(sitting.press("\r5\r3\r5")))
      == "ana, lesson 2 of 15 Round 4 (practice again) Perfect rounds: 3"
    expect sitting.quit("") == [
      "Rounds played: 4. Perfect rounds: 3.",
      "ana, lesson 2 of 15. Rounds in all: 4. Perfect: 3.",
    ]
    expect ana_record() == after_practice
  })
}

test "a learner who stopped after practice comes back to new material" with scenarios {
  scenarios.run(main.main, autostart: false, () => {
    write_file("records/ana.record", after_practice)
    var sitting = Sitting(sign_in)
    expect sitting.screen().contains("Welcome back, ana.")
    first = sitting.press("\r")
    expect top_row(first).ends_with("Round 1   Perfect rounds: 0")
    expect goal(first) == "Find 7/10 (seven tenths)."
    second = sitting.press("s\r")
    expect top_row(second).contains("Round 2 (practice again)")
    expect goal(second) == "Find 1/10 (one tenth)."
    expect sitting.quit("").last()
      == "ana, lesson 2 of 15. Rounds in all: 5. Perfect: 3. To practice: 10."
  })
}

test "a killed game keeps its round, and locks nobody out" with scenarios {
  scenarios.run(main.main, autostart: false, () => {
    var killed = Sitting("--learner bo --seed 3")
    expect killed.press("\rs").contains("Here it is.")
    killed.process.signal(:kill)

    var back = Sitting("--learner bo")
    expect back.screen().contains("Welcome back, bo.")
    screen = back.press("\r")
    expect top_row(screen).contains("Round 1 (practice again)")
      and between(screen, "/", " (") == "5"
    expect back.press("qy").contains("bo, lesson 1 of 15. Rounds in all: 1. Perfect: 0.")
  })
}

test "a new learner has no record until a round is finished" with scenarios {
  scenarios.run(main.main, autostart: false, () => {
    expect play("--learner typo", "\rh") == [
      "Rounds played: 0. Perfect rounds: 0.",
      "typo, lesson 1 of 15. Rounds in all: 0. Perfect: 0.",
    ]
    expect read_file("records/typo.record") is none
    var again = Sitting("--learner typo")
    expect again.screen().contains("New learner: typo.")
  })
}

const already_playing = "expedition: ana is already playing\n"

test "a second sitting is refused, while other learners play" with scenarios {
  scenarios.run(main.main, autostart: false, () => {
    var ana = Sitting("--learner ana --seed 3"), bo = Sitting("--learner bo --seed 3")
    for keys in ["", "\r5", "\rs"] {
      _ = ana.press(keys)
      expect refusal("--learner Ana", 1) == already_playing
    }

    expect bo.press("\rsqy").contains("bo, lesson 1 of 15. Rounds in all: 1. Perfect: 0.")
    _ = ana.press("qy")
    expect play("--learner ana", "")[1].contains("Rounds in all: 2. Perfect: 1. To practice: 4.")
  })
}

test "a learner who signs in as her other sitting ends is refused, or starts from its last round"
    with scenarios {
  operation = each(1..=20)
  scenarios.run(main.main, autostart: false, () => {
    var first = Sitting(sign_in)
    _ = first.press("\rs")

    // The pause holds both sittings still, so the test saves the first one's last round for it.
    (started, ended) = sim.pause_at_file_operation(
      operation,
      1m,
      () => Sitting(sign_in),
      _ => {
        write_file("records/ana.record", game_after(3, [false, false]).progress.to_record())
        first.process.signal(:kill)
      },
    )

    if operation == 20 { expect ended is none }  // So no operation was left out.

    var second = started
    if second.process.exit_code() is none {
      expect not second.press("\rs").contains(unsaved_warning) and rounds_reported("ana") == 3
    } else {
      expect second.process.stderr() == already_playing
    }
  })
}

test "sittings and reports that race each other lose no round, and add none" with scenarios {
  set_time_limit(120s)
  names = ["ana", "Ana", "ANA", "bo"]
  scenarios.run(main.main, autostart: false, () => {
    endings = simulate(only: [], () => {
      processes = names.map(name => start_command("--learner {name}", has_terminal: true))
      for process in processes { process.type_text("\rsqy") }
      for _ in 0..3 { expect rounds_reported("bo") <= 1 }
      processes.map(process => (process.wait_for_exit(1h) else -1, process.stderr()))
    })

    // A sitting that got in and then couldn't save would exit with 1 too, so the reason matters.
    sittings = endings[..3].count(ending => ending.0 == 0)
    refused = endings[..3].count(ending => ending.0 == 1 and ending.1 == already_playing)
    expect sittings >= 1 and sittings + refused == 3
    expect endings[3].0 == 0 and rounds_reported("ana") == sittings and rounds_reported("bo") == 1
  })
}

test "a bad name is refused, and neither that nor a sitting with no name makes a file"
    with scenarios {
  scenarios.run(main.main, autostart: false, () => {
    before = changes_to_disk()
    for name in ["../ana", "ana b", "josé", "abcdefghijklm", ""] {
      expect refusal("--learner '{name}'", 2).contains("1 to 12 letters")
    }

    expect play("--seed 3", "\r5") == ["Rounds played: 1. Perfect rounds: 1."]
    expect changes_to_disk() == before
      and not main_host().edit_disk(disk => disk.is_folder("records"))
  })
}

test "a record that's cut short refuses the sitting, and is left as it was" with scenarios {
  percent_kept = each(50, 0)
  scenarios.run(main.main, autostart: false, () => {
    _ = play("--learner bo --seed 3", "\rs")
    cut = cut_record("records/bo.record", percent_kept)
    expect refusal("--learner bo", 1)
      == "expedition: records/bo.record can't be read: it's damaged\n"
    expect read_file("records/bo.record") == cut
  })
}

test "signing in is refused if there's no folder to keep the lock in" with scenarios {
  scenarios.run(main.main, autostart: false, () => {
    write_file("records", "a file")
    expect refusal("--learner bo", 1).contains("records") and read_file("records") == "a file"
  })
}

fn chmod(path: Path, mode: Int) {
  main_host().run_function(() => file_details.chmod(path, mode))
}

test "a returning learner is refused if the folder or their record is read-only" with scenarios {
  scenarios.run(main.main, autostart: false, () => {
    _ = play(sign_in, "\r5")
    record = ana_record()
    report: List<Text> = [
      "ana, lesson 2 of 15. Rounds in all: 1. Perfect: 1.",
      "Class needs: nothing.",
    ]
    chmod("records", 0o555)
    expect refusal(sign_in, 1) == "expedition: records can't be written: access is denied\n"
    expect ana_record() == record
    expect_report(0, report)

    chmod("records", 0o755)
    chmod("records/ana.record", 0o444)
    expect refusal(sign_in, 1)
      == "expedition: records/ana.record can't be written: access is denied\n"
    _ = play("--learner bo", "\r")
    expect ana_record() == record and read_file("records/bo.record") is none
    expect_report(0, report)

    chmod("records/ana.record", 0o644)
    var ana = Sitting(sign_in)
    expect ana.screen().contains("Welcome back, ana.")
  })
}

test "whatever the modes, a learner is either refused or has their round saved" with scenarios {
  set_time_limit(120s)
  earlier = each(0, 1)
  folder_mode = each(0o700, 0o600, 0o500, 0o300)
  record_mode = if earlier > 0 { each(0o600, 0o400, 0o200) } else { 0o600 }
  lock_mode: Int? = each(0o600, 0o400, none)
  scenarios.run(main.main, autostart: false, () => {
    _ = play(sign_in, "\rs".repeat(earlier))
    if earlier > 0 { chmod("records/ana.record", record_mode) }
    if lock_mode is some(mode) {
      chmod("records/.ana.lock", mode)
    } else {
      remove_file("records/.ana.lock")
    }

    chmod("records", folder_mode)
    var sitting = Sitting(sign_in)
    if sitting.process.exit_code() is none {
      expect not sitting.press("\rs").contains(unsaved_warning)
      chmod("records", 0o700)  // The report has to list it, though a sitting needn't.
      expect rounds_reported("ana") == earlier + 1
    } else {
      expect folder_mode != 0o700 or record_mode != 0o600 or lock_mode == 0o400
      expect refusal(sign_in, 1).contains("records")
    }
  })
}
