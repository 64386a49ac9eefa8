// Saving on a disk that's full, slow, failing or away.
import server/scenarios { becomes_true, main_host, power_loss, read_file, set_disk_fault }
import /src/main
import /src/reading { between, read_digits }
import /src/screen { unsaved_warning }
import ./helpers {
  Sitting, expect_report, link_to_shared_drive, move, play, refusal, rounds_reported, sign_in,
}

const cy_after_one = "cy, lesson 2 of 15. Rounds in all: 1. Perfect: 1."

// Returns a sitting whose first round was perfect, and couldn't be saved.
fn on_full_disk() -> Sitting {
  var sitting = Sitting("--learner cy --seed 3")
  _ = sitting.press("\r")
  set_disk_fault(:full)
  screen = sitting.press("5")
  expect screen.contains("Perfect!") and screen.contains(unsaved_warning)
  sitting
}

test "if the disk stays full, stopping says so, and 1 replaces just status 0" with scenarios {
  (keys, exit_code) = each(("qy", 1), ("\x03", 130))
  scenarios.run(main.main, autostart: false, () => {
    var sitting = on_full_disk()
    expect sitting.press("\r").contains(unsaved_warning)
    expect sitting.press(keys).contains(cy_after_one) and sitting.process.exit_code() == exit_code
    expect sitting.process.stderr().starts_with("expedition: cy's progress wasn't saved: ")
    expect read_file("records/cy.record") is none
  })
}

test "once there's room, the next round saves both and clears the warning" with scenarios {
  scenarios.run(main.main, autostart: false, () => {
    var sitting = on_full_disk()
    set_disk_fault(:ok)
    screen = sitting.press("\rs")
    expect screen.contains("Here it is.") and not screen.contains(unsaved_warning)
    expect_report(0, [
      "cy, lesson 2 of 15. Rounds in all: 2. Perfect: 1. To practice: 4.",
      "Class needs: 4 (1 learner).",
    ])
  })
}

test "once there's room, any way of stopping saves" with scenarios {
  way = each("quit", "Ctrl-C", "hangup", "SIGTERM")
  scenarios.run(main.main, autostart: false, () => {
    var sitting = on_full_disk()
    set_disk_fault(:ok)
    match way {
      "quit" => _ = sitting.quit("")
      "Ctrl-C" => sitting.process.type_text("\x03")
      "hangup" => sitting.process.signal(:hup)
      else => sitting.process.signal(:term)
    }

    expect sitting.process.wait_for_exit(1s) is not none and sitting.process.stderr() == ""
    expect play("--learner cy", "")[1] == cy_after_one
  })
}

test "a save on stopping leaves practice next, though its round had started" with scenarios {
  scenarios.run(main.main, autostart: false, () => {
    var sitting = on_full_disk()
    expect sitting.press("\rs\r").contains("(practice again)")
    set_disk_fault(:ok)
    _ = sitting.quit("")
    var back = Sitting("--learner cy")
    expect back.press("\r").contains("Round 1 (practice again)")
  })
}

test "a learner comes back on a disk that's already full, and keeps their record" with scenarios {
  scenarios.run(main.main, autostart: false, () => {
    _ = play("--learner cy --seed 3", "\r5")
    set_disk_fault(:full)
    expect play("--learner cy", "\rh")[1] == cy_after_one
    var sitting = Sitting("--learner cy")
    expect sitting.press("\rs").contains(unsaved_warning)
    expect_report(0, [cy_after_one, "Class needs: nothing."])
  })
}

test "a verdict isn't shown while a slow disk is still saving its round" with scenarios {
  scenarios.run(main.main, autostart: false, () => {
    var sitting = Sitting("--learner cy --seed 3")
    _ = sitting.press("\r")
    set_disk_fault(:slow(2s))
    expect not sitting.press("5").contains("Found it")
    expect becomes_true(10s, () => sitting.process.terminal_output().contains("Found it"))
    power_loss()
    set_disk_fault(:ok)
    main_host().start()
    expect play("--learner cy", "")[1] == cy_after_one
  })
}

test "while the shared drive is away nobody signs in, and saving goes on once it's back"
    with scenarios {
  scenarios.run(main.main, autostart: false, () => {
    link_to_shared_drive()
    var sitting = Sitting(sign_in)
    _ = sitting.press("\r5\r")
    move("share", "away")
    expect sitting.press("s").contains(unsaved_warning)
    expect refusal("--learner bo", 1).contains("records")
    expect not main_host().edit_disk(disk => disk.is_folder("share") or disk.is_folder("records"))

    move("away", "share")
    expect not sitting.press("\rs").contains(unsaved_warning)
    expect_report(0, [
      "ana, lesson 2 of 15. Rounds in all: 3. Perfect: 1. To practice: 4.",
      "Class needs: 4 (1 learner).",
    ])
  })
}

test "whatever fails, a verdict that's seen with no warning is counted exactly once"
    with scenarios {
  set_time_limit(120s)
  earlier = each(0, 1)
  scenarios.run(main.main, autostart: false, () => {
    if earlier > 0 { _ = play("--learner ana", "\rs") }
    var promised = 0
    simulate(() => {
      var sitting = Sitting("--learner ana")
      for round in 1..=2 {
        screen = sitting.press("\rs")
        is_this_verdict = screen.contains("Round {round}") and screen.contains("Here it is.")
        if is_this_verdict and not screen.contains(unsaved_warning) { promised = round }
      }

      sitting.process.type_text("qy")
      if sitting.process.wait_for_exit(1h) == 0 {
        // Status 0 promises the rounds in the summary. An injected panic may have undone one.
        promised = max(promised, read_digits(between(sitting.screen(), "Rounds played: ", ".")))
      }
    })

    power_loss()
    main_host().start()
    counted = rounds_reported("ana")
    expect earlier + promised <= counted <= earlier + 2
    _ = play("--learner ana", "\rs")
    expect rounds_reported("ana") == counted + 1
  })
}
