// Whole sittings of the real main on a simulated machine, reading the screen between keys.
import io
import tasks
import server/scenarios {
  becomes_true, main_host, power_loss, read_file, remove_file, set_disk_fault, write_file,
}
import ./main
import ./reading { between, read_digits }
import ./screen { unsaved_warning }
import ./sittings/helpers {
  Sitting, ana_record, expect_report, play, record_changed, rounds_reported, sign_in,
}

const cy_after_one = "cy, lesson 2 of 15. Rounds in all: 1. Perfect: 1."

// Returns a sitting whose first round was perfect, and couldn't be saved.
fn on_full_disk() -> Sitting {
  var sitting = Sitting("--learner cy --seed 3")
  _ = sitting.press("\r")
  set_disk_fault(:full)
  screen = sitting.press("5")
  expect screen.contains("Perfect!") and screen.contains(unsaved_warning)
  sitting
}

test "if the disk stays full, stopping says so, and 1 replaces just status 0" with scenarios {
  (keys, exit_code) = each(("qy", 1), ("\x03", 130))
  scenarios.run(main.main, autostart: false, () => {
    var sitting = on_full_disk()
    expect sitting.press("\r").contains(unsaved_warning)
    expect sitting.press(keys).contains(cy_after_one) and sitting.process.exit_code() == exit_code
    expect sitting.process.stderr().starts_with("expedition: cy's progress wasn't saved: ")
    expect read_file("records/cy.record") is none
  })
}

test "once there's room, the next round saves both and clears the warning" with scenarios {
  scenarios.run(main.main, autostart: false, () => {
    var sitting = on_full_disk()
    set_disk_fault(:ok)
    screen = sitting.press("\rs")
    expect screen.contains("Here it is.") and not screen.contains(unsaved_warning)
    expect_report(0, [
      "cy, lesson 2 of 15. Rounds in all: 2. Perfect: 1. To practice: 4.",
      "Class needs: 4 (1 learner).",
    ])
  })
}

test "once there's room, any way of stopping saves" with scenarios {
  way = each("quit", "Ctrl-C", "hangup", "SIGTERM")
  scenarios.run(main.main, autostart: false, () => {
    var sitting = on_full_disk()
    set_disk_fault(:ok)
    match way {
      "quit" => _ = sitting.quit("")
      "Ctrl-C" => sitting.process.type_text("\x03")
      "hangup" => sitting.process.signal(:hup)
      else => sitting.process.signal(:term)
    }

    expect sitting.process.wait_for_exit(1s) is not none and sitting.process.stderr() == ""
    expect play("--learner cy", "")[1] == cy_after_one
  })
}

test "a save on stopping leaves practice next, though its round had started" with scenarios {
  scenarios.run(main.main, autostart: false, () => {
    var sitting = on_full_disk()
    expect sitting.press("\rs\r").contains("(practice again)")
    set_disk_fault(:ok)
    _ = sitting.quit("")
    var back = Sitting("--learner cy")
    expect back.press("\r").contains("Round 1 (practice again)")
  })
}

test "a learner comes back on a disk that's already full, and keeps their record" with scenarios {
  scenarios.run(main.main, autostart: false, () => {
    _ = play("--learner cy --seed 3", "\r5")
    set_disk_fault(:full)
    expect play("--learner cy", "\rh")[1] == cy_after_one
    var sitting = Sitting("--learner cy")
    expect sitting.press("\rs").contains(unsaved_warning)
    expect_report(0, [cy_after_one, "Class needs: nothing."])
  })
}

test "a verdict isn't shown while a slow disk is still saving its round" with scenarios {
  scenarios.run(main.main, autostart: false, () => {
    var sitting = Sitting("--learner cy --seed 3")
    _ = sitting.press("\r")
    set_disk_fault(:slow(2s))
    expect not sitting.press("5").contains("Found it")
    expect becomes_true(10s, () => sitting.process.terminal_output().contains("Found it"))
    power_loss()
    set_disk_fault(:ok)
    main_host().start()
    expect play("--learner cy", "")[1] == cy_after_one
  })
}

test "whatever fails, a verdict that's seen with no warning is counted exactly once"
    with scenarios {
  set_time_limit(120s)
  earlier = each(0, 1)
  scenarios.run(main.main, autostart: false, () => {
    if earlier > 0 { _ = play("--learner ana", "\rs") }
    var promised = 0
    simulate(() => {
      var sitting = Sitting("--learner ana")
      for round in 1..=2 {
        screen = sitting.press("\rs")
        is_this_verdict = screen.contains("Round {round}") and screen.contains("Here it is.")
        if is_this_verdict and not screen.contains(unsaved_warning) { promised = round }
      }

      sitting.process.type_text("qy")
      if sitting.process.wait_for_exit(1h) == 0 {
        // Status 0 promises the rounds in the summary. An injected panic may have undone one.
        promised = max(promised, read_digits(between(sitting.screen(), "Rounds played: ", ".")))
      }
    })

    power_loss()
    main_host().start()
    counted = rounds_reported("ana")
    expect earlier + promised <= counted <= earlier + 2
    _ = play("--learner ana", "\rs")
    expect rounds_reported("ana") == counted + 1
  })
}

// As `cp -r records copy; rm -r records; mv copy records` does, this leaves the locks behind.
fn replace_folder_with_copy() {
  main_host().run_function(() => {
    files = io.list_names("records").map(file => (file, io.read("records/{file}")))
    io.remove_tree("records")
    io.make_folders("records")
    for (file, contents) in files { io.save("records/{file}", contents) }
  })
}

test "a sitting that has lost its lock doesn't save over a second one's rounds" with scenarios {
  scenarios.run(main.main, autostart: false, () => {
    var first = Sitting(sign_in)
    _ = first.press("\rs\r")
    replace_folder_with_copy()
    _ = play(sign_in, "\rs\rs\rs")
    report: List<Text> = [
      "ana, lesson 1 of 15. Rounds in all: 4. Perfect: 0. To practice: 3, 5.",
      "Class needs: 3 (1 learner), 5 (1 learner).",
    ]

    expect_report(0, report)
    verdict = first.press("s")
    expect verdict.contains("Here it is.") and verdict.contains(unsaved_warning)
    _ = first.press("qy")
    expect first.process.exit_code() == 1 and first.process.stderr() == record_changed
    expect_report(0, report)
  })
}

test "a record that's put back during a sitting is left alone, until it's deleted" with scenarios {
  scenarios.run(main.main, autostart: false, () => {
    _ = play(sign_in, "\rs".repeat(6))
    kept = ana_record() else panic("it wasn't saved")
    remove_file("records/ana.record")
    var sitting = Sitting(sign_in)
    _ = sitting.press("\rs\r")
    write_file("records/ana.record", kept)
    expect sitting.press("s").contains(unsaved_warning) and ana_record() == kept

    remove_file("records/ana.record")
    expect not sitting.press("\rs").contains(unsaved_warning) and rounds_reported("ana") == 3
  })
}

test "a copy of the record with the same contents is saved over" with scenarios {
  scenarios.run(main.main, autostart: false, () => {
    var sitting = Sitting(sign_in)
    _ = sitting.press("\r5\r")
    replace_folder_with_copy()
    expect not sitting.press("s").contains(unsaved_warning)
    _ = sitting.quit("")
    expect_report(0, [
      "ana, lesson 2 of 15. Rounds in all: 2. Perfect: 1. To practice: 4.",
      "Class needs: 4 (1 learner).",
    ])
  })
}

// One of ana's sittings, and what the file held when it began or last saved.
type Watched { sitting: Sitting, own_record: Text?, rounds_in_all: Int, is_behind: Bool = false }

// Signs her in, whoever else is playing.
fn Watched.new() -> Watched {
  remove_file("records/.ana.lock")
  sitting = Sitting(sign_in)
  expect becomes_true(1m, () => sitting.process.terminal_output().contains("Press Enter"))
  Watched { sitting, own_record: ana_record(), rounds_in_all: rounds_reported("ana") }
}

fn Watched.may_save(self) -> Bool { ana_record() is none or ana_record() == @own_record }

fn Watched.play_round(edit self, has_room: Bool) {
  before = ana_record()
  @is_behind = not (has_room and @may_save())
  @rounds_in_all += 1
  if not has_room { set_disk_fault(:full, optional: true) }
  expect @sitting.press("\rs").contains(unsaved_warning) == @is_behind
  set_disk_fault(:ok)
  if @is_behind {
    expect ana_record() == before
  } else {
    expect rounds_reported("ana") == @rounds_in_all
    @own_record = ana_record()
  }
}

fn Watched.quit(edit self) {
  (before, may_save) = (ana_record(), @may_save())
  _ = @sitting.press("qy")
  process = @sitting.process
  expect (process.exit_code() else -1, process.stderr())
    == if @is_behind and not may_save { (1, record_changed) } else { (0, "") }
  if @is_behind and may_save {
    expect rounds_reported("ana") == @rounds_in_all
  } else {
    expect ana_record() == before
  }
}

type Seat = Int where 0 <= it < 2

type Event =
  | round(Seat)
  | round_on_full_disk(Seat)
  | sign_in_afresh(Seat)
  | keep_copy
  | put_copy_back
  | add_blank_line
  | delete

test "whoever changes the record, a sitting saves just when it finds its own or none" (
  events: List<Event>,
) with scenarios {
  set_time_limit(120s)
  scenarios.run(main.main, autostart: false, () => {
    _ = play(sign_in, "\rs")
    var seats: List<Watched> = [Watched(), Watched()], kept = ana_record()
    for event in events.first_items(12) {
      match event {
        :round(seat) => seats[seat].play_round(true)
        :round_on_full_disk(seat) => seats[seat].play_round(false)
        :sign_in_afresh(seat) => {
          seats[seat].quit()
          seats[seat] = Watched()
        }
        :keep_copy => kept = ana_record()
        :put_copy_back => if kept is some(record) { write_file("records/ana.record", record) }
        :add_blank_line => if ana_record() is some(record) {
          write_file("records/ana.record", "{record}\n")
        }
        :delete => remove_file("records/ana.record")
      }
    }

    for edit watched in seats {
      watched.play_round(true)
      watched.quit()
    }
  })
}

test "of two sittings that end a round at once, one saves and the other is told" with scenarios {
  set_time_limit(120s)

  // With the same keys, they'd write the same bytes.
  (earlier, keys) = (each(0, 1), each("\rs", "\rh5"))
  scenarios.run(main.main, autostart: false, () => {
    if earlier > 0 { _ = play(sign_in, "\rs") }
    exit_codes = simulate(only: [], () => {
      processes = [Watched(), Watched()].map(watched => watched.sitting.process)
      processes[0].type_text("\rs\rsqy")
      processes[1].type_text("{keys}s\rsqy")
      processes.map(process => process.wait_for_exit(1h) else -1)
    })

    expect exit_codes.sorted() == [0, 1] and rounds_reported("ana") == earlier + 2
  })
}

test "a record that's put back while a slow disk is saving is left alone" with scenarios {
  scenarios.run(main.main, autostart: false, () => {
    var sitting = Sitting(sign_in)
    _ = sitting.press("\rs")
    kept = ana_record() else panic("it wasn't saved")
    _ = sitting.press("\rs")
    set_disk_fault(:slow(2s))
    _ = sitting.press("\rs")
    write_file("records/ana.record", kept)
    _ = tasks.sleep(10s)
    expect sitting.screen().contains(unsaved_warning) and ana_record() == kept
  })
}
