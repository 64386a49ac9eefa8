// A record that a teacher or a second sitting changes while its learner is playing.
import io
import tasks
import server/scenarios {
  becomes_true, main_host, read_file, remove_file, set_disk_fault, write_file,
}
import /src/main
import /src/screen { unsaved_warning }
import ./helpers {
  Sitting, ana_record, expect_report, move, play, record_changed, rounds_reported, sign_in,
}

// As `cp -r records copy; rm -r records; mv copy records` does, this leaves the locks behind.
fn replace_folder_with_copy() {
  main_host().run_function(() => {
    files = io.list_names("records").map(file => (file, io.read("records/{file}")))
    io.remove_tree("records")
    io.make_folders("records")
    for (file, contents) in files { io.save("records/{file}", contents) }
  })
}

test "a sitting that has lost its lock doesn't save over a second one's rounds" with scenarios {
  scenarios.run(main.main, autostart: false, () => {
    var first = Sitting(sign_in)
    _ = first.press("\rs\r")
    replace_folder_with_copy()
    _ = play(sign_in, "\rs\rs\rs")
    report: List<Text> = [
      "ana, lesson 1 of 15. Rounds in all: 4. Perfect: 0. To practice: 3, 5.",
      "Class needs: 3 (1 learner), 5 (1 learner).",
    ]

    expect_report(0, report)
    verdict = first.press("s")
    expect verdict.contains("Here it is.") and verdict.contains(unsaved_warning)
    _ = first.press("qy")
    expect first.process.exit_code() == 1 and first.process.stderr() == record_changed
    expect_report(0, report)
  })
}

test "a record that's put back during a sitting is left alone, until it's deleted" with scenarios {
  scenarios.run(main.main, autostart: false, () => {
    _ = play(sign_in, "\rs".repeat(6))
    kept = ana_record() else panic("it wasn't saved")
    remove_file("records/ana.record")
    var sitting = Sitting(sign_in)
    _ = sitting.press("\rs\r")
    write_file("records/ana.record", kept)
    expect sitting.press("s").contains(unsaved_warning) and ana_record() == kept

    remove_file("records/ana.record")
    expect not sitting.press("\rs").contains(unsaved_warning) and rounds_reported("ana") == 3
  })
}

test "a record that's put back while a slow disk is saving is left alone" with scenarios {
  scenarios.run(main.main, autostart: false, () => {
    var sitting = Sitting(sign_in)
    _ = sitting.press("\rs")
    kept = ana_record() else panic("it wasn't saved")
    _ = sitting.press("\rs")
    set_disk_fault(:slow(2s))
    _ = sitting.press("\rs")
    write_file("records/ana.record", kept)
    _ = tasks.sleep(10s)
    expect sitting.screen().contains(unsaved_warning) and ana_record() == kept
  })
}

const ana_after_two = "ana, lesson 2 of 15. Rounds in all: 2. Perfect: 1. To practice: 4."

test "a copy of the record with the same contents is saved over" with scenarios {
  scenarios.run(main.main, autostart: false, () => {
    var sitting = Sitting(sign_in)
    _ = sitting.press("\r5\r")
    replace_folder_with_copy()
    expect not sitting.press("s").contains(unsaved_warning)
    _ = sitting.quit("")
    expect_report(0, [ana_after_two, "Class needs: 4 (1 learner)."])
  })
}

// Returns a sitting whose second round couldn't be saved, because its record now holds "x".
fn with_damaged_record() -> Sitting {
  var sitting = Sitting(sign_in)
  _ = sitting.press("\r5\r")
  write_file("records/ana.record", "x")
  expect sitting.press("s").contains(unsaved_warning)
  sitting
}

test "once a changed record is renamed, quitting saves the whole sitting" with scenarios {
  scenarios.run(main.main, autostart: false, () => {
    var sitting = with_damaged_record()
    move("records/ana.record", "records/ana.old")
    _ = sitting.quit("")
    expect sitting.process.stderr() == "" and read_file("records/ana.old") == "x"
    expect_report(0, [ana_after_two, "Class needs: 4 (1 learner)."])
  })
}

test "Ctrl-C leaves a changed record alone, says so, and keeps its own status" with scenarios {
  scenarios.run(main.main, autostart: false, () => {
    var sitting = with_damaged_record()
    expect sitting.press("\x03").trim().ends_with(ana_after_two)
    expect sitting.process.exit_code() == 130 and sitting.process.stderr() == record_changed
    expect ana_record() == "x"
  })
}

// One of ana's sittings, and what the file held when it began or last saved.
type Watched { sitting: Sitting, own_record: Text?, rounds_in_all: Int, is_behind: Bool = false }

// Signs her in, whoever else is playing.
fn Watched.new() -> Watched {
  remove_file("records/.ana.lock")
  sitting = Sitting(sign_in)
  expect becomes_true(1m, () => sitting.process.terminal_output().contains("Press Enter"))
  Watched { sitting, own_record: ana_record(), rounds_in_all: rounds_reported("ana") }
}

fn Watched.may_save(self) -> Bool { ana_record() is none or ana_record() == @own_record }

fn Watched.play_round(edit self, has_room: Bool) {
  before = ana_record()
  @is_behind = not (has_room and @may_save())
  @rounds_in_all += 1
  if not has_room { set_disk_fault(:full, optional: true) }
  expect @sitting.press("\rs").contains(unsaved_warning) == @is_behind
  set_disk_fault(:ok)
  if @is_behind {
    expect ana_record() == before
  } else {
    expect rounds_reported("ana") == @rounds_in_all
    @own_record = ana_record()
  }
}

fn Watched.quit(edit self) {
  (before, may_save) = (ana_record(), @may_save())
  _ = @sitting.press("qy")
  process = @sitting.process
  expect (process.exit_code() else -1, process.stderr())
    == if @is_behind and not may_save { (1, record_changed) } else { (0, "") }
  if @is_behind and may_save {
    expect rounds_reported("ana") == @rounds_in_all
  } else {
    expect ana_record() == before
  }
}

type Seat = Int where 0 <= it < 2

type Event =
  | round(Seat)
  | round_on_full_disk(Seat)
  | sign_in_afresh(Seat)
  | keep_copy
  | put_copy_back
  | add_blank_line
  | delete

test "whoever changes the record, a sitting saves just when it finds its own or none" (
  events: List<Event>,
) with scenarios {
  set_time_limit(120s)
  scenarios.run(main.main, autostart: false, () => {
    _ = play(sign_in, "\rs")
    var seats: List<Watched> = [Watched(), Watched()], kept = ana_record()
    for event in events.first_items(12) {
      match event {
        :round(seat) => seats[seat].play_round(true)
        :round_on_full_disk(seat) => seats[seat].play_round(false)
        :sign_in_afresh(seat) => {
          seats[seat].quit()
          seats[seat] = Watched()
        }
        :keep_copy => kept = ana_record()
        :put_copy_back => if kept is some(record) { write_file("records/ana.record", record) }
        :add_blank_line => if ana_record() is some(record) {
          write_file("records/ana.record", "{record}\n")
        }
        :delete => remove_file("records/ana.record")
      }
    }

    for edit watched in seats {
      watched.play_round(true)
      watched.quit()
    }
  })
}

test "of two sittings that end a round at once, one saves and the other is told" with scenarios {
  set_time_limit(120s)

  // With the same keys, they'd write the same bytes.
  (earlier, keys) = (each(0, 1), each("\rs", "\rh5"))
  scenarios.run(main.main, autostart: false, () => {
    if earlier > 0 { _ = play(sign_in, "\rs") }
    exit_codes = simulate(only: [], () => {
      processes = [Watched(), Watched()].map(watched => watched.sitting.process)
      processes[0].type_text("\rs\rsqy")
      processes[1].type_text("{keys}s\rsqy")
      processes.map(process => process.wait_for_exit(1h) else -1)
    })

    expect exit_codes.sorted() == [0, 1] and rounds_reported("ana") == earlier + 2
  })
}
