// The notices in a window that's too small, and as it's resized.
import extra/tui
import server/scenarios { write_file }
import /src/main
import /src/screen { enlarge_request, quit_question, top_row, unsaved_warning, unwrapped }
import ./helpers { Sitting, record_changed, sign_in }

test "the request to enlarge comes and goes with the size, and the keys still work" with scenarios {
  scenarios.run(main.main, autostart: false, () => {
    var sitting = Sitting(rows: 16)
    expect top_row(sitting.screen()) == enlarge_request
    found = sitting.press("\r5")
    expect found.contains("Perfect!") and top_row(found) == enlarge_request
    for (columns, rows) in [(79, 24), (80, 23)] {
      enlarged = sitting.resize(80, 24)
      expect top_row(enlarged).contains("Perfect rounds: 1")
        and not enlarged.contains(enlarge_request)
      expect top_row(sitting.resize(columns, rows)) == enlarge_request
    }
  })
}

test "the question shows whole with the request at 40 by 10, and outlasts a resize" with scenarios {
  scenarios.run(main.main, autostart: false, () => {
    var sitting = Sitting(columns: 40, rows: 10)
    screen = sitting.press("\rq")
    expect top_row(screen) == enlarge_request and unwrapped(screen).contains(quit_question)
    expect sitting.resize(80, 24).contains(quit_question)
    _ = sitting.press("y")
    expect sitting.process.exit_code() == 0
  })
}

test "in a small window, the instructions say that progress isn't being saved" with scenarios {
  (columns, rows): (tui.Dimension, tui.Dimension) = each((80, 23), (79, 24), (40, 10))
  scenarios.run(main.main, autostart: false, () => {
    var sitting = Sitting(sign_in, columns, rows)
    _ = sitting.press("\r")
    write_file("records/ana.record", "x")
    instructions = sitting.press("s?")
    expect top_row(instructions) == enlarge_request and instructions.contains(unsaved_warning)
    asked = sitting.press("q")
    expect top_row(asked) == enlarge_request and asked.contains(unsaved_warning)
    expect unwrapped(asked).contains(quit_question)
    _ = sitting.press("y")
    expect sitting.process.exit_code() == 1 and sitting.process.stderr() == record_changed
  })
}
