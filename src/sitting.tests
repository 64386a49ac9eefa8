// Whole sittings of the real main on a simulated machine, reading the screen between keys.
import tasks
import extra/tui
import server/scenarios { HostProcess, start_command }
import ./main
import ./reading { between }

// The program on a terminal of its own.
type Sitting { process: HostProcess, pane: tui.Pane, bytes_shown: Size = 0 }

// With this seed, the first target is 3/5.
fn Sitting.new(
  arguments: Str = "--seed 3",
  columns: tui.Dimension = 80,
  rows: tui.Dimension = 24,
) -> Sitting {
  var sitting = Sitting {
    process: start_command(arguments, has_terminal: true),
    pane: tui.Pane.new(columns, rows, 0),
  }

  _ = sitting.resize(columns, rows)
  sitting
}

// Lets the program catch up, and returns what the terminal then shows.
fn Sitting.screen(edit self) -> Text {
  _ = tasks.sleep(1s)
  output = @process.terminal_output()
  _ = @pane.push(output.bytes[@bytes_shown..])
  @bytes_shown = output.size
  @pane.frame(0).text()
}

fn Sitting.press(edit self, keys: Str) -> Text {
  @process.type_text(keys)
  @screen()
}

fn Sitting.resize(edit self, columns: tui.Dimension, rows: tui.Dimension) -> Text {
  @pane.resize(columns, rows)
  @process.resize(columns, rows)
  @screen()
}

const warning = "Enlarge the window to 80 by 24."
const question = "Quit? Press y to quit, or any other key to keep playing."

test "q asks first, and y then quits with the summary" with scenarios {
  scenarios.run(main.main, autostart: false, () => {
    var sitting = Sitting()
    expect sitting.press("\r5q").contains(question) and sitting.process.exit_code() is none
    expect sitting.press("y").trim() == "Rounds played: 1. Perfect rounds: 1."
    expect sitting.process.exit_code() == 0
  })
}

test "the key that takes the question away makes no split, and y then does nothing" with scenarios {
  scenarios.run(main.main, autostart: false, () => {
    var sitting = Sitting()
    screen = sitting.press("\rq2")
    expect not screen.contains("Quit?")
    expect screen.contains("Selected: 0 to 1") and screen.contains("Splits: 0")
    expect sitting.press("y") == screen
    expect sitting.press("5").contains("Found it by a shortest route. Perfect!")
  })
}

test "Enter or a second q goes back to the verdict" with scenarios {
  scenarios.run(main.main, autostart: false, () => {
    var sitting = Sitting()
    verdict = sitting.press("\r5")
    expect verdict.contains("Round 1") and verdict.contains("Perfect!")
    expect sitting.press("q\r") == verdict
    expect sitting.press("qq") == verdict
    next = sitting.press("\r")
    expect next.contains("Round 2") and next.contains("Find 3/4")
  })
}

test "a hint outlasts the question, and Q and Y quit from the instructions" with scenarios {
  scenarios.run(main.main, autostart: false, () => {
    var sitting = Sitting()
    hinted = sitting.press("\rh")
    expect hinted.contains("of the way along")
    expect sitting.press("qz") == hinted
    expect sitting.press("?QY").trim() == "Rounds played: 0. Perfect rounds: 0."
    expect sitting.process.exit_code() == 0
  })
}

test "Ctrl-D, Ctrl-L, Ctrl-Z and Ctrl-\\ only take the question away" with scenarios {
  scenarios.run(main.main, autostart: false, () => {
    var sitting = Sitting()
    screen = sitting.press("\r")
    for key in "\x04\x0c\x1a\x1c".chars { expect sitting.press("q{key}") == screen }
    expect sitting.press("5").contains("Perfect!")
  })
}

test "Ctrl-C leaves the summary on the terminal, without a round in progress" with scenarios {
  keys = each("", "q", "?", "\r2")
  scenarios.run(main.main, autostart: false, () => {
    var sitting = Sitting()
    expect sitting.press("\rs{keys}\x03").trim()
      == "Rounds played: 1. Perfect rounds: 0. Denominators to practice: 5."
    expect sitting.process.exit_code() == 130
  })
}

fn top_row(screen: Str) -> Text { screen.lines()[0].trim() }

test "the warning comes and goes as the window is resized, and the keys still work" with scenarios {
  scenarios.run(main.main, autostart: false, () => {
    var sitting = Sitting(rows: 16)
    expect top_row(sitting.screen()) == warning
    found = sitting.press("\r5")
    expect found.contains("Perfect!") and top_row(found) == warning
    for (columns, rows) in [(79, 24), (80, 23)] {
      enlarged = sitting.resize(80, 24)
      expect top_row(enlarged).contains("Perfect rounds: 1") and not enlarged.contains(warning)
      expect top_row(sitting.resize(columns, rows)) == warning
    }
  })
}

test "the question shows whole with the warning at 40 by 10, and outlasts a resize" with scenarios {
  scenarios.run(main.main, autostart: false, () => {
    var sitting = Sitting(columns: 40, rows: 10)
    screen = sitting.press("\rq")
    expect top_row(screen) == warning and screen.words().list().join(" ").contains(question)
    expect sitting.resize(80, 24).contains(question)
    _ = sitting.press("y")
    expect sitting.process.exit_code() == 0
  })
}

test "sittings with no seed don't all start on the same target" with scenarios {
  scenarios.run(main.main, autostart: false, () => {
    var targets = Set<Text>()
    for _ in 0..30 {
      var sitting = Sitting(arguments: "")
      targets.add(between(sitting.press("\r"), "Find ", " ("))
      _ = sitting.press("qy")
    }

    expect targets.size > 1
  })
}
