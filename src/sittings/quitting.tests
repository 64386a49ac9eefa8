// Ending a sitting, and backing out of that.
import server/scenarios
import /src/main
import /src/screen { quit_question }
import ./helpers { Sitting }

test "q asks first, and y then quits with the summary" with scenarios {
  scenarios.run(main.main, autostart: false, () => {
    var sitting = Sitting()
    expect sitting.press("\r5q").contains(quit_question) and sitting.process.exit_code() is none
    expect sitting.press("y").trim() == "Rounds played: 1. Perfect rounds: 1."
    expect sitting.process.exit_code() == 0
  })
}

test "the key that takes the question away makes no split, and y then does nothing" with scenarios {
  scenarios.run(main.main, autostart: false, () => {
    var sitting = Sitting()
    screen = sitting.press("\rq2")
    expect not screen.contains("Quit?")
    expect screen.contains("Selected: 0 to 1") and screen.contains("Splits: 0")
    expect sitting.press("y") == screen
    expect sitting.press("5").contains("Found it by a shortest route. Perfect!")
  })
}

test "Enter or a second q goes back to the verdict" with scenarios {
  scenarios.run(main.main, autostart: false, () => {
    var sitting = Sitting()
    verdict = sitting.press("\r5")
    expect verdict.contains("Round 1") and verdict.contains("Perfect!")
    expect sitting.press("q\r") == verdict
    expect sitting.press("qq") == verdict
    next = sitting.press("\r")
    expect next.contains("Round 2") and next.contains("Find 3/4")
  })
}

test "a hint outlasts the question, and Q and Y quit from the instructions" with scenarios {
  scenarios.run(main.main, autostart: false, () => {
    var sitting = Sitting()
    hinted = sitting.press("\rh")
    expect hinted.contains("of the way along")
    expect sitting.press("qz") == hinted
    expect sitting.press("?QY").trim() == "Rounds played: 0. Perfect rounds: 0."
    expect sitting.process.exit_code() == 0
  })
}

test "Ctrl-D, Ctrl-L, Ctrl-Z and Ctrl-\\ only take the question away" with scenarios {
  scenarios.run(main.main, autostart: false, () => {
    var sitting = Sitting()
    screen = sitting.press("\r")
    for key in "\x04\x0c\x1a\x1c".chars { expect sitting.press("q{key}") == screen }
    expect sitting.press("5").contains("Perfect!")
  })
}

test "Ctrl-C leaves the summary on the terminal, without a round in progress" with scenarios {
  keys = each("", "q", "?", "\r2")
  scenarios.run(main.main, autostart: false, () => {
    var sitting = Sitting()
    expect sitting.press("\rs{keys}\x03").trim()
      == "Rounds played: 1. Perfect rounds: 0. Denominators to practice: 5."
    expect sitting.process.exit_code() == 130
  })
}
