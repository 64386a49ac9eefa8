// The targets that `--seed` and `--first` give, and the rounds that are played on them.
import server/scenarios { run_command }
import /src/main
import /src/reading { between }
import /src/screen { goal, top_row }
import ./helpers { Sitting, changes_to_disk, play, refusal, right_arrow }

const perfect_find = "Found it by a shortest route. Perfect!"

test "sittings with no seed don't all start on the same target" with scenarios {
  scenarios.run(main.main, autostart: false, () => {
    var targets = Set<Text>()
    for _ in 0..30 {
      var sitting = Sitting(arguments: "")
      targets.add(between(sitting.press("\r"), "Find ", " ("))
      _ = sitting.press("qy")
    }

    expect targets.size > 1
  })
}

test "a seed chooses a returning learner's targets" with scenarios {
  scenarios.run(main.main, autostart: false, () => {
    _ = play("--learner ana --seed 3", "\r5")
    var targets = Set<Text>()
    for seed in 1..=6 {
      screens = List.filled_by(2, _ => {
        var sitting = Sitting("--learner ana --seed {seed}")
        screen = sitting.press("\r")
        _ = sitting.press("qy")
        screen
      })

      expect screens[0] == screens[1]
      targets.add(screens[0])
    }

    expect targets.size > 1
  })
}

test "a seed repeats the targets after the teacher's" with scenarios {
  scenarios.run(main.main, autostart: false, () => {
    goals = [3, 3, 4].map(seed => {
      var sitting = Sitting("--first 7/12 --seed {seed}")
      ["\r", "s\r", "s\r", "s\r", "s\r", "s\r"].map(keys => goal(sitting.press(keys)))
    })

    expect goals.all(six => six[0] == "Find 7/12 (seven twelfths).")
    expect goals[0] == goals[1] and goals[0] != goals[2]

    var plain = Sitting("--seed 3")
    expect plain.press("\r").contains("Find 3/5") and plain.press("5\r").contains("Find 3/4")
  })
}

test "the example in README.md runs as shown" with scenarios {
  scenarios.run(main.main, autostart: false, () => {
    var sitting = Sitting("--first 7/12")
    expect goal(sitting.press("\r")) == "Find 7/12 (seven twelfths)."
    message = sitting.press("2{right_arrow}23").lines()[18..22].map(row => "{row.trim()}")
    expect message == [
      perfect_find,
      "Your route: 3 splits (2, 2, 3).",
      "Shortest:   3 splits (2, 2, 3), because 2 × 2 × 3 = 12.",
      "Same point: 7/12 = 0.58333... (the 3 repeats forever)",
    ]
    expect sitting.quit("") == ["Rounds played: 1. Perfect rounds: 1."]
  })
}

test "a perfect round on the teacher's fraction leads to lesson 2, and makes no file"
    with scenarios {
  scenarios.run(main.main, autostart: false, () => {
    before = changes_to_disk()
    var sitting = Sitting("--first 7/12")
    first = sitting.press("\r")
    expect top_row(first).contains("Round 1  ") and goal(first) == "Find 7/12 (seven twelfths)."
    verdict = sitting.press("2{right_arrow}23")
    expect verdict.contains(perfect_find) and verdict.contains("Shortest:   3 splits")
    second = sitting.press("\r")
    expect top_row(second).ends_with("Round 2   Perfect rounds: 1")
    expect between(second, "/", " (") is "4" | "6" | "10"
    expect sitting.quit("") == ["Rounds played: 1. Perfect rounds: 1."]
    expect changes_to_disk() == before
  })
}

test "trouble with the teacher's fraction is practiced, and lesson 1 is still to come"
    with scenarios {
  scenarios.run(main.main, autostart: false, () => {
    var sitting = Sitting("--first 7/12")
    expect sitting.press("\rs").contains("Here it is.")
    second = sitting.press("\r")
    expect top_row(second).contains("Round 2 (practice again)")
    expect between(second, "Find ", " (") is "1/12" | "5/12" | "11/12"
    third = sitting.press("s\r")
    expect top_row(third).ends_with("Round 3   Perfect rounds: 0")
    expect between(third, "/", " (") is "2" | "3" | "5"
    expect sitting.quit("")
      == ["Rounds played: 2. Perfect rounds: 0. Denominators to practice: 12."]
  })
}

test "the teacher's fraction is shown as written, and practiced in lowest terms" with scenarios {
  typed = each("6/8", "06/008")
  scenarios.run(main.main, autostart: false, () => {
    var sitting = Sitting("--first {typed}")
    expect goal(sitting.press("\r")) == "Find 6/8 (six eighths)."
    verdict = sitting.press("2{right_arrow}2")
    expect verdict.contains(perfect_find) and verdict.contains("Same point: 6/8 = 3/4 = 0.75")
    _ = sitting.quit("")
    expect play("--first {typed}", "\rs")
      == ["Rounds played: 1. Perfect rounds: 0. Denominators to practice: 4."]
  })
}

test "a teacher can set the smallest denominator, and the largest" with scenarios {
  (typed, words, keys) = each(
    ("1/2", "one half", "2"),
    ("99/100", "ninety-nine hundredths", "0{right_arrow.repeat(9)}0"),
  )
  scenarios.run(main.main, autostart: false, () => {
    var sitting = Sitting("--first {typed}")
    expect goal(sitting.press("\r")) == "Find {typed} ({words})."
    expect sitting.press(keys).contains(perfect_find)
  })
}

test "a denominator that no lesson has is practiced too" with scenarios {
  scenarios.run(main.main, autostart: false, () => {
    var sitting = Sitting("--first 5/64")
    expect goal(sitting.press("\r")) == "Find 5/64 (five sixty-fourths)."
    expect sitting.press("s").contains("Shortest:   6 splits")
    second = sitting.press("\r")
    expect top_row(second).contains("Round 2 (practice again)")
    expect between(second, "/", " (") == "64" and not second.contains("Find 5/64")
  })
}

test "a teacher's fraction that's out of reach is asked about, and x wins" with scenarios {
  scenarios.run(main.main, autostart: false, () => {
    var spotter = Sitting("--first 1/7"), quitter = Sitting("--first 2/14")
    expect goal(spotter.press("\r")) == "Can you reach 1/7 (one seventh)?"
    expect spotter.press("x").contains("Right! No tick can ever land on 1/7")
    expect between(spotter.press("\r"), "/", " (") is "4" | "6" | "10"
    expect spotter.quit("") == ["Rounds played: 1. Perfect rounds: 1."]

    practice = quitter.press("\rs\r")
    expect top_row(practice).contains("Round 2 (practice again)")
    expect goal(practice).starts_with("Can you reach ") and between(practice, "/", " (") == "7"
    expect quitter.quit("") == ["Rounds played: 1. Perfect rounds: 0. Denominators to practice: 7."]
  })
}

test "a right call says whether it had help, as the score does" with scenarios {
  scenarios.run(main.main, autostart: false, () => {
    var helped = Sitting("--first 1/7"), explorer = Sitting("--first 1/7")
    expect helped.press("\rhx")
      .contains("Right, with some help. No tick can ever land on 1/7 with these splits.")
    expect helped.quit("") == ["Rounds played: 1. Perfect rounds: 0. Denominators to practice: 7."]
    expect explorer.press("\r2x").contains("Right! No tick can ever land on 1/7 with these splits.")
    expect explorer.quit("") == ["Rounds played: 1. Perfect rounds: 1."]
  })
}

test "a bad first target is refused, and so is one with a learner or the report" with scenarios {
  scenarios.run(main.main, autostart: false, () => {
    before = changes_to_disk()
    for typed in [
      "0/5", "5/5", "8/5", "1/0", "1/120", "0.75", "3", "+1/2", "-1/2", "1 / 2", "1/2/3",
      "1/100000000000000000000000", "",
    ] {
      expect refusal("--first '{typed}'", 2).contains("must be a fraction such as 7/12")
    }

    for option in ["--learner ana", "--report"] {
      expect refusal("--first 7/12 {option}", 2).contains("--first takes no --learner or --report")
    }

    expect changes_to_disk() == before
  })
}

test "the help lists --first" with scenarios {
  scenarios.run(main.main, autostart: false, () => {
    help = run_command("--help")
    expect help.exit_code == 0 and help.stdout.contains("--first FRACTION")
  })
}
