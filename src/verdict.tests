import ./coach { all_puzzles }
import ./puzzle { Kind }
import ./reading { between, read_digits, read_figures }
import ./round { played }

fn told(kind: Kind, numerator: Int, denominator: Int, moves: Str) -> List<Text> {
  verdict = Verdict.of(played(kind, numerator, denominator, moves)) else return []
  var lines = copy verdict.details
  lines.insert(0, verdict.headline)
  lines
}

test "a find is compared with the shortest route" {
  expect told(:simple, 7, 12, "2>2").is_empty()
  expect told(:simple, 7, 12, "3>2>2") == [
    "Found it by a shortest route. Perfect!",
    "Your route: 3 splits (3, 2, 2).",
    "Shortest:   3 splits (2, 2, 3), because 2 × 2 × 3 = 12.",
    "Same point: 7/12 = 0.58333... (the 3 repeats forever)",
  ]
}

test "a longer route is counted in full, and gives the target another name" {
  expect told(:decimal, 75, 100, "5^3^2>0") == [
    "Found it, in 2 splits more than it needs.",
    "Your route: 4 splits (2, 10, and 2 taken back).",
    "Shortest:   2 splits (2, 2), because 2 × 2 = 4.",
    "Same point: 0.75 = 75/100 = 15/20 = 3/4",
  ]
}

test "a long route is cut short, and the name that it gives is left out past six digits" {
  expect told(:simple, 1, 2, "5>>".repeat(7) + "2") == [
    "Found it, in 7 splits more than it needs.",
    "Your route: 8 splits (5, 5, 5, 5, 5, 5, ...).",
    "Shortest:   1 split (2).",
    "Same point: 1/2 = 78125/156250 = 0.5",
  ]
  expect told(:simple, 1, 2, "5>>".repeat(9) + "2").last() == "Same point: 1/2 = 0.5"
}

test "giving up shows the route" {
  expect told(:spot_decimal, 3, 8, "s") == [
    "Here it is.",
    "Shortest:   3 splits (10, 10, 10), because 8 goes into 1000.",
    "Same point: 3/8 = 375/1000 = 0.375",
  ]
}

test "a target that's out of reach is explained by the factor that's missing" {
  lines = told(:spot_decimal, 5, 12, "x")
  expect lines[0] == "Right! No tick can ever land on 5/12 with these splits."
  expect lines[1].contains("never gives a multiple of 3") and lines[2].contains("0.41666...")
  expect told(:spot_any, 5, 21, "s")[1].contains("never gives a multiple of 7")
}

test "a find after a hint or a wrong call isn't called perfect" {
  expect told(:spot_any, 21, 28, each("h2>2", "x2>2"))[0]
    == "Found it by a shortest route, with some help."
}

test "a right call after a hint says that it had help, and the rest is the same" {
  kind = each(Kind.spot_any, Kind.spot_decimal)
  (helped, alone) = (told(kind, 1, 7, "hx"), told(kind, 1, 7, "x"))
  expect helped[0] == "Right, with some help. No tick can ever land on 1/7 with these splits."
  expect helped[1..] == alone[1..]
}

test "one spare split isn't called perfect" {
  expect told(:simple, 1, 2, "3>2")[0] == "Found it, in 1 split more than it needs."
}

test "spare splits are counted in full, with help or without" {
  spare = each(1..=4)
  headline = told(:simple, 1, 2, each("", "h") + "3^".repeat(spare) + "2")[0]
  expect read_digits(between(headline, "Found it, in ", " split")) == spare
}

test "giving up on a target that's out of reach isn't called right" {
  expect told(:spot_any, 1, 7, each("s", "hs"))[0]
    == "No tick can ever land on 1/7 with these splits."
}

test "a repeating block is written out if there's room, and otherwise its length is given" {
  expect told(:spot_any, 1, 23, "x")[2]
    == "Same point: 1/23 = 0.04347826086956521739130434782608695652173913... (the 0434782608695652173913 repeats forever)"
  expect told(:spot_any, 1, 97, "x")[2]
    == "Same point: 1/97 = 0.0103092783505154639175... (a block of 96 digits repeats forever)"
}

// Returns how many steps of long division bring a remainder back, once it's well under way.
fn block_length(top: Int, bottom: Int) -> Int {
  var start = top
  for _ in 0..bottom { start = start * 10 % bottom }
  var left = start
  for steps in 1..bottom {
    left = left * 10 % bottom
    if left == start { return steps }
  }

  panic("there are only so many remainders")
}

// Returns the whole part and the first places, by long division.
fn divided_out(top: Int, bottom: Int, places: Int) -> Text {
  var digits = "{top / bottom}.", left = top % bottom
  for _ in 0..places {
    digits.add_int(left * 10 / bottom)
    left = left * 10 % bottom
  }

  digits
}

test "every form that's called the same point is the target, in every puzzle" {
  for puzzle in all_puzzles() {
    (top, bottom) = (puzzle.target.numerator, puzzle.target.denominator)
    row = told(puzzle.kind, top, bottom, "s").last() else panic("the round is over")
    for form in row.trim_prefix("Same point: ").cut_text(" (").0.split_text(" = ") {
      if form.strip_suffix("...") is some(start) {
        length = block_length(top, bottom)
        digits = if length > 22 {
          expect row.ends_with("... (a block of {length} digits repeats forever)")
          "{start}"
        } else {
          start + between(row, "(the ", " repeats forever)").repeat(bottom)
        }

        expect digits == divided_out(top, bottom, digits.size - "{top / bottom}.".size)
      } else {
        expect read_figures(form).equals(top, bottom)
      }
    }
  }
}

test "the reason that's given for each answer is true, in every puzzle" {
  for puzzle in all_puzzles() {
    (top, bottom) = (puzzle.target.numerator, puzzle.target.denominator)
    needed = bottom / top.gcd(bottom)
    reason = told(puzzle.kind, top, bottom, "s")[1]
    if puzzle.shortest is none {
      factor = read_digits(between(reason, "a multiple of ", "."))
      made_of = if puzzle.kind == :spot_decimal { 10 } else { 30 }
      expect factor > 1 and needed % factor == 0 and factor.gcd(made_of) == 1
      expect reason.contains("2s, 3s and 5s") == (made_of == 30)
      continue
    }

    steps = between(reason, "(", ")").split_text(", ").map(parts => "{parts}")
    var scale = 1
    for parts in steps { scale *= read_digits(parts) }
    expect scale % needed == 0 and read_digits(between(reason, ":   ", " ")) == steps.size
    expect reason.ends_with(
      if scale > needed {
        "because {needed} goes into {scale}."
      } else if steps.size > 1 {
        "because {steps.join(" × ")} = {needed}."
      } else {
        "({needed})."
      }
    )
  }
}
