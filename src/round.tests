import ./puzzle { Kind }

// Starts a round and makes some moves: a digit splits, with 0 for ten, < and > pan, and ^ zooms
// out.
pub fn played(kind: Kind, numerator: Int, denominator: Int, moves: Str) -> Round {
  var round = Round(Puzzle.of(kind, Fraction(numerator, denominator)) else panic("it's unfair"))
  for move in moves.chars {
    match move {
      '<' => round.pan(:left)
      '>' => round.pan(:right)
      '^' => round.zoom_out()
      '2' => round.zoom_in(:two)
      '3' => round.zoom_in(:three)
      '5' => round.zoom_in(:five)
      '0' => round.zoom_in(:ten)
      'h' => round.take_hint()
      'x' => round.call_unreachable()
      's' => round.give_up()
      else => panic("there's no such move")
    }
  }

  round
}

test "any order of the right splits is a perfect find" {
  expect played(:simple, 7, 12, each("2>23", "3>2>2", "2>32")).is_perfect()
}

test "the right splits in the wrong segment find nothing" {
  expect played(:simple, 7, 12, "223").outcome is none
}

test "a split that's taken back still counts" {
  round = played(:simple, 7, 12, "5^2>23")
  expect round.outcome == :found and round.splits_made == 4 and not round.is_perfect()
}

test "a split that isn't on offer does nothing" {
  expect played(:spot_decimal, 1, 3, "3") == played(:spot_decimal, 1, 3, "")
}

test "a right call wins, however much was explored first" {
  round = played(:spot_decimal, 1, 3, "0>>>0>>>0x")
  expect round.outcome == :spotted and round.is_perfect()
}

test "after a wrong call or a hint the hunt goes on, but isn't perfect" {
  round = played(:spot_any, 21, 28, each("x2>2", "h2>2"))
  expect round.outcome == :found and not round.is_perfect()
}

test "giving up shows a tick on the target" {
  round = played(:mixed, 31, 12, "55s")
  expect round.outcome == :shown and round.place() is :on_tick(_) and not round.is_perfect()
}

test "a round that's over stays as it ended" {
  ending = each("2", "s")
  expect played(:simple, 1, 2, "{ending}>3^^hxs") == played(:simple, 1, 2, ending)
}

test "giving up on a target that's out of reach shows its first decimal places" {
  line = played(:spot_any, 1, 7, "2s").line
  expect "{line.index}/{line.scale}" == "142/1000"
}
