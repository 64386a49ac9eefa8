type Move = pan(Direction) | zoom_in(Split) | zoom_out

fn Line.make(edit self, move: Move) {
  match move {
    :pan(direction) => @pan(direction)
    :zoom_in(split) => @zoom_in(split)
    :zoom_out => @zoom_out()
  }
}

fn start_after(moves: [Move]) -> Text {
  var line = Line.new()
  for move in moves { line.make(move) }
  "{line.index}/{line.scale}"
}

test "panning stops at 0, and at the ends of a segment that was split" {
  expect start_after([:pan(:left)]) == "0/1"
  expect start_after([:pan(:right), :zoom_in(:two), :pan(:left)]) == "2/2"
  expect start_after([:zoom_in(:two), :pan(:right), :pan(:right)]) == "1/2"
}

test "the whole numbers go on past the first view" {
  var line = Line.new()
  for _ in 0..7 { line.pan(:right) }
  expect "{line.stretch().first}" == "5" and line.stretch().selected == 2
}

test "zooming stays exact far beyond 64 bits, and comes all the way back" {
  var line = Line.new()
  for _ in 0..200 {
    line.zoom_in(:ten)
    for _ in 0..3 { line.pan(:right) }
  }

  expect "{line.index}" == "3".repeat(200) and "{line.scale}" == "1" + "0".repeat(200)
  for _ in 0..201 { line.zoom_out() }
  expect line == Line.new()
}

// The model keeps a whole number and the part that's chosen at each split, like a decimal's digits.
test "the selected segment agrees with a list of digits" (moves: List<Move>) {
  var line = Line.new(), whole = 0, digits = List<(Int, Int)>()
  for move in moves {
    line.make(move)
    match move {
      :zoom_in(split) => digits.push((0, split.parts))
      :zoom_out => _ = digits.pop()
      :pan(direction) => {
        step = if direction is :left { -1 } else { 1 }
        if digits.pop() is some((digit, base)) {
          digits.push(((digit + step).clamp(0, base - 1), base))
        } else {
          whole = max(whole + step, 0)
        }
      }
    }

    var index = Integer.from_int(whole), scale = Integer.from_int(1)
    for (digit, base) in digits {
      index = index.mul_int(base).add_int(digit)
      scale = scale.mul_int(base)
    }

    expect line.index == index and line.scale == scale
  }
}
