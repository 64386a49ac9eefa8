import ./reading { read_digits, read_figures }
import ./split { Split }

// Makes each split, selects that one of its parts, and returns the rows that are drawn.
fn drawn(path: [(Split, Int)], size: (Int, Int), options: Options) -> List<Text> {
  var line = Line.new(), frame = Frame.new(size)
  for (split, part) in path {
    line.zoom_in(split)
    for _ in 0..part { line.pan(:right) }
  }

  draw(edit frame, line, options)
  frame.text().lines().map(row => "{row.trim_end()}")
}

test "each view is joined to the segment that it enlarges" {
  expect drawn([(:two, 1), (:three, 0)], (50, 11), Options { marker: Fraction(7, 12) }) == [
    "     0       1       2       3       4       5",
    "     ╞════♦══╡───────┼───────┼───────┼───────┼",
    "     │       └───────────────────────────────┐",
    "     0                  1/2                  1",
    "     ┼───────────────────╞═══♦═══════════════╡",
    "     ┌───────────────────┘                   │",
    "     3            4            5             6",
    "     ─            ─            ─             ─",
    "     6            6            6             6",
    "     ╞══════♦═════╡────────────┼─────────────┼",
    "    1/2          2/3                         1",
  ]
}

test "a marker that's close to a tick isn't drawn on it" {
  expect drawn([(:two, 0)], (50, 5), Options { marker: Fraction(499, 1000) })[3].contains("♦╡")
  expect drawn([(:two, 0)], (50, 5), Options { marker: Fraction(501, 1000) })[3].contains("╡♦")
}

test "a marker that's out of view is at the end that leads to it" {
  expect drawn([(:two, 0)], (50, 5), Options { marker: Fraction(3, 2) })[3].ends_with("> ♦")
  expect drawn([(:two, 1), (:two, 0)], (50, 5), Options { marker: Fraction(1, 3) })[3]
    .starts_with(" ♦ <")
}

test "long labels keep their last digits" {
  rows = drawn(List.filled(30, (Split.ten, 3)), (80, 5), Options {})
  expect rows[0].contains("333…33 333…34") and rows[4].contains("0.3…33 0.3…34")
}

test "a decimal's label doesn't lose its point" {
  var line = Line.new(), frame = Frame.new((80, 5))
  for _ in 0..100 { line.pan(:right) }
  for _ in 0..3 { line.zoom_in(:ten) }
  draw(edit frame, line, Options {})
  expect not frame.text().contains("100…01")  // This would be 100.001.
}

type Part = Int where 0 <= it <= 9

test "any line can be drawn at any size" (
  path: List<(Split, Part)>,
  columns: u8,
  rows: u8,
  prefers_decimal: Bool,
) {
  steps = path.map(((split, part)) => (split, Int(part)))
  _ = drawn(steps, (columns, rows / 4), Options { marker: Fraction(1, 7), prefers_decimal })
}

test "the widest label on the last tick isn't cut off" {
  expect drawn(List.filled(40, (Split.two, 0)), (80, 5), Options {})[2].ends_with("1099…7776")
}

// Three splits are as many as leave room for every digit.
test "every label is the position of its tick" (path: [(Split, Part); 3], prefers_decimal: Bool) {
  var steps = List<(Split, Int)>(), index = 0, scale = 1
  for (split, part) in path {
    first = index * split.parts
    index = first + part % split.parts
    scale *= split.parts
    steps.push((split, part % split.parts))

    rows = drawn(steps, (80, 5), Options { prefers_decimal })
    expect rows[0].words().map(word => read_digits(word))
      == List.filled_by(split.parts + 1, n => first + n)
    expect rows[2].words().map(word => read_digits(word)) == List.filled(split.parts + 1, scale)

    // A second name is centered under its tick.
    names = (rows.get(4) else "").pad_end(80)
    for n in 0..=split.parts {
      column = margin + n * 70 / split.parts
      if names[column] == ' ' { continue }
      name = names[..column].cut_last(' ').1 else panic("the margin is blank")
      expect read_figures(name + names[column..].cut(' ').0).equals(first + n, scale)
    }
  }
}

// Whether the label is this number, with nothing but digits left out.
fn stands_for(label: Str, number: Str) -> Bool {
  (start, some(end)) = label.cut_text("…") else return label == number
  left_out = number.strip_prefix(start)?.strip_suffix(end) else return false
  left_out.parse_digits(10) is not none
}

test "a label leaves out only digits, however far along the line and in any width" (
  whole: u8,
  path: [(Split, Part); 8],
  only_tens: Bool,
  columns: u8,
) {
  var line = Line.new(), index = Int(whole), scale = 1
  for _ in 0..whole { line.pan(:right) }
  for (drawn_split, part) in path {
    split = if only_tens { Split.ten } else { drawn_split }
    line.zoom_in(split)
    for _ in 0..part % split.parts { line.pan(:right) }
    first = index * split.parts
    index = first + part % split.parts
    scale *= split.parts

    var frame = Frame.new((50 + Int(columns), 5))
    draw(edit frame, line, Options {})
    text = frame.text()
    rows = text.lines()
    ticks = List.filled_by(split.parts + 1, n => first + n)
    for n, tick in ticks {
      expect stands_for(rows[0].words().get(n) else "", "{tick}")
      expect stands_for(rows[2].words().get(n) else "", "{scale}")
    }

    places = "{scale}".size - 1
    for name in (rows.get(4) else "").words() {
      if scale == 10.pow(places) {
        expect ticks.any(
          tick => stands_for(name, "{tick / scale}.{(tick % scale).zero_pad(places)}")
        )
      } else {
        expect ticks.any(tick => read_figures(name).equals(tick, scale))
      }
    }
  }
}
