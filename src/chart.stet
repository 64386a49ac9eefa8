// Draws the number line, below as many of the wider views that led to it as there's room for.
import extra/tui { Frame, Style }
import ./fraction { Fraction }
import ./line { Line, Stretch }
import ./place
import ./tick { Tick, shorten }

// The columns on each side of the line, which the labels of its end ticks reach into.
const margin = 5
const max_label_width = 2 * margin - 1

// Ten parts need room for a marker between each pair of ticks, and for a short label on each.
const min_line_width = 40

// A wider view has its labels, its line and a funnel. The current one has a stacked fraction, its
// line and a second name for each tick.
const wider_view_rows = 3
const current_view_rows = 5

const plain = Style {}
const faint = Style { dim: true }
const selected = Style { color: :cyan, bold: true }
const marked = Style { color: :yellow, bold: true }
const landed = Style { color: :green, bold: true, reverse: true }

pub data Options {
  marker: Fraction? = none,  // A number to point out.
  prefers_decimal: Bool = false,
  shows_selection: Bool = true,
}

// A stretch that's spread over `width` columns.
data Ruler { stretch: Stretch, width: Int }

fn Ruler.column(self, n: Int) -> Int { margin + n * @width / @stretch.parts }

fn Ruler.label_width(self) -> Int { min(@width / @stretch.parts - 1, max_label_width) }

pub fn draw(edit frame: Frame, line: Line, options: Options) {
  width = max(frame.columns - 2 * margin, min_line_width) / 10 * 10
  room = max(frame.rows - current_view_rows, 0) / wider_view_rows
  wider_count = min(line.splits.size, room)

  var wider = copy line
  for level in reverse 0..wider_count {
    wider.zoom_out()
    draw_wider_view(
      edit frame,
      level * wider_view_rows,
      Ruler { stretch: wider.stretch(), width },
      options,
    )
  }

  draw_current_view(
    edit frame,
    wider_count * wider_view_rows,
    Ruler { stretch: line.stretch(), width },
    options,
  )
}

fn draw_wider_view(edit frame: Frame, top: Int, ruler: Ruler, options: Options) {
  for n in 0..=ruler.stretch.parts {
    if short_name(Tick(ruler.stretch, n), ruler.label_width(), options) is some(name) {
      put_centered(edit frame, ruler.column(n), top, name, faint)
    }
  }

  draw_line(edit frame, top + 1, ruler, faint)
  draw_selection(edit frame, top + 1, ruler, plain)
  draw_marker(edit frame, top + 1, ruler, options.marker)
  draw_funnel(edit frame, top + 2, ruler)
}

fn draw_current_view(edit frame: Frame, top: Int, ruler: Ruler, options: Options) {
  stretch = ruler.stretch
  width = ruler.label_width()
  target_place = options.marker.map(number => place.locate(stretch, number))
  for n in 0..=stretch.parts {
    tick = Tick(stretch, n)
    column = ruler.column(n)
    is_selected = options.shows_selection and stretch.selected <= n <= stretch.selected + 1
    style = if target_place is some(:on_tick(at)) and at == n {
      landed
    } else if is_selected {
      selected
    } else {
      plain
    }

    numerator = shorten(tick.numerator, width)
    if tick.denominator == "1" {
      put_centered(edit frame, column, top + 2, numerator, style)
      continue
    }

    denominator = shorten(tick.denominator, width)
    bar = "─".repeat(max(numerator.char_count(), denominator.char_count()))
    for row, text in [numerator, bar, denominator] {
      put_centered(edit frame, column, top + row, text, style)
    }

    if short_name(tick, width, options) is some(name) and name != tick.as_counted(width) {
      put_centered(edit frame, column, top + 4, name, style)
    }
  }

  draw_line(edit frame, top + 3, ruler, plain)
  if options.shows_selection { draw_selection(edit frame, top + 3, ruler, selected) }
  draw_marker(edit frame, top + 3, ruler, options.marker)
}

// Returns a name for the tick that fits on one row, if it has one.
fn short_name(tick: Tick, width: Int, options: Options) -> Text? {
  if tick.in_decimal_places() is some(digits) {
    shortened = shorten(digits, width)
    return if shortened.contains(".") { shortened } else { none }
  }

  name = try tick.simplified(options.prefers_decimal)
  if name.size <= width { name } else { none }
}

fn draw_line(edit frame: Frame, row: Int, ruler: Ruler, style: Style) {
  frame.put(margin, row, "─".repeat(ruler.width), style)
  for n in 0..=ruler.stretch.parts { frame.put(ruler.column(n), row, "┼", style) }
}

// The selection is a double line, so that it shows without color too.
fn draw_selection(edit frame: Frame, row: Int, ruler: Ruler, style: Style) {
  start = ruler.column(ruler.stretch.selected)
  end = ruler.column(ruler.stretch.selected + 1)
  frame.put(start, row, "╞{"═".repeat(end - start - 1)}╡", style)
}

fn draw_marker(edit frame: Frame, row: Int, ruler: Ruler, marker: Fraction?) {
  number = marker else return
  match place.locate(ruler.stretch, number) {
    :off_left => frame.put(margin - 4, row, "♦ <", marked)
    :off_right => frame.put(margin + ruler.width + 2, row, "> ♦", marked)
    :on_tick(n) => frame.put(ruler.column(n), row, "♦", landed)
    :inside(n) => {
      // However close it is to a tick, it mustn't look as if it's on one.
      along = place.offset(ruler.stretch, number)
      between = ruler.column(n + 1) - ruler.column(n) - 1
      frame.put(
        ruler.column(n) + 1 + between * along.numerator / along.denominator,
        row,
        "♦",
        marked,
      )
    }
  }
}

// Joins the ends of the selected segment to the ends of the line below.
fn draw_funnel(edit frame: Frame, row: Int, ruler: Ruler) {
  start = ruler.column(ruler.stretch.selected)
  end = ruler.column(ruler.stretch.selected + 1)
  right = margin + ruler.width
  frame.put(
    margin,
    row,
    if start == margin { "│" } else { "┌{"─".repeat(start - margin - 1)}┘" },
    faint,
  )
  frame.put(end, row, if end == right { "│" } else { "└{"─".repeat(right - end - 1)}┐" }, faint)
}

fn put_centered(edit frame: Frame, column: Int, row: Int, text: Str, style: Style) {
  frame.put(column - text.char_count() / 2, row, text, style)
}
