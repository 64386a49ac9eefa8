// What the screen shows, and what each key does.
import extra/term_ui as ui
import ./chart
import ./line { Line }
import ./split { Split }

// Ten is on the 0 key, so typing "10" works too.
table key_for(split: Split) -> Char {
  :two   => '2'
  :three => '3'
  :five  => '5'
  :ten   => '0'
}

pub fn show(edit line: Line) {
  ui.canvas((edit frame) => chart.draw(edit frame, line, chart.Options {}))
  ui.label("Selected: {line.index}/{line.scale} to {line.index.add_int(1)}/{line.scale}")
  if ui.is_pressed(:left) { line.pan(:left) }
  if ui.is_pressed(:right) { line.pan(:right) }
  if ui.is_pressed(:up) { line.zoom_out() }
  for split in Split.all {
    if ui.is_pressed(:char(key_for(split))) { line.zoom_in(split) }
  }

  if ui.is_pressed(:char('q')) { ui.quit() }
}
