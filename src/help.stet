// The page that opens the game, and that ? brings back.
import extra/term_ui as ui
import extra/tui { Style }

const keys: List<(Text, Text)> = [
  ("← →", "Select a segment of the line."),
  ("2 3 5", "Split that segment into 2, 3 or 5 equal parts, and zoom in."),
  ("0", "Split it into 10 parts."),
  ("↑", "Zoom back out. The split that you take back still counts."),
  ("x", "Say that no tick can ever land on the target, if the round asks."),
  ("h", "Get a hint."),
  ("s", "Give up this round, and be shown the answer."),
  ("?", "See this page again."),
  ("q", "Quit."),
]

const key_width = 8

pub fn draw(greeting: Text?) {
  ui.column(height: :fill, gap: 1, padding: (2, 1), () => {
    // The page fills all 24 rows, so the greeting shares one with the title.
    ui.row(() => {
      ui.label("Number Line Expedition", style: Style { color: :yellow, bold: true })
      ui.spacer()
      if greeting is some(words) { ui.label(words, style: Style { bold: true }) }
    })

    ui.text(
      "Each round gives you a number to find. Split the line into smaller and smaller parts, until a tick lands exactly on it. Try to use as few splits as you can."
    )
    ui.text(
      "For example, to find 5/6: split 0 to 1 into 2, move right, and split that half into 3."
    )
    ui.column(
      () => for (key, meaning) in keys {
        ui.row(() => {
          ui.label(key, style: Style { color: :cyan, bold: true }, width: :fixed(key_width))
          ui.text(meaning, width: :fill)
        })
      }
    )
    ui.text("There's no clock. Numbers that give you trouble come back for more practice.")
    ui.label("Press Enter to play.", style: Style { bold: true })
  })
}
