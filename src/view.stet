// What the screen shows, and what each key does.
import extra/term_ui as ui
import extra/tui { Style }
import ./advice
import ./app { App }
import ./chart
import ./game { Action, Game }
import ./help
import ./learner { Learner }
import ./records
import ./round { Round }
import ./split { Split }
import ./tick { Tick }
import ./verdict { Verdict }

// The smallest window that the screens are laid out for.
const min_columns = 80
const min_rows = 24

// The message keeps its rows when it's short, so that the line doesn't jump.
const message_rows = 5

// The widest that a numerator or a denominator is written in the row below the line.
const status_digits = 12

const faint = Style { dim: true }

// Reversed, so that it stands out without color too.
const urgent = Style { color: :yellow, bold: true, reverse: true }

pub fn show(edit app: App) {
  // It quits only from the question, and no answer to the question changes the game.
  claim if not old app.asks_to_quit { ui.quit never called }
  claim if old app.asks_to_quit {
    identical(app.game, old app.game) and app.shows_help == old app.shows_help
  }

  // A round that ends is saved, or else marked for the warning. Only this learner's record is
  // saved.
  claim app.learner?.name == (old app.learner)?.name
  claim before records.save(name, _, _) { name == (old app.learner)?.name }
  claim if app.game.progress == old app.game.progress {
    records.save never called and app.learner == old app.learner
  } else if app.learner is some(learner) {
    learner.has_unsaved_rounds
      != any records.save(_, saved, _) returned _ { saved == app.game.progress }
  }

  ui.with_size((columns, rows) => draw_screen(app, columns, rows))
  if app.asks_to_quit { return take_answer(edit app.asks_to_quit) }

  if app.shows_help {
    if is_going_on() or is_typed('?') or ui.is_pressed(:escape) { app.shows_help = false }
  } else {
    if action_pressed() is some(action) { app.act(action) }
    if is_typed('?') { app.shows_help = true }
  }

  if is_typed('q') { app.asks_to_quit = true }
}

fn take_answer(edit asks_to_quit: Bool) {
  if is_typed('y') { ui.quit() }
  ui.on_event(event => {
    // Ctrl-C is passed on, so that it still interrupts the program.
    if event is :key(:char('c'), :ctrl) { return false }
    asks_to_quit = false
    true
  })
}

// Ten is on the 0 key, so typing "10" works too.
table key_for(split: Split) -> Char {
  :two   => '2'
  :three => '3'
  :five  => '5'
  :ten   => '0'
}

fn action_pressed() -> Action? {
  for split in Split.all {
    if is_typed(key_for(split)) { return :zoom_in(split) }
  }

  if ui.is_pressed(:left) { return :pan(:left) }
  if ui.is_pressed(:right) { return :pan(:right) }
  if ui.is_pressed(:up) or is_backspace() { return :zoom_out }
  if is_typed('x') { return :call_unreachable }
  if is_typed('h') { return :take_hint }
  if is_typed('s') { return :give_up }
  if is_going_on() { :next_round } else { none }
}

// Some terminals send Backspace as Ctrl-H.
fn is_backspace() -> Bool {
  ui.is_pressed(:backspace) or ui.is_pressed(:char('h'), mods: :ctrl)
}

fn is_going_on() -> Bool { ui.is_pressed(:enter) or is_typed(' ') }

// Caps Lock makes no difference.
fn is_typed(key: Char) -> Bool {
  ui.is_pressed(:char(key)) or ui.is_pressed(:char(key.upper_ascii()))
}

// Draws the instructions or the round, and places all three notices. In a window so small that they
// overlap, the later one covers the earlier.
fn draw_screen(app: App, columns: Size, rows: Size) {
  unsaved_warning = "Progress isn't being saved."
  is_small = columns < min_columns or rows < min_rows
  if app.shows_help {
    // The warning goes on the page's blank first row. In a small window the top row is kept for the
    // request to enlarge it, so both start a row lower.
    if app.has_unsaved_rounds() {
      if is_small { ui.label("") }
      placement: ui.Placement = if is_small { :below } else { :top_left }
      ui.overlay(placement, width: :fill, () => ui.label(unsaved_warning, style: urgent))
    }

    help.draw(app.learner?.greeting())
  } else {
    draw_goal_and_line(app)
    padded(() => {
      // The warning comes just above the verdict, so a window that has room for that shows it too.
      if app.has_unsaved_rounds() { ui.label(unsaved_warning, style: urgent) } else { ui.label("") }
      draw_below_line(app.game, columns)
    })
  }

  if app.asks_to_quit {
    ui.overlay(
      :bottom_left,
      width: :fill,
      () => ui.text("Quit? Press y to quit, or any other key to keep playing.", style: urgent),
    )
  }

  if is_small {
    ui.overlay(
      :top_left,
      width: :fill,
      () => ui.label("Enlarge the window to {min_columns} by {min_rows}.", style: urgent),
    )
  }
}

fn draw_goal_and_line(app: App) {
  round = app.game.round
  padded(() => {
    draw_title(app.game, app.learner)
    draw_goal(round)
    ui.label("")
  })

  options = chart.Options {
    marker: if advice.is_target_marked(round) { round.puzzle.target } else { none },
    prefers_decimal: round.puzzle.kind.notation is :decimal,
    shows_selection: not round.is_over(),
  }

  ui.canvas((edit frame) => chart.draw(edit frame, round.line, options))
}

fn draw_below_line(game: Game, columns: Size) {
  draw_status(game.round)
  ui.separator()
  ui.column(
    height: if columns >= min_columns { :fixed(message_rows) } else { :fit },
    () => draw_message(game),
  )
  ui.text(key_line(game.round), style: faint)
}

fn padded(children: fn()) { ui.column(height: :fit, padding: (1, 0), children: children) }

fn draw_title(game: Game, learner: Learner?) {
  ui.row(style: faint, () => {
    ui.label(
      learner.map(playing => game.progress.standing(playing.name)) else "Number Line Expedition"
    )
    ui.spacer()
    practice = if game.is_practice() { " (practice again)" } else { "" }
    ui.label("Round {game.round_number()}{practice}   Perfect rounds: {game.perfect_rounds}")
  })
}

fn draw_goal(round: Round) {
  target = "{round.puzzle.in_figures()} ({round.puzzle.in_words()})"
  kind = round.puzzle.kind
  (question, rules) = if not kind.asks_to_spot {
    ("Find {target}.", "Split into 2, 3, 5 or 10 parts. Use as few splits as you can.")
  } else if kind.offer is :tens_only {
    (
      "Does {target} end as a decimal?",
      "Split only into 10. Find it, or press x if no tick can ever land on it.",
    )
  } else {
    (
      "Can you reach {target}?",
      "Split into 2, 3, 5 or 10. Find it, or press x if no tick can ever land on it.",
    )
  }

  ui.text(question, style: Style { color: :yellow, bold: true })
  ui.text(rules)
}

fn draw_status(round: Round) {
  if round.is_over() { return ui.label("") }
  stretch = round.line.stretch()
  start = Tick(stretch, stretch.selected).as_counted(status_digits)
  end = Tick(stretch, stretch.selected + 1).as_counted(status_digits)
  ui.row(() => {
    ui.label("Selected: {start} to {end}", style: Style { color: :cyan, bold: true })
    ui.spacer()
    ui.label("Splits: {round.splits_made}")
  })
}

fn draw_message(game: Game) {
  if Verdict.of(game.round) is some(verdict) {
    color: tui.Color = if game.round.outcome == :shown { :usual } else { :green }
    ui.text(verdict.headline, style: Style { color, bold: true })
    for detail in verdict.details { ui.text(detail) }
    return
  }

  ui.text(match game.reply {
    none => advice.on_situation(game.round)
    some(:hint) => advice.hint(game.round)
    some(:split_not_offered) => "This round has only splits into 10. Press 0 to make one."
    some(:can_be_reached) => "This one can be reached. Keep looking."
  })
}

fn key_line(round: Round) -> Text {
  if round.is_over() { return "Enter next round  ? help  q quit" }
  splits = if round.puzzle.kind.offer is :tens_only {
    "0 split into 10"
  } else {
    "2 3 5 0 split (0 is 10)"
  }

  "←→ pan  {splits}  ↑ zoom out  h hint  s show  ? help  q quit"
}
