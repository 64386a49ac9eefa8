import ./coach { all_puzzles }
import ./first_target { set_as }
import ./game { game_after, game_with }
import ./name { named }
import ./puzzle { Kind, Puzzle }
import ./reading { Reading, between, read_figures, read_words }
import ./round { played }
import ./screen { enlarge_request, goal, quit_question, unsaved_warning, unwrapped }

// Types the keys, with <, > and ^ for the arrows, and returns the text on the screen.
fn screen_after(edit app: App, keys: Str, size: (Int, Int) = (80, 24)) -> Text {
  var session = ui.Session.new(size)
  session.send_keys(keys.replace("<", "\x1b[D").replace(">", "\x1b[C").replace("^", "\x1b[A"))
  render(edit session, edit app).text()
}

fn render(edit session: ui.Session, edit app: App) -> tui.Frame {
  session.render((edit provider) => with ui.View = edit provider { show(edit app) })
}

fn hunt(kind: Kind, numerator: Int, denominator: Int, keys: Str) -> Text {
  var app = App { game: game_with(played(kind, numerator, denominator, "")), shows_help: false }
  screen_after(edit app, keys)
}

fn starting_on(puzzle: Puzzle) -> App { App { game: game_with(Round(puzzle)), shows_help: false } }

test "a round says what to find, but not where it is" {
  screen = hunt(:simple, 7, 12, "")
  expect screen.contains("Find 7/12 (seven twelfths).") and not screen.contains("♦")
}

test "a round whose target may be out of reach says so" {
  expect hunt(each(Kind.spot_any, Kind.spot_decimal), 1, 7, "").contains("press x if no tick can")
}

fn goal_and_rules(screen: Str) -> List<Text> { [goal(screen), screen.lines()[2].trim()] }

test "each kind of round asks its own question, and names the splits on offer" {
  expect goal_and_rules(hunt(:simple, 3, 8, "")) == [
    "Find 3/8 (three eighths).",
    "Split into 2, 3, 5 or 10 parts. Use as few splits as you can.",
  ]

  expect goal_and_rules(hunt(:spot_any, 3, 8, "")) == [
    "Can you reach 3/8 (three eighths)?",
    "Split into 2, 3, 5 or 10. Find it, or press x if no tick can ever land on it.",
  ]

  expect goal_and_rules(hunt(:spot_decimal, 3, 8, "")) == [
    "Does 3/8 (three eighths) end as a decimal?",
    "Split only into 10. Find it, or press x if no tick can ever land on it.",
  ]
}

// README.md's table of keys.
table meaning(key: Char) -> Action? {
  '<'                     => :pan(:left)
  '>'                     => :pan(:right)
  '2'                     => :zoom_in(:two)
  '3'                     => :zoom_in(:three)
  '5'                     => :zoom_in(:five)
  '0'                     => :zoom_in(:ten)
  '^' or '\x7f' or '\x08' => :zoom_out
  'x' or 'X'              => :call_unreachable
  'h' or 'H'              => :take_hint
  's' or 'S'              => :give_up
  '\r' or ' '             => :next_round
  else                    => none
}

test "each key does what it's listed as doing, and no other key changes the game" {
  // In the first of these rounds each move has an effect of its own, and the second is over.
  game = game_with(played(:spot_any, 1, 7, each("3>", "x")))
  for code in 0..128 {
    key = Char(u8(code))
    var app = App { game, shows_help: false }, expected = copy game
    _ = screen_after(edit app, "{key}")
    if meaning(key) is some(action) { expected.act(action) }
    expect app.game.round == expected.round and app.game.reply == expected.reply
  }
}

test "x wins a round whose target is out of reach" {
  screen = hunt(each(Kind.spot_any, Kind.spot_decimal), 1, 7, "x")
  expect screen.contains("Right! No tick can ever land on 1/7")
  expect screen.contains("Perfect rounds: 1")
}

test "x on a target that can be reached is answered, and the hunt goes on" {
  kind = each(Kind.simple, Kind.spot_any, Kind.spot_decimal)
  screen = hunt(kind, 3, 6, "x")
  expect screen.contains("This one can be reached. Keep looking.") and not screen.contains("Right!")

  found = hunt(kind, 3, 6, "x0")
  expect found.contains("Found it") and not found.contains("can be reached")
  expect found.contains("Perfect rounds: {if kind is :simple { 1 } else { 0 }}")
}

test "the title says when a round is for practice" {
  expect not hunt(:simple, 1, 2, "2\r").contains("practice again")
  screen = hunt(:simple, 5, 12, "s\r")
  expect screen.contains("Round 2 (practice again)   Perfect rounds: 0")
  expect goal(screen).contains("/12 (")
}

test "the keys pan and zoom" {
  expect hunt(:simple, 7, 12, "2>3>><").contains("Selected: 4/6 to 5/6")
  expect hunt(:simple, 7, 12, "510^").contains("Selected: 0/5 to 1/5")
}

test "Backspace zooms out on a terminal that sends it as Ctrl-H" {
  expect hunt(:simple, 7, 12, "2\x08").contains("Selected: 0 to 1")
}

test "the count on the screen includes splits that were taken back" {
  expect hunt(:simple, 7, 12, "5^2").contains("Splits: 2")
}

test "ticks are also named as decimals when the target is one" {
  expect hunt(:decimal, 35, 100, "5").contains("0.2 ")
  expect not hunt(:simple, 7, 20, "5").contains("0.2 ")
}

test "the row of keys lists the splits on offer" {
  expect hunt(:spot_decimal, 1, 3, "").contains("pan  0 split into 10")
  expect hunt(each(Kind.simple, Kind.spot_any), 1, 3, "").contains("pan  2 3 5 0 split")
}

test "a split that isn't on offer is explained" {
  expect hunt(:spot_decimal, 1, 3, each("2", "3", "5")).contains("only splits into 10")
}

test "Enter goes on once the round is over" {
  expect hunt(:simple, 1, 2, "\r").contains("Round 1")
  expect hunt(:simple, 1, 2, each("2\r", "s ", "S\r")).contains("Round 2")
}

test "a find marks the target, and is compared with the shortest route" {
  screen = hunt(:simple, 7, 12, "2>23")
  expect screen.contains("♦") and screen.contains("Shortest:   3 splits (2, 2, 3)")
}

test "every puzzle and its answer fit on 80 columns by 24 rows" {
  for puzzle in all_puzzles() {
    var app = starting_on(puzzle)
    screen = screen_after(edit app, "s")
    expect not screen.contains("…") and screen.contains("Same point")
  }
}

test "the verdict on every right call after a hint fits on 80 columns by 24 rows" {
  for puzzle in all_puzzles() {
    if puzzle.shortest is not none { continue }
    var app = starting_on(puzzle)
    screen = screen_after(edit app, "hx")
    expect screen.contains("Right, with some help.") and screen.contains("Same point")
    expect not screen.contains("…")
  }
}

test "a hint, or a split that does no good, marks the target" {
  expect not hunt(:simple, 7, 12, "2").contains("♦")
  expect hunt(:simple, 7, 12, "2h").contains("1/6 of the way along its segment")
  expect hunt(:simple, 7, 12, each("h", "5")).count("♦") > 1
}

// The message is in the rows between the separator and the keys.
fn is_message_whole(screen: Str) -> Bool {
  screen.lines().last_items(message_rows + 1).all(row => not row.contains("…"))
}

test "the longest messages fit on 80 columns by 24 rows" {
  wandering = hunt(
    :mixed,
    59,
    12,
    "0^".repeat(100) + ">>>>0" + ">".repeat(9) + "0>0>>>>>>0>>>>>>0>>>>>>0>>>>>>0>>>>>>3",
  )
  expect wandering.contains("and 100 taken back") and is_message_whole(wandering)
  circling = hunt(:spot_any, 1, 14, "00>>>>>>>0>0>>>>0>>0>>>>>>>>0")
  expect circling.contains("You've been here before") and is_message_whole(circling)
}

test "the advice fits as tens go round, whatever the denominator" {
  for denominator in 3..=100 {
    // The largest numerator is written the widest.
    var moves = "", left = denominator - 1, seen = List<Int>()
    while left != 0 and not seen.has(left) {
      seen.push(left)
      moves.add("0" + ">".repeat(left * 10 / denominator))
      left = left * 10 % denominator
    }

    if left == 0 { continue }
    first = set_as("{denominator - 1}/{denominator}").puzzle
    var app = App {
      game: game_with(played(first.kind, denominator - 1, denominator, moves)),
      shows_help: false,
    }

    screen = screen_after(edit app, "")
    expect screen.contains("ends.") and is_message_whole(screen)
    expect is_message_whole(screen_after(edit app, "h"))
  }
}

type Keystroke = Int where 0 <= it < 16

test "any keys can be pressed, at any size" (
  seed: Int,
  presses: List<Keystroke>,
  columns: u8,
  rows: u8,
) {
  var app = App { game: Game(seed), shows_help: false }, keys = ""
  for press in presses.first_items(40) { keys.push("<>>>^2350hxs\r\r 1"[press]) }
  _ = screen_after(edit app, keys, (columns, rows / 4))
  screen = screen_after(edit app, "")
  expect screen.contains("q quit") and is_message_whole(screen)
}

test "the game opens with its instructions, which fit on the screen" {
  var app = App { game: Game(1) }
  screen = screen_after(edit app, "2")
  expect screen.contains("Press Enter to play.") and not screen.contains("…")
  expect screen_after(edit app, "\r").contains("Splits: 0")
}

test "the instructions can be read again without losing a round or skipping a verdict" {
  expect hunt(:simple, 7, 12, "2>?").contains("Press Enter to play.")
  expect hunt(:simple, 7, 12, "2>?{each("\r", " ", "?", "\x1b")}").contains("Selected: 1/2 to 2/2")
  expect hunt(:simple, 1, 2, "2?\r").contains("Perfect!")
}

test "the example in the instructions works" {
  expect hunt(:simple, 5, 6, "2>3").contains("Perfect!")
}

// Returns the target in figures and in words, as the question gives it.
fn named_target(screen: Str) -> (Text, Text) {
  question = goal(screen)
  figures = question.cut_text(" (").0.words().filter(word => word[0].is_digit()).join(" ")
  (figures, between(question, "(", ")"))
}

test "the figures and the words on the screen name the target of every puzzle" {
  for puzzle in all_puzzles() {
    var app = starting_on(puzzle)
    (figures, words) = named_target(screen_after(edit app, ""))
    expect read_figures(figures).equals(puzzle.target.numerator, puzzle.target.denominator)

    // The words name the same parts as the figures, so 6/8 isn't read out as three fourths.
    expect read_words(words) == read_figures(figures)
    expect figures.has('.') == (puzzle.kind == :decimal)
    expect figures.has(' ') == (puzzle.kind == :mixed) and not figures.starts_with("0 ")
  }
}

// Moves right until the segment that the screen calls selected holds the target, and splits it.
fn split_at(edit app: App, target: Reading, parts: Str) -> Text {
  for _ in 0..10 {
    end = read_figures(
      between(between(screen_after(edit app, ""), "Selected: ", "Splits"), "to ", " ")
    )
    if target.top * end.bottom < end.top * target.bottom { return screen_after(edit app, parts) }
    _ = screen_after(edit app, ">")
  }

  panic("no segment holds the target")
}

// Reads the fraction that's stacked above the tick with the lowest ♦.
fn marked_tick(screen: Str) -> Reading {
  rows = screen.lines()
  marked = rows.find_last_where(row => row.contains("♦")) else panic("nothing is marked")
  ticks_before = rows[marked].cut_text("♦").0.count("┼")
  read_figures(
    "{word_at(rows[marked - 3], ticks_before)}/{word_at(rows[marked - 1], ticks_before)}"
  )
}

fn word_at(row: Str, position: Int) -> Text {
  row.words().get(position) else panic("{row} is short")
}

test "a player who goes by the screen alone wins every puzzle by the route that it shows" {
  set_time_limit(120s)
  for puzzle in all_puzzles() {
    var quitter = starting_on(puzzle), app = starting_on(puzzle)
    answer = screen_after(edit quitter, "s")
    if answer.contains("No tick can ever land") {
      expect screen_after(edit app, "x").contains("Right!")
      continue
    }

    target = read_words(named_target(answer).1)
    var screen = ""
    for parts in between(between(answer, "Shortest:", "."), "(", ")").split_text(", ") {
      expect not screen.contains("Found it")
      screen = split_at(edit app, target, parts)
    }

    expect screen.contains("Perfect!")
    expect marked_tick(screen).equals(target.top, target.bottom)
    expect marked_tick(answer) == marked_tick(screen)
  }
}

// Each kind of screen, and the keys that lead to it when the first target is 3/5.
table Page   | keys: Str {
  opening    | ""
  hunt       | "\r2>"
  hint       | "\rh"
  verdict    | "\r5"
  help_again | "\rs?"
}

fn app_on(page: Page) -> App {
  var app = App { game: Game(3) }
  _ = screen_after(edit app, page.keys)
  app
}

// What a terminal sends for each ASCII code, and then for the arrows, Delete, F1, Shift-Tab, Alt-Y,
// an accented letter and a pasted y.
fn all_keys() -> List<Text> {
  others = "\x1b[A \x1b[B \x1b[C \x1b[D \x1b[3~ \x1bOP \x1b[Z \x1by é \x1b[200~y\x1b[201~"
  List.filled_by(128, code => "{Char(u8(code))}") + others.split(' ').map(key => "{key}")
}

test "on every screen, just q asks, and just Ctrl-C ends the sitting by itself" {
  start = app_on(each(Page.all))
  for key in all_keys() {
    var app = copy start, session = ui.Session.new((80, 24))
    session.send_keys(key)
    expect render(edit session, edit app).text().contains(quit_question) == (key is "q" | "Q")
    expect session.has_quit() == (key == "\x03")
  }
}

fn targets_to_come(take game: Game) -> List<Text> {
  List.filled_by(4, _ => {
    game.act(:give_up)
    game.act(:next_round)
    game.round.puzzle.in_figures()
  })
}

fn is_same_game(a: Game, b: Game) -> Bool {
  a.round == b.round and a.summary() == b.summary() and targets_to_come(a) == targets_to_come(b)
}

test "at the question, y and Ctrl-C end the sitting, and any other key only takes it away" {
  var start = app_on(each(Page.all))
  before = screen_after(edit start, "")
  for key in all_keys() {
    var app = copy start, session = ui.Session.new((80, 24))
    session.send_keys("q{key}")
    screen = render(edit session, edit app).text()
    expect session.has_quit() == (key is "y" | "Y" | "\x03")
    expect is_same_game(app.game, start.game)
    if not session.has_quit() { expect screen == before }
  }
}

test "the question can be read in full down to 40 by 10" {
  var app = App { ..app_on(each(Page.all)), asks_to_quit: true }
  for columns in 40..=81 {
    for rows in [10, 11, 16, 23, 24, 60] {
      expect unwrapped(screen_after(edit app, "", (columns, rows))).contains(quit_question)
    }
  }
}

test "the request to enlarge takes the top row just in a small window, and is cut only if need be" {
  var app = App { ..app_on(each(Page.all)), asks_to_quit: each(false, true) }
  for rows in [1, 2, 10, 16, 23, 24, 25, 60] {
    expect screen_after(edit app, "", (30, rows)).lines()[0] == "Enlarge the window to 80 by 2…"
    for columns in [31, 40, 79, 80, 81, 200] {
      screen = screen_after(edit app, "", (columns, rows))
      if columns < 80 or rows < 24 {
        expect screen.lines()[0].trim_end() == enlarge_request
      } else {
        expect not screen.contains("Enlarge")
      }
    }
  }
}

test "the request to enlarge doesn't move the rows below it" {
  var app = app_on(each(Page.all))
  expect screen_after(edit app, "", (80, 23)).lines()[1..4]
    == screen_after(edit app, "").lines()[1..4]
}

test "the request to enlarge and the question stand out, even without color" {
  var app = App { ..app_on(each(Page.all)), asks_to_quit: true }, session = ui.Session.new((80, 16))
  rows = render(edit session, edit app).runs()
  style = rows[each(0, 15)][0].style
  expect style.reverse and style.bold and not style.dim
}

test "a sitting is the same with resizes and backing out of quitting between its keys" (
  seed: Int,
  steps: List<(Keystroke, Keystroke, u8, u8)>,
) {
  var calm = App { game: Game(seed) }, app = copy calm, session = ui.Session.new((80, 24))
  keys = [
    "\r", "\r", " ", "2", "3", "5", "0", "h", "x", "s", "s", "?", "\x7f", "\x1b[C", "\x1b[C",
    "\x1b[D",
  ]
  for (press, answer, columns, rows) in steps.first_items(20) {
    session.send_keys("q")
    _ = render(edit session, edit app)
    session.resize((columns, rows / 4))
    _ = render(edit session, edit app)
    session.send_keys("{keys[answer]}{keys[press]}")
    _ = render(edit session, edit app)
    _ = screen_after(edit calm, keys[press])
  }

  session.resize((80, 24))
  expect render(edit session, edit app).text() == screen_after(edit calm, "")
  expect is_same_game(app.game, calm.game) and not session.has_quit()
}

test "the instructions greet a learner, and nothing else on them moves" {
  (is_new, greeting) =
    each((true, "New learner: abcdefghijkl."), (false, "Welcome back, abcdefghijkl."))
  var plain = App { game: Game(1) }
  var app = App { game: Game(1), learner: Learner { name: named("ABCDEFGHIJKL"), is_new } }
  screen = screen_after(edit app, "")
  expect screen.contains(greeting) and screen.contains("Press Enter to play.")
  expect screen.replace(greeting, "").lines().map(row => "{row.trim_end()}")
    == screen_after(edit plain, "").lines().map(row => "{row.trim_end()}")
}

test "a learner's standing replaces the title, and the longest fits beside the counts" {
  var plain = App { game: Game(1) }
  expect screen_after(edit plain, "\r").starts_with(" Number Line Expedition  ")

  (passed, standing) = each((14, "lesson 15 of 15"), (15, "lessons done"))
  game = game_after(1, List.filled(passed, true) + List.filled(101, false))
  var app = App { game, learner: Learner { name: named("abcdefghijkl"), is_new: true } }
  top_row = unwrapped(screen_after(edit app, "\r").lines()[0])
  expect top_row
    == "abcdefghijkl, {standing} Round {passed + 102} (practice again) Perfect rounds: {passed}"
}

fn with_unsaved_rounds(take app: App) -> App {
  App { ..app, learner: Learner { name: named("cy"), is_new: true, has_unsaved_rounds: true } }
}

test "every screen warns of unsaved rounds, on a row that was blank" {
  var app = with_unsaved_rounds(App { ..app_on(each(Page.all)), asks_to_quit: each(false, true) })
  var saved = App { ..app, learner: Learner { name: named("cy"), is_new: true } }
  screen = screen_after(edit app, "")
  expect screen.contains(unsaved_warning)
  expect screen.replace(unsaved_warning, "").lines().map(row => "{row.trim_end()}")
    == screen_after(edit saved, "").lines().map(row => "{row.trim_end()}")
}

test "no window shows a verdict without the warning about unsaved rounds" {
  var app = with_unsaved_rounds(App { ..app_on(:verdict), asks_to_quit: each(false, true) })
  for columns in [12, 20, 29, 40, 79, 80, 200] {
    for rows in 1..=30 {
      screen = screen_after(edit app, "", (columns, rows))
      if screen.contains("Found it") {
        expect screen.contains(if columns >= 29 { unsaved_warning } else { "Progress" })
      }
    }
  }
}

fn expect_every_notice(edit app: App, columns: Int, rows: Int) {
  screen = screen_after(edit app, "", (columns, rows))
  expect screen.contains(unsaved_warning)
  expect (screen.lines()[0].trim_end() == enlarge_request) == (columns < 80 or rows < 24)
  expect unwrapped(screen).contains(quit_question) == app.asks_to_quit
}

test "down to 40 by 10, every kind of screen shows all of its notices in full" {
  var app = with_unsaved_rounds(App { ..app_on(each(Page.all)), asks_to_quit: each(false, true) })
  for columns in [40, 41, 55, 56, 79, 80, 200] {
    for rows in 10..=25 { expect_every_notice(edit app, columns, rows) }
  }
}

test "no play crowds out a notice" (
  seed: Int,
  presses: List<Keystroke>,
  asks_to_quit: Bool,
  spare_columns: u8,
  spare_rows: u8,
) {
  var app = App { game: Game(seed) }, keys = "\r"
  for press in presses.first_items(40) { keys.push("<>>>^2350hxs\r\r ?"[press]) }
  _ = screen_after(edit app, keys)
  app = with_unsaved_rounds(App { ..app, asks_to_quit })
  expect_every_notice(edit app, 40 + spare_columns / 4, 10 + spare_rows / 8)
}

test "no puzzle's words crowd out a notice" {
  keys = each("", "h", "s")
  for puzzle in all_puzzles() {
    var app = starting_on(puzzle)
    _ = screen_after(edit app, "{keys}q", (40, 10))
    app = with_unsaved_rounds(app)
    expect_every_notice(edit app, 40, 10)
  }
}

test "in a small window, the warning about unsaved rounds doesn't hide the greeting" {
  var app = with_unsaved_rounds(app_on(:help_again))
  expect screen_after(edit app, "", each((80, 23), (79, 24))).contains("New learner: cy.")
}
