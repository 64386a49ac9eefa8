// The tests in this folder run whole sittings of the real main on a simulated machine, and read the
// screen between keys. These are the helpers that several of its files share.
import file_details
import io
import tasks
import extra/tui
import server/scenarios {
  CommandResult, HostProcess, main_host, read_file, run_command, start_command, write_file,
}
import /src/reading { between, read_digits }

// The program on a terminal of its own.
pub type Sitting { pub process: HostProcess, pane: tui.Pane, bytes_shown: Size = 0 }

// With this seed, the first target is 3/5.
pub fn Sitting.new(
  arguments: Str = "--seed 3",
  columns: tui.Dimension = 80,
  rows: tui.Dimension = 24,
) -> Sitting {
  var sitting = Sitting {
    process: start_command(arguments, has_terminal: true),
    pane: tui.Pane.new(columns, rows, 0),
  }

  _ = sitting.resize(columns, rows)
  sitting
}

// Lets the program catch up, and returns what the terminal then shows.
pub fn Sitting.screen(edit self) -> Text {
  _ = tasks.sleep(1s)
  output = @process.terminal_output()
  _ = @pane.push(output.bytes[@bytes_shown..])
  @bytes_shown = output.size
  @pane.frame(0).text()
}

pub fn Sitting.press(edit self, keys: Str) -> Text {
  @process.type_text(keys)
  @screen()
}

pub fn Sitting.resize(edit self, columns: tui.Dimension, rows: tui.Dimension) -> Text {
  @pane.resize(columns, rows)
  @process.resize(columns, rows)
  @screen()
}

// Plays the keys and quits, and returns what's left on the terminal.
pub fn Sitting.quit(edit self, keys: Str) -> List<Text> {
  printed = @press("{keys}qy")
  expect @process.exit_code() == 0
  printed.trim().lines().map(line => "{line.trim()}")
}

pub fn play(arguments: Str, keys: Str) -> List<Text> {
  var sitting = Sitting(arguments)
  sitting.quit(keys)
}

// Returns what's said on standard error, which has to come before the screen opens.
pub fn refusal(arguments: Str, exit_code: Int) -> Text {
  process = start_command(arguments, has_terminal: true)
  expect process.wait_for_exit(1s) == exit_code and not process.terminal_output().contains("\x1b")
  without_terminal = run_command(arguments)
  expect without_terminal.exit_code == exit_code and without_terminal.stdout == ""
  without_terminal.stderr
}

pub const right_arrow = "\x1b[C"

// The keys that find 1/4 or 3/4, whichever the screen asks for.
pub fn keys_for_fourths(screen: Str) -> Text {
  target = between(screen, "Find ", " (")
  expect target is "1/4" | "3/4"
  if target == "1/4" { "22" } else { "2{right_arrow}2" }
}

// The arguments for ana's sitting.
pub const sign_in = "--learner ana --seed 3"

pub const ana_after_three = "ana, lesson 2 of 15. Rounds in all: 3. Perfect: 2. To practice: 4."

pub const record_changed =
  "expedition: ana's progress wasn't saved: records/ana.record changed during the sitting\n"

pub fn ana_record() -> Text? { read_file("records/ana.record") }

// Cuts the file short, and returns what's left of it.
pub fn cut_record(path: Str, percent_kept: Int) -> Text {
  whole = read_file(path) else panic("{path} wasn't saved")
  cut = whole.first_bytes(whole.size * percent_kept / 100)
  write_file(path, cut)
  cut
}

pub fn changes_to_disk() -> Int { main_host().edit_disk(disk => disk.changes_tried) }

pub fn link_to_shared_drive() {
  main_host().run_function(() => {
    io.make_folders("share")
    file_details.make_symlink("share", "records")
  })
}

pub fn move(from: Path, to: Path) { main_host().run_function(() => io.rename(from, to)) }

pub fn expect_report(exit_code: Int, lines: [Text]) {
  before = changes_to_disk()
  expect run_command("--report") == CommandResult { exit_code, stdout: "{lines.join("\n")}\n" }
  expect changes_to_disk() == before
}

// Returns how many rounds the report gives this learner, whose record mustn't be bad.
pub fn rounds_reported(name: Str) -> Int {
  printed = run_command("--report")
  expect printed.exit_code == 0
  line =
    printed.stdout.lines().first_where(each_line => each_line.starts_with("{name},")) else return 0
  read_digits(between(line, "Rounds in all: ", "."))
}
