// expedition
//
// Runs the game on the terminal until the player quits, or reports on the class.
import cli
import io
import screen_io { ScreenIo }
import system
import terminal
import unix
import extra/term_ui as ui
import ./app { App }
import ./first_target { FirstTarget }
import ./game { Game }
import ./learner { Learner }
import ./name { Name }
import ./progress { Progress }
import ./records
import ./report { Entry }
import ./view

// A game of finding fractions and decimals on a number line.
data Options {
  seed: Int?,           // start everyone who uses this number on the same targets
  first: FirstTarget?,  // make this fraction, such as 7/12, the target of round 1
  learner: Name?,       // play with this learner's record
  report: Bool,         // print each learner's progress, and what the class needs
}
  where not report or seed is none and learner is none, "--report takes no --learner or --seed",
    first is none or learner is none and not report, "--first takes no --learner or --report"

Options is cli.Cli { first as "--first FRACTION", learner as "--learner NAME" }

// How long the program has to finish after a signal such as SIGTERM.
const time_to_stop = 5s

// Takes over the terminal, runs the view until it ends, and then puts the terminal back.
fn run_on_screen(edit app: App) -> (ui.Ending, unix.SignalKind?) {
  terminal.full_screen(time_to_stop, screen => with ScreenIo = screen.io() {
    // Without the mouse, the terminal's own text selection keeps working.
    ui.run(
      edit app,
      ui.Options { uses_mouse: false },
      (edit draft, edit provider) => with ui.View = edit provider { view.show(edit draft) },
    )
  })
}

// Tries once more to save any rounds that weren't, and says so if it can't.
fn save_on_stopping(edit app: App) {
  if app.has_unsaved_rounds() and edit app.learner is some(learner) {
    learner.save(app.game.progress) catch e {
      io.print_error("expedition: {learner.name}'s progress wasn't saved: {e}")
    }
  }
}

fn print_summary(app: App) {
  Console.print(app.game.summary())
  if app.learner is some(learner) { Console.print(app.game.progress.line(learner.name)) }
}

fn play(take app: App) -> u8 {
  // Nobody is signed in to a game whose record could be refused, as with some first targets.
  proved require app.learner is none or app.game.can_be_saved()

  (ending, received) = run_on_screen(edit app) catch e {
    save_on_stopping(edit app)
    return io.report(1, "expedition: can't use the terminal: {e}")
  }

  save_on_stopping(edit app)
  match received {
    // It exits by that signal once main has returned. There may be no terminal left to print on.
    some(signal) => Signals.exit_with_signal(signal)
    none => print_summary(app)
  }

  match ending {
    :quit => if app.has_unsaved_rounds() { 1 } else { 0 }
    :interrupted => 130  // as a shell reports Ctrl-C
  }
}

fn play_as(name: Name, seed: Int) -> u8 {
  // The lock comes first, so that no other sitting is still saving when the record is read. If one
  // were, this one would start from a stale record, and could never save.
  claim before records.load(loaded) { records.lock(loaded) returned _ }

  _lock = records.lock(name)
  saved = records.load(name)
  records.check_writable(name)
  learner = Learner { name, is_new: saved is none, own_versions: records.OwnVersions(saved) }
  play(App { game: Game.resume(seed, saved?.progress else Progress()), learner })
}

fn print_report() -> u8 {
  var class = List<Entry>()
  for name in records.names() {
    saved = records.load(name) catch records.BadRecord { .. } {
      class.push(Entry { name, progress: none })
      continue
    }

    // It may have been removed since the folder was listed.
    if saved is some(record) { class.push(Entry { name, progress: record.progress }) }
  }

  for line in report.lines(class) { Console.print(line) }
  if class.any(entry => entry.progress is none) { 1 } else { 0 }
}

fn run(options: Options) -> u8 {
  // Whatever the seed, play starts on the teacher's fraction, and nobody is signed in.
  claim before play(app) {
    if options.first is some(first) {
      app.game.round.puzzle == first.puzzle and app.learner is none
    } else {
      app.game.can_be_saved()
    }
  }

  if options.report { return print_report() }
  seed = options.seed else Random.below(Int.max_value())
  if options.learner is some(name) { return play_as(name, seed) }
  game = if options.first is some(first) { Game.starting_on(seed, first) } else { Game(seed) }
  play(App { game })
}

fn main() -> u8 {
  options = cli.read<Options>("expedition") catch e { return cli.report(e) }
  run(options) catch e { io.report(1, "expedition: {system.unquoted_line("{e}")}") }
}
