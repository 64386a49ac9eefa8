// Plays the built program, PROGRAM, on a terminal of its own: a perfect round, and then a zoom far
// deeper than any machine number could hold. Then it tries a real lock, a real kill and a report on
// a very large class.
import exec
import io
import net
import system
import tasks
import extra/tui

// Plays the program's output on `screen`, which is a terminal emulator, until that shows `text`.
fn wait_for(terminal: net.Conn, edit screen: tui.Pane, text: Str) {
  while not screen.frame(0).text().contains(text) {
    output = tasks.limit_waits(10s, () => terminal.next()) catch _ { none }
    _ = screen.push(output else panic("it didn't show {text}, but {screen.frame(0).text()}"))
  }
}

fn start_on_terminal(command: exec.Command) -> exec.Child {
  options = exec.Start {
    input: :terminal,
    output: :terminal,
    rows: 24,
    columns: 80,
    input_permit: exec.any_input(),
  }

  :started(child) = exec.start(command, options) else panic("it didn't start")
  child
}

fn play_deep(program: system.Setting) {
  child = start_on_terminal("{program}")
  terminal = Exec.stream(child, :input) else panic("it has no terminal")
  var screen = tui.Pane.new(80, 24, 0)
  wait_for(terminal, edit screen, "Press Enter to play.")
  terminal.add("\r".bytes)
  wait_for(terminal, edit screen, "q quit")

  // The first target is in halves, thirds or fifths, so the key after its slash finds it.
  shown = screen.frame(0).text()
  after_slash = shown.cut('/').1 else panic("it didn't show a fraction, but {shown}")
  terminal.add(after_slash.first_bytes(1).bytes)
  wait_for(terminal, edit screen, "Found it by a shortest route. Perfect!")
  terminal.add("\r".bytes)
  wait_for(terminal, edit screen, "Round 2")

  // The keys go in batches, so that neither side's buffer fills.
  terminal.add("\x1b[C".bytes)
  for batch in 1..=30 {
    terminal.add("0".repeat(100).bytes)
    wait_for(terminal, edit screen, "Splits: {batch * 100}")
  }

  wait_for(terminal, edit screen, "to 100000…00001/100000…00000")
  terminal.add("q".bytes)
  wait_for(terminal, edit screen, "Quit? Press y to quit")
  terminal.add("y".bytes)

  // Read to the end, since it can't end while the terminal's buffer is full.
  while tasks.limit_waits(10s, () => terminal.next()) is not none {}
  if not exec.wait_for_end(child) is :exited(0) { panic("it didn't end cleanly") }
}

fn play_until_killed(program: system.Setting, greeting: Str) {
  child = start_on_terminal("{program} --learner Bo --seed 3")
  terminal = Exec.stream(child, :input) else panic("it has no terminal")
  var screen = tui.Pane.new(80, 24, 0)
  wait_for(terminal, edit screen, greeting)
  second = exec.run("{program} --learner bo", timeout: 10s)
  if second.code() != 1 or not second.error.contains("bo is already playing") {
    panic("a second sitting wasn't refused")
  }

  terminal.add("\rs".bytes)
  wait_for(terminal, edit screen, "Here it is.")
  if exec.stop(child, :kill, 10s) is not :killed(_) { panic("it wasn't killed") }
}

fn report_on_copies_of_bo(program: system.Setting) {
  record = io.read("records/bo.record")
  for number in 1..5000 { io.save("records/{number}.record", record, durable: false) }
  lines = exec.output("{program} --report", timeout: 60s).lines().map(line => "{line}")
  if lines.size != 5001
      or lines.last_items(2) != [
        "bo, lesson 1 of 15. Rounds in all: 2. Perfect: 0. To practice: 5.",
        "Class needs: 5 (5000 learners).",
      ] {
    panic("the report had {lines.size} lines, and ended with {lines.last_items(2)}")
  }
}

fn main() {
  program = Env.get("PROGRAM") else panic("PROGRAM isn't set")
  play_deep(program)
  if io.exists("records") { panic("it made a folder without --learner") }

  play_until_killed(program, "New learner: bo.")
  play_until_killed(program, "Welcome back, bo.")
  report_on_copies_of_bo(program)
}
