// These tests call main directly, on fake ports, where those in sittings/ start it as a process and
// see only its output and its files. So these can check that the terminal's mode is put back, and
// which signal the program exits by. `stet test --thorough` also runs them again with damaged
// arguments and keys, which it doesn't do for a process. Time is simulated, so waiting takes none.
import sockets { FakeSignals }
import system { FakeEnv, FakeLog, FakeStdin, FakeStdout }
import unix { FakeTerminal }

with Env = FakeEnv.new(),
  Log = FakeLog.new(),
  Signals = FakeSignals.new(),
  Stdin = FakeStdin { input: [], stays_open: true },
  Stdout, Console = FakeStdout.new(),
  Terminal = FakeTerminal.new()

test "q and then y put the terminal back, and print a summary" {
  // If a key were lost, the program would rightly keep running.
  run_as_written()
  Stdin.after(1s, "\rs")
  Stdin.after(2s, "qy")
  expect main() == 0 and Terminal.mode is :normal
  expect Stdout.out.contains("Here it is.")
  expect Stdout.out.contains("Rounds played: 1. Perfect rounds: 0. Denominators to practice: ")
}

test "Ctrl-C isn't a success" {
  run_as_written()
  Stdin.after(1s, "\x03")
  expect main() == 130 and Terminal.mode is :normal
}

test "the terminal is put back after SIGTERM" {
  run_as_written()  // If the signal were lost, the program would rightly keep running.
  Signals.after(1s, :term)
  _ = main()
  expect Terminal.mode is :normal and Signals.exit_signal == :term
  expect not Stdout.out.contains("Rounds played")
}

test "it says so if there's no terminal" {
  Terminal.attached = false
  expect main() == 1 and Log.lines.any(line => line.contains("can't use the terminal"))
}

test "a seed chooses the targets" {
  run_as_written()
  seed = each(1..=8)
  Env.arguments = ["--seed", "{seed}"]
  Stdin.after(1s, "\rs")
  Stdin.after(2s, "qy")
  denominator = Game(seed).round.puzzle.target.denominator
  expect main() == 0 and Stdout.out.contains("Denominators to practice: {denominator}.")
}

test "a seed that isn't a number is refused" {
  Env.arguments = ["--seed", "three"]
  expect main() == 2 and Terminal.mode is :normal
}
