// These tests run the real main on a fake terminal. Time is simulated, so waiting takes no time.
import sockets { FakeSignals }
import system { FakeEnv, FakeLog, FakeStdin, FakeStdout }
import unix { FakeTerminal }

with Env = FakeEnv.new(),
  Log = FakeLog.new(),
  Signals = FakeSignals.new(),
  Stdin = FakeStdin { input: [], stays_open: true },
  Stdout, Console = FakeStdout.new(),
  Terminal = FakeTerminal.new()

test "q quits, and the terminal is put back" {
  // If the q were lost, the program would rightly keep running.
  run_as_written()
  Stdin.after(2s, "q")
  expect main() == 0 and Terminal.mode is :normal
  expect Stdout.out.contains("Larch")
}

test "Esc goes back to the menu, and a key that's right behind it still counts" {
  run_as_written()
  Stdin.after(1s, "\r1ba")
  Stdin.after(2s, "\x1bq")
  Stdin.after(3s, "y")
  expect main() == 0 and Stdout.out.contains("Everyone is home!")
  expect Stdout.out.contains("Quit, and lose")
}

test "Ctrl-C never asks, and is the only other key that ends a game with work in it" {
  run_as_written()
  Stdin.after(1s, "\r1++ba{each("", "\x1bq", "\x1bq{"q".repeat(10)}")}")
  Stdin.after(2s, "\x04\x11\x1c")  // Ctrl-D, Ctrl-Q and Ctrl-\
  Stdin.after(3s, "\x03")
  started = Clock.monotonic()
  expect main() == 130 and Clock.monotonic() - started >= 3s
}

test "a signal never asks" {
  run_as_written()
  Stdin.after(1s, "\r1++ba{each("", "qq")}")
  Signals.after(2s, :term)
  _ = main()
  expect Terminal.mode is :normal and Signals.exit_signal == :term
}

test "Ctrl-C isn't a success" {
  run_as_written()
  Stdin.after(1s, "\x03")
  expect main() == 130
}

test "the terminal is put back after SIGTERM" {
  run_as_written()  // If the signal were lost, the program would rightly keep running.
  Signals.after(1s, :term)
  _ = main()
  expect Terminal.mode is :normal and Signals.exit_signal == :term
}

test "it says so if there's no terminal" {
  Terminal.attached = false
  expect main() == 1 and Log.lines.any(line => line.contains("can't use the terminal"))
}
