// These tests run the real main on a fake terminal. Time is simulated, so waiting takes no time.
import sockets { FakeSignals }
import system { FakeEnv, FakeLog, FakeStdin, FakeStdout }
import unix { FakeTerminal }

with Env = FakeEnv.new(),
  Log = FakeLog.new(),
  Signals = FakeSignals.new(),
  Stdin = FakeStdin { input: [], stays_open: true },
  Stdout, Console = FakeStdout.new(),
  Terminal = FakeTerminal.new()

test "a net is cast, the menu quits, and the terminal is put back" {
  // If the q were lost, the program would rightly keep running.
  run_as_written()
  Stdin.after(1s, "fish\r")
  Stdin.after(2s, "\x1bqq")
  expect main() == 0 and Terminal.mode is :normal
  expect Stdout.out.contains("FISH")
}

// Returns all that the game draws while it's given up after two casts.
fn drawn_with_seed(seed: Str) -> Text {
  Env.arguments = ["--seed", seed]
  Stdout.out.clear()
  Stdin.after(100ms, "fish\rpike\r\x1bgg")
  Stdin.after(200ms, "\x1bq")
  _ = main()
  Stdout.out.utf8_lossy()
}

test "a seed repeats a chase" {
  run_as_written()
  first = drawn_with_seed("7")
  expect first.contains("Loki's route")
  expect drawn_with_seed("7") == first and drawn_with_seed("8") != first
}

test "Ctrl-C isn't a success, and works in the menu and at its questions" {
  run_as_written()
  Stdin.after(1s, each("", "\x1b", "\x1bg", "\x1bq") + "\x03")
  expect main() == 130
}

test "the terminal is put back after SIGTERM" {
  run_as_written()  // If the signal were lost, the program would rightly keep running.
  Signals.after(1s, :term)
  _ = main()
  expect Terminal.mode is :normal and Signals.exit_signal == :term
}

test "it says so if there's no terminal" {
  Terminal.attached = false
  expect main() == 1 and Log.lines.any(line => line.contains("can't use the terminal"))
}

test "without HOME, a hunt has to be told where to save" {
  Env.arguments = ["--hunt"]
  expect main() == 1
  expect Log.lines == ["salmon: can't find ~/.salmon-hunt without HOME, so use --save FILE"]
}
