// These tests run the real main on a fake terminal. Time is simulated, so waiting takes no time.
import sockets { FakeSignals }
import system { FakeEnv, FakeLog, FakeStdin, FakeStdout }
import unix { FakeTerminal }
import ./book

with Env = FakeEnv.new(),
  Log = FakeLog.new(),
  Signals = FakeSignals.new(),
  Stdin = FakeStdin { input: [], stays_open: true },
  Stdout, Console = FakeStdout.new(),
  Terminal = FakeTerminal.new()

test "q and then y quits, and the terminal is put back" {
  // If a key were lost, the program would rightly keep running.
  run_as_written()
  Stdin.after(1s, " ")
  Stdin.after(2s, "q")
  Stdin.after(3s, "y")
  expect main() == 0 and Terminal.mode is :normal
  expect Stdout.out.contains("FRONT")
}

test "in a small window, q alone quits from the cover, and y has to follow it on a page" {
  run_as_written()
  (Terminal.columns, Terminal.rows) = (40, 10)
  (arguments, keys): (List<Text>, Text) = each(([], "q"), (["--page", "4"], "qy"))
  Env.arguments = arguments
  Stdin.after(1s, keys)
  expect main() == 0 and Terminal.mode is :normal
}

test "Ctrl-C isn't a success, and doesn't wait for an answer" {
  run_as_written()
  Env.arguments = each([], ["--page", "2"])
  Stdin.after(1s, each("", "?", "?q q"))
  Stdin.after(2s, "\x03")
  expect main() == 130 and Terminal.mode is :normal
}

test "the terminal is put back after SIGTERM" {
  run_as_written()  // If the signal were lost, the program would rightly keep running.
  Stdin.after(1s, each("", " q"))
  Signals.after(2s, :term)
  _ = main()
  expect Terminal.mode is :normal and Signals.exit_signal == :term
}

test "it says so if there's no terminal" {
  Terminal.attached = false
  expect main() == 1 and Log.lines.any(line => line.contains("can't use the terminal"))
}

test "--page opens the book at a page" {
  run_as_written()
  Env.arguments = ["--page", "8"]
  Stdin.after(1s, "qy")
  expect main() == 0 and Stdout.out.contains("Crane") and not Stdout.out.contains("bookworm")
}

test "--page refuses a page that the book doesn't have" {
  Env.arguments = ["--page", each("0", "9")]
  expect main() == 2 and Log.lines.any(line => line.contains("from 1 to {book.pages.size}"))
}
