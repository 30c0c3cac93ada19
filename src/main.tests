// These tests run the real main on a fake terminal. Time is simulated, so waiting takes no time.
import sockets { FakeSignals }
import system { FakeEnv, FakeLog, FakeStdin, FakeStdout }
import unix { FakeTerminal }

with Env = FakeEnv.new(),
  Log = FakeLog.new(),
  Signals = FakeSignals.new(),
  Stdin = FakeStdin { input: [], stays_open: true },
  Stdout, Console = FakeStdout.new(),
  Terminal = FakeTerminal.new()

test "q quits, and the terminal is put back" {
  // If the q were lost, the program would rightly keep running.
  run_as_written()
  Stdin.after(2s, "q")
  expect main() == 0 and Terminal.mode is :normal
  expect Stdout.out.contains("GAIN ONE CLAP")
}

test "the bell rings once for each of the partner's claps, until it's muted" {
  run_as_written()
  Stdin.after(1s, "\r")
  Stdin.after(3400ms, "m")
  Stdin.after(9s, "q")

  // Ada claps at 1, 1.75, 2.5 and 3.25 s.
  expect main() == 0 and Stdout.out.count(byte => byte == 7) == 4
}

test "a clap between two frames is timed by the key, and not by either frame" {
  run_as_written()
  Stdin.after(1s, "\r")
  Stdin.after(1570ms, " ")
  Stdin.after(2s, "q")

  // The frames at 560 and 580 ms would give 0.25 and 0.23.
  expect main() == 0 and Stdout.out.contains("0.24 beat")
}

test "a lap is played from start to finish" {
  run_as_written()
  Stdin.after(1s, "\r")
  for at in [750, 1500, 2250, 3000, 3563, 4125, 4875, 5625, 6375, 6938, 7500] {
    Stdin.after(1s + Duration.from_ms(at), " ")
  }

  Stdin.after(12s, "q")
  expect main() == 0 and Stdout.out.contains("11 claps to 10")
}

test "Ctrl-C isn't a success" {
  run_as_written()
  Stdin.after(1s, "\x03")
  expect main() == 130
}

test "the terminal is put back after SIGTERM" {
  run_as_written()  // If the signal were lost, the program would rightly keep running.
  Signals.after(1s, :term)
  _ = main()
  expect Terminal.mode is :normal and Signals.exit_signal == :term
}

test "it says so if there's no terminal" {
  Terminal.attached = false
  expect main() == 1 and Log.lines.any(line => line.contains("can't use the terminal"))
}
