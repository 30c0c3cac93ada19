// These tests run the real main on a fake terminal. Time is simulated, so waiting takes no time.
import sim
import sockets { FakeSignals }
import system { FakeDisk, FakeEnv, FakeLog, FakeStdin, FakeStdout }
import tasks
import unix { FakeTerminal }
import ./cases { jumps, late }
import ./cast { Member }
import ./players { Player }
import ./terminals { SlowTerminal }

fn disk_with_home() -> FakeDisk {
  var disk = FakeDisk.new()
  disk.folders["/home/me"] = true
  disk
}

with Env = FakeEnv { vars: Map.of_pairs([("HOME", "/home/me")]) },
  Fs, Disk, FileInfo, FileControl = disk_with_home(),
  Log = FakeLog.new(),
  Signals = FakeSignals.new(),
  Stdin = FakeStdin { input: [], stays_open: true },
  Stdout, Console = FakeStdout.new(),
  Terminal = FakeTerminal.new()

test "q quits, and the terminal is put back" {
  // If the q were lost, the program would rightly keep running.
  run_as_written()
  Stdin.after(2s, "q")
  expect main() == 0 and Terminal.mode is :normal
  expect Stdout.out.contains("GAIN ONE CLAP")
}

test "the bell rings once for each of the partner's claps, until it's muted" {
  run_as_written()
  Stdin.after(1s, "\r")
  Stdin.after(3400ms, "m")
  Stdin.after(9s, "q")

  // Ada claps at 1, 1.75, 2.5 and 3.25 s.
  expect main() == 0 and Stdout.out.count(byte => byte == 7) == 4
}

test "m turns the bell back on" {
  run_as_written()
  Stdin.after(1s, "m\r")
  Stdin.after(2s, "m")
  Stdin.after(3400ms, "q")

  // Ada's claps at 2.5 and 3.25 s ring, and the muted one at 1.75 s isn't made up.
  expect main() == 0 and Stdout.out.count(byte => byte == 7) == 2
}

test "a clap between two frames is timed by the key, and not by either frame" {
  run_as_written()
  Stdin.after(1s, "\r")
  Stdin.after(1570ms, " ")
  Stdin.after(2s, "q")

  // The frames at 560 and 580 ms would give 0.25 and 0.23.
  expect main() == 0 and Stdout.out.contains("0.24 beat")
}

test "a lap is played from start to finish" {
  run_as_written()
  Stdin.after(1s, "\r")
  for at in [750, 1500, 2250, 3000, 3563, 4125, 4875, 5625, 6375, 6938, 7500] {
    Stdin.after(1s + Duration.from_ms(at), " ")
  }

  Stdin.after(12s, "q")
  expect main() == 0 and Stdout.out.contains("11 claps to 10")
}

test "Ctrl-C isn't a success" {
  run_as_written()
  Stdin.after(1s, "\x03")
  expect main() == 130
}

test "the terminal is put back after SIGTERM" {
  run_as_written()  // If the signal were lost, the program would rightly keep running.
  Signals.after(1s, :term)
  _ = main()
  expect Terminal.mode is :normal and Signals.exit_signal == :term
}

test "it says so if there's no terminal" {
  Terminal.attached = false
  expect main() == 1 and Log.lines.any(line => line.contains("can't use the terminal"))
}

fn press_at(ms: Int, keys: Str) { Stdin.after(Duration.from_ms(ms), keys) }

test "m and q work while the book is shown" with Stdout = SlowTerminal {} {
  run_as_written()
  press_at(1000, "bm")
  press_at(1500, "\x1b")
  press_at(2000, "\r")
  press_at(4000, "\x1b")
  press_at(4500, "b")
  press_at(5000, "q")
  expect main() == 0 and Stdout.bell_times().is_empty()
  expect Stdout.screen_at(1500).contains("Your best laps")
  expect Stdout.screen_at(1500).contains("m unmute")
  expect Stdout.screen_at(4000).contains("Claps: you 0")
  expect Stdout.screen_at(5000).contains("Your best laps")
}

test "a terminal that stalls doesn't move a clap"
    with Stdout = SlowTerminal { stall: (3350, 4150) } {
  run_as_written()
  press_at(1000, "\r")
  for at in [1750, 2500, 3250, 4000] { press_at(at, " ") }
  press_at(4500, "q")
  expect main() == 0
  screen = Stdout.screen_at(4500)
  expect screen.contains("0.00 beat") and screen.contains("Start together  ● ● ● ●")
}

test "Esc stops a piece, however soon the next key follows" with Stdout = SlowTerminal {} {
  run_as_written()
  (key, shown) = each(
    (" ", "You stopped before lapping Ada."),
    ("\x1b", "You stopped before lapping Ada."),
    ("r", "Claps: you 0, Ada 0"),
    ("\r", "Claps: you 0, Bram 0"),
    ("\x1b[C", "play with Cleo"),
  )

  press_at(1000, "\r ")
  press_at(1500, "\x1b")
  press_at(1500 + each(0, 1, 20, 49, 60), key)
  press_at(2000, "q")
  expect main() == 0 and Stdout.screen_at(2000).contains(shown)
}

// The claps of a player who laps this member, in a piece that starts at 1 s.
fn winning_claps(member: Member) -> List<Int> {
  var piece = member.piece(1000), player = Player.new(1, 15.0)
  player.play(edit piece)
  piece.claps.map(clap => clap.at)
}

// The results of these claps, in a game that drew no frames until it was over.
fn results_of(member: Member, claps: [Int]) -> Text {
  var app = App.new(), session = ui.Session.new((80, 24))
  app.start(member, :rehearsal, 1000)
  for at in claps { app.clap(at) }
  app.finish(600_000)
  session.render((edit provider) => with ui.View = edit provider { view.show(edit app) }).text()
}

test "a slow terminal ends with the same lap and the same graph" with Stdout = SlowTerminal {} {
  run_as_written()
  (member, bytes_per_second, stall) = each(
    (Member.cleo, 10_000, (0, 0)),
    (Member.dov, 10_000, (0, 0)),
    (Member.elsa, 10_000, (0, 0)),
    (Member.bram, 1000, (0, 0)),
    (Member.fitz, 10_000, (3000, 12_000)),
    (Member.ada, 10_000, (500, 200_000)),
  )

  (Stdout.bytes_per_second, Stdout.stall) = (bytes_per_second, stall)
  claps = winning_claps(member)
  press_at(1000, "\x1b[C".repeat(Int(member)) + "\r")
  for at in claps { press_at(at, " ") }
  press_at(600_000, "q")
  expect main() == 0
  expect Stdout.screen_at(600_000).contains("You lapped {member.title}!")
  expect Stdout.screen_at(600_000) == results_of(member, claps)
}

test "frames and bells don't pile up while the terminal is stalled"
    with Stdout = SlowTerminal { stall: (1100, 11_000) } {
  run_as_written()
  sim.set_max_delay(0ms)
  press_at(1000, "\r")
  press_at(12_000, "q")
  expect main() == 0

  // Ada's 13 claps during the stall ring as one, and her next, at 11.5 s, is on time.
  caught_up = Stdout.output(1100, 11_050)
  expect caught_up.size < 5000 and caught_up.count(byte => byte == 7) == 1
  expect Stdout.output(11_500, 11_501).has(7)
}

// The frame that m made was sent before the alternate screen was left, and the cursor was shown.
fn expect_clean_exit(output: [u8]) {
  (before, after) = output.cut_bytes("\x1b[?1049l")
  expect after is not none and before.contains("unmute") and before.contains("\x1b[?25h")
}

test "a stalled terminal is put back too" with Stdout = SlowTerminal { stall: (1100, 3000) } {
  run_as_written()
  press_at(1000, "\r")
  press_at(1500, "m")
  if each(false, true) { press_at(2000, "q") } else { Signals.after(2s, :term) }
  _ = main()
  expect Terminal.mode is :normal and Stdout.screen_at(10_000).is_blank()
  expect_clean_exit(Stdout.output(3000, 10_000))
}

test "Ctrl-Z hands over a clean terminal, even a stalled one"
    with Stdout = SlowTerminal { stall: (1100, 3000) } {
  run_as_written()
  press_at(1000, "\r")
  press_at(1500, "m")
  press_at(2000, "\x1a")
  press_at(4000, "q")
  expect main() == 0
  expect_clean_exit(Stdout.output(3000, 4000))
}

test "Ctrl-Z pauses a piece, even on a stalled terminal" with Stdout = SlowTerminal {} {
  run_as_written()
  sim.set_max_delay(0ms)
  Stdout.stall = each((0, 0), (1100, 2000))
  press_at(1000, "\r ")
  press_at(1500, "\x1a")
  Signals.after(2300ms, :cont)

  // Ada had a third of her beat left.
  press_at(2550, " ")
  press_at(2700, "q")
  expect main() == 0
  screen = Stdout.screen_at(2700)
  expect screen.contains("Claps: you 2, Ada 2") and screen.contains(" 0.00 beat")
}

test "the bell rings at the partner's clap, and not at the next frame"
    with Stdout = SlowTerminal {} {
  run_as_written()
  sim.set_max_delay(0ms)
  press_at(1000, "\r")
  press_at(3400, "q")
  expect main() == 0
  expect Stdout.bell_times() == [1000, 1750, 2500, 3250]
}

const home_book = "/home/me/.gain-one-clap.json"

fn saved_score() -> Int? { book_file.load(home_book).best(:ada, :rehearsal) }

// Starts a piece at `start`, and claps at these times after it.
fn perform_at(start: Int, key: Str, claps: [Int]) {
  press_at(start, key)
  for at in claps { press_at(start + at, " ") }
}

test "a lap is in the home folder, however soon the game ends after it" {
  run_as_written()
  sim.set_max_delay(0ms)
  perform_at(1000, "\r", jumps(4155))
  (key, at) = (each("q", "\x03", ""), each(7000, 7001, 7100))
  if key == "" { Signals.after(Duration.from_ms(at + 1), :term) } else { press_at(at, key) }
  _ = main()
  expect saved_score() == 5
}

test "nothing is written without a lap" {
  run_as_written()
  perform_at(1000, "\r", jumps()[..8])
  press_at(7000, "\x1bq")
  expect main() == 0 and Fs.files.is_empty()
}

test "a lap that can't be saved says so, and counts until the game ends"
    with Stdout = SlowTerminal {} {
  run_as_written()
  match each(0..3) {
    0 => Env.vars.clear()
    1 => Env.arguments = ["--book", "no/such/folder"]
    else => Fs.free_bytes = 0
  }

  perform_at(1000, "\r", jumps())
  press_at(10_000, "\x1b[D\r")
  press_at(11_000, "q")
  expect main() == 1 and Fs.files.is_empty()
  expect Log.lines is [line] and line.contains("wasn't saved")
  expect Stdout.screen_at(10_000).contains("Score 0, a new best!  This lap wasn't saved.")
  expect Stdout.screen_at(11_000).contains("Concert")
}

test "the last try to save doesn't wait for a stalled terminal"
    with Stdout = SlowTerminal { stall: (8000, 20_000) } {
  run_as_written()
  Fs.free_bytes = 0
  perform_at(1000, "\r", jumps())
  press_at(10_000, "q")
  (status, was_saved) = tasks.all(main, () => {
    _ = tasks.sleep(9s)
    Fs.free_bytes = 1000
    _ = tasks.sleep(2s)
    Fs.files.has(home_book)
  })

  expect status == 0 and was_saved and Log.lines.is_empty()
}

test "a lap that the partner's clap completes is saved then, even if the terminal is stalled"
    with Stdout = SlowTerminal {} {
  run_as_written()
  sim.set_max_delay(0ms)
  Stdout.stall = each((0, 0), (3000, 9000))

  // The last clap is early, and tugs Ada's to 5990.
  perform_at(1000, "\r", jumps()[..8] + [5980])
  at = each(6989, 6990, 6991, 7100)
  press_at(at, each("q", "\x03"))
  _ = main()
  expect saved_score() == if at < 6990 { none } else { 0 }
}

test "with a delay, late claps make a lap, and the bell keeps its time"
    with Stdout = SlowTerminal {} {
  run_as_written()
  sim.set_max_delay(0ms)
  Env.arguments = ["--delay", "100"]
  perform_at(1000, "\r", late(jumps()))
  press_at(10_000, "q")
  expect main() == 0 and saved_score() == 0
  expect Stdout.bell_times() == List.filled_by(9, beat => 1000 + 750 * beat)
  expect Stdout.screen_at(1000).contains("Delay 100 ms")
  for at in 1500..7200 by 375 {
    screen = Stdout.screen_at(at)
    expect screen.contains("Delay 100 ms") and screen.contains("Keeping own time")
  }

  results = Stdout.screen_at(10_000)
  expect results.contains("9 claps to 8") and results.contains("★★☆ 2 lurches")
}

test "with a delay, the bell rings when the tugged partner claps" with Stdout = SlowTerminal {} {
  run_as_written()
  sim.set_max_delay(0ms)
  Env.arguments = ["--delay", "100"]
  (pressed, next_bell) = each((880, 1512), (970, 1512), (971, 1500), (830, 1490))
  perform_at(1000, "\r", [pressed])
  press_at(3000, "q")
  expect main() == 0 and Stdout.bell_times() == [1000, 1750, 1000 + next_bell]
}

test "a delay of 0 is no delay" with Stdout = SlowTerminal {} {
  run_as_written()
  sim.set_max_delay(0ms)
  if each(false, true) { Env.arguments = ["--delay", "0"] }
  perform_at(1000, "\r", late(jumps()))
  press_at(7200, "q")
  expect main() == 0 and not Stdout.output(0, 7200).contains("Delay")
  expect Stdout.screen_at(1900).contains("-0.13 beat")
  screen = Stdout.screen_at(7200)
  expect screen.contains("Claps: you 9") and screen.contains("Start together  ○ ○ ○ ○")
}

test "with a delay, a slow terminal ends with the same lap and the same graph"
    with Stdout = SlowTerminal { bytes_per_second: 10_000, stall: (3000, 12_000) } {
  run_as_written()
  Env.arguments = ["--delay", "250"]

  // Elsa answers a beat late anyway, so the delay changes nothing that she does.
  claps = winning_claps(:elsa)
  press_at(1000, "\x1b[D\x1b[D\r")
  for at in late(claps, 250) { press_at(at, " ") }
  press_at(600_000, "q")
  expect main() == 0 and Stdout.screen_at(600_000) == results_of(:elsa, claps)
}

test "with a delay, quitting doesn't cost a lap whose last clap has sounded"
    with Stdout = SlowTerminal {} {
  run_as_written()
  sim.set_max_delay(0ms)
  Stdout.stall = each((0, 0), (3000, 9000))
  Env.arguments = ["--delay", "30"]

  // The last clap tugs Ada's to 5988, which is counted at 6018.
  perform_at(1000, "\r", late(jumps()[..8] + [5950], 30))
  (key, at) = (each("q", "\x03", ""), each(6987, 6989, 7017, 7019))
  if key == "" { Signals.after(Duration.from_ms(at), :term) } else { press_at(at, key) }
  _ = main()
  expect saved_score() == if at < 6988 { none } else { 0 }
}
