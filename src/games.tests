// These tests run several games, in turn or at once, on one simulated machine.
import file_details
import io
import sim
import tasks
import extra/tui
import server/scenarios { HostProcess, read_file, run_command, start_command, write_file }
import ./book_file
import ./cases { jumps, late, smooth_lap }
import ./main
import ./screens { one_line }

fn on_one_machine(scene: fn()) {
  // Scores depend on the exact times of claps.
  sim.set_max_delay(0ms)
  scenarios.run(main.main, autostart: false, scene)
}

fn pause(ms: Int) { _ = tasks.sleep(Duration.from_ms(ms)) }

fn open_game(book: Str = "book", options: Str = "") -> HostProcess {
  game = start_command("--book {book} {options}", has_terminal: true)
  pause(1000)
  game
}

// What the game shows 2 s after these keys, with one space between its words.
fn press(game: HostProcess, keys: Str) -> Text {
  game.type_text(keys)
  pause(2000)
  var pane = tui.Pane.new(80, 24, 0)
  _ = pane.push(game.terminal_output().bytes)
  one_line(pane.frame(0).text())
}

// Starts a piece, and returns at its last clap.
fn perform(game: HostProcess, claps: [Int], key: Str = "\r") {
  game.type_text(key)
  var now = 0
  for at in claps {
    pause(at - now)
    now = at
    game.type_text(" ")
  }
}

fn quit(game: HostProcess) {
  game.type_text("q")
  expect game.wait_for_exit(5s) == 0
}

test "the next game remembers a lap, and offers the first unlapped piece" with scenarios {
  on_one_machine(() => {
    first = open_game()
    perform(first, jumps())
    pause(100)
    quit(first)

    second = open_game()
    welcome = press(second, "")
    expect welcome.contains("play with Bram") and welcome.contains("Rehearsal")
    page = press(second, "b")
    expect page.contains("Ada 0 open locked") and page.contains("1 of 18")
    quit(second)
  })
}

test "a second game that's open doesn't lose the first one's best" with scenarios {
  on_one_machine(() => {
    (first, second) = (open_game(), open_game())
    perform(first, jumps())
    perform(second, jumps(4155))
    expect press(second, "").contains("Score 5, with 0 to beat.")
    quit(first)
    quit(second)

    third = open_game()
    expect press(third, "b").contains("Ada 0 open locked")
    quit(third)
  })
}

test "a file that isn't a book is named in one line, and left as it is" with scenarios {
  on_one_machine(() => {
    write_file("list.txt", "shopping list")
    outcome = run_command("--book list.txt")
    expect outcome.exit_code == 1 and outcome.stdout == ""
    expect outcome.stderr == "gain-one-clap: list.txt isn't a book of laps\n"
    expect read_file("list.txt") == "shopping list"
  })
}

test "a level whose rehearsal is missing from the book keeps its score, and opens again"
    with scenarios {
  on_one_machine(() => {
    write_file("book", `{"best_laps":[[["ada","concert"],7]]}`)
    game = open_game()
    welcome = press(game, "")
    expect welcome.contains("play with Ada") and welcome.contains("Rehearsal")
    expect press(game, "\x1b[A") == welcome
    before = press(game, "b")
    expect before.contains("Ada open 7 locked") and before.contains("1 of 18")

    perform(game, jumps(), "b\r")
    expect press(game, "").contains("You lapped Ada!")
    offer = press(game, "\x1b[D")
    expect offer.contains("play with Ada") and offer.contains("Encore")
    after = press(game, "b")
    expect after.contains("Ada 0 7 open") and after.contains("2 of 18")
    quit(game)
  })
}

test "a book of 1 MiB opens, and a larger one is named in one line and left as it is"
    with scenarios {
  on_one_machine(() => {
    largest = `{"best_laps":[[["ada","rehearsal"],9]]}`.pad_end(1_048_576)
    write_file("padded", largest)
    game = open_game("padded")
    welcome = press(game, "")
    expect welcome.contains("play with Bram") and welcome.contains("Rehearsal")
    quit(game)

    write_file("padded", largest + " ")
    outcome = run_command("--book padded")
    expect outcome.exit_code == 1 and read_file("padded") == largest + " "
    expect outcome.stderr == "gain-one-clap: can't read the book \"padded\": it's too large\n"
  })
}

test "a folder isn't a book" with scenarios {
  on_one_machine(() => {
    write_file("shelf/list.txt", "")
    outcome = run_command("--book shelf")
    expect outcome.exit_code == 1 and outcome.stderr.lines().size == 1
    expect outcome.stderr.contains("shelf")
  })
}

test "a lap in a folder that can't be written still counts, and a later save includes it"
    with scenarios {
  on_one_machine(() => {
    io.make_folders("shelf")
    file_details.chmod("shelf", 0o555)
    game = open_game("shelf/book")
    perform(game, jumps())
    expect press(game, "").contains("This lap wasn't saved.") and read_file("shelf/book") is none

    file_details.chmod("shelf", 0o755)
    perform(game, smooth_lap, "\x1b[D\r")
    results = press(game, "")
    expect results.contains("Score 8, a new best!") and not results.contains("wasn't saved")
    quit(game)

    later = open_game("shelf/book")
    expect press(later, "b").contains("Ada 0 8 open")
    quit(later)
  })
}

test "whatever fails while a lap is saved, the book is the old one or the new" with scenarios {
  on_one_machine(() => {
    before = `{"best_laps":[[["ada","rehearsal"],5],[["dov","rehearsal"],7]]}`
    after = `{"best_laps":[[["ada","rehearsal"],0],[["dov","rehearsal"],7]]}`
    write_file("book", before)
    game = open_game()

    // This test runs many times, and a tiny ring is quicker to draw.
    game.resize(4, 4)
    perform(game, jumps()[..8], "\x1b[D\x1b[B\r")
    pause(375)
    game.resize(80, 24)
    results = simulate(() => press(game, " \x1b"))
    game.signal(:kill)

    expect read_file("book") == before or read_file("book") == after
    if results.contains("Score 0") and not results.contains("wasn't saved") {
      expect read_file("book") == after
    }
  })
}

test "a lap with a delay goes in the book unmarked, and the delay isn't saved" with scenarios {
  on_one_machine(() => {
    first = open_game(options: "--delay 100")
    perform(first, late(jumps()))
    expect press(first, "").contains("Score 0, a new best!")
    quit(first)
    expect read_file("book") == `{"best_laps":[[["ada","rehearsal"],0]]}`

    second = open_game()
    expect not press(second, "").contains("Delay")
    expect press(second, "b").contains("Ada 0 open locked")
    quit(second)
  })
}

test "a delay that isn't a whole number from 0 to 250 is refused in one line" with scenarios {
  on_one_machine(() => {
    for value in ["251", "-1", "1.5", "soon", "", "100ms", "99999999999999999999"] {
      outcome = run_command("--delay {value}")
      expect outcome.exit_code == 2 and outcome.stdout == ""
      expect outcome.stderr.lines().size == 1 and outcome.stderr.contains("--delay")
    }
  })
}

test "the help lists --delay" with scenarios {
  on_one_machine(() => { expect run_command("--help").stdout.contains("--delay MS") })
}

// The lines that the game printed after its screen had closed.
fn last_words(game: HostProcess) -> List<Text> {
  output = game.terminal_output()
  (_, some(after)) = output.cut_text("\x1b[?1049l") else panic("the screen wasn't closed")
  var pane = tui.Pane.new(200, 24, 0)
  _ = pane.push(after.bytes)
  pane.frame(0).text().trim().lines().map(line => Text(line))
}

fn reports_lost_lap(game: HostProcess, book: Str) -> Bool {
  last_words(game) is [line] and line.contains("wasn't saved") and line.contains(book)
}

test "a lap that wasn't saved is reported at the end, whether or not the results were shown"
    with scenarios {
  (key, at, status) = each(("q", 6100, 1), ("q", 7200, 1), ("q", 8500, 1), ("\x03", 6100, 130))
  on_one_machine(() => {
    game = open_game("nofolder/book")
    perform(game, jumps())
    pause(at - 6000)
    game.type_text(key)
    expect game.wait_for_exit(5s) == status and reports_lost_lap(game, "nofolder/book")
  })
}

test "a game with no lap has nothing to report, even if it couldn't have saved one" with scenarios {
  on_one_machine(() => {
    game = open_game("nofolder/book")
    perform(game, jumps()[..4])
    pause(100)
    quit(game)
    expect last_words(game).is_empty()
  })
}

const adas_lap = `{"best_laps":[[["ada","rehearsal"],0]]}`

test "a lap that's only counted on quitting is saved, or else reported" with scenarios {
  book = each("book", "nofolder/book")
  on_one_machine(() => {
    game = open_game(book, "--delay 250")
    perform(game, late(jumps()[..8], 250) + [6210])
    pause(15)
    game.type_text("q")
    status = game.wait_for_exit(5s)
    if book == "book" {
      expect status == 0 and last_words(game).is_empty() and read_file(book) == adas_lap
    } else {
      expect status == 1 and reports_lost_lap(game, book)
    }
  })
}

test "a file that turns out not to be a book is left as it is, and the lap is reported"
    with scenarios {
  on_one_machine(() => {
    game = open_game("mine")
    write_file("mine", "hello")
    perform(game, jumps())
    pause(100)
    game.type_text("q")
    expect game.wait_for_exit(5s) == 1 and reports_lost_lap(game, "mine")
    expect read_file("mine") == "hello"
  })
}

test "a save that failed is tried again on quitting, even after another piece" with scenarios {
  on_one_machine(() => {
    game = open_game("later/book")
    perform(game, jumps())
    expect press(game, "").contains("This lap wasn't saved.")
    expect press(game, "\r").contains("Claps: you 0, Bram 0")
    expect press(game, "\x1b").contains("play with Bram")
    io.make_folders("later")
    quit(game)
    expect last_words(game).is_empty() and read_file("later/book") == adas_lap
  })
}

type Outcome = good_lap | poor_lap | given_up
data Round { can_save: Bool, outcome: Outcome }
type Rounds = List<Round> where 1 <= it.size <= 3
type Wait = Int where 0 <= it <= 2000
type Exit = q | ctrl_c | sigterm | sigint | hangup

fn allow_saves(is_allowed: Bool) {
  file_details.chmod("shelf", if is_allowed { 0o755 } else { 0o555 })
}

// Plays Ada's rehearsal, and returns the score if it's a lap.
fn play_round(game: HostProcess, round: Round, is_first: Bool) -> Int? {
  (claps, points): (List<Int>, Int?) = match round.outcome {
    :good_lap => (jumps(), 0)
    :poor_lap => (jumps(4155), 5)
    :given_up => ([750], none)
  }

  if not is_first { game.type_text("\x1b") }
  pause(100)
  allow_saves(round.can_save)
  perform(game, claps, if is_first { "\r" } else { "\x1b[D\x1b[B\r" })
  pause(1)
  points
}

// Returns the status that it would end with if nothing were wrong.
fn end_game(game: HostProcess, exit: Exit) -> Int {
  match exit {
    :q => game.type_text("q")
    :ctrl_c => game.type_text("\x03")
    :sigterm => game.signal(:term)
    :sigint => game.signal(:int)
    :hangup => game.signal(:hup)
  }

  match exit {
    :q => 0
    :ctrl_c | :sigint => 130
    :sigterm => 143
    :hangup => 129
  }
}

test "however a game ends, each lap is saved if it can be, or else the player is told" (
  rounds: Rounds,
  can_save_at_end: Bool,
  wait: Wait,
  exit: Exit,
) with scenarios {
  on_one_machine(() => {
    io.make_folders("shelf")
    game = open_game("shelf/book")
    game.resize(4, 4)
    var scores = List<Int>(), has_failed = false
    for index, round in rounds {
      points = play_round(game, round, index == 0) else continue
      scores.push(points)
      has_failed = not round.can_save
    }

    // A save that's meant to work has to finish before the disk is broken.
    if not has_failed and not can_save_at_end { pause(100) }
    allow_saves(can_save_at_end)
    pause(wait)
    usual = end_game(game, exit)
    status = game.wait_for_exit(5s)
    if has_failed and not can_save_at_end {
      expect reports_lost_lap(game, "shelf/book") and status == if exit is :q { 1 } else { usual }
    } else {
      expect last_words(game).is_empty() and status == usual
      expect book_file.load("shelf/book").best(:ada, :rehearsal) == scores.min()
      expect io.exists("shelf/book") != scores.is_empty()
    }
  })
}

// Takes a turn with the book, as another game's save would, and keeps it for this long.
fn hold_book(ms: Int) {
  io.update("book", _ => {
    pause(ms)
    copy `{"best_laps":[[["dov","rehearsal"],7]]}`.bytes
  })
}

// The lap's own save gives up after 3 s, and the game is ended as that begins.
test "the last try waits 3 s for another game, however the game was ended" with scenarios {
  (exit, held_for) = (each(Exit.all), each(5800, 6200))
  on_one_machine(() => {
    game = open_game()
    game.resize(4, 4)
    perform(game, jumps()[..8])
    pause(365)
    (usual, _) = tasks.all(
      () => {
        pause(10)
        game.type_text(" ")
        pause(1)
        end_game(game, exit)
      },
      () => hold_book(held_for),
    )

    status = game.wait_for_exit(5s)
    if held_for < 6000 {
      expect last_words(game).is_empty() and status == usual
      expect read_file("book") == `{"best_laps":[[["dov","rehearsal"],7],[["ada","rehearsal"],0]]}`
    } else {
      expect reports_lost_lap(game, "book") and status == if exit is :q { 1 } else { usual }
    }
  })
}
