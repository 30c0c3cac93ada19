import ./cases { concert_holds, concert_opening, jumps, lapped_at, rehearsal_opening, smooth_lap }
import ./levels { Level }
import ./players { Player }
import ./screens { Columns, Rows, asks_for_room, large_enough, one_line }
import ./seats { Seat, after_a_lap, cards, down, escape, left }

// How the piece ended

test "a lap leads to the results and a new partner, which more claps don't dismiss" {
  var seat = after_a_lap()
  seat.press("   ")
  expect seat.app.stage is :reviewing(:ada, _) and seat.screen().contains("You lapped Ada!")
  expect seat.screen().contains("1.00 ┤") and seat.screen().contains("Bram  Eager to agree")
  seat.press("\r")
  expect seat.app.stage is :playing(:bram, _)
}

test "a piece that's lost has results too, and can be tried again" {
  var seat = Seat.new()
  seat.press("\r ")
  seat.wait(3000)
  seat.wait(1500)
  expect seat.screen().contains("Ada carried on without you.  1 clap to 4")
  expect seat.screen().contains("1.00 ┤") and seat.screen().contains("Bram  Eager to agree")
  seat.press("r")
  expect seat.app.stage is :playing(:ada, piece) and not piece.has_begun()
}

test "however a piece ends, its graph stays up while the player claps on" {
  ending = each(Ending.all)
  var seat = Seat.new(book: lapped_at(if ending is :lurched { [:rehearsal] } else { [] }))
  seat.press("\r")
  match ending {
    :lapped => seat.play()
    :left_behind => {
      seat.press(" ")
      seat.wait(2250)
    }
    :ran_away => seat.press("     ")
    :lurched => seat.perform("", concert_opening + [6629])
    :stopped => seat.press(" " + escape)
  }

  seat.wait(1500)
  results = seat.screen()
  expect seat.app.stage is :reviewing(:ada, piece) and piece.ending == ending
  expect results.contains(words.verdict(ending, :ada)) and results.contains("1.00 ┤")
  expect seat.shows_card(1)
  for _ in 0..5 {
    seat.wait(700)
    seat.press(" ")
    expect seat.screen() == results
  }
}

test "the results of a lurch say so, and mark it on the graph" {
  var seat = Seat.new(book: lapped_at([:rehearsal]))
  screen = seat.results("\r", concert_opening + [6629])
  expect screen.contains("You lurched, and lost to Ada.  9 claps to 8")
    and screen.contains("1.00 ┤")
  expect screen.count("✗") == 2 and screen.contains("✗ lurch") and seat.offers(:bram, :concert)
}

test "a smooth lap earns three stars" {
  var seat = after_a_lap()
  expect seat.screen().contains("★★★ 0 lurches")
}

// The score and the book

test "a first lap is a new best, and opens that partner's concert" {
  var seat = Seat.new()
  screen = seat.results("\r", jumps(4155))
  expect screen.contains("9 claps to 8") and screen.contains("★★☆")
  expect screen.contains("Score 5, a new best!") and seat.offers(:bram, :rehearsal)
  seat.press(left)
  expect seat.offers(:ada, :concert)
  seat.press(down)
  expect seat.offers(:ada, :rehearsal)
}

test "a lower score is a new best, and a tie or a higher one has the best to beat" {
  var seat = Seat.new()
  _ = seat.results("\r", jumps(4155))
  expect seat.results("r", jumps(4128)).contains("Score 1, a new best!")
  expect seat.results("r", jumps(4128)).contains("Score 1, with 1 to beat.")
  expect seat.results("r", jumps(4155)).contains("Score 5, with 1 to beat.")

  before = copy seat.app.book
  seat.perform("r", jumps()[..8])
  seat.press(escape)
  expect seat.screen().contains("You stopped") and not seat.screen().contains("Score")
  expect seat.app.book == before and before.best(:ada, :rehearsal) == 1
}

test "a smooth lap of a concert opens the encore, which it laps too" {
  var seat = Seat.new(book: lapped_at([:rehearsal]))
  for (key, level) in [("\r", Level.concert), (left + "\r", Level.encore)] {
    screen = seat.results(key, smooth_lap)
    expect screen.contains("You lapped Ada!  25 claps to 24") and screen.contains("★★★")
    expect screen.contains("Score 8, a new best!") and seat.app.book.best(:ada, level) == 8
  }
}

test "a lurch into place has no score, and leaves the book as it was" {
  var seat = Seat.new(book: lapped_at([:rehearsal]))
  screen = seat.results("\r", concert_holds + [14_988])
  expect screen.contains("You lurched, and lost to Ada.  21 claps to 20")
  expect not screen.contains("Score") and seat.app.book == lapped_at([:rehearsal])
}

test "only the results of a lap say that it wasn't saved" {
  var seat = Seat.new()
  _ = seat.results("\r", jumps())
  seat.app.note_failed_save()
  expect seat.screen().contains("This lap wasn't saved.")
  seat.press("r " + escape)
  expect not seat.screen().contains("wasn't saved") and seat.app.has_unsaved_lap()
}

test "the results congratulate the player from the 18th lap on" {
  var book = lapped_at([:rehearsal, :concert])
  for member in Member.all[1..] { book.record(member, :encore, 50) }
  var seat = Seat.new(each((80, 24), (40, 16), (80, 12)), book)
  expect not seat.results("\r", concert_opening + [6629]).contains("Congratulations")
  expect seat.results("r", smooth_lap).contains("Congratulations")
  expect seat.results("r", concert_opening + [6629]).contains("Congratulations")
}

// The graph

// The graph's rows from the top, each as its label and whether the player's line starts on it.
fn Seat.graph_rows(edit self) -> List<(Text, Bool)> {
  var rows = List<(Text, Bool)>()
  for runs in @frame().runs() {
    line = runs.map(run => run.text).join("")
    (label, some(plot)) = line.replace("      │", "┤").cut_text("┤") else continue
    is_line = runs.any(
      run => run.style != inks.faint and run.style != inks.plain and plot.starts_with(run.text)
    )
    rows.push((Text(label.trim()), is_line))
  }

  rows
}

test "claps in unison are drawn on the row labelled 0.00, even after a stumble" {
  var seat = Seat.new()
  seat.perform(left + "\r", [600, 1200, 1800, 2400, 3900])
  seat.wait(100)
  seat.press(escape)
  rows = seat.graph_rows()
  expect rows.filter(row => row.1) == [("0.00", true)] and rows[0].0 == "1.00"
}

test "a graph of one row is labelled 0.00" {
  var seat = Seat.new((40, 16), lapped_at(Level.all))
  seat.perform("\r", rehearsal_opening)
  seat.wait(100)
  seat.press(escape)
  expect seat.graph_rows() == [("0.00", true)]
}

test "an hour in unison still ends with its graph" {
  var app = App.new()
  app.start(:ada, :rehearsal, 0)
  for beat in 0..=4800 { app.clap(750 * beat) }
  app.finish(3_600_000)
  var seat = Seat { app, session: ui.Session.new((80, 24)) }
  screen = seat.screen()
  expect screen.contains("4,801 claps to 4,801, in 3600 s") and screen.contains("1.00 ┤")
}

// Small screens

test "the graph has a legend if there's room" {
  var seat = after_a_lap()
  expect seat.screen().contains("Your lead in beats:")
}

test "shorter results drop the card's border, and then the legend" {
  (rows, has_border, has_legend) =
    each((20, true, true), (19, false, true), (16, false, true), (15, false, false))

  var seat = Seat.new((80, rows))
  seat.perform("\r", [750])
  seat.press(escape)
  screen = seat.screen()
  expect screen.contains("Your next partner") == has_border
  expect screen.contains("Your lead in beats:") == has_legend
  expect screen.contains("0.00 ┤") and screen.contains("Bram  Eager to agree")
}

test "a small screen still ends with a graph" {
  var seat = after_a_lap(each((50, 16), (80, 12)))
  expect seat.screen().contains("1.00 ┤") and seat.screen().contains("Pulls up to 25 ms")
}

test "a piece that was stopped has its graph at 80 by 10 and 40 by 14" {
  var seat = Seat.new(each((80, 10), (40, 14)))
  seat.press("\r " + escape)
  screen = seat.screen()
  expect screen.contains("You stopped before lapping Ada.") and screen.contains("0.00 ┤")
}

test "the results have the graph and the next card, from 40 by 16 or 80 by 12 up" (
  member: Member,
  drawn_level: Level,
  ending: Ending,
  columns: Columns,
  rows: Rows,
) {
  level = if ending is :lurched and drawn_level is :rehearsal { Level.concert } else { drawn_level }
  var app = App.new(lapped_at(Level.all[..Int(level)]))
  var piece = member.piece(0, level)
  var player = Player.new(1, 15.0)
  player.play(edit piece)
  app.start(member, level, 0)
  claps: List<Int> = match ending {
    :lapped => piece.claps.map(clap => clap.at)
    :ran_away => [0, 0, 0, 0, 0]
    :lurched => List.filled_by(9, beat => member.period * min(beat, 7))
    :left_behind | :stopped => [0]
  }

  for at in claps { app.clap(at) }
  app.finish(if ending is :stopped { 0 } else { 600_000 })
  size = large_enough(columns, rows)
  var seat = Seat { app, session: ui.Session.new(size) }
  screen = seat.screen()
  expect screen.contains(words.verdict(ending, member)) and screen.contains("0.00 ┤")

  (_, _, pull, reach) = cards[Int(member.next())]
  unwrapped = one_line(screen)
  expect unwrapped.contains("Pulls up to {pull} ms a beat, toward claps within {reach} ms.")
  expect unwrapped.contains("{level.title} {levels.describe(level)}")
}

// Widths, each with the number of rows from which the results must have a graph. A narrower screen
// wraps more of the text, and one of 11 columns needn't have a graph at all.
const rows_for_graph: List<(Int, Int?)> = [
  (11, none),
  (12, 39),
  (13, 36),
  (16, 30),
  (20, 22),
  (24, 20),
  (30, 18),
  (39, 14),
  (40, 14),
  (50, 14),
  (60, 11),
  (71, 10),
  (80, 10),
  (100, 10),
  (200, 10),
]

test "the results have a graph at each size that must, and otherwise have one or ask for room" {
  (columns, enough_rows) = each(rows_for_graph)

  // These results have the most to say.
  var seat = Seat.new(book: lapped_at(Level.all))
  _ = seat.results("\r", smooth_lap)
  seat.app.note_failed_save()
  for rows in 5..if columns < 30 { 48 } else { 20 } {
    seat.session.resize((columns, rows))
    screen = seat.screen()
    has_graph = screen.contains("0.00 ┤")
    if enough_rows is some(enough) and rows >= enough { expect has_graph }
    expect asks_for_room(screen) != has_graph
  }
}
