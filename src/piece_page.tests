import ./app { App }
import ./cases { Pause, concert_opening, lapped_at, late, rehearsal_opening }
import ./levels { Level }
import ./partner { Delay }
import ./screens { Columns, Rows, find_cells, large_enough }
import ./seats { Seat, left, right }

// The sidebar

test "the sidebar shows the counts, the holds so far and the partner's tug" {
  var seat = Seat.new()
  seat.press("\r ")
  seat.wait(770)
  seat.press(" ")
  screen = seat.screen()
  expect screen.contains("Claps: you 2, Ada 2") and screen.contains("Start together  ● ● ○ ○")
  expect screen.contains("Waiting  █████████. 10 ms")
}

test "the ring and the sidebar name the partner who plays, and list their holds" {
  var seat = Seat.new()
  seat.press(right + "\r ")
  seat.wait(1500)
  screen = seat.screen()
  expect screen.contains("You    Bram") and screen.contains("Claps: you 1, Bram 3")
  expect screen.contains("1 Hold 0.33") and screen.contains("2 Hold 0.67")
}

test "a concert's holds fit the sidebar" {
  var seat = Seat.new(book: lapped_at([:rehearsal]))
  seat.perform("\r", concert_opening[..3])
  screen = seat.screen()
  expect screen.contains("Start together  ●●●○○○○○")
    and screen.contains("1 Hold 0.50       ○○○○○○○○")
}

test "a hurried beat stays on the meter until the next clap" {
  var seat = Seat.new()
  seat.press("\r ")
  seat.wait(700)
  seat.press(" ")
  seat.wait(400)
  expect seat.screen().contains("Hurrying ██████████ 12 ms")
}

test "a narrow screen has no sidebar, but still shows the hold" {
  var seat = Seat.new((50, 24))
  seat.press("\r ")
  expect seat.screen().contains("● ○ ○ ○") and not seat.screen().contains("Claps:")
}

test "the sidebar takes 66 columns" {
  columns = each(65, 66)
  var seat = Seat.new((columns, 24))
  seat.perform("\r", [750])
  expect seat.screen().contains("● ○ ○ ○")
  expect seat.screen().contains("Claps: you 1") == (columns == 66)
}

// The line under the ring

test "the player is told when to join, and when they've dropped a clap" {
  var seat = Seat.new()
  seat.press("\r")
  expect seat.screen().contains("join in with Space")
  seat.press(" ")
  seat.wait(1500)
  seat.press(" ")
  expect seat.screen().contains("You've dropped a clap.")
}

test "the advice changes just past a quarter beat behind, and just past a whole beat ahead" {
  (claps, gap, advice): (List<Int>, Int, Str) = each(
    ([3938], -250, "Gently! Drift, and don't jump."),
    ([3939], -252, "You're well behind. Drift forward: clap a little faster."),
    ([3375, 3750], 1000, "Too far. Ease off, back to the yellow stretch."),
    ([3375, 3749], 1002, "That's a clap too many. Leave one out."),
  )

  var seat = Seat.new()
  seat.perform("\r", rehearsal_opening + claps)
  expect seat.piece().course.gaps.last() == gap and seat.screen().contains(advice)
}

test "a dropped clap that was made up is still called one, until a hold is passed" {
  var seat = Seat.new()
  seat.perform("\r", rehearsal_opening + [4500, 4875, 5250, 6050, 6850, 7650, 8450, 9250])
  expect seat.piece().course.gaps.last() == -301
  expect seat.screen().contains("You've dropped a clap. Slip in an extra one.")
}

test "running away is called that" {
  var seat = Seat.new()
  seat.press("\r     ")
  expect seat.screen().contains("You ran too far ahead of Ada.")
}

// The marker

// The column and row of each marker on the screen. Its ink tells it from the dots of a tally.
fn Seat.markers(edit self) -> List<(Int, Int)> {
  find_cells(@frame(), tui.Style { ..inks.player, reverse: true }, glyph => glyph == '●')
}

test "the marker shows in Fitz's first stretch, where a small ring has the names" {
  (size, place) =
    each(((80, 12), (17, 4)), ((80, 13), (16, 4)), ((40, 16), (10, 5)), ((80, 24), (7, 8)))

  var seat = Seat.new(size)
  seat.perform(left + "\r", [600, 1200, 1800, 2400, 2850])
  expect seat.piece().course.gaps.last() == 197 and seat.screen().contains("Hold it there.")
  expect seat.markers() == [place]
}

// Checks the screen of a player who joined in unison, and clapped again after this pause.
fn expect_marker(size: (Int, Int), member: Member, level: Level, delay: Delay, pause: Int) {
  var app = App.new(lapped_at(Level.all), delay)
  app.start(member, level, 0)
  for at in late([0, pause], delay) { app.clap(at) }
  var seat = Seat { app, session: ui.Session.new(size) }
  expect seat.markers().size == 1

  // The marker mustn't hide anything either. A gap without its sign would read as another.
  (screen, course) = (seat.screen(), seat.piece().course)
  expect screen.contains("{words.beats(course.gaps[course.gaps.size - 1])} beat")
  expect screen.contains(words.tally(course, 0))
  expect screen.lines().any(line => line.contains(" You ") and line.contains(" {member.title}"))
}

test "the marker shows, from 40 by 16 or 80 by 12 up" (
  member: Member,
  level: Level,
  delay: Delay,
  pause: Pause,
  columns: Columns,
  rows: Rows,
) {
  size = large_enough(columns, rows)
  expect_marker(size, member, level, delay, pause)
}

test "the marker shows all the way around the smallest rings, ahead or behind" {
  size = each((80, 12), (80, 13), (80, 14), (40, 16))
  for pause in 0..1200 by 10 { expect_marker(size, :fitz, :concert, 0, pause) }
}
