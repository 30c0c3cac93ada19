import ./cases { concert_opening, jumps, lapped_at, late, smooth_lap }
import ./levels { Level }
import ./piece { Ending }
import ./seats { Seat, down, escape, left, right, up }

// Choosing a piece

test "with no book, Up and Down change nothing" {
  var seat = Seat.new()
  before = seat.screen()
  seat.press(each(up, down))
  expect seat.offers(:ada, :rehearsal) and seat.screen() == before
}

test "Up and Down choose among the open levels, and stop at the ends" {
  var book = lapped_at([:rehearsal])
  book.record(:bram, :concert, 50)
  var seat = Seat.new(book: book)
  for (key, member, level) in [
    (up, Member.ada, Level.concert),
    (down, Member.ada, Level.rehearsal),
    (down, Member.ada, Level.rehearsal),
    (right, Member.bram, Level.encore),
    (up, Member.bram, Level.encore),
    (down, Member.bram, Level.concert),
    (down, Member.bram, Level.rehearsal),
    (up, Member.bram, Level.concert),
    (left, Member.ada, Level.concert),
  ] {
    seat.press(key)
    expect seat.offers(member, level)
  }
}

test "the level on the card is played and named, and r repeats it" {
  steps_down = each(0..3)
  level = Level.all[2 - steps_down]
  var seat = Seat.new(each((80, 24), (40, 16)), lapped_at(Level.all))
  seat.press(down.repeat(steps_down) + "\r ")
  expect seat.piece().course.level == level and seat.screen().contains(level.title)
  seat.press(escape)
  expect seat.app.up_next == :bram and seat.app.level == :encore
  seat.press(right + down + "r")
  expect seat.app.stage is :playing(:ada, piece) and piece.course.level == level

  // Backing out keeps the choice.
  seat.press(escape)
  expect seat.app.up_next == :ada and seat.app.level == level
}

// Clapping and stopping

test "Space claps at the time that it's pressed" {
  var seat = Seat.new()
  seat.wait(5000)
  seat.press("\r")
  seat.wait(563)
  seat.press(" ")
  expect seat.screen().contains("0.25")
  expect seat.app.stage is :playing(_, piece) and piece.claps[0].at == 5563
}

test "Esc stops a piece, or goes back if it hasn't begun" {
  var seat = Seat.new()
  seat.press("\r")
  seat.press(escape)
  expect seat.app.stage is :welcome
  seat.press("\r ")
  seat.press(escape)
  expect seat.screen().contains("You stopped before lapping Ada.")
}

// Clapping and stopping with a delay

test "with no delay, late claps pass no hold" {
  var seat = Seat.new()
  seat.perform("\r", late(jumps()))
  piece = seat.piece()
  expect piece.course.gaps[..4] == [-131, -115, -99, -83]
  expect piece.claps.size == 9 and piece.course.passed.is_empty() and piece.ending is none
}

test "the delay lasts from piece to piece" {
  var seat = Seat.new(delay: 100)
  _ = seat.results("\r", late(jumps()))
  seat.perform(each("\r", "r", left + "\r"), [100])
  expect seat.screen().contains("Delay 100 ms") and seat.piece().course.gaps == [0]
}

test "a lap is scored by where its claps count" {
  var seat = Seat.new(delay: 250)
  screen = seat.results("\r", [1000, 1750, 2500, 3250, 3625, 4405, 5125, 5875, 6250])
  expect screen.contains("You lapped Ada!  9 claps to 8") and screen.contains("Score 5,")
}

test "the partner is tugged toward where a clap counts" {
  var seat = Seat.new(delay: 100)
  seat.perform("\r", [880])
  expect seat.piece().course.gaps == [-39] and seat.screen().contains("Waiting  ██████████ 12 ms")
}

test "clapping together is judged by where the clap counts" {
  var seat = Seat.new(delay: 100)
  last = each(6150, 6151)
  seat.perform("\r", late(jumps()[..8]) + [last])
  seat.wait(200)
  expect seat.piece().ending == if last == 6150 { :lapped } else { none }
}

test "a lurch is judged by where the clap counts" {
  (last, gap, ending) = each((6670, 147, none), (6669, 162, some(Ending.lurched)))
  var seat = Seat.new(book: lapped_at([:rehearsal]), delay: 40)
  seat.perform("\r", late(concert_opening, 40) + [last])
  expect seat.piece().course.gaps.last_items(2) == [0, gap] and seat.piece().ending == ending
}

test "Esc isn't shifted, and goes back if the only clap was too early to count" {
  var seat = Seat.new(delay: 100)
  seat.perform("\r", [99])
  seat.press(escape)
  expect seat.app.stage is :welcome
  seat.perform("\r", [100])
  seat.wait(650)
  seat.press(escape)
  expect seat.screen().contains("You stopped before lapping Ada.  1 clap to 2")
}

// The book

test "b or Esc goes back from the book to the same screen, whatever was pressed there" {
  var seat = Seat.new(book: lapped_at([:rehearsal]))
  if each(false, true) { _ = seat.results("\r", smooth_lap) }
  seat.press(right + down)
  before = seat.screen()
  seat.press("b \rr" + right + up)
  expect seat.screen().contains("Your best laps")
  seat.press(each("b", escape))
  expect seat.screen() == before
}

test "b does nothing during a piece" {
  var seat = Seat.new()
  seat.press("\r b")
  expect seat.screen().contains("Claps: you 1")
  seat.press(escape)
  expect seat.screen().contains("You stopped")
}
