import ./cases { Pause, concert_opening, jumps, lapped_at, late, rehearsal_opening, smooth_lap }
import ./levels { Level }
import ./partner { Delay }
import ./piece { Ending }
import ./screens { Columns, Rows, find_cells, large_enough }
import ./seats { Seat, cards, down, escape, left, right, up }

test "the welcome states the partner's pull, and the arrows choose another" {
  var seat = Seat.new()
  expect seat.screen().contains("Pulls up to 12 ms a beat, toward claps within 120 ms.")
  seat.press(right)
  expect seat.screen().contains("play with Bram")
  seat.press(left + left)
  expect seat.screen().contains("play with Fitz")
}

test "Space claps at the time that it's pressed" {
  var seat = Seat.new()
  seat.wait(5000)
  seat.press("\r")
  seat.wait(563)
  seat.press(" ")
  expect seat.screen().contains("0.25")
  expect seat.app.stage is :playing(_, piece) and piece.claps[0].at == 5563
}

test "a piece stays on the screen for 1.5 s after it ends, whatever claps follow" {
  var seat = Seat.new()
  seat.press("\r")
  seat.play()
  for _ in 0..2 {
    seat.wait(700)
    seat.press(" ")
  }

  seat.wait(99)
  expect seat.app.stage is :playing(_, _) and seat.screen().contains("You lapped Ada!")
  seat.wait(1)
  expect seat.app.stage is :reviewing(_, _)
}

test "Esc stops a piece, or goes back if it hasn't begun" {
  var seat = Seat.new()
  seat.press("\r")
  seat.press(escape)
  expect seat.app.stage is :welcome
  seat.press("\r ")
  seat.press(escape)
  expect seat.screen().contains("You stopped before lapping Ada.")
}

test "running away is called that" {
  var seat = Seat.new()
  seat.press("\r     ")
  expect seat.screen().contains("You ran too far ahead of Ada.")
}

test "the sidebar shows the counts, the holds so far and the partner's tug" {
  var seat = Seat.new()
  seat.press("\r ")
  seat.wait(770)
  seat.press(" ")
  screen = seat.screen()
  expect screen.contains("Claps: you 2, Ada 2") and screen.contains("Start together  ● ● ○ ○")
  expect screen.contains("Waiting  █████████. 10 ms")
}

test "the ring and the sidebar name the partner who plays, and list their holds" {
  var seat = Seat.new()
  seat.press(right + "\r ")
  seat.wait(1500)
  screen = seat.screen()
  expect screen.contains("You    Bram") and screen.contains("Claps: you 1, Bram 3")
  expect screen.contains("1 Hold 0.33") and screen.contains("2 Hold 0.67")
}

test "the player is told when to join, and when they've dropped a clap" {
  var seat = Seat.new()
  seat.press("\r")
  expect seat.screen().contains("join in with Space")
  seat.press(" ")
  seat.wait(1500)
  seat.press(" ")
  expect seat.screen().contains("You've dropped a clap.")
}

test "a hurried beat stays on the meter until the next clap" {
  var seat = Seat.new()
  seat.press("\r ")
  seat.wait(700)
  seat.press(" ")
  seat.wait(400)
  expect seat.screen().contains("Hurrying ██████████ 12 ms")
}

test "a narrow screen has no sidebar, but still shows the hold" {
  var seat = Seat.new((50, 24))
  seat.press("\r ")
  expect seat.screen().contains("● ○ ○ ○") and not seat.screen().contains("Claps:")
}

test "the sidebar takes 66 columns" {
  columns = each(65, 66)
  var seat = Seat.new((columns, 24))
  seat.perform("\r", [750])
  expect seat.screen().contains("● ○ ○ ○")
  expect seat.screen().contains("Claps: you 1") == (columns == 66)
}

test "the advice changes just past a quarter beat behind, and just past a whole beat ahead" {
  (claps, gap, advice): (List<Int>, Int, Str) = each(
    ([3938], -250, "Gently! Drift, and don't jump."),
    ([3939], -252, "You're well behind. Drift forward: clap a little faster."),
    ([3375, 3750], 1000, "Too far. Ease off, back to the yellow stretch."),
    ([3375, 3749], 1002, "That's a clap too many. Leave one out."),
  )

  var seat = Seat.new()
  seat.perform("\r", rehearsal_opening + claps)
  expect seat.piece().course.gaps.last() == gap and seat.screen().contains(advice)
}

test "a dropped clap that was made up is still called one, until a hold is passed" {
  var seat = Seat.new()
  seat.perform("\r", rehearsal_opening + [4500, 4875, 5250, 6050, 6850, 7650, 8450, 9250])
  expect seat.piece().course.gaps.last() == -301
  expect seat.screen().contains("You've dropped a clap. Slip in an extra one.")
}

// The column and row of each marker on the screen. Its ink tells it from the dots of a tally.
fn Seat.markers(edit self) -> List<(Int, Int)> {
  find_cells(@frame(), tui.Style { ..inks.player, reverse: true }, glyph => glyph == '●')
}

test "the marker shows in Fitz's first stretch, where a small ring has the names" {
  (size, place) =
    each(((80, 12), (17, 4)), ((80, 13), (16, 4)), ((40, 16), (10, 5)), ((80, 24), (7, 8)))

  var seat = Seat.new(size)
  seat.perform(left + "\r", [600, 1200, 1800, 2400, 2850])
  expect seat.piece().course.gaps.last() == 197 and seat.screen().contains("Hold it there.")
  expect seat.markers() == [place]
}

test "a small screen cuts the instructions short, and not the partner's pull" {
  var seat = Seat.new((50, 16))
  expect seat.screen().contains("Pulls up to 12 ms")
}

// Checks the screen of a player who joined in unison, and clapped again after this pause.
fn expect_marker(size: (Int, Int), member: Member, level: Level, delay: Delay, pause: Int) {
  var app = App.new(lapped_at(Level.all), delay)
  app.start(member, level, 0)
  for at in late([0, pause], delay) { app.clap(at) }
  var seat = Seat { app, session: ui.Session.new(size) }
  expect seat.markers().size == 1

  // The marker mustn't hide anything either. A gap without its sign would read as another.
  (screen, course) = (seat.screen(), seat.piece().course)
  expect screen.contains("{words.beats(course.gaps[course.gaps.size - 1])} beat")
  expect screen.contains(words.tally(course, 0))
  expect screen.lines().any(line => line.contains(" You ") and line.contains(" {member.title}"))
}

test "the marker shows, from 40 by 16 or 80 by 12 up" (
  member: Member,
  level: Level,
  delay: Delay,
  pause: Pause,
  columns: Columns,
  rows: Rows,
) {
  size = large_enough(columns, rows)
  expect_marker(size, member, level, delay, pause)
}

test "the marker shows all the way around the smallest rings, ahead or behind" {
  size = each((80, 12), (80, 13), (80, 14), (40, 16))
  for pause in 0..1200 by 10 { expect_marker(size, :fitz, :concert, 0, pause) }
}

type Side = Int where 0 <= it <= 100

type Step =
  | clap(Pause)
  | wait(Pause)
  | flurry
  | enter
  | again
  | stop
  | other
  | harder
  | easier
  | look_up
  | resize(Side, Side)

type Steps = List<Step> where it.size <= 20

test "whatever the keys and the screen's size, a piece ends with a new partner" (
  steps: Steps,
  lapped: Level,
) {
  var seat = Seat.new(book: lapped_at(Level.all[..Int(lapped)]))
  seat.press("\r")
  for step in steps {
    was_playing = seat.app.stage is :playing(_, _)
    match step {
      :clap(pause) => {
        seat.wait(pause)
        seat.press(" ")
      }
      :wait(pause) => seat.wait(pause)
      :flurry => seat.press("  ")
      :enter => seat.press("\r")
      :again => seat.press("r")
      :stop => seat.press(escape)
      :other => seat.press(right)
      :harder => seat.press(up)
      :easier => seat.press(down)
      :look_up => seat.press("b")
      :resize(columns, rows) => seat.session.resize((columns, rows))
    }

    if was_playing and seat.app.stage is :reviewing(member, piece) {
      expect piece.ending is not none and seat.app.up_next.habits() != member.habits()
    }
  }

  expect seat.screen() succeeds
}

test "with no book, Up and Down change nothing" {
  var seat = Seat.new()
  before = seat.screen()
  seat.press(each(up, down))
  expect seat.offers(:ada, :rehearsal) and seat.screen() == before
}

test "Up and Down choose among the open levels, and stop at the ends" {
  var book = lapped_at([:rehearsal])
  book.record(:bram, :concert, 50)
  var seat = Seat.new(book: book)
  for (key, member, level) in [
    (up, Member.ada, Level.concert),
    (down, Member.ada, Level.rehearsal),
    (down, Member.ada, Level.rehearsal),
    (right, Member.bram, Level.encore),
    (up, Member.bram, Level.encore),
    (down, Member.bram, Level.concert),
    (down, Member.bram, Level.rehearsal),
    (up, Member.bram, Level.concert),
    (left, Member.ada, Level.concert),
  ] {
    seat.press(key)
    expect seat.offers(member, level)
  }
}

test "the level on the card is played and named, and r repeats it" {
  steps_down = each(0..3)
  level = Level.all[2 - steps_down]
  var seat = Seat.new(each((80, 24), (40, 16)), lapped_at(Level.all))
  seat.press(down.repeat(steps_down) + "\r ")
  expect seat.piece().course.level == level and seat.screen().contains(level.title)
  seat.press(escape)
  expect seat.app.up_next == :bram and seat.app.level == :encore
  seat.press(right + down + "r")
  expect seat.app.stage is :playing(:ada, piece) and piece.course.level == level

  // Backing out keeps the choice.
  seat.press(escape)
  expect seat.app.up_next == :ada and seat.app.level == level
}

test "a concert's holds fit the sidebar" {
  var seat = Seat.new(book: lapped_at([:rehearsal]))
  seat.perform("\r", concert_opening[..3])
  screen = seat.screen()
  expect screen.contains("Start together  ●●●○○○○○")
    and screen.contains("1 Hold 0.50       ○○○○○○○○")
}

test "b or Esc goes back from the book to the same screen, whatever was pressed there" {
  var seat = Seat.new(book: lapped_at([:rehearsal]))
  if each(false, true) { _ = seat.results("\r", smooth_lap) }
  seat.press(right + down)
  before = seat.screen()
  seat.press("b \rr" + right + up)
  expect seat.screen().contains("Your best laps")
  seat.press(each("b", escape))
  expect seat.screen() == before
}

test "b does nothing during a piece" {
  var seat = Seat.new()
  seat.press("\r b")
  expect seat.screen().contains("Claps: you 1")
  seat.press(escape)
  expect seat.screen().contains("You stopped")
}

test "at 80 by 24, nothing is cut short and no key is parted from its help" {
  var seat = Seat.new(book: lapped_at(Level.all))
  welcome = seat.screen()
  _ = seat.results("\r", smooth_lap)
  seat.app.note_failed_save()
  results = seat.screen()
  expect not welcome.contains("…") and welcome.contains("m mute")
  expect not results.contains("…") and results.contains("r Ada again")
}

test "the welcome and every piece name the delay, and it covers nothing" {
  size = each((80, 24), (40, 16))
  var near = Seat.new(size, lapped_at(Level.all)), far = Seat.new(size, lapped_at(Level.all), 250)
  choice = right.repeat(each(0..cards.size)) + down.repeat(each(0..3))
  for keys in [choice, "\r"] {
    near.press(keys)
    far.press(keys)
    expect far.screen().contains("Delay 250 ms") and not near.screen().contains("Delay")
    expect far.screen().replace("Delay 250 ms", "").words().list() == near.screen().words().list()
  }
}

test "the delay lasts from piece to piece" {
  var seat = Seat.new(delay: 100)
  _ = seat.results("\r", late(jumps()))
  seat.perform(each("\r", "r", left + "\r"), [100])
  expect seat.screen().contains("Delay 100 ms") and seat.piece().course.gaps == [0]
}

test "with no delay, late claps pass no hold" {
  var seat = Seat.new()
  seat.perform("\r", late(jumps()))
  piece = seat.piece()
  expect piece.course.gaps[..4] == [-131, -115, -99, -83]
  expect piece.claps.size == 9 and piece.course.passed.is_empty() and piece.ending is none
}

test "a lap is scored by where its claps count" {
  var seat = Seat.new(delay: 250)
  screen = seat.results("\r", [1000, 1750, 2500, 3250, 3625, 4405, 5125, 5875, 6250])
  expect screen.contains("You lapped Ada!  9 claps to 8") and screen.contains("Score 5,")
}

test "the partner is tugged toward where a clap counts" {
  var seat = Seat.new(delay: 100)
  seat.perform("\r", [880])
  expect seat.piece().course.gaps == [-39] and seat.screen().contains("Waiting  ██████████ 12 ms")
}

test "clapping together is judged by where the clap counts" {
  var seat = Seat.new(delay: 100)
  last = each(6150, 6151)
  seat.perform("\r", late(jumps()[..8]) + [last])
  seat.wait(200)
  expect seat.piece().ending == if last == 6150 { :lapped } else { none }
}

test "a lurch is judged by where the clap counts" {
  (last, gap, ending) = each((6670, 147, none), (6669, 162, some(Ending.lurched)))
  var seat = Seat.new(book: lapped_at([:rehearsal]), delay: 40)
  seat.perform("\r", late(concert_opening, 40) + [last])
  expect seat.piece().course.gaps.last_items(2) == [0, gap] and seat.piece().ending == ending
}

test "Esc isn't shifted, and goes back if the only clap was too early to count" {
  var seat = Seat.new(delay: 100)
  seat.perform("\r", [99])
  seat.press(escape)
  expect seat.app.stage is :welcome
  seat.perform("\r", [100])
  seat.wait(650)
  seat.press(escape)
  expect seat.screen().contains("You stopped before lapping Ada.  1 clap to 2")
}
