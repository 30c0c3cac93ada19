// A seat at the game, for tests that press its keys and read its screen.
import extra/term_ui as ui
import extra/tui
import ./app { App }
import ./book { Book }
import ./cast { Member }
import ./levels { Level }
import ./partner { Delay }
import ./piece { Piece }
import ./players { Player }
import ./view

pub const escape = "\x1b"
pub const up = "\x1b[A"
pub const down = "\x1b[B"
pub const right = "\x1b[C"
pub const left = "\x1b[D"

// The game on a screen with no terminal, and the time there.
pub data Seat { app: App, session: ui.Session, now: Int = 0 }

pub fn Seat.new(size: (Int, Int) = (80, 24), book: Book = Book.new(), delay: Delay = 0) -> Seat {
  var seat = Seat { app: App.new(book, delay), session: ui.Session.new(size) }
  _ = seat.screen()
  seat
}

pub fn Seat.frame(edit self) -> tui.Frame {
  @session.render((edit provider) => with ui.View = edit provider { view.show(edit @app) })
}

pub fn Seat.screen(edit self) -> Text { @frame().text() }

pub fn Seat.piece(self) -> Piece {
  :playing(_, piece) = @app.stage else panic("no piece is being played")
  piece
}

pub fn Seat.press(edit self, keys: Str) {
  @session.send_keys(keys)
  _ = @frame()
}

pub fn Seat.wait(edit self, ms: Int) {
  @now += ms
  @session.advance(Duration.from_ms(ms))
  _ = @frame()
}

// Claps as a steady player would, until the piece ends or this many claps have been made.
pub fn Seat.play(edit self, claps: Int = 100) {
  var player = Player.new(1, 15.0)
  for _ in 0..claps {
    :playing(_, piece) = @app.stage else return
    if piece.ending is not none { return }
    @wait(player.next_clap(piece) - @now)
    @press(" ")
  }
}

// Presses the key that starts a piece, and claps at these times after it.
pub fn Seat.perform(edit self, key: Str, claps: [Int]) {
  start = @now
  @press(key)
  for at in claps {
    @wait(start + at - @now)
    @press(" ")
  }
}

// Performs a piece, and returns its results.
pub fn Seat.results(edit self, key: Str, claps: [Int]) -> Text {
  @perform(key, claps)
  @wait(50)
  @wait(1500)
  @screen()
}

pub fn after_a_lap(size: (Int, Int) = (80, 24)) -> Seat {
  var seat = Seat.new(size)
  seat.press("\r")
  seat.play()
  seat.wait(1500)
  seat
}

// What each partner's card says, in the order that they're offered: their name, how their
// description begins, their pull and their reach.
pub const cards: List<(Text, Text, Int, Int)> = [
  ("Ada", "Steady", 12, 120),
  ("Bram", "Eager to agree", 25, 170),
  ("Cleo", "Chases you", 30, 240),
  ("Dov", "Lets you go", 32, 240),
  ("Elsa", "Thinks it over", 35, 180),
  ("Fitz", "Answers every", 40, 200),
]

// Whether the screen has the card at this position, and no other. The sidebar wraps it.
pub fn Seat.shows_card(edit self, position: Size) -> Bool {
  screen = @screen()
  (name, description, pull, reach) = cards[position]
  screen.count("Pulls up to") == 1
    and screen.contains("│ {name}  {description}")
    and screen.contains("Pulls up to {pull} ms a beat,")
    and screen.contains("toward claps within {reach} ms.")
}

// Whether the card is this partner's, at this level and no other.
pub fn Seat.offers(edit self, member: Member, level: Level) -> Bool {
  screen = @screen()
  @shows_card(Int(member))
    and screen.contains("│ {level.title}  {levels.describe(level)}")
    and Level.all.count(other => screen.contains(other.title)) == 1
}
