import ./cases { lapped_at }
import ./screens { asks_for_room, one_line }
import ./seats { Seat, cards }

// The lines inside the book's border, with one space between their words.
fn Seat.book_lines(edit self) -> List<Text> {
  screen = @screen()
  inside = screen.lines().filter(line => line.contains("│"))
  inside.map(line => one_line(line))
}

test "an empty book has six rehearsals open and twelve entries locked" {
  var seat = Seat.new()
  seat.press("b")
  lines = seat.book_lines()
  expect lines[0] == "Rehearsal Concert Encore"
  expect lines[1..7] == cards.map(card => "{card.0} open locked locked")
  expect lines[7..] == ["0 of 18 lapped. Lower is better."]
}

test "the book has each best under its partner and level" {
  var book = Book.new()
  book.record(:ada, :rehearsal, 0)
  book.record(:dov, :rehearsal, 12)
  book.record(:dov, :concert, 125)
  var seat = Seat.new(book: book)
  seat.press("b")
  expect seat.book_lines()[1..] == [
    "Ada 0 open locked",
    "Bram open locked locked",
    "Cleo open locked locked",
    "Dov 12 125 open",
    "Elsa open locked locked",
    "Fitz open locked locked",
    "3 of 18 lapped. Lower is better.",
  ]
}

test "a full book congratulates the player, or else asks for room" {
  (columns, rows) = (each(20, 39, 40, 80), each(5, 11, 12, 24))
  var seat = Seat.new((columns, rows), lapped_at(Level.all))
  seat.press("b")
  fits = columns >= 40 and rows >= 12
  expect asks_for_room(seat.screen()) != fits
  if fits {
    expect seat.book_lines()[6..]
      == ["Fitz 50 50 50", "18 of 18 lapped. Lower is better.", "Congratulations on all 18 laps!"]
  }
}
