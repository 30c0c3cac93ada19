// Claps, books and pauses that several tests share. The claps are with Ada, who claps every 750 ms
// from 0 until she's tugged.
import ./book { Book }
import ./cast { Member }
import ./levels { Level }
import ./partner { Delay }
import ./piece { Piece }

// Her piece after keys that arrive at these times.
pub fn with_ada(claps: [Int], level: Level = :rehearsal, delay: Delay = 0) -> Piece {
  var piece = Member.ada.piece(0, level, delay)
  for at in claps { piece.clap(at) }
  piece
}

// These pass the opening hold of her rehearsal, and of her concert.
pub const rehearsal_opening: List<Int> = [750, 1500, 2250, 3000]
pub const concert_opening: List<Int> = rehearsal_opening + [3750, 4500, 5250, 6000]

// These go on to pass her concert's other hold, without a lurch.
pub const concert_holds: List<Int> = concert_opening
  + [6675, 7350, 8025, 8700, 9375, 10_125, 10_875, 11_625, 12_375, 13_125, 13_875, 14_625]

pub const smooth_lap: List<Int> = concert_holds + [15_300, 15_975, 16_650, 17_325, 18_000]

// A lap of her rehearsal in two jumps. Moving its sixth clap makes the score worse than 0.
pub fn jumps(sixth: Int = 4125) -> List<Int> { rehearsal_opening + [3375, sixth, 4875, 5625, 6000] }

// When the keys arrive for these claps.
pub fn late(claps: [Int], delay: Int = 100) -> List<Int> { claps.map(at => at + delay) }

// A book in which every partner has been lapped at these levels, with a score of 50.
pub fn lapped_at(levels: [Level]) -> Book {
  var book = Book.new()
  for level in levels {
    for member in Member.all { book.record(member, level, 50) }
  }

  book
}

// A drawn wait, in milliseconds. One of these can be enough to be left behind.
pub type Pause = Int where 0 <= it <= 3000

// About one beat on average, for tests that need a drawn piece to last for many claps.
pub type ShortPause = Int where 0 <= it <= 1500

// For tests that need a piece to be still going after two claps and a wait.
pub type SafePause = Int where 0 <= it <= 1000
