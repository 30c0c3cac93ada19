// The state of the interface, and what the player can do to it. There are no ports here, so the
// caller says what time it is, in milliseconds.
import ./book { Book }
import ./cast { Member }
import ./levels { Level }
import ./partner { Delay }
import ./piece { Piece }
import ./score { Score }

pub type Stage = welcome | playing(Member, Piece) | reviewing(Member, Piece)

// Whether the book's file has the laps so far. A save takes the whole book, so it covers them all.
pub type Saving =
  | saved   // It has every lap.
  | due     // There's a new lap, and no save has been tried since.
  | failed  // The latest save failed. The next try is at the next lap, or as the game ends.

// `to_beat` is the best score before this one.
pub data Lap { score: Score, to_beat: Score? }

// Whether the piece on the screen is a lap of this member at this level, with this score.
spec fn shows_lap(stage: Stage, member: Member, level: Level, points: Score?) -> Bool {
  stage is (:playing(partner, piece) | :reviewing(partner, piece))
    and partner == member
    and piece.course.level == level
    and piece.ending == :lapped
    and points == score.of(piece.course)
}

pub type App {
  pub readonly stage: Stage = :welcome,
  pub readonly book: Book,
  pub readonly saving: Saving = :saved,
  // This is none unless the piece on the screen was lapped.
  pub readonly lap: Lap? = none,
  // The partner and the level that are on offer.
  pub readonly up_next: Member,
  pub readonly level: Level,
  // The book covers the welcome or the results, which stay as they were.
  pub readonly is_book_shown: Bool = false,
  pub readonly is_muted: Bool = false,
  pub readonly delay: Delay,
  // The time of the partner's latest clap that `take_sound` has seen.
  sounded: Int? = none,
}
  // The partner whose card is shown is the one who plays.
  claim if @stage is :playing(member, piece) { cast.plays_in(member, piece) }
  claim if @stage is :reviewing(member, piece) { cast.plays_in(member, piece) }

  // Every piece is played with the delay that the game began with.
  claim if @stage is :playing(_, piece) { piece.delay == @delay }
  claim every method { @delay == old @delay }

  // The results are of a piece that's over, and that has a drift to draw.
  claim if @stage is :reviewing(_, piece) { piece.ending is not none and piece.has_begun() }

  // Only an open level is ever offered or played.
  claim @book.is_open(@up_next, @level)
  claim if @stage is :playing(member, piece) { @book.is_open(member, piece.course.level) }
  claim if @stage is :reviewing(member, piece) { @book.is_open(member, piece.course.level) }

  // A lap is in the book from the moment that it's made.
  claim if @stage is (:playing(member, piece) | :reviewing(member, piece)) {
    if piece.ending == :lapped {
      @lap is some(lap)
        and lap.score == score.of(piece.course)
        and @book.best(member, piece.course.level) is some(best)
        and best <= lap.score
    } else {
      @lap is none
    }
  }

  // No best is lost or made worse. Apart from those that come from the file, the only entry that
  // changes is that of a lap just made.
  claim every method { book.keeps_bests(old @book, @book) }
  claim every method except [note_saved] {
    every member: Member, level: Level {
      @book.best(member, level) == (old @book).best(member, level)
        or shows_lap(@stage, member, level, @book.best(member, level))
    }
  }

  // A new lap is unsaved, and stays so until a save is noted, whatever is played meanwhile.
  claim every method except [note_saved] {
    if @saving is :saved {
      old @saving is :saved and @book == old @book and (@lap is none or @lap == old @lap)
    }
  }

pub fn App.new(take laps: Book = Book.new(), delay: Delay = 0) -> App {
  claim result.delay == delay

  (up_next, level) = laps.first_unlapped()
  App { book: laps, up_next, level, delay }
}

pub fn App.start(edit self, member: Member, level: Level, now: Int) {
  proved require @book.is_open(member, level)
  claim @stage is :playing(chosen, piece)
    and chosen == member
    and piece.partner.last == now
    and piece.start == now
    and piece.course.level == level

  (@stage, @lap) = (:playing(member, member.piece(now, level, @delay)), none)
}

// Plays the piece whose results are shown again.
pub fn App.repeat(edit self, now: Int) {
  if @stage is :reviewing(member, piece) { @start(member, piece.course.level, now) }
}

pub fn App.offer(edit self, member: Member) {
  (@up_next, @level) = (member, @book.highest_open(member))
}

// Does nothing if there's no such level, or it's locked.
pub fn App.offer_level(edit self, level: Level?) {
  if level is some(wanted) and @book.is_open(@up_next, wanted) { @level = wanted }
}

pub fn App.toggle_book(edit self) { @is_book_shown = not @is_book_shown }

pub fn App.toggle_sound(edit self) { @is_muted = not @is_muted }

// Returns true once after each of the partner's claps, unless the sound is off.
pub fn App.take_sound(edit self) -> Bool {
  :playing(_, piece) = @stage else return false
  latest = piece.sounding().last

  // With a delay, a piece can turn out to have ended before a clap that has already sounded.
  if @sounded is some(sounded) and latest <= sounded { return false }
  @sounded = latest
  not @is_muted
}

// Every change to the piece that's being played comes through here, since any of them can complete
// a lap.
inline fn App.change_piece(edit self, change: fn(edit Piece)) {
  if edit @stage is :playing(member, piece) {
    change(edit piece)
    if @lap is none { @lap = enter_lap(edit @book, edit @saving, member, piece) }
  }
}

// Scores the piece and enters it in the book, if it's a lap.
fn enter_lap(edit laps: Book, edit saving: Saving, member: Member, piece: Piece) -> Lap? {
  if piece.ending != :lapped { return none }
  lap = Lap { score: score.of(piece.course), to_beat: laps.best(member, piece.course.level) }
  laps.record(member, piece.course.level, lap.score)
  saving = :due
  lap
}

pub fn App.advance(edit self, now: Int) { @change_piece((edit piece) => piece.advance(now)) }

pub fn App.clap(edit self, now: Int) {
  // Outside a piece, a clap does nothing, so it can't dismiss the results.
  claim if old @stage is not :playing(_, _) { identical(self, old self) }

  @change_piece((edit piece) => piece.clap(now))
}

// A lap is unsaved both before its save is tried and after that has failed.
pub fn App.has_unsaved_lap(self) -> Bool { @saving is not :saved }

pub fn App.note_failed_save(edit self) {
  claim @has_unsaved_lap() and @book == old @book

  @saving = :failed
}

// `found` is what the file held before the save, which may have another game's laps.
pub fn App.note_saved(edit self, found: Book) {
  claim book.comes_from(@book, old @book, found)
  claim not @has_unsaved_lap()

  @saving = :saved
  @book.merge(found)

  (:playing(member, piece) | :reviewing(member, piece)) = @stage else return
  edit lap = @lap else return
  if found.best(member, piece.course.level) is some(best) {
    lap.to_beat = min(best, lap.to_beat else best)
  }
}

// Leaves the piece for its results, and offers the next partner. If the player never joined in,
// there's nothing to review.
pub fn App.finish(edit self, now: Int) {
  claim if old @stage is :playing(member, played) and played.has_begun() {
    @up_next == member.next()
      and @stage is :reviewing(reviewed, piece)
      and reviewed == member
      and piece.claps == played.claps
      and piece.course == played.course
      and if played.ending is not none {
        piece.ending == played.ending
      } else {
        // Stopping takes no clap from the partner, so it can't cost a lap or escape a loss.
        piece.ending != :stopped or now < piece.partner.due
      }
  }

  @change_piece((edit piece) => {
    piece.advance(now)
    piece.stop()
  })

  :playing(member, piece) = @stage else return
  if piece.has_begun() {
    @stage = :reviewing(member, piece)
    @offer(member.next())
  } else {
    (@stage, @up_next, @level) = (:welcome, member, piece.course.level)
  }
}

// Whatever else is going on, a frame or a clap reaches the piece that's being played, at its time.
pub fn events_reach_the_piece(app: App, now: Int) -> ProofOnly<Bool> {
  claim result

  :playing(member, piece) = app.stage else return proof_only(true)
  var framed = copy app, advanced = copy piece
  framed.advance(now)
  advanced.advance(now)
  var pressed = copy app, clapped = copy piece
  pressed.clap(now)
  clapped.clap(now)
  proof_only(
    identical(framed.stage, :playing(member, advanced))
      and identical(pressed.stage, :playing(member, clapped)),
  )
}
