import ./cases { concert_holds, concert_opening, smooth_lap, with_ada }
import ./piece { Ending }
import ./players { Player }

test "no two partners have the same habits" {
  (one, other) = (each(Member.all), each(Member.all))
  expect (one.habits() == other.habits()) == (one == other)
}

// How much longer than its own pulse the partner's next two beats are, after a clap that's this
// long after its second.
fn answer_to(member: Member, lateness: Int) -> (Int, Int) {
  var piece = member.piece(0)
  piece.clap(member.period + lateness)
  first = piece.partner.stretch()
  piece.advance(piece.partner.due)
  (first, piece.partner.stretch())
}

// Each partner does what its description says, to an early clap and to a late one.
test answer_to {
  :ada, -100  => (-12, 0)
  :ada, 100   => (12, 0)
  :bram, -100 => (-25, 0)
  :bram, 100  => (25, 0)
  :cleo, -100 => (-30, 0)
  :cleo, 100  => (0, 0)
  :dov, -100  => (0, 0)
  :dov, 100   => (32, 0)
  :elsa, -100 => (0, -35)
  :elsa, 100  => (0, 35)
  :fitz, -100 => (-40, -40)
  :fitz, 100  => (40, 40)
}

// The first and last gap of each of the piece's stretches.
fn stretches_of(member: Member) -> List<(Int, Int)> {
  member.piece(0).course.holds.map(hold => (hold.offset - hold.margin, hold.offset + hold.margin))
}

test stretches_of {
  :ada  => [(-90, 90), (410, 590)]
  :bram => [(-80, 80), (253, 413), (587, 747)]
  :cleo => [(-75, 75), (175, 325), (425, 575)]
  :dov  => [(-70, 70), (430, 570), (680, 820)]
  :elsa => [(-70, 70), (180, 320), (430, 570), (680, 820)]
  :fitz => [(-60, 60), (140, 260), (440, 560), (740, 860)]
}

test "the partners come in order, and the first follows the last" {
  expect Member.all.map(member => member.next()) == [:bram, :cleo, :dov, :elsa, :fitz, :ada]
  expect Member.all.all(member => member.next().previous() == member)
}

test "a piece starts together, and its stretches are in order and apart" {
  stretches = each(Member.all).holds()
  expect stretches[0].offset == 0 and stretches.size > 1
  for i in 1..stretches.size {
    expect stretches[i - 1].offset + stretches[i - 1].margin
      < stretches[i].offset - stretches[i].margin
  }
}

test "a player with ordinary timing can lap every partner" {
  var piece = each(Member.all).piece(0), player = Player.new(each(0..10), 20.0)
  player.play(edit piece)
  expect piece.ending == :lapped
}

test "a metronome that's slightly fast can't lap anyone, since it never holds" {
  member = each(Member.all)
  var piece = member.piece(0)
  for beat in 0..300 { piece.clap(beat * (member.period - member.pull - 30)) }
  expect piece.ending == :ran_away
}

test "a player who echoes each bell by their delay has no gap, and never tugs" (delay: Delay) {
  member = each(Member.all)
  var piece = member.piece(0, each(Level.all), delay)
  for beat in 0..12 {
    piece.advance(beat * member.period)
    expect piece.sounding().last == piece.now
    piece.clap(piece.now + delay)
  }

  expect piece.course.gaps == List.filled(12, 0) and piece.claps.all(clap => not clap.has_tugged)
}

test "every level has the same holding points, and a concert or an encore takes eight claps" {
  member = each(Member.all)
  expect member.holds(each(:concert, :encore))
    == member.holds(:rehearsal).map(hold => Hold { ..hold, claps: 8 })
}

test "a player with good timing can lap every concert and encore" {
  var piece = each(Member.all).piece(0, each(:concert, :encore))
  var player = Player.new(each(0..10), 12.0)
  player.play(edit piece)
  expect piece.ending == :lapped
}

// The ending, both counts and the holds passed, 50 ms after the last clap.
fn outcome(level: Level, claps: [Int]) -> (Ending?, Int, Int, Int) {
  var piece = with_ada(claps, level)
  piece.advance(piece.now + 50)
  (piece.ending, piece.claps.size, piece.partner_claps.size, piece.course.passed.size)
}

test outcome {
  :concert, concert_opening + [6630]   => (none, 9, 8, 1)
  :concert, concert_opening + [6629]   => (:lurched, 9, 8, 1)
  :encore, concert_opening + [6629]    => (:lurched, 9, 8, 1)
  :rehearsal, concert_opening + [6629] => (none, 9, 8, 1)
  :concert, concert_opening + [7500]   => (:lurched, 9, 10, 1)
  :concert, smooth_lap                 => (:lapped, 25, 24, 2)
  :encore, smooth_lap                  => (:lapped, 25, 24, 2)
  :concert, concert_holds + [14_988]   => (:lurched, 21, 20, 2)
  :rehearsal, concert_holds + [14_988] => (:lapped, 21, 20, 2)
}

test "a lurch during the opening hold only starts it again" {
  piece = with_ada(concert_opening[..7] + [5625], :concert)
  expect piece.ending is none and piece.course.passed.is_empty() and piece.course.streak == 0
}

test "the clap that passes the opening hold may lurch" {
  piece = with_ada(concert_opening[..6] + [5315, 5930], :concert)
  expect holds.is_lurch(piece.course.gaps, 7) and piece.course.passed == [8]
  expect piece.ending is none
}

test "a lurch loses even if it would have passed a hold" {
  piece = with_ada(concert_holds[..18] + [13_923, 14_553], :concert)
  expect piece.course.gaps.last_items(2) == [420, 580]
  expect piece.ending == :lurched and piece.course.passed == [8]
}
