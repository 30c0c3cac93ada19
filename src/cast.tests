import ./players { Player }

test "no two partners have the same habits" {
  (one, other) = (each(Member.all), each(Member.all))
  expect (one.habits() == other.habits()) == (one == other)
}

// How much longer than its own pulse the partner's next two beats are, after a clap that's this
// long after its second.
fn answer_to(member: Member, lateness: Int) -> (Int, Int) {
  var piece = member.piece(0)
  piece.clap(member.period + lateness)
  first = piece.partner.stretch()
  piece.advance(piece.partner.due)
  (first, piece.partner.stretch())
}

// Each partner does what its description says, to an early clap and to a late one.
test answer_to {
  :ada, -100  => (-12, 0)
  :ada, 100   => (12, 0)
  :bram, -100 => (-25, 0)
  :bram, 100  => (25, 0)
  :cleo, -100 => (-30, 0)
  :cleo, 100  => (0, 0)
  :dov, -100  => (0, 0)
  :dov, 100   => (32, 0)
  :elsa, -100 => (0, -35)
  :elsa, 100  => (0, 35)
  :fitz, -100 => (-40, -40)
  :fitz, 100  => (40, 40)
}

// The first and last gap of each of the piece's stretches.
fn stretches_of(member: Member) -> List<(Int, Int)> {
  member.piece(0).course.holds.map(hold => (hold.offset - hold.margin, hold.offset + hold.margin))
}

test stretches_of {
  :ada  => [(-90, 90), (410, 590)]
  :bram => [(-80, 80), (253, 413), (587, 747)]
  :cleo => [(-75, 75), (175, 325), (425, 575)]
  :dov  => [(-70, 70), (430, 570), (680, 820)]
  :elsa => [(-70, 70), (180, 320), (430, 570), (680, 820)]
  :fitz => [(-60, 60), (140, 260), (440, 560), (740, 860)]
}

test "the partners come in order, and the first follows the last" {
  expect Member.all.map(member => member.next()) == [:bram, :cleo, :dov, :elsa, :fitz, :ada]
  expect Member.all.all(member => member.next().previous() == member)
}

test "a piece starts together, and its stretches are in order and apart" {
  stretches = each(Member.all).holds()
  expect stretches[0].offset == 0 and stretches.size > 1
  for i in 1..stretches.size {
    expect stretches[i - 1].offset + stretches[i - 1].margin
      < stretches[i].offset - stretches[i].margin
  }
}

test "a player with ordinary timing can lap every partner" {
  var piece = each(Member.all).piece(0), player = Player.new(each(0..10), 20.0)
  player.play(edit piece)
  expect piece.ending == :lapped
}

test "a metronome that's slightly fast can't lap anyone, since it never holds" {
  member = each(Member.all)
  var piece = member.piece(0)
  for beat in 0..300 { piece.clap(beat * (member.period - member.pull - 30)) }
  expect piece.ending == :ran_away
}
