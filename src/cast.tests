import ./players { Player }

test "no two partners have the same habits" {
  (one, other) = (each(Member.all), each(Member.all))
  expect (one.habits() == other.habits()) == (one == other)
}

test "a piece starts together, and its stretches are in order and apart" {
  stretches = each(Member.all).holds()
  expect stretches[0].offset == 0 and stretches.size > 1
  for i in 1..stretches.size {
    expect stretches[i - 1].offset + stretches[i - 1].margin
      < stretches[i].offset - stretches[i].margin
  }
}

test "a player with ordinary timing can lap every partner" {
  var piece = each(Member.all).piece(0), player = Player.new(each(0..10), 20.0)
  player.play(edit piece)
  expect piece.ending == :lapped
}

test "a metronome that's slightly fast can't lap anyone, since it never holds" {
  member = each(Member.all)
  var piece = member.piece(0)
  for beat in 0..300 { piece.clap(beat * (member.period - member.pull - 30)) }
  expect piece.ending == :ran_away
}
