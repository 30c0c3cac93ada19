import ./seats { Seat, cards, escape, right }

test "a partner has the same card before, during and after a piece" {
  position = each(0..cards.size)
  var seat = Seat.new()
  seat.press(right.repeat(position))
  expect seat.shows_card(position)
  seat.press("\r ")
  expect seat.shows_card(position)
  seat.press(escape)
  expect seat.screen().contains("You stopped before lapping {cards[position].0}.")
  expect seat.shows_card((position + 1) % cards.size)
  seat.press("r")
  expect seat.shows_card(position)
}

test "a partner is tugged as far as its card says, and only from as far away" {
  position = each(0..cards.size)
  (_, _, pull, reach) = cards[position]
  member = Member.all[position]
  distance = each(reach, reach + 1)
  var seat = Seat.new()
  seat.press(right.repeat(position) + "\r")

  // Dov heeds only late claps, and everyone else heeds early ones.
  seat.wait(if member is :dov { distance } else { member.period - distance })
  seat.press(" ")
  partner = seat.piece().partner
  tug = max(partner.stretch().abs(), partner.owed.abs())
  expect tug == if distance == reach { pull } else { 0 }
}
