import ./seats { Seat, left, right }

test "the welcome states the partner's pull, and the arrows choose another" {
  var seat = Seat.new()
  expect seat.screen().contains("Pulls up to 12 ms a beat, toward claps within 120 ms.")
  seat.press(right)
  expect seat.screen().contains("play with Bram")
  seat.press(left + left)
  expect seat.screen().contains("play with Fitz")
}

test "a small screen cuts the instructions short, and not the partner's pull" {
  var seat = Seat.new((50, 16))
  expect seat.screen().contains("Pulls up to 12 ms")
}
