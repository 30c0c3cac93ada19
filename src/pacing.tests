import ./seats { Seat }

test "a piece stays on the screen for 1.5 s after it ends, whatever claps follow" {
  var seat = Seat.new()
  seat.press("\r")
  seat.play()
  for _ in 0..2 {
    seat.wait(700)
    seat.press(" ")
  }

  seat.wait(99)
  expect seat.app.stage is :playing(_, _) and seat.screen().contains("You lapped Ada!")
  seat.wait(1)
  expect seat.app.stage is :reviewing(_, _)
}
