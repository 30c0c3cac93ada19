// These tests go from page to page. Those of just one page are beside it.
import ./cases { Pause, lapped_at, smooth_lap }
import ./levels { Level }
import ./seats { Seat, cards, down, escape, right, up }

test "the README's first piece goes as it says" {
  steps: List<(List<Int>, Text, Text)> = [
    ([750], "0.00", "Hold it there."),
    ([1500, 2250, 3000], "0.00", "Edge ahead: clap a little faster, toward the yellow stretch."),
    ([3675], "0.09", "Your partner is falling in with you. Push a little harder."),
    ([4350, 5025, 5700, 6375], "0.48", "Hold it there."),
    ([7125, 7875, 8625], "0.48", "Every hold is passed. Close the ring, and clap together."),
    ([9300, 9975, 10_650, 11_325, 12_000], "1.00", "You lapped Ada!"),
  ]

  var seat = Seat.new()
  seat.press("\r")
  expect seat.screen()
    .contains("Feel the pulse, then join in with Space as the hand passes the top.")
  for (claps, gap, line) in steps {
    for at in claps {
      seat.wait(at - seat.now)
      seat.press(" ")
    }

    expect seat.screen().contains(" {gap} beat") and seat.screen().contains(line)
  }

  seat.wait(1500)
  results = seat.screen()
  expect results.contains("You lapped Ada!  17 claps to 16, in 11 s.  ★★★ 0 lurches")
  expect results.contains("Score 8, a new best!") and seat.offers(:bram, :rehearsal)
}

test "at 80 by 24, nothing is cut short and no key is parted from its help" {
  var seat = Seat.new(book: lapped_at(Level.all))
  welcome = seat.screen()
  _ = seat.results("\r", smooth_lap)
  seat.app.note_failed_save()
  results = seat.screen()
  expect not welcome.contains("…") and welcome.contains("m mute")
  expect not results.contains("…") and results.contains("r Ada again")
}

test "the welcome and every piece name the delay, and it covers nothing" {
  size = each((80, 24), (40, 16))
  var near = Seat.new(size, lapped_at(Level.all)), far = Seat.new(size, lapped_at(Level.all), 250)
  choice = right.repeat(each(0..cards.size)) + down.repeat(each(0..3))
  for typed in [choice, "\r"] {
    near.press(typed)
    far.press(typed)
    expect far.screen().contains("Delay 250 ms") and not near.screen().contains("Delay")
    expect far.screen().replace("Delay 250 ms", "").words().list() == near.screen().words().list()
  }
}

type Side = Int where 0 <= it <= 100

type Step =
  | clap(Pause)
  | wait(Pause)
  | flurry
  | enter
  | again
  | stop
  | other
  | harder
  | easier
  | look_up
  | resize(Side, Side)

type Steps = List<Step> where it.size <= 20

test "whatever the keys and the screen's size, a piece ends with a new partner" (
  steps: Steps,
  lapped: Level,
) {
  var seat = Seat.new(book: lapped_at(Level.all[..Int(lapped)]))
  seat.press("\r")
  for step in steps {
    was_playing = seat.app.stage is :playing(_, _)
    match step {
      :clap(pause) => {
        seat.wait(pause)
        seat.press(" ")
      }
      :wait(pause) => seat.wait(pause)
      :flurry => seat.press("  ")
      :enter => seat.press("\r")
      :again => seat.press("r")
      :stop => seat.press(escape)
      :other => seat.press(right)
      :harder => seat.press(up)
      :easier => seat.press(down)
      :look_up => seat.press("b")
      :resize(columns, rows) => seat.session.resize((columns, rows))
    }

    if was_playing and seat.app.stage is :reviewing(member, piece) {
      expect piece.ending is not none and seat.app.up_next.habits() != member.habits()
    }
  }

  expect seat.screen() succeeds
}
