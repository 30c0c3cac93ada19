// With Ada, who claps every 750 ms from 0, these pass both holds. The last is 20 ms early, and tugs
// her next clap to 7490.
const almost_a_lap: List<Int> = [750, 1500, 2250, 3000, 3563, 4125, 4875, 5625, 6375, 6938, 7480]

// How the piece ends if it's stopped at `now` with no frame since these claps, and how many claps
// the partner has made.
fn stopped_at(now: Int, claps: [Int]) -> (piece.Ending?, Int) {
  var app = App.new()
  app.start(:ada, :rehearsal, 0)
  for at in claps { app.clap(at) }
  app.finish(now)
  :reviewing(_, played) = app.stage else panic("there are no results")
  (played.ending, played.partner_claps.size)
}

test "a lap that the partner's clap completes is entered, whatever brings the piece up to date" {
  var app = App.new()
  app.start(:ada, :rehearsal, 0)
  for at in almost_a_lap { app.clap(at) }
  app.advance(7489)
  expect app.book.count_laps() == 0
  match each(0..3) {
    0 => app.advance(7490)
    1 => app.clap(7490)
    else => app.finish(7490)
  }

  app.finish(9000)
  expect app.book.best(:ada, :rehearsal) == 0 and app.lap == Lap { score: 0, to_beat: none }
}

test stopped_at {
  749, [0]           => (:stopped, 1)
  750, [0]           => (:stopped, 2)
  2249, [0]          => (:stopped, 3)
  2250, [0]          => (:left_behind, 4)
  7489, almost_a_lap => (:stopped, 9)
  7490, almost_a_lap => (:lapped, 10)
}
