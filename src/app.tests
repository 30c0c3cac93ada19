// With Ada, who claps every 750 ms from 0, these pass both holds. The last is 20 ms early, and tugs
// her next clap to 7490.
const almost_a_lap: List<Int> = [750, 1500, 2250, 3000, 3563, 4125, 4875, 5625, 6375, 6938, 7480]

// How the piece ends if it's stopped at `now` with no frame since these claps, and how many claps
// the partner has made.
fn stopped_at(now: Int, claps: [Int]) -> (piece.Ending?, Int) {
  var app = App.new()
  app.start(:ada, :rehearsal, 0)
  for at in claps { app.clap(at) }
  app.finish(now)
  :reviewing(_, played) = app.stage else panic("there are no results")
  (played.ending, played.partner_claps.size)
}

test "a lap that the partner's clap completes is entered, whatever brings the piece up to date" {
  var app = App.new()
  app.start(:ada, :rehearsal, 0)
  for at in almost_a_lap { app.clap(at) }
  app.advance(7489)
  expect app.book.count_laps() == 0
  match each(0..3) {
    0 => app.advance(7490)
    1 => app.clap(7490)
    else => app.finish(7490)
  }

  app.finish(9000)
  expect app.book.best(:ada, :rehearsal) == 0 and app.lap == Lap { score: 0, to_beat: none }
}

test stopped_at {
  749, [0]           => (:stopped, 1)
  750, [0]           => (:stopped, 2)
  2249, [0]          => (:stopped, 3)
  2250, [0]          => (:left_behind, 4)
  7489, almost_a_lap => (:stopped, 9)
  7490, almost_a_lap => (:lapped, 10)
}

// When the bell rings in Ada's rehearsal, with a frame every millisecond, until her fourth beat.
fn bells(delay: Delay, presses: [Int]) -> List<Int> {
  var app = App.new(delay: delay), rung = List<Int>()
  app.start(:ada, :rehearsal, 0)
  for now in 0..2500 {
    app.advance(now)
    if app.take_sound() { rung.push(now) }
    for _ in 0..presses.count(at => at == now) { app.clap(now) }
    if app.take_sound() { rung.push(now) }
  }

  rung
}

test bells {
  100, []                             => [0, 750, 1500, 2250]
  100, [50]                           => [0, 750, 1500, 2250]
  // A late clap makes her wait, as far as her reach.
  100, [880]                          => [0, 750, 1512, 2262]
  100, [970]                          => [0, 750, 1512, 2262]
  100, [971]                          => [0, 750, 1500, 2250]
  // An early clap hurries her, even if its key comes just before her bell, or after it.
  100, [730]                          => [0, 738, 1488, 2238]
  100, [745]                          => [0, 746, 1488, 2238]
  100, [830]                          => [0, 750, 1490, 2240]
  100, [800, 1530]                    => [0, 750, 1488, 2226]
  // The piece turns out to have ended before the bell at 750.
  250, [760, 770, 780, 790, 800, 810] => [0, 750]
}

test "Esc doesn't cost a lap whose last clap has sounded, but isn't yet counted" {
  var app = App.new(delay: 100)
  app.start(:ada, :rehearsal, 0)
  for at in almost_a_lap { app.clap(at + 100) }
  expect app.lap is none
  app.finish(7580)
  expect app.book.best(:ada, :rehearsal) == 0 and app.saving is :due
}
