import ./cases { ShortPause }

// A partner who claps every 600 ms from 0, and one hold of two claps at half a beat.
fn piece_with(pull: partner.Pull, delay: Delay = 0) -> Piece {
  habits = Habits { period: 600, pull, reach: 150, manner: :follows }
  Piece.new(habits, [Hold { offset: 500, margin: 60, claps: 2 }], 0, delay: delay)
}

fn after_claps(times: [Int], pull: partner.Pull = 0) -> Piece {
  var piece = piece_with(pull)
  for at in times { piece.clap(at) }
  piece
}

// These claps are 0, 1/4, 1/2, 1/2 and 3/4 of a beat ahead. The partner's fifth is at 3000.
const most_of_a_lap: List<Int> = [600, 1050, 1500, 2100, 2550]

test "the partner waits for the player for as long as it takes" {
  var piece = piece_with(30)
  piece.advance(3_600_000)
  expect piece.ending is none and piece.partner_claps.is_empty()
}

test "the player's first clap is paired with the partner's nearest" {
  expect after_claps([1260]).course.gaps == [-100]
  expect after_claps([1140]).course.gaps == [100]
  expect after_claps([1500]).course.gaps == [-500]
}

test "meeting again one clap ahead is a lap, from either side" {
  var piece = after_claps(most_of_a_lap)
  expect piece.course.gaps == [0, 250, 500, 500, 750]
  piece.clap(each(2950, 3000, 3050))
  piece.advance(3050)
  expect piece.ending == :lapped and piece.claps.size == 6 and piece.partner_claps.size == 5
}

test "an early last clap isn't a lap until the partner has clapped too" {
  expect after_claps(most_of_a_lap + [2980]).ending is none
}

test "a near miss isn't a lap, but the next clap can be" {
  var piece = after_claps(most_of_a_lap + [each(2949, 3051)])
  piece.advance(3300)
  expect piece.ending is none
  piece.clap(3600)
  expect piece.ending == :lapped
}

test "meeting again without the hold isn't a lap" {
  piece = after_claps([600, 1050, 1500, 1950, 2400, 3000])
  expect piece.course.gaps.last() == 1000 and piece.ending is none
}

test "clapping together isn't a lap when level or two ahead" {
  level = after_claps(most_of_a_lap + [3600])
  expect level.course.gaps.last() == 0 and level.ending is none
  two_ahead = after_claps(most_of_a_lap + [2800, 3000])
  expect two_ahead.course.gaps.last() == 2000 and two_ahead.ending is none
}

test "a player who's faster by less than the pull never gets away" {
  times = List.filled_by(200, i => 600 + 580 * i)
  expect after_claps(times, 30).course.gaps.all(gap => 0 <= gap < 100)
  expect after_claps(times, 10).course.gaps.any(gap => gap > 500)
}

test "a player who stops is left behind" {
  var piece = after_claps([600])
  piece.advance(2399)
  expect piece.ending is none
  piece.advance(2400)
  expect piece.ending == :left_behind
}

test "holding the key down runs away" {
  piece = after_claps(List.filled_by(100, i => 600 + 30 * i))
  expect piece.ending == :ran_away and piece.claps.size == 5
}

test "nothing changes a lap once it's made" {
  var piece = after_claps(most_of_a_lap + [3000, 3100])
  piece.advance(60_000)
  piece.stop()
  expect piece.ending == :lapped and piece.claps.size == 6 and piece.partner_claps.size == 5
}

test "how often the screen is drawn makes no difference" (
  habits: Habits,
  pauses: List<ShortPause>,
  drawn_delay: Delay,
) {
  delay = each(0, drawn_delay)
  var seldom = Piece.new(habits, [Hold { offset: 500, margin: 125, claps: 1 }], 0, delay: delay)
  var often = copy seldom, at = 0
  for pause in pauses {
    for frame in at..at + pause by 17 { often.advance(frame) }
    at += pause
    often.clap(at)
    seldom.clap(at)
  }

  expect often.ending == seldom.ending and often.course == seldom.course
  expect often.claps == seldom.claps and often.partner_claps == seldom.partner_claps
}

// The piece once the keys have arrived for claps that count at these times.
fn after_late_claps(delay: Delay, times: [Int], pull: partner.Pull = 0) -> Piece {
  var piece = piece_with(pull, delay)
  for at in times { piece.clap(at + delay) }
  piece
}

test "a clap that would count as before the piece began is ignored" {
  early = after_late_claps(100, [-100, -1], 30)
  expect not early.has_begun() and early.partner.stretch() == 0
  expect after_late_claps(100, [-1, 0], 30).course.gaps == [0]
}

test "a clap that counts as before the partner's isn't behind it, though its key comes after" {
  var piece = after_late_claps(250, [600])
  piece.advance(2649)
  expect piece.ending is none and piece.sounding().last == 2400
  if each(false, true) { piece.clap(2649) }
  piece.advance(2650)
  expect piece.ending == if piece.claps.size == 1 { :left_behind } else { none }
}

test "a lap waits for any clap that could count as before the partner's" {
  var piece = after_late_claps(100, most_of_a_lap + [2960])
  piece.advance(3099)
  expect piece.ending is none and piece.is_about_to_lap()
  if each(false, true) { piece.clap(3099) }
  piece.advance(3100)
  expect piece.ending == if piece.claps.size == 6 { :lapped } else { none }
}

test "stopping counts a clap that the partner has made, and no other" {
  var piece = after_late_claps(20, most_of_a_lap + [2960])
  now = each(2999, 3000, 3019)
  piece.advance(now)
  piece.stop()
  expect piece.ending == if now < 3000 { :stopped } else { :lapped }
}

test "a partner who answers a beat late plays the same piece at any delay" (
  drawn: Habits,
  pauses: List<ShortPause>,
  delay: Delay,
) {
  habits = Habits { ..drawn, manner: :lags }
  stretches: List<Hold> = [Hold { offset: 500, margin: 125, claps: 1 }]
  var near = Piece.new(habits, stretches, 0), far = Piece.new(habits, stretches, 0, delay: delay)
  for pause in pauses {
    near.clap(near.now + pause)
    far.clap(near.now + delay)
  }

  expect far.ending == near.ending and far.course == near.course
  expect far.claps == near.claps and far.partner_claps == near.partner_claps
}

test "the partner's claps as they sound are within its pull, and are the ones that count" (
  habits: Habits,
  pauses: List<ShortPause>,
  delay: Delay,
) {
  var piece = Piece.new(habits, [], 0, delay: delay), bells: List<Int> = [0]
  for pause in pauses {
    for now in piece.now + 1..=piece.now + pause {
      piece.advance(now)
      if piece.ending is none and piece.sounding().last != bells.last() {
        expect piece.sounding().last == now
        expect (now - bells[bells.size - 1] - habits.period).abs() <= habits.pull
        bells.push(now)
      }
    }

    piece.clap(piece.now)
  }

  // With no delay, a clap that ends the piece isn't seen above.
  expect piece.partner_claps.all(at => bells.has(at) or (delay == 0 and at == piece.partner.last))
}
