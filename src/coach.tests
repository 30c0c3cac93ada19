import ./cast { Member }
import ./levels { Level }
import ./players { Player }

// Ada claps every 750 ms from 0, and these claps pass her opening hold.
const opening: List<Int> = [0, 750, 1500, 2250]

// These go on to pass her hold at half a beat.
const both_holds: List<Int> = opening + [2800, 3375, 4125, 4875, 5625]

fn after_claps(claps: [Int], level: Level = :rehearsal) -> Piece {
  var piece = Member.ada.piece(0, level)
  for at in claps { piece.clap(at) }
  piece
}

fn advice_after(claps: [Int]) -> Advice { advise(after_claps(claps)) }

test advice_after {
  []                     => :join
  [0]                    => :hold
  [100]                  => :gain
  [650]                  => :ease_off
  opening                => :gain
  opening + [2970]       => :break_free
  opening + [2800]       => :gently
  opening + [2625]       => :hold
  opening + [2500]       => :ease_off
  opening + [3750]       => :add_one
  opening + [2600, 2950] => :skip_one
  both_holds             => :finish
  both_holds + [7125]    => :add_one
}

fn concert_advice(claps: [Int]) -> Advice { advise(after_claps(claps, :concert)) }

// Whatever went wrong, the player is told which way to drift.
test concert_advice {
  [0, 750]  => :hold
  [0, 1500] => :catch_up
  [0, 300]  => :drop_back
  [0, 600]  => :ease_off
  [0, 900]  => :gain
}

test "a dropped clap is pointed out when it leaves the marker in the yellow stretch" {
  holding = after_claps(opening + [2610, 4110])
  expect holding.course.gaps.last() == -480 and advise(holding) == :add_one
  finishing = after_claps(both_holds + [6200, 7500])
  expect finishing.course.gaps.last() == 0 and advise(finishing) == :add_one
}

// The latest gap, and the advice for it.
fn told_at(claps: [Int]) -> (Int?, Advice) {
  piece = after_claps(claps)
  (piece.course.gaps.last(), advise(piece))
}

const four: List<Int> = [750, 1500, 2250, 3000]
const drifting: List<Int> = four + [3750, 4550, 5350, 6150, 6950, 7750]

// A clap is dropped and made up, and then the opening hold is passed.
const made_up: List<Int> = [750, 2250, 2625, 3000, 3750, 4500, 5250, 6000]

test told_at {
  drifting                                   => (-301, :catch_up)
  drifting + [8550, 9350, 10_150]            => (-501, :catch_up)
  four + [4050]                              => (-400, :catch_up)
  four + [4125]                              => (-500, :catch_up)
  four + [4126]                              => (-501, :add_one)
  four + [4200]                              => (-600, :add_one)
  four + [4500]                              => (-1000, :add_one)
  four + [4500, 5250]                        => (-1000, :add_one)
  made_up + [6800, 7600, 8400, 9200, 10_000] => (-301, :catch_up)
}

test "a player who's on course is never told that their count is out" {
  var piece = each(Member.all).piece(0), player = Player.new(each(0..5), 20.0)
  for _ in 0..300 {
    if piece.ending is none { piece.clap(player.next_clap(piece)) }
    expect advise(piece) is not (:add_one | :skip_one)
  }
}

test "a lap by jumps rates below a lap by drifting" {
  jumped = after_claps(both_holds + [6000])
  expect jumped.ending == :lapped and count_lurches(jumped.course) == 3 and stars(3) == "★☆☆"
  expect count_lurches(after_claps(opening + [2950, 3650]).course) == 0 and stars(0) == "★★★"
}

test "advice stays up after the partner's next clap" {
  var piece = after_claps(opening + [2970])
  piece.advance(3300)
  expect advise(piece) == :break_free
}

fn lurches_in(gaps: [Int]) -> Size {
  var course = Course.new([])
  for gap in gaps { course.record(gap) }
  count_lurches(course)
}

// A lurch is a change of more than 0.15 beat, in either direction.
test lurches_in {
  []                 => 0
  [400]              => 0
  [0, 150, 300, 150] => 0
  [0, 151]           => 1
  [0, -151]          => 1
  [0, 151, 151, 0]   => 2
}

test stars {
  0 => "★★★"
  1 => "★★☆"
  2 => "★★☆"
  3 => "★☆☆"
}
