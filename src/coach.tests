import ./cases { rehearsal_opening, with_ada }
import ./cast { Member }
import ./players { Player }

// These join Ada at her very first clap, and pass the opening hold of her rehearsal.
const unison: List<Int> = [0, 750, 1500, 2250]

// These go on to pass her hold at half a beat.
const halfway: List<Int> = unison + [2800, 3375, 4125, 4875, 5625]

fn advice_after(claps: [Int]) -> Advice { advise(with_ada(claps)) }

test advice_after {
  []                    => :join
  [0]                   => :hold
  [100]                 => :gain
  [650]                 => :ease_off
  unison                => :gain
  unison + [2970]       => :break_free
  unison + [2800]       => :gently
  unison + [2625]       => :hold
  unison + [2500]       => :ease_off
  unison + [3750]       => :add_one
  unison + [2600, 2950] => :skip_one
  halfway               => :finish
  halfway + [7125]      => :add_one
}

fn concert_advice(claps: [Int]) -> Advice { advise(with_ada(claps, :concert)) }

// Whatever went wrong, the player is told which way to drift.
test concert_advice {
  [0, 750]  => :hold
  [0, 1500] => :catch_up
  [0, 300]  => :drop_back
  [0, 600]  => :ease_off
  [0, 900]  => :gain
}

test "a dropped clap is pointed out when it leaves the marker in the yellow stretch" {
  holding = with_ada(unison + [2610, 4110])
  expect holding.course.gaps.last() == -480 and advise(holding) == :add_one
  finishing = with_ada(halfway + [6200, 7500])
  expect finishing.course.gaps.last() == 0 and advise(finishing) == :add_one
}

// The latest gap, and the advice for it.
fn told_at(claps: [Int]) -> (Int?, Advice) {
  piece = with_ada(claps)
  (piece.course.gaps.last(), advise(piece))
}

const drifting: List<Int> = rehearsal_opening + [3750, 4550, 5350, 6150, 6950, 7750]

// A clap is dropped and made up, and then the opening hold is passed.
const made_up: List<Int> = [750, 2250, 2625, 3000, 3750, 4500, 5250, 6000]

test told_at {
  drifting                                   => (-301, :catch_up)
  drifting + [8550, 9350, 10_150]            => (-501, :catch_up)
  rehearsal_opening + [4050]                 => (-400, :catch_up)
  rehearsal_opening + [4125]                 => (-500, :catch_up)
  rehearsal_opening + [4126]                 => (-501, :add_one)
  rehearsal_opening + [4200]                 => (-600, :add_one)
  rehearsal_opening + [4500]                 => (-1000, :add_one)
  rehearsal_opening + [4500, 5250]           => (-1000, :add_one)
  made_up + [6800, 7600, 8400, 9200, 10_000] => (-301, :catch_up)
}

test "a player who's on course is never told that their count is out" {
  var piece = each(Member.all).piece(0), player = Player.new(each(0..5), 20.0)
  for _ in 0..300 {
    if piece.ending is none { piece.clap(player.next_clap(piece)) }
    expect advise(piece) is not (:add_one | :skip_one)
  }
}

test "a lap by jumps rates below a lap by drifting" {
  jumped = with_ada(halfway + [6000])
  expect jumped.ending == :lapped and count_lurches(jumped.course) == 3 and stars(3) == "★☆☆"
  expect count_lurches(with_ada(unison + [2950, 3650]).course) == 0 and stars(0) == "★★★"
}

test "advice stays up after the partner's next clap" {
  var piece = with_ada(unison + [2970])
  piece.advance(3300)
  expect advise(piece) == :break_free
}

fn lurches_in(gaps: [Int]) -> Size {
  var course = Course.new([])
  for gap in gaps { course.record(gap) }
  count_lurches(course)
}

// A lurch is a change of more than 0.15 beat, in either direction.
test lurches_in {
  []                 => 0
  [400]              => 0
  [0, 150, 300, 150] => 0
  [0, 151]           => 1
  [0, -151]          => 1
  [0, 151, 151, 0]   => 2
}

test stars {
  0 => "★★★"
  1 => "★★☆"
  2 => "★★☆"
  3 => "★☆☆"
}
