import ./cases { jumps, smooth_lap, with_ada }
import ./cast { Member }
import ./levels { Level }

fn score_of(level: Level, claps: [Int]) -> Int {
  var piece = with_ada(claps, level)
  piece.advance(piece.now + 50)
  expect piece.ending == :lapped
  of(piece.course)
}

test score_of {
  :rehearsal, jumps()     => 0
  :rehearsal, jumps(4127) => 0
  :rehearsal, jumps(4128) => 1
  :rehearsal, jumps(4122) => 1
  :rehearsal, jumps(4155) => 5
  :concert, smooth_lap    => 8
  :encore, smooth_lap     => 8
}

test "only the runs that passed the holds are scored, and early doesn't cancel late" {
  var course = Course.new(Member.ada.holds())
  for gap in [90, 90, 91, 10, -10, 20, -20, 80, 410, 590, 300, 470, 530, 500, 500, 590, 1000] {
    course.record(gap)
  }

  expect of(course) == 15
}
