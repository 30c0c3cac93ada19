// A lap's score: how far its holds' claps were from their holding points. Lower is better.
import ./holds { Course }

// In thousandths of a beat. A clap that counts is within its stretch, and none is wider than this.
pub type Score = Int where 0 <= it <= 125

// The total distance of the first `count` claps from `start` on.
spec fn run_distance(gaps: [Int], offset: Int, start: Int, count: Int) -> Int {
  decreases count

  if count <= 0 { return 0 }
  run_distance(gaps, offset, start, count - 1)
    + ((gaps.get(start + count - 1) else 0) - offset).abs()
}

// The total distance and the number of claps in the runs that passed the first `count` holds.
spec fn totals(course: Course, count: Int) -> (Int, Int) {
  decreases count

  hold = course.holds.get(count - 1) else return (0, 0)
  end = course.passed.get(count - 1) else return (0, 0)
  (distance, claps) = totals(course, count - 1)
  (
    distance + run_distance(course.gaps, hold.offset, end - hold.claps, hold.claps),
    claps + hold.claps,
  )
}

pub fn of(course: Course) -> Score {
  require not course.passed.is_empty()

  // It's the mean, to the nearest whole number, with halves going up.
  spec exact = totals(course, course.passed.size)
  claim (2 * result - 1) * exact.1 <= 2 * exact.0 < (2 * result + 1) * exact.1

  var distance = 0, claps = 0
  for index, end in course.passed {
    invariant (distance, claps) == totals(course, index) and claps >= index

    hold = course.holds[index]
    start = end - hold.claps
    for clap in 0..hold.claps {
      invariant distance
        == totals(course, index).0 + run_distance(course.gaps, hold.offset, start, clap)

      distance += (course.gaps[start + clap] - hold.offset).abs()
    }

    claps += hold.claps
  }

  (2 * distance + claps) / (2 * claps)
}
