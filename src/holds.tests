fn course_after(gaps: [Int]) -> Course {
  var course = Course.new([
    Hold { offset: 250, margin: 50, claps: 3 },
    Hold { offset: 500, margin: 50, claps: 2 },
  ])
  for gap in gaps { course.record(gap) }
  course
}

test "holds are passed by staying in each one in turn" {
  course = course_after([100, 200, 300, 250, 400, 450, 550])
  expect course.passed == [4, 7] and course.is_complete() and course.current() is none
}

test "a clap outside the stretch starts the hold again" {
  course = course_after([250, 250, each(199, 301), 250, 250])
  expect course.passed.is_empty() and course.streak == 2
}

test "a later hold doesn't count until the earlier one is passed" {
  course = course_after([500, 500, 250, 250, 250])
  expect course.passed == [5] and not course.is_complete()
}

test "the same place on the ring doesn't count a beat ahead or behind" {
  gap = each(1250, -750)
  expect course_after([gap, gap, gap]).passed.is_empty()
}

test "drifting back doesn't undo a hold" {
  expect course_after([250, 250, 250, 0, -100]).passed == [3]
}
