// Advice while a piece is played, and a rating once it's won. Neither affects the rules.
import ./holds { Course, whole_beat }
import ./piece { Piece }

const half_a_beat = whole_beat / 2
const three_quarters_of_a_beat = whole_beat * 3 / 4

pub table Advice | message: Str                                     | is_warning: Bool {
  join           | "Feel the pulse, then join in with Space as the hand passes the top." | false
  hold           | "Hold it there."                                 | false
  gain           | "Edge ahead: clap a little faster, toward the yellow stretch." | false
  break_free     | "Your partner is falling in with you. Push a little harder." | false
  finish         | "Every hold is passed. Close the ring, and clap together." | false
  ease_off       | "Too far. Ease off, back to the yellow stretch." | true
  gently         | "Gently! Drift, and don't jump."                 | true
  add_one        | "You've dropped a clap. Slip in an extra one."   | true
  skip_one       | "That's a clap too many. Leave one out."         | true
  catch_up       | "You're well behind. Drift forward: clap a little faster." | true
  drop_back      | "You're well ahead. Drift back: clap a little slower." | true
}

// Whether one clap lowered the gap by over half a beat, since the last hold that was passed, or
// since the player joined if none has been.
spec fn dropped_a_clap(course: Course) -> Bool {
  any i in 1..course.gaps.size {
    holds.opened_at(course.passed, course.passed.size) <= i
      and course.gaps[i - 1] - course.gaps[i] > 500
  }
}

pub fn advise(piece: Piece) -> Advice {
  // A player who has only drifted is never told that they've dropped a clap.
  claim if result is :add_one { dropped_a_clap(piece.course) }

  // If the marker looks to be in the yellow stretch, which is at most 0.125 beat to each side, but
  // the gap is whole beats away from it, the player is told which way their count is out.
  claim if piece.course.gaps.last() is some(latest) {
    ahead = latest - (piece.course.current()?.offset else 1000)
    if ahead.abs() > 125 and (ahead + 125).floor_mod(1000) <= 250 {
      if piece.course.level is :rehearsal and (ahead > 0 or dropped_a_clap(piece.course)) {
        result == if ahead < 0 { Advice.add_one } else { Advice.skip_one }
      } else {
        result == if ahead < 0 { Advice.catch_up } else { Advice.drop_back }
      }
    }
  }

  // Adding or leaving out a clap is a lurch, so it's never advised where that can lose the piece.
  claim if piece.course.level is not :rehearsal { result is not (:add_one | :skip_one) }

  course = piece.course
  gap = course.gaps.last() else return :join
  stretch = yellow_stretch(piece)
  must_drift = course.level.forbids_lurches

  // The marker is in the same place whole beats ahead or behind, so the player has to be told.
  if is_well_behind(gap, stretch, course) {
    return if must_drift or not has_dropped(course) { :catch_up } else { :add_one }
  }

  if is_well_ahead(gap, stretch) {
    return if must_drift { :drop_back } else { :skip_one }
  }

  // The player is near enough to steer by the ring.
  if has_overshot(gap, stretch) { return :ease_off }
  if course.streak > 0 { return :hold }
  if not must_drift and holds.is_lurch(course.gaps, course.gaps.size - 1) { return :gently }
  if is_chased(gap, piece) { return :break_free }
  if course.is_complete() { :finish } else { :gain }
}

// The gaps that are within `margin` of `middle`.
data Stretch { middle: Int, margin: Int }

// What the player is aiming for, which is the next hold, or else the finish.
fn yellow_stretch(piece: Piece) -> Stretch {
  if piece.course.current() is some(hold) {
    Stretch { middle: hold.offset, margin: hold.margin }
  } else {
    Stretch { middle: whole_beat, margin: piece.finish_margin() }
  }
}

// Whether the player is far behind the last hold that they passed, or far short of what's next.
fn is_well_behind(gap: Int, stretch: Stretch, course: Course) -> Bool {
  came_from = if course.passed.is_empty() { 0 } else { course.holds[course.passed.size - 1].offset }
  gap < came_from - half_a_beat or gap < stretch.middle - three_quarters_of_a_beat
}

fn is_well_ahead(gap: Int, stretch: Stretch) -> Bool { gap > stretch.middle + half_a_beat }

fn has_overshot(gap: Int, stretch: Stretch) -> Bool { gap > stretch.middle + stretch.margin }

// Whether the latest clap was just ahead of the partner's, and tugged it along.
fn is_chased(gap: Int, piece: Piece) -> Bool {
  0 < gap < half_a_beat and piece.claps[piece.claps.size - 1].has_tugged
}

fn has_dropped(course: Course) -> Bool {
  // With no hold passed, this starts at the second clap, since the first has no gap before it.
  since = course.passed.last() else 1
  for index in since..course.gaps.size {
    if course.gaps[index] < course.gaps[index - 1] - half_a_beat { return true }
  }

  false
}

pub fn count_lurches(course: Course) -> Size {
  var count = 0
  for index in 0..course.gaps.size {
    if holds.is_lurch(course.gaps, index) { count += 1 }
  }

  count
}

pub table stars(lurches: Size) -> Str {
  0     => "★★★"
  1..=2 => "★★☆"
  else  => "★☆☆"
}
