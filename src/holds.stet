// The holding points of a piece, and the player's way through them.
//
// A gap is how far the player is ahead of the partner, in thousandths of a beat. It doesn't wrap
// around, so a player who has dropped a clap isn't in the stretch that they seem to be in.
import ./levels { Level }

pub const whole_beat = 1000

// A change of more than this between two claps is a lurch, and not a drift.
const max_drift = 150

pub type Offset = Int where 0 <= it < whole_beat
pub type Margin = Int where 0 < it <= 125
pub type HoldLength = Int where 1 <= it <= 8

// A narrow stretch, in which the player has to make `claps` claps in a row.
pub data Hold { offset: Offset, margin: Margin, claps: HoldLength }

pub fn Hold.contains(self, gap: Int) -> Bool {
  claim result == ((gap - @offset).abs() <= @margin)

  @offset - @margin <= gap <= @offset + @margin
}

// Whether the `count` claps before position `end` all landed in the hold's stretch.
pub spec fn stays_in(hold: Hold, gaps: [Int], end: Int, count: Int) -> Bool {
  0 <= count <= end <= gaps.size
    and every i in end - count..end { -hold.margin <= gaps[i] - hold.offset <= hold.margin }
}

// How many claps had been made when the hold at `index` became the current one.
pub spec fn opened_at(passed: [Size], index: Int) -> Int {
  if 0 < index <= passed.size { passed[index - 1] } else { 0 }
}

// Whether `passed` gives, for each of the first holds, the end of a full run of claps in its
// stretch, which began after the run for the hold before it had ended.
pub spec fn held_in_order(holds: [Hold], gaps: [Int], passed: [Size]) -> Bool {
  passed.size <= holds.size and every i in 0..passed.size {
    stays_in(holds[i], gaps, passed[i], holds[i].claps)
      and opened_at(passed, i) <= passed[i] - holds[i].claps
  }
}

// Whether a clap before position `end` lurched in a concert or an encore, once the opening hold had
// been passed.
pub spec fn lurched_before(course: Course, end: Int) -> Bool {
  course.level != :rehearsal and course.passed.size > 0 and any i in 1..course.gaps.size {
    course.passed[0] <= i < end and (course.gaps[i] - course.gaps[i - 1]).abs() > 150
  }
}

pub type Course {
  pub readonly holds: List<Hold>,
  pub readonly level: Level,
  // The gap at each of the player's claps.
  pub readonly gaps: List<Int> = [],
  // For each hold that's been passed, how many claps had been made by then.
  pub readonly passed: List<Size> = [],
  // How many of the latest claps count toward the current hold.
  pub readonly streak: Size = 0,
}
  claim held_in_order(@holds, @gaps, @passed)
  claim opened_at(@passed, @passed.size) <= @gaps.size - @streak
  claim if @passed.size < @holds.size {
    @streak < @holds[@passed.size].claps
      and stays_in(@holds[@passed.size], @gaps, @gaps.size, @streak)
  }

pub fn Course.new(take holds: List<Hold>, level: Level = :rehearsal) -> Course {
  claim result.holds == old holds and result.gaps.is_empty() and result.passed.is_empty()
  claim result.level == level

  Course { holds, level }
}

// The hold that has to be passed next, or none once they all have been.
pub fn Course.current(self) -> Hold? { @holds.get(@passed.size) }

pub fn Course.is_complete(self) -> Bool { @passed.size == @holds.size }

// How many claps have counted toward the hold at `index`.
pub fn Course.claps_held(self, index: Size) -> Size {
  if index < @passed.size {
    @holds[index].claps
  } else if index == @passed.size {
    @streak
  } else {
    0
  }
}

pub fn is_lurch(gaps: [Int], index: Size) -> Bool {
  index > 0 and (gaps[index] - gaps[index - 1]).abs() > max_drift
}

// Whether the latest clap was a lurch that loses the piece.
pub fn Course.has_lurched(self) -> Bool { is_forbidden_lurch(@level, @gaps, @passed) }

fn is_forbidden_lurch(level: Level, gaps: [Int], passed: [Size]) -> Bool {
  is_after_opening = passed.first() is some(opening) and opening < gaps.size
  level.forbids_lurches and is_after_opening and is_lurch(gaps, gaps.size - 1)
}

pub fn Course.record(edit self, gap: Int) {
  claim @gaps == old @gaps + [gap] and @holds == old @holds and @level == old @level

  // A clap in the current stretch counts unless it loses the piece, and a hold that's been passed
  // stays passed.
  claim if (old self).current() is some(hold) and hold.contains(gap) and not @has_lurched() {
    if old @streak + 1 == hold.claps {
      @passed == old @passed + [@gaps.size] and @streak == 0
    } else {
      @passed == old @passed and @streak == old @streak + 1
    }
  } else {
    @passed == old @passed and @streak == 0
  }

  @gaps.push(gap)
  is_lost = is_forbidden_lurch(@level, @gaps, @passed)
  if not is_lost and @holds.get(@passed.size) is some(hold) and hold.contains(gap) {
    @streak += 1
    if @streak < hold.claps { return }
    @passed.push(@gaps.size)
  }

  @streak = 0
}
