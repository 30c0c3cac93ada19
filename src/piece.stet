// One piece: both performers' claps, and how it ends. Times are in milliseconds.
//
// A clap counts as made `delay` before its key arrives, so a piece is judged that far behind its
// clock. Only `sounding` is up to the moment.
part piece_proofs

import ./holds { Course, Hold, whole_beat }
import ./levels { Level }
import ./partner { Delay, Habits, Partner }

// Two claps that are at most this far apart sound as one.
const together_ms = 50

// The piece falls apart when the player's count is this far below the partner's, or above a lap.
const lost_by = 3

pub type Ending = lapped | left_behind | ran_away | lurched | stopped

// One of the player's claps, and whether the partner gave way to it.
pub data Clap { at: Int, has_tugged: Bool }

// Whether the player has made exactly one more clap than the partner, the last two were together,
// and every hold was held in order.
spec fn is_lap(claps: [Clap], partner_claps: [Int], course: Course) -> Bool {
  claps.size == partner_claps.size + 1
    and partner_claps.size > 0
    and -50 <= claps[claps.size - 1].at - partner_claps[partner_claps.size - 1] <= 50
    and course.passed.size == course.holds.size
    and holds.held_in_order(course.holds, course.gaps, course.passed)
}

pub type Piece {
  // The partner as it was `delay` ago.
  pub readonly partner: Partner,
  pub readonly course: Course,
  pub readonly start: Int,
  pub readonly delay: Delay,
  pub readonly now: Int,
  pub readonly claps: List<Clap> = [],
  // The partner claps alone until the player joins in. These are its claps from the one that was
  // nearest to the player's first.
  pub readonly partner_claps: List<Int> = [],
  pub readonly ending: Ending? = none,
}
  claim (@ending == :lapped) == (is_lap(@claps, @partner_claps, @course) and @ending != :lurched)
  claim (@ending == :left_behind) == (@partner_claps.size - @claps.size >= 3)
  claim (@ending == :ran_away) == (@claps.size - @partner_claps.size >= 4 and @ending != :lurched)
  claim @course.gaps.size == @claps.size
  claim @start <= @partner.last <= @now
  claim if @ending is none { @partner.last <= max(@now - @delay, @start) < @partner.due }

  // The first lurch after the opening hold loses a concert or an encore, whatever else it did.
  claim (@ending == :lurched) == holds.lurched_before(@course, @claps.size)
  claim not holds.lurched_before(@course, @claps.size - 1)

  // The claps that are counted for the partner are the ones that it made, each within its pull.
  claim if @claps.is_empty() { @partner_claps.is_empty() }
  claim if @partner_claps.last() is some(latest) { latest == @partner.last }
  claim every i in 1..@partner_claps.size {
    (@partner_claps[i] - @partner_claps[i - 1] - @partner.habits.period).abs()
      <= @partner.habits.pull
  }

  // The counts start from a pair of claps that are at most half a beat apart.
  claim if @claps.size > 0 and @partner_claps.size > 0 {
    2 * (@claps[0].at - @partner_claps[0]).abs() <= @partner.habits.period + @partner.habits.pull
  }
  claim if @claps.size > 0 and @partner_claps.size == 0 {
    @claps[0].at + @delay <= @now and 0 < @partner.due - @claps[0].at < @claps[0].at - @partner.last
  }

  // The partner hasn't heard any clap but those that the player has made.
  claim if @partner.heard is some(at) { at + @delay <= @now and @claps.any(clap => clap.at == at) }

// The partner's first clap is at `start`.
pub fn Piece.new(
  habits: Habits,
  take holds: List<Hold>,
  start: Int,
  level: Level = :rehearsal,
  delay: Delay = 0,
) -> Piece {
  claim result.partner.habits == habits and result.course.holds == old holds
  claim result.course.level == level and result.start == start and result.delay == delay

  Piece {
    partner: Partner.new(habits, start),
    course: Course.new(holds, level),
    start,
    delay,
    now: start,
  }
}

// The partner as it's heard and seen now, which may be a clap on from the one that's judged.
pub fn Piece.sounding(self) -> Partner {
  claim if @ending is none { result.last <= @now < result.due }
  claim if @ending is none and @partner.due <= @now {
    result.last == @partner.due
  } else {
    identical(result, @partner)
  }

  var current = copy @partner
  if @ending is none and current.due <= @now { current.clap() }
  current
}

// When the partner's next clap is counted. Until then, a key could arrive that counts as before it.
pub fn Piece.next_count(self) -> Int { @partner.due + @delay }

pub fn Piece.has_begun(self) -> Bool { not @claps.is_empty() }

// The time from the player's first clap to their latest.
pub fn Piece.length(self) -> Int {
  if @claps.is_empty() { 0 } else { @claps[@claps.size - 1].at - @claps[0].at }
}

// How much the partner has stretched this beat, or else the one before. An early clap shortens a
// beat just as it ends, which would otherwise be too brief to see.
pub fn Piece.recent_stretch(self) -> Int {
  if @partner.stretch() != 0 { return @partner.stretch() }
  [before, after] = @partner_claps.last_items(2) else return 0
  after - before - @partner.habits.period
}

// Half the width of the finishing stretch, which is `together_ms` as a gap.
pub fn Piece.finish_margin(self) -> Int { together_ms * whole_beat / @partner.habits.period }

// Whether the partner's next clap will make it a lap.
pub fn Piece.is_about_to_lap(self) -> Bool {
  if @ending is not none or not @course.is_complete() { return false }
  var later = copy self
  later.advance(@next_count())
  later.ending == :lapped
}

// Counts the partner's claps that were due by `delay` before `now`, each at its own time.
pub fn Piece.advance(edit self, now: Int) {
  require now >= @now
  claim @now == now and @claps == old @claps and @course == old @course
  claim @partner.habits == old @partner.habits and @start == old @start and @delay == old @delay
  claim if old @ending is not none { @ending == old @ending } else { @ending != :stopped }
  claim if now - @delay < old @partner.due { @ending == old @ending }

  // Time alone never gives the partner anything to answer.
  claim @partner.heard == old @partner.heard

  // The partner's claps follow from the piece and the time, which piece_proofs.stet uses.
  claim pulse_of(self) == pulse_at(pulse_of(old self), old self, now - @delay)

  until = now - @delay
  while @ending is none and @partner.due <= until {
    invariant pulse_at(pulse_of(self), old self, until)
      == pulse_at(pulse_of(old self), old self, until)

    @partner.clap()
    @now = @partner.last + @delay
    if not @claps.is_empty() { @partner_claps.push(@partner.last) }
    @ending = judge(@claps, @partner_claps, @course)
  }

  @now = now
}

// The player's key arrives. If the partner's clap is due at the moment that it counts, that comes
// first.
pub fn Piece.clap(edit self, pressed: Int) {
  require pressed >= @now
  claim @now == pressed and @start == old @start and @delay == old @delay
  claim @partner.habits == old @partner.habits and @course.holds == old @course.holds
  claim @course.level == old @course.level
  claim if old @ending is not none { @ending == old @ending } else { @ending != :stopped }

  // A clap that would count as before the piece began is ignored.
  spec made = pressed - old @delay
  claim if made < @start { identical(self, Piece { ..old self, now: pressed }) }

  // Any other counts once, unless the piece was over before it. Its gap is the lead in claps, less
  // the part of its beat that the partner has been through.
  claim if (@ending is none and made >= @start) or @claps != old @claps {
    @claps.size == old @claps.size + 1
      and @claps[@claps.size - 1].at == made
      and @course.gaps
        == old @course.gaps + [
          1000 * (@claps.size - @partner_claps.size)
            - 1000 * (made - @partner.last) / (@partner.due - @partner.last),
        ]
  }

  // A clap is lost only to a piece that the partner's own claps had ended, and earlier ones stay.
  claim if old @ending is none and made >= @start and @claps == old @claps {
    @ending is not none and old @partner.due <= made
  }

  claim @claps[..old @claps.size] == old @claps

  @advance(pressed)
  at = pressed - @delay
  if @ending is not none or at < @start { return }
  if @claps.is_empty() and @partner.lateness(at) >= 0 { @partner_claps.push(@partner.last) }

  plan = (@partner.due, @partner.owed)
  @partner.hear(at, @delay)
  @claps.push(Clap { at, has_tugged: (@partner.due, @partner.owed) != plan })
  @course.record(whole_beat * (@claps.size - @partner_claps.size) - @partner.phase(at))
  @ending = judge(@claps, @partner_claps, @course)
}

// The player gives up, unless the piece is over already. No more keys can arrive, so a clap that
// the partner has made is counted first.
pub fn Piece.stop(edit self) {
  if @ending is none and @partner.due <= @now { @advance(@next_count()) }
  if @ending is none { @ending = :stopped }
}

// How the piece ends after its latest clap, or none if it goes on.
fn judge(claps: [Clap], partner_claps: [Int], course: Course) -> Ending? {
  if course.has_lurched() { return :lurched }

  lead = claps.size - partner_claps.size
  if lead <= -lost_by { return :left_behind }
  if lead >= 1 + lost_by { return :ran_away }

  distance = ((try claps.last()).at - try partner_claps.last()).abs()
  if lead == 1 and distance <= together_ms and course.is_complete() { :lapped } else { none }
}
