// The computer partner, which keeps its own pulse but is tugged toward claps that land close to
// its own. Times and lengths are in milliseconds.

pub type Period = Int where 400 <= it <= 1000
pub type Pull = Int where 0 <= it <= 100
pub type Reach = Int where 0 <= it <= 500

// How long after a clap is made its key arrives. It's less than the shortest beat.
pub type Delay = Int where 0 <= it <= 250

// Which claps a partner gives way to, and in which of its beats.
pub table Manner | heeds_early: Bool | heeds_late: Bool | this_beat: Bool | next_beat: Bool {
  follows        | true              | true             | true            | false
  hurries        | true              | false            | true            | false
  waits          | false             | true             | true            | false
  lags           | true              | true             | false           | true
  lingers        | true              | true             | true            | true
}

pub data Habits {
  // The length of a beat of its own pulse.
  period: Period,
  // The most that it ever shortens or stretches a beat.
  pull: Pull,
  // How close to one of its own claps another has to land to tug it.
  reach: Reach,
  manner: Manner,
}

pub type Partner {
  pub readonly habits: Habits,
  // When it last clapped, and when it will clap next.
  pub readonly last: Int,
  pub readonly due: Int,
  // How much it has already decided to stretch the beat after this one.
  pub readonly owed: Int = 0,
  // The time of the latest clap that it heard within its reach.
  pub readonly heard: ProofOnly<Int?> = proof_only(none),
}
  // No beat differs from its own pulse by more than its pull.
  claim -@habits.pull <= @due - @last - @habits.period <= @habits.pull
  claim -@habits.pull <= @owed <= @habits.pull

  // It's off its pulse only if it has heard a close clap, at most one long beat before this one.
  claim if @due != @last + @habits.period {
    @heard is some(at) and @last - @habits.period - @habits.pull <= at < @due
  }
  claim if @owed != 0 { @heard is some(at) and @last <= at < @due }

// The partner's first clap is at `start`.
pub fn Partner.new(habits: Habits, start: Int) -> Partner {
  claim result.habits == habits and result.last == start and result.heard is none

  Partner { habits, last: start, due: start + habits.period }
}

// How much longer this beat is than its own pulse. It's negative while the partner hurries.
pub fn Partner.stretch(self) -> Int { @due - @last - @habits.period }

// How long after the partner's nearest clap `at` is. It's negative if that clap is yet to come.
pub fn Partner.lateness(self, at: Int) -> Int {
  if at - @last <= @due - at { at - @last } else { at - @due }
}

// How far through the current beat `at` is, in thousandths.
pub fn Partner.phase(self, at: Int) -> Int { 1000 * (at - @last) / (@due - @last) }

// The phase of a clap at `at`, in the beat as it would be once the partner had heard that clap.
pub fn Partner.phase_if_heard(self, at: Int, delay: Delay = 0) -> Int {
  require @last <= at < @due

  var tugged = copy self
  tugged.hear(at, delay)
  tugged.phase(at)
}

// Makes the clap that's due, and begins the next beat.
pub fn Partner.clap(edit self) {
  claim @last == old @due and @habits == old @habits and @heard == old @heard
  claim @due == @last + @habits.period + old @owed and @owed == 0

  length = @habits.period + @owed
  @last = @due
  @due = @last + length
  @owed = 0
}

// Whether a clap that's this late, or early if negative, is close enough and on the right side.
spec fn heeds(habits: Habits, late_by: Int) -> Bool {
  if late_by < 0 {
    habits.manner.heeds_early and -late_by <= habits.reach
  } else {
    habits.manner.heeds_late and late_by <= habits.reach
  }
}

// A beat's stretch once the partner has gone half way to a clap, as far as its pull allows.
spec fn given_way(stretch: Int, late_by: Int, pull: Int) -> Int {
  max(-pull, min(stretch + late_by / 2, pull))
}

// Lets the partner hear a clap, which has to fall in its current beat. It only hears it `delay`
// later, so whatever of its answer is too late for this beat goes in the next.
pub fn Partner.hear(edit self, at: Int, delay: Delay = 0) {
  proved require @last <= at < @due

  // It can't take back a clap, or move one to before what it's answering.
  claim @last == old @last and at < @due and @habits == old @habits
  spec has_rung = old @due <= at + delay
  claim if has_rung { @due == old @due } else { at + delay < @due }

  // Only a close clap changes anything.
  claim if at - @last > @habits.reach and old @due - at > @habits.reach {
    identical(self, old self)
  } else {
    @heard == at
  }

  // It never moves away from the clap.
  claim if at - @last <= old @due - at {
    @due >= old @due and @owed >= old @owed
  } else {
    @due <= old @due and @owed <= old @owed
  }

  // A close clap that it heeds moves the beats that its manner says, and nothing else does.
  spec late_by = if at - old @last <= old @due - at { at - old @last } else { at - old @due }
  spec is_tugged = heeds(old @habits, late_by)
  spec moves_this_beat = is_tugged and old @habits.manner.this_beat
  spec on_pulse = old @last + old @habits.period
  spec aim = on_pulse + given_way(old @due - on_pulse, late_by, old @habits.pull)
  claim @due == if moves_this_beat and not has_rung { max(aim, at + delay + 1) } else { old @due }

  // The next beat takes what this one was too late for.
  spec missed = if not moves_this_beat {
    0
  } else if has_rung {
    late_by / 2
  } else {
    min(aim - (at + delay + 1), 0)
  }

  claim @owed
    == if is_tugged and @habits.manner.next_beat {
      given_way(old @owed + missed, late_by, @habits.pull)
    } else {
      max(-@habits.pull, min(old @owed + missed, @habits.pull))
    }

  // With no delay, nothing is ever too late.
  claim if delay == 0 {
    @due == (if moves_this_beat { aim } else { old @due })
      and @owed
        == if is_tugged and @habits.manner.next_beat {
          given_way(old @owed, late_by, @habits.pull)
        } else {
          old @owed
        }
  }

  lateness = @lateness(at)
  if lateness.abs() > @habits.reach { return }
  @heard = proof_only(at)

  Habits { period, pull, manner, .. } = @habits
  is_heeded = if lateness < 0 { manner.heeds_early } else { manner.heeds_late }
  if not is_heeded { return }

  // It meets the other clap half way, as far as its pull allows.
  tug = lateness / 2
  arrival = at + delay
  var put_off = if manner.next_beat { tug } else { 0 }
  if manner.this_beat and @due <= arrival {
    put_off += tug
  } else if manner.this_beat {
    wanted = @last + period + (@stretch() + tug).clamp(-pull, pull)
    @due = max(wanted, arrival + 1)
    put_off += wanted - @due
  }

  @owed = (@owed + put_off).clamp(-pull, pull)
}
