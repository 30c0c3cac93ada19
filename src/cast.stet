// The partners, and the piece that's played with each.
import ./holds { Hold, Margin, Offset }
import ./levels { Level }
import ./partner { Delay, Habits, Manner, Period, Pull, Reach }
import ./piece { Piece }

pub table Member | title: Str | period: Period | pull: Pull | reach: Reach | manner: Manner {
  ada            | "Ada"      | 750            | 12         | 120          | :follows
  bram           | "Bram"     | 720            | 25         | 170          | :follows
  cleo           | "Cleo"     | 690            | 30         | 240          | :hurries
  dov            | "Dov"      | 660            | 32         | 240          | :waits
  elsa           | "Elsa"     | 630            | 35         | 180          | :lags
  fitz           | "Fitz"     | 600            | 40         | 200          | :lingers
}

pub table describe(member: Member) -> Str {
  :ada  => "Steady, and only leans a little toward you."
  :bram => "Eager to agree. It takes a push to get away."
  :cleo => "Chases you when you're early, and never waits."
  :dov  => "Lets you go, then drags when you come up behind."
  :elsa => "Thinks it over, and answers a beat late."
  :fitz => "Answers every close clap, then answers it again."
}

// Every piece begins with a hold at no offset, so that the two start together.
table holding_points(member: Member) -> (List<Offset>, Margin) {
  :ada  => ([0, 500], 90)
  :bram => ([0, 333, 667], 80)
  :cleo => ([0, 250, 500], 75)
  :dov  => ([0, 500, 750], 70)
  :elsa => ([0, 250, 500, 750], 70)
  :fitz => ([0, 200, 500, 800], 60)
}

pub fn Member.habits(self) -> Habits {
  claim result.period == @period and result.pull == @pull
  claim result.reach == @reach and result.manner == @manner

  Habits { period: @period, pull: @pull, reach: @reach, manner: @manner }
}

pub fn Member.holds(self, level: Level = :rehearsal) -> List<Hold> {
  // The card promises four claps or eight, and a lap takes more than starting together.
  claim result.all(hold => hold.claps == if level is :rehearsal { 4 } else { 8 })
  claim result.any(hold => hold.offset > hold.margin)

  (offsets, margin) = holding_points(self)
  offsets.map(offset => Hold { offset, margin, claps: level.claps_per_hold })
}

// Whether the piece has this member's habits, and their holding points for its level.
pub spec fn plays_in(member: Member, piece: Piece) -> Bool {
  piece.partner.habits == member.habits() and piece.course.holds == member.holds(piece.course.level)
}

pub fn Member.piece(self, start: Int, level: Level = :rehearsal, delay: Delay = 0) -> Piece {
  claim plays_in(self, result) and result.partner.last == start and result.now == start
  claim not result.has_begun() and result.ending is none and result.course.level == level
  claim result.start == start and result.delay == delay

  Piece.new(@habits(), @holds(level), start, level, delay)
}

// After the last partner comes the first again.
pub fn Member.next(self) -> Member {
  // It isn't just the same partner at another tempo.
  claim result.pull != @pull and (result.manner != @manner or result.reach != @reach)

  Member.all[(Int(self) + 1) % Member.all.size]
}

pub fn Member.previous(self) -> Member { Member.all[(Int(self) - 1).floor_mod(Member.all.size)] }
