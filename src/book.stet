// The player's best score with each partner at each level, and the levels that those laps open.
import json { Json }
import ./cast { Member }
import ./levels { Level }
import ./score { Score }

pub const size = Member.all.size * Level.all.size

pub type Book { best_laps: Map<(Member, Level), Score> }

pub Book is Json { is_saved = true }

pub fn Book.new() -> Book {
  claim every member: Member, level: Level { result.best(member, level) is none }

  Book { best_laps: Map() }
}

pub fn Book.best(self, member: Member, level: Level) -> Score? { @best_laps.get((member, level)) }

pub fn Book.count_laps(self) -> Size { @best_laps.size }

pub fn Book.is_full(self) -> Bool { @count_laps() == size }

pub fn Book.is_open(self, member: Member, level: Level) -> Bool {
  match level {
    :rehearsal => true
    :concert => @best(member, :rehearsal) is not none
    :encore => @best(member, :rehearsal) is not none and @best(member, :concert) is not none
  }
}

pub fn Book.highest_open(self, member: Member) -> Level {
  claim @is_open(member, result)
  claim every level: Level {
    if @is_open(member, level) { Int(level) <= Int(result) }
  }

  if @is_open(member, :encore) { return :encore }
  if @is_open(member, :concert) { :concert } else { :rehearsal }
}

// The piece that the game starts by offering.
pub fn Book.first_unlapped(self) -> (Member, Level) {
  claim @is_open(result.0, result.1)

  for level in Level.all {
    for member in Member.all {
      if @is_open(member, level) and @best(member, level) is none { return (member, level) }
    }
  }

  (:ada, @highest_open(:ada))
}

// Whether `later` has every best that `earlier` has, or a better one.
pub spec fn keeps_bests(earlier: Book, later: Book) -> Bool {
  every member: Member, level: Level {
    if earlier.best(member, level) is some(was) {
      later.best(member, level) is some(now) and now <= was
    }
  }
}

// Whether each entry of `merged` is one that either of the other two has.
pub spec fn comes_from(merged: Book, one: Book, other: Book) -> Bool {
  every member: Member, level: Level {
    merged.best(member, level) == one.best(member, level)
      or merged.best(member, level) == other.best(member, level)
  }
}

pub fn Book.record(edit self, member: Member, level: Level, score: Score) {
  claim @best(member, level) == min(score, (old self).best(member, level) else score)
  claim every other: Member, tier: Level {
    (other == member and tier == level) or @best(other, tier) == (old self).best(other, tier)
  }

  if @best(member, level) is some(best) and best <= score { return }
  @best_laps[(member, level)] = score
}

// Keeps the better of each of the two books' entries.
pub fn Book.merge(edit self, other: Book) {
  claim keeps_bests(old self, self) and keeps_bests(other, self)
  claim comes_from(self, old self, other)

  for (member, level), score in other.best_laps { @record(member, level, score) }
}
