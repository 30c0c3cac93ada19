// The levels at which each partner can be played, from the easiest up.

pub table Level | title: Str  | claps_per_hold: Int | forbids_lurches: Bool | hides_hand: Bool {
  rehearsal     | "Rehearsal" | 4                   | false                 | false
  concert       | "Concert"   | 8                   | true                  | false
  encore        | "Encore"    | 8                   | true                  | true
}

pub table describe(level: Level) -> Str {
  :rehearsal => "Holds take four claps."
  :concert   => "Holds take eight claps. After the first hold, a lurch loses."
  :encore    => "Holds take eight claps. After the first, no hand, and no lurching."
}

pub fn Level.above(self) -> Level? { Level.all.get(Int(self) + 1) }

pub fn Level.below(self) -> Level? { Level.all.get(Int(self) - 1) }
