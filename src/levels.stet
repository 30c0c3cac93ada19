// The levels at which each partner can be played, from the easiest up.

pub table Level | title: Str  | claps_per_hold: Int | forbids_lurches: Bool {
  rehearsal     | "Rehearsal" | 4                   | false
  concert       | "Concert"   | 8                   | true
  encore        | "Encore"    | 8                   | true
}
