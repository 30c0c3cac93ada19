// A stand-in for a person, for tests that need a whole piece played.
import random
import ./holds { whole_beat }
import ./piece { Piece }

// `wobble` is the standard deviation of the player's timing, in milliseconds.
pub type Player { rng: random.Rng, wobble: F64 }

pub fn Player.new(seed: Int, wobble: F64) -> Player { Player { rng: random.new(seed), wobble } }

// Copies the partner's last beat, and leans a little toward the next hold or the finish.
pub fn Player.next_clap(edit self, piece: Piece) -> Int {
  habits = piece.partner.habits
  latest = piece.claps.last() else return piece.partner.due
  beat = match piece.partner_claps.last_items(2) {
    [before, after] => after - before
    else => habits.period
  }

  target = piece.course.current()?.offset else whole_beat
  distance = (target - piece.course.gaps[piece.claps.size - 1]) * habits.period / whole_beat
  slip = (@rng.normal() * @wobble).to_int_clamped(-200, 200)
  latest.at + beat - (distance / 2).clamp(-30, 30) + slip
}

// Plays until the piece ends, or for 300 claps.
pub fn Player.play(edit self, edit piece: Piece) {
  for _ in 0..300 {
    if piece.ending is none { piece.clap(@next_clap(piece)) }
  }
}
