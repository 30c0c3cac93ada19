// Proofs about a piece that take more than one of its calls to state. The game runs none of this.
part of piece

// The partner hears each clap of a piece that's still going, just once, in the beat that it counts
// in.
pub fn each_clap_is_heard(piece: Piece, pressed: Int) -> ProofOnly<Bool> {
  require piece.now <= pressed
  claim result

  var clapped = copy piece, silent = copy piece
  clapped.clap(pressed)
  silent.advance(pressed)
  at = pressed - piece.delay
  var listener = copy silent.partner
  if silent.ending is none and at >= piece.start { listener.hear(at, piece.delay) }
  proof_only(identical(clapped.partner, listener))
}

// However late a key is, it never takes back a bell that has rung, or puts one in the past.
pub fn no_key_rewrites_a_bell(piece: Piece, pressed: Int) -> ProofOnly<Bool> {
  require piece.now <= pressed
  claim result

  var clapped = copy piece, silent = copy piece
  clapped.clap(pressed)
  silent.advance(pressed)
  (after, before) = (clapped.sounding(), silent.sounding())
  proof_only(clapped.ending is not none or after.last == before.last)
}

// Whether the two have clapped as one so far, and the partner is keeping its own time.
fn is_in_unison(piece: Piece) -> Bool {
  piece.ending is none
    and piece.claps.size == piece.partner_claps.size
    and piece.course.gaps.all(gap => gap == 0)
    and piece.partner.stretch() == 0
    and piece.partner.owed == 0
}

// A player who joins in at any bell, and whose key arrives exactly their delay after each one,
// stays in unison.
pub fn echoes_stay_in_unison(piece: Piece, bell: Int) -> ProofOnly<Bool> {
  require piece.ending is none and piece.now <= bell + piece.delay
  require if piece.has_begun() {
    is_in_unison(piece) and bell == piece.partner.due
  } else {
    bell == piece.partner.last or bell == piece.partner.due
  }

  claim result

  var echoed = copy piece
  echoed.clap(bell + piece.delay)
  proof_only(is_in_unison(echoed) and echoed.partner.last == bell and echoed.has_begun())
}

// The rest proves that frames don't decide anything: a piece comes out the same whenever, and
// however often, it's advanced between the player's claps.

// All that time alone can change in a piece, but for its clock.
spec data Pulse { last: Int, due: Int, owed: Int, claps: List<Int>, ending: Ending? }

spec fn pulse_of(piece: Piece) -> Pulse {
  Pulse {
    last: piece.partner.last,
    due: piece.partner.due,
    owed: piece.partner.owed,
    claps: piece.partner_claps,
    ending: piece.ending,
  }
}

// The pulse after the partner's next clap. `piece` gives what time doesn't change.
spec fn next_pulse(pulse: Pulse, piece: Piece) -> Pulse {
  claps = if piece.claps.is_empty() { pulse.claps } else { pulse.claps + [pulse.due] }
  ending: Ending? = if is_lap(piece.claps, claps, piece.course) {
    :lapped
  } else if claps.size - piece.claps.size >= 3 {
    :left_behind
  } else {
    none
  }

  due = pulse.due + piece.partner.habits.period + pulse.owed
  Pulse { last: pulse.due, due, owed: 0, claps, ending }
}

// No partner owes less than this, and saying so shows that `pulse_at` ends.
spec fn is_due(pulse: Pulse, now: Int) -> Bool {
  pulse.ending is none and pulse.due <= now and pulse.owed >= -100
}

// The pulse at `now`, if the player doesn't clap before then.
spec fn pulse_at(pulse: Pulse, piece: Piece, now: Int) -> Pulse {
  decreases now - pulse.due

  if is_due(pulse, now) { pulse_at(next_pulse(pulse, piece), piece, now) } else { pulse }
}

// `later` is the piece as it is after the frame.
proof fn frame_is_on_the_way(pulse: Pulse, piece: Piece, later: Piece, frame: Int, now: Int) {
  require frame <= now
  require later.claps == piece.claps and later.course == piece.course
  require later.partner.habits == piece.partner.habits
  claim pulse_at(pulse_at(pulse, piece, frame), later, now) == pulse_at(pulse, piece, now)
  decreases now - pulse.due

  if is_due(pulse, now) {
    frame_is_on_the_way(next_pulse(pulse, piece), piece, later, frame, now)
  }
}

// The piece is the same at the next frame, whether or not this one was drawn.
pub fn frame_leaves_no_trace(piece: Piece, frame: Int, now: Int) -> ProofOnly<Bool> {
  require piece.now <= frame <= now
  claim result

  var drawn = copy piece, skipped = copy piece
  drawn.advance(frame)
  proof frame_is_on_the_way(pulse_of(piece), piece, drawn, frame - piece.delay, now - piece.delay)
  drawn.advance(now)
  skipped.advance(now)
  proof_only(identical(drawn, skipped))
}

// The same goes for the next clap.
pub fn frame_changes_no_clap(piece: Piece, frame: Int, at: Int) -> ProofOnly<Bool> {
  require piece.now <= frame <= at
  claim result

  var drawn = copy piece, skipped = copy piece
  drawn.advance(frame)
  proof frame_is_on_the_way(pulse_of(piece), piece, drawn, frame - piece.delay, at - piece.delay)
  drawn.clap(at)
  skipped.clap(at)
  proof_only(identical(drawn, skipped))
}
