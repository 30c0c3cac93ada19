import ./cases { SafePause, smooth_lap, with_ada }
import ./cast { Member }
import ./holds { Hold }
import ./levels { Level }
import ./partner { Delay }
import ./players { Player }
import ./screens { find_cells }

// Ada's piece at `now`, after these claps. She claps every 750 ms from 0.
fn ring_at(now: Int, claps: [Int], delay: Delay = 0) -> Frame {
  var piece = with_ada(claps, delay: delay), frame = Frame.new((40, 20))
  piece.advance(now)
  draw(edit frame, piece, "Ada")
  frame
}

// The column and row of the player's marker.
fn marker(frame: Frame) -> (Int, Int)? {
  for row, line in frame.text().lines() {
    if line.char_list().find('●') is some(column) { return (column, row) }
  }

  none
}

fn is_lit(frame: Frame, name: Str) -> Bool {
  frame.runs().any(row => row.any(run => run.style.reverse and run.text.contains(name)))
}

test "the player's marker goes around counterclockwise as they gain" {
  expect marker(ring_at(0, [])) is none
  expect marker(ring_at(750, [750])) == (20, 2)
  expect marker(ring_at(1313, [750, 1313])) == (4, 10)
  expect marker(ring_at(1125, [750, 1125])) == (20, 18)
  expect marker(ring_at(938, [750, 938])) == (36, 10)
}

test "each name lights up at its own clap" {
  expect is_lit(ring_at(760, [400]), "Ada") and not is_lit(ring_at(760, [400]), "You")
  expect is_lit(ring_at(410, [400]), "You") and not is_lit(ring_at(410, [400]), "Ada")
}

test "the current hold stands out, and turns green once it's passed" {
  expect ring_at(0, []).runs()[1].any(run => run.style == inks.goal)
  passed = ring_at(3000, [750, 1500, 2250, 3000]).runs()
  expect passed[1].any(run => run.style == inks.done)
  expect passed[18].any(run => run.style == inks.goal)
}

// The tests below read a large ring as a player would, by where its cells lie around the center. A
// place is in thousandths of a turn, counterclockwise from the top.

// About how much of the ring one cell covers.
const slack = 8

const pink = Style { color: :magenta, dim: true }

fn large_ring(piece: Piece) -> Frame {
  var frame = Frame.new((100, 50))
  draw(edit frame, piece, "")
  frame
}

fn is_dots(glyph: Char) -> Bool { glyph is '⠁'..='⣿' }

// The places of the cells that have this style and such a glyph, each within half a turn of `near`.
fn places(frame: Frame, style: Style, near: Int, is_wanted: fn(Char) -> Bool) -> List<Int> {
  find_cells(frame, style, is_wanted).map(((column, row)) => {
    (left, up) = (99.5 - F64(2 * column), 98.5 - F64(4 * row))
    place = (left.atan2(up) * 1000.0 / tau).round().to_int_clamped(-500, 500)
    near + (place - near + 500).floor_mod(1000) - 500
  })
}

// Whether the dots in this style run from one place to the other, and are nowhere else.
fn spans(frame: Frame, style: Style, from: Int, to: Int) -> Bool {
  found = places(frame, style, (from + to) / 2, is_dots)
  found.min() is some(first)
    and (first - from).abs() <= slack
    and found.max() is some(last)
    and (last - to).abs() <= slack
}

// The piece once a steady player has passed this many of its holds.
fn after_holds(member: Member, count: Size) -> Piece {
  var piece = member.piece(0), player = Player.new(1, 0.0)
  for _ in 0..300 {
    if piece.course.passed.size < count { piece.clap(player.next_clap(piece)) }
  }

  piece
}

test "the yellow stretch and its number are where the next hold is" {
  member = each(Member.all)
  index = each(0..member.holds().size)
  Hold { offset, margin, .. } = member.holds()[index]
  frame = large_ring(after_holds(member, index))
  expect spans(frame, inks.goal, offset - margin, offset + margin)

  if index > 0 {
    labels = places(frame, inks.goal, offset, glyph => glyph.to_digit(10) == index)
    expect labels.size == 1 and (labels[0] - offset).abs() <= slack
  }
}

test "once every hold is passed, the yellow stretch is the 50 ms on each side of the top" {
  member = each(Member.all)
  frame = large_ring(after_holds(member, member.holds().size))
  expect spans(frame, inks.goal, -50_000 / member.period, 50_000 / member.period)
}

test "the hand turns clockwise once in a beat" {
  member = each(Member.all)
  tenths = each(0..10)
  var piece = member.piece(0)
  piece.advance(member.period + member.period * tenths / 10)
  frame = large_ring(piece)

  // Where a clap would tug the partner, it lands somewhere else, which the next test covers.
  piece.clap(piece.now)
  if piece.partner.stretch() == 0 {
    expect spans(frame, inks.strong, -100 * tenths, -100 * tenths)
  }
}

type Pauses = List<SafePause> where it.size <= 2

// The piece after a clap at the end of each pause. Two claps are too few to end it.
fn after_pauses(member: Member, pauses: Pauses) -> Piece {
  var piece = member.piece(0)
  for pause in pauses { piece.clap(piece.now + pause) }
  piece
}

test "a clap lands where the hand points" (member: Member, pauses: Pauses, wait: SafePause) {
  var piece = after_pauses(member, pauses)
  piece.advance(piece.now + wait)
  frame = large_ring(piece)
  piece.clap(piece.now)

  gap = piece.course.gaps[pauses.size]
  expect spans(frame, inks.strong, gap, gap)
  landed = places(large_ring(piece), lit(inks.player), gap, glyph => glyph == '●')
  expect landed.size == 1 and (landed[0] - gap).abs() <= slack
}

test "a clap counts if the hand is in the yellow stretch, even a clap that tugs the partner" {
  // Fitz's second stretch, from 140 to 260, is within his reach.
  var piece = Member.fitz.piece(0)
  for at in [0, 600, 1200, 1800] { piece.clap(at) }
  piece.advance(2290)
  hand = places(large_ring(piece), inks.strong, 200, is_dots)
  is_in_stretch = hand.all(place => 140 <= place <= 260)
  piece.clap(2290)
  expect not hand.is_empty() and is_in_stretch == (piece.course.streak == 1)
}

test "the pink arc covers the places where a clap tugs the partner, and no others" {
  member = each(Member.all)

  // A partner who answers late begins the beat after a close clap already hurrying or waiting.
  var start = after_pauses(member, [member.period + each(0, -100, 100)])
  start.advance(start.partner.due)
  length = start.partner.due - start.now

  var tugging: List<Int> = [0]
  for lateness in -length / 2..length / 2 {
    var piece = copy start
    piece.clap(start.now + lateness.floor_mod(length))
    if piece.claps[1].has_tugged { tugging.push(-lateness * 1000 / length) }
  }

  tugging.sort()
  expect spans(large_ring(start), pink, tugging[0], tugging[tugging.size - 1])
}

test "the player's trail runs from the top to their marker" {
  piece = with_ada([750, 1275])

  // The opening hold's stretch covers its first part.
  expect spans(large_ring(piece), inks.player, 90, 300)
}

fn has_hand(frame: Frame) -> Bool { not places(frame, inks.strong, 0, is_dots).is_empty() }

test "an encore has a hand until the eighth clap, and the other levels keep theirs" {
  level = each(Level.all)
  var piece = Member.ada.piece(0, level)
  for made, at in smooth_lap {
    piece.advance(at - 1)
    expect has_hand(large_ring(piece)) == (level != :encore or made < 8)
    piece.clap(at)
  }
}

test "an encore without its hand still has the marker and the flashing names" {
  piece = with_ada(smooth_lap[..8], :encore)
  var frame = Frame.new((40, 20))
  expect not has_hand(large_ring(piece))
  draw(edit frame, piece, "Ada")
  expect marker(frame) == (20, 2) and is_lit(frame, "You") and is_lit(frame, "Ada")
}

test "with a delay, the partner lights up at its bell, and the player when their key arrives" {
  expect is_lit(ring_at(750, [], 250), "Ada") and not is_lit(ring_at(870, [], 250), "Ada")
  expect is_lit(ring_at(769, [650], 250), "You") and not is_lit(ring_at(770, [650], 250), "You")
}

test "a delay doesn't hold the hand back" {
  now = each(0, 100, 750, 800, 999, 1125)
  expect ring_at(now, [], 250).text() == ring_at(now, []).text()
}

test "a clap lands where the hand pointed, a delay before its key arrived" (
  member: Member,
  pauses: Pauses,
  wait: SafePause,
  delay: Delay,
) {
  var piece = member.piece(0, delay: delay)
  for pause in pauses { piece.clap(piece.now + pause) }
  piece.advance(piece.now + wait)
  frame = large_ring(piece)
  piece.clap(piece.now + delay)

  gap = piece.course.gaps[piece.claps.size - 1]
  expect spans(frame, inks.strong, gap, gap)
}
