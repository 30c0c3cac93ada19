// The ring, which is one beat around, with the partner at the top.
//
// A hand sweeps it clockwise once in each of the partner's beats, and a clap lands where the hand
// is. So a player who claps earlier and earlier works their way around counterclockwise.
import math { tau }
import extra/tui { Frame, Style }
import ./dots { Dots, per_column, per_row }
import ./holds { whole_beat }
import ./inks
import ./piece { Piece }
import ./words

// How long a performer's name stays lit after a clap.
const flash_ms = 120

// The room outside the ring for its labels, in dots.
const rim = 8

// A circle's center and radius, in dots.
data Circle { x: Int, y: Int, radius: Int }

fn Circle.wider(self, by_dots: Int) -> Circle { Circle { ..self, radius: @radius + by_dots } }

fn Circle.point(self, gap: Int) -> (Int, Int) {
  angle = F64(gap) * tau / F64(whole_beat)
  (@x - nearest(F64(@radius) * angle.sin()), @y - nearest(F64(@radius) * angle.cos()))
}

fn nearest(length: F64) -> Int { length.round().to_int() else panic("it's within the screen") }

fn Circle.arc(self, edit canvas: Dots, from: Int, to: Int, style: Style) {
  for gap in from..=to { canvas.set(@point(gap), style) }
}

fn Circle.band(self, edit canvas: Dots, middle: Int, margin: Int, style: Style) {
  for layer in -1..=2 {
    @wider(layer).arc(edit canvas, middle - margin, middle + margin, style)
  }
}

// The column and row.
fn Circle.cell(self, gap: Int) -> (Int, Int) {
  (x, y) = @point(gap)
  (x.floor_div(per_column), y.floor_div(per_row))
}

fn Circle.mark(self, edit frame: Frame, gap: Int, text: Str, style: Style) {
  (column, row) = @cell(gap)
  frame.put(column - text.char_count() / 2, row, text, style)
}

pub fn draw(edit frame: Frame, piece: Piece, name: Str) {
  var canvas = Dots.new(frame.columns, frame.rows)
  (x, y) = (canvas.width / 2, canvas.height / 2)
  ring = Circle { x, y, radius: max(min(x, y) - rim, 1) }
  gap = piece.course.gaps.last()

  ring.arc(edit canvas, 0, whole_beat, inks.faint)
  if gap is some(gained) {
    ring.arc(edit canvas, 0, min(gained, whole_beat), inks.player)
  }

  draw_reach(edit canvas, ring, piece)
  draw_holds(edit canvas, ring, piece)
  canvas.paint(edit frame)

  is_hand_hidden = piece.course.level.hides_hand and not piece.course.passed.is_empty()
  if piece.ending is none and not is_hand_hidden {
    draw_hand(edit frame, ring, -piece.sounding().phase_if_heard(piece.now, piece.delay))
  }

  label_holds(edit frame, ring, piece)
  ring.wider(rim - 1).mark(edit frame, 0, "▼", inks.partner)
  if gap is some(gained) { ring.mark(edit frame, gained, " ● ", lit(inks.player)) }
  draw_center(edit frame, piece, name, gap.map(gained => ring.cell(gained)))
}

// The hand has dots of its own, so that it doesn't recolor those that it passes.
fn draw_hand(edit frame: Frame, ring: Circle, gap: Int) {
  var canvas = Dots.new(frame.columns, frame.rows)
  canvas.line(ring.wider(-ring.radius * 2 / 5).point(gap), ring.wider(-3).point(gap), inks.strong)
  canvas.paint(edit frame)
}

// Marks, inside the ring, where a clap tugs the partner.
fn draw_reach(edit canvas: Dots, ring: Circle, piece: Piece) {
  habits = piece.partner.habits
  reach = habits.reach * whole_beat / (habits.period + piece.sounding().stretch())
  from = if habits.manner.heeds_late { -reach } else { 0 }
  to = if habits.manner.heeds_early { reach } else { 0 }
  ring.wider(-6).arc(edit canvas, from, to, Style { ..inks.partner, bold: false, dim: true })
}

fn draw_holds(edit canvas: Dots, ring: Circle, piece: Piece) {
  // The finish takes the place of the opening hold.
  is_finishing = piece.course.is_complete()
  for index, hold in piece.course.holds {
    if is_finishing and hold.offset == 0 { continue }
    ring.band(edit canvas, hold.offset, hold.margin, inks.for_hold(piece.course, index))
  }

  if is_finishing {
    style = if piece.ending == :lapped { inks.done } else { inks.goal }
    ring.band(edit canvas, 0, piece.finish_margin(), style)
  }
}

fn label_holds(edit frame: Frame, ring: Circle, piece: Piece) {
  for index, hold in piece.course.holds {
    if hold.offset == 0 { continue }
    ring.wider(rim - 1).mark(edit frame, hold.offset, "{index}", inks.for_hold(piece.course, index))
  }
}

fn draw_center(edit frame: Frame, piece: Piece, name: Str, marker: (Int, Int)?) {
  player_style = flashing(inks.player, piece.claps.last()?.at, piece.now - piece.delay)
  partner_style = flashing(inks.partner, piece.sounding().last, piece.now)
  put_inside(edit frame, (-4, -1), "  You ", player_style, marker)
  put_inside(edit frame, (4, -1), " {name.pad_end(5)}", partner_style, marker)
  if piece.course.gaps.last() is some(gap) {
    put_inside(edit frame, (0, 1), "{words.beats(gap)} beat", inks.strong, marker)
  }

  if not piece.course.is_complete() {
    tally = words.tally(piece.course, piece.course.passed.size)
    put_inside(edit frame, (0, 2), tally, inks.goal, marker)
  }
}

// Centers the text at this offset from the middle. On a small ring it could reach the marker's
// three cells, so it steps aside for them.
fn put_inside(edit frame: Frame, offset: (Int, Int), text: Str, style: Style, marker: (Int, Int)?) {
  (middle, row, width) = (frame.columns / 2, frame.rows / 2 + offset.1, text.char_count())
  var start = middle + offset.0 - width / 2
  if marker is some((column, marker_row)) and marker_row == row {
    start = if column < middle { max(start, column + 2) } else { min(start, column - 1 - width) }
  }

  frame.put(start, row, text, style)
}

fn flashing(style: Style, clapped_at: Int?, now: Int) -> Style {
  if clapped_at is some(at) and now - at < flash_ms { lit(style) } else { style }
}

fn lit(style: Style) -> Style { Style { ..style, reverse: true } }
