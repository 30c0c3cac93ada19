// The graph of a piece's drift: the gap at each of the player's claps, against time.
import extra/tui { Frame, Run, Style }
import ./dots { Dots, per_column, per_row }
import ./holds { whole_beat }
import ./inks
import ./piece { Piece }
import ./words

// Room for a label such as "-1.00", a space and the axis.
const axis_columns = 7

// The least room that it can be drawn in. The last two rows are for the time axis.
pub const min_columns = axis_columns + 1
pub const min_rows = 3

const lurch_mark = "✗"

// The times and gaps that the graph spans.
data Span { start: Int, length: Int, low: Int, high: Int }

// It always covers a whole lap, and whatever the player did beyond that.
fn Span.of(piece: Piece) -> Span {
  var low = 0, high = whole_beat
  for gap in piece.course.gaps { (low, high) = (min(low, gap), max(high, gap)) }
  Span { start: piece.claps[0].at, length: max(piece.length(), 1), low, high }
}

fn Span.x(self, canvas: Dots, at: Int) -> Int { (at - @start) * (canvas.width - 1) / @length }

fn Span.y(self, canvas: Dots, gap: Int) -> Int {
  (@high - gap) * (canvas.height - 1) / (@high - @low)
}

pub fn legend(piece: Piece) -> List<Run> {
  var runs: List<Run> = [
    Run { text: "Your lead in beats:  " },
    Run { text: "━ drifting  ", style: inks.player },
    Run { text: "━ tugging your partner  ", style: inks.partner },
    Run { text: "━ holding", style: inks.done },
  ]
  if piece.ending == :lurched {
    runs.push(Run { text: "  {lurch_mark} lurch", style: inks.trouble })
  }

  runs
}

pub fn draw(edit frame: Frame, piece: Piece) {
  require piece.has_begun()

  if frame.columns < min_columns or frame.rows < min_rows { return }
  (columns, rows) = (frame.columns - axis_columns, frame.rows - 2)

  // The guides have dots of their own, so that the line doesn't recolor them.
  var guides = Dots.new(columns, rows), canvas = Dots.new(columns, rows)
  span = Span.of(piece)

  draw_axes(edit frame, piece.length())

  // Of the labels that fall on one row, the earliest in this list is drawn last, and so is seen.
  labelled_gaps = [0, whole_beat] + piece.course.holds.map(hold => Int(hold.offset))
  for gap in labelled_gaps.reversed() {
    y = span.y(canvas, gap)
    for x in 0..canvas.width by 4 { guides.set((x, y), inks.faint) }
    frame.put(0, y / per_row, "{words.beats(gap).pad_start(axis_columns - 2)} ┤", inks.faint)
  }

  var previous = (0, span.y(canvas, piece.course.gaps[0]))
  for index, clap in piece.claps {
    point = (span.x(canvas, clap.at), span.y(canvas, piece.course.gaps[index]))
    canvas.line(previous, point, style_of(piece, index))
    previous = point
  }

  guides.paint(edit frame, axis_columns)
  canvas.paint(edit frame, axis_columns)

  // A lurch that loses a piece is its last clap.
  if piece.ending == :lurched {
    frame.put(
      axis_columns + previous.0 / per_column,
      previous.1 / per_row,
      lurch_mark,
      inks.trouble,
    )
  }
}

fn draw_axes(edit frame: Frame, length: Int) {
  (axis, floor) = (axis_columns - 1, frame.rows - 2)
  for row in 0..floor { frame.put(axis, row, "│", inks.faint) }
  frame.put(axis, floor, "└{"─".repeat(frame.columns - axis_columns)}", inks.faint)

  end = words.seconds(length)
  frame.put(axis, floor + 1, words.seconds(0), inks.faint)
  frame.put(frame.columns - end.size, floor + 1, end, inks.faint)
}

// The style of the line that leads to the clap at `index`.
fn style_of(piece: Piece, index: Size) -> Style {
  if piece.ending == :lurched and index == piece.claps.size - 1 { return inks.trouble }
  for number, end in piece.course.passed {
    if end - piece.course.holds[number].claps < index < end { return inks.done }
  }

  if piece.claps[index].has_tugged { inks.partner } else { inks.player }
}
