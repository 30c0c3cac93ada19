import ./cases { Pause, concert_opening, with_ada }
import ./cast { Member }
import ./levels { Level }

fn graph_of(claps: [Int], size: (Int, Int), level: Level = :rehearsal) -> Frame {
  var frame = Frame.new(size)
  draw(edit frame, with_ada(claps, level))
  frame
}

test "the line stays level while the player holds, and climbs as they gain" {
  lap = [0, 750, 1500, 2250, 2813, 3375, 4125, 4875, 5625, 6188, 6750]
  expect graph_of(lap, (27, 7)).text().lines() == [
    " 1.00 ┤⠁ ⠁ ⠁ ⠁ ⠁ ⠁ ⠁ ⠁ ⠁ ⡠⠊",
    "      │                ⢀⠎",
    " 0.50 ┤⠂ ⠂ ⠂ ⠂ ⠂⡔⠒⠒⠒⠒⠒⠒⠊ ⠂",
    "      │       ⢀⠜",
    " 0.00 ┤⣀⣀⣀⣀⣀⣀⣀⠎⡀ ⡀ ⡀ ⡀ ⡀ ⡀",
    "      └────────────────────",
    "      0 s               7 s",
  ]
}

test "a dropped clap shows below zero" {
  lines = graph_of([0, 1500], (27, 7)).text().lines()
  expect lines[2].starts_with(" 0.00") and lines[4].char_count() == 27
}

test "holds and tugs are told from drifting by their colors" {
  styles = graph_of([0, 750, 1500, 2250, 2940, 3500], (60, 12))
    .runs()
    .flat_map(row => { row.map(run => run.style) })
  expect styles.has(inks.done) and styles.has(inks.partner) and styles.has(inks.player)
}

test "a single clap can be drawn, at any size" {
  expect graph_of([100], (each(0, 7, 8, 80), each(0, 2, 3, 24))) succeeds
}

test "each part of the line has the color of the clap that it leads to" {
  piece = with_ada([0, 750, 1500, 2250, 2940, 3500])
  styles = List.filled_by(piece.claps.size, index => style_of(piece, index))
  expect styles == [inks.player, inks.done, inks.done, inks.done, inks.partner, inks.player]
}

test "an extra clap shows above a whole lap" {
  lines = graph_of([0, 375, 500, 750], (27, 7)).text().lines()
  expect lines[2].starts_with(" 1.00") and lines[0].char_count() == 27
}

test "the graph starts at the player's first clap, however long they listened" {
  expect graph_of([7500, 8063, 8625], (27, 7)).text() == graph_of([0, 563, 1125], (27, 7)).text()
}

test "a lurch that loses a piece is marked where it landed" {
  (at, row) = each((6375, 2), (6629, 3), (7100, 4))
  frame = graph_of(concert_opening + [at], (27, 7), :concert)
  line = frame.text().lines()[row]
  expect line.ends_with("✗") and line.char_count() == 27 and frame.text().count("✗") == 1
  expect not graph_of(concert_opening + [at], (27, 7), :rehearsal).text().contains("✗")
}

type Pauses = List<Pause> where it.size <= 6
type Rows = Int where 3 <= it <= 24

test "of the labels on a row, 0.00 wins, then 1.00, and then the lowest holding point" (
  member: Member,
  pauses: Pauses,
  rows: Rows,
) {
  var piece = member.piece(0), frame = Frame.new((80, rows))
  for at in [0, Int(member.period)] { piece.clap(at) }
  for pause in pauses { piece.clap(piece.now + pause) }
  draw(edit frame, piece)
  lines = frame.text().lines().map(line => Text(line))

  // The line starts with two claps in unison, so its first cell shows where a gap of 0 is drawn.
  start = frame.runs().find_where(
    runs => runs.size > 1
      and runs[1].style != inks.faint
      and runs[0].text.char_count() == axis_columns
  )
  expect start is some(row) and lines[row].starts_with(" 0.00 ┤")

  (span, canvas) = (Span.of(piece), Dots.new(1, rows - 2))
  ranked = [0, 1000] + member.holds().map(hold => Int(hold.offset)).sorted()
  for row in 0..rows - 2 {
    winner = ranked.first_where(gap => span.y(canvas, gap) / per_row == row)
    label = if winner is some(gap) { " {words.beats(gap)} ┤" } else { "      │" }
    expect lines[row].starts_with(label)
  }
}
