// Sizes of screen, and ways of reading one, that several tests share.
import extra/tui { Frame, Style }

// The column and row of each cell that has this style and such a glyph.
pub fn find_cells(frame: Frame, style: Style, is_wanted: fn(Char) -> Bool) -> List<(Int, Int)> {
  var found = List<(Int, Int)>()
  for row, runs in frame.runs() {
    var column = 0
    for run in runs {
      for glyph in run.text.chars {
        if run.style == style and is_wanted(glyph) { found.push((column, row)) }
        column += 1
      }
    }
  }

  found
}

// The words on one line with one space between them, without the sides of any border. So a sentence
// can be found however it was wrapped.
pub fn one_line(screen: Str) -> Text { screen.replace("│", " ").words().list().join(" ") }

pub fn asks_for_room(screen: Str) -> Bool { one_line(screen).contains("larger window") }

pub type Columns = Int where 40 <= it <= 120
pub type Rows = Int where 12 <= it <= 30

// A drawn size, with any rows added that it needs to be at least 40 by 16 or 80 by 12.
pub fn large_enough(columns: Columns, rows: Rows) -> (Int, Int) {
  (Int(columns), max(rows, if columns < 80 { 16 } else { 12 }))
}
