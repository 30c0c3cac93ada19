// The book as a table of partners by levels.
import extra/term_ui as ui
import extra/tui { Run }
import ./book { Book }
import ./cast { Member }
import ./inks
import ./levels { Level }
import ./notices
import ./words

const name_width = 4
const entry_width = 10

// The room that the table takes, with its border.
const width = name_width + entry_width * Level.all.size + 4

fn height(laps: Book) -> Size {
  Member.all.size + if laps.is_full() { 5 } else { 4 }
}

pub fn show(laps: Book) {
  ui.with_size((columns, rows) => {
    if columns < width or rows < height(laps) { return notices.ask_for_room("book") }
    ui.spacer()
    ui.row(() => {
      ui.spacer()
      show_table(laps)
      ui.spacer()
    })

    ui.spacer()
  })
}

fn show_table(laps: Book) {
  ui.panel("Your best laps", width: :fixed(width), padding: (1, 0), () => {
    headings = Level.all.map(level => level.title.pad_start(entry_width)).join("")
    ui.label(headings, style: inks.strong, align: :right)
    for member in Member.all {
      name = Run { text: member.title.pad_end(name_width), style: inks.partner }
      ui.styled_text([name] + Level.all.map(level => entry(laps, member, level)), wraps: false)
    }

    ui.label("{laps.count_laps()} of {book.size} lapped. Lower is better.")
    if laps.is_full() { ui.label(words.congratulations, style: inks.goal) }
  })
}

fn entry(laps: Book, member: Member, level: Level) -> Run {
  (text, style) = if laps.best(member, level) is some(best) {
    ("{best}", inks.done)
  } else if laps.is_open(member, level) {
    (Text("open"), inks.plain)
  } else {
    (Text("locked"), inks.faint)
  }

  Run { text: text.pad_start(entry_width), style }
}
