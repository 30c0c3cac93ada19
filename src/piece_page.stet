// A piece while it's played: the ring, the sidebar and a line of advice.
import extra/term_ui as ui
import extra/tui { Run }
import ./card
import ./cast { Member }
import ./coach
import ./inks
import ./notices
import ./piece { Piece }
import ./ring
import ./words

const sidebar_width = 32
const meter_width = 10

pub fn show(member: Member, piece: Piece) {
  ui.with_size((columns, rows) => ui.row(height: :fill, gap: 1, () => {
    has_sidebar = columns >= 2 * sidebar_width
    room = if has_sidebar { columns - sidebar_width - 4 } else { columns }
    ui.spacer()
    ui.canvas(width: :fixed(min(room, 2 * rows + 2)), (edit frame) => {
      ring.draw(edit frame, piece, member.title)
      frame.put(0, 0, piece.course.level.title, inks.plain)
    })

    if has_sidebar { sidebar(member, piece) }
    ui.spacer()
  }))

  ui.styled_text([status(member, piece)], wraps: false, align: :center)
  notices.show_delay(piece.delay)
}

fn status(member: Member, piece: Piece) -> Run {
  if piece.ending is some(ending) { return notices.verdict(ending, member) }
  advice = coach.advise(piece)
  Run { text: advice.message, style: if advice.is_warning { inks.trouble } else { inks.strong } }
}

fn sidebar(member: Member, piece: Piece) {
  ui.column(width: :fixed(sidebar_width), () => {
    ui.spacer()
    ui.panel("", padding: (1, 0), border_style: inks.faint, () => {
      card.show(member)
      tug_meter(piece)
    })

    ui.column(gap: 1, padding: (2, 1), () => {
      ui.label("Claps: you {piece.claps.size}, {member.title} {piece.partner_claps.size}")
      ui.column(() => checklist(piece))
    })

    ui.spacer()
  })
}

fn tug_meter(piece: Piece) {
  stretch = piece.recent_stretch()
  if stretch == 0 { return ui.label("Keeping own time", style: inks.faint) }
  doing = if stretch < 0 { "Hurrying" } else { "Waiting " }
  bar = "█".repeat((stretch.abs() * meter_width).ceil_div(piece.partner.habits.pull))
  ui.label("{doing} {bar.pad_end(meter_width, '.')} {stretch.abs()} ms", style: inks.partner)
}

fn checklist(piece: Piece) {
  course = piece.course
  for index, hold in course.holds {
    title = if hold.offset == 0 {
      "  Start together"
    } else {
      "{index} Hold {words.beats(hold.offset)}"
    }

    ui.label("{title.pad_end(18)}{words.tally(course, index)}", style: inks.for_hold(course, index))
  }

  style = if piece.ending == :lapped { inks.done } else { inks.for_hold(course, course.holds.size) }
  ui.label("  Meet again, one clap up", style: style)
}
