// The results of a piece: how it ended, the graph of its drift and the next partner.
import extra/term_ui as ui
import extra/tui { Run }
import ./app { App, Lap }
import ./card
import ./cast { Member }
import ./coach
import ./graph
import ./inks
import ./notices
import ./piece { Ending, Piece }
import ./words

// With fewer rows than this, the graph gets them all, with no legend or blank rows around it.
const min_rows_for_legend = 10

// With fewer rows than this, the results have no blank row at the top and no border on the card.
const min_rows_for_border = 18

pub fn show(app: App, member: Member, piece: Piece) {
  ending = piece.ending else panic("a piece is reviewed only once it has ended")
  ui.with_size((_, rows) => {
    is_roomy = rows >= min_rows_for_border
    ui.column(padding: (1, 0), () => {
      if is_roomy { ui.label("") }
      ui.styled_text(summary(member, piece, ending))
      runs = remarks(app)
      if not runs.is_empty() { ui.styled_text(runs) }
    })

    graph_above(piece, () => if is_roomy {
      card.show_invitation(app)
    } else {
      ui.column(padding: (1, 0), () => card.show_offer(app))
    })
  })
}

fn summary(member: Member, piece: Piece, ending: Ending) -> List<Run> {
  claps = piece.claps.size.with_noun("clap", "claps")
  var runs: List<Run> = [
    notices.verdict(ending, member),
    Run {
      text: "  {claps} to {piece.partner_claps.size.with_commas()}, in {words.seconds(piece.length())}.  ",
    },
  ]
  if ending is :lapped {
    lurches = coach.count_lurches(piece.course)
    runs.push(Run { text: coach.stars(lurches), style: inks.goal })
    runs.push(Run { text: " {lurches.with_noun("lurch", "lurches")}" })
  }

  runs
}

// What the results say of the score and the book.
fn remarks(app: App) -> List<Run> {
  var runs = List<Run>()
  if app.lap is some(lap) { runs.push(score_remark(lap)) }
  if app.lap is not none and app.saving is :failed {
    runs.push(Run { text: "This lap wasn't saved.  ", style: inks.trouble })
  }

  if app.book.is_full() {
    runs.push(Run { text: words.congratulations, style: inks.goal })
  }

  runs
}

fn score_remark(lap: Lap) -> Run {
  if lap.to_beat is some(best) and best <= lap.score {
    Run { text: "Score {lap.score}, with {best} to beat.  " }
  } else {
    Run { text: "Score {lap.score}, a new best!  ", style: inks.done }
  }
}

// Fills the room that `offer` leaves with the graph. If that's too little, the offer is cut short,
// as far as its first row.
fn graph_above(piece: Piece, offer: fn()) {
  ui.with_size((columns, rows) => {
    if columns < graph.min_columns + 2 or rows <= graph.min_rows {
      offer()
      return notices.ask_for_room("graph")
    }

    graph_with_legend(piece)
    ui.column(height: :at_most(rows - graph.min_rows), offer)
  })
}

fn graph_with_legend(piece: Piece) {
  ui.with_size((_, rows) => {
    has_legend = rows >= min_rows_for_legend
    ui.column(height: :fill, padding: (1, if has_legend { 1 } else { 0 }), () => {
      ui.canvas((edit frame) => graph.draw(edit frame, piece))
      if has_legend {
        ui.styled_text(graph.legend(piece), wraps: false, align: :center)
      }
    })
  })
}
