// What the screen shows, and what each key does.
import extra/term_ui as ui
import extra/tui { Run }
import ./app { App }
import ./book_page
import ./card
import ./cast { Member }
import ./coach
import ./inks
import ./notices
import ./piece { Piece }
import ./results_page
import ./ring
import ./words

const frame_ms = 20
const sidebar_width = 32
const meter_width = 10

// How long a piece stays on the screen after its last clap.
const bow = 1500ms

const aim =
  "Clap slightly faster than a partner who keeps trying to fall in with you, until you have "
    + "lapped them by exactly one beat."

const method =
  "Space is your clap. Start together, then edge ahead. At each holding point, keep the gap "
    + "steady for a run of claps before you move on. Then meet your partner again, one clap up.\n\n"
    + "Your clap lands where the ring's hand is, so aim for the yellow stretch. Inside the pink "
    + "arc, it tugs your partner after you."

// This runs again after every key or timer, so it changes the state only inside a handler.
// `is_screen_behind` says that the terminal has yet to take an earlier frame.
pub fn show(edit app: App, is_screen_behind: Bool = false) {
  ui.column(height: :fill, padding: (1, 0), () => match app.stage {
    _ if app.is_book_shown => book_page.show(app.book)
    :welcome => welcome(app)
    :playing(member, piece) => performance(member, piece)
    :reviewing(member, piece) => results_page.show(app, member, piece)
  })

  handle_events(edit app, ui.elapsed().ms(), is_screen_behind)
  ui.key_help()
}

fn handle_events(edit app: App, now: Int, is_screen_behind: Bool) {
  match app.stage {
    _ if app.is_book_shown => {
      if ui.is_pressed(:char('b'), help: "back") or ui.is_pressed(:escape) { app.toggle_book() }
    }
    :welcome => choose_partner(edit app, now)
    :playing(_, piece) => play(edit app, piece, now, is_screen_behind)
    // Space does nothing here, since the player may still be clapping.
    :reviewing(member, _) => {
      choose_partner(edit app, now)
      if ui.is_pressed(:char('r'), help: "{member.title} again") { app.repeat(now) }
    }
  }

  if ui.is_pressed(:char('m'), help: if app.is_muted { "unmute" } else { "mute" }) {
    app.toggle_sound()
  }

  if ui.is_pressed(:char('q'), help: "quit") { ui.quit() }
}

fn choose_partner(edit app: App, now: Int) {
  if ui.is_pressed(:enter, help: "play with {app.up_next.title}") {
    app.start(app.up_next, app.level, now)
  }

  if ui.is_pressed(:left) { app.offer(app.up_next.previous()) }
  if ui.is_pressed(:right, help: "other partners") { app.offer(app.up_next.next()) }
  if ui.is_pressed(:up, help: "harder") { app.offer_level(app.level.above()) }
  if ui.is_pressed(:down, help: "easier") { app.offer_level(app.level.below()) }
  if ui.is_pressed(:char('b'), help: "your book") { app.toggle_book() }
}

fn play(edit app: App, piece: Piece, now: Int, is_screen_behind: Bool) {
  // Frames are skipped while the screen is behind, so that they don't pile up. But a lap can't wait
  // for the screen, since it has to be saved.
  is_skipping = is_screen_behind and not piece.is_about_to_lap()

  // The wait is cut short for the partner's next clap, so that it's shown and counted on time.
  is_over = piece.ending is not none
  wait = if is_over or is_skipping {
    frame_ms
  } else {
    min(frame_ms, min(piece.sounding().due, piece.next_count()) - piece.now)
  }

  if ui.every("frame {piece.now}", Duration.from_ms(wait)) and not is_skipping { app.advance(now) }

  if ui.is_pressed(:char(' '), help: "clap") { app.clap(now) }
  if ui.is_pressed(:escape, help: "stop") { app.finish(now) }
  if is_over and ui.after("bow", bow) { app.finish(now) }
}

fn welcome(app: App) {
  ui.column(height: :fill, gap: 1, padding: (1, 1), () => {
    ui.label("GAIN ONE CLAP", style: inks.strong)
    ui.text(aim)
    ui.column(padding: (4, 0), () => {
      ui.label("You      ●      ●      ●      ●      ●      ●      ●", style: inks.player)
      ui.label("Partner  ●       ●        ●       ●        ●       ●", style: inks.partner)
    })

    ui.text(method)
  })

  card.show_invitation(app)
  notices.show_delay(app.delay)
}

fn performance(member: Member, piece: Piece) {
  ui.with_size((columns, rows) => ui.row(height: :fill, gap: 1, () => {
    has_sidebar = columns >= 2 * sidebar_width
    room = if has_sidebar { columns - sidebar_width - 4 } else { columns }
    ui.spacer()
    ui.canvas(width: :fixed(min(room, 2 * rows + 2)), (edit frame) => {
      ring.draw(edit frame, piece, member.title)
      frame.put(0, 0, piece.course.level.title, inks.plain)
    })

    if has_sidebar { sidebar(member, piece) }
    ui.spacer()
  }))

  ui.styled_text([status(member, piece)], wraps: false, align: :center)
  notices.show_delay(piece.delay)
}

fn status(member: Member, piece: Piece) -> Run {
  if piece.ending is some(ending) { return notices.verdict(ending, member) }
  advice = coach.advise(piece)
  Run { text: advice.message, style: if advice.is_warning { inks.trouble } else { inks.strong } }
}

fn sidebar(member: Member, piece: Piece) {
  ui.column(width: :fixed(sidebar_width), () => {
    ui.spacer()
    ui.panel("", padding: (1, 0), border_style: inks.faint, () => {
      card.show(member)
      tug_meter(piece)
    })

    ui.column(gap: 1, padding: (2, 1), () => {
      ui.label("Claps: you {piece.claps.size}, {member.title} {piece.partner_claps.size}")
      ui.column(() => checklist(piece))
    })

    ui.spacer()
  })
}

fn tug_meter(piece: Piece) {
  stretch = piece.recent_stretch()
  if stretch == 0 { return ui.label("Keeping own time", style: inks.faint) }
  doing = if stretch < 0 { "Hurrying" } else { "Waiting " }
  bar = "█".repeat((stretch.abs() * meter_width).ceil_div(piece.partner.habits.pull))
  ui.label("{doing} {bar.pad_end(meter_width, '.')} {stretch.abs()} ms", style: inks.partner)
}

fn checklist(piece: Piece) {
  course = piece.course
  for index, hold in course.holds {
    title = if hold.offset == 0 {
      "  Start together"
    } else {
      "{index} Hold {words.beats(hold.offset)}"
    }

    ui.label("{title.pad_end(18)}{words.tally(course, index)}", style: inks.for_hold(course, index))
  }

  style = if piece.ending == :lapped { inks.done } else { inks.for_hold(course, course.holds.size) }
  ui.label("  Meet again, one clap up", style: style)
}
