// What the screen shows, and what each key does.
import extra/term_ui as ui
import ./app { App }
import ./book_page
import ./piece { Piece }
import ./piece_page
import ./results_page
import ./welcome_page

const frame_ms = 20

// How long a piece stays on the screen after its last clap.
const bow = 1500ms

// This runs again after every key or timer, so it changes the state only inside a handler.
// `is_screen_behind` says that the terminal has yet to take an earlier frame.
pub fn show(edit app: App, is_screen_behind: Bool = false) {
  ui.column(height: :fill, padding: (1, 0), () => match app.stage {
    _ if app.is_book_shown => book_page.show(app.book)
    :welcome => welcome_page.show(app)
    :playing(member, piece) => piece_page.show(member, piece)
    :reviewing(member, piece) => results_page.show(app, member, piece)
  })

  handle_events(edit app, ui.elapsed().ms(), is_screen_behind)
  ui.key_help()
}

fn handle_events(edit app: App, now: Int, is_screen_behind: Bool) {
  match app.stage {
    _ if app.is_book_shown => {
      if ui.is_pressed(:char('b'), help: "back") or ui.is_pressed(:escape) { app.toggle_book() }
    }
    :welcome => choose_partner(edit app, now)
    :playing(_, piece) => play(edit app, piece, now, is_screen_behind)
    // Space does nothing here, since the player may still be clapping.
    :reviewing(member, _) => {
      choose_partner(edit app, now)
      if ui.is_pressed(:char('r'), help: "{member.title} again") { app.repeat(now) }
    }
  }

  if ui.is_pressed(:char('m'), help: if app.is_muted { "unmute" } else { "mute" }) {
    app.toggle_sound()
  }

  if ui.is_pressed(:char('q'), help: "quit") { ui.quit() }
}

fn choose_partner(edit app: App, now: Int) {
  if ui.is_pressed(:enter, help: "play with {app.up_next.title}") {
    app.start(app.up_next, app.level, now)
  }

  if ui.is_pressed(:left) { app.offer(app.up_next.previous()) }
  if ui.is_pressed(:right, help: "other partners") { app.offer(app.up_next.next()) }
  if ui.is_pressed(:up, help: "harder") { app.offer_level(app.level.above()) }
  if ui.is_pressed(:down, help: "easier") { app.offer_level(app.level.below()) }
  if ui.is_pressed(:char('b'), help: "your book") { app.toggle_book() }
}

fn play(edit app: App, piece: Piece, now: Int, is_screen_behind: Bool) {
  // Frames are skipped while the screen is behind, so that they don't pile up. But a lap can't wait
  // for the screen, since it has to be saved.
  is_skipping = is_screen_behind and not piece.is_about_to_lap()

  // The wait is cut short for the partner's next clap, so that it's shown and counted on time.
  is_over = piece.ending is not none
  wait = if is_over or is_skipping {
    frame_ms
  } else {
    min(frame_ms, min(piece.sounding().due, piece.next_count()) - piece.now)
  }

  if ui.every("frame {piece.now}", Duration.from_ms(wait)) and not is_skipping { app.advance(now) }

  if ui.is_pressed(:char(' '), help: "clap") { app.clap(now) }
  if ui.is_pressed(:escape, help: "stop") { app.finish(now) }
  if is_over and ui.after("bow", bow) { app.finish(now) }
}
