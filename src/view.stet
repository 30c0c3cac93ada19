// Which page is shown, and which keys and timers go with it.
import extra/term_ui as ui
import ./app { App }
import ./book_page
import ./keys
import ./pacing
import ./piece_page
import ./results_page
import ./welcome_page

// This runs again after every key or timer, so it changes the state only inside a handler.
// `is_screen_behind` says that the terminal has yet to take an earlier frame.
pub fn show(edit app: App, is_screen_behind: Bool = false) {
  ui.column(height: :fill, padding: (1, 0), () => match app.stage {
    _ if app.is_book_shown => book_page.show(app.book)
    :welcome => welcome_page.show(app)
    :playing(member, piece) => piece_page.show(member, piece)
    :reviewing(member, piece) => results_page.show(app, member, piece)
  })

  handle_events(edit app, ui.elapsed().ms(), is_screen_behind)
  ui.key_help()
}

fn handle_events(edit app: App, now: Int, is_screen_behind: Bool) {
  match app.stage {
    _ if app.is_book_shown => keys.in_book(edit app)
    :welcome => keys.choose_partner(edit app, now)
    :playing(_, piece) => {
      pacing.keep_time(edit app, piece, now, is_screen_behind)
      keys.in_piece(edit app, now)
    }
    :reviewing(member, _) => keys.in_results(edit app, member, now)
  }

  keys.on_every_page(edit app)
}
