// What the screen shows, and what each key does.
import extra/term_ui as ui
import ./app { App }

const frame_ms = 20
const flash_ms = 120

// This runs again after every key or timer, so it changes the state only inside a handler.
pub fn show(edit app: App) {
  ui.label(if app.now - app.partner.last < flash_ms { "clap" } else { "" })
  if ui.every("frame", Duration.from_ms(frame_ms)) { app.advance(ui.elapsed().ms()) }
  if ui.is_pressed(:char('q'), help: "quit") { ui.quit() }
  ui.key_help()
}
