// What each key does. The help at the foot of the screen lists them in the order that they're asked
// about here.
import extra/term_ui as ui
import ./app { App }
import ./cast { Member }

pub fn choose_partner(edit app: App, now: Int) {
  if ui.is_pressed(:enter, help: "play with {app.up_next.title}") {
    app.start(app.up_next, app.level, now)
  }

  if ui.is_pressed(:left) { app.offer(app.up_next.previous()) }
  if ui.is_pressed(:right, help: "other partners") { app.offer(app.up_next.next()) }
  if ui.is_pressed(:up, help: "harder") { app.offer_level(app.level.above()) }
  if ui.is_pressed(:down, help: "easier") { app.offer_level(app.level.below()) }
  if ui.is_pressed(:char('b'), help: "your book") { app.toggle_book() }
}

pub fn in_piece(edit app: App, now: Int) {
  if ui.is_pressed(:char(' '), help: "clap") { app.clap(now) }
  if ui.is_pressed(:escape, help: "stop") { app.finish(now) }
}

// Space does nothing here, since the player may still be clapping.
pub fn in_results(edit app: App, member: Member, now: Int) {
  choose_partner(edit app, now)
  if ui.is_pressed(:char('r'), help: "{member.title} again") { app.repeat(now) }
}

pub fn in_book(edit app: App) {
  if ui.is_pressed(:char('b'), help: "back") or ui.is_pressed(:escape) { app.toggle_book() }
}

pub fn on_every_page(edit app: App) {
  if ui.is_pressed(:char('m'), help: if app.is_muted { "unmute" } else { "mute" }) {
    app.toggle_sound()
  }

  if ui.is_pressed(:char('q'), help: "quit") { ui.quit() }
}
