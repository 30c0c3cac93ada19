// A Session runs the view with no terminal.

fn screen(edit session: ui.Session, edit app: App) -> Text {
  session.render((edit provider) => with ui.View = edit provider { show(edit app) }).text()
}

test "the partner's claps flash on the screen" {
  var app = App.new(), session = ui.Session.new((80, 24))
  expect screen(edit session, edit app).contains("clap")
  session.advance(400ms)
  expect not screen(edit session, edit app).contains("clap")
  session.advance(350ms)
  expect screen(edit session, edit app).contains("clap")
}
