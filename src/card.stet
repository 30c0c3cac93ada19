// A partner's card, which the welcome, the sidebar and the results all show.
import extra/term_ui as ui
import extra/tui { Run }
import ./app { App }
import ./cast { Member }
import ./inks
import ./levels

pub fn show(member: Member) {
  ui.styled_text([
    Run { text: member.title, style: inks.partner },
    Run { text: "  {cast.describe(member)}" },
  ])
  ui.text("Pulls up to {member.pull} ms a beat, toward claps within {member.reach} ms.")
}

// The card of the partner on offer, with the level.
pub fn show_offer(app: App) {
  show(app.up_next)
  ui.styled_text([
    Run { text: app.level.title, style: inks.strong },
    Run { text: "  {levels.describe(app.level)}" },
  ])
}

// The same, in a border with a title.
pub fn show_invitation(app: App) {
  title = "Your next partner ({Int(app.up_next) + 1} of {Member.all.size})"
  ui.panel(title, padding: (1, 0), () => show_offer(app))
}
