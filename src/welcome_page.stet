// The first screen, which explains the game and offers a partner.
import extra/term_ui as ui
import ./app { App }
import ./card
import ./inks
import ./notices

const aim =
  "Clap slightly faster than a partner who keeps trying to fall in with you, until you have "
    + "lapped them by exactly one beat."

const method =
  "Space is your clap. Start together, then edge ahead. At each holding point, keep the gap "
    + "steady for a run of claps before you move on. Then meet your partner again, one clap up.\n\n"
    + "Your clap lands where the ring's hand is, so aim for the yellow stretch. Inside the pink "
    + "arc, it tugs your partner after you."

pub fn show(app: App) {
  ui.column(height: :fill, gap: 1, padding: (1, 1), () => {
    ui.label("GAIN ONE CLAP", style: inks.strong)
    ui.text(aim)
    ui.column(padding: (4, 0), () => {
      ui.label("You      ●      ●      ●      ●      ●      ●      ●", style: inks.player)
      ui.label("Partner  ●       ●        ●       ●        ●       ●", style: inks.partner)
    })

    ui.text(method)
  })

  card.show_invitation(app)
  notices.show_delay(app.delay)
}
