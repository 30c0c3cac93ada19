// Short messages that more than one page shows.
import extra/term_ui as ui
import extra/tui { Run }
import ./cast { Member }
import ./inks
import ./partner { Delay }
import ./piece { Ending }
import ./words

// This floats, so that it takes no room from the instructions or the ring.
pub fn show_delay(delay: Delay) {
  if delay != 0 { ui.overlay(:top_right, () => ui.label("Delay {delay} ms ")) }
}

// This floats over the list of keys, since nothing else may have any room.
pub fn ask_for_room(subject: Str) {
  ui.overlay(:bottom_left, width: :fill, () => {
    ui.text("The {subject} needs a larger window.", style: inks.trouble)
  })
}

pub fn verdict(ending: Ending, member: Member) -> Run {
  style = if ending is :lapped { inks.done } else { inks.trouble }
  Run { text: words.verdict(ending, member), style }
}
