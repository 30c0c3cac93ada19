// The timers of a piece: when its next frame is drawn, and when it gives way to its results.
import extra/term_ui as ui
import ./app { App }
import ./piece { Piece }

const frame_ms = 20

// How long a piece stays on the screen after its last clap.
const bow = 1500ms

pub fn keep_time(edit app: App, piece: Piece, now: Int, is_screen_behind: Bool) {
  // Frames are skipped while the screen is behind, so that they don't pile up. But a lap can't wait
  // for the screen, since it has to be saved.
  is_skipping = is_screen_behind and not piece.is_about_to_lap()

  // The wait is cut short for the partner's next clap, so that it's shown and counted on time.
  is_over = piece.ending is not none
  wait = if is_over or is_skipping {
    frame_ms
  } else {
    min(frame_ms, min(piece.sounding().due, piece.next_count()) - piece.now)
  }

  if ui.every("frame {piece.now}", Duration.from_ms(wait)) and not is_skipping { app.advance(now) }
  if is_over and ui.after("bow", bow) { app.finish(now) }
}
