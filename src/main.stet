// gain-one-clap
//
// Runs the game on the terminal until the player quits.
import cli
import io
import screen_io { ScreenIo }
import terminal
import extra/term_ui as ui
import ./app { App }
import ./outbox { Backlog }
import ./view

// Clap slightly faster than your partner, until you have lapped them by exactly one beat.
data Options is cli.Cli {}

// How long the program has to finish after a signal such as SIGTERM.
const time_to_stop = 5s

// The terminal's bell is the sound of the partner's clap.
const bell = "\x07"

// Runs the view until it ends. Its output is deferred, so that a slow terminal never delays a key.
fn run_view(edit app: App) -> ui.Ending {
  with ScreenIo = outbox.Deferred {} {
    ui.run(
      edit app,
      // A clap just after Esc mustn't be read as Alt-Space.
      ui.Options { uses_mouse: false, uses_alt: false },
      (edit draft, edit provider) => with ui.View = edit provider {
        view.show(edit draft, is_screen_behind: not Backlog.is_empty())
        if draft.take_sound() { ScreenIo.write(bell) }
      },
    )
  }
}

// Takes over the terminal, runs the view until it ends, and then puts the terminal back.
fn run_on_screen(edit app: App) -> ui.Ending {
  (ending, received) = terminal.full_screen(time_to_stop, screen => {
    with ScreenIo = screen.io(), Backlog = outbox.Unsent.new() {
      outbox.send_during(() => run_view(edit app))
    }
  })

  // If a signal stopped the program, it exits by that signal once main has returned.
  if received is some(signal) { Signals.exit_with_signal(signal) }
  ending
}

fn main() -> u8 {
  _ = cli.read<Options>("gain-one-clap") catch e { return cli.report(e) }
  var app = App.new()
  ending = run_on_screen(edit app) catch e {
    return io.report(1, "gain-one-clap: can't use the terminal: {e}")
  }

  match ending {
    :quit => 0
    :interrupted => 130  // as a shell reports Ctrl-C
  }
}
