// gain-one-clap
//
// Runs the game on the terminal until the player quits.
import cli
import screen_io { ScreenIo }
import settings
import terminal
import extra/term_ui as ui
import ./app { App }
import ./book_file
import ./outbox { Backlog }
import ./partner { Delay }
import ./saving
import ./view

// Clap slightly faster than your partner, until you have lapped them by exactly one beat.
data Options {
  book: cli.File?,   // keep your best laps here, and not in ~/.gain-one-clap.json
  delay: Delay = 0,  // count your claps this much earlier
}

Options is cli.Cli { book as "--book PATH", delay as "--delay MS" }

// How long the program has to finish after a signal such as SIGTERM. That may have to cover a
// save that's under way, and then the last try.
const time_to_stop = book_file.patience * 2 + 2s

// The terminal's bell is the sound of the partner's clap.
const bell = "\x07"

// This is none if the player has no home folder, and hasn't named a file.
fn book_path(options: Options) -> Path? {
  options.book?.path() else settings.path("HOME/.gain-one-clap.json")
}

// Runs the view until it ends. Its output is deferred, so that a slow terminal never delays a key.
fn run_view(edit app: App, path: Path?) -> ui.Ending {
  with ScreenIo = outbox.Deferred {} {
    ui.run(
      edit app,
      // A clap just after Esc mustn't be read as Alt-Space.
      ui.Options { uses_mouse: false, uses_alt: false },
      (edit draft, edit provider) => with ui.View = edit provider {
        view.show(edit draft, is_screen_behind: not Backlog.is_empty())
        if draft.take_sound() { ScreenIo.write(bell) }

        // This comes before the next key is read, so quitting can't overtake it.
        saving.save_if_due(edit draft, path)
      },
    )
  }
}

// Settles the piece and the book, once the view has ended.
fn wind_up(edit app: App, path: Path?) {
  // With a delay, the partner's clap that completes a lap may have sounded, and not been counted.
  if app.stage is :playing(_, piece) { app.finish(piece.now) }

  saving.save_if_unsaved(edit app, path)
}

// Takes over the terminal, runs the game until it ends, and then puts the terminal back.
fn run_on_screen(edit app: App, path: Path?) -> ui.Ending {
  (ending, received) = terminal.full_screen(time_to_stop, screen => {
    with ScreenIo = screen.io(), Backlog = outbox.Unsent.new() {
      outbox.send_during(() => {
        how_it_ended = run_view(edit app, path)

        // This comes before the screen closes, which waits for a stalled terminal.
        wind_up(edit app, path)
        how_it_ended
      })
    }
  })

  // If a signal stopped the program, it exits by that signal once main has returned.
  if received is some(signal) { Signals.exit_with_signal(signal) }
  ending
}

// The ending is none if the terminal couldn't be used.
table exit_status(ending: ui.Ending?, has_unsaved_lap: Bool) -> u8 {
  some(:quit)        | false => 0
  some(:quit)        | true  => 1
  some(:interrupted) | _     => 130  // as a shell reports Ctrl-C
  none               | _     => 1
}

pub fn main() -> u8 {
  options = cli.read<Options>("gain-one-clap") catch e { return cli.report(e) }
  path = book_path(options)
  laps = saving.load_or_report(path) else return 1

  var app = App.new(laps, options.delay)
  ending: ui.Ending? = run_on_screen(edit app, path) catch e {
    Log.line("gain-one-clap: can't use the terminal: {e}")
    none
  }

  if app.has_unsaved_lap() { saving.report_unsaved(path) }
  exit_status(ending, app.has_unsaved_lap())
}
