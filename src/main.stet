// gain-one-clap
//
// Runs the game on the terminal until the player quits.
import cli
import io
import screen_io { ScreenIo }
import settings
import tasks
import terminal
import extra/term_ui as ui
import ./app { App }
import ./book { Book }
import ./book_file
import ./outbox { Backlog }
import ./partner { Delay }
import ./view

// Clap slightly faster than your partner, until you have lapped them by exactly one beat.
data Options {
  book: cli.File?,   // keep your best laps here, and not in ~/.gain-one-clap.json
  delay: Delay = 0,  // count your claps this much earlier
}

Options is cli.Cli { book as "--book PATH", delay as "--delay MS" }

// How long the program has to finish after a signal such as SIGTERM. That may have to cover a
// save that's under way, and then the last try.
const time_to_stop = book_file.patience * 2 + 2s

// The terminal's bell is the sound of the partner's clap.
const bell = "\x07"

// This is none if the player has no home folder, and hasn't named a file.
fn book_path(options: Options) -> Path? {
  options.book?.path() else settings.path("HOME/.gain-one-clap.json")
}

// A signal that arrives meanwhile waits for this.
fn save_book(edit app: App, path: Path?) {
  file = path else return app.note_failed_save()
  found = tasks.uncanceled(forever, () => book_file.save(file, app.book)) catch _ {
    return app.note_failed_save()
  }

  app.note_saved(found)
}

// Runs the view until it ends. Its output is deferred, so that a slow terminal never delays a key.
fn run_view(edit app: App, path: Path?) -> ui.Ending {
  ending = with ScreenIo = outbox.Deferred {} {
    ui.run(
      edit app,
      // A clap just after Esc mustn't be read as Alt-Space.
      ui.Options { uses_mouse: false, uses_alt: false },
      (edit draft, edit provider) => with ui.View = edit provider {
        view.show(edit draft, is_screen_behind: not Backlog.is_empty())
        if draft.take_sound() { ScreenIo.write(bell) }

        // This comes before the next key is read, so quitting can't overtake it.
        if draft.saving is :due { save_book(edit draft, path) }
      },
    )
  }

  // With a delay, the partner's clap that completes a lap may have sounded, and not been counted.
  if app.stage is :playing(_, piece) { app.finish(piece.now) }

  // This is the last try. It comes before the screen closes, which waits for a stalled terminal.
  if app.has_unsaved_lap() { save_book(edit app, path) }
  ending
}

// Takes over the terminal, runs the view until it ends, and then puts the terminal back.
fn run_on_screen(edit app: App, path: Path?) -> ui.Ending {
  (ending, received) = terminal.full_screen(time_to_stop, screen => {
    with ScreenIo = screen.io(), Backlog = outbox.Unsent.new() {
      outbox.send_during(() => run_view(edit app, path))
    }
  })

  // If a signal stopped the program, it exits by that signal once main has returned.
  if received is some(signal) { Signals.exit_with_signal(signal) }
  ending
}

// Returns the status for the way that the game ended.
fn play(edit app: App, path: Path?) -> u8 {
  ending = run_on_screen(edit app, path) catch e {
    return io.report(1, "gain-one-clap: can't use the terminal: {e}")
  }

  match ending {
    :quit => 0
    :interrupted => 130  // as a shell reports Ctrl-C
  }
}

fn report_unsaved(status: u8, path: Path?) -> u8 {
  if path is some(file) {
    io.report(status, "gain-one-clap: a lap wasn't saved in {file.display()}")
  } else {
    io.report(status, "gain-one-clap: a lap wasn't saved, since there's no HOME and no --book")
  }
}

pub fn main() -> u8 {
  options = cli.read<Options>("gain-one-clap") catch e { return cli.report(e) }
  path = book_path(options)
  var laps = Book.new()
  if path is some(file) {
    laps = book_file.load(file) catch e {
      return match e {
        io.Error(problem) => io.report(1, "gain-one-clap: can't read the book {problem}")
        else => io.report(1, "gain-one-clap: {file.display()} isn't a book of laps")
      }
    }
  }

  var app = App.new(laps, options.delay)
  status = play(edit app, path)
  if not app.has_unsaved_lap() { return status }
  report_unsaved(if status == 0 { 1 } else { status }, path)
}
