// When the book is loaded and saved, and what the player is told if that fails.
//
// A `path` is none if the player has no home folder, and hasn't named a file. The game then starts
// with an empty book, and every save fails.
import io
import tasks
import ./app { App }
import ./book { Book }
import ./book_file

// If the book can't be loaded, this says why and returns none.
pub fn load_or_report(path: Path?) -> Book? {
  file = path else return Book.new()
  book_file.load(file) catch e {
    match e {
      io.Error(problem) => Log.line("gain-one-clap: can't read the book {problem}")
      else => Log.line("gain-one-clap: {file.display()} isn't a book of laps")
    }

    return none
  }
}

// This runs after every event. The screen waits for a save, so one that failed isn't repeated here.
pub fn save_if_due(edit app: App, path: Path?) {
  if app.saving is :due { save_book(edit app, path) }
}

// This is the last try, as the game ends.
pub fn save_if_unsaved(edit app: App, path: Path?) {
  if app.has_unsaved_lap() { save_book(edit app, path) }
}

// A signal that arrives meanwhile waits for this.
fn save_book(edit app: App, path: Path?) {
  file = path else return app.note_failed_save()
  found = tasks.uncanceled(forever, () => book_file.save(file, app.book)) catch _ {
    return app.note_failed_save()
  }

  app.note_saved(found)
}

pub fn report_unsaved(path: Path?) {
  if path is some(file) {
    Log.line("gain-one-clap: a lap wasn't saved in {file.display()}")
  } else {
    Log.line("gain-one-clap: a lap wasn't saved, since there's no HOME and no --book")
  }
}
