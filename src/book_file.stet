// The file that the book is kept in, which other games may be changing too.
import io
import json
import ./book { Book }

// A book is under 1 KB, so a file that's larger than this isn't read.
const max_bytes = 1 << 20

// How long a save waits for another game's. The screen waits with it.
pub const patience = 3s

// A missing file is an empty book.
fn parse(contents: [u8]?) -> Book {
  if contents is some(saved) { json.decode_saved<Book>(saved) } else { Book.new() }
}

pub fn load(path: Path) -> Book {
  claim never uses files except [files.read]

  contents = io.read(path, max_bytes) catch io.Error { reason: :missing, .. } { return Book.new() }
  parse(contents)
}

// What to save in place of the book that was found.
fn with_laps(found: Book, laps: Book) -> Text {
  claim json.try_decode<Book>(result) is some(saved)
    and book.keeps_bests(found, saved)
    and book.keeps_bests(laps, saved)
    and book.comes_from(saved, found, laps)

  var merged = copy found
  merged.merge(laps)
  json.encode(merged)
}

// Adds these laps to the file, and returns the book that it held before. Games take turns, and a
// crash leaves the old file or the new.
pub fn save(path: Path, laps: Book) -> Book {
  claim never uses files except [io.update]

  var found = Book.new()
  io.update(path, max_bytes, patience, contents => {
    found = parse(contents)
    with_laps(found, laps).into_bytes()
  })

  found
}
