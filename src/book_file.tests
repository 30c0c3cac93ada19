import system { FakeDisk }
import tasks
import ./cases { lapped_at }
import ./cast { Member }

with Fs, Disk, FileInfo, FileControl = FakeDisk.new()

fn one_lap(member: Member, points: Int) -> Book {
  var laps = Book.new()
  laps.record(member, :rehearsal, points)
  laps
}

test "a missing file is an empty book, and a saved one reads back" {
  expect load("book") == Book.new() and not Fs.files.has("book")
  full = lapped_at([:rehearsal, :concert, :encore])
  expect save("book", full) == Book.new()
  expect load("book") == full and Fs.files["book"].size < 1000
}

test "a book from the first release still opens" {
  Fs.files["book"] = copy `{"best_laps":[[["dov","rehearsal"],7]]}`.bytes
  expect load("book") == one_lap(:dov, 7)
}

test "a file that isn't a book is neither read nor replaced" {
  contents = each(
    "shopping list",
    "",
    `{}`,
    `{"best_laps":[[["dov","rehearsal"],7]`,
    `{"best_laps":[[["dov","rehearsal"],-1]]}`,
    `{"best_laps":[[["gus","rehearsal"],7]]}`,
    `{"best_laps":[],"notes":"mine"}`,
  )

  Fs.files["book"] = copy contents.bytes
  expect load("book") fails json.Error { .. }
  expect save("book", one_lap(:ada, 5)) fails json.Error { .. }
  expect Fs.files["book"] == contents.bytes
}

test "a save keeps a better score that's already there, and reports it" {
  _ = save("book", one_lap(:ada, 0))
  expect save("book", one_lap(:ada, 5)) == one_lap(:ada, 0) and load("book") == one_lap(:ada, 0)
}

test "games that save at the same time keep each other's bests" {
  laps = [one_lap(:ada, 5), one_lap(:ada, 0), one_lap(:bram, 9)]
  were_saved = simulate(only: [], () => tasks.map_index(3, game => {
    _ = save("book", laps[game]) catch io.Error { reason: :busy, .. } { return false }
    true
  }))

  var expected = Book.new()
  for game, was_saved in were_saved {
    if was_saved { expected.merge(laps[game]) }
  }

  expect were_saved.has(true) and load("book") == expected
}

test "a power cut while saving leaves the old book or the new" {
  _ = save("book", one_lap(:ada, 5))
  Disk.power_loss_after = each(0..16)
  was_saved = {
    _ = save("book", one_lap(:ada, 0))
    true
  } catch _ {
    false
  }

  Disk.restart(each(0..10))
  expect load("book") == one_lap(:ada, 0) or (not was_saved and load("book") == one_lap(:ada, 5))

  // Nothing that it left behind stops the next save.
  _ = save("book", one_lap(:ada, 0))
  expect load("book") == one_lap(:ada, 0)
}

test "a full disk leaves the old book" {
  _ = save("book", one_lap(:ada, 5))
  Fs.free_bytes = 0
  expect save("book", one_lap(:ada, 0)) fails io.Error { reason: :full, .. }
  expect load("book") == one_lap(:ada, 5)
}
