test "a lap opens that partner's next level, and nothing else" {
  var book = Book.new()
  expect Member.all.all(member => book.highest_open(member) == :rehearsal)
  book.record(:cleo, :rehearsal, 9)
  expect book.highest_open(:cleo) == :concert and not book.is_open(:cleo, :encore)
  book.record(:cleo, :concert, 9)
  expect Level.all.all(level => book.is_open(:cleo, level)) and book.highest_open(:cleo) == :encore
  expect Member.all.count(member => book.is_open(member, :concert)) == 1
}

test "only a lower score replaces a best" {
  var book = Book.new()
  for score in [5, 1, 1, 5] { book.record(:ada, :rehearsal, score) }
  expect book.best(:ada, :rehearsal) == 1 and book.count_laps() == 1
}

test "the first offer is a rehearsal, then a concert, then an encore, and at last Ada's encore" {
  var book = Book.new()
  for level in [Level.rehearsal, :concert, :encore] {
    for member in [Member.ada, :bram, :cleo, :dov, :elsa, :fitz] {
      expect book.first_unlapped() == (member, level) and not book.is_full()
      book.record(member, level, 10)
    }
  }

  expect book.first_unlapped() == (:ada, :encore) and book.is_full() and size == 18
}

test "the first offer goes back for a partner who was skipped" {
  var book = Book.new()
  for member in [Member.ada, :cleo] { book.record(member, :rehearsal, 10) }
  expect book.first_unlapped() == (:bram, :rehearsal)
}

test "merging keeps the better of each entry" {
  var mine = Book.new(), theirs = Book.new()
  mine.record(:ada, :rehearsal, 3)
  mine.record(:bram, :rehearsal, 9)
  theirs.record(:ada, :rehearsal, 7)
  theirs.record(:bram, :rehearsal, 2)
  theirs.record(:bram, :concert, 4)
  mine.merge(theirs)
  expect mine.best(:ada, :rehearsal) == 3 and mine.best(:bram, :rehearsal) == 2
  expect mine.best(:bram, :concert) == 4 and mine.count_laps() == 3
}
