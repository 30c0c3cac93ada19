import ./cast { Member }

// Ada's piece at `now`, after these claps. She claps every 750 ms from 0.
fn ring_at(now: Int, claps: [Int]) -> Frame {
  var piece = Member.ada.piece(0), frame = Frame.new((40, 20))
  for at in claps { piece.clap(at) }
  piece.advance(now)
  draw(edit frame, piece, "Ada")
  frame
}

// The column and row of the player's marker.
fn marker(frame: Frame) -> (Int, Int)? {
  for row, line in frame.text().lines() {
    if line.char_list().find('●') is some(column) { return (column, row) }
  }

  none
}

fn is_lit(frame: Frame, name: Str) -> Bool {
  frame.runs().any(row => row.any(run => run.style.reverse and run.text.contains(name)))
}

test "the player's marker goes around counterclockwise as they gain" {
  expect marker(ring_at(0, [])) is none
  expect marker(ring_at(750, [750])) == (20, 2)
  expect marker(ring_at(1313, [750, 1313])) == (4, 10)
  expect marker(ring_at(1125, [750, 1125])) == (20, 18)
  expect marker(ring_at(938, [750, 938])) == (36, 10)
}

test "each name lights up at its own clap" {
  expect is_lit(ring_at(760, [400]), "Ada") and not is_lit(ring_at(760, [400]), "You")
  expect is_lit(ring_at(410, [400]), "You") and not is_lit(ring_at(410, [400]), "Ada")
}

test "the current hold stands out, and turns green once it's passed" {
  expect ring_at(0, []).runs()[1].any(run => run.style == inks.goal)
  passed = ring_at(3000, [750, 1500, 2250, 3000]).runs()
  expect passed[1].any(run => run.style == inks.done)
  expect passed[18].any(run => run.style == inks.goal)
}
