# Notes

## Rules that must always hold
These hold at every level, and with any delay.
1. My partner only answers claps that I've already made. If I haven't clapped near it lately, it
   keeps its own pulse exactly.
2. My partner never changes a beat by more than the pull on its card, however many claps it hears in
   that beat.
3. When I've earned a holding point or a lap, I get it, and never otherwise. A lap takes every
   holding point, in order, for all of its claps. Then I must have made exactly one more clap than my
   partner, and we must clap together, which is within 50 ms. I never win a concert or an encore in
   which I lurched after the opening hold.
4. Only the times of my claps decide a piece, and a slow screen doesn't change the result. A clap's
   time is when the program reads it, less `--delay`. So if I press Space exactly my delay after each
   of my partner's claps, my gap stays at 0 and my partner keeps its own time.
5. Every piece ends with a graph of my drift and offers a partner with different habits, and the
   claps that I'm still making don't wipe it away. The graph has 0.00 on the row where a gap of 0 is
   drawn.
6. A screen of 40 by 16 or 80 by 12 is enough for the graph and that offer. Once I've joined, it also
   shows my marker at every gap, with every partner. Where the graph or the book doesn't fit, I'm
   asked for a larger window.
7. I can't play a level that I haven't opened.
8. The book gains only laps that I earned, and a saved best is never lost or made worse, even by a
   crash or a second game. A file that isn't a book is never changed. A lap is saved when it's made,
   or else its results say that it wasn't. When the game ends, each of my laps has been saved, or I'm
   told that it wasn't, once the screen has closed.
9. I'm told that I've dropped a clap only if one clap lowered my gap by over half a beat, since the
   last hold that I passed, or since I joined if I've passed none. When I'm whole beats out, I'm
   told which way to go.

## Other rules that a player would notice
Playing
- The partner claps alone until the player joins in. The player's first clap is paired with the
  partner's nearest, and both counts start there.
- A clap's gap is measured in the partner's beat as that clap leaves it. The hand shows where a clap
  would land, so it skips a little at the edge of the pink arc.
- A clap outside the current stretch starts that hold again. A hold that's been passed stays passed,
  and one that's been overshot has to be gone back for.
- The gap doesn't wrap around. After a dropped or an extra clap, the marker is in the same place,
  but nothing counts until the clap is made up.
- A player is well behind when they're over half a beat behind the last hold, or over three quarters
  short of the next holding point or the finish. In a rehearsal they're then told that they've dropped
  a clap whenever rule 9 allows it, even one that they've since made up. A concert or an encore tells
  them to drift, even before the opening hold.
- The clap that passes the opening hold isn't after it, so a lurch on that clap only costs a star. If
  a lurch that loses a piece also puts the player four ahead, the results still call it a lurch.

The screens and the keys
- A piece stays on the screen for 1.5 s after it ends. Esc before the first clap goes back to the
  welcome, with no graph, and offers the same partner and level.
- The next partner is offered whether the piece was won or lost, and the first follows the last.
- Once all 18 are lapped, the results of every piece congratulate the player, even a lost one.
- On a small ring, the names, the gap and the tally in the middle step aside for the marker.
- On a short screen, the results drop the legend and the card's border, and then the card's last
  lines, before they drop the graph.
- While the terminal is behind, the partner's claps in that time ring as one.
- While the book is shown, only b, Esc, m and q do anything.
- Alt and a key is read as Esc and then that key, so it stops a piece.

The book
- Only the book is saved between runs. A game reads it when it starts and at each save, which is when
  it sees another game's laps. A new best is judged against the book as it's saved.
- Each save includes any earlier laps that couldn't be saved, and the screen waits for it. It fails
  if another game holds the book for 3 s, if the book's folder is missing, if the file is no longer a
  book, or if there's neither a HOME nor `--book`. The last try can wait its 3 s too, even after a
  signal, and a lap that's only counted on quitting gets just that try.
- An empty file isn't a book, and nor is one of over 1 MiB. If a lap is deleted from the book by
  hand, the levels above it are locked again, and keep their scores.

With a delay
- A lap or a loss that the partner's clap brings comes a delay after its bell, but Esc or quitting
  counts that clap at once.
- If an answer is put off, Fitz's two answers can fall in one beat. Gaps and clapping together go by
  the bell as it rang.
- The hand shows where a clap will land if its key arrives a delay later. "You" lights up when the
  key arrives.
