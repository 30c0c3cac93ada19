# Notes

## Open questions about the spec
- **How should an unsaved lap be reported if the screen never closes?** Rule 11 says that I'm told,
  but the line comes after the screen has closed. If the terminal has stopped taking output for good
  and a signal ends the game, the last try to save is made, but no line is printed, even if standard
  error is a file.

## Rules that must always hold
These hold at every level, and with any delay.
1. My partner only answers claps that I've already made. If I haven't clapped near it lately, it
   keeps its own pulse exactly.
2. My partner never changes a beat by more than the pull on its card, whatever I do. The pull
   limits each beat, however many claps it hears in that beat.
3. I only get a lap when I've made exactly one more clap than my partner, and we clap together,
   which is within 50 ms.
4. I only get a lap when I've held every holding point, in order, for all of its claps.
5. When I've earned a holding point or a lap, I get it.
6. Only the times of my claps decide a piece. A slow screen doesn't change the result. The limit
   is that a clap is timed when the program reads it: it can wait the few milliseconds that a frame
   takes to work out, and a slow link makes it later still. Only `--delay` is taken off that time.
7. Every piece ends with a graph of my drift and offers a partner with different habits, and the
   claps that I'm still making don't wipe it away. A screen of 40 by 16 or 80 by 12 is enough for
   both. Where the graph or the book doesn't fit, I'm asked for a larger window.
8. I never win a concert or an encore in which I lurched after the opening hold.
9. I can't play a level that I haven't opened.
10. The book gains only laps that I earned, and a saved best is never lost or made worse, even by a
    crash or a second game. A file that isn't a book is never changed.
11. A lap is saved when it's made, or else its results say that it wasn't. When the game ends, each
    lap that I made has been saved, or I'm told that it wasn't.
12. With no delay, or a delay of 0, every piece goes exactly as it did before there was `--delay`.
13. If I press Space exactly my delay after each of my partner's claps, my gap stays at 0 and my
    partner keeps its own time.
14. I'm told that I've dropped a clap only if one clap lowered my gap by over half a beat, since the
    last hold that I passed, or since I joined if I've passed none. When I'm whole beats out, I'm
    told which way to go.
15. Every graph has 0.00 on the row where a gap of 0 is drawn.
16. Once I've joined, my marker shows at every gap, with every partner, on any screen of at least 40
    by 16 or 80 by 12.

## Other rules that a player would notice
- The partner claps alone until the player joins in. The player's first clap is paired with the
  partner's nearest, and both counts start there.
- A partner that heeds a clap moves half way toward it, as far as its pull allows.
- A clap's gap is measured in the partner's beat as that clap leaves it. The hand shows where a clap
  would land, so it skips a little at the edge of the pink arc.
- On a small ring, the names, the gap and the tally in the middle step aside for the marker.
- A clap outside the current stretch starts that hold again. A hold that's been passed stays passed,
  and one that's been overshot has to be gone back for.
- The gap doesn't wrap around. After a dropped or an extra clap, the marker is in the same place,
  but nothing counts until the clap is made up.
- A player is well behind when they're over half a beat behind the last hold, or over three quarters
  short of the next holding point or the finish. In a rehearsal they're then told that they've dropped
  a clap if rule 14 allows it, even one that they've since made up. Otherwise, and in a concert or an
  encore even before the opening hold, they're told to drift forward.
- A piece is lost when the player is three claps behind or four ahead. There's no time limit.
- A piece stays on the screen for 1.5 s after it ends. Esc before the first clap goes back to the
  welcome, with no graph, and offers the same partner and level.
- The next partner is offered whether the piece was won or lost, and the first follows the last.
- A lurch is a change of more than 0.15 beat in the gap from one clap to the next. A lap earns three
  stars with none, two with one or two, and otherwise one. In a rehearsal they never cost the lap.
- The clap that passes the opening hold isn't after it, so a lurch on that clap only costs a star.
- A lurch that loses a piece doesn't count toward a hold. If that clap also puts the player four
  ahead, the results still call it a lurch.
- On a short screen, the results drop the legend and the card's border, and then the card's last
  lines, before they drop the graph.
- While the book is shown, only b, Esc, m and q do anything.
- Once all 18 are lapped, the results of every piece congratulate the player, even a lost one.
- A game reads the book when it starts and at each lap, which is when it sees another game's laps.
  A new best is judged against the book as it's saved. Each save includes any earlier laps that
  couldn't be saved.
- The screen waits for a save. A save fails if another game holds the book for 3 s, if the book's
  folder is missing, if the file is no longer a book, or if there's neither a HOME nor `--book`.
- The last try to save can wait its 3 s too, even after a signal. A lap that's only counted on
  quitting gets just that try.
- An empty file isn't a book, and nor is one of over 1 MiB. If a lap is deleted from the book by
  hand, the levels above it are locked again, and keep their scores.
- While the terminal is behind, frames are skipped, and the partner's claps in that time ring as one.
- Quitting waits for the terminal to take the last output. If it never does, q and Ctrl-C wait
  forever, and SIGTERM takes about 15 s. The last try to save comes before that wait.
- Alt and a key is read as Esc and then that key, so it stops a piece.
- With a delay, a clap that would count as before the piece began is ignored.
- With a delay, the partner's clap is counted that long after its bell, since a clap of the player's
  may still count as before it. So a lap or a loss that it brings comes that much later. Esc or
  quitting counts it at once.
- With a delay, an early clap can arrive too late to hurry the beat that it counts in. The partner
  hurries as far as it still can, and puts the rest of its answer in the next beat, within that
  beat's pull. Fitz's two answers can then fall in one beat. Gaps and clapping together go by the
  bell as it rang.
- With a delay, the hand shows where a clap will land if its key arrives that much later. "You"
  lights up when the key arrives.
- Only the book is saved between runs.
