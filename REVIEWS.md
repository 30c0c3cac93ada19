# Reviews

## 2027-01-07, after `--delay`
One small bug, and no wrong ruling on a piece. Times are those of Space, in ms after Enter, with Ada.
"The jumps" are 750, 1500, 2250, 3000, 3375, 4125, 4875, 5625 and 6000.

### Bug: quitting soon after a lap that couldn't be saved loses it without a word
- **Input:** run `tmp/main --book nofolder/book`, where that folder is missing. Play the jumps, and
  press q 100 ms after the last. It's the same 1.2 s after.
- **Right answer:** the player is told that the lap wasn't saved. Rule 11 in NOTES.md has every lap
  saved or reported, and the book's ticket says that quitting straight after a lap keeps it.
- **What it did:** it showed "You lapped Ada!", and exited with 0. Nothing was saved, and nothing said
  so, on the screen or after it closed. The warning appeared only when I waited out the 1.5 s for the
  results. It's also silent with `--delay 250`, the jumps 250 ms later with 6210 as the last, and q
  at 6225. On a book that can be written, that saves a lap.

### Known gaps, for the owner to decide
1. **The same claps can win with no delay and lose with one.** This is the open question in NOTES.md.
   The times here are when the claps count, so each key comes a delay later.
   - The jumps with 5945 as the last are a lap with a delay of 0 or 40, and not with 70 or 250. On
     Ada's early side, the finish narrows from 62 ms to 50.
   - In her concert, eight claps 750 apart and one at 6630 move the gap by 0.147 with a delay of 0, 40
     or 70. With 120 or 250 they move it by 0.160, which loses the piece.
   - It matters only at the edges. A simulated player with 25 ms of wobble won about as often at 70,
     150 and 250 as at 0, with every partner: at most 12 apart in 200 concerts.
2. **A narrow link scrambles the bell, and no delay can allow for that.** On a terminal that took
   40 KB a second, bells were at most 21 ms late. At 20 KB, beats of 750 ms were heard from 46 to
   1,258 ms apart. README.md gives the 35 KB that's needed, but the game gives no sign.
3. **A failed save isn't tried again on quitting.** After "This lap wasn't saved", I made the missing
   folder and quit. The lap was lost. Only another lap would have saved it.
4. **Quitting waits for a stalled terminal.** The game was still running 8 s after q, and ended once
   its output was read.
5. **Alt and a letter stops a piece,** as Esc does, so a stray shortcut can cost a concert.

### What else I tried, and found right
All of this was with the built game on a real terminal.
- Twenty values of `--delay`, a repeated option, and odd paths for `--book`.
- Laps with and without a delay, and echoing the bells of Ada, Dov and Fitz at 250.
- q, Ctrl-C, Esc, SIGTERM and a hangup between a lap's last bell and its count, with the terminal's
  output read and unread. Each kept the lap. Ctrl-Z, `bg` and `fg` in mid-piece kept the beat.
- A book reached through a link, a dangling link or a linked folder; one that was cut short, replaced
  or removed during a game; one with an entry twice, or the whole book twice; and no HOME. Six games
  lapped at once on one book, and the best was kept. Permissions weren't tried.
- Screens from 1 by 1 to 1000 by 300, and ten minutes of random keys, pastes, resizes and stops.
  Nothing panicked.

## 2027-01-07, a second look
This looked where the review above didn't. One more small bug, in the graph, and no wrong ruling or
damaged book. The bug above is still there.

### Bug: the graph can label a gap of 0 as 0.20, or even as 1.00
- **Input:** at 80 by 24 with no book, press Left for Fitz. Clap in unison at 600, 1200, 1800 and
  2400, stumble and clap at 3900, and press Esc at 4000.
- **Right answer:** the first four claps have a gap of 0, so their line reads as 0.00.
- **What it did:** it drew them along the row labelled `0.20`, which is Fitz's first holding point.
  There's no `0.00` on the axis, so the player seems to have held a point that they never reached.
- **It's worse on a small screen,** though rule 7 in NOTES.md says that 40 by 16 is enough. At that
  size, with all 18 lapped, clap at Ada's 750, 1500, 2250 and 3000, and press Esc. The graph is one
  flat line labelled `1.00`, a whole lap, for a player who gained nothing.

### Known gaps, for the owner to decide
1. **Ctrl-Z pauses for only a second if the game wasn't started from a shell prompt,** as with
   `tmux new 'exec tmp/main'`. The screen goes blank, and then the piece goes on by itself, so a
   player who walks away loses it. Space in that second still counts as a clap. NOTES.md says just
   "Ctrl-Z pauses a piece". `ssh -t HOST tmp/main` is likely the same, but I didn't try it.
2. **At 80 by 12, the names in the ring can cover the player's marker.** With Fitz, it's gone at gaps
   of 0.20 and 0.23, which are in his first yellow stretch. With Ada it always showed at 80 by 14,
   40 by 16 and 80 by 24.
3. **A stop from outside doesn't pause a piece.** After SIGSTOP or SIGTSTP, and SIGCONT 4 s later,
   Ada had carried on without the player.
4. **`--book=~/book` takes the `~` literally,** since the shell leaves it there. The game starts with
   an empty book, and the first sign of trouble is "This lap wasn't saved".
5. **A paste whose end never arrives takes every key,** even q and Ctrl-C. After `ESC [200~` alone,
   the game still couldn't be quit 18 s later. A terminal would have to lose the end for this.

### What else I tried, and found right
- Twenty hand-edited books and other JSON files: `{}`, extra or repeated fields, unknown partners,
  scores of -1, 5.5 and 126, deep nesting and a byte-order mark. Each either opened and kept its
  laps, or was refused in one line and left as it was.
- A save keeps the book's mode, and one that hits a file-size limit is reported and leaves the old
  book. HOME can be relative, linked or oddly named. Being denied permission is still untried.
- Ctrl-S, Ctrl-D, Ctrl-L, Enter, arrows, function keys and focus reports in mid-piece cost no clap.
  Piped input or output is refused in one line, and a closed terminal ends the game, even with
  SIGHUP ignored.
- The jumps lap Ada on screens up to 640 by 180. Their score is 0 to 2 up to 320 by 90, and at most 5
  beyond that. Over eight minutes of listening, no bell was over 7 ms late, and memory stayed at 4 MB.
- In a test, a player who did only what the advice said joined at every 10 ms of the beat, in each
  rehearsal and concert, with a delay of 0 and of 250. It never lost, and lapped in 1,612 of 1,620
  pieces. In the other eight, all with Fitz at 250, it was still playing after 400 claps.
