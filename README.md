# Gain One Clap

Clap slightly faster than a partner who keeps trying to fall in with you, until you have lapped them
by exactly one beat. It's a full-screen terminal game, best at 80 by 24 or larger, in a font that
has braille characters.

    stet build
    tmp/main

## How to play
Press Enter, and your partner starts clapping. The terminal's bell is their clap. A hand goes around
the ring once in each of their beats, and your clap lands wherever the hand is.

1. Join in with Space as the hand passes the top, and clap together four times.
2. Clap a little faster, so that your marker creeps counterclockwise. Inside the pink arc, your claps
   tug your partner after you.
3. In each yellow stretch, hold the gap for four claps in a row.
4. Close the ring, and clap together again, one clap up.

You then get a graph of your drift, and the next of six partners. One leans a little, one is eager,
one only chases, one only drags, one answers a beat late, and one answers twice.

A row of the graph covers a range of gaps, and its label is just one of them. Where several labels
fall on one row, it shows 0.00, or else 1.00, or else the lowest holding point.

Each partner has three levels, and lapping one opens the next.

| Level | What it asks |
|-|-|
| Rehearsal | The piece as above. A lurch, which moves the gap by over 0.15 beat in one clap, only costs stars. |
| Concert | Every hold takes eight claps. Once the opening hold is passed, a lurch loses the piece. |
| Encore | A concert whose hand disappears once the opening hold is passed. |

If you fall well behind in a rehearsal, you're told that you've dropped a clap only if one clap
lowered your gap by over half a beat, since the last hold that you passed, or since you joined if
you've passed none. Otherwise you're told to drift forward.

A lap's score is the mean distance from their holding points of the claps that passed its holds, in
thousandths of a beat. Lower is better. A lap earns three stars with no lurches, two with one or two,
and otherwise one. There's no time limit.

| Key | What it does |
|-|-|
| Space | Clap |
| Esc | Stop the piece |
| Enter | Play the partner and level on offer |
| Left, Right | Choose another partner |
| Up, Down | Choose a harder or an easier level, among those that are open |
| r | Play the last partner and level again |
| b | Show the book of your best laps. b or Esc goes back |
| m | Turn the bell off or on |
| q | Quit |
| Ctrl-Z | Pause, but only in a game that was started from a shell prompt |

## The book
Your best score for each of the 18 pieces is kept in `~/.gain-one-clap.json`, or wherever
`tmp/main --book PATH` says. A missing file is an empty book. Each lap is saved as you make it, and
several games can share one book. If a save fails, the results say so, and the lap counts until you
quit. If the file isn't a book, the game names it, leaves it alone and exits with 1.

If the latest save failed, the game tries once more as it ends. If that fails too, it says so in one
line on standard error, once the screen has closed, and names the book. After q, it then exits
with 1. Ctrl-C and signals keep their usual status.

## Over a slow link
Over a remote link, the ring and the bell reach you late, and your key takes time to get back.
`tmp/main --delay 70` counts each clap as made 70 ms before its key arrived. It takes a whole number
from 0 to 250, and lasts until you quit. The bell, the hand and the other keys keep their timing, and
laps go in the same book.

To choose a value, start with the time there and back that `ping` gives for the machine that runs
the game. Then play Ada's rehearsal, clap dead on her bell, and read the gap in the middle of the
ring. For each 0.01 beat that it's usually below 0, add about 7 ms, and if it's above 0, take as much
off. A link whose lag keeps changing can only be allowed for on average.

Your partner can't answer a clap before its key arrives. If an early clap is too late to hurry one
beat, it hurries the next.

## On a slow terminal
A terminal that's slow to take output, or stops taking it, doesn't change when your claps count. Three
limits remain.
- A piece writes about 35 KB a second at 80 by 24, and more on a larger screen. A terminal that takes
  less skips frames, and shows the ring and rings the bell late, by whatever it has buffered. Your
  partner doesn't wait for it.
- A clap is timed when the program reads it. That can be a few milliseconds late, while a frame is
  worked out. A busy machine, or a link that holds up your keys, makes it later still. `--delay`
  allows for the steady part of that.
- Quitting waits for the terminal to take the last output. If it never does, q and Ctrl-C wait
  forever, and SIGTERM takes about 15 s. The last try to save comes before that wait. But the screen
  never closes, so no line is printed about a lap that wasn't saved.

## What's proved
These hold at every level and with any delay, for any claps at any times. The proofs cover the rules,
given the times that the screen passes to them. They say nothing of the clock, the keys, the bell or
what's drawn.

Your claps
- Every piece has the delay that the game began with. A clap counts as made that long before its key
  arrived, and is ignored if that's before the piece began.
- Each clap that the screen passes on reaches the piece, and your partner hears it once if it counts.
  Drawing more frames or fewer never changes how a piece comes out.
- If each of your keys arrives exactly your delay after your partner's clap, every gap is 0 and your
  partner keeps its own time.

Your partner
- It plays with its own habits, and never shortens or stretches a beat by more than its pull.
- It leaves its pulse only for a clap that you've already made within its reach, in this beat or
  about a beat before it.
- When it heeds a clap, it moves half way toward it, as far as its pull allows, and never away. Its
  habits say whether that's in this beat, the next or both.
- While a piece goes on, no key moves a clap that your partner has already made, or brings one
  forward to before the key arrived.
- If a delay makes an answer too late for one beat, it goes in the next, as far as the pull allows.
  So with a delay, an early clap can get a different gap, and narrowly miss a lap or be a lurch. With
  no delay, no answer is ever too late.

Winning and losing
- A piece ends in a lap exactly when you've made one more clap than your partner, your latest claps
  are within 50 ms of each other, you've passed every holding point in order, and no lurch has lost
  it. The counts start from a pair of claps that are at most half a beat apart. With a delay, your
  partner's clap is counted that long after its bell.
- A holding point is passed only by a full run of claps in its stretch, after the one before it was
  passed. A run is four claps in a rehearsal, and otherwise eight. Every clap in the current stretch
  counts, except a lurch that loses the piece. Which holding points each partner has is only tested.
- A concert or an encore is lost at your first lurch after the opening hold. Apart from that, a piece
  is lost exactly when you're three claps behind or four ahead.
- You're told that you've dropped a clap only if one clap lowered your gap by over half a beat, since
  the last hold that you passed, or since you joined if you've passed none.
- If your latest clap is in the yellow stretch but a whole number of beats out, you're advised which
  way to make it up. In a rehearsal that's by leaving a clap out if you're ahead, or by adding one if
  you've dropped one, and otherwise it's by drifting. A concert or an encore never advises you to add
  a clap or leave one out.
- If you stop a piece that you've joined, its results count every clap that either of you had made.
- After a piece that you've joined, the partner on offer has a different pull, and a different reach
  or way of answering. A clap doesn't dismiss the results, though what each key does is only tested.

Levels, scores and the book
- Only an open level is offered or played, and a piece keeps the level that it was started at. That
  it takes laps of the lower levels to open one is only tested.
- A score is the mean distance from their holding points of the claps that passed the holds, rounded
  with halves going up.
- From the moment of a lap until you quit, the game's book has its score or a better one. No best in
  it is lost or made worse, and it gains only your laps and those that a save finds in the file.
- A lap that changes the game's book counts as unsaved until the game hears of a save that
  worked, whatever you play meanwhile. Saving it, and telling you if that fails, are only tested.
- The text that a save prepares reads back as a book. For each piece it has the better of the file's
  entry and the game's, and nothing else. Reading and writing the file are only tested.

## What's only tested
- That each card gives the numbers that its partner plays by, that each partner does what its
  description says, and that a player with ordinary timing can lap all six. With better timing, they
  can lap all 18 pieces.
- That the ring's stretches, hand, marker and pink arc are where the rules put them. The edges of
  the finishing stretch can be a few milliseconds out.
- That the marker shows at every gap, on screens from 40 by 16 or 80 by 12 up.
- That every ending leads to a graph, what that shows, and its labels. The pause before it, the
  rest of the advice, the stars and the bell.
- The timing of keys, and that a slow or stalled terminal doesn't change it. That's tested to the
  millisecond on a simulated terminal, and coarsely on a real one.
- That `--delay` is read, checked and shown, that the bell and the hand keep their timing with it, and
  that quitting doesn't cost a lap whose last clap has sounded.
- That an encore hides the hand, which piece is offered first, and what the book's page and the
  results say of scores.
- That a lap is saved before the game can quit, that games which save at once keep each other's
  bests, and that a crash, a power cut or a full disk leaves the old book or the new. Those are
  tested on a simulated disk, as is leaving alone a file that isn't a book.
- That a failed save is tried again as the game ends, and that a lap which is still unsaved is
  reported, after q, Ctrl-C or a signal.
- That small screens keep the graph, or else ask for a larger window.
- That Ctrl-Z pauses a piece, on a simulated terminal.

That time never runs backward in a piece is checked on every call.

## The code
The rules are in src/partner.stet, src/holds.stet and src/piece.stet, which know nothing of the
screen, and src/frames.stet proves that frames don't affect them. The six partners are a table in
src/cast.stet, and the levels are one in src/levels.stet. src/score.stet scores a lap, src/book.stet
keeps the bests, and src/book_file.stet saves them. src/view.stet has the screens and the keys, and
src/outbox.stet keeps a slow terminal from holding those up.
