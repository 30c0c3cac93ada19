# Gain One Clap

Gain One Clap is a game of rhythm for the terminal. You and a computer partner start clapping
together. Your aim is to clap slightly faster, drift ahead, and meet them again exactly one clap up,
which is called a lap. What makes it hard is that your partner keeps trying to fall in with you.

The game is best at 80 by 24 or larger, in a font that has braille characters. Build it and start it
from this folder:

    stet build
    tmp/main

## How to play
Press Enter, and your partner starts clapping. The terminal's bell is their clap, and Space is yours.
A hand goes around a ring once in each of their beats, and your clap lands wherever the hand is. The
number in the middle is the gap, which is how many beats you're ahead.

1. Join in as the hand passes the top, and clap together four times. This is the opening hold.
2. Clap a little faster, so that your marker creeps counterclockwise. Inside the pink arc, your claps
   tug your partner after you, by no more than the pull on their card.
3. Each yellow stretch is a holding point. Keep your marker in it for four claps in a row.
4. Close the ring, and clap together again, one clap up.

There's no time limit, but you lose the piece if you fall three claps behind or get four ahead. Win
or lose, you then get a graph of your drift, and the next of six partners. One leans a little, one is
eager, one only chases, one only drags, one answers a beat late, and one answers twice.

| Key | What it does |
|-|-|
| Space | Clap |
| Esc | Stop the piece |
| Enter | Play the partner and level on offer |
| Left, Right | Choose another partner |
| Up, Down | Choose a harder or an easier level, among those that are open |
| r | Play the last partner and level again |
| b | Show the book of your best laps. b or Esc goes back |
| m | Turn the bell off or on |
| q | Quit |
| Ctrl-Z | Pause, but only in a game that was started from a shell prompt |

## A first piece with Ada
These commands start a game with a book of its own. While that's empty, Ada's rehearsal is on offer.

    stet build
    tmp/main --book tmp/first-piece.json

Press Enter. Ada claps every 750 ms, and the line under the ring says "Feel the pulse, then join in
with Space as the hand passes the top." Here is one way to lap her. Each row has the times of Space,
in milliseconds after Enter, and what the screen says after the last of them.

| What you do | Space at | The gap | The line under the ring |
|-|-|-|-|
| Join in. | 750 | 0.00 | Hold it there. |
| Stay with her. | 1500, 2250, 3000 | 0.00 | Edge ahead: clap a little faster, toward the yellow stretch. |
| Speed up. | 3675 | 0.09 | Your partner is falling in with you. Push a little harder. |
| Keep that pace. | 4350, 5025, 5700, 6375 | 0.48 | Hold it there. |
| Go back to hers. | 7125, 7875, 8625 | 0.48 | Every hold is passed. Close the ring, and clap together. |
| Speed up again. | 9300, 9975, 10650, 11325, 12000 | 1.00 | You lapped Ada! |

A moment later the results appear, above your graph and Bram's card:

    You lapped Ada!  17 claps to 16, in 11 s.  ★★★ 0 lurches
    Score 8, a new best!

You needn't hit these times exactly, and your own numbers will differ a little. Press Enter to play
with Bram, or q to quit.

## Levels and results
Each partner has three levels, and lapping one opens the next. They differ in what they make of a
lurch, which is a clap that moves the gap by over 0.15 beat.

| Level | What it asks |
|-|-|
| Rehearsal | Every hold takes four claps, and a lurch only costs stars. |
| Concert | Every hold takes eight claps. Once the opening hold is passed, a lurch loses the piece. |
| Encore | It's a concert whose hand disappears once the opening hold is passed. |

A lap earns three stars with no lurches, two with one or two, and otherwise one. Its score is how far
the claps that passed its holds were from their holding points, on average, in thousandths of a beat.
Lower is better.

If you fall well behind, you're told to drift forward. In a rehearsal, if you've dropped a clap since
your last hold, you're told to slip in an extra one instead.

A row of the graph covers a range of gaps, and its label is just one of them. Where several labels
fall on one row, it shows 0.00, or else 1.00, or else the lowest holding point.

## The book
Your best score for each of the 18 pieces is kept in `~/.gain-one-clap.json`, or wherever
`tmp/main --book PATH` says. A missing file is an empty book. If the file isn't a book, the game names
it, leaves it alone and exits with 1.

Each lap is saved as you make it, and several games can share one book. If a save fails, the results
say so, and the lap counts until you quit. The game tries once more as it ends. If that fails too, it
says so in one line on standard error, once the screen has closed, and names the book. After q, it
then exits with 1. Ctrl-C and signals keep their usual status.

## Over a slow link
Over a remote link, the ring and the bell reach you late, and your key takes time to get back.
`tmp/main --delay 70` counts each clap as made 70 ms before its key arrived. It takes a whole number
from 0 to 250, and lasts until you quit. The bell, the hand and the other keys keep their timing, and
laps go in the same book.

To choose a value, start with the time there and back that `ping` gives for the machine that runs
the game. Then play Ada's rehearsal, clap dead on her bell, and read the gap in the middle of the
ring. For each 0.01 beat that it's usually below 0, add about 7 ms, and if it's above 0, take as much
off. A link whose lag keeps changing can only be allowed for on average.

Your partner can't answer a clap before its key arrives. If an early clap is too late to hurry one
beat, it hurries the next. So with a delay, an early clap can get a different gap, and narrowly miss
a lap or be a lurch. Each of your partner's claps is counted that same delay after its bell.

## On a slow terminal
A terminal that's slow to take output, or stops taking it, doesn't change when your claps count. Three
limits remain.
- A piece writes about 35 KB a second at 80 by 24, and more on a larger screen. A terminal that takes
  less skips frames, and shows the ring and rings the bell late, by whatever it has buffered. Your
  partner doesn't wait for it.
- A clap is timed when the program reads it. That can be a few milliseconds late, while a frame is
  worked out. A busy machine, or a link that holds up your keys, makes it later still. `--delay`
  allows for the steady part of that.
- Quitting waits for the terminal to take the last output. If it never does, q and Ctrl-C wait
  forever, and SIGTERM takes about 15 s. The last try to save comes before that wait. But the screen
  never closes, so no line is printed about a lap that wasn't saved.

## What's proved
`stet prove` shows that these rules hold for any claps at any times, at every level and with any
delay. The proofs begin where the rules are given a clap and its time. They say nothing of the clock,
the keys, the bell, the disk or what's drawn.

**Your claps**
- A clap counts as made your delay before its key arrived, and is ignored if that's before the piece
  began. Your partner hears each clap that counts just once.
- Drawing more frames or fewer never changes how a piece comes out.
- If each key arrives exactly your delay after your partner's clap, the two of you stay in unison.

**Your partner**
- It leaves its pulse only for a recent clap that you've already made within its reach.
- When it heeds a clap, it moves half way toward it, but never changes a beat by more than its pull.
- If a delay makes its answer too late for one beat, that goes in the next, as far as its pull allows.
- While a piece goes on, no key moves a clap that it has made, or brings one forward into the past.

**Winning and losing**
- You lap your partner exactly when you've passed every hold in order, you've made one more clap than
  they have, your latest claps are within 50 ms of each other, and no lurch has lost the piece.
- A hold is passed only by a full run of claps in its stretch. Every clap in the current stretch
  counts, except a lurch that loses the piece.
- You lose exactly when you're three claps behind or four ahead, or you lurch after the opening hold
  of a concert or an encore.
- Stopping a piece that you've joined takes no clap from either of you.
- After a piece that you've joined, you're offered a partner with different habits.

**Advice**
- You're told that you've dropped a clap only if one clap lowered your gap by over half a beat, since
  the last hold that you passed, or since you joined if you've passed none.
- If you're in the yellow stretch but whole beats out, you're told which way to go. A concert or an
  encore never tells you to add a clap or leave one out.

**Scores and the book**
- Only an open level is offered or played.
- A score is the average given above, rounded with halves going up.
- The game's book has each lap's score, or a better one, from the moment of the lap. It never loses a
  best, and gains only your laps and those that a save finds in the file.
- A lap that changes the book counts as unsaved until the game hears of a save that worked.
- The text that a save prepares is a book with the better of the file's entries and the game's.

One rule is checked on every call instead, which is that time never runs backward in a piece.

## What's only tested
`stet test --scripts` tries these on examples and on drawn inputs. None of them is proved.

- **The partners.** Each plays by the numbers on its card, does what its description says, and has
  the holding points that it should. A player with ordinary timing can lap all six, and one with
  better timing can lap all 18 pieces.
- **The keys.** Each does what the table above says, and Space doesn't dismiss the results. Ctrl-Z is
  tested only on a simulated terminal.
- **Timing.** A clap is timed by its key, even if the terminal is slow or stalled, and the bell rings
  at your partner's clap. That's tested to the millisecond on a simulated terminal, and the keys are
  tested coarsely on a real one.
- **The ring.** The stretches, the hand, the marker and the pink arc are where the rules put them,
  though the edges of the finishing stretch can be a few milliseconds out. An encore hides the hand.
  The marker shows at every gap, on screens from 40 by 16 or 80 by 12 up.
- **The results.** Every ending leads, after a pause, to a graph with the right line and labels. Small
  screens keep the graph, or else ask for a larger window. The stars, the rest of the advice and the
  first piece with Ada are as this page gives them.
- **The levels.** It takes laps of the lower levels to open a higher one. The game starts by offering
  the first piece that you haven't lapped, and the results and the book's page show the right scores.
- **The delay.** `--delay` is read, checked and shown. The bell and the hand keep their timing with
  it, and quitting doesn't cost a lap whose last clap has sounded.
- **Saving.** A lap is saved before the game can quit. A failed save is tried again as the game ends,
  and a lap that's still unsaved is reported, after q, Ctrl-C or a signal. Games that save at once
  keep each other's bests, and a file that isn't a book is left alone. A crash, a power cut or a full
  disk leaves the old book or the new. All of this is tested on a simulated disk.

## The code
NOTES.md has the rules that must always hold. The code is in src, where the tests of x.stet are in
x.tests.

| Files | What they hold |
|-|-|
| partner.stet, holds.stet, piece.stet | The rules of a piece, which know nothing of the screen |
| piece_proofs.stet | The longer proofs about a piece |
| cast.stet, levels.stet | The tables of partners and levels |
| coach.stet, score.stet | The advice, the stars and the score |
| book.stet, book_file.stet, saving.stet | The best laps, their file, and when it's loaded and saved |
| app.stet | The state of the interface |
| view.stet, keys.stet, pacing.stet | The choice of page, the keys and the timers |
| welcome_page.stet, piece_page.stet, results_page.stet, book_page.stet | The four pages |
| ring.stet, graph.stet, dots.stet | The ring and the graph, and the braille that they're drawn in |
| card.stet, notices.stet, words.stet, inks.stet | The card, messages, wording and colors that pages share |
| main.stet, outbox.stet | The options, the terminal and the exit status, and output that's waiting to be sent |
| cases.tests, players.tests, seats.tests, screens.tests, terminals.tests | The helpers that tests share |
| games.tests | Tests of whole games on a simulated machine |

test/run.stet plays the built game on a real terminal.
