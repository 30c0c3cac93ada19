# Gain One Clap

Clap slightly faster than a partner who keeps trying to fall in with you, until you have lapped them
by exactly one beat. It's a full-screen terminal game, best at 80 by 24 or larger, in a font that
has braille characters.

    stet build
    tmp/main

## How to play
Press Enter, and your partner starts clapping. The terminal's bell is their clap. A hand goes around
the ring once in each of their beats, and your clap lands wherever the hand is.

1. Join in with Space as the hand passes the top, and clap together four times.
2. Clap a little faster, so that your marker creeps counterclockwise. Inside the pink arc, your claps
   tug your partner after you.
3. In each yellow stretch, hold the gap for four claps in a row.
4. Close the ring, and clap together again, one clap up.

You then get a graph of your drift, and the next of six partners. One leans a little, one is eager,
one only chases, one only drags, one answers a beat late, and one answers twice.

| Key | What it does |
|-|-|
| Space | Clap |
| Esc | Stop the piece |
| Enter | Play with the partner on offer |
| Left, Right | Choose another partner |
| r | Play with the last partner again |
| m | Turn the bell off or on |
| q | Quit |

## On a slow terminal
A terminal that's slow to take output, or stops taking it, doesn't change when your claps count. Two
limits remain.
- A piece writes about 35 KB a second at 80 by 24, and more on a larger screen. A terminal that takes
  less skips frames, and shows the ring and rings the bell late, by whatever it has buffered. Your
  partner doesn't wait for it.
- A clap is timed when the program reads it. That can be a few milliseconds late, while a frame is
  worked out. A busy machine, or a link that holds up your keys, makes it later still.

## What's proved
These hold for any claps at any times, given the times that the screen passes to the rules.
- No beat of the partner's differs from its own pulse by more than its pull.
- The partner is off its pulse only if you've already made a clap within its reach, during this beat
  or at most one long beat before it. It never moves away from your clap, or claps before the clap
  that it's answering.
- A piece ends in a lap exactly when you've made one more clap than the partner, your latest claps
  are within 50 ms of each other, and you've passed every holding point in order. The counts start
  from a pair of claps that are at most half a beat apart.
- A holding point is passed only by a full run of claps in its stretch, after the one before it was
  passed. Every clap in the current stretch counts.

## What's only tested
That the partner does give way, and how each one does. That a player with ordinary timing can lap
all six, and that a slow screen doesn't change how claps at given times are judged. The other ways
that a piece ends, the timing of keys, the ring, the graph, the advice, the stars and the bell.

That time never runs backward in a piece is checked on every call.

## The code
The rules are in src/partner.stet, src/holds.stet and src/piece.stet, which know nothing of the
screen. The six partners are a table in src/cast.stet. src/view.stet has the screens and the keys.
