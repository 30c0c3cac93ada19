# Gain One Clap

Clap slightly faster than a partner who keeps trying to fall in with you, until you have lapped them
by exactly one beat. It's a full-screen terminal game, best at 80 by 24 or larger, in a font that
has braille characters.

    stet build
    tmp/main

## How to play
Press Enter, and your partner starts clapping. The terminal's bell is their clap. A hand goes around
the ring once in each of their beats, and your clap lands wherever the hand is.

1. Join in with Space as the hand passes the top, and clap together four times.
2. Clap a little faster, so that your marker creeps counterclockwise. Inside the pink arc, your claps
   tug your partner after you.
3. In each yellow stretch, hold the gap for four claps in a row.
4. Close the ring, and clap together again, one clap up.

You then get a graph of your drift, and the next of six partners. One leans a little, one is eager,
one only chases, one only drags, one answers a beat late, and one answers twice.

| Key | What it does |
|-|-|
| Space | Clap |
| Esc | Stop the piece |
| Enter | Play with the partner on offer |
| Left, Right | Choose another partner |
| r | Play with the last partner again |
| m | Turn the bell off or on |
| q | Quit |

## On a slow terminal
A terminal that's slow to take output, or stops taking it, doesn't change when your claps count. Two
limits remain.
- A piece writes about 35 KB a second at 80 by 24, and more on a larger screen. A terminal that takes
  less skips frames, and shows the ring and rings the bell late, by whatever it has buffered. Your
  partner doesn't wait for it.
- A clap is timed when the program reads it. That can be a few milliseconds late, while a frame is
  worked out. A busy machine, or a link that holds up your keys, makes it later still.

## What's proved
These hold for any claps at any times, given the times that the screen passes to the rules. The
proofs stop there, and say nothing of the clock, the keys or what's drawn.
- A piece is played with the habits and holding points of the partner that it was started with. Each
  clap and frame that the screen passes on reaches it, with its time.
- No beat of the partner's differs from its own pulse by more than its pull.
- The partner is off its pulse only if you've already made a clap within its reach, during this beat
  or at most one long beat before it. It never moves away from your clap, or claps before the clap
  that it's answering.
- When the partner hears a close clap that it heeds, it goes half way to it, as far as its pull
  allows, in the beats that its manner says. It hears each of your claps, just once.
- A piece ends in a lap exactly when you've made one more clap than the partner, your latest claps
  are within 50 ms of each other, and you've passed every holding point in order. The counts start
  from a pair of claps that are at most half a beat apart.
- A holding point is passed only by a full run of claps in its stretch, after the one before it was
  passed. Every clap in the current stretch counts.
- A piece is lost exactly when you're three claps behind or four ahead.
- A piece comes out the same however often it's brought up to date for a frame.
- When you leave a piece that you've joined, its results have all of your claps, and it isn't
  stopped with one of the partner's still due. The partner on offer then has a different pull, and a
  different manner or reach.
- If your latest clap is in the yellow stretch but a whole number of beats out, the advice that's
  chosen is to add a clap if you're behind, and to leave one out if you're ahead.
- A clap doesn't dismiss the results. What each key does is only tested.

## What's only tested
- That each card gives the numbers that its partner plays by, that each partner does what its
  description says, and that a player with ordinary timing can lap all six.
- That the ring's stretches, hand, marker and pink arc are where the rules put them. The edges of
  the finishing stretch can be a few milliseconds out.
- That every ending leads to a graph, and what that shows. The pause before it, the rest of the
  advice, the stars and the bell.
- The timing of keys, and that a slow or stalled terminal doesn't change it. That's tested to the
  millisecond on a simulated terminal, and coarsely on a real one.
- That Ctrl-Z pauses a piece, on a simulated terminal.

That time never runs backward in a piece is checked on every call.

## The code
The rules are in src/partner.stet, src/holds.stet and src/piece.stet, which know nothing of the
screen, and src/frames.stet proves that frames don't affect them. The six partners are a table in
src/cast.stet. src/view.stet has the screens and the keys, and src/outbox.stet keeps a slow terminal
from holding those up.
