# Notes

## Open questions about the spec
- **When are the claps counted?** Whoever claps first is one ahead for a moment in every beat. So
  the counts are compared for a lap only when the two have just clapped together, within 50 ms.
- **What does the pull limit?** It's taken as the most that any one of the partner's beats can differ
  from its own pulse, however many claps it hears in that beat.
- **Can a piece be lost?** The spec doesn't say. Here a piece also ends when the counts are far
  apart, so that someone who stops clapping still gets a graph.

## Rules that must always hold
1. My partner only answers claps that I've already made. If I haven't clapped near it lately, it
   keeps its own pulse exactly.
2. My partner never changes a beat by more than the pull on its card, whatever I do.
3. I only get a lap when I've made exactly one more clap than my partner, and we clap together.
4. I only get a lap when I've held every holding point, in order, for all of its claps.
5. When I've earned a holding point or a lap, I get it.
6. Only the times of my claps decide a piece. A slow screen doesn't change the result. The limit
   is that a clap is timed when the program reads it: it can wait the few milliseconds that a frame
   takes to work out, and a delay on the way in, as over a slow link, makes it that much later.
7. Every piece ends with a graph of my drift and offers a partner with different habits, and the
   claps that I'm still making don't wipe it away. The graph needs a screen of 40 by 16 or 80 by 12.
   On a smaller one, it appears when I enlarge the window.

## Other rules that a player would notice
- The partner claps alone until the player joins in. The player's first clap is paired with the
  partner's nearest, and both counts start there.
- A partner that heeds a clap moves half way toward it, as far as its pull allows.
- A clap's gap is measured in the partner's beat as that clap leaves it. The hand shows where a clap
  would land, so it skips a little at the edge of the pink arc.
- A clap outside the current stretch starts that hold again. A hold that's been passed stays passed,
  and one that's been overshot has to be gone back for.
- The gap doesn't wrap around. After a dropped or an extra clap, the marker is in the same place,
  but nothing counts until the clap is made up. A player is told that they've dropped one when
  they're over half a beat behind the last hold, or over three quarters short of the next stretch.
- A piece is lost when the player is three claps behind or four ahead. There's no time limit.
- A piece stays on the screen for 1.5 s after it ends. Esc before the first clap goes back to the
  welcome, with no graph.
- The next partner is offered whether the piece was won or lost, and the first follows the last.
- A lurch is a change of more than 0.15 beat in the gap from one clap to the next. A lap earns three
  stars with none, two with one or two, and otherwise one. Lurches never cost the lap.
- While the terminal is behind, frames are skipped, and the partner's claps in that time ring as one.
- Quitting waits for the terminal to take the last output. If it never does, q and Ctrl-C wait
  forever, and SIGTERM takes about 12 s.
- Alt and a key is read as Esc and then that key, so it stops a piece.
- Ctrl-Z pauses a piece. Nothing is saved between runs.
