# Reviews

## 2027-01-08, at 0f9c624

Two bugs. Neither is in the times of beats, the restart points or the table.

### Bugs

**1. Playback stops and jumps with no key pressed, if a reply from the terminal arrives in two pieces.**
- Input: open examples/crossing.score on a pseudo-terminal that answers each `ESC [ 5 n` with `ESC [ 0 n`, and press space. A second later, send one of those replies as `ESC [`, and then `0 n` after 60 ms. A slow or lossy link could do that, though I only saw it by splitting the reply myself.
- Right: it plays on, and 0.4 s later reads about `playing 0:01.45`. Rule 14 has the playhead where the clock and my keys put it. The program asks for these replies itself, about 30 times a second.
- Seen: `stopped 0:04.000`, the next restart point, as if `n` had been pressed. It happened at every gap that I tried from 60 ms to 1 s, and also with the split just after `ESC`. It didn't at 40 ms or less, or with the split just before `n`.

**2. In a folded lane, a bar's number covers the next barline, so two bars look like one.**
- Input: four parts A to D, each with `bars 112 1/4`, `bars 113-120 4/4` and `tempo 112 100`, opened at 80 by 24.
- Right: the folded lanes have the same barlines as A's, since it's the same music. Bar 113's downbeat is even marked as a restart point. Commit 05cb00b mended the same harm where a meter did the covering.
- Seen: B, C and D have lost that downbeat, and seem to open with a long bar 112.
  ```text
  A   ┃──┃──•──•──•──┃──•──•──•──┃
  B   ┃112──•──•──•──┃114──•──•──┃
  ```
- So it is with `bars 60 1/8` before `bars 61-69 4/4`. Nor does it take a pickup: with `bars 101-140 4/4`, `tempo 101 144` and one press of `-`, the barlines of 103, 105, 109, 111 and 115 are gone.
  ```text
  A   ┃──┃──┃───┃──┃──┃───┃──┃──┃───┃──┃──┃───┃──┃──┃───┃
  B   ┃──┃102───┃104──┃106┃──┃108───┃110──┃112┃──┃114───┃
  ```

### For the owner to decide

Each of these is as a ticket, README.md or NOTES.md has it, or is left open there. I tried them all.
- **Should a player whose downbeat has only just gone be counted in on it?** A has `bars 1-9 4/4` at 70, and B the same at 60 with `starts 0:03.428`. They meet at `0:03.428`, marked `1ms`. Type that time in, and press `c` and space. A is counted in for `2.1`, but B for `1.2`, a second later, while B's row also says `1 now`. Going to the later player's bar at a point marked `20ms` likewise costs the other their downbeat.
- **Should a cue say `now` all through a count-in?** With `cue 3 go`, go to bar 3 and start with a count of 8 s. The row reads `count 8` beside `now: go`. Someone who fires the electronics by that would be 8 s early.
- **Is the start of a pickup a downbeat?** If A opens with `bars 0 1/4` and B with a full bar, 0:00 is an `exact` restart point, though A is on an upbeat.
- **May a part use a number twice?** A second `bars 1-8 4/4` is clearly refused, so a repeat or a second movement still has to be renumbered. This is NOTES.md's open question.
- **Should the first bar after a cut always be numbered?** With bars 1-5, 17-19 and 41-49 in 2/4 at 160, the lane opens with `1 2 3 4 5 18 42 44`. Nothing shows whether the bar after 5 is 6 or 17.
- **Should two shortened names always differ?** At 80 columns, `Bass Clarinet 1 in Bb` and `Bass Clarinet 2 in Bb` both read `Bass Cla…in Bb`. That limit was accepted, but these are ordinary names.
- **Should a cue that's scrolling off the left show that it's cut?** `non vib.` reads `vib.` there.
- **Should a terminal that never answers status requests get a warning?** On one that took 2,000 bytes a second, zoomed in twice, the screen was 5.2 s behind the clock after 25 s. One that answered was 1.2 s behind. Space stopped at the right time on both.

### What I tried, and found right

All of it was with the built program, on a pseudo-terminal.
- 120 generated scores with short bars, cuts, pages out of order, numbers near the largest, rests, odd meters and ramps across cuts. Their 3,000 screens after jumps and steps agreed with a separate 50-digit model on the time, bar, beat, tempo, downbeat, cues and restart points. So did a count-in on each.
- 40 scores numbered from 1, against the build from before printed numbers. All 800 screens had the same text.
- Playing through a freeze, a stalled terminal, Ctrl-Z and `fg`, the help, the prompt, bursts of keys, and sizes from 1 by 1 to 500 by 200. Also a loop with a count at half speed, and a hang-up.
- Odd and pasted text at the prompt. Files with a byte-order mark, CR LF, tabs, escape codes, wide letters, Latin-1, or keywords in a cue. A file that's empty, named twice, or reached through a link or a pipe. One oddity: a file whose lines end in CR alone is read as one line, so it opens as an empty part.
- The largest bar number, and times near the latest. 20,000,000 one-beat bars in four parts open in 6 s, and `]` then takes 4.5 s. 100 parts of 2,000 bars open in 0.1 s. 3,000 parts that enter a second apart take 16 s, and as long again for `]`, but no ensemble is that large.
