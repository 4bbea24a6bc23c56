# Reviews

## 2027-01-08, at 0f9c624

Two bugs. Neither is in the times of beats, the restart points or the table.

### Bugs

**1. Playback stops and jumps with no key pressed, if a reply from the terminal arrives in two pieces.**
- Input: open examples/crossing.score on a pseudo-terminal that answers each `ESC [ 5 n` with `ESC [ 0 n`, and press space. A second later, send one of those replies as `ESC [`, and then `0 n` after 60 ms. A slow or lossy link could do that, though I only saw it by splitting the reply myself.
- Right: it plays on, and 0.4 s later reads about `playing 0:01.45`. Rule 14 has the playhead where the clock and my keys put it. The program asks for these replies itself, about 30 times a second.
- Seen: `stopped 0:04.000`, the next restart point, as if `n` had been pressed. It happened at every gap that I tried from 60 ms to 1 s, and also with the split just after `ESC`. It didn't at 40 ms or less, or with the split just before `n`.

**2. In a folded lane, a bar's number covers the next barline, so two bars look like one.**
- Input: four parts A to D, each with `bars 112 1/4`, `bars 113-120 4/4` and `tempo 112 100`, opened at 80 by 24.
- Right: the folded lanes have the same barlines as A's, since it's the same music. Bar 113's downbeat is even marked as a restart point. Commit 05cb00b mended the same harm where a meter did the covering.
- Seen: B, C and D have lost that downbeat, and seem to open with a long bar 112.
  ```text
  A   ┃──┃──•──•──•──┃──•──•──•──┃
  B   ┃112──•──•──•──┃114──•──•──┃
  ```
- So it is with `bars 60 1/8` before `bars 61-69 4/4`. Nor does it take a pickup: with `bars 101-140 4/4`, `tempo 101 144` and one press of `-`, the barlines of 103, 105, 109, 111 and 115 are gone.
  ```text
  A   ┃──┃──┃───┃──┃──┃───┃──┃──┃───┃──┃──┃───┃──┃──┃───┃
  B   ┃──┃102───┃104──┃106┃──┃108───┃110──┃112┃──┃114───┃
  ```

### For the owner to decide

Each of these is as a ticket, README.md or NOTES.md has it, or is left open there. I tried them all.
- **Should a player whose downbeat has only just gone be counted in on it?** A has `bars 1-9 4/4` at 70, and B the same at 60 with `starts 0:03.428`. They meet at `0:03.428`, marked `1ms`. Type that time in, and press `c` and space. A is counted in for `2.1`, but B for `1.2`, a second later, while B's row also says `1 now`. Going to the later player's bar at a point marked `20ms` likewise costs the other their downbeat.
- **Should a cue say `now` all through a count-in?** With `cue 3 go`, go to bar 3 and start with a count of 8 s. The row reads `count 8` beside `now: go`. Someone who fires the electronics by that would be 8 s early.
- **Is the start of a pickup a downbeat?** If A opens with `bars 0 1/4` and B with a full bar, 0:00 is an `exact` restart point, though A is on an upbeat.
- **May a part use a number twice?** A second `bars 1-8 4/4` is clearly refused, so a repeat or a second movement still has to be renumbered. This is NOTES.md's open question.
- **Should the first bar after a cut always be numbered?** With bars 1-5, 17-19 and 41-49 in 2/4 at 160, the lane opens with `1 2 3 4 5 18 42 44`. Nothing shows whether the bar after 5 is 6 or 17.
- **Should two shortened names always differ?** At 80 columns, `Bass Clarinet 1 in Bb` and `Bass Clarinet 2 in Bb` both read `Bass Cla…in Bb`. That limit was accepted, but these are ordinary names.
- **Should a cue that's scrolling off the left show that it's cut?** `non vib.` reads `vib.` there.
- **Should a terminal that never answers status requests get a warning?** On one that took 2,000 bytes a second, zoomed in twice, the screen was 5.2 s behind the clock after 25 s. One that answered was 1.2 s behind. Space stopped at the right time on both.

### What I tried, and found right

All of it was with the built program, on a pseudo-terminal.
- 120 generated scores with short bars, cuts, pages out of order, numbers near the largest, rests, odd meters and ramps across cuts. Their 3,000 screens after jumps and steps agreed with a separate 50-digit model on the time, bar, beat, tempo, downbeat, cues and restart points. So did a count-in on each.
- 40 scores numbered from 1, against the build from before printed numbers. All 800 screens had the same text.
- Playing through a freeze, a stalled terminal, Ctrl-Z and `fg`, the help, the prompt, bursts of keys, and sizes from 1 by 1 to 500 by 200. Also a loop with a count at half speed, and a hang-up.
- Odd and pasted text at the prompt. Files with a byte-order mark, CR LF, tabs, escape codes, wide letters, Latin-1, or keywords in a cue. A file that's empty, named twice, or reached through a link or a pipe. One oddity: a file whose lines end in CR alone is read as one line, so it opens as an empty part.
- The largest bar number, and times near the latest. 20,000,000 one-beat bars in four parts open in 6 s, and `]` then takes 4.5 s. 100 parts of 2,000 bars open in 0.1 s. 3,000 parts that enter a second apart take 16 s, and as long again for `]`, but no ensemble is that large.

## 2027-01-08, a second look, at 4d93b17

One new bug. The code is the same as above, so those two still stand.

### Bug

**3. Once one of the terminal's replies has gone missing, the screen freezes in every later count-in, until well after the entry.**
- Input: from bash, open `part A`, `bars 1-40 4/4`, `tempo 1 120` on a pseudo-terminal that answers each `ESC [ 5 n`. Lose one reply in any of these ways, and answer all the later ones promptly:
  - Stall the terminal, so that it neither draws nor answers. Press `.` and Ctrl-Z, let the terminal go on 12 s later, and type `fg`.
  - With replies that take 30 ms, as over ssh, send the program SIGSTOP or SIGTSTP while it plays, and type `fg`. Here and above, the shell gets the reply.
  - Leave one request unanswered while it plays.

  Wait 5 s or more. Then type `g3` and Enter, and press `c` twice and space.
- Right: `count 8` down to `count 1`, half a second each, and then `playing 0:04.000` after 4 s, as it does with no reply lost. The terminal is keeping up, and rules 4 and 13 have the score on the clock and my count running out at my entry. README.md also says that a stalled terminal catches up.
- Seen, after Ctrl-Z: the screen stood at `counting 0:04.000` and `count 8` for 10 s. The next frame was `playing 0:10.042`, in bar 6, so I had no count and missed three bars.
- It doesn't wear off. Starting 20 s after SIGSTOP and `fg`, three counts in a row first showed `playing` 2.4 s, 4.6 s and 6.0 s late. Quitting also took 10 s.
- It didn't happen with Ctrl-Z on a terminal that kept answering, or that stalled for only 5 s.

### For the owner to decide

I tried each of these. None is ruled out by SPEC.md, README.md or NOTES.md.
- **Should Option-← change the loop?** Mac terminals commonly send it as `ESC b`, which acts as `b`. Sent while Crossing played round `0:16.000-0:29.254`, it stopped the playback and left the loop as `0:16.000-0:16.998`, with no way to undo that.
- **Should the table show a cue that's about to come round again?** With `cue 2 pizz`, `cue 3 arco` and bar 2 looped with no count, it counts down to `arco`, which is never reached. `pizz` was in 2 of 581 frames, over ten turns.
- **Should a cue stay in the table long enough to be read?** It's `now` for a millisecond, and frames are 33 ms apart. With `cue 0:03 bell` and `cue 0:03.002 gong`, ten passes never showed `gong` in the table, nor `now: bell`.
- **Should the cue column always have room for a word?** At 80 columns, take Bass Clarinet 1 in 12/8 with an accel from `3/8=90` to `3/8=120`, and a cello whose bar 101 starts at 2:00. The cues read `in 5.3s: …` and `in 124.0s…`, much as in the ticket about the crowded table.
- **Should every narrow bar give up its number, as bar 0 does?** With `bars 60 1/8`, `bars 61-69 4/4` and `tempo 60 160`, the unfolded lane draws one barline for 60 and 61, and reads `60 62 63`. So bar 61 looks like a full bar 60, followed by a cut. The table rightly says 61.
- **Should a change of meter always be shown?** From 4/4 to 3/8 at 120, at the opening zoom, the lane gives neither the new meter nor its beats.
- **Should `starts` be refused in a part with no bars?** With `starts 0:10` and `cue 0:03 bell`, the bell is at 0:03, with no warning. Someone who meant to delay the tape would get every cue 10 s early.
- **Should a no-break space count as a space?** One after `part`, as pasted text may have, gives `a line begins with one of: title, part, …` for a line that looks right.

### What I tried, and found right

All of it was with the built program, on a pseudo-terminal. I didn't check the beats' times again, or what README.md calls proved.
- Three runs of 20 minutes: straight through, with a terminal that never answers, and 200 turns of a loop with a count and uneven replies. The screen was within 50 ms of the clock at the end of each, and memory stayed under 4 MB.
- 200 generated scores with tempos from 0.001 to 20,000, meters such as 999/128, wide and Arabic names, and numbers, times and tolerances near the largest. Each got 120 random keys, with resizes and late replies. None panicked, and each last screen matched a fresh drawing.
- While playing, with replies that take up to 100 ms: 25 rounds of Ctrl-Z and `fg`, `bg`, 250 presses of Esc, and 300 resizes. The next count-in was whole each time.
- Other terminals' codes for Home, End, F1 and modified arrows, focus reports, a paste outside the prompt, and changing player within it.
- Odd values of `--tolerance`, a decimal comma, an en dash, and input or output that isn't a terminal. Each works or is refused, though redirected input gets only `the path or the operation is invalid` as its reason.
