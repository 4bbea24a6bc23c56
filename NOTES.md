# Notes

## Open questions
None.

## Rules that must always hold
1. Any written beat, turned into a time and back, is the same bar and beat.
2. Every beat stands at the second that its written tempos give it. README.md gives the limit, for parts that play for decades.
3. A restart point is offered wherever two or more players meet and every active player has a downbeat within the chosen tolerance, and nowhere else. A final barline counts as the downbeat of a bar of rest, so adding such a bar to the end of a part changes no point and no mark.
4. Only my keys and the clock move the playhead. It's within a millisecond of where they put it, however slow the drawing, and however many times we go round or change speed. README.md gives the limit, for a reply from the terminal that comes in pieces.
5. Jumping to my bar lands exactly on it, and tells everyone else the bar and beat that they're in at that moment.
6. After I type a time, the heading shows that time, to the millisecond. If it's the time that the heading showed for a beat of mine, I'm told that bar and beat, whoever is selected. README.md gives the limit, for beats shorter than a millisecond.
7. Changing only the numbers of a part's bars, and the lines that name them, moves no beat, cue or restart point.
8. My count runs out exactly as the playhead reaches the written beat that it names, at any speed.
9. The table leaves out no cue of mine in the millisecond that the heading shows, unless it has run out of room. If I have none there, the same goes for those at the next moment that has any, which is the next that's played while it goes round a loop.
10. While it plays or counts, a cue's wait is how long, in the score's seconds, until playback reaches it, if I press nothing.
11. Every player is either in the table or counted as hidden.
12. A folded lane shows every barline that it would show unfolded, even the final one, and leaves out a number or a meter that would cover one. The exception is a number whose own bar, and each bar that begins under it, is less than two columns long.
13. No score of more than 20,000,000 beats is laid out. Refusing a line takes no more time or memory for a larger number on it.

## Other rules
- A beat is the lower number of the meter, so 6/8 has six, whatever note the tempo counts. That number needn't be a power of two.
- A line that repeats one of the part's bar numbers is refused, as in `the part already has a bar 3`, with the lowest that it repeats.
- Digits that are past the limit of a bar's number aren't read as a bar. A `bars` line is told the limit, unless it plainly has too many beats as well. Any other line, and the prompt, say what they expected.
- An accel or a rit changes the tempo by the same amount each second, so going from 60 to 120 takes as long as a steady 90.
- A restart point's mark rounds its spread up to a millisecond.
- A tempo carries over a change of meter with note lengths unchanged, and after an accel or a rit it stays where that left it.
- Tempos are shown to one decimal place, so 60.04 reads as 60, though it's played as written.
- An accel that doesn't get faster is refused, and so is a rit that doesn't get slower, whichever note values they count.
- Times are kept to the microsecond, and a beat that falls halfway between two goes to the later. A part is refused if a beat is too short for that, or if it runs past about 36,000 years.
- Two parts can't have the same name. If several files have a title, the last is shown.
- The first mistake in a file is reported with its line, and the exit code is 1. A mistake in a part as a whole is found where the part ends, and reported at its `part` line.
- Every jump stops the playback, so that everyone can read their place. Steps to a bar or a restart point count from the playhead, even if the view has been panned away.
- Whether a typed time is a whole number of milliseconds goes by its digits, so `0:03.4280` is and `0:03.4280001` isn't. One that isn't is taken to the nearest microsecond.
- The clock runs on while the help or the prompt is open, and while the program is suspended.
- The table's columns before the cues are as wide as their widest cell at any moment of the piece, for any player, even a hidden one. They never give up room that they need. That goes by the speed and the count that are chosen now, and a count that's under way keeps its room. For a count they allow for the highest bar number, the longest meter, the shortest beat, and the whole count before the longest wait, even if those never come together.
- While I'm counted in, my tempo is the one at which my entry begins, as played, with its `accel.` or `rit.`.
- A wait is rounded to the nearest digit that's shown, so the last moment of a count can read `in 0.0s`.
- A count's beats are as long as the entry beat is between its two rounded times. If that rounding alone could leave a sliver of one more beat at the start, it isn't counted: four seconds at ♩=90 always open with `count 6`.
- `a` at 0:00, or `b` at the piece's end, sets a loop even if that's the whole piece.
- A cue in the millisecond in which the loop starts counts as being at its start, even if it's just before that.
- If both ends of the loop are in one column, the ruler shows `[`.
- A view that has been panned away stays there as the loop goes round, and at `<`, `>`, `c` and `x`.
- If the speed, the count and the loop don't fit on the line above the table, they're cut short at the right.
- In a name that's too wide, a tab counts as one space.
- Where a lane has no room to number every bar, it numbers those whose printed numbers are round. A pickup's 0 gives way to the next bar if it's less than two columns long.
- Beats that are less than two columns long aren't drawn. If the lanes don't all fit, all but the selected one fold to a single row, and then they scroll.
- On a terminal that doesn't answer status requests, the screen may stand still for the first two seconds after it's opened, though the keys work and the clock runs. Until it has answered once, it's only asked after frames, and what it owes is taken as lost after seven seconds without one. Esc only waits for its replies in those first two seconds.
- Keys act at once, even while a slow terminal is behind. Quitting and Ctrl-Z wait for it to catch up, unless it goes ten seconds without answering or its replies are taken as lost, and what's typed meanwhile is dropped.
