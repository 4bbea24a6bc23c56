# Notes

## Open questions
- **What shape has an accelerando?** The spec doesn't say. Here the tempo changes by the same amount each second, so going from 60 to 120 takes as long as a steady 90. A click track that changes by the same amount each beat would take 4% longer over that passage.
- **Is the electronic part a player?** Here it is if it's written in bars, so a restart point needs its downbeat too. Written as cues in seconds, with no bars, it never stands in the way of one.
- **Within the tolerance of what?** The strictest reading is taken: the point is the earliest of the downbeats, and the rest follow within the tolerance, so no two are further apart than that.

## Rules that must always hold
1. Any written beat, turned into a time and back, is the same bar and beat.
2. A restart point is offered only when every active player has a downbeat within the chosen tolerance.
3. No place where the players meet like that goes unmarked.
4. Slow drawing never makes the score fall behind the clock.
5. Jumping to my bar lands exactly on it, and tells everyone else the bar and beat that they're in at that moment.
6. Every beat stands at the second that its written tempos give it, however long the piece is.
7. If I go to any beat of mine, and later type in the time that the heading showed, I'm told the same bar and beat, whoever is selected. README.md gives the limit, for beats shorter than a millisecond.
8. After I type a time, the heading shows that time, to the millisecond.
9. The table leaves out none of my cues that fall at the next moment, unless it has run out of room.

## Other rules
- A beat is the lower number of the meter, so 6/8 has six, whatever note the tempo counts. That number needn't be a power of two.
- A tempo carries over a change of meter with note lengths unchanged, and after an accel or a rit it stays where that left it.
- An accel that doesn't get faster is refused, and so is a rit that doesn't get slower.
- Times are kept to the microsecond. A part is refused if a beat is too short for that, or if it runs past about 36,000 years. Nothing else limits a score's size but memory: twelve million beats take about 220 MB.
- Two parts can't have the same name. If several files have a title, the last is shown.
- The first mistake in a file is reported with its line, and the exit code is 1. A mistake in a part as a whole is reported at its `part` line.
- The piece ends with its last bar or its last cue. Playback stops there, and space then plays from the top.
- Every jump stops the playback, so that everyone can read their place. Steps to a bar or a restart point count from the playhead, even if the view has been panned away.
- Whether a typed time is a whole number of milliseconds goes by its digits, so `0:03.4280` is and `0:03.4280001` isn't. One that isn't is taken to the nearest microsecond.
- The table counts from the playhead, even when a typed time has put that on a beat later in its millisecond. A downbeat or a cue earlier in that millisecond has then gone by.
- The clock runs on while the help or the prompt is open, and while the program is suspended.
- Beats that are less than two columns long aren't drawn. If the lanes don't all fit, all but the selected one fold to a single row, and then they scroll.
- On a terminal that doesn't answer status requests, the score doesn't scroll during the first two seconds after it's opened, though the clock runs.
