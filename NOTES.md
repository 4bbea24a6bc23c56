# Notes

## Open questions
- **What shape has an accelerando?** The spec doesn't say. Here the tempo changes by the same amount each second, so going from 60 to 120 takes as long as a steady 90. A click track that changes by the same amount each beat would take 4% longer over that passage.
- **Is the electronic part a player?** Here it is if it's written in bars, so a restart point needs its downbeat too. Written as cues in seconds, with no bars, it never stands in the way of one.
- **Within the tolerance of what?** The strictest reading is taken: the point is the earliest of the downbeats, and the rest follow within the tolerance, so no two are further apart than that.

## Rules that must always hold
1. Any written beat, turned into a time and back, is the same bar and beat.
2. A restart point is offered only when every active player has a downbeat within the chosen tolerance.
3. No place where the players meet like that goes unmarked.
4. Slow drawing never makes the score fall behind the clock.
5. Jumping to my bar lands exactly on it, and tells everyone else the bar and beat that they're in at that moment.
6. Every beat stands at the second that its written tempos give it, however long the piece is.
