# Score in Many Tempos

A scrolling score, in the terminal, for players who each follow their own changing tempo. It lays every part out in real seconds, tells everyone where they are, and marks the places where their downbeats nearly coincide, which are good places to restart a rehearsal.

Many of its rules are proved. For example, a beat's time leads back to the same beat, and a restart point is offered only where every active player has a downbeat or a final barline within the chosen tolerance. Reading files, drawing the screen and coping with a slow terminal are only tested. [The last section](#whats-proved-and-whats-tested) has the details.

## A first run

In Crossing, a flute speeds up while a cello slows down, against a fixed tape. Build the program, and open that piece:

    stet build -o tmp/tempos
    tmp/tempos examples/crossing.score

It opens at 0:00, with the flute chosen. To see where everyone is at the cello's bar 15, press ↓ to choose the cello, type `g15` and press Enter. A terminal of 80 by 24 then shows this:

```text
Crossing               14 restart points within 50ms  stopped 0:29.403 of 2:00.2
         0:26      0:28      0:30      0:32      0:34      0:36      0:38
        ─┴─────────┴──────▼──┴─────────┴─────────┴─────────┴─────────┴─────────┴
restart                   │            ◆ exact
        ♩=60 accel. to ♩=120 ╌╌╌╌╌╌╌╌╌╌╌╌╌╌╌╌╌╌╌╌╌╌╌╌╌╌╌╌╌╌╌╌╌╌╌╌╌╌╌╌╌╌╌╌╌╌╌╌╌╌
          8              9│            10          11           12          13
Flute   ──┃───•───•──•───┃──•───•──•───┃──•──•──•──┃───•──•──•──┃──•──•──•──┃──•
        er                │            ┊
        ♩=120 rit. to ♩=60 ╌╌╌╌╌╌╌╌╌╌╌╌╌╌╌╌╌╌╌╌╌╌╌╌╌╌╌╌╌╌╌╌╌╌╌╌╌╌╌╌╌╌╌╌╌╌╌╌╌╌╌╌
             14           15           16           17             18
Cello   ──•──┃──•──•──•───┃──•──•──•───┃──•──•───•──┃───•──•───•───┃───•───•───•
                          │            ┊
        ♩=90              │            ┊
         14        15     │  16        17        18        19        20
Tape    ─┃──•──•───┃──•──•───┃──•──•───┃──•──•───┃──•──•───┃──•──•───┃──•──•───┃
                          │         ▲sine sweep
                          │            ┊
                          │            ┊
────────────────────────────────────────────────────────────────────────────────
        bar      beat        tempo          downbeat     cue
Flute   9        1 of 4 +21% ♩=85.1 accel.  10 in 2.596s in 18.6s: fff
Cello   15       1 of 4      ♩=94.9 rit.    15 now       in 26.6s: col legno
Tape    15       3 of 3 +10% ♩=90           16 in 0.596s in 2.1s: sine sweep
space play  ←→ pan  +- zoom  ↑↓ player  g go to  n p restart  ? help  q quit
```

Each player has a **lane**, with their downbeats (┃), beats (•) and cues (▲) under a ruler of seconds. The **table** below says where they are at the **playhead** (▼), and what comes next. Here the flute is 21% of the way through the first beat of its bar 9, so this is an awkward place to start.

Press `n` to go to the next **restart point** (◆), at 0:32, where all three have a downbeat. Press space to play from there, and `q` to quit.

Downbeats count as meeting if they're within the **tolerance**, which starts at 50 ms. You can change it with `[` and `]`, or as you open the piece:

    tmp/tempos examples/crossing.score --tolerance 25ms

| Key | What it does |
|-|-|
| space | play or stop |
| ← → PgUp PgDn | pan. While it plays, this leaves the clock running, and `f` follows the playhead again |
| + - | zoom |
| Home End | go to the start or the end |
| ↑ ↓ | choose a player |
| g | go to that player's bar (`12`) or beat (`12.3`), or to a time (`1:30`) |
| , . | that player's previous or next bar |
| p n | previous or next restart point |
| [ ] | tighter or looser tolerance |
| < > | slower or faster, by five points, from 25% to 150% |
| c | count in for 2, 4 or 8 seconds, or not at all |
| a b | start or end the loop at the playhead |
| x | clear the loop |
| ? q | help, quit |

## Writing a score

A score is a text file that gives each part's bars, tempos and cues. Save this one as bridges.score, and open it with `tmp/tempos bridges.score`. You can also name several files, such as one for each player.

```text
# A line that begins with # is a comment.
title Two Bridges

part Flute
  starts 0:04.5
  bars 1-16     4/4
  bars 17-18    4/4 rest
  bars 19-30    6/8
  tempo 1       60
  accel 5-12    to 120
  tempo 19      3/8=72
  rit 25.4-30   to 3/8=40
  cue 9.3       flutter

part Electronics
  cue 0:00      drone
  cue 1:10      bells
```

- `12` is a bar, and `12.3` is its third beat. A range includes both its ends, so the accel above reaches 120 as bar 12 ends.
- Bars come before the lines that name them. Tempo marks go in playing order, and the first is at the part's first bar.
- A plain tempo counts quarter notes, and `3/8=72` counts dotted quarters.
- A time such as `1:10` counts from the start of the piece. `starts` is when the part's first bar begins, and is 0:00 if it's left out.
- A part may have only cues, as Electronics does. It then never stands in the way of a restart point. An electronic part that's written in bars is a player like any other.

### Bar numbers

Give the bars the numbers that are printed in the part. Here the flute opens with a pickup, and has cut bars 5 to 16. The cello plays two pages in the other order.

```text
part Flute
  bars 0      1/4
  bars 1-4    4/4
  bars 17-20  4/4
  tempo 0     60
  accel 4-17  to 100

part Cello
  starts 0:01
  bars 65-68  4/4
  bars 57-60  4/4
  tempo 65    60
  tempo 57    120
```

- A part's bars are played in the order of its lines, each straight after the last. Within a line the numbers go up by one, and those that are skipped between lines take no time.
- An accel or a rit takes in all that's played from its first bar or beat to its last, so the one above lasts two bars. `,` and `.` go in playing order too.
- A number may be from 0 to 9,223,372,036,854,775,807. A part can use each only once, so bars that are played again need numbers of their own.

## Rehearsing a passage

To work on the cello's bars 15 and 16, open Crossing again and follow these steps:

1. Choose Cello with ↓. Type `g15` and Enter, and press `a` to start the loop there.
2. Type `g17` and Enter, and press `b` to end it.
3. Press `<` five times for 75%, and `c` twice for a count of four seconds.
4. Press space. Everyone is counted in, and the passage goes round, with the count each time, until you press space again. Press `>` as it gets easier, and `x` to play on past its end.

As the count begins, the table reads:

```text
──────────────────────────────────── speed 75%  count 4s  loop 0:29.403-0:34.745
        bar      beat        tempo          downbeat     cue
Flute   9.2      count 7     ♩=64.6 accel.  10 in 6.596s
Cello   15.1     count 7     ♩=71.2 rit.    15 in 4.000s
Tape    16.1     count 7     ♩=67.5         16 in 4.596s in 6.1s: sine sweep
```

The line above the table shows the speed, the count and the loop, if you've changed them.

At a **speed** of 50%, a second of the score takes two on the clock. A change acts at once, even while it plays or counts. The table gives tempos as played, and the lanes as written. All times, waits and tolerances stay in the score's seconds, and so does the count's length.

With a **count-in**, the playhead waits that long whenever playback starts, and the heading says `counting`. Your *entry* is your first played beat that begins at that place or after it. You're counted in if it's no more than the count's length later, and before the end of any loop. Until then your row gives the entry, its tempo and the beats that are left, and flashes for the first third of each. They're as long as your entry beat, and laid back from it, so a later entry is still being counted after the playhead has set off. Any stop or jump ends every count, and a change of length applies from the next.

The **loop** is shown on the ruler as `[` and `]`. Both `a` and `b` stop the playback. An end that you haven't set is the piece's own, and a mark on or beyond the other end puts that one back to the piece's own. `a` at the piece's end and `b` at 0:00 leave the loop as it was. Jumps go anywhere and keep the loop. Space plays on from the playhead if that's in the loop, and otherwise from its start. After `x`, playback and any count carry on, with the same players counted.

## The fine points

### Restart points

A restart point (◆) is a downbeat that someone plays, at which every active player has a downbeat too, or has one no more than the tolerance later. At least two players have to play those bars. A player isn't active before their first bar, after their last, or in a bar of rest. The mark says how far apart the downbeats are. A final barline counts here as the downbeat of a bar of rest, so a player who is just finishing doesn't spoil a point, and does count in its mark.

If a point's downbeats aren't exactly together, a count from the later player's bar brings the earlier player in on their next beat, since their downbeat has just gone. `n` and `p` go to the point itself, so use those to count everyone in on a downbeat.

### The table and the lanes

The **table** takes up to half the screen, and scrolls with the chosen player if that's too little. The line above it then says how many players are hidden each way, as `↑ 2 more` and `↓ 2 more`.

A **name**, in the lanes and the table, may take a sixth of the screen's width, or 14 columns if that's more. A longer one loses its middle, and keeps as much of its end as fits in five columns, as in `Bass Cla…net 2`. Names that differ only in the middle may still look alike.

A cue or a downbeat is **now** if it's anywhere in the millisecond that the heading shows, on either side of the playhead. Of several downbeats of one player there, the last is named. While the heading says `counting`, nothing is `now` yet: those count as being at the playhead, and every wait includes what's left of the playhead's own, whether or not you're counted in.

The table's **cue** column gives all of a player's cues that are now, or else all those at the next moment that has any. They're in order of time, and then as written, and are cut short if they don't fit. The column has all the room that the others don't need for this score. Those stay put while it plays, counts or jumps.

While it plays or counts in a loop, the cue column leaves out cues at or after the loop's end, unless they're in the heading's millisecond. If you have none left before the end, it gives those that you'd be given at the loop's start. Their wait includes the rest of this turn, and the next count at the length that's chosen now. If you have none in the loop, it's empty. When stopped it ignores the loop, as the downbeat column always does.

A cue is `now` for only a millisecond, so you'll seldom see that while it plays. In a lane, a cue that scrolls off the left doesn't show that it's cut, so `non vib.` can read as `vib.`.

A short bar, the first bar after a cut, or a new meter can go unlabelled in its lane until you zoom in.

### Going to a time

A typed time that's a whole number of milliseconds stands for every moment that the heading shows that way. If anyone's beat begins at one of them, even a beat of rest, the playhead stops exactly on it, or on the last if there are several. Otherwise, and for a finer time such as `0:03.4283`, it stops at the time typed. So you can note the time of a beat, and type it in later to come back.

The limit is that two beats of one player that begin in the same millisecond can't be told apart by their time: it leads to the later one. Likewise, if a player's last beat is over within the millisecond that it begins in, someone else's beat can carry the playhead past it. Go to such a beat by its bar and beat.

### Limits of a score file

- Tempos are kept to about 16 digits. So once a part has played for some decades, a beat can be a microsecond or more from its exact time, and several after a thousand years. How many marks it has, and how late it starts, make no difference.
- A score may have 20,000,000 beats, counting rests, over all its parts and files. The line that takes it past that is reported as a mistake. That many take about 360 MB in 4/4, and about 1 GB in bars of one beat.
- `starts` does nothing in a part with no bars, so it doesn't delay that part's cues.
- A no-break space, which pasted text may have, isn't read as a space. A line ends with LF or CR LF, and CR alone doesn't end one.

### Option-Left

Some terminals, as on a Mac, send Option-Left as Esc and then `b`. It can then act as `b`, which stops the playback and ends the loop at the playhead.

### On a slow or unreliable connection

So that frames don't pile up on their way, the viewer asks the terminal for a status reply after each.

A **lost reply** can't always be told from a late one. A terminal that owes replies is asked again every few seconds, and once it has owed some for five seconds on end, the score waits for it to catch up. If it answers and then stays silent for two seconds with nothing more asked of it, whatever it still owes is taken as lost. One that has been slow is given twice its longest silence instead, up to seven seconds. The screen can stand still meanwhile. If later requests are answered promptly, all is back to normal within fifteen seconds of the last loss.

The limit is that a reply which is merely later than that is taken as lost too. A slow terminal can then be that many more frames behind until playback stops, and if you quit first, the reply is typed into your shell.

A **reply in pieces** is never read as keys, if they're up to a second apart. Esc can't be told from a reply's first byte, so while a reply is owed, Esc acts when anything else follows it, or after 1.25 s. At other times it acts at once. The limit is that pieces which are further apart than that are read as keys, and so is a piece of just one byte if the reply was no longer expected. And if you type Esc, `[`, `0` and `n` yourself, they can be taken for a reply.

## What's proved, and what's tested

What's proved holds for every score that loads. What's only tested has been tried on examples, many of them generated. Each heading below is a rule that a player relies on, and under it is how much of that rule is proved.

### My bars and beats keep their names

These are proved:
- Every written beat has a time, which converts back to the same printed bar and beat. At any other moment of a part, the beat that's found for it has begun and isn't over.
- A part's bars have the numbers that they're given, in that order, and no two have the same. Each number leads to its own bar.

It's only tested that changing just the bars' numbers moves no beat, cue or restart point. Generated scores are compared with the same ones numbered from 1. It's also only tested that a bar number which the part doesn't have is refused in a file, and moves nothing at the prompt.

### Every beat stands at the second that its tempos give it

These are proved:
- A tempo, an accel, a rit or a cue that names one of the part's bars or beats is placed there. Each change of meter or tempo takes over just where the one before has got to.
- Every bar has its written meter, and every beat ends at the time that's worked out from the tempo mark in force, counting from the part's start. The next beat begins there. Cues are timed in the same way.
- The tempo marks are in order of time, and whoever is in a beat has one in force.
- Each step of that working is right to about 14 digits: how far into the music a beat is, the speed that a metronome mark means, how long an accel or a rit lasts, and when a steady or evenly changing tempo gets to a place. Adding those up is as exact late in a piece as at its start, and the total is rounded to within 0.502 µs.
- The piece ends just as its last beat does, or on its last cue if that comes later.

The bounds on that working cover tempos from ♩=0.24 to ♩=240,000, in a stretch of up to 3,000 years, and a meter's lower number up to 500 million. They're proved a step at a time. No claim adds them up into one bound for a whole part.

That every beat ends later than it begins is checked as each score is loaded.

It's only tested that the steps from tempos to seconds together put each beat on its nearest microsecond. Generated parts, with changing meters and tempos, are compared with a model that plays them through, and a part with 700,000 tempo marks has to keep exactly in step with one that has a single mark.

### A jump lands on my beat, and tells everyone where they are

These are proved:
- A jump to a bar or a beat that the part has stops exactly on it. A step to the next or the previous bar stops exactly on the selected player's nearest downbeat that way, and moves nothing if there's none.
- Unless a player is being counted in, their row of the table is given the bar and beat that they're in, and how much of that beat has gone by. Outside their bars, the row says "waiting" or "finished".
- A jump to a whole millisecond stops within it, either at its start or exactly on someone's beat. Every player whose beat begins in that millisecond, and lasts to its end, is then in that beat, whoever is selected.

Reading what's typed at the prompt is only tested, and so is that the time in the heading, typed back in, is read as that same millisecond.

### At a restart point, every active player has a downbeat

These are proved:
- The restart points on offer are exactly those described above, for the tolerance that's chosen now. They're kept in order, each once. Nobody who plays between a point and the end of its tolerance lacks a downbeat or a final barline there.
- A restart point's spread, the time beside its ◆, is worked out as exactly how long the last of its players waits for a downbeat: the first that they play, or the barline at which they stop.
- Adding a bar of rest to the end of a part changes no restart point, and no spread.
- A step to the next or the previous restart point stops on the nearest one that way, and moves nothing if there's none.

It's only tested that adding a bar of rest moves none of the part's other bars.

### Only my keys and the clock move the playhead

These are proved:
- Between two readings of the clock, playback moves on by exactly the time that has passed, at the chosen speed. It first waits out the count, and then goes round the loop, with the count each time, or else stops where the piece ends. Panning while it plays or counts doesn't disturb it, and nor does choosing a player or a tolerance.
- Space stops exactly where the playhead is, and plays on from exactly there. From outside the loop it plays from the loop's start, and with no loop, from 0:00 if the piece is over.
- Changing the speed or the count's length, or clearing the loop, moves neither the playhead nor a count that's under way, by even a fraction of a microsecond. So no number of keys or turns of the loop adds up to a drift.
- Marking an end of the loop stops the playback, and puts that end exactly at the playhead, unless that would leave nothing to play.

What marking one end of the loop does to the other is only tested. So is all that has to do with the terminal:
- Each frame reads the clock afresh, and is seen no more than four frames late on a terminal that takes up to five seconds over each, whatever keys are pressed. The second needs a terminal that answers status requests, as nearly all do. One that stalls is still sent a frame every few seconds, and catches up once it has drawn those. Both are within the limit above for late replies.
- A loss of replies leaves no trace after fifteen seconds. Generated losses are compared with the same rehearsal without them.
- A reply in pieces has no effect, and Esc still does. Generated splits are compared with the same rehearsal in which the reply is whole.

### My count runs out at my entry

These are proved:
- The players who are counted in are exactly those described above, each for their entry. A player's row names that beat, with a count of at least 1, until the wait is over and the playhead has reached it, and no longer. The count is 1 for just the last beat.
- Stopping with space, or jumping to a bar, a beat or a restart point, ends the count, and keeps the speed, the count's length and the loop.

A count's numbers above 1, and when it flashes, are only tested. Generated rehearsals are compared with a model that plays them through a millisecond at a time. It's also only tested that going to a typed time keeps the speed, the count's length and the loop.

### I'm told my next cues and downbeat, and how long I have

These are proved:
- A part keeps every cue that it's given, in order of time, and the playhead can reach them all. Unless it's playing or counting in a loop, the cues that are picked for the table are all those in the playhead's millisecond, or else all those of the next moment that has any, and no others. They're in order of time, and then as they were given.
- While it plays or counts, the wait that's worked out for a player's cues is true: if no key is pressed, then once that much of the score's time has gone by, the playhead is in their millisecond and isn't waiting. That holds round a loop and through its next count, for any wait of up to 20,000 years on the clock. Whoever has a cue in the loop has one picked.
- The downbeat that's picked for the table is the player's last in the playhead's millisecond, or else their next, if they have one.

It's only tested that a part is given all its cues in their written order, and that a cue such as `cue 1:10` is given that time. It's also only tested that in a loop, the cues that are picked are the first to be played, and that their wait is for the first time they are. The model of a rehearsal checks that, and the waits for downbeats.

### A score loads, or I'm told why not

It's proved that no file takes a score past 20,000,000 beats.

Reading files is only tested. That includes that a score isn't refused without cause, and that too many beats are refused at the right line, before they're laid out.

### The keys and the screen do as described

This is only tested. For the keys, that means which key calls which command, how far a pan goes, and which player, tolerance, speed or count a step chooses.

For the screen, it means everything that's drawn, and that the heading, the playhead and the table are all given the playback's time. That includes the lanes' bar numbers, the barlines that a folded lane keeps, the restart points' labels, the table's tempo and downbeat columns, what it calls "now", and how it joins its cues and cuts them short. It also includes the line above the table, the loop's ends on the ruler, how names are shortened, and the columns' widths.
