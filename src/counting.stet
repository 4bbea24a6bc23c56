// Who is counted in, for which beat, and how far their count has got.
import ./playback { Pass }
import ./timeline { Position, Timeline }

// The beat on which a player comes in.
pub data Entry { position: Position, time: Duration, length: Duration } where length > 0s

pub data Countdown { entry: Entry, beats_left: Int, is_lit: Bool }

// The first beat that's played at `place` or after it is this one, which begins at `time`.
spec fn is_entry(timeline: Timeline, place: Duration, position: Position, time: Duration) -> Bool {
  timeline.played_at(position) == time and time >= place and every other: Position {
    if timeline.played_at(other) is some(begins) { not (place <= begins < time) }
  }
}

spec fn is_counted(pass: Pass, time: Duration) -> Bool {
  time - pass.from <= pass.count_in.length and not (pass.loop_end is some(end) and time >= end)
}

// The player's entry, if this pass counts them in.
fn counted_entry(timeline: Timeline, pass: Pass) -> Entry? {
  position = try timeline.first_played_between(pass.from, pass.from + pass.count_in.length)
  time = timeline.time_of(position) else panic("the beat is written")
  ends = timeline.end_of(position) else panic("the beat is written")
  if pass.loop_end is some(loop_end) and time >= loop_end { return none }
  Entry { position, time, length: ends - time }
}

// A beat's length can be rounded down by nearly a microsecond. Laid back from the entry, such beats
// would leave room for a sliver of one more, which the count's first frame would show.
fn without_sliver(whole_count: Duration, beat: Duration) -> Duration {
  require whole_count >= 0s, beat > 0s

  spare = whole_count % beat
  if spare.micros() < whole_count / beat { whole_count - spare } else { whole_count }
}

// The player's count, until the pass reaches their entry.
pub fn countdown(timeline: Timeline, pass: Pass) -> Countdown? {
  // Nobody is counted in for the wrong beat, or for one that the pass has reached.
  claim if result is some(count) {
    is_entry(timeline, pass.from, count.entry.position, count.entry.time)
      and timeline.end_of(count.entry.position) == count.entry.time + count.entry.length
      and is_counted(pass, count.entry.time)
      and (pass.is_waiting() or pass.playhead() < count.entry.time)
  }

  // A count doesn't run out until the playhead has set off and reached the entry.
  claim every position: Position {
    if timeline.time_of(position) is some(time)
        and is_entry(timeline, pass.from, position, time)
        and is_counted(pass, time)
        and (pass.is_waiting() or pass.playhead() < time) {
      result?.entry.time == time
    }
  }

  // It's never down to 0, and throughout the last beat it says 1.
  claim if result is some(count) {
    count.beats_left >= 1
      and (count.beats_left == 1)
        == (count.entry.time.micros() - pass.reached.micros() <= count.entry.length.micros())
  }

  entry = try counted_entry(timeline, pass)
  if pass.reached >= entry.time { return none }

  whole_count = entry.time - pass.from + pass.count_in.length
  left = min(entry.time - pass.reached, without_sliver(whole_count, entry.length)).micros()
  beat = entry.length.micros()
  beats_left = left.ceil_div(beat)
  Countdown { entry, beats_left, is_lit: (beats_left * beat - left) * 3 < beat }
}
