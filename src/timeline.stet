// One part's bars, with the time of every beat. It converts between written beats and time.
//
// Each beat's time is rounded to a microsecond once, as the part is loaded, and both conversions
// look it up in the same table. So no rounding can move a beat on its way there and back.
import ./millisecond { Millisecond }

pub type Count = Int where it >= 1

// A time signature. A bar of 7/8 has seven beats, whose unit is an eighth of a whole note.
pub data Meter { beats: Count, unit: Count }

// A beat of `bars[bar_index]`. Beats count from 1, as players count them. The part's Numbering has
// the number that's printed on the bar.
pub data Position { bar_index: Int, beat: Int }

pub data Bar {
  meter: Meter,
  is_rest: Bool,
  first_beat: Size,  // how many beats the part has before this bar
}

pub type Timeline {
  pub readonly bars: List<Bar>,
  // When each beat begins, and then when the last one ends.
  times: List<Duration>,
}
  claim @times.size >= 1 and @times[0] >= 0s
  // Every beat takes some time.
  claim every j in 0..@times.size {
    every i in 0..j { @times[i] < @times[j] }
  }
  // The bars share out the beats in order, and leave none over.
  claim every i in 0..@bars.size { @bars[i].first_beat == beats_before(@bars, i) }
  claim @times.size == beats_before(@bars, @bars.size) + 1
  claim every j in 0..@bars.size {
    every i in 0..j {
      @bars[i].first_beat + @bars[i].meter.beats <= @bars[j].first_beat
    }
  }
  claim every bar in @bars { bar.first_beat + bar.meter.beats < @times.size }

spec fn beats_before(bars: [Bar], index: Int) -> Int {
  if 0 < index <= bars.size { bars[index - 1].first_beat + bars[index - 1].meter.beats } else { 0 }
}

// A beat would end no later than it begins, so its time couldn't tell it from the next.
pub data BeatTooShort {}

pub fn Timeline.new(start: Duration) -> Timeline {
  require start >= 0s

  Timeline { bars: [], times: [start] }
}

// Adds a bar where the part ends so far. Each of its beats lasts until its time in `beat_ends`.
pub fn Timeline.add_bar(edit self, meter: Meter, is_rest: Bool, beat_ends: [Duration]) {
  require beat_ends.size == meter.beats

  claim @start() == (old self).start()
  claim if succeeds { @beat_count() == (old self).beat_count() + meter.beats }
  claim if succeeds {
    @bars == old @bars + [@bars[@bars.size - 1]]
      and @bars[@bars.size - 1].meter == meter
      and @bars[@bars.size - 1].is_rest == is_rest
  }

  claim if succeeds {
    every index, time in beat_ends {
      @end_of(Position { bar_index: @bars.size - 1, beat: index + 1 }) == time
    }
  }

  claim every position: Position {
    if (old self).is_written(position) { @end_of(position) == (old self).end_of(position) }
  }

  if beat_ends[0] <= @end() or not is_rising(beat_ends) { fail BeatTooShort {} }
  @bars.push(Bar { meter, is_rest, first_beat: @times.size - 1 })
  @times.extend(beat_ends)
}

fn is_rising(times: [Duration]) -> Bool {
  claim result == every j in 0..times.size {
    every i in 0..j { times[i] < times[j] }
  }

  for next in 1..times.size {
    if times[next] <= times[next - 1] { return false }
  }

  true
}

pub fn Timeline.start(self) -> Duration { @times[0] }

pub fn Timeline.end(self) -> Duration { @times[@times.size - 1] }

pub fn Timeline.beat_count(self) -> Size { @times.size - 1 }

pub fn Timeline.shortest_beat(self) -> Duration {
  require not @bars.is_empty()

  var shortest = @end() - @start()
  for next in 1..@times.size { shortest = min(shortest, @times[next] - @times[next - 1]) }
  shortest
}

pub spec fn Timeline.is_over_by(self, time: Duration) -> Bool { @bars.is_empty() or @end() <= time }

// When `bars[index]` begins.
pub fn Timeline.downbeat(self, index: Int) -> Duration {
  require 0 <= index < @bars.size

  @times[@bars[index].first_beat]
}

// When `bars[index]` begins, or at `bars.size`, the time of the final barline.
pub fn Timeline.barline(self, index: Int) -> Duration {
  require 0 <= index <= @bars.size

  if index < @bars.size { @downbeat(index) } else { @end() }
}

// When `bars[index]` ends.
pub fn Timeline.bar_end(self, index: Int) -> Duration {
  require 0 <= index < @bars.size

  @times[@bars[index].first_beat + @bars[index].meter.beats]
}

// The index of the first bar that begins at this time or later, or `bars.size` if none does.
pub fn Timeline.first_bar_from(self, time: Duration) -> Size {
  claim result <= @bars.size
  claim every index in 0..@bars.size { (@downbeat(index) >= time) == (index >= result) }

  @bars.partition_point(bar => @times[bar.first_beat] < time)
}

// The index of the last bar that begins in this time's millisecond, even if it has just begun, or
// else of the next to begin.
pub fn Timeline.bar_now_or_next(self, time: Duration) -> Size? {
  spec shown = time.round_down(1ms)
  claim (result is none) == every index in 0..@bars.size { @downbeat(index) < shown }
  claim if result is some(index) {
    index < @bars.size
      and if @downbeat(index).round_down(1ms) == shown {
        every later in index + 1..@bars.size { @downbeat(later).round_down(1ms) > shown }
      } else {
        @downbeat(index) > time and every earlier in 0..index { @downbeat(earlier) < shown }
      }
  }

  now = Millisecond.containing(time)
  next = @bars.partition_point(bar => @times[bar.first_beat] <= now.last_moment())
  if next > 0 and now.has(@downbeat(next - 1)) { return next - 1 }
  if next < @bars.size { next } else { none }
}

// Whether the player is in one of their bars at this time, and it isn't a rest.
pub fn Timeline.is_playing(self, time: Duration) -> Bool {
  claim result == any index in 0..@bars.size {
    @downbeat(index) <= time < @bar_end(index) and not @bars[index].is_rest
  }

  @position_at(time) is some(position) and not @bars[position.bar_index].is_rest
}

pub fn Timeline.is_written(self, position: Position) -> Bool {
  0 <= position.bar_index < @bars.size
    and 1 <= position.beat <= @bars[position.bar_index].meter.beats
}

// When this beat begins, if the part has it.
pub fn Timeline.time_of(self, position: Position) -> Duration? {
  if not @is_written(position) { return none }
  @times[@bars[position.bar_index].first_beat + position.beat - 1]
}

// When this beat ends, if the part has it.
pub fn Timeline.end_of(self, position: Position) -> Duration? {
  if not @is_written(position) { return none }
  @times[@bars[position.bar_index].first_beat + position.beat]
}

// The beat that's being counted at this time, or none before the part starts or once it has ended.
pub fn Timeline.position_at(self, time: Duration) -> Position? {
  claim (result is not none) == (@start() <= time < @end())

  // Nobody is told a beat that hasn't begun, or one that's over.
  claim if result is some(position) {
    @time_of(position) is some(begins) and @end_of(position) is some(ends) and begins <= time < ends
  }

  if time < @start() or time >= @end() { return none }
  beat = @times.partition_point(begins => begins <= time) - 1
  bar_index = @bars.partition_point(bar => bar.first_beat <= beat) - 1
  Position { bar_index, beat: beat - @bars[bar_index].first_beat + 1 }
}

// Whether a beat begins at exactly this time. Beats of rest count, but the part's end doesn't.
pub spec fn Timeline.has_beat_at(self, time: Duration) -> Bool {
  @position_at(time) is some(position) and @time_of(position) == time
}

// When the last beat begins, out of those that have begun by this time.
pub fn Timeline.last_beat_by(self, time: Duration) -> Duration? {
  claim if result is some(latest) { latest <= time and @has_beat_at(latest) }
  claim every begins: Duration {
    if begins <= time and @has_beat_at(begins) { result is some(latest) and begins <= latest }
  }

  @time_of(try @position_at(min(time, @end() - 1us)))
}

// When this beat begins, if the part has it and it isn't one of rest.
pub spec fn Timeline.played_at(self, position: Position) -> Duration? {
  if @is_written(position) and not @bars[position.bar_index].is_rest {
    @time_of(position)
  } else {
    none
  }
}

// The first beat that's played, out of those that begin from `first` to `last` inclusive.
pub fn Timeline.first_played_between(self, first: Duration, last: Duration) -> Position? {
  claim if result is some(found) { @played_at(found) is some(time) and first <= time <= last }
  claim every position: Position {
    if @played_at(position) is some(time) and first <= time <= last {
      result is some(found) and @played_at(found) is some(earliest) and earliest <= time
    }
  }

  // The bar that's under way may have another beat to come.
  if @position_at(first - 1us) is some(before) and not @bars[before.bar_index].is_rest {
    next = Position { ..before, beat: before.beat + 1 }
    if @time_of(next) is some(time) {
      return if time <= last { next } else { none }
    }
  }

  for index in @first_bar_from(first)..@bars.size {
    if @downbeat(index) > last { return none }
    if not @bars[index].is_rest { return Position { bar_index: index, beat: 1 } }
  }

  none
}

// Every written beat has a time, and that time converts back to the same bar and beat.
pub proof fn beat_survives_round_trip(timeline: Timeline, position: Position) {
  require timeline.is_written(position)
  claim timeline.time_of(position) is some(time) and timeline.position_at(time) == position
}

// The first beat begins as the part starts, and each of the others as the one before it ends.
pub proof fn beats_follow_on(timeline: Timeline, position: Position) {
  require timeline.is_written(position)

  spec index = position.bar_index
  claim timeline.time_of(position)
    == if position.beat > 1 {
      timeline.end_of(Position { bar_index: index, beat: position.beat - 1 })
    } else if index > 0 {
      timeline.end_of(Position { bar_index: index - 1, beat: timeline.bars[index - 1].meter.beats })
    } else {
      timeline.start()
    }
}
