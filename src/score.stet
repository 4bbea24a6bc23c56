// A loaded piece, in which everything has its place on one axis of time.
import ./millisecond { Millisecond }
import ./notation { BarOrBeat }
import ./numbering { Numbering }
import ./tempo { Stretch }
import ./timeline { Position, Timeline }

pub data Cue { time: Duration, text: Text }

pub data TempoMark { time: Duration, stretch: Stretch }

// A part with no bars has only cues.
pub type Part {
  pub readonly name: Text,
  pub readonly timeline: Timeline,
  pub readonly numbering: Numbering,
  pub readonly marks: List<TempoMark>,
  pub readonly cues: List<Cue>,
}
  claim @cues.sorted((a, b) => a.time < b.time)
  claim marks_fit(@marks, @timeline)
  claim @numbering.bar_count() == @timeline.bars.size

// They're in order of time, and if there are bars, the first mark is at the start of them.
spec fn marks_fit(marks: [TempoMark], timeline: Timeline) -> Bool {
  marks.sorted((a, b) => a.time < b.time)
    and (timeline.bars.is_empty() or (marks.size > 0 and marks[0].time == timeline.start()))
}

// The cues come in their written order.
pub fn Part.new(
  name: Str,
  take timeline: Timeline,
  take numbering: Numbering,
  take marks: List<TempoMark>,
  cues: [Cue],
) -> Part {
  proved require marks_fit(marks, timeline), numbering.bar_count() == timeline.bars.size

  claim identical(result.timeline, timeline) and identical(result.marks, marks)
  claim identical(result.numbering, numbering)

  // No cue is lost, and those that share a moment keep their order.
  claim keeps_ties(result.cues, cues, (a, b) => a.time < b.time)

  Part { name, timeline, numbering, marks, cues: cues.sorted_by(cue => cue.time) }
}

// A beat that's named by its printed number has a time, at which the player is told that name.
pub proof fn printed_beat_survives_round_trip(part: Part, position: Position, written: BarOrBeat) {
  require part.timeline.is_written(position)
  require written.number == part.numbering.number_of(position.bar_index),
    (written.beat else 1) == position.beat

  claim written.first(part.numbering) == position
  claim part.timeline.time_of(position) is some(time)
    and part.timeline.position_at(time) == position
}

pub data Score { title: Text = "", parts: List<Part> = [] }

pub spec fn Score.beat_count(self) -> Int { @parts.sum(part => part.timeline.beat_count()) }

// When the last bar is over and the last cue has been given.
pub fn Score.end(self) -> Duration {
  claim result >= 0s and every part in @parts { part.timeline.is_over_by(result) }
  claim every part in @parts {
    every cue in part.cues { cue.time <= result }
  }

  // Someone is in a beat until the very end, or has a cue there.
  claim result == 0s or any part in @parts {
    part.timeline.position_at(result - 1us) is not none or part.cues.last()?.time == result
  }

  var end = 0s
  for part in @parts {
    if not part.timeline.bars.is_empty() { end = max(end, part.timeline.end()) }
    if part.cues.last() is some(cue) { end = max(end, cue.time) }
  }

  end
}

pub spec fn Score.has_beat_at(self, time: Duration) -> Bool {
  any part in @parts { part.timeline.has_beat_at(time) }
}

// When the last of anyone's beats begins, out of those from `first` to `last` inclusive.
pub fn Score.last_beat_between(self, first: Duration, last: Duration) -> Duration? {
  claim if result is some(latest) { first <= latest <= last and @has_beat_at(latest) }
  claim every time: Duration {
    if first <= time <= last and @has_beat_at(time) { result is some(latest) and time <= latest }
  }

  @parts.filter_map(part => part.timeline.last_beat_by(last)).filter(time => time >= first).max()
}

// The index of the tempo mark that's in force at this time.
pub fn Part.mark_at(self, time: Duration) -> Size? {
  claim if result is some(index) { index < @marks.size }
  claim every index, mark in @marks {
    (mark.time <= time) == (result is some(last) and index <= last)
  }

  // Whoever is in a beat has a tempo.
  claim if @timeline.position_at(time) is not none { result is not none }

  Size.of(@marks.partition_point(mark => mark.time <= time) - 1)
}

// The index of the first cue at this time or later, or `cues.size` if there's none.
pub fn Part.first_cue_from(self, time: Duration) -> Size {
  claim result <= @cues.size
  claim every index, cue in @cues { (cue.time >= time) == (index >= result) }

  @cues.partition_point(cue => cue.time < time)
}

// All the cues in this time's millisecond, even those that have just passed, or else all those of
// the next moment that has any.
pub fn Part.cues_now_or_next(self, time: Duration) -> [Cue] {
  spec due = @cues.filter(cue => cue.time.round_down(1ms) == time.round_down(1ms))
  claim if not due.is_empty() { result == due }
  claim if due.is_empty() {
    result.is_empty() == every cue in @cues { cue.time < time }
  }

  claim if due.is_empty() and result.first() is some(first) {
    first.time >= time
      and result == @cues.filter(cue => cue.time == first.time)
      and every cue in @cues { not (time <= cue.time < first.time) }
  }

  now = @cues_in(Millisecond.containing(time))
  if not now.is_empty() { return now }

  coming = @cues[@first_cue_from(time)..]
  coming[..coming.partition_point(cue => cue.time == coming[0].time)]
}

fn Part.cues_in(self, shown: Millisecond) -> [Cue] {
  claim result == @cues.filter(cue => cue.time.round_down(1ms) == shown.start)

  coming = @cues[@first_cue_from(shown.start)..]
  coming[..coming.partition_point(cue => shown.has(cue.time))]
}
