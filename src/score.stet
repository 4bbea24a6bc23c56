// A loaded piece, in which everything has its place on one axis of time.
import ./tempo { Stretch }
import ./timeline { Timeline }

pub data Cue { time: Duration, text: Text }

pub data TempoMark { time: Duration, stretch: Stretch }

// Its marks and cues are in order of time, and cues that share a time are in their written order.
// A part with no bars has only cues.
pub data Part { name: Text, timeline: Timeline, marks: List<TempoMark>, cues: List<Cue> }

pub data Score { title: Text = "", parts: List<Part> = [] }

// When the last bar is over and the last cue has been given.
pub fn Score.end(self) -> Duration {
  claim result >= 0s and every part in @parts { part.timeline.end() <= result }

  var end = 0s
  for part in @parts {
    end = max(end, max(part.timeline.end(), part.cues.last()?.time else 0s))
  }

  end
}

pub spec fn Score.has_beat_at(self, time: Duration) -> Bool {
  any part in @parts { part.timeline.has_beat_at(time) }
}

// When the last of anyone's beats begins, out of those from `first` to `last` inclusive.
pub fn Score.last_beat_between(self, first: Duration, last: Duration) -> Duration? {
  claim if result is some(latest) { first <= latest <= last and @has_beat_at(latest) }
  claim every time: Duration {
    if first <= time <= last and @has_beat_at(time) { result is some(latest) and time <= latest }
  }

  @parts.filter_map(part => part.timeline.last_beat_by(last)).filter(time => time >= first).max()
}

// The index of the tempo mark that's in force at this time.
pub fn Part.mark_at(self, time: Duration) -> Size? {
  Size.of(@marks.partition_point(mark => mark.time <= time) - 1)
}

// The index of the first cue at this time or later, or `cues.size` if there's none.
pub fn Part.first_cue_from(self, time: Duration) -> Size {
  @cues.partition_point(cue => cue.time < time)
}

// All the cues of the first moment that has any, at this time or later.
pub fn Part.next_cues(self, time: Duration) -> [Cue] {
  coming = @cues[@first_cue_from(time)..]
  coming[..coming.partition_point(cue => cue.time == coming[0].time)]
}
