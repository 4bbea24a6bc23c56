// A loaded piece, in which everything has its place on one axis of time.
import ./tempo { Stretch }
import ./timeline { Timeline }

pub data Cue { time: Duration, text: Text }

pub data TempoMark { time: Duration, stretch: Stretch }

// Its marks and cues are in order of time. A part with no bars has only cues.
pub data Part { name: Text, timeline: Timeline, marks: List<TempoMark>, cues: List<Cue> }

pub data Score { title: Text = "", parts: List<Part> = [] }

// When the last bar is over and the last cue has been given.
pub fn Score.end(self) -> Duration {
  claim result >= 0s and every part in @parts { part.timeline.end() <= result }

  var end = 0s
  for part in @parts {
    end = max(end, max(part.timeline.end(), part.cues.last()?.time else 0s))
  }

  end
}

// The index of the tempo mark that's in force at this time.
pub fn Part.mark_at(self, time: Duration) -> Size? {
  Size.of(@marks.partition_point(mark => mark.time <= time) - 1)
}

// The index of the first cue at this time or later, or `cues.size` if there's none.
pub fn Part.first_cue_from(self, time: Duration) -> Size {
  @cues.partition_point(cue => cue.time < time)
}
