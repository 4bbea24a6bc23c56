// A loaded piece, in which everything has its place on one axis of time.
import ./tempo { Stretch }
import ./timeline { Timeline }

pub data Cue { time: Duration, text: Text }

pub data TempoMark { time: Duration, stretch: Stretch }

// Its marks and cues are in order of time. A part with no bars has only cues.
pub data Part { name: Text, timeline: Timeline, marks: List<TempoMark>, cues: List<Cue> }

pub data Score { title: Text = "", parts: List<Part> = [] }
