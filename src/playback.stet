// Where the performance has got to.
//
// Playback remembers only where and when it began, and works out the rest from the clock whenever
// it's asked. Nothing is added up frame by frame, so a late or missing frame can't lose any time.

pub type Playback {
  pub readonly end: Duration,
  from: Duration = 0s,
  since: MonotonicTime? = none,  // none while it's stopped
}
  claim 0s <= @from <= @end

pub fn Playback.new(end: Duration) -> Playback {
  require end >= 0s

  Playback { end }
}

pub fn Playback.time(self, now: MonotonicTime) -> Duration {
  claim 0s <= result <= @end

  since = @since else return @from
  (@from + (now - since)).clamp(@from, @end)
}

pub fn Playback.is_playing(self, now: MonotonicTime) -> Bool {
  @since is not none and @time(now) < @end
}

// Plays on from here, or from the top if the piece is over.
pub fn Playback.playing(self, now: MonotonicTime) -> Playback {
  claim result.time(now) == if @time(now) < @end { @time(now) } else { 0s }

  time = @time(now)
  Playback { end: @end, from: if time == @end { 0s } else { time }, since: now }
}

// Stands at this time, or at the nearer end of the piece if it's outside.
pub fn Playback.stopped_at(self, time: Duration) -> Playback {
  claim every now: MonotonicTime { result.time(now) == time.clamp(0s, @end) }

  Playback { end: @end, from: time.clamp(0s, @end) }
}

// However long it is between two frames, the score moves on by exactly that much, until it ends.
pub proof fn keeps_up_with_the_clock(
  before: Playback,
  pressed: MonotonicTime,
  frame: MonotonicTime,
  next_frame: MonotonicTime,
) {
  require pressed <= frame <= next_frame
  claim before.playing(pressed).time(next_frame)
    == min(before.playing(pressed).time(frame) + (next_frame - frame), before.end)
}
