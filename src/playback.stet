// Where the performance has got to.
//
// Playback remembers only where it was at the last key, and when. It works out the rest from the
// clock whenever it's asked. Nothing is added up frame by frame, so a late or missing frame can't
// lose any time.
import ./looping { Loop, Mark }

// As a percentage of the written tempos.
pub type Speed = Int where 25 <= it <= 150

pub const full_speed: Speed = 100

pub type Playback {
  pub readonly end: Duration,
  pub readonly speed: Speed = full_speed,
  pub readonly looped: Loop? = none,
  from: Duration = 0s,
  // Hundredths of a microsecond beyond that, so that no number of keys can add up to a drift.
  hundredths: Int = 0,
  since: MonotonicTime? = none,  // none while it's stopped
}
  claim 0s <= @from <= @end and 0 <= @hundredths < 100
  claim if @looped is some(looped) { looped.end <= @end }

pub fn Playback.new(end: Duration) -> Playback {
  require end >= 0s

  Playback { end }
}

// How much of the score's time has gone by since the last key, in hundredths of a microsecond.
fn Playback.progress(self, now: MonotonicTime) -> i128 {
  since = @since else return 0
  i128(max(now - since, 0s).micros()) * @speed + @hundredths
}

pub fn Playback.time(self, now: MonotonicTime) -> Duration {
  claim 0s <= result <= @end

  reached = @from.micros() + Int(@progress(now) / 100)
  if @since is not none and @looped is some(looped) and reached >= looped.end.micros() {
    beyond = reached - looped.end.micros()
    return looped.start + beyond % (looped.end - looped.start).micros() * 1us
  }

  min(reached * 1us, @end)
}

pub fn Playback.is_playing(self, now: MonotonicTime) -> Bool {
  @since is not none and @time(now) < @end
}

// Plays on from here if that's within the loop, and otherwise from its start. With no loop, the
// same goes for the piece.
pub fn Playback.playing(self, now: MonotonicTime) -> Playback {
  spec top = @looped?.start else 0s
  claim result.time(now)
    == if top <= @time(now) < (@looped?.end else @end) { @time(now) } else { top }

  time = @time(now)
  (start, end) = (@looped?.start else 0s, @looped?.end else @end)
  Playback {
    ..self,
    from: if start <= time < end { time } else { start },
    hundredths: 0,
    since: now,
  }
}

// Stands at this time, or at the nearer end of the piece if it's outside.
pub fn Playback.stopped_at(self, time: Duration) -> Playback {
  claim every now: MonotonicTime { result.time(now) == time.clamp(0s, @end) }

  Playback { ..self, from: time.clamp(0s, @end), hundredths: 0, since: none }
}

// The same playback, reckoned from now, so that a change to it leaves the past alone.
fn Playback.caught_up(self, now: MonotonicTime) -> Playback {
  since = @since else return self
  Playback {
    ..self,
    from: @time(now),
    hundredths: Int(@progress(now) % 100),
    since: max(since, now),
  }
}

pub fn Playback.with_speed(self, speed: Speed, now: MonotonicTime) -> Playback {
  Playback { ..@caught_up(now), speed }
}

// Stops, and puts one end of the loop at the playhead.
pub fn Playback.marked(self, mark: Mark, now: MonotonicTime) -> Playback {
  time = @time(now)
  Playback { ..@stopped_at(time), looped: looping.marked(@looped, mark, time, @end) }
}

pub fn Playback.without_loop(self, now: MonotonicTime) -> Playback {
  Playback { ..@caught_up(now), looped: none }
}

// However long it is between two frames, the score moves on by exactly that much, until it ends.
pub proof fn keeps_up_with_the_clock(
  before: Playback,
  pressed: MonotonicTime,
  frame: MonotonicTime,
  next_frame: MonotonicTime,
) {
  require pressed <= frame <= next_frame
  claim before.playing(pressed).time(next_frame)
    == min(before.playing(pressed).time(frame) + (next_frame - frame), before.end)
}
