// The millisecond that the heading shows.
//
// Times are kept to the microsecond, but the heading rounds them down. A player can't tell apart
// the moments that it shows alike, so they all count as now, and typing that time stands for them
// all.

pub data Millisecond { start: Duration } where start == start.round_down(1ms)

pub fn Millisecond.containing(time: Duration) -> Millisecond {
  Millisecond { start: time.round_down(1ms) }
}

pub fn Millisecond.last_moment(self) -> Duration { @start + (1ms - 1us) }

pub fn Millisecond.has(self, time: Duration) -> Bool {
  claim result == (time.round_down(1ms) == @start)

  Millisecond.containing(time) == self
}
