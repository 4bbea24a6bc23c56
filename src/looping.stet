// The passage that's played round and round, and what a mark at the playhead does to it.

// An end that hasn't been marked is the piece's own.
pub data Loop { start: Duration, end: Duration } where 0s <= start < end

pub type Mark = start | end

// The loop once one of its ends has been put at this time.
pub fn marked(before: Loop?, mark: Mark, time: Duration, piece_end: Duration) -> Loop? {
  require 0s <= time <= piece_end

  // The mark is exactly where it was put, unless that would leave nothing to play.
  claim match mark {
    :start => if time < piece_end { result?.start == time } else { result == before }
    :end => if time > 0s { result?.end == time } else { result == before }
  }

  (start, end) = (before?.start else 0s, before?.end else piece_end)
  match mark {
    :start if time == piece_end => before
    :start => Loop { start: time, end: if time < end { end } else { piece_end } }
    :end if time == 0s => before
    :end => Loop { start: if time > start { start } else { 0s }, end: time }
  }
}

test "a mark keeps the other end, unless it's on it or beyond it" {
  (mark, time, start, end) = each(
    (Mark.start, 12s - 1us, 12s - 1us, 12s),
    (Mark.start, 12s, 12s, 32s),
    (Mark.start, 32s, 8s, 12s),
    (Mark.end, 8s + 1us, 8s, 8s + 1us),
    (Mark.end, 8s, 0s, 8s),
    (Mark.end, 3s, 0s, 3s),
    (Mark.end, 0s, 8s, 12s),
  )

  expect marked(Loop { start: 8s, end: 12s }, mark, time, 32s) == Loop { start, end }
}

expect marked(none, :start, 0s, 32s) == Loop { start: 0s, end: 32s }
expect marked(none, :end, 0s, 32s) is none
