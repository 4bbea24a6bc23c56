// Finds the restart points, where the players' downbeats nearly coincide.
//
// A point's time is the earliest of those downbeats. Its *window* runs from there for the length of
// the tolerance, with both ends included.
import ./score { Part }
import ./timeline { Timeline }

pub type Tolerance = Duration where it >= 0s, "can't be negative"

spec fn is_in_window(moment: Duration, time: Duration, tolerance: Duration) -> Bool {
  0 <= moment.micros() - time.micros() <= tolerance.micros()
}

// A final barline counts as the downbeat of a bar of rest.
spec fn has_downbeat_in_window(timeline: Timeline, time: Duration, tolerance: Duration) -> Bool {
  is_in_window(timeline.end(), time, tolerance) or any bar_index in 0..timeline.bars.size {
    is_in_window(timeline.downbeat(bar_index), time, tolerance)
  }
}

spec fn plays_downbeat_at(timeline: Timeline, time: Duration) -> Bool {
  any bar_index in 0..timeline.bars.size {
    timeline.downbeat(bar_index) == time and not timeline.bars[bar_index].is_rest
  }
}

// The player plays a bar that begins in the window.
spec fn joins_in(timeline: Timeline, time: Duration, tolerance: Duration) -> Bool {
  any bar_index in 0..timeline.bars.size {
    not timeline.bars[bar_index].is_rest
      and is_in_window(timeline.downbeat(bar_index), time, tolerance)
  }
}

// What a restart point is. It takes two to meet, so the bars of a solo don't count.
pub spec fn is_restart_point(parts: [Part], time: Duration, tolerance: Duration) -> Bool {
  is_anyones_downbeat(parts, time) and players_meet(parts, time, tolerance)
}

spec fn is_anyones_downbeat(parts: [Part], time: Duration) -> Bool {
  any part in parts { plays_downbeat_at(part.timeline, time) }
}

spec fn players_meet(parts: [Part], time: Duration, tolerance: Duration) -> Bool {
  parts.count(part => joins_in(part.timeline, time, tolerance)) >= 2 and every part in parts {
    if part.timeline.is_playing(time) { has_downbeat_in_window(part.timeline, time, tolerance) }
  }
}

// The player's first played downbeat in the window.
fn joining_downbeat(
  timeline: Timeline,
  next_index: Size,
  time: Duration,
  tolerance: Tolerance,
) -> Duration? {
  proved require next_index == timeline.first_bar_from(time)

  claim (result is not none) == joins_in(timeline, time, tolerance)
  claim if result is some(first) {
    is_in_window(first, time, tolerance)
      and plays_downbeat_at(timeline, first)
      and not joins_in(timeline, time, first - time - 1us)
  }

  for bar_index in next_index..timeline.bars.size {
    if timeline.downbeat(bar_index) - tolerance > time { return none }
    if not timeline.bars[bar_index].is_rest { return timeline.downbeat(bar_index) }
  }

  none
}

fn is_meeting(parts: [Part], time: Duration, tolerance: Tolerance) -> Bool {
  claim result == players_meet(parts, time, tolerance)

  var joining = 0
  for index, part in parts {
    invariant joining == parts[..index].count(seen => joins_in(seen.timeline, time, tolerance))

    // Most of a long score's loading goes on this search, so it answers both questions.
    timeline = part.timeline
    bar_index = timeline.first_bar_from(time)
    if timeline.barline(bar_index) - tolerance <= time {
      if joining_downbeat(timeline, bar_index, time, tolerance) is not none { joining += 1 }
    } else if bar_index > 0 and not timeline.bars[bar_index - 1].is_rest {
      return false
    }
  }

  joining >= 2
}

fn played_downbeats(timeline: Timeline) -> List<Duration> {
  claim every time: Duration { result.has(time) == plays_downbeat_at(timeline, time) }

  var times = List<Duration>()
  for index, bar in timeline.bars {
    if not bar.is_rest { times.push(timeline.downbeat(index)) }
  }

  times
}

// Each time at which anyone plays a downbeat, once and in order.
fn candidates(parts: [Part]) -> List<Duration> {
  claim every time: Duration { result.has(time) == is_anyones_downbeat(parts, time) }
  claim result.strictly_sorted((a, b) => a < b)

  var times = List<Duration>()
  for part in parts { times.append(played_downbeats(part.timeline)) }

  times.sort()
  times.dedup()
  times
}

// The times of all the restart points, once each and in order.
pub fn find(parts: [Part], tolerance: Tolerance) -> List<Duration> {
  claim every time: Duration { result.has(time) == is_restart_point(parts, time, tolerance) }
  claim result.strictly_sorted((a, b) => a < b)

  candidates(parts).filter(time => is_meeting(parts, time, tolerance))
}

// After this wait, the player has come in if they're going to, and has left any bar that they were
// playing.
spec fn has_arrived(
  timeline: Timeline,
  time: Duration,
  tolerance: Duration,
  wait: Duration,
) -> Bool {
  (not joins_in(timeline, time, tolerance) or joins_in(timeline, time, wait))
    and (not timeline.is_playing(time) or has_downbeat_in_window(timeline, time, wait))
}

// How long after a restart point the last player's downbeat comes.
pub fn spread(parts: [Part], time: Duration, tolerance: Tolerance) -> Duration {
  claim 0s <= result <= tolerance

  // A mark never makes a point look tighter than it is.
  claim if is_restart_point(parts, time, tolerance) {
    every part in parts { has_arrived(part.timeline, time, tolerance, result) }
  }

  // Nor looser: someone really has to wait that long.
  claim result == 0s or any part in parts {
    not has_arrived(part.timeline, time, tolerance, result - 1us)
  }

  var latest = time
  for part in parts {
    timeline = part.timeline
    bar_index = timeline.first_bar_from(time)
    if timeline.barline(bar_index) - tolerance > time { continue }
    if joining_downbeat(timeline, bar_index, time, tolerance) is some(downbeat) {
      latest = max(latest, downbeat)
    } else if timeline.is_playing(time) {
      latest = max(latest, timeline.barline(bar_index))
    }
  }

  latest - time
}

// Nobody has to come in halfway through a bar: whoever plays at any moment of a restart point's
// window, even by entering late, has a downbeat or their final barline in it.
pub proof fn nobody_restarts_mid_bar(
  parts: [Part],
  tolerance: Tolerance,
  time: Duration,
  moment: Duration,
) {
  require is_restart_point(parts, time, tolerance), is_in_window(moment, time, tolerance)
  claim every part in parts {
    if part.timeline.is_playing(moment) { has_downbeat_in_window(part.timeline, time, tolerance) }
  }
}

// `longer` has the same bars as `timeline`, and then one of rest.
spec fn adds_rest(timeline: Timeline, longer: Timeline) -> Bool {
  count = timeline.bars.size
  longer.bars.size == count + 1
    and longer.bars[count].is_rest
    and longer.downbeat(count) == timeline.end()
    and every bar_index in 0..count {
      longer.bars[bar_index].is_rest == timeline.bars[bar_index].is_rest
        and longer.downbeat(bar_index) == timeline.downbeat(bar_index)
        and longer.bar_end(bar_index) == timeline.bar_end(bar_index)
    }
}

// The two give the same answers to all that a restart point asks about this window.
spec fn are_alike(a: Timeline, b: Timeline, time: Duration, wait: Duration) -> Bool {
  plays_downbeat_at(a, time) == plays_downbeat_at(b, time)
    and joins_in(a, time, wait) == joins_in(b, time, wait)
    and a.is_playing(time) == b.is_playing(time)
    and (not a.is_playing(time)
      or has_downbeat_in_window(a, time, wait) == has_downbeat_in_window(b, time, wait))
}

proof fn rest_leaves_alike(timeline: Timeline, longer: Timeline, time: Duration, wait: Duration) {
  require identical(longer, timeline) or adds_rest(timeline, longer)
  claim are_alike(timeline, longer, time, wait)
}

proof fn alike_meet_alike(a: [Part], b: [Part], time: Duration, tolerance: Tolerance) {
  require a.size == b.size
  require every index in 0..a.size {
    are_alike(a[index].timeline, b[index].timeline, time, tolerance)
  }

  claim is_restart_point(a, time, tolerance) == is_restart_point(b, time, tolerance)
}

proof fn alike_wait_no_longer(
  a: [Part],
  b: [Part],
  time: Duration,
  tolerance: Tolerance,
  wait: Duration,
) {
  require a.size == b.size, wait >= 0s
  require every index in 0..a.size {
    are_alike(a[index].timeline, b[index].timeline, time, tolerance)
      and are_alike(a[index].timeline, b[index].timeline, time, wait)
  }

  require every part in a { has_arrived(part.timeline, time, tolerance, wait) }
  claim spread(b, time, tolerance) <= wait
}

// A bar of rest at the end of a part is the same music, so it changes no point and no mark.
pub proof fn closing_rest_changes_nothing(
  parts: [Part],
  padded: [Part],
  time: Duration,
  tolerance: Tolerance,
) {
  require padded.size == parts.size
  require every index, part in parts {
    identical(padded[index].timeline, part.timeline)
      or adds_rest(part.timeline, padded[index].timeline)
  }

  claim is_restart_point(padded, time, tolerance) == is_restart_point(parts, time, tolerance)
  claim if is_restart_point(parts, time, tolerance) {
    spread(padded, time, tolerance) == spread(parts, time, tolerance)
  }

  prove every wait: Duration {
    every index in 0..parts.size {
      are_alike(parts[index].timeline, padded[index].timeline, time, wait)
    }
  } by {
    // Each part is either unchanged, or has gained only the rest.
    rest_leaves_alike(parts[index].timeline, padded[index].timeline, time, wait)
  }

  alike_meet_alike(parts, padded, time, tolerance)
  if is_restart_point(parts, time, tolerance) {
    alike_wait_no_longer(parts, padded, time, tolerance, spread(parts, time, tolerance))
    alike_wait_no_longer(padded, parts, time, tolerance, spread(padded, time, tolerance))
  }
}
