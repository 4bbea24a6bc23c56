// Which cues a player is given, and how long playback will take to get to them.
import ./playback { Pass, Playback }
import ./score { Cue, Part }

pub data Coming { cues: [Cue], wait: Duration }

// The player's next cues, unless the pass ends before it gets to them.
fn in_pass(part: Part, pass: Pass, end: Duration? = none) -> Coming? {
  cues = part.cues_now_or_next(pass.playhead())
  time = try cues.first()?.time
  if end is some(last) and time >= last and not pass.is_at(time) { return none }
  Coming { cues, wait: pass.wait_for(time) }
}

pub fn coming(part: Part, playback: Playback, now: MonotonicTime) -> Coming? {
  // Without a loop, or when it's stopped, they're just the next from the playhead.
  spec next = part.cues_now_or_next(playback.time(now))
  claim if playback.looped is none or not playback.is_playing(now) {
    if result is some(due) { due.cues == next } else { next.is_empty() }
  }

  // Whoever has a cue in the loop is given something while it plays.
  claim if playback.looped is some(looped) and playback.is_playing(now) and result is none {
    every cue in part.cues { not (looped.start <= cue.time < looped.end) }
  }

  pass = playback.pass_at(now)
  if not playback.is_playing(now) { return in_pass(part, pass) }
  looped = playback.looped else return in_pass(part, pass)
  if in_pass(part, pass, looped.end) is some(this_turn) { return this_turn }

  next_turn = try in_pass(part, playback.new_pass(looped.start), looped.end)
  Coming { ..next_turn, wait: looped.end - pass.reached + next_turn.wait }
}

// If no key is pressed, then once the wait has gone by at the chosen speed, any count is over and
// the playhead is in the millisecond of the cues that were given.
pub proof fn cues_come_after_their_wait(
  part: Part,
  playing: Playback,
  now: MonotonicTime,
  later: MonotonicTime,
) {
  require playing.was_started_by(now), playing.is_playing(now), now <= later
  require every cue in part.cues { cue.time <= playing.end }  // as App claims
  require later - now <= 24h * 365 * 20_000  // A Duration stops at about 36,000 years.

  spec gained = (later - now).micros() * playing.speed
  spec gone_by = (playing.exact(now) + gained).floor_div(100) - playing.exact(now).floor_div(100)
  claim if coming(part, playing, now) is some(due) and gone_by == due.wait.micros() {
    not playing.pass_at(later).is_waiting() and every cue in due.cues {
      cue.time.round_down(1ms) == playing.time(later).round_down(1ms)
    }
  }

  playback.keeps_up_with_the_clock(playing, now, later)
}
