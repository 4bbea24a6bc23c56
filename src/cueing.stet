// Which cues a player is given, and how long playback will take to get to them.
import ./playback { Pass, Playback }
import ./score { Cue, Part }

pub data Coming { cues: [Cue], wait: Duration }

// The player's next cues, unless the pass ends before it gets to them.
fn in_pass(part: Part, pass: Pass, end: Duration? = none) -> Coming? {
  cues = part.next_cues(pass.playhead())
  time = try cues.first()?.time
  if end is some(last) and time >= last and not pass.is_at(time) { return none }
  Coming { cues, wait: pass.wait_for(time) }
}

pub fn coming(part: Part, playback: Playback, now: MonotonicTime) -> Coming? {
  pass = playback.pass_at(now)
  if not playback.is_playing(now) { return in_pass(part, pass) }
  looped = playback.looped else return in_pass(part, pass)
  if in_pass(part, pass, looped.end) is some(this_turn) { return this_turn }

  next_turn = try in_pass(part, playback.new_pass(looped.start), looped.end)
  Coming { ..next_turn, wait: looped.end - pass.reached + next_turn.wait }
}
