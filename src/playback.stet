// Where the performance has got to.
//
// Playback remembers only where it was at the last key, and when. It works out the rest from the
// clock whenever it's asked. Nothing is added up frame by frame, so a late or missing frame can't
// lose any time.
import ./looping { Loop, Mark }
import ./millisecond { Millisecond }

// As a percentage of the written tempos.
pub type Speed = Int where 25 <= it <= 150

pub const full_speed: Speed = 100

// In the score's seconds.
pub table CountIn | length: Duration {
  off             | 0s
  short           | 2s
  medium          | 4s
  long            | 8s
}

// One time through, from a press of space or a turn of the loop.
pub data Pass {
  from: Duration,
  count_in: CountIn,
  // As it was when the pass began, so that clearing the loop doesn't change who's counted in.
  loop_end: Duration? = none,
  // It sets off the count's length before `from`, where the playhead waits for it. So the count and
  // the playhead go by one time, and can't drift apart.
  reached: Duration,
} where from >= 0s and reached >= from - count_in.length

fn Pass.standing_at(time: Duration) -> Pass { Pass { from: time, count_in: :off, reached: time } }

pub fn Pass.playhead(self) -> Duration { max(@from, @reached) }

pub fn Pass.is_waiting(self) -> Bool { @reached < @from }

// All that's in the millisecond that the heading shows is at the playhead, even if it has gone by.
pub fn Pass.is_at(self, moment: Duration) -> Bool {
  Millisecond.containing(@playhead()).has(moment)
}

// How long it takes to get to this moment, with what's left of the playhead's wait.
pub fn Pass.wait_for(self, moment: Duration) -> Duration {
  (if @is_at(moment) { @playhead() } else { moment }) - @reached
}

pub type Playback {
  pub readonly end: Duration,
  pub readonly speed: Speed = full_speed,
  pub readonly count_in: CountIn = :off,  // for the next pass
  pub readonly looped: Loop? = none,
  pass: Pass,  // as it was at the last key
  // Hundredths of a microsecond beyond that, so that no number of keys can add up to a drift.
  hundredths: Int = 0,
  since: MonotonicTime? = none,  // none while it's stopped
}
  claim @pass.from <= @end and @pass.reached <= @end and 0 <= @hundredths < 100
  claim if @looped is some(looped) { looped.end <= @end }
  claim if @looped is some(looped) and @since is not none {
    looped.start <= @pass.from < looped.end
  }

pub fn Playback.new(end: Duration) -> Playback {
  require end >= 0s

  Playback { end, pass: Pass.standing_at(0s) }
}

// How much of the score's time has gone by since the last key, in hundredths of a microsecond.
fn Playback.progress(self, now: MonotonicTime) -> i128 {
  since = @since else return 0
  i128(max(now - since, 0s).micros()) * @speed + @hundredths
}

// A pass with the settings that are chosen now, as its count begins.
pub fn Playback.new_pass(self, from: Duration) -> Pass {
  Pass { from, count_in: @count_in, loop_end: @looped?.end, reached: from - @count_in.length }
}

pub fn Playback.pass_at(self, now: MonotonicTime) -> Pass {
  if @since is none { return @pass }
  reached = @pass.reached.micros() + Int(@progress(now) / 100)
  if @looped is some(looped) and reached >= looped.end.micros() {
    next = @new_pass(looped.start)
    (first, last) = (next.reached.micros(), looped.end.micros())
    return Pass { ..next, reached: (first + (reached - last) % (last - first)) * 1us }
  }

  Pass { ..@pass, reached: min(reached, @end.micros()) * 1us }
}

pub fn Playback.time(self, now: MonotonicTime) -> Duration {
  claim 0s <= result <= @end

  @pass_at(now).playhead()
}

// This includes the wait for a count.
pub fn Playback.is_playing(self, now: MonotonicTime) -> Bool {
  @since is not none and @pass_at(now).reached < @end
}

// What the pass has reached, in hundredths of a microsecond.
pub spec fn Playback.exact(self, now: MonotonicTime) -> Int {
  @pass_at(now).reached.micros() * 100 + Int(@progress(now) % 100)
}

// It has been played, with no stop or jump since, and no key has changed it after this time.
pub spec fn Playback.was_started_by(self, time: MonotonicTime) -> Bool {
  @since is some(since) and since <= time
}

// It's where the pass `earlier` would be, had that run on to `exact` hundredths of a microsecond.
// Beyond the loop's end it has gone round, with a count each time. Beyond the piece's it has
// stopped.
pub spec fn Playback.has_run_to(self, exact: Int, earlier: Pass, now: MonotonicTime) -> Bool {
  if @looped is some(looped) and exact >= looped.end.micros() * 100 {
    first = (looped.start - @count_in.length).micros() * 100
    last = looped.end.micros() * 100
    turn = Pass {
      from: looped.start,
      count_in: @count_in,
      loop_end: looped.end,
      reached: looped.start,
    }

    @is_playing_at(first + (exact - last) % (last - first), turn, now)
  } else if exact >= @end.micros() * 100 {
    not @is_playing(now) and @time(now) == @end
  } else {
    @is_playing_at(exact, earlier, now)
  }
}

spec fn Playback.is_playing_at(self, exact: Int, pass: Pass, now: MonotonicTime) -> Bool {
  @is_playing(now)
    and @exact(now) == exact
    and @pass_at(now) == Pass { ..pass, reached: @pass_at(now).reached }
    and @time(now).micros() == max(pass.from.micros(), exact.floor_div(100))
}

// Neither the playhead nor any count has jumped, by even a fraction of a microsecond.
pub spec fn Playback.carries_on(self, before: Playback, now: MonotonicTime) -> Bool {
  @end == before.end
    and @pass_at(now) == before.pass_at(now)
    and @exact(now) == before.exact(now)
    and @is_playing(now) == before.is_playing(now)
    and @was_started_by(now) == before.was_started_by(now)
}

// Plays on from here if that's within the loop, and otherwise from its start. With no loop, the
// same goes for the piece.
pub fn Playback.playing(self, now: MonotonicTime) -> Playback {
  time = @time(now)
  (start, end) = (@looped?.start else 0s, @looped?.end else @end)
  from = if start <= time < end { time } else { start }
  Playback { ..self, pass: @new_pass(from), hundredths: 0, since: now }
}

// Stands at this time, or at the nearer end of the piece if it's outside.
pub fn Playback.stopped_at(self, time: Duration) -> Playback {
  claim every now: MonotonicTime { result.time(now) == time.clamp(0s, @end) }

  Playback { ..self, pass: Pass.standing_at(time.clamp(0s, @end)), hundredths: 0, since: none }
}

// The same playback, reckoned from now, so that a change to it leaves the past alone.
fn Playback.caught_up(self, now: MonotonicTime) -> Playback {
  since = @since else return self
  Playback {
    ..self,
    pass: @pass_at(now),
    hundredths: Int(@progress(now) % 100),
    since: max(since, now),
  }
}

pub fn Playback.with_speed(self, speed: Speed, now: MonotonicTime) -> Playback {
  Playback { ..@caught_up(now), speed }
}

pub fn Playback.with_count_in(self, count_in: CountIn, now: MonotonicTime) -> Playback {
  Playback { ..@caught_up(now), count_in }
}

// Stops, and puts one end of the loop at the playhead.
pub fn Playback.marked(self, mark: Mark, now: MonotonicTime) -> Playback {
  time = @time(now)
  Playback { ..@stopped_at(time), looped: looping.marked(@looped, mark, time, @end) }
}

pub fn Playback.without_loop(self, now: MonotonicTime) -> Playback {
  Playback { ..@caught_up(now), looped: none }
}

// However long it is between two frames, the score moves on by exactly that much at the chosen
// speed.
pub proof fn keeps_up_with_the_clock(
  playback: Playback,
  frame: MonotonicTime,
  next_frame: MonotonicTime,
) {
  require playback.was_started_by(frame), frame <= next_frame
  claim playback.has_run_to(
    playback.exact(frame) + (next_frame - frame).micros() * playback.speed,
    playback.pass_at(frame),
    next_frame,
  )

  runs_from_last_key(playback, frame)
  runs_from_last_key(playback, next_frame)
  gained = (next_frame - frame).micros() * playback.speed
  prove playback.unlooped(next_frame) == playback.unlooped(frame) + gained
  if playback.looped is some(looped) and playback.unlooped(frame) >= looped.end.micros() * 100 {
    first = (looped.start - playback.count_in.length).micros() * 100
    last = looped.end.micros() * 100
    turns_add_up(playback.unlooped(frame) - last, gained, last - first)
  }
}

// Where the pass would be, in hundredths of a microsecond, if it had met no end since the last key.
spec fn Playback.unlooped(self, now: MonotonicTime) -> Int {
  @pass.reached.micros() * 100 + Int(@progress(now))
}

proof fn runs_from_last_key(playback: Playback, now: MonotonicTime) {
  require playback.was_started_by(now)
  claim playback.has_run_to(playback.unlooped(now), playback.pass, now)

  if playback.looped is some(looped) and playback.unlooped(now) >= looped.end.micros() * 100 {
    progress = Int(playback.progress(now))
    beyond = playback.pass.reached.micros() + progress / 100 - looped.end.micros()
    turn = looped.end.micros() - (looped.start - playback.count_in.length).micros()
    turns_keep_hundredths(beyond, progress % 100, turn)
  }
}

proof fn turns_keep_hundredths(micros: Int, hundredths: Int, turn: Int) {
  require micros >= 0, 0 <= hundredths < 100, turn > 0
  claim (micros * 100 + hundredths) % (turn * 100) == micros % turn * 100 + hundredths
}

proof fn turns_add_up(beyond: Int, gained: Int, turn: Int) {
  require beyond >= 0, gained >= 0, turn > 0

  spec further = beyond % turn + gained
  claim (beyond + gained) % turn == if further < turn { further } else { (further - turn) % turn }
}
