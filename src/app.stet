// The viewer's state, and what each command does to it. It knows nothing of keys or of drawing.
import ./axis { Zoom }
import ./looping { Mark }
import ./millisecond { Millisecond }
import ./notation { BarOrBeat }
import ./playback { CountIn, Pass, Playback, Speed }
import ./restarts { Tolerance }
import ./score { Part, Score }
import ./timeline { Position }

pub table Direction | sign: Int {
  back              | -1
  forward           | 1
}

pub const usual_tolerance = 50ms

const tolerance_steps: List<Tolerance> = [
  0ms,
  5ms,
  10ms,
  20ms,
  30ms,
  50ms,
  75ms,
  100ms,
  150ms,
  200ms,
  300ms,
  500ms,
  1s,
]

const speed_step = 5

// What has the keys.
pub type Mode = score | go_to(Prompt) | help

pub data Prompt { typed: Text = "", complaint: Text = "" }

pub type App {
  // The state is copied for every event, so whatever grows with the piece is frozen.
  pub readonly score: Frozen<Score>,
  pub readonly restart_points: Frozen<List<Duration>>,
  pub readonly tolerance: Tolerance,
  pub readonly playback: Playback,
  pub readonly selected: Size = 0,
  pub mode: Mode = :score,
  pub zoom: Zoom = :two_seconds,
  // Where the view was panned to while the piece played on. It follows the playhead if this is
  // none.
  pub readonly looking_at: Duration? = none,
}
  claim @selected < @score.parts.size
  // The playhead can reach every beat and every cue.
  claim every part in @score.parts { part.timeline.is_over_by(@playback.end) }
  claim every part in @score.parts {
    every cue in part.cues { cue.time <= @playback.end }
  }
  // The points on offer are always those of the tolerance that's chosen now.
  claim every time: Duration {
    @restart_points.has(time) == restarts.is_restart_point(@score.parts, time, @tolerance)
  }
  claim @restart_points.strictly_sorted((a, b) => a < b)

// Whether `to` lies that way from `from`.
spec fn Direction.leads(self, from: Duration, to: Duration) -> Bool {
  match self {
    :back => to < from
    :forward => to > from
  }
}

// Whether a step that way would go past `time`.
spec fn Direction.passes(self, time: Duration, from: Duration, to: Duration) -> Bool {
  @leads(from, time) and @leads(time, to)
}

// It stands at this time, the view is on it, and nothing else has changed since `before`.
spec fn App.has_stopped_at(self, time: Duration, before: App) -> Bool {
  @stands_at(time) and @has_only_moved(before)
}

// The playhead stays at this time whatever the clock does, and there's no count.
spec fn App.stands_at(self, time: Duration) -> Bool {
  every now: MonotonicTime {
    @playback.time(now) == time
      and not @playback.is_playing(now)
      and @playback.pass_at(now) == Pass { from: time, count_in: :off, reached: time }
  }
}

spec fn App.has_only_moved(self, before: App) -> Bool {
  @playback.end == before.playback.end
    and @playback.speed == before.playback.speed
    and @playback.count_in == before.playback.count_in
    and @playback.looped == before.playback.looped
    and identical(self, App { ..before, playback: @playback, looking_at: none })
}

pub fn App.new(take score: Score, tolerance: Tolerance = usual_tolerance) -> App {
  require not score.parts.is_empty()

  claim result.playback.end == (old score).end() and result.tolerance == tolerance

  restart_points = Frozen.of(restarts.find(score.parts, tolerance))
  App { playback: Playback.new(score.end()), score: Frozen.of(score), restart_points, tolerance }
}

pub fn App.selected_part(self) -> read Part { @score.parts[@selected] }

pub fn App.select(edit self, direction: Direction) {
  claim identical(@playback, old @playback)

  @selected = (@selected + direction.sign).floor_mod(@score.parts.size)
}

pub fn App.play_or_stop(edit self, now: MonotonicTime) {
  // It stops where it is. Or else it plays on from there, or from the top of the loop or the piece
  // if it's outside that. At any later reading of the clock, the count and then the playhead have
  // moved on by all the time that has passed, at the chosen speed.
  spec before = old @playback
  spec here = before.time(now)
  spec top = before.looped?.start else 0s
  spec from = if top <= here < (before.looped?.end else before.end) { here } else { top }
  spec opening = Pass {
    from,
    count_in: before.count_in,
    loop_end: before.looped?.end,
    reached: from - before.count_in.length,
  }

  claim if before.is_playing(now) {
    @has_stopped_at(here, old self)
  } else {
    @has_only_moved(old self) and @playback.was_started_by(now) and every later: MonotonicTime {
      if later >= now {
        @playback.has_run_to(
          opening.reached.micros() * 100 + (later - now).micros() * before.speed,
          opening,
          later,
        )
      }
    }
  }

  if @playback.is_playing(now) {
    @stop_at(@playback.time(now))
  } else {
    @playback = @playback.playing(now)
    prove @playback.pass_at(now) == opening
      and @playback.exact(now) == opening.reached.micros() * 100
    prove every later: MonotonicTime {
      if later >= now {
        @playback.has_run_to(
          opening.reached.micros() * 100 + (later - now).micros() * before.speed,
          opening,
          later,
        )
      }
    } by {
      playback.keeps_up_with_the_clock(@playback, now, later)
    }

    @follow()
  }
}

pub fn App.stop_at(edit self, time: Duration) {
  claim @has_stopped_at(time.clamp(0s, @playback.end), old self)

  @playback = @playback.stopped_at(time)
  @follow()
}

// Goes on to the next higher speed, or back to the next lower one, if there is one.
pub fn App.step_speed(edit self, direction: Direction, now: MonotonicTime) {
  claim @playback.carries_on(old @playback, now)
  claim @playback.count_in == (old @playback).count_in
    and @playback.looped == (old @playback).looped

  speed = Speed.of(@playback.speed + direction.sign * speed_step) else return
  @playback = @playback.with_speed(speed, now)
}

// Goes on to the next longer count, or turns it off after the longest.
pub fn App.step_count_in(edit self, now: MonotonicTime) {
  claim @playback.carries_on(old @playback, now)
  claim @playback.speed == (old @playback).speed and @playback.looped == (old @playback).looped

  next = CountIn.all.get(Int(@playback.count_in) + 1) else CountIn.off
  @playback = @playback.with_count_in(next, now)
}

// Stops, and puts one end of the loop at the playhead.
pub fn App.mark_loop(edit self, mark: Mark, now: MonotonicTime) {
  spec here = (old @playback).time(now)
  claim @playback.looped == looping.marked((old @playback).looped, mark, here, @playback.end)
  claim @playback.speed == (old @playback).speed and @playback.count_in == (old @playback).count_in
  claim @stands_at(here)

  @playback = @playback.marked(mark, now)
  @follow()
}

pub fn App.clear_loop(edit self, now: MonotonicTime) {
  claim @playback.carries_on(old @playback, now) and @playback.looped is none
  claim @playback.speed == (old @playback).speed and @playback.count_in == (old @playback).count_in

  @playback = @playback.without_loop(now)
}

// The time that the view is built around.
pub fn App.focus(self, now: MonotonicTime) -> Duration { @looking_at else @playback.time(now) }

pub fn App.follow(edit self) {
  claim identical(self, App { ..old self, looking_at: none })

  @looking_at = none
}

// Moves the view by some columns. The playhead comes along only while it's stopped.
pub fn App.pan(edit self, columns: Int, now: MonotonicTime) {
  // Looking ahead during a run-through can't put the score out of step with the tape.
  claim if (old @playback).is_playing(now) { identical(@playback, old @playback) }

  target = (@focus(now) + @zoom.per_column * columns).clamp(0s, @playback.end)
  if @playback.is_playing(now) { @looking_at = target } else { @stop_at(target) }
}

// Stops on one of the selected player's beats. Returns false if they have no such beat.
pub fn App.jump_to(edit self, written: BarOrBeat) -> Bool {
  spec mine = (old self).selected_part()
  claim result
    == (written.first(mine.numbering) is some(position) and mine.timeline.is_written(position))
  claim if result {
    written.first(mine.numbering) is some(position)
      and mine.timeline.time_of(position) is some(time)
      and @has_stopped_at(time, old self)
  } else {
    identical(self, old self)
  }

  position = written.first(@selected_part().numbering) else return false
  @stop_at(@selected_part().timeline.time_of(position) else return false)
  true
}

// Stops on the last of anyone's beats to begin in this millisecond, so that all of those have
// begun, or at its start if there's none.
pub fn App.jump_to_millisecond(edit self, typed: Millisecond) {
  require 0s <= typed.start <= @playback.end

  claim every now: MonotonicTime { @playback.time(now).round_down(1ms) == typed.start }

  claim every now: MonotonicTime {
    @playback.time(now) == typed.start or @score.has_beat_at(@playback.time(now))
  }

  // Whoever has a beat that begins in this millisecond is told that beat, unless it ends there too.
  claim every now: MonotonicTime {
    every part in @score.parts {
      every position: Position {
        if part.timeline.time_of(position) is some(begins)
            and part.timeline.end_of(position) is some(ends)
            and begins.round_down(1ms) == typed.start
            and ends.round_down(1ms) != typed.start {
          part.timeline.position_at(@playback.time(now)) == position
        }
      }
    }
  }

  @stop_at(@score.last_beat_between(typed.start, typed.last_moment()) else typed.start)
}

// Stops on the selected player's nearest downbeat that way, if there is one.
pub fn App.step_bar(edit self, direction: Direction, now: MonotonicTime) {
  // If a bar begins that way, it stops exactly on the first beat of one, and doesn't go past any.
  spec mine = (old self).selected_part().timeline
  spec from = (old @playback).time(now)
  claim if any index in 0..mine.bars.size { direction.leads(from, mine.downbeat(index)) } {
    to = @playback.time(now)
    @has_stopped_at(to, old self)
      and direction.leads(from, to)
      and mine.position_at(to) is some(position)
      and position.beat == 1
      and mine.time_of(position) == to
      and every index in 0..mine.bars.size { not direction.passes(mine.downbeat(index), from, to) }
  } else {
    identical(self, old self)
  }

  timeline = @selected_part().timeline
  time = @playback.time(now)
  index = match direction {
    :back => timeline.first_bar_from(time) - 1
    :forward => timeline.first_bar_from(time + 1us)
  }

  if 0 <= index < timeline.bars.size { @stop_at(timeline.downbeat(index)) }
}

// The index of the first restart point at this time or later, or their count if there's none.
pub fn App.first_restart_from(self, time: Duration) -> Size {
  claim result <= @restart_points.size
  claim every index, point in @restart_points { (point >= time) == (index >= result) }

  @restart_points.partition_point(point => point < time)
}

// Stops on the nearest restart point that way, if there is one.
pub fn App.step_restart(edit self, direction: Direction, now: MonotonicTime) {
  claim identical(self, old self)
    or restarts.is_restart_point(@score.parts, @playback.time(now), @tolerance)

  // If there's a point that way, it stops that way, and doesn't go past any.
  spec from = (old @playback).time(now)
  claim if any point in old @restart_points { direction.leads(from, point) } {
    to = @playback.time(now)
    @has_stopped_at(to, old self)
      and direction.leads(from, to)
      and every point in @restart_points { not direction.passes(point, from, to) }
  } else {
    identical(self, old self)
  }

  time = @playback.time(now)
  index = match direction {
    :back => @first_restart_from(time) - 1
    :forward => @first_restart_from(time + 1us)
  }

  if @restart_points.get(index) is some(point) { @stop_at(point) }
}

// Goes on to the next looser tolerance, or back to the next tighter one, if there is one.
pub fn App.step_tolerance(edit self, direction: Direction) {
  claim identical(@playback, old @playback)

  next = match direction {
    :back => tolerance_steps.last_where(step => step < @tolerance)
    :forward => tolerance_steps.first_where(step => step > @tolerance)
  }

  @tolerance = next else return
  @restart_points = Frozen.of(restarts.find(@score.parts, @tolerance))
}
