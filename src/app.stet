// The viewer's state, and what each command does to it. It knows nothing of keys or of drawing.
import ./playback { Playback }
import ./score { Score }

pub type App {
  // The state is copied for every event, so whatever grows with the piece is frozen.
  pub readonly score: Frozen<Score>,
  pub readonly playback: Playback,
}

pub fn App.new(take score: Score) -> App {
  App { playback: Playback.new(score.end()), score: Frozen.of(score) }
}

pub fn App.play_or_stop(edit self, now: MonotonicTime) {
  if @playback.is_playing(now) {
    @stop_at(@playback.time(now))
  } else {
    @playback = @playback.playing(now)
  }
}

pub fn App.stop_at(edit self, time: Duration) { @playback = @playback.stopped_at(time) }
