// Keeps frames from piling up on their way to a slow terminal.
//
// Frames that are sent faster than a terminal draws them wait in buffers on the way, and are out of
// date when they're seen. So a status request follows each frame, and the terminal's reply shows
// that it has got that far. While it's behind, the score asks for no frames, and those that keys
// cause are skipped. Waiting to draw them would hold up the keys, and so start the clock late.
import screen_io { ScreenIo }
import tasks
import extra/term_ui as ui
import ./ledger { Ledger }
import ./replies { Sieve }

pub const status_request = "\x1b[5n"

const frame_interval = 33ms

// The score sends a frame while the terminal draws the one before.
const max_frames = 2

// A repaint can flicker, so a key may add a frame if the terminal has been drawing them on time. It
// has a little longer to catch up too, but no more, or a held key would keep a loss hidden.
const leeway_for_keys = Leeway { frames: 1, time: 1s }

// How long quitting or Ctrl-Z waits for a terminal that has stalled.
const parting_wait = 10s

data Leeway { frames: Int = 0, time: Duration = 0s }

// Decides when to draw, by what the terminal owes.
type Pacer {
  ledger: Ledger,
  redraw: tasks.Notify,
  has_answered_frame: Bool = false,
  is_on_time: Bool = true,  // It hasn't been found overdue since it last kept up.
  is_skipping: Bool = false,
}

shared port Pace = Pacer {
  admit,
  stop_skipping,
  time_to_next_frame,
  count_request,
  count_replies,
  take_back,
  write_off,
  read_ledger,
}

shared port Input = Sieve { sift, deadline, overdue_keys, release }

fn Pacer.is_behind(self, now: MonotonicTime, leeway: Leeway = Leeway {}) -> Bool {
  if @ledger.is_overdue(now) { return false }  // The replies may never come.
  @ledger.frames_owed() >= max_frames + leeway.frames or @ledger.has_owed_too_long(leeway.time, now)
}

// Whether a frame may be sent. Each has only what changed since the one before, so once one is
// skipped, all are until the screen is repainted.
fn Pacer.admit(edit self, now: MonotonicTime) -> Bool {
  leeway = if @has_answered_frame and @is_on_time { leeway_for_keys } else { Leeway {} }
  if @is_behind(now, leeway) { @is_skipping = true }
  not @is_skipping
}

// Returns true if the screen has to be repainted now.
fn Pacer.stop_skipping(edit self, now: MonotonicTime) -> Bool {
  not @is_behind(now) and replace(edit @is_skipping, false)
}

// When to follow the frame that's being made, unless a reply wakes the view sooner.
fn Pacer.time_to_next_frame(self, is_playing: Bool, now: MonotonicTime) -> Duration? {
  if @is_behind(now) { return @ledger.deadline - now }
  if not is_playing { return none }
  @ledger.time_to_wait(if_stalled: @ledger.time_to_reply, now) else frame_interval
}

fn Pacer.count_request(edit self, now: MonotonicTime) {
  if @ledger.is_overdue(now) { @is_on_time = false }
  @ledger.count_request(now)
  if @ledger.owed == 1 { @is_on_time = true }  // Nothing earlier is still owed.
}

fn Pacer.count_replies(edit self, replies: Int, now: MonotonicTime) {
  for _ in 0..min(replies, @ledger.owed) {
    @has_answered_frame = @ledger.has_ever_replied()  // The first request has no frame.
    @ledger.count_reply(now)
    if not @is_behind(now) {
      @is_on_time = true
      @redraw.wake_all()
    }
  }
}

fn Pacer.take_back(edit self) { @ledger.take_back() }

fn Pacer.write_off(edit self) { @ledger.write_off() }

fn Pacer.read_ledger(self) -> Ledger { @ledger }

// The timer starts afresh at each frame. It only asks for the next, and has no say in what that
// shows.
fn request_frames(is_playing: Bool, now: MonotonicTime) {
  if Pace.stop_skipping(now) { ui.repaint() }
  if Pace.time_to_next_frame(is_playing, now) is some(delay) {
    _ = ui.after("frame {ui.elapsed()}", delay)
  }
}

type PacedScreen {}

PacedScreen is ScreenIo {
  forward size, palette, is_full_screen, hold, release, write, wait_for_resize

  fn draw(self, text: Str) -> ScreenIo.draw {
    if Pace.admit(Clock.monotonic()) { draw_and_ask(text) } else { :done }
  }

  // The view would draw a frame for each reply that it was given, and so bring on another.
  fn read(self, max_bytes: Size) -> ScreenIo.read {
    loop {
      keys = match listen(max_bytes) {
        :bytes(input) => hear(input, Clock.monotonic())
        :timed_out | :canceled if not tasks.is_canceled() => Input.overdue_keys(Clock.monotonic())
        other => return other
      }

      if not keys.is_empty() { return :bytes(keys) }
      if Pace.read_ledger().next_request() is some(due) and Clock.monotonic() >= due {
        _ = draw_and_ask("")
      }
    }
  }

  fn suspend(self) -> ScreenIo.suspend {
    take_replies()

    // The shell gets any replies that are still to come, and the rest of one that has begun.
    Pace.write_off()
    _ = Input.release()
    ScreenIo.suspend()
  }
}

// Reads until it's time to ask again, or to give up on the rest of a reply. Even if there's no time
// left, this takes any input that has already come.
fn listen(max_bytes: Size) -> ScreenIo.read {
  now = Clock.monotonic()
  deadlines = [Pace.read_ledger().next_request(), Input.deadline()]
  wait = deadlines.filter_map(due => (try due) - now).min() else return ScreenIo.read(max_bytes)
  tasks.limit_waits(max(wait, 1ms), () => ScreenIo.read(max_bytes))
}

// Counts the replies in this input, and returns the keys.
fn hear(input: [u8], now: MonotonicTime) -> List<u8> {
  sifted = Input.sift(input, Pace.read_ledger().replies_expected(now), now)
  Pace.count_replies(sifted.replies, now)
  sifted.keys
}

fn draw_and_ask(text: Str) -> ScreenIo.draw {
  Pace.count_request(Clock.monotonic())
  outcome = ScreenIo.draw(text + status_request)
  if outcome is not :done { Pace.take_back() }
  outcome
}

// Takes the replies that are still on their way, which would otherwise be typed into the shell.
fn take_replies() {
  while Pace.read_ledger().time_to_wait(if_stalled: parting_wait, Clock.monotonic()) is some(wait)
      and tasks.limit_waits(wait, () => ScreenIo.read(64)) is :bytes(input) {
    _ = hear(input, Clock.monotonic())
  }
}

// Runs a view as `ui.run` does. It's given the time, and returns whether it's moving.
pub fn run<S: Copy + Owned>(
  edit state: S,
  options: ui.Options,
  view: concurrent fn(edit S, edit ui.ViewProvider, MonotonicTime) -> Bool,
) -> ui.Ending {
  redraw = tasks.Notify.new()
  paced = ui.Options { ..options, frame_interval, redraw_on: redraw }
  start = Clock.monotonic()
  with Pace = Pacer { ledger: Ledger.new(start), redraw }, Input = Sieve.new(start) {
    _ = draw_and_ask("")  // Even a slow terminal replies to this at once.
    ending = with ScreenIo = PacedScreen {} {
      ui.run(edit state, paced, (edit draft, edit provider) => {
        now = Clock.monotonic()
        is_moving = view(edit draft, edit provider, now)
        with ui.View = edit provider { request_frames(is_moving, now) }
      })
    }

    as_cleanup(() => take_replies())
    ending
  }
}
