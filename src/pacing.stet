// Keeps frames from piling up on their way to a slow terminal.
//
// Frames that are sent faster than a terminal draws them wait in buffers on the way, and are out of
// date when they're seen. So a status request follows each frame, and the terminal's reply shows
// that it has got that far. While it's behind, the score asks for no frames, and those that keys
// cause are skipped. Waiting to draw them would hold up the keys, and so start the clock late.
//
// Replies all look alike, so one that's lost looks like a terminal that's always a frame behind. It
// only shows when the requests stop: a terminal that answers and then falls silent has lost the
// rest.
import screen_io { ScreenIo }
import tasks
import extra/term_ui as ui
import ./replies { Sieve }

pub const status_request = "\x1b[5n"

const frame_interval = 33ms

// The score sends a frame while the terminal draws the one before.
const max_frames = 2

// How long a terminal that owes a reply may be silent. One that has been slow to reply is given
// longer. Getting over a loss can take that long twice: to ask again, and to hear no more.
const patience = 2s
const max_patience = 7s

// Once the terminal has owed replies for this long on end, the score lets it catch up.
const max_time_behind = 5s

// How long quitting or Ctrl-Z waits for a terminal that has stalled.
const parting_wait = 10s

type Pacer {
  redraw: tasks.Notify,
  behind_since: MonotonicTime,   // when the terminal last owed nothing
  waiting_since: MonotonicTime,  // for the next reply
  last_asked: MonotonicTime,
  deadline: MonotonicTime,
  time_to_reply: Duration = patience,
  unanswered: Int = 0,
  answered: Int = 0,          // A terminal that never replies is only waited for at first.
  has_replied: Bool = false,  // since the last request
  is_on_time: Bool = true,
  is_skipping: Bool = false,
}

shared port Pace = Pacer {
  admit,
  ask,
  take_back,
  replies_expected,
  count_replies,
  stop_skipping,
  time_to_next_frame,
  time_to_wait,
  next_request,
  write_off,
}

shared port Input = Sieve { sift, deadline, overdue_keys, release }

fn Pacer.new(redraw: tasks.Notify, now: MonotonicTime) -> Pacer {
  Pacer { redraw, behind_since: now, waiting_since: now, last_asked: now, deadline: now + patience }
}

// How long to wait for the next reply, if one is expected.
fn Pacer.time_to_wait(self, limit: Duration, now: MonotonicTime) -> Duration? {
  if @unanswered == 0 { return none }
  if @answered > 0 and not @has_replied { return limit }
  if now < @deadline { @deadline - now } else { none }
}

// Whether the terminal owes replies to this many frames, or has owed some for this long.
fn Pacer.is_behind_by(self, frames: Int, time: Duration, now: MonotonicTime) -> Bool {
  if @unanswered == 0 or now >= @deadline { return false }
  first_request = if @answered == 0 { 1 } else { 0 }  // It has no frame.
  @unanswered - first_request >= frames or now - @behind_since >= time
}

fn Pacer.is_behind(self, now: MonotonicTime) -> Bool {
  @is_behind_by(max_frames, max_time_behind, now)
}

// Whether a frame may be sent. Each has only what changed since the one before, so once one is
// skipped, all are until the screen is repainted.
fn Pacer.admit(edit self, now: MonotonicTime) -> Bool {
  // A repaint can flicker, so a key may add a frame if the terminal has been drawing them on time.
  // It has a spare second to catch up too, but no more, or a held key would keep a loss hidden.
  spare = if @answered > 1 and @is_on_time { 1 } else { 0 }
  if @is_behind_by(max_frames + spare, max_time_behind + 1s * spare, now) { @is_skipping = true }
  not @is_skipping
}

// Returns true if the screen has to be repainted now.
fn Pacer.stop_skipping(edit self, now: MonotonicTime) -> Bool {
  not @is_behind(now) and replace(edit @is_skipping, false)
}

// A terminal that has been silent since the last request may only have stalled, and will then send
// every reply. One that has never replied isn't asked again, so its silence has to do.
fn Pacer.has_lost_replies(self, now: MonotonicTime) -> Bool {
  if @answered == 0 { now >= @last_asked + max_patience } else { @has_replied and now >= @deadline }
}

fn Pacer.write_off(edit self) {
  if @unanswered > 0 { (@unanswered, @time_to_reply) = (0, patience) }
}

// Counts a request.
fn Pacer.ask(edit self, now: MonotonicTime) {
  if @has_lost_replies(now) { @write_off() }
  if now >= @deadline { @is_on_time = false }
  if @unanswered == 0 {
    (@behind_since, @waiting_since, @is_on_time) = (now, now, true)
  }

  if @answered > 0 { @deadline = now + @time_to_reply }
  (@last_asked, @has_replied) = (now, false)
  @unanswered += 1
}

// When to send a request by itself, so that a loss comes to light even while the screen is still. A
// frame that's waiting for the deadline gets to go first.
fn Pacer.next_request(self) -> MonotonicTime? {
  if @unanswered > 0 and @answered > 0 { @deadline + 100ms } else { none }
}

// Forgets a request that couldn't be sent.
fn Pacer.take_back(edit self) { @unanswered = max(@unanswered - 1, 0) }

fn Pacer.replies_expected(self, now: MonotonicTime) -> Int {
  if @answered > 0 or now < @deadline { @unanswered } else { 0 }
}

fn Pacer.count_replies(edit self, replies: Int, now: MonotonicTime) {
  for _ in 0..min(replies, @unanswered) { @count_reply(now) }
}

fn Pacer.count_reply(edit self, now: MonotonicTime) {
  @unanswered -= 1
  @answered += 1
  @time_to_reply = ((now - @waiting_since) * 2).clamp(@time_to_reply, max_patience)
  (@waiting_since, @deadline) = (now, now + @time_to_reply)

  // The first request has no frame, so a prompt reply to it says nothing of how long one takes.
  @has_replied = @answered > 1 or not @is_on_time
  if not @is_behind(now) {
    @is_on_time = true
    @redraw.wake_all()
  }
}

// When to follow the frame that's being made, unless a reply wakes the view sooner.
fn Pacer.time_to_next_frame(self, is_playing: Bool, now: MonotonicTime) -> Duration? {
  if @is_behind(now) { return @deadline - now }
  if is_playing { @time_to_wait(@time_to_reply, now) else frame_interval } else { none }
}

// The timer starts afresh at each frame. It only asks for the next, and has no say in what that
// shows.
fn request_frames(is_playing: Bool, now: MonotonicTime) {
  if Pace.stop_skipping(now) { ui.repaint() }
  if Pace.time_to_next_frame(is_playing, now) is some(delay) {
    _ = ui.after("frame {ui.elapsed()}", delay)
  }
}

type PacedScreen {}

PacedScreen is ScreenIo {
  forward size, palette, is_full_screen, hold, release, write, wait_for_resize

  fn draw(self, text: Str) -> ScreenIo.draw {
    if Pace.admit(Clock.monotonic()) { draw_and_ask(text) } else { :done }
  }

  // The view would draw a frame for each reply that it was given, and so bring on another.
  fn read(self, max_bytes: Size) -> ScreenIo.read {
    loop {
      keys = match listen(max_bytes) {
        :bytes(input) => hear(input, Clock.monotonic())
        :timed_out | :canceled if not tasks.is_canceled() => Input.overdue_keys(Clock.monotonic())
        other => return other
      }

      if not keys.is_empty() { return :bytes(keys) }
      if Pace.next_request() is some(due) and Clock.monotonic() >= due { _ = draw_and_ask("") }
    }
  }

  fn suspend(self) -> ScreenIo.suspend {
    take_replies()

    // The shell gets any replies that are still to come, and the rest of one that has begun.
    Pace.write_off()
    _ = Input.release()
    ScreenIo.suspend()
  }
}

// Reads until it's time to ask again, or to give up on the rest of a reply. Even if there's no time
// left, this takes any input that has already come.
fn listen(max_bytes: Size) -> ScreenIo.read {
  now = Clock.monotonic()
  wait = [Pace.next_request(), Input.deadline()].filter_map(due => (try due) - now).min()
    else return ScreenIo.read(max_bytes)
  tasks.limit_waits(max(wait, 1ms), () => ScreenIo.read(max_bytes))
}

// Counts the replies in this input, and returns the keys.
fn hear(input: [u8], now: MonotonicTime) -> List<u8> {
  sifted = Input.sift(input, Pace.replies_expected(now), now)
  Pace.count_replies(sifted.replies, now)
  sifted.keys
}

fn draw_and_ask(text: Str) -> ScreenIo.draw {
  Pace.ask(Clock.monotonic())
  outcome = ScreenIo.draw(text + status_request)
  if outcome is not :done { Pace.take_back() }
  outcome
}

// Takes the replies that are still on their way, which would otherwise be typed into the shell.
fn take_replies() {
  while Pace.time_to_wait(parting_wait, Clock.monotonic()) is some(wait)
      and tasks.limit_waits(wait, () => ScreenIo.read(64)) is :bytes(input) {
    _ = hear(input, Clock.monotonic())
  }
}

// Runs a view as `ui.run` does. It's given the time, and returns whether it's moving.
pub fn run<S: Copy + Owned>(
  edit state: S,
  options: ui.Options,
  view: concurrent fn(edit S, edit ui.ViewProvider, MonotonicTime) -> Bool,
) -> ui.Ending {
  redraw = tasks.Notify.new()
  paced = ui.Options { ..options, frame_interval, redraw_on: redraw }
  start = Clock.monotonic()
  with Pace = Pacer.new(redraw, start), Input = Sieve.new(start) {
    _ = draw_and_ask("")  // Even a slow terminal replies to this at once.
    ending = with ScreenIo = PacedScreen {} {
      ui.run(edit state, paced, (edit draft, edit provider) => {
        now = Clock.monotonic()
        is_moving = view(edit draft, edit provider, now)
        with ui.View = edit provider { request_frames(is_moving, now) }
      })
    }

    as_cleanup(() => take_replies())
    ending
  }
}
