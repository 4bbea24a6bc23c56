// Keeps frames from piling up on their way to a slow terminal.
//
// Frames that are sent faster than a terminal draws them wait in buffers on the way, and are out of
// date when they're seen. So a status request follows each frame, and the terminal's reply shows
// that it has got that far. While it's behind, the score asks for no frames, and those that keys
// cause are skipped. Waiting to draw them would hold up the keys, and so start the clock late.
import screen_io { ScreenIo }
import tasks
import extra/term_ui as ui

pub const status_request = "\x1b[5n"
pub const status_reply = "\x1b[0n"

const frame_interval = 33ms

// The score sends a frame while the terminal draws the one before.
const max_frames = 2

// After this long without a reply, a frame is sent anyway, in case the replies were lost. A
// terminal that has been slow to reply is given longer.
const patience = 2s
const max_patience = 10s

// Replies are `overdue` once the patience has run out, and `resumed` if any has come since. They're
// only taken to be lost if they then stop again, since a terminal that has stalled sends them all.
type Replies = on_time | overdue | resumed

type Pacer {
  redraw: tasks.Notify,
  waiting_since: MonotonicTime,
  deadline: MonotonicTime,
  time_to_reply: Duration = patience,
  unanswered: Int = 0,
  replies: Replies = :on_time,
  answered: Int = 0,  // A terminal that never replies is only waited for at first.
  is_skipping: Bool = false,
  last_input: List<u8> = [],  // A reply may be split between two reads.
}

shared port Pace = Pacer {
  admit,
  ask,
  take_back,
  hear,
  stop_skipping,
  time_to_next_frame,
  time_to_wait,
}

// How long to wait for the next reply, if one is expected.
fn Pacer.time_to_wait(self, limit: Duration, now: MonotonicTime) -> Duration? {
  if @unanswered == 0 { return none }
  if @answered > 0 { return limit }
  if now < @deadline { @deadline - now } else { none }
}

fn Pacer.is_behind_by(self, frames: Int, now: MonotonicTime) -> Bool {
  first_request = if @answered == 0 { 1 } else { 0 }  // It has no frame.
  @unanswered - first_request >= frames and now < @deadline
}

// Whether a frame may be sent. Each has only what changed since the one before, so once one is
// skipped, all are until the screen is repainted.
fn Pacer.admit(edit self, now: MonotonicTime) -> Bool {
  // A repaint can flicker, so a key may add a frame if the terminal has been drawing them on time.
  spare = if @answered > 1 and @replies is :on_time { 1 } else { 0 }
  if @is_behind_by(max_frames + spare, now) { @is_skipping = true }
  not @is_skipping
}

// Returns true if the screen has to be repainted now.
fn Pacer.stop_skipping(edit self, now: MonotonicTime) -> Bool {
  not @is_behind_by(max_frames, now) and replace(edit @is_skipping, false)
}

// Counts a request.
fn Pacer.ask(edit self, now: MonotonicTime) {
  if @unanswered > 0 and now >= @deadline {
    if @replies is :resumed { (@unanswered, @time_to_reply) = (0, patience) }
    @replies = :overdue
  }

  if @unanswered == 0 { (@waiting_since, @replies) = (now, :on_time) }
  if @answered > 0 { @deadline = now + @time_to_reply }
  @unanswered += 1
}

// Forgets a request that couldn't be sent.
fn Pacer.take_back(edit self) { @unanswered = max(@unanswered - 1, 0) }

// Counts the replies in this input.
fn Pacer.hear(edit self, input: [u8], now: MonotonicTime) {
  for byte in input {
    @last_input = @last_input.last_items(status_reply.size - 1) + [byte]
    if @last_input == status_reply.bytes and @unanswered > 0 { @count_reply(now) }
  }
}

fn Pacer.count_reply(edit self, now: MonotonicTime) {
  @unanswered -= 1
  @answered += 1
  @time_to_reply = ((now - @waiting_since) * 2).clamp(@time_to_reply, max_patience)
  (@waiting_since, @deadline) = (now, now + @time_to_reply)

  if @unanswered < max_frames {
    @replies = :on_time
    @redraw.wake_all()
  } else if @replies is :overdue {
    @replies = :resumed
  }
}

// When to follow the frame that's being made, unless a reply wakes the view sooner.
fn Pacer.time_to_next_frame(self, is_playing: Bool, now: MonotonicTime) -> Duration? {
  if @is_behind_by(max_frames, now) { return @deadline - now }
  if is_playing { @time_to_wait(@time_to_reply, now) else frame_interval } else { none }
}

// The timer starts afresh at each frame. It only asks for the next, and has no say in what that
// shows.
fn request_frames(is_playing: Bool, now: MonotonicTime) {
  if Pace.stop_skipping(now) { ui.repaint() }
  if Pace.time_to_next_frame(is_playing, now) is some(delay) {
    _ = ui.after("frame {ui.elapsed()}", delay)
  }
}

type PacedScreen {}

PacedScreen is ScreenIo {
  forward size, palette, is_full_screen, hold, release, write, wait_for_resize

  fn draw(self, text: Str) -> ScreenIo.draw {
    if Pace.admit(Clock.monotonic()) { draw_and_ask(text) } else { :done }
  }

  // The view would draw a frame for each reply that it was given, and so bring on another.
  fn read(self, max_bytes: Size) -> ScreenIo.read {
    loop {
      answer = ScreenIo.read(max_bytes)
      :bytes(input) = answer else return answer
      Pace.hear(input, Clock.monotonic())
      keys = input.replace(status_reply, "")
      if not keys.is_empty() { return :bytes(keys) }
    }
  }

  fn suspend(self) -> ScreenIo.suspend {
    take_replies()
    ScreenIo.suspend()
  }
}

fn draw_and_ask(text: Str) -> ScreenIo.draw {
  Pace.ask(Clock.monotonic())
  outcome = ScreenIo.draw(text + status_request)
  if outcome is not :done { Pace.take_back() }
  outcome
}

// Takes the replies that are still on their way, which would otherwise be typed into the shell.
fn take_replies() {
  while Pace.time_to_wait(max_patience, Clock.monotonic()) is some(wait)
      and tasks.limit_waits(wait, () => ScreenIo.read(64)) is :bytes(input) {
    Pace.hear(input, Clock.monotonic())
  }
}

// Runs a view as `ui.run` does. It's given the time, and returns whether it's moving.
pub fn run<S: Copy + Owned>(
  edit state: S,
  options: ui.Options,
  view: concurrent fn(edit S, edit ui.ViewProvider, MonotonicTime) -> Bool,
) -> ui.Ending {
  (redraw, opened) = (tasks.Notify.new(), Clock.monotonic())
  paced = ui.Options { ..options, frame_interval, redraw_on: redraw }
  with Pace = Pacer { redraw, waiting_since: opened, deadline: opened + patience } {
    _ = draw_and_ask("")  // Even a slow terminal replies to this at once.
    ending = with ScreenIo = PacedScreen {} {
      ui.run(edit state, paced, (edit draft, edit provider) => {
        now = Clock.monotonic()
        is_moving = view(edit draft, edit provider, now)
        with ui.View = edit provider { request_frames(is_moving, now) }
      })
    }

    as_cleanup(() => take_replies())
    ending
  }
}
